// The contest slot by slot, since each one is a small contest of its own.
import server/backend { User }
import ../share/shares { Share }
import ../share/slots { Slot }
import ./access
import ./crews { Crew }
import ./scoreboard { Period, Scoreboard, ShiftResult, Standing }
import ./state { State }

// `remakes` is out of all the orders served in the slot, and `leaders` are the crews in first
// place.
pub data SlotSummary { slot: Slot, average_served: Int, remakes: Share, leaders: List<Crew> }

// Gives the slots that have a verified shift.
export query summaries(
  user: User,
  db: State,
  restaurant_id: Text,
  period: Period,
) -> List<SlotSummary> {
  board = Scoreboard.load(db, access.viewer_for(db, user), restaurant_id, period)
  slots.all().filter_map(slot => summary(slot, board.among(shift => shift.report.slot() == slot)))
}

fn summary(slot: Slot, board: Scoreboard) -> SlotSummary? {
  shifts = board.contest.shifts
  if shifts.is_empty() { return none }
  served = shifts.sum(shift => shift.report.served)

  SlotSummary {
    slot,
    average_served: (served + shifts.size / 2) / shifts.size,
    remakes: Share { part: shifts.sum(shift => shift.report.remade), whole: served },
    leaders: board.standings().filter(it => it.place == 1).map(it => it.crew),
  }
}

// The shifts are in order of their share of remakes, lowest first.
pub data SlotSheet { standings: List<Standing>, shifts: List<ShiftResult> }

export query slot_sheet(
  user: User,
  db: State,
  restaurant_id: Text,
  slot: Slot,
  period: Period,
) -> SlotSheet {
  whole_week = Scoreboard.load(db, access.viewer_for(db, user), restaurant_id, period)
  board = whole_week.among(shift => shift.report.slot() == slot)
  var shifts = board.shifts.map(((id, shift)) => board.result_of(id, shift))
  shifts.sort_with((a, b) => a.report.remakes().is_below(b.report.remakes()))
  SlotSheet { standings: board.standings().filter(it => it.shift_count > 0), shifts }
}
