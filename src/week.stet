// The contest slot by slot, since each one is a small contest of its own.
import server/backend { User }
import ../share/shares { Share }
import ../share/slots { Slot }
import ./access
import ./crews { Crew }
import ./periods { Period }
import ./scoreboard { Scoreboard, ShiftResult, Standing }
import ./state { Shift, State }
import ./true_results {
  are_all_the_results, counted, has_worked, is_period_at, is_in_first_place, is_true_standing,
  without_ids,
}

// `remakes` is out of all the orders served in the slot, and `leaders` are the crews in first
// place.
pub data SlotSummary { slot: Slot, average_served: Int, remakes: Share, leaders: List<Crew> }

spec fn worked_in(slot: Slot, pool: [(Text, Shift)]) -> [(Text, Shift)] {
  pool.filter(((_, shift)) => shift.report.slot() == slot)
}

// This leaves out `average_served`, which only says how busy the slot is.
spec fn is_true_summary(shown: SlotSummary, all: [Shift], all_crews: [Crew]) -> Bool {
  shown.remakes.part == all.sum(shift => shift.report.remade)
    and shown.remakes.whole == all.sum(shift => shift.report.served)
    and is_permutation(
      shown.leaders,
      all_crews.filter(crew => is_in_first_place(all, all_crews, 0, crew.id)),
    )
}

// Gives the slots that have a verified shift.
export query summaries(
  user: User,
  db: State,
  restaurant_id: Text,
  period: Period,
) -> List<SlotSummary> {
  spec pool = counted(db, restaurant_id, period)
  spec all_crews = crews.saved_at(db, restaurant_id)
  claim succeeds
    == (access.may_visit(db, access.viewer_for(db, user), restaurant_id)
      and is_period_at(db, restaurant_id, period))
  claim if succeeds {
    every it in result {
      is_true_summary(it, without_ids(worked_in(it.slot, pool)), all_crews)
    }
  }

  claim if succeeds {
    every slot in slots.all() {
      worked_in(slot, pool).is_empty() or any it in result { it.slot == slot }
    }
  }

  board = Scoreboard.load(db, access.viewer_for(db, user), restaurant_id, period)
  found = summaries_on(board)
  prove every slot: Slot {
    worked_in(slot, pool).size == worked_in(slot, board.shifts).size
  } by {
    prove is_permutation(worked_in(slot, board.shifts), worked_in(slot, pool))
  }

  prove every it in found {
    is_true_summary(it, without_ids(worked_in(it.slot, pool)), all_crews)
  } by {
    sorting_changes_no_summary(it, board, pool, all_crews)
  }

  found
}

fn summaries_on(board: Scoreboard) -> List<SlotSummary> {
  claim every it in result {
    is_true_summary(it, without_ids(worked_in(it.slot, board.shifts)), board.crews)
  }

  claim every slot in slots.all() {
    worked_in(slot, board.shifts).is_empty() or any it in result { it.slot == slot }
  }

  slots.all().filter_map(slot => summary(slot, narrowed(board, slot)))
}

fn narrowed(board: Scoreboard, slot: Slot) -> Scoreboard {
  claim result.crews == board.crews and result.shifts == worked_in(slot, board.shifts)
  claim result.least_shifts == 0

  board.among(shift => shift.report.slot() == slot)
}

fn summary(slot: Slot, board: Scoreboard) -> SlotSummary? {
  proved require board.least_shifts == 0
  claim (result is none) == board.shifts.is_empty()
  claim if result is some(shown) {
    shown.slot == slot and is_true_summary(shown, without_ids(board.shifts), board.crews)
  }

  shifts = board.contest.shifts
  if shifts.is_empty() { return none }
  served = shifts.sum(shift => shift.report.served)
  standings = board.standings()
  proof true_results.filtering_standings_filters_crews(
    standings,
    board.crews,
    it => it.place == 1,
    crew => is_in_first_place(without_ids(board.shifts), board.crews, 0, crew.id),
  )

  SlotSummary {
    slot,
    average_served: (served + shifts.size / 2) / shifts.size,
    remakes: Share { part: shifts.sum(shift => shift.report.remade), whole: served },
    leaders: standings.filter(it => it.place == 1).map(it => it.crew),
  }
}

// The shifts are in order of their share of remakes, lowest first.
pub data SlotSheet { standings: List<Standing>, shifts: List<ShiftResult> }

export query slot_sheet(
  user: User,
  db: State,
  restaurant_id: Text,
  slot: Slot,
  period: Period,
) -> SlotSheet {
  spec pool = worked_in(slot, counted(db, restaurant_id, period))
  spec all_crews = crews.saved_at(db, restaurant_id)
  claim succeeds
    == (access.may_visit(db, access.viewer_for(db, user), restaurant_id)
      and is_period_at(db, restaurant_id, period))
  claim if succeeds { are_all_the_results(result.shifts, pool, pool) }
  claim if succeeds {
    every it in result.standings { is_true_standing(it, without_ids(pool), all_crews, 0) }
  }

  claim if succeeds {
    is_permutation(
      result.standings.map(it => it.crew),
      all_crews.filter(crew => has_worked(without_ids(pool), crew.id)),
    )
  }

  whole_week = Scoreboard.load(db, access.viewer_for(db, user), restaurant_id, period)
  board = narrowed(whole_week, slot)
  prove is_permutation(board.shifts, pool)
  var shifts = board.shifts.map(((id, shift)) => board.result_of(id, shift))
  proof true_results.sorting_changes_no_result(shifts, board.shifts, board, pool, pool)
  shifts.sort_with((a, b) => a.report.remakes().is_below(b.report.remakes()))

  proof true_results.sorting_changes_no_standing(board.shifts, board.crews, pool, all_crews, 0)
  SlotSheet { standings: board.standings_of_those_who_worked(), shifts }
}

proof fn sorting_changes_no_summary(
  shown: SlotSummary,
  board: Scoreboard,
  pool: [(Text, Shift)],
  all_crews: [Crew],
) {
  spec sorted = without_ids(worked_in(shown.slot, board.shifts))
  spec all = without_ids(worked_in(shown.slot, pool))

  require is_permutation(board.shifts, pool) and is_permutation(board.crews, all_crews)
  require is_true_summary(shown, sorted, board.crews)

  claim is_true_summary(shown, all, all_crews)

  prove is_permutation(worked_in(shown.slot, board.shifts), worked_in(shown.slot, pool))
  prove is_permutation(sorted, all)
  true_results.sorting_changes_no_standing(
    worked_in(shown.slot, board.shifts),
    board.crews,
    worked_in(shown.slot, pool),
    all_crews,
    0,
  )
  filter_same(
    board.crews,
    crew => is_in_first_place(sorted, board.crews, 0, crew.id),
    crew => is_in_first_place(all, all_crews, 0, crew.id),
  )
}
