// Each crew's winning percentage.
import time
import server/backend { User }
import ../share/records { Outcome, Record }
import ./access
import ./crews { Crew }
import ./fairness { recorded, tally_against }
import ./scoreboard { Period, Scoreboard, ShiftResult, Standing }
import ./state
import ./true_results {
  are_all_the_results, are_true_results, are_true_standings, counted, is_true_standing, without_ids,
}

pub data Overview { standings: List<Standing>, latest: List<ShiftResult> }

const latest_count = 6

export query overview(
  user: User,
  db: state.State,
  restaurant_id: Text,
  period: Period,
) -> Overview {
  spec pool = counted(db, restaurant_id, period)
  spec all_crews = crews.saved_at(db, restaurant_id)
  claim succeeds == access.may_visit(db, access.viewer_for(db, user), restaurant_id)
  claim if succeeds {
    are_true_standings(result.standings, without_ids(pool), all_crews)
  }

  claim if succeeds { are_true_results(result.latest, pool, pool) }

  board = Scoreboard.load(db, access.viewer_for(db, user), restaurant_id, period)
  newest = board.shifts[..min(latest_count, board.shifts.size)]
  latest = newest.map(((id, shift)) => board.result_of(id, shift))
  proof true_results.sorting_changes_no_result(latest, newest, board, pool, pool)
  proof true_results.sorting_changes_no_standing(board, pool, all_crews)
  Overview { standings: board.standings(), latest }
}

// `record` is how the crew has done against this rival.
pub data Rivalry { rival: Crew, record: Record }

pub data CrewSheet { standing: Standing, rivalries: List<Rivalry>, shifts: List<ShiftResult> }

export query crew_sheet(user: User, db: state.State, crew_id: Text, period: Period) -> CrewSheet {
  viewer = access.viewer_for(db, user)
  board = Scoreboard.load(db, viewer, access.crew(db, viewer, crew_id).restaurant_id, period)
  own_shifts = board.shifts.filter(((_, shift)) => shift.crew_id == crew_id)

  CrewSheet {
    standing: board.standings().first_where(it => it.crew.id == crew_id)
      else panic("every crew has a standing"),
    rivalries: board.crews.filter_map(rival => rivalry(board, crew_id, rival)),
    shifts: own_shifts.map(((id, shift)) => board.result_of(id, shift)),
  }
}

// Gives none for crews that haven't met.
fn rivalry(board: Scoreboard, crew_id: Str, rival: Crew) -> Rivalry? {
  just_the_two = board.among(shift => shift.crew_id == crew_id or shift.crew_id == rival.id)
  record = just_the_two.contest.crew_record(crew_id)
  if record.matches() > 0 { Rivalry { rival, record } } else { none }
}

// Gives the months that have a verified shift, newest first.
export query months(user: User, db: state.State, restaurant_id: Text) -> List<time.YearMonth> {
  var found = List<time.YearMonth>()
  for (_, shift) in access.shifts_at(db, access.viewer_for(db, user), restaurant_id) {
    month = shift.report.date.year_month()
    if shift.is_verified() and not found.has(month) { found.push(month) }
  }

  found.sorted().reversed()
}
