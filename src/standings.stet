// Each crew's winning percentage.
import time
import server/backend { User }
import ../share/records { Outcome }
import ./access
import ./crews
import ./fairness { recorded }
import ./rivalries { are_true_rivalries, Rivalry }
import ./periods { Period }
import ./rounds
import ./scoreboard { Scoreboard, ShiftResult, Standing }
import ./state
import ./true_results {
  are_all_the_results, are_true_final_standings, are_true_results, are_true_standings, counted,
  is_final, is_period_at, is_true_standing, least_for, without_ids,
}

pub data Overview { round: rounds.Round?, standings: List<Standing>, latest: List<ShiftResult> }

const latest_count = 6

export query overview(
  user: User,
  db: state.State,
  restaurant_id: Text,
  period: Period,
) -> Overview {
  spec pool = counted(db, restaurant_id, period)
  spec all_crews = crews.saved_at(db, restaurant_id)
  spec least = least_for(db, period)
  claim succeeds
    == (access.may_visit(db, access.viewer_for(db, user), restaurant_id)
      and is_period_at(db, restaurant_id, period))
  claim if succeeds {
    if is_final(db, period) {
      are_true_final_standings(result.standings, without_ids(pool), all_crews, least)
    } else {
      are_true_standings(result.standings, without_ids(pool), all_crews, least)
    }
  }

  claim if succeeds { are_true_results(result.latest, pool, pool) }

  viewer = access.viewer_for(db, user)
  board = Scoreboard.load(db, viewer, restaurant_id, period)
  newest = board.shifts[..min(latest_count, board.shifts.size)]
  latest = newest.map(((id, shift)) => board.result_of(id, shift))
  proof true_results.sorting_changes_no_result(latest, newest, board, pool, pool)
  proof true_results.sorting_changes_no_standing(board.shifts, board.crews, pool, all_crews, least)
  round = rounds.chosen(db, viewer, period)
  standings = if round?.final is none {
    board.standings()
  } else {
    board.standings_of_those_who_worked()
  }

  Overview { round, standings, latest }
}

pub data CrewSheet {
  round: rounds.Round?,
  standing: Standing,
  rivalries: List<Rivalry>,
  shifts: List<ShiftResult>,
}

export query crew_sheet(user: User, db: state.State, crew_id: Text, period: Period) -> CrewSheet {
  spec restaurant_id = db.crews.row(crew_id)?.restaurant_id else ""
  spec pool = counted(db, restaurant_id, period)
  spec own_pool = pool.filter(((_, shift)) => shift.crew_id == crew_id)
  spec all_crews = crews.saved_at(db, restaurant_id)
  spec least = least_for(db, period)
  claim succeeds
    == (db.crews.has(crew_id)
      and access.may_visit(db, access.viewer_for(db, user), restaurant_id)
      and is_period_at(db, restaurant_id, period))
  claim if succeeds {
    result.standing.crew.id == crew_id
      and is_true_standing(result.standing, without_ids(pool), all_crews, least)
  }

  claim if succeeds {
    are_true_rivalries(result.rivalries, without_ids(pool), crew_id, all_crews)
  }

  claim if succeeds { are_all_the_results(result.shifts, own_pool, pool) }

  // The shifts that are listed add up to the crew's record, and so do the rivals.
  claim if succeeds {
    every ending: Outcome {
      result.shifts.sum(it => recorded(it.record, ending))
        == recorded(result.standing.record, ending)
    }
  }

  claim if succeeds and db.has_each_shifts_crew() {
    every ending: Outcome {
      result.rivalries.sum(it => recorded(it.record, ending))
        == recorded(result.standing.record, ending)
    }
  }

  viewer = access.viewer_for(db, user)
  board = Scoreboard.load(db, viewer, access.crew(db, viewer, crew_id).restaurant_id, period)
  own_shifts = board.shifts.filter(((_, shift)) => shift.crew_id == crew_id)
  shifts = own_shifts.map(((id, shift)) => board.result_of(id, shift))
  met = rivalries.of_crew(board, crew_id)
  standing = board.standings().first_where(it => it.crew.id == crew_id)
    else panic("every crew has a standing")

  proof true_results.sorting_changes_no_standing(board.shifts, board.crews, pool, all_crews, least)
  proof true_results.sorting_changes_no_result(shifts, own_shifts, board, own_pool, pool)
  prove is_permutation(own_shifts, own_pool)
  proof true_results.shifts_add_up(shifts, board.shifts, crew_id)
  proof true_results.each_shift_has_one_crew(board, db, restaurant_id, period)
  proof rivalries.sorting_changes_none(met, board, crew_id, pool, all_crews)
  CrewSheet { round: rounds.chosen(db, viewer, period), standing, rivalries: met, shifts }
}

// Gives the months that have a verified shift, newest first.
export query months(user: User, db: state.State, restaurant_id: Text) -> List<time.YearMonth> {
  verified_months(access.shifts_at(db, access.viewer_for(db, user), restaurant_id))
}

fn verified_months(shifts: [(Text, state.Shift)]) -> List<time.YearMonth> {
  var found = List<time.YearMonth>()
  for (_, shift) in shifts {
    month = shift.report.date.year_month()
    if shift.is_verified() and not found.has(month) { found.push(month) }
  }

  found.sorted().reversed()
}
