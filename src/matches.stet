// The comparisons behind a shift's record.
import fields
import server/backend { User }
import ../share/records { Outcome, Record }
import ../share/reports { Report }
import ./access
import ./contest
import ./crews { Crew }
import ./fairness { ends_in, is_match, recorded, shift_tally }
import ./periods { Period }
import ./scoreboard { Scoreboard }
import ./state { Shift, State }
import ./true_results { counted, is_during, is_period_at, span_of, without_ids }

// A rival's shift, and how ours did against it.
pub data Match { key id: Text, crew: Crew, report: Report, outcome: Outcome }

pub Match is fields.Fields

pub data Matches { record: Record, played: List<Match> }

// Each of the pool's shifts that ours meets is listed once, with its figures and the right ending.
spec fn are_true_matches(played: [Match], ours: Shift, pool: [(Text, Shift)]) -> Bool {
  rivals = pool.filter(((_, theirs)) => is_match(ours, theirs))
  is_permutation(played.map(it => it.id), rivals.map(((id, _)) => id)) and every it in played {
    any (id, theirs) in pool { is_true_match(it, ours, id, theirs) }
  }
}

spec fn is_true_match(shown: Match, ours: Shift, id: Str, theirs: Shift) -> Bool {
  shown.id == id
    and shown.crew.id == theirs.crew_id
    and shown.report == theirs.report
    and ends_in(ours, theirs, shown.outcome)
}

export query of_shift(user: User, db: State, id: Text, period: Period) -> Matches {
  claim succeeds
    == (db.saved_shift(id) is some(saved)
      and access.may_see(access.viewer_for(db, user), saved)
      and is_period_at(db, saved.restaurant_id, period)
      and (not is_during(span_of(db, period), saved) or db.restaurants.has(saved.restaurant_id)))
  claim if succeeds and db.saved_shift(id) is some(saved) {
    if is_during(span_of(db, period), saved) {
      are_true_matches(result.played, saved, counted(db, saved.restaurant_id, period))
    } else {
      result.played.is_empty()
    }
  }

  // The matches that are listed add up to the record beside them.
  claim if succeeds {
    every ending: Outcome {
      recorded(result.record, ending) == result.played.count(it => it.outcome == ending)
    }
  }

  viewer = access.viewer_for(db, user)
  ours = access.visible_shift(db, viewer, id)
  span = periods.span(db, viewer, ours.restaurant_id, period)
  if not span.has(ours) { return Matches { record: Record {}, played: [] } }

  board = Scoreboard.load(db, viewer, ours.restaurant_id, period)
  played = matches_on(board, ours)
  proof sorting_changes_no_match(
    played,
    ours,
    board.shifts,
    counted(db, ours.restaurant_id, period),
  )
  Matches { record: board.contest.shift_record(ours), played }
}

fn matches_on(board: Scoreboard, ours: Shift) -> List<Match> {
  claim are_true_matches(result, ours, board.shifts)
  claim every ending: Outcome {
    result.count(it => it.outcome == ending) == shift_tally(without_ids(board.shifts), ours, ending)
  }

  var played = List<Match>()
  for done, (id, theirs) in board.shifts {
    invariant played.map(it => it.id)
      == board.shifts[..done].filter(((_, it)) => is_match(ours, it)).map(((it, _)) => it)
    invariant every it in played {
      any row in board.shifts { is_true_match(it, ours, row.0, row.1) }
    }

    invariant every ending: Outcome {
      played.count(it => it.outcome == ending)
        == shift_tally(without_ids(board.shifts[..done]), ours, ending)
    }

    outcome = contest.outcome(ours, theirs) else continue
    played.push(Match { id, crew: board.crew_of(theirs), report: theirs.report, outcome })
  }

  played
}

proof fn sorting_changes_no_match(
  played: [Match],
  ours: Shift,
  sorted: [(Text, Shift)],
  pool: [(Text, Shift)],
) {
  require is_permutation(sorted, pool) and are_true_matches(played, ours, sorted)
  claim are_true_matches(played, ours, pool)
}
