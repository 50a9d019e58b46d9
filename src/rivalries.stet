// How a crew has done against each of the others.
import ../share/records { Outcome, Record }
import ./crews { Crew }
import ./fairness { crew_tally, ends_in, recorded, shift_tally, tally_against }
import ./scoreboard { Scoreboard }
import ./state { Shift }
import ./true_results { has_one_crew_each, without_ids }

// `record` is how the crew has done against this rival.
pub data Rivalry { rival: Crew, record: Record }

// Each crew that it has met is listed once, with the matches between the two.
pub spec fn are_true_rivalries(
  shown: [Rivalry],
  all: [Shift],
  crew_id: Str,
  all_crews: [Crew],
) -> Bool {
  is_permutation(shown.map(it => it.rival), all_crews.filter(it => have_met(all, crew_id, it.id)))
    and every it in shown { is_true_rivalry(it, all, crew_id) }
}

spec fn have_met(all: [Shift], crew_id: Str, rival_id: Str) -> Bool {
  tally_against(all, crew_id, rival_id, :win)
      + tally_against(all, crew_id, rival_id, :draw)
      + tally_against(all, crew_id, rival_id, :loss)
    > 0
}

spec fn is_true_rivalry(shown: Rivalry, all: [Shift], crew_id: Str) -> Bool {
  every ending: Outcome {
    recorded(shown.record, ending) == tally_against(all, crew_id, shown.rival.id, ending)
  }
}

pub fn of_crew(board: Scoreboard, crew_id: Str) -> List<Rivalry> {
  spec all = without_ids(board.shifts)
  claim are_true_rivalries(result, all, crew_id, board.crews)
  claim if has_one_crew_each(all, board.crews) {
    every ending: Outcome {
      result.sum(it => recorded(it.record, ending)) == crew_tally(all, crew_id, ending)
    }
  }

  var met = List<Rivalry>()
  for done, rival in board.crews {
    invariant met.map(it => it.rival)
      == board.crews[..done].filter(it => have_met(all, crew_id, it.id))
    invariant every it in met { is_true_rivalry(it, all, crew_id) }
    invariant every ending: Outcome {
      met.sum(it => recorded(it.record, ending))
        == board.crews[..done].sum(it => tally_against(all, crew_id, it.id, ending))
    }

    record = record_against(board, crew_id, rival.id)
    if record.matches() > 0 { met.push(Rivalry { rival, record }) }
  }

  prove if has_one_crew_each(all, board.crews) {
    every ending: Outcome {
      board.crews.sum(it => tally_against(all, crew_id, it.id, ending))
        == crew_tally(all, crew_id, ending)
    }
  } by {
    rivals_add_up(all, board.crews, crew_id, :win)
    rivals_add_up(all, board.crews, crew_id, :draw)
    rivals_add_up(all, board.crews, crew_id, :loss)
  }

  met
}

fn record_against(board: Scoreboard, crew_id: Str, rival_id: Str) -> Record {
  spec all = without_ids(board.shifts)
  claim every ending: Outcome {
    recorded(result, ending) == tally_against(all, crew_id, rival_id, ending)
  } by {
    fairness.other_crews_make_no_difference_to_a_rivalry(all, crew_id, rival_id, ending)
  }

  just_the_two = board.among(shift => shift.crew_id == crew_id or shift.crew_id == rival_id)
  prove identical(
    just_the_two.contest.shifts,
    all.filter(it => it.crew_id == crew_id or it.crew_id == rival_id),
  )
  just_the_two.contest.crew_record(crew_id)
}

// ## Lemmas

proof fn rivals_add_up(all: [Shift], all_crews: [Crew], crew_id: Str, ending: Outcome) {
  require has_one_crew_each(all, all_crews)
  claim all_crews.sum(it => tally_against(all, crew_id, it.id, ending))
    == crew_tally(all, crew_id, ending)

  prove every ours in all {
    all_crews.sum(
      rival => all.count(
        theirs => ours.crew_id == crew_id
          and theirs.crew_id == rival.id
          and ends_in(ours, theirs, ending)
      )
    ) == if ours.crew_id == crew_id { shift_tally(all, ours, ending) } else { 0 }
  } by {
    one_shifts_rivals_add_up(all, all_crews, crew_id, ours, ending)
  }

  sum_by_rows_or_columns(
    all_crews,
    all,
    (rival, ours) => all.count(
      theirs => ours.crew_id == crew_id
        and theirs.crew_id == rival.id
        and ends_in(ours, theirs, ending)
    ),
    rival => tally_against(all, crew_id, rival.id, ending),
    ours => if ours.crew_id == crew_id { shift_tally(all, ours, ending) } else { 0 },
  )
}

proof fn one_shifts_rivals_add_up(
  all: [Shift],
  all_crews: [Crew],
  crew_id: Str,
  ours: Shift,
  ending: Outcome,
) {
  require has_one_crew_each(all, all_crews)
  claim all_crews.sum(
    rival => all.count(
      theirs => ours.crew_id == crew_id
        and theirs.crew_id == rival.id
        and ends_in(ours, theirs, ending)
    )
  ) == if ours.crew_id == crew_id { shift_tally(all, ours, ending) } else { 0 }

  sum_by_rows_or_columns(
    all_crews,
    all,
    (rival, theirs) => if ours.crew_id == crew_id
        and theirs.crew_id == rival.id
        and ends_in(ours, theirs, ending) {
      1
    } else {
      0
    },
    rival => all.count(
      theirs => ours.crew_id == crew_id
        and theirs.crew_id == rival.id
        and ends_in(ours, theirs, ending)
    ),
    theirs => if ours.crew_id == crew_id and ends_in(ours, theirs, ending) { 1 } else { 0 },
  )
}

pub proof fn sorting_changes_none(
  shown: [Rivalry],
  board: Scoreboard,
  crew_id: Str,
  pool: [(Text, Shift)],
  all_crews: [Crew],
) {
  spec sorted = without_ids(board.shifts)
  spec all = without_ids(pool)

  require is_permutation(board.shifts, pool) and is_permutation(board.crews, all_crews)
  require are_true_rivalries(shown, sorted, crew_id, board.crews)

  claim are_true_rivalries(shown, all, crew_id, all_crews)

  prove is_permutation(sorted, all)
  prove every id: Text {
    every ending: Outcome {
      tally_against(sorted, crew_id, id, ending) == tally_against(all, crew_id, id, ending)
    }
  } by {
    fairness.order_is_nothing_to_a_rivalry(sorted, all, crew_id, id, :win)
    fairness.order_is_nothing_to_a_rivalry(sorted, all, crew_id, id, :draw)
    fairness.order_is_nothing_to_a_rivalry(sorted, all, crew_id, id, :loss)
  }

  filter_same(
    board.crews,
    it => have_met(sorted, crew_id, it.id),
    it => have_met(all, crew_id, it.id),
  )
}
