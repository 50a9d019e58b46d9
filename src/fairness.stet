// What makes the contest fair, written for the prover. None of this runs, and it shares no code
// with contest.stet, which claims to follow it.
import ../share/records { Outcome, Record }
import ./contest { outcome }
import ./state { Shift }

// ## The rules, as the brief gives them

pub spec fn is_match(a: Shift, b: Shift) -> Bool {
  a.status is :verified(_)
    and b.status is :verified(_)
    and a.crew_id != b.crew_id
    and a.restaurant_id == b.restaurant_id
    and a.report.date.weekday() == b.report.date.weekday()
    and a.report.daypart == b.report.daypart
}

// This is a.remade / a.served < b.remade / b.served, in whole numbers.
pub spec fn beats(a: Shift, b: Shift) -> Bool {
  a.report.remade * b.report.served < b.report.remade * a.report.served
}

pub spec fn ends_in(ours: Shift, theirs: Shift, ending: Outcome) -> Bool {
  is_match(ours, theirs) and match ending {
    :win => beats(ours, theirs)
    :draw => not beats(ours, theirs) and not beats(theirs, ours)
    :loss => beats(theirs, ours)
  }
}

// ## What the matches add up to

pub spec fn shift_tally(all: [Shift], ours: Shift, ending: Outcome) -> Int {
  all.count(theirs => ends_in(ours, theirs, ending))
}

pub spec fn crew_tally(all: [Shift], crew_id: Str, ending: Outcome) -> Int {
  all.sum(ours => if ours.crew_id == crew_id { shift_tally(all, ours, ending) } else { 0 })
}

pub spec fn tally_against(all: [Shift], crew_id: Str, rival_id: Str, ending: Outcome) -> Int {
  all.sum(ours => all.count(theirs => {
    ours.crew_id == crew_id and theirs.crew_id == rival_id and ends_in(ours, theirs, ending)
  }))
}

pub spec fn shifts_with_a_match(all: [Shift], crew_id: Str) -> Int {
  all.count(ours => ours.crew_id == crew_id and all.any(theirs => is_match(ours, theirs)))
}

pub spec fn recorded(record: Record, ending: Outcome) -> Int {
  match ending {
    :win => record.wins
    :draw => record.draws
    :loss => record.losses
  }
}

// ## What would be unfair to a crew, whatever the rules say

pub proof fn both_crews_get_the_same_story(a: Shift, b: Shift) {
  claim (outcome(a, b) is some(:win)) == (outcome(b, a) is some(:loss))
  claim (outcome(a, b) is some(:draw)) == (outcome(b, a) is some(:draw))
}

pub proof fn one_crews_wins_are_the_others_losses(all: [Shift], crew_id: Str, rival_id: Str) {
  claim tally_against(all, crew_id, rival_id, :win) == tally_against(all, rival_id, crew_id, :loss)

  sum_by_rows_or_columns(
    all,
    all,
    (winner, loser) => if winner.crew_id == crew_id
        and loser.crew_id == rival_id
        and ends_in(winner, loser, :win) {
      1
    } else {
      0
    },
    ours => all.count(
      theirs => ours.crew_id == crew_id
        and theirs.crew_id == rival_id
        and ends_in(ours, theirs, :win)
    ),
    ours => all.count(
      theirs => ours.crew_id == rival_id
        and theirs.crew_id == crew_id
        and ends_in(ours, theirs, :loss)
    ),
  )
}

pub proof fn a_shift_with_no_remakes_never_loses(perfect: Shift, rival: Shift) {
  require perfect.report.remade == 0
  claim outcome(perfect, rival) is not some(:loss)
}

pub proof fn being_busy_is_no_disadvantage(quiet: Shift, busy: Shift, times: Int, rival: Shift) {
  require is_match(quiet, rival) and is_match(busy, rival)
  require busy.report.served == times * quiet.report.served
  require busy.report.remade == times * quiet.report.remade
  claim outcome(busy, rival) == outcome(quiet, rival)
}

// ## What makes no difference to a record

pub proof fn order_is_nothing_to_a_shift(
  all: [Shift],
  reordered: [Shift],
  ours: Shift,
  ending: Outcome,
) {
  require is_permutation(all, reordered)
  claim shift_tally(all, ours, ending) == shift_tally(reordered, ours, ending)
}

pub proof fn order_is_nothing_to_a_crew(
  all: [Shift],
  reordered: [Shift],
  crew_id: Str,
  ending: Outcome,
) {
  require is_permutation(all, reordered)
  claim crew_tally(all, crew_id, ending) == crew_tally(reordered, crew_id, ending)

  prove every ours in all {
    shift_tally(all, ours, ending) == shift_tally(reordered, ours, ending)
  } by {
    order_is_nothing_to_a_shift(all, reordered, ours, ending)
  }
}

pub proof fn order_is_nothing_to_a_rivalry(
  all: [Shift],
  reordered: [Shift],
  crew_id: Str,
  rival_id: Str,
  ending: Outcome,
) {
  require is_permutation(all, reordered)
  claim tally_against(all, crew_id, rival_id, ending)
    == tally_against(reordered, crew_id, rival_id, ending)
}

pub proof fn other_crews_make_no_difference_to_a_rivalry(
  all: [Shift],
  crew_id: Str,
  rival_id: Str,
  ending: Outcome,
) {
  spec just_the_two = all.filter(it => it.crew_id == crew_id or it.crew_id == rival_id)
  claim crew_tally(just_the_two, crew_id, ending) == tally_against(all, crew_id, rival_id, ending)
}
