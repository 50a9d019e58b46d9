// What makes the contest fair, written for the prover. None of this runs, and it shares no code
// with contest.stet, which claims to follow it.
import ./contest { outcome }
import ./state { Shift }

// ## The rules, as the brief gives them

pub spec fn is_match(a: Shift, b: Shift) -> Bool {
  a.status is :verified(_)
    and b.status is :verified(_)
    and a.crew_id != b.crew_id
    and a.restaurant_id == b.restaurant_id
    and a.report.date.weekday() == b.report.date.weekday()
    and a.report.daypart == b.report.daypart
}

// This is a.remade / a.served < b.remade / b.served, in whole numbers.
pub spec fn beats(a: Shift, b: Shift) -> Bool {
  a.report.remade * b.report.served < b.report.remade * a.report.served
}

pub spec fn wins_in(all: [Shift], ours: Shift) -> Int {
  all.count(theirs => is_match(ours, theirs) and beats(ours, theirs))
}

pub spec fn draws_in(all: [Shift], ours: Shift) -> Int {
  all.count(
    theirs => is_match(ours, theirs) and not beats(ours, theirs) and not beats(theirs, ours)
  )
}

pub spec fn losses_in(all: [Shift], ours: Shift) -> Int {
  all.count(theirs => is_match(ours, theirs) and beats(theirs, ours))
}

// ## What would be unfair to a crew, whatever the rules say

pub proof fn both_crews_get_the_same_story(a: Shift, b: Shift) {
  claim (outcome(a, b) is some(:win)) == (outcome(b, a) is some(:loss))
  claim (outcome(a, b) is some(:draw)) == (outcome(b, a) is some(:draw))
}

pub proof fn a_shift_with_no_remakes_never_loses(perfect: Shift, rival: Shift) {
  require perfect.report.remade == 0
  claim outcome(perfect, rival) is not some(:loss)
}

pub proof fn being_busy_is_no_disadvantage(quiet: Shift, busy: Shift, times: Int, rival: Shift) {
  require is_match(quiet, rival) and is_match(busy, rival)
  require busy.report.served == times * quiet.report.served
  require busy.report.remade == times * quiet.report.remade
  claim outcome(busy, rival) == outcome(quiet, rival)
}
