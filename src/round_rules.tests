// These tests ask who the rules would let make each change to a round, with no mutation in the way.
import ./cast { terms }
import ./state { Actor, is_allowed, Round, sample_state }

const cup = Round { restaurant_id: "harbor", terms: terms("Cup", "2027-02-01", "2027-02-28") }

fn state_with(round: Round) -> State {
  var db = sample_state()
  db.rounds.insert("cup", round)
  db
}

fn who_may(before: State, make_edit: fn(edit State)) -> List<Actor> {
  Actor.all.filter(actor => is_allowed(before, actor, make_edit))
}

fn dated(first: Str, last: Str) -> Round { Round { ..cup, terms: terms("Other", first, last) } }

test "only its restaurant's manager changes a round, and it never moves" {
  (before, march) = (state_with(cup), dated("2027-03-01", "2027-03-31"))
  expect who_may(before, db => db.rounds.put(each("cup", "new"), march)) == [:admin, :manager]
  expect who_may(before, db => db.rounds.remove("cup")) == [:admin, :manager]
  expect who_may(before, db => db.rounds.put("cup", Round { ..cup, restaurant_id: "airport" }))
    == []
}

test "no two of a restaurant's rounds share a date" {
  clashing = each(
    dated("2027-01-01", "2027-02-01"),
    dated("2027-02-28", "2027-03-31"),
    dated("2027-01-01", "2027-03-31"),
  )

  expect who_may(state_with(cup), db => db.rounds.put("new", clashing)) == []
  elsewhere = Round { ..clashing, restaurant_id: "airport" }
  expect who_may(state_with(cup), db => db.rounds.put("new", elsewhere)) == [:admin, :outsider]
}
