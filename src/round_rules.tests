// These tests ask who the rules would let make each change to a round, with no mutation in the way.
import ../share/reports { Report }
import ./cast { terms, worked }
import ./state { Closing, is_allowed, Round, sample_state, sample_time, set_shift, Shift, who_may }

const cup = Round { restaurant_id: "harbor", terms: terms("Cup", "2027-02-01", "2027-02-28") }

fn state_with(round: Round) -> State {
  var db = sample_state()
  db.rounds.insert("cup", round)
  db
}

fn dated(first: Str, last: Str) -> Round { Round { ..cup, terms: terms("Other", first, last) } }

test "only its restaurant's manager changes a round, and it never moves" {
  (before, march) = (state_with(cup), dated("2027-03-01", "2027-03-31"))
  expect who_may(db => db.rounds.put(each("cup", "new"), march), before) == [:admin, :manager]
  expect who_may(db => db.rounds.remove("cup"), before) == [:admin, :manager]
  expect who_may(db => db.rounds.put("cup", Round { ..cup, restaurant_id: "airport" }), before)
    == []
}

test "no two of a restaurant's rounds share a date" {
  clashing = each(
    dated("2027-01-01", "2027-02-01"),
    dated("2027-02-28", "2027-03-31"),
    dated("2027-01-01", "2027-03-31"),
  )

  expect who_may(db => db.rounds.put("new", clashing), before: state_with(cup)) == []
  elsewhere = Round { ..clashing, restaurant_id: "airport" }
  expect who_may(db => db.rounds.put("new", elsewhere), before: state_with(cup))
    == [:admin, :outsider]
}

const by_manager = Closing { closed_by: "manager", closed_at: sample_time, winner_ids: [] }
const closed = Round { ..cup, closing: by_manager }

test "a round is closed once it's over, in the name of whoever closes it" {
  expect who_may(db => db.rounds.put("cup", closed), before: state_with(cup)) == [:manager]
  untrue = each(
    Round { ..dated("2027-02-01", "2027-03-01"), closing: by_manager },
    Round { ..cup, closing: Closing { ..by_manager, closed_at: sample_time - 1h } },
  )

  expect who_may(db => db.rounds.put("cup", untrue), before: state_with(cup)) == []
}

fn waiting_on(date: Str) -> Shift {
  report = worked(date, :lunch, 100, 3)
  Shift { restaurant_id: "harbor", crew_id: "reds", report, entered_by: "red_leader" }
}

test "a round doesn't close without a shift that's dated in it, or was last verified in it" {
  (date, is_in_round) =
    each(("2027-01-31", false), ("2027-02-01", true), ("2027-02-28", true), ("2027-03-01", false))
  shift = each(
    waiting_on(date),
    Shift { ..waiting_on(date), status: :sent_back("Count again.") },
    Shift { ..waiting_on("2027-01-01"), last_verified: waiting_on(date).report },
  )

  var before = state_with(cup)
  set_shift(edit before, :red_leader, shift)
  expect is_allowed(before, :manager, db => db.rounds.put("cup", closed)) == not is_in_round
}

test "nobody reopens, changes or removes a closed round" {
  changed = each(
    cup,
    Round { ..closed, terms: terms("Cup", "2027-02-01", "2027-02-27") },
    Round { ..cup, closing: Closing { ..by_manager, winner_ids: ["reds"] } },
  )

  expect who_may(db => db.rounds.put("cup", changed), before: state_with(closed)) == []
  expect who_may(db => db.rounds.remove("cup"), before: state_with(closed)) == []
}

test "no shift is added to a closed round, moved in or out of it, changed in it or removed" {
  (inside, outside) = (waiting_on(each("2027-02-01", "2027-02-28")), waiting_on("2027-01-31"))
  (was, now): (Shift?, Shift?) = each(
    (none, some(inside)),
    (some(outside), some(inside)),
    (some(inside), some(outside)),
    (some(inside), some(Shift { ..inside, report: Report { ..inside.report, remade: 0 } })),
    (some(inside), none),
  )

  (round, is_open) =
    each((cup, true), (Round { ..closed, restaurant_id: "airport" }, true), (closed, false))
  var before = state_with(round)
  set_shift(edit before, :red_leader, was)
  expect is_allowed(before, :red_leader, db => set_shift(edit db, :red_leader, now)) == is_open
}
