// These tests break the rules about people, restaurants and crews on purpose, as shift_rules.tests
// and round_rules.tests do the rest of `State.rules`. The mutations never break one, so nothing
// else would notice if it were weakened or removed. The helpers here also serve older_data.tests.

import time

// All but the admin and the outsider work at the harbor.
pub table Actor | role: Role | restaurant_id: Str? | crew_id: Str? {
  admin         | :admin     | none                | none
  manager       | :manager   | "harbor"            | none
  outsider      | :manager   | "airport"           | none
  red_leader    | :leader    | "harbor"            | "reds"
  red_member    | :member    | "harbor"            | "reds"
  blue_leader   | :leader    | "harbor"            | "blues"
}

pub fn sample_state() -> State {
  var db = State {}
  for id in ["harbor", "airport"] {
    db.restaurants.insert(id, Restaurant { name: id, time_zone: "UTC" })
  }

  for id in ["reds", "blues", "spare"] { db.crews.insert(id, crew_named(id)) }
  for actor in Actor.all {
    restaurant_id = actor.restaurant_id else continue
    db.postings.insert(actor.name, Posting {
      restaurant_id,
      crew_id: actor.crew_id.map(id => Text(id)),
    })
  }

  db
}

fn crew_named(name: Str) -> Crew { Crew { restaurant_id: "harbor", name, color: :mint } }

pub const sample_time = time.parse("2027-03-01T09:00:00Z") else never

pub fn Actor.tx(self) -> saved_state.Tx { saved_state.fake_tx(@name, sample_time, @role.rank()) }

pub fn is_allowed(before: State, actor: Actor, make_edit: fn(edit State)) -> Bool {
  var after = copy before, tx = actor.tx()
  make_edit(edit after)
  saved_state.run_rules(before, after, edit tx)
  tx.broken_rule is none
}

// Gives everyone whom the rules would let make this edit.
pub fn who_may(make_edit: fn(edit State), before: State = sample_state()) -> List<Actor> {
  Actor.all.filter(actor => is_allowed(before, actor, make_edit))
}

// Saves shift "1" in this person's name, or removes it.
pub fn set_shift(edit db: State, actor: Actor, value: Shift?) {
  shift = value else return db.remove_shift("1")
  if shift.is_verified() { return db.save_verified_shift(actor.tx(), "1", shift) }
  db.save_shift(actor.tx(), "1", shift)
}

// These let a test make an edit that `save_shift` never would.
pub fn set_shift_row(edit db: State, id: Str, shift: Shift) { db.shifts.put(id, shift.stored()) }

pub fn set_history_row(edit db: State, key: (Text, Int), row: Private<Version>?) {
  if row is some(stored) { db.history.put(key, stored) } else { db.history.remove(key) }
}

test "only a manager sets someone else's name" {
  expect who_may(db => db.names.put("red_member", "Ann"))
    == [:admin, :manager, :outsider, :red_member]
}

test "only an admin sets up a restaurant, and nobody removes one" {
  expect who_may(db => db.restaurants.put("harbor", Restaurant { name: "Pier", time_zone: "UTC" }))
    == [:admin]
  expect who_may(db => db.restaurants.remove("harbor")) == []
}

test "only its restaurant's manager changes a crew, and it never moves" {
  expect who_may(db => db.crews.put(each("reds", "new"), crew_named("Teals"))) == [:admin, :manager]
  expect who_may(db => db.crews.remove("spare")) == [:admin, :manager]
  expect who_may(db => db.crews.put("spare", Crew {
    ..crew_named("Jets"),
    restaurant_id: "airport",
  })) == []
}

test "no restaurant, crew or round is given another's name" {
  (crew_id, restaurant_id) = each(("blues", "airport"), ("new", "new"))
  expect who_may(db => db.crews.put(crew_id, crew_named("Re\u{200b}ds"))) == []
  lookalike = Restaurant { name: "Har\u{200b}bor", time_zone: "UTC" }
  expect who_may(db => db.restaurants.put(restaurant_id, lookalike)) == []

  expect who_may(db => add_two_rounds(edit db, "Cup  One")) == []
  expect who_may(db => add_two_rounds(edit db, "Cup Two")) == [:admin, :manager]
}

fn add_two_rounds(edit db: State, second_name: Str) {
  for i, name in ["Cup One", second_name] {
    date = time.Date { year: 2027, month: 1, day: 1 }.plus_days(i) else never
    terms = Terms { name, dates: Dates { first: date, last: date }, least_shifts: 1 }
    db.rounds.put("{i}", Round { restaurant_id: "harbor", terms })
  }
}

test "only its manager says who works at a restaurant" {
  in_reds = Posting { restaurant_id: "harbor", crew_id: "reds" }
  expect who_may(db => db.postings.put(each("blue_leader", "new"), in_reds)) == [:admin, :manager]
  expect who_may(db => db.postings.remove("blue_leader")) == [:admin, :manager]
  expect who_may(db => db.postings.put("outsider", in_reds)) == [:admin]
}

test "a person's crew is at their restaurant, and stays" {
  expect who_may(db => db.postings.put("new", Posting {
    restaurant_id: "airport",
    crew_id: "reds",
  })) == []

  expect who_may(db => db.crews.remove("reds")) == []
}
