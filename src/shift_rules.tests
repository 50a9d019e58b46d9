// These tests ask who the rules would let make each change to a shift, with no mutation in the way.
import time
import ../share/reports { Report }
import ./state { Actor, is_allowed, sample_state }

const report = Report {
  date: time.Date { year: 2027, month: 3, day: 1 },
  daypart: :lunch,
  served: 200,
  remade: 9,
}

const better = Report { ..report, remade: 1 }

const waiting = Shift { restaurant_id: "harbor", crew_id: "reds", report, entered_by: "red_leader" }
const sent_back = Shift { ..waiting, status: :sent_back("Count again.") }
const verified = Shift { ..waiting, status: :verified("manager"), last_verified: report }
const edited = Shift { ..verified, status: :waiting, report: better }

fn who_may(was: Shift?, now: Shift?) -> List<Actor> {
  var before = sample_state()
  set_shift(edit before, was)
  Actor.all.filter(actor => is_allowed(before, actor, db => set_shift(edit db, now)))
}

fn set_shift(edit db: State, value: Shift?) {
  shift = value else return db.shifts.remove("1")
  db.save_shift(saved_state.fake_tx("someone", Moment.epoch()), "1", shift)
}

test "only a crew's leader enters its figures, and in their own name" {
  expect who_may(each(none, some(sent_back)), waiting) == [:red_leader]
  expect who_may(waiting, Shift { ..waiting, report: better }) == [:red_leader]
  someone_else = each("red_member", "blue_leader", "manager", "admin")
  expect who_may(each(none, some(waiting)), Shift { ..waiting, entered_by: someone_else }) == []
}

test "a shift never moves to another crew or restaurant" {
  expect who_may(waiting, Shift { ..waiting, crew_id: "blues", entered_by: "blue_leader" }) == []
  expect who_may(each(none, some(waiting)), Shift { ..waiting, restaurant_id: "airport" }) == []
}

test "only its restaurant's manager reviews a shift, and in their own name" {
  expect who_may(waiting, sent_back) == [:admin, :manager]
  expect who_may(waiting, verified) == [:manager]
  someone_else = each("outsider", "red_leader", "blue_leader", "red_member")
  expect who_may(waiting, Shift { ..verified, status: :verified(someone_else) }) == []
}

test "nobody verifies figures that they entered" {
  expect who_may(
    Shift { ..waiting, entered_by: "manager" },
    Shift { ..verified, entered_by: "manager" },
  ) == []
}

test "an edit cancels verification" {
  expect who_may(verified, edited) == [:red_leader]
  expect who_may(verified, Shift { ..verified, report: better, last_verified: better }) == []
}

test "a leader can't make a result vanish" {
  expect who_may(waiting, none) == [:admin, :manager, :red_leader]
  expect who_may(edited, none) == [:admin, :manager]
  expect who_may(verified, none) == []
  expect who_may(verified, Shift { ..edited, last_verified: none }) == []
}

test "a shift's date has begun" {
  tomorrow = Report { ..report, date: time.Date { year: 2027, month: 3, day: 2 } }
  expect who_may(each(none, some(waiting)), Shift { ..waiting, report: tomorrow }) == []
}

test "a crew that has a shift isn't removed" {
  var before = sample_state()
  set_shift(edit before, Shift { ..waiting, crew_id: "spare" })
  expect not is_allowed(before, :manager, db => db.crews.remove("spare"))
}

test "each change to a shift stays in its history" {
  var before = sample_state()
  set_shift(edit before, waiting)
  expect not is_allowed(before, :manager, db => db.shifts.put("1", verified.stored()))
  expect not is_allowed(before, :admin, db => db.history.remove(("1", 0)))
}
