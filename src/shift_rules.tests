// These tests ask who the rules would let make each change to a shift, with no mutation in the way.
import time
import ../share/reports { Report }
import ./state {
  Actor, is_allowed, sample_state, sample_time, set_history_row, set_shift, set_shift_row, who_may,
}

const report = Report {
  date: time.Date { year: 2027, month: 3, day: 1 },
  daypart: :lunch,
  served: 200,
  remade: 9,
}

const better = Report { ..report, remade: 1 }

const waiting = Shift { restaurant_id: "harbor", crew_id: "reds", report, entered_by: "red_leader" }
const sent_back = Shift { ..waiting, status: :sent_back("Count again.") }
const verified = Shift { ..waiting, status: :verified("manager"), last_verified: report }
const edited = Shift { ..verified, status: :waiting, report: better }

// Unlike `who_may`, this has each person save the shift in their own name.
fn who_may_change(was: Shift?, now: Shift?) -> List<Actor> {
  Actor.all.filter(
    actor => is_allowed(state_with(was), actor, db => set_shift(edit db, actor, now))
  )
}

fn state_with(shift: Shift?) -> State {
  var db = sample_state()
  set_shift(edit db, :red_leader, shift)
  db
}

test "only a crew's leader enters its figures, and in their own name" {
  expect who_may_change(each(none, some(sent_back)), waiting) == [:red_leader]
  expect who_may_change(waiting, Shift { ..waiting, report: better }) == [:red_leader]
  someone_else = each("red_member", "blue_leader", "manager", "admin")
  expect who_may_change(each(none, some(waiting)), Shift { ..waiting, entered_by: someone_else })
    == []
}

test "a shift never moves to another crew or restaurant" {
  expect who_may_change(waiting, Shift { ..waiting, crew_id: "blues", entered_by: "blue_leader" })
    == []
  expect who_may_change(each(none, some(waiting)), Shift { ..waiting, restaurant_id: "airport" })
    == []
}

test "only its restaurant's manager reviews a shift, and in their own name" {
  expect who_may_change(waiting, sent_back) == [:admin, :manager]
  expect who_may_change(waiting, verified) == [:manager]
  someone_else = each("outsider", "red_leader", "blue_leader", "red_member")
  expect who_may_change(waiting, Shift { ..verified, status: :verified(someone_else) }) == []
}

test "nobody verifies figures that they entered, whoever has edited them since" {
  leaders: List<Actor> = each([:manager], [:manager, :red_leader], [:red_leader, :manager])
  var before = sample_state()
  for leader in leaders { set_shift(edit before, leader, waiting) }
  expect not is_allowed(before, :manager, db => set_shift(edit db, :manager, verified))
}

test "a manager who has only reviewed a shift can verify it" {
  var before = state_with(waiting)
  set_shift(edit before, :manager, each(sent_back, verified))
  set_shift(edit before, :red_leader, waiting)
  expect is_allowed(before, :manager, db => set_shift(edit db, :manager, verified))
}

test "an edit cancels verification" {
  expect who_may_change(verified, edited) == [:red_leader]
  expect who_may_change(verified, Shift { ..verified, report: better, last_verified: better }) == []
}

test "only its manager puts figures back, and only those that were last verified" {
  expect who_may_change(edited, verified) == [:manager]
  var before = state_with(edited)
  set_shift(edit before, :manager, Shift { ..edited, status: sent_back.status })
  expect is_allowed(before, :manager, db => set_shift(edit db, :manager, verified))

  chosen = Report { ..report, remade: 5 }
  expect who_may_change(edited, Shift { ..verified, report: chosen, last_verified: chosen }) == []
  expect who_may_change(Shift { ..edited, last_verified: none }, verified) == []
  expect who_may_change(edited, Shift { ..verified, status: sent_back.status }) == []
  expect who_may_change(edited, Shift { ..verified, entered_by: each("manager", "blue_leader") })
    == []
}

test "nobody puts back a shift that they have had a hand in" {
  var before = state_with(edited)
  set_shift(edit before, :manager, edited)
  expect not is_allowed(before, :manager, db => set_shift(edit db, :manager, verified))
}

test "nobody makes up figures for a manager to put back, or forgets the real ones" {
  expect who_may_change(verified, Shift { ..edited, last_verified: none }) == []
  expect who_may_change(each(none, some(waiting), some(verified)), Shift {
    ..waiting,
    last_verified: better,
  }) == []
}

test "a leader can't remove what was verified, even after an edit" {
  expect who_may_change(waiting, none) == [:admin, :manager, :red_leader]
  expect who_may_change(edited, none) == [:admin, :manager]
  expect who_may_change(verified, none) == []
}

test "a leader can't remove what was sent back, whatever they have saved since" {
  var before = state_with(waiting)
  set_shift(edit before, :manager, sent_back)
  saves: List<Shift> = each([], [waiting], [waiting, dated("2027-02-28")])
  for shift in saves { set_shift(edit before, :red_leader, shift) }
  expect who_may(db => db.remove_shift("1"), before) == [:admin, :manager]
}

test "no shift takes the time at which another of its crew's was last verified" {
  moved = Shift { ..edited, report: Report { ..report, daypart: :late } }
  expect who_may_change(moved, edited) == [:red_leader]

  var before = state_with(moved)
  if each(false, true) {
    before.save_shift(Actor.red_leader.tx(), "2", dated("2027-02-28"))
  }

  expect not is_allowed(
    before,
    :red_leader,
    db => db.save_shift(Actor.red_leader.tx(), "2", waiting),
  )
  rival = Shift { ..waiting, crew_id: "blues", entered_by: "blue_leader" }
  expect is_allowed(before, :blue_leader, db => db.save_shift(Actor.blue_leader.tx(), "3", rival))
}

fn dated(date: Str) -> Shift {
  Shift { ..waiting, report: Report { ..report, date: time.Date.parse(date) else never } }
}

test "a shift's date has begun, and has a full year" {
  was = each(none, some(waiting))
  expect who_may_change(was, dated(each("2027-03-02", "0999-12-31", "0027-03-01"))) == []
  expect who_may_change(was, dated("1000-01-01")) == [:red_leader]
}

test "a shift that was saved with a short year can still be corrected, or removed" {
  expect who_may_change(dated("0027-03-01"), waiting) == [:red_leader]
  expect who_may_change(dated("0027-03-01"), none) == [:admin, :manager, :red_leader]
}

test "a new shift never takes a crew above 200 that aren't verified, but an edit may" {
  (count, leader) = (each(199, 200, 201), Actor.red_leader.tx())
  var before = state_with(verified)
  for day in 1..=count {
    earlier = Report { ..report, date: report.date.plus_days(-day) else never }
    before.save_shift(leader, "old {day}", Shift {
      ..if day == 1 { sent_back } else { waiting },
      report: earlier,
    })
  }

  another = Shift { ..waiting, report: Report { ..report, daypart: :late } }
  expect is_allowed(before, :red_leader, db => db.save_shift(leader, "2", another))
    == (count == 199)
  expect is_allowed(before, :red_leader, db => db.save_shift(leader, "1", edited))
}

test "a crew that has a shift isn't removed" {
  before = state_with(Shift { ..waiting, crew_id: "spare" })
  expect not is_allowed(before, :manager, db => db.crews.remove("spare"))
}

// ## History

const true_record = Version {
  saved_at: sample_time,
  saved_by: "manager",
  report,
  status: verified.status,
}

fn may_record_verifying_as(version: Version, number: Int = 1, owner: Str = "harbor") -> Bool {
  is_allowed(state_with(waiting), :manager, db => {
    set_shift_row(edit db, "1", verified)
    set_history_row(edit db, ("1", number), Private(owner, version))
  })
}

test "a change is recorded with the right person, time, figures and status" {
  expect may_record_verifying_as(true_record)
  expect not may_record_verifying_as(
    each(
      Version { ..true_record, saved_by: "admin" },
      Version { ..true_record, saved_at: sample_time - 1h },
      Version { ..true_record, report: better },
      Version { ..true_record, status: :waiting },
      Version { ..true_record, status: :verified("admin") },
    )
  )
}

test "a change is recorded after the others, and where its crew can read it" {
  expect not may_record_verifying_as(true_record, number: each(-1, 0, 2))
  expect not may_record_verifying_as(true_record, owner: "airport")
}

test "each change to a shift stays in its history" {
  before = state_with(waiting)
  expect not is_allowed(before, :manager, db => set_shift_row(edit db, "1", verified))
  expect not is_allowed(before, :admin, db => set_history_row(edit db, ("1", 0), none))
}

test "nobody alters a step, or adds one for a change that wasn't made" {
  key: (Text, Int) = each(("1", 0), ("1", 1), ("2", 0))
  expect not is_allowed(
    state_with(waiting),
    :manager,
    db => set_history_row(edit db, key, Private("harbor", true_record)),
  )
}
