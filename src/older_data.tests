// Earlier releases could save rows that no mutation would now. These call the mutations on them.
import calls { Edit, Seen }
import ../share/reports { Report }
import ./cast { last_friday, terms, worked }
import ./crews { CrewDetails }
import ./restaurants { Details }
import ./reviews { EditedShift }
import ./rounds
import ./shift_lists
import ./shifts
import ./state { Actor, Crew, is_allowed, Restaurant, Round, sample_state, Shift, State }

const friday = worked(last_friday, :dinner, 200, 10)
const thursday = worked("2027-02-25", :dinner, 200, 10)
const saturday = worked("2027-02-27", :dinner, 200, 10)

fn waiting(report: Report) -> Shift {
  Shift { restaurant_id: "harbor", crew_id: "reds", report, entered_by: "red_leader" }
}

fn save_moved(edit db: State, id: Str, was: Report, now: Report) {
  db.save_shift(Actor.red_leader.tx(), id, waiting(was))
  verified = Shift { ..waiting(was), status: :verified("manager"), last_verified: was }
  db.save_verified_shift(Actor.manager.tx(), id, verified)
  db.save_shift(Actor.red_leader.tx(), id, Shift { ..waiting(now), last_verified: was })
}

fn put_back(edit db: State, id: Str, was: Report, now: Report) {
  var tx = Actor.manager.tx()
  shift = shift_lists.Shift { id, report: now, status: :waiting }
  reviews.put_back(edit db, edit tx, Seen.of(EditedShift { shift, verified_as: was }))
}

fn save_edit(edit db: State, id: Str, was: Report, now: Report) {
  var tx = Actor.red_leader.tx()
  _ = shifts.update(edit db, edit tx, id, Edit.of(was, now))
}

test "a shift that's at a held time can be corrected there, and has to leave before a put back" {
  var db = sample_state()
  save_moved(edit db, "1", friday, thursday)
  db.save_shift(Actor.red_leader.tx(), "2", waiting(friday))
  expect put_back(edit db, "1", friday, thursday) fails calls.CallError(e)
    and e.message.ends_with("while the crew has another shift at that time on that date.")

  corrected = Report { ..friday, remade: 9 }
  expect is_allowed(db, :red_leader, after => save_edit(edit after, "2", friday, corrected))
  save_edit(edit db, "2", friday, saturday)
  expect is_allowed(db, :manager, after => put_back(edit after, "1", friday, thursday))
}

test "of two shifts that hold one time, the manager chooses which goes back" {
  var db = sample_state()
  save_moved(edit db, "1", friday, thursday)
  save_moved(edit db, "2", friday, saturday)
  expect save_edit(edit db, "1", thursday, friday) fails calls.CallError(e)
    and e.message.contains("holds that time")
  expect is_allowed(db, :manager, after => put_back(edit after, "1", friday, thursday))
  put_back(edit db, "2", friday, saturday)
  expect put_back(edit db, "1", friday, thursday) fails calls.CallError(e)
    and e.message.contains("another shift")
}

test "figures aren't put back under a short year, or a date that hasn't begun" {
  (date, reason) = each(
    ("0027-02-26", "since their year isn't in full."),
    ("2027-03-02", "until their day has begun."),
  )

  var db = sample_state()
  impossible = worked(date, :dinner, 200, 10)
  save_moved(edit db, "1", impossible, friday)
  expect put_back(edit db, "1", impossible, friday) fails calls.CallError(e)
    and e.message.ends_with(reason)
}

const clashing_names = ["A Team", "A  Team"]

// The crews, rounds and restaurants with the ids "0" and "1" have those names.
fn state_with_clashes() -> State {
  var db = sample_state()
  for i, name in clashing_names {
    db.crews.insert("{i}", Crew { restaurant_id: "harbor", name, color: :mint })
    db.rounds.insert("{i}", Round { restaurant_id: "harbor", terms: year_long(name, i) })
    db.restaurants.insert("{i}", Restaurant { name, time_zone: "UTC" })
  }

  db
}

fn year_long(name: Str, i: Int) -> rounds.Terms { terms(name, "200{i}-01-01", "200{i}-12-31") }

// Saves this name along with a change to something else.
fn save_as(edit db: State, kind: Str, i: Int, name: Str) {
  var tx = Actor.admin.tx()
  was = clashing_names[i]
  match kind {
    "crew" => {
      change = Edit.of(CrewDetails { name: was, color: :mint }, CrewDetails { name, color: :cola })
      _ = crews.update(edit db, edit tx, "{i}", change)
    }
    "round" => {
      change = Edit.of(year_long(was, i), rounds.Terms { ..year_long(name, i), least_shifts: 2 })
      _ = rounds.update(edit db, edit tx, "{i}", change)
    }
    else => {
      change =
        Edit.of(Details { name: was, time_zone: "UTC" }, Details { name, time_zone: "Asia/Tokyo" })
      _ = restaurants.update(edit db, edit tx, "{i}", change)
    }
  }
}

test "a saved name that now clashes can be kept or changed, but not for another that clashes" {
  (kind, i) = (each("crew", "round", "restaurant"), each(0, 1))
  var db = state_with_clashes()
  for name in [clashing_names[i], "B Team"] {
    expect is_allowed(db, :admin, after => save_as(edit after, kind, i, name))
  }

  expect save_as(edit db, kind, i, each(clashing_names[1 - i], "A\tTeam")) fails calls.CallError(e)
    and e.message.ends_with("has that name.")
}
