// Entering, editing and removing a shift.
import calls { Edit, Seen }
import server/backend { Tx }
import ../share/reports { Report }
import ./access
import ./rules
import ./shift_lists
import ./shift_times
import ./state { Shift, State }

const max_unverified = 200  // for each crew, so that no leader can bury their manager's queue

// The page names the crew, so that a leader who has just been moved doesn't enter the old crew's
// figures for the new one.
export mutation add(edit db: State, edit tx: Tx, crew_id: Text, report: Report) -> Text {
  writer = access.writer_for(db, tx)
  crew = access.crew_to_report_for(db, writer, crew_id)
  access.check_is_open(db, crew.restaurant_id, report.date)
  if access.own_unverified_count(db, writer) >= max_unverified {
    fail calls.invalid(
      "Your crew has {max_unverified} or more shifts that aren't verified. A manager has to verify or remove some first."
    )
  }

  id = db.new_shift_id(edit tx)
  shift = Shift { restaurant_id: crew.restaurant_id, crew_id, report, entered_by: tx.user_id }
  check_time_is_possible(db, tx, id, shift)
  check_time_is_not_held(db, tx, id, report)
  db.save_shift(tx, id, shift)
  id
}

export mutation update(edit db: State, edit tx: Tx, id: Text, change: Edit<Report>) -> Report {
  (report, waiting) = edited(db, tx, id, change)
  if waiting is some(shift) { db.save_shift(tx, id, shift) }
  report
}

// Gives the figures, and the shift to save unless it stays as it is.
fn edited(db: State, tx: Tx, id: Str, change: Edit<Report>) -> (Report, Shift?) {
  // The proof of `State.rules` needs this.
  claim if succeeds and result.1 is some(now) { rules.leads(db, tx, now.crew_id) }

  saved = access.shift_to_change(db, tx, id, :update)
  report = change.over(saved.report)
  is_edited = report != saved.report

  // A leader who stands by figures that were sent back asks the manager to look again.
  if not is_edited and saved.status is not :sent_back(_) { return (report, none) }

  entered_by = if is_edited { tx.user_id } else { saved.entered_by }
  waiting = Shift { ..saved, report, entered_by, status: :waiting }
  access.check_is_open(db, saved.restaurant_id, report.date)
  if is_edited { check_time_is_possible(db, tx, id, waiting) }

  // In older data a shift may already be at a time that another holds, and it can be corrected
  // there.
  is_moved = report.date != saved.report.date or report.daypart != saved.report.daypart
  if is_moved { check_time_is_not_held(db, tx, id, report) }
  (report, waiting)
}

export mutation remove(edit db: State, edit tx: Tx, seen: Seen<shift_lists.Shift>) {
  id = seen.value.id
  saved = access.shift_to_change(db, tx, id, :remove)
  seen.check_unchanged(shift_lists.shown(id, saved))
  db.remove_shift(id)
}

fn check_time_is_possible(db: State, tx: Tx, id: Str, shift: Shift) {
  // The proof of the rule about dates needs this.
  claim if succeeds {
    db.restaurants.get(shift.restaurant_id) is some(place)
      and shift.report.date.year >= 1000
      and shift.report.date <= place.date_at(tx.now)
  }

  fault = shift_times.fault_of(db, tx, id, shift, shift.report) else return
  match fault {
    :short_year => fail calls.invalid("Enter the year in full.", field: "date")
    :not_begun => fail calls.invalid("That day hasn't begun yet.", field: "date")
    :worked_twice => fail calls.invalid(
      "Your crew already has a shift at that time on that date. Edit that one instead."
    )
  }
}

fn check_time_is_not_held(db: State, tx: Tx, id: Str, report: Report) {
  // The proof of the rule about held times needs this.
  claim succeeds
    == not (db.postings.row(tx.user_id)?.crew_id is some(own)
      and db.is_held_against(id, own, report))

  if access.is_time_held(db, access.writer_for(db, tx), id, report) {
    fail calls.invalid(
      "Another of your crew's shifts was last verified at that time on that date. It holds that time until it's verified again or removed."
    )
  }
}
