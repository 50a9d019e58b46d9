// A manager checks each shift's figures, and verifies them, sends them back or undoes an edit.
import calls { Seen }
import server/backend { Tx, User }
import ../share/reports { Report }
import ./access
import ./rules
import ./shift_lists { ListedShift, Shift }
import ./shift_times
import ./state { State }

pub type Note = state.Note

// Gives every shift that isn't verified, in the order that they were worked.
export query queue(user: User, db: State, restaurant_id: Text) -> List<ListedShift> {
  viewer = access.viewer_for(db, user)
  access.check_manages(db, viewer, restaurant_id)
  unverified(db, viewer, restaurant_id)
}

// Gives the shifts that are waiting for this user, to verify or to correct.
export query to_do(user: User, db: State, restaurant_id: Text) -> List<ListedShift> {
  unverified(db, access.viewer_for(db, user), restaurant_id).filter(listed => {
    if listed.shift.status is :waiting { listed.may_verify } else { listed.may_edit }
  })
}

fn unverified(db: State, viewer: access.Viewer, restaurant_id: Str) -> List<ListedShift> {
  access.unverified_shifts_at(db, viewer, restaurant_id)
    .map(((id, saved)) => shift_lists.listed(db, viewer, id, saved))
    .sorted_by(listed => listed.shift.report.sequence())
}

export mutation verify(edit db: State, edit tx: Tx, seen: Seen<Shift>) {
  id = seen.value.id
  saved = shift_to_verify(db, tx, seen)
  verified = state.Shift { ..saved, status: :verified(tx.user_id), last_verified: saved.report }
  db.save_verified_shift(tx, id, verified)
}

fn shift_to_verify(db: State, tx: Tx, seen: Seen<Shift>) -> state.Shift {
  // The proof of `State.rules` needs this.
  claim if succeeds {
    not db.was_put_forward_by(tx.user_id, seen.value.id, result.restaurant_id)
  }

  saved = access.shift_to_change(db, tx, seen.value.id, :verify)
  seen.check_unchanged(shift_lists.shown(seen.value.id, saved))
  saved
}

// A manager who puts back a shift's verified figures has to have seen those too.
pub data EditedShift { shift: Shift, verified_as: Report? }

export mutation put_back(edit db: State, edit tx: Tx, seen: Seen<EditedShift>) {
  restored = shift_to_restore(db, tx, seen)

  // The proof of the rule about history needs this.
  prove db.shift_table().row(seen.value.shift.id) != restored.stored()
  db.save_verified_shift(tx, seen.value.shift.id, restored)
}

// Gives the shift as putting back would leave it, or fails with the reason why it can't.
fn shift_to_restore(db: State, tx: Tx, seen: Seen<EditedShift>) -> state.Shift {
  // The proof of `State.rules` needs this.
  claim if succeeds { rules.manages(db, tx, result.restaurant_id) }

  id = seen.value.shift.id
  saved = access.shift_to_change(db, tx, id, :put_back)
  seen.check_unchanged(EditedShift {
    shift: shift_lists.shown(id, saved),
    verified_as: saved.verified_as(),
  })

  report = saved.verified_as() else never
  access.check_is_open(db, saved.restaurant_id, report.date)
  if shift_times.fault_of(db, tx, id, saved, report) is some(fault) {
    fail calls.invalid(why_not_put_back(fault))
  }

  entered_by = first_to_enter(db, tx, id, report)
  state.Shift { ..saved, report, entered_by, status: :verified(tx.user_id) }
}

// The figures go back under the name of the leader who entered them, and not of the last editor.
fn first_to_enter(db: State, tx: Tx, id: Str, report: Report) -> Text {
  claim if succeeds {
    db.saved_shift(id) is some(shift) and db.was_put_forward_by(result, id, shift.restaurant_id)
  }

  steps = access.versions(db, access.writer_for(db, tx), id)
  entry = steps.first_where(step => step.report == report and step.status is :waiting)
  entry?.saved_by else panic("verified figures were once waiting")
}

// These only arise in older data, or after the restaurant's time zone has been changed.
table why_not_put_back(fault: shift_times.Fault) -> Literal {
  :short_year   => "The verified figures can't be put back, since their year isn't in full."
  :not_begun    => "The verified figures can't be put back until their day has begun."
  :worked_twice => "The verified figures can't be put back while the crew has another shift at that time on that date."
}

export mutation send_back(edit db: State, edit tx: Tx, seen: Seen<Shift>, note: Note) {
  id = seen.value.id
  saved = access.shift_to_change(db, tx, id, :send_back)
  seen.check_unchanged(shift_lists.shown(id, saved))
  db.save_shift(tx, id, state.Shift { ..saved, status: :sent_back(note) })
}
