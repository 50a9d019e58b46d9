// A manager checks each shift's figures, and either verifies them or sends them back.
import calls { Seen }
import server/backend { Tx, User }
import ./access
import ./shift_lists { ListedShift, Shift }
import ./state { State }

pub type Note = state.Note

// Gives every shift that isn't verified, in the order that they were worked.
export query queue(user: User, db: State, restaurant_id: Text) -> List<ListedShift> {
  viewer = access.viewer_for(db, user)
  access.check_manages(db, viewer, restaurant_id)
  unverified(db, viewer, restaurant_id)
}

// Gives the shifts that are waiting for this user, to verify or to correct.
export query to_do(user: User, db: State, restaurant_id: Text) -> List<ListedShift> {
  unverified(db, access.viewer_for(db, user), restaurant_id).filter(listed => {
    if listed.shift.status is :waiting { listed.may_verify } else { listed.may_edit }
  })
}

fn unverified(db: State, viewer: access.Viewer, restaurant_id: Str) -> List<ListedShift> {
  access.unverified_shifts_at(db, viewer, restaurant_id)
    .map(((id, saved)) => shift_lists.listed(db, viewer, id, saved))
    .sorted_by(listed => listed.shift.report.sequence())
}

export mutation verify(edit db: State, edit tx: Tx, seen: Seen<Shift>) {
  id = seen.value.id
  saved = access.shift_to_change(db, tx, id, :verify)
  seen.check_unchanged(shift_lists.shown(id, saved))

  // The proof of `State.rules` needs this.
  prove not db.was_put_forward_by(tx.user_id, id, saved.restaurant_id)
  verified = state.Shift { ..saved, status: :verified(tx.user_id), last_verified: saved.report }
  db.save_verified_shift(tx, id, verified)
}

export mutation send_back(edit db: State, edit tx: Tx, seen: Seen<Shift>, note: Note) {
  id = seen.value.id
  saved = access.shift_to_change(db, tx, id, :send_back)
  seen.check_unchanged(shift_lists.shown(id, saved))
  db.save_shift(tx, id, state.Shift { ..saved, status: :sent_back(note) })
}
