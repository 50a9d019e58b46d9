// Opens the shifts and histories that a viewer may see.
part of access

// The crew itself and its managers see more of a shift than its rivals do.
pub fn Viewer.is_crew_or_manager_of(self, shift: Shift) -> Bool {
  @manages(shift.restaurant_id) or @crew_id() == shift.crew_id
}

// This is the only way for a query or a mutation to look inside a saved shift.
pub fn read_shift(viewer: Viewer, stored: Private<Shift>) -> Shift? {
  // It never shows a hidden shift, nor hides or alters another, which would change the standings.
  claim if may_see(viewer, inside(stored)) { result == inside(stored) } else { result is none }

  saved = try stored.read(private_rows.read_as(stored.owner))
  if not viewer.works_at(saved.restaurant_id) { return none }
  if saved.is_verified() or viewer.is_crew_or_manager_of(saved) { saved } else { none }
}

pub fn visible_shift(db: State, viewer: Viewer, id: Str) -> Shift {
  claim succeeds == (db.saved_shift(id) is some(saved) and may_see(viewer, saved))
  claim if succeeds { db.saved_shift(id) == result }

  if db.shift_table().get(id) is some(stored) and read_shift(viewer, stored) is some(found) {
    return found
  }

  fail calls.not_found("That shift has been removed, or isn't one that you can see.")
}

// Gives those of a restaurant's shifts that the viewer may see, with their ids.
pub fn shifts_at(db: State, viewer: Viewer, restaurant_id: Str) -> List<(Text, Shift)> {
  claim succeeds == may_visit(db, viewer, restaurant_id)
  claim if succeeds { result == visible_at(db, viewer, restaurant_id) }

  _ = restaurant(db, viewer, restaurant_id)
  rows = db.shift_table().all_with_key(it => it.restaurant, restaurant_id).to_list()
  proof state.walk_is_a_filter(
    rows,
    db.shift_table().entries(),
    ((_, it)) => inside(it).restaurant_id == restaurant_id,
  )
  proof db.opening_keeps_a_filter(shift => shift.restaurant_id == restaurant_id)
  readable(viewer, rows)
}

pub fn unverified_shifts_at(db: State, viewer: Viewer, restaurant_id: Str) -> List<(Text, Shift)> {
  claim succeeds == may_visit(db, viewer, restaurant_id)
  claim if succeeds {
    result
      == visible_at(db, viewer, restaurant_id).filter(((_, it)) => it.status is not :verified(_))
  }

  _ = restaurant(db, viewer, restaurant_id)
  rows = db.shift_table().all_with_key(it => it.unverified, restaurant_id).to_list()
  proof state.walk_is_a_filter(
    rows,
    db.shift_table().entries(),
    ((_, it)) => is_pending_at(inside(it), restaurant_id),
  )
  proof db.opening_keeps_a_filter(shift => is_pending_at(shift, restaurant_id))
  proof narrowing_in_either_order(db.saved_shifts(), viewer, restaurant_id)
  readable(viewer, rows)
}

fn readable(viewer: Viewer, rows: [(Text, Private<Shift>)]) -> List<(Text, Shift)> {
  claim result == rows
    .map(((id, stored)) => (id, inside(stored)))
    .filter(((_, shift)) => may_see(viewer, shift))

  rows.filter_map(((id, stored)) => some((id, try read_shift(viewer, stored))))
}

// ## Histories

pub fn versions(db: State, viewer: Viewer, shift_id: Str) -> List<Version> {
  claim if visible_shift(db, viewer, shift_id) fails refusal { fails refusal }
  claim succeeds == (db.saved_shift(shift_id) is some(shift) and may_see(viewer, shift))
  claim if succeeds and db.saved_shift(shift_id) is some(shift) {
    if is_insider(viewer, shift) {
      result == db.saved_history(shift_id, shift.restaurant_id)
    } else {
      result.is_empty()
    }
  }

  found = visible_shift(db, viewer, shift_id)
  db.history_table()
    .all()
    .under(shift_id)
    .values()
    .filter_map(stored => read_version(viewer, found, stored))
}

fn read_version(viewer: Viewer, of_shift: Shift, stored: Private<Version>) -> Version? {
  claim if result is not none {
    viewer.is_crew_or_manager_of(of_shift) and stored.owner == of_shift.restaurant_id
  }

  if not viewer.is_crew_or_manager_of(of_shift) { return none }
  stored.read(private_rows.read_as(of_shift.restaurant_id))
}

// A shift that's hidden from the viewer has no steps, just as a rival's verified one has none.
fn steps_in_view(db: State, viewer: Viewer, shift_id: Str) -> List<Version> {
  versions(db, viewer, shift_id) catch _ { [] }
}

// This reads the history, since whoever edited a shift last may only have corrected its date.
fn has_put_forward(db: State, viewer: Viewer, shift_id: Str) -> Bool {
  claim result == sees_own_hand_in(db, viewer, shift_id)

  steps = steps_in_view(db, viewer, shift_id)
  steps.any(step => step.saved_by == viewer.id and step.status is :waiting)
}

// This reads the history too, since a leader's next save clears the status.
fn has_been_sent_back(db: State, viewer: Viewer, shift_id: Str) -> Bool {
  claim result == sees_it_was_sent_back(db, viewer, shift_id)

  steps_in_view(db, viewer, shift_id).any(step => step.status is :sent_back(_))
}

// Gives the step at which a manager last verified a shift, put it back or sent it back.
pub fn last_review(db: State, viewer: Viewer, shift_id: Str) -> Version? {
  claim identical(result, last_review_in_view(db, viewer, shift_id))

  steps_in_view(db, viewer, shift_id).last_where(step => step.status is not :waiting)
}
