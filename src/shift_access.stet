// Who may see a shift, and what they may do to it.
part of access

// The crew itself and its managers see more of a shift than its rivals do.
pub fn Viewer.is_close_to(self, shift: Shift) -> Bool {
  @manages(shift.restaurant_id) or @crew_id() == shift.crew_id
}

// This is the only way for a query or a mutation to look inside a saved shift.
pub fn read_shift(viewer: Viewer, stored: Private<Shift>) -> Shift? {
  claim if result is some(shown) and viewer.rank < Role.admin.rank() {
    viewer.posting is some(posting)
      and posting.restaurant_id == shown.restaurant_id
      and (shown.status is :verified(_)
        or posting.crew_id == shown.crew_id
        or viewer.rank >= Role.manager.rank())
  }

  // Nor does it hide or alter a shift, which would give this viewer different standings.
  claim if may_see(viewer, inside(stored)) { result == inside(stored) } else { result is none }

  saved = try stored.read(private_rows.read_as(stored.owner))
  if not viewer.works_at(saved.restaurant_id) { return none }
  if saved.is_verified() or viewer.is_close_to(saved) { saved } else { none }
}

pub fn visible_shift(db: State, viewer: Viewer, id: Str) -> Shift {
  claim succeeds == (db.saved_shift(id) is some(saved) and may_see(viewer, saved))
  claim if succeeds { db.saved_shift(id) == result }

  if db.shift_table().get(id) is some(stored) and read_shift(viewer, stored) is some(found) {
    return found
  }

  fail calls.not_found("That shift has been removed, or isn't one that you can see.")
}

// Gives those of a restaurant's shifts that the viewer may see, with their ids.
pub fn shifts_at(db: State, viewer: Viewer, restaurant_id: Str) -> List<(Text, Shift)> {
  claim succeeds == may_visit(db, viewer, restaurant_id)
  claim if succeeds { result == visible_at(db, viewer, restaurant_id) }

  _ = restaurant(db, viewer, restaurant_id)
  rows = db.shift_table().all_with_key(it => it.restaurant, restaurant_id).to_list()
  proof state.walk_is_a_filter(
    rows,
    db.shift_table().entries(),
    ((_, it)) => inside(it).restaurant_id == restaurant_id,
  )
  proof db.opening_keeps_a_filter(shift => shift.restaurant_id == restaurant_id)
  readable(viewer, rows)
}

pub fn unverified_shifts_at(db: State, viewer: Viewer, restaurant_id: Str) -> List<(Text, Shift)> {
  claim succeeds == may_visit(db, viewer, restaurant_id)
  claim if succeeds {
    result
      == visible_at(db, viewer, restaurant_id).filter(((_, it)) => it.status is not :verified(_))
  }

  _ = restaurant(db, viewer, restaurant_id)
  rows = db.shift_table().all_with_key(it => it.unverified, restaurant_id).to_list()
  proof state.walk_is_a_filter(
    rows,
    db.shift_table().entries(),
    ((_, it)) => is_pending_at(inside(it), restaurant_id),
  )
  proof db.opening_keeps_a_filter(shift => is_pending_at(shift, restaurant_id))
  proof narrowing_in_either_order(db.saved_shifts(), viewer, restaurant_id)
  readable(viewer, rows)
}

fn readable(viewer: Viewer, rows: [(Text, Private<Shift>)]) -> List<(Text, Shift)> {
  claim result == rows
    .map(((id, stored)) => (id, inside(stored)))
    .filter(((_, shift)) => may_see(viewer, shift))

  rows.filter_map(((id, stored)) => some((id, try read_shift(viewer, stored))))
}

// Gives the id of a crew's shift on that date and in that part of the day, if the viewer is in the
// crew or manages it.
pub fn crew_shift_at(db: State, viewer: Viewer, crew_id: Str, report: Report) -> Text? {
  claim every id: Text {
    (result == id)
      == (db.saved_shift(id) is some(shift)
        and is_worked_at(shift, crew_id, report)
        and (viewer.crew_id() == crew_id or manages_crew(db, viewer, crew_id)))
  }

  if viewer.crew_id() != crew_id and not viewer.manages((try db.crews.get(crew_id)).restaurant_id) {
    return none
  }

  (id, _) = try db.shift_table().find(it => it.worked, (crew_id, report.date, Int(report.daypart)))
  id
}

// Says whether another of the viewer's own crew's shifts holds that date and part of the day.
pub fn is_time_held(db: State, viewer: Viewer, shift_id: Str, report: Report) -> Bool {
  claim result == (viewer.crew_id() is some(own) and db.is_held_against(shift_id, own, report))

  crew_id = viewer.crew_id() else return false
  time = (copy crew_id, report.date, Int(report.daypart))
  holders = db.shift_table().all_with_key(it => it.held, time).keys()
  prove every id: Text {
    holders.has(id) == (db.saved_shift(id) is some(shift) and state.holds(shift, crew_id, report))
  }

  holders.any(id => id != shift_id)
}

// Counts the viewer's own crew's shifts that are waiting or sent back.
pub fn own_unverified_count(db: State, viewer: Viewer) -> Int {
  claim if viewer.crew_id() is some(own) {
    result == min(db.unverified_count(own), 1 << 50)
  } else {
    result == 0
  }

  crew_id = viewer.crew_id() else return 0
  count = db.shift_table().count_by(it => it.unverified_of_crew, crew_id)
  spec rows = db.shift_table().rows_with(it => it.unverified_of_crew, crew_id)
  prove every id: Text {
    rows.has(id) == (db.saved_shift(id) is some(it) and is_pending_for(it, crew_id))
  }

  proof db.rows_count_the_unverified(rows, crew_id)
  count
}

// Only a crew's manager may ask, since this counts the shifts that aren't verified.
pub fn has_any_shift(db: State, viewer: Viewer, crew_id: Str) -> Bool {
  claim if succeeds {
    viewer.rank >= Role.manager.rank()
      and db.crews.row(crew_id) is some(saved)
      and belongs_at(viewer, saved.restaurant_id)
  }

  claim if succeeds {
    result == any id: Text { db.saved_shift(id)?.crew_id == crew_id }
  }

  _ = crew_to_manage(db, viewer, crew_id)
  spec rows = db.shift_table().rows_with(it => it.crew, crew_id)
  prove if rows.size() > 0 { rows.has(rows.keys()[0]) }
  prove if rows.size() > 0 { db.saved_shift(rows.keys()[0])?.crew_id == crew_id }
  db.shift_table().count_by(it => it.crew, crew_id) > 0
}

pub fn versions(db: State, viewer: Viewer, shift_id: Str) -> List<Version> {
  claim if visible_shift(db, viewer, shift_id) fails refusal { fails refusal }
  claim succeeds == (db.saved_shift(shift_id) is some(shift) and may_see(viewer, shift))
  claim if succeeds and db.saved_shift(shift_id) is some(shift) {
    if is_insider(viewer, shift) {
      result == db.saved_history(shift_id, shift.restaurant_id)
    } else {
      result.is_empty()
    }
  }

  found = visible_shift(db, viewer, shift_id)
  db.history_table()
    .all()
    .under(shift_id)
    .values()
    .filter_map(stored => read_version(viewer, found, stored))
}

fn read_version(viewer: Viewer, of_shift: Shift, stored: Private<Version>) -> Version? {
  claim if result is not none {
    viewer.is_close_to(of_shift) and stored.owner == of_shift.restaurant_id
  }

  if not viewer.is_close_to(of_shift) { return none }
  stored.read(private_rows.read_as(of_shift.restaurant_id))
}

// Gives the crew that the viewer may enter shifts for.
pub fn Viewer.led_crew_id(self) -> Text? {
  if @rank == Role.leader.rank() { @crew_id() } else { none }
}

pub fn crew_to_report_for(db: State, viewer: Viewer, id: Str) -> Crew {
  found = crew(db, viewer, id)
  if viewer.led_crew_id() != id {
    fail calls.forbidden("Only a crew's own leader can enter its shifts.")
  }

  found
}

// Gives the name of the closed round that has this date.
pub fn closed_round_on(db: State, restaurant_id: Str, date: time.Date) -> Text? {
  claim (result is not none) == db.is_closed_on(restaurant_id, date)

  all = db.rounds.all_with_key(it => it.restaurant, restaurant_id).values()
  all.first_where(it => it.closing is not none and it.terms.dates.has(date))?.terms.name
}

// This comes before whatever a leader or a manager may otherwise do.
pub fn check_is_open(db: State, restaurant_id: Str, date: time.Date) {
  claim fails == db.is_closed_on(restaurant_id, date)

  if closed_round_on(db, restaurant_id, date) is some(name) {
    fail calls.invalid("“{name}” is closed, so no shift in its dates can be added or changed.")
  }
}

pub type ShiftAction = update | remove | verify | put_back | send_back

// Returns why the viewer may not do this to a shift that's in no closed round, or none if they may.
// The lists ask this too, so the page offers just what the server would allow.
pub fn Viewer.refusal(self, db: State, id: Str, shift: Shift, action: ShiftAction) -> Literal? {
  is_leader = @led_crew_id() == shift.crew_id
  is_manager = @manages(shift.restaurant_id)

  match action {
    :update if not is_leader => "Only a crew's own leader can edit its shifts."
    :remove if not is_leader and not is_manager =>
      "Only its leader or a manager can remove a shift."
    :remove if not is_manager and shift.last_verified is not none =>
      "This shift has been verified, so only a manager can remove it."
    :remove if not is_manager and has_been_sent_back(db, self, id) =>
      "This shift has been sent back, so only a manager can remove it."
    :remove if shift.is_verified() => "Send this shift back before you remove it."
    :verify | :send_back if not is_manager => "Only a manager can verify a shift or send it back."
    :put_back if not is_manager => "Only a manager can put back a shift's verified figures."
    :verify | :put_back if shift.is_verified() => "This shift has already been verified."
    :put_back if shift.verified_as() is none =>
      "This shift has no other verified figures to put back."
    :verify | :put_back if has_put_forward(db, self, id) =>
      "You had a hand in these figures, so another manager has to verify them."
    :send_back if shift.status is :sent_back(_) => "This shift has already been sent back."
    :update | :remove | :verify | :put_back | :send_back => none
  }
}

// This reads the history, since whoever edited a shift last may only have corrected its date. It's
// false for a shift that's hidden from the viewer.
fn has_put_forward(db: State, viewer: Viewer, shift_id: Str) -> Bool {
  claim result == sees_own_hand_in(db, viewer, shift_id)

  steps = versions(db, viewer, shift_id) catch _ { return false }
  steps.any(step => step.saved_by == viewer.id and step.status is :waiting)
}

// This reads the history too, since a leader's next save clears the status.
fn has_been_sent_back(db: State, viewer: Viewer, shift_id: Str) -> Bool {
  claim result == sees_it_was_sent_back(db, viewer, shift_id)

  steps = versions(db, viewer, shift_id) catch _ { return false }
  steps.any(step => step.status is :sent_back(_))
}

// Gives the step at which a manager last verified a shift, put it back or sent it back.
pub fn last_review(db: State, viewer: Viewer, shift_id: Str) -> Version? {
  claim identical(result, last_review_in_view(db, viewer, shift_id))

  steps = versions(db, viewer, shift_id) catch _ { return none }
  steps.last_where(step => step.status is not :waiting)
}

pub fn shift_to_change(db: State, tx: Tx, id: Str, action: ShiftAction) -> Shift {
  viewer = writer_for(db, tx)
  found = visible_shift(db, viewer, id)
  check_is_open(db, found.restaurant_id, found.report.date)
  if viewer.refusal(db, id, found, action) is some(reason) { fail calls.forbidden(reason) }
  found
}
