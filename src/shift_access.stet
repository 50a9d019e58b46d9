// Who may enter a shift, and what they may then do to it.
part of access

// Gives the crew that the viewer may enter shifts for.
pub fn Viewer.led_crew_id(self) -> Text? {
  if @rank == Role.leader.rank() { @crew_id() } else { none }
}

pub fn crew_to_report_for(db: State, viewer: Viewer, id: Str) -> Crew {
  found = crew(db, viewer, id)
  if viewer.led_crew_id() != id {
    fail calls.forbidden("Only a crew's own leader can enter its shifts.")
  }

  found
}

pub type ShiftAction = update | remove | verify | put_back | send_back

// Returns why the viewer may not do this to a shift that's in no closed round, or none if they may.
// The lists ask this too, so the page offers just what the server would allow.
pub fn Viewer.refusal(self, db: State, id: Str, shift: Shift, action: ShiftAction) -> Literal? {
  is_leader = @led_crew_id() == shift.crew_id
  is_manager = @manages(shift.restaurant_id)

  match action {
    :update if not is_leader => "Only a crew's own leader can edit its shifts."
    :remove if not is_leader and not is_manager =>
      "Only its leader or a manager can remove a shift."
    :remove if not is_manager and shift.last_verified is not none =>
      "This shift has been verified, so only a manager can remove it."
    :remove if not is_manager and has_been_sent_back(db, self, id) =>
      "This shift has been sent back, so only a manager can remove it."
    :remove if shift.is_verified() => "Send this shift back before you remove it."
    :verify | :send_back if not is_manager => "Only a manager can verify a shift or send it back."
    :put_back if not is_manager => "Only a manager can put back a shift's verified figures."
    :verify | :put_back if shift.is_verified() => "This shift has already been verified."
    :put_back if shift.verified_as() is none =>
      "This shift has no other verified figures to put back."
    :verify | :put_back if has_put_forward(db, self, id) =>
      "You had a hand in these figures, so another manager has to verify them."
    :send_back if shift.status is :sent_back(_) => "This shift has already been sent back."
    :update | :remove | :verify | :put_back | :send_back => none
  }
}

pub fn shift_to_change(db: State, tx: Tx, id: Str, action: ShiftAction) -> Shift {
  viewer = writer_for(db, tx)
  found = visible_shift(db, viewer, id)
  check_is_open(db, found.restaurant_id, found.report.date)
  if viewer.refusal(db, id, found, action) is some(reason) { fail calls.forbidden(reason) }
  found
}
