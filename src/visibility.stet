// Who may see which shifts, written for the prover from the table in NOTES.md. None of this runs,
// and it shares no code with shift_reading.stet and shift_searches.stet, which claim to follow it.
part of access

pub spec fn belongs_at(viewer: Viewer, restaurant_id: Str) -> Bool {
  viewer.rank >= Role.admin.rank()
    or (viewer.posting is some(posting) and posting.restaurant_id == restaurant_id)
}

// A shift's own crew and its managers see it before it's verified, and see its history.
pub spec fn is_insider(viewer: Viewer, shift: Shift) -> Bool {
  belongs_at(viewer, shift.restaurant_id)
    and (viewer.rank >= Role.manager.rank()
      or (viewer.posting is some(posting) and posting.crew_id == shift.crew_id))
}

pub spec fn may_see(viewer: Viewer, shift: Shift) -> Bool {
  is_insider(viewer, shift)
    or (belongs_at(viewer, shift.restaurant_id) and shift.status is :verified(_))
}

pub spec fn may_visit(db: State, viewer: Viewer, restaurant_id: Str) -> Bool {
  belongs_at(viewer, restaurant_id) and db.restaurants.row(restaurant_id) is not none
}

pub spec fn visible_at(db: State, viewer: Viewer, restaurant_id: Str) -> [(Text, Shift)] {
  db.saved_shifts()
    .filter(((_, shift)) => shift.restaurant_id == restaurant_id)
    .filter(((_, shift)) => may_see(viewer, shift))
}

pub spec fn manages_crew(db: State, viewer: Viewer, crew_id: Str) -> Bool {
  viewer.rank >= Role.manager.rank()
    and db.crews.row(crew_id) is some(saved)
    and belongs_at(viewer, saved.restaurant_id)
}

spec fn is_worked_at(shift: Shift, crew_id: Str, report: Report) -> Bool {
  shift.crew_id == crew_id
    and shift.report.date == report.date
    and shift.report.daypart == report.daypart
}

pub spec fn sees_own_hand_in(db: State, viewer: Viewer, shift_id: Str) -> Bool {
  db.saved_shift(shift_id) is some(shift)
    and is_insider(viewer, shift)
    and db.was_put_forward_by(viewer.id, shift_id, shift.restaurant_id)
}

pub spec fn sees_it_was_sent_back(db: State, viewer: Viewer, shift_id: Str) -> Bool {
  db.saved_shift(shift_id) is some(shift)
    and is_insider(viewer, shift)
    and db.was_ever_sent_back(shift_id, shift.restaurant_id)
}

pub spec fn last_review_in_view(db: State, viewer: Viewer, shift_id: Str) -> Version? {
  shift = try db.saved_shift(shift_id)
  if not is_insider(viewer, shift) { return none }
  db.saved_history(shift_id, shift.restaurant_id).last_where(step => step.status is not :waiting)
}

spec fn is_pending_at(shift: Shift, restaurant_id: Str) -> Bool {
  shift.restaurant_id == restaurant_id and shift.status is not :verified(_)
}

proof fn narrowing_in_either_order(all: [(Text, Shift)], viewer: Viewer, restaurant_id: Str) {
  claim all
      .filter(((_, it)) => is_pending_at(it, restaurant_id))
      .filter(((_, it)) => may_see(viewer, it))
    == all
      .filter(((_, it)) => it.restaurant_id == restaurant_id)
      .filter(((_, it)) => may_see(viewer, it))
      .filter(((_, it)) => it.status is not :verified(_))

  if all.size > 0 {
    narrowing_in_either_order(all[..all.size - 1], viewer, restaurant_id)
  }
}
