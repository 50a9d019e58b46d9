// Answers from the shifts' indexes. These open no shift, but even a count could give one away, so
// each is only about a crew that the viewer is in or manages.
part of access

// Gives the id of a crew's shift on that date and in that part of the day, if the viewer is in the
// crew or manages it.
pub fn crew_shift_at(db: State, viewer: Viewer, crew_id: Str, report: Report) -> Text? {
  claim every id: Text {
    (result == id)
      == (db.saved_shift(id) is some(shift)
        and is_worked_at(shift, crew_id, report)
        and (viewer.crew_id() == crew_id or manages_crew(db, viewer, crew_id)))
  }

  if viewer.crew_id() != crew_id and not viewer.manages((try db.crews.get(crew_id)).restaurant_id) {
    return none
  }

  (id, _) = try db.shift_table().find(it => it.worked, (crew_id, report.date, Int(report.daypart)))
  id
}

// Says whether another of the viewer's own crew's shifts holds that date and part of the day.
pub fn is_time_held(db: State, viewer: Viewer, shift_id: Str, report: Report) -> Bool {
  claim result == (viewer.crew_id() is some(own) and db.is_held_against(shift_id, own, report))

  crew_id = viewer.crew_id() else return false
  time = (copy crew_id, report.date, Int(report.daypart))
  holders = db.shift_table().all_with_key(it => it.held, time).keys()
  prove every id: Text {
    holders.has(id) == (db.saved_shift(id) is some(shift) and state.holds(shift, crew_id, report))
  }

  holders.any(id => id != shift_id)
}

// Counts the viewer's own crew's shifts that are waiting or sent back.
pub fn own_unverified_count(db: State, viewer: Viewer) -> Int {
  claim if viewer.crew_id() is some(own) {
    result == min(db.unverified_count(own), 1 << 50)
  } else {
    result == 0
  }

  crew_id = viewer.crew_id() else return 0
  count = db.shift_table().count_by(it => it.unverified_of_crew, crew_id)
  spec rows = db.shift_table().rows_with(it => it.unverified_of_crew, crew_id)
  prove every id: Text {
    rows.has(id) == (db.saved_shift(id) is some(it) and is_pending_for(it, crew_id))
  }

  proof db.rows_count_the_unverified(rows, crew_id)
  count
}

// Only a crew's manager may ask, since this counts the shifts that aren't verified.
pub fn has_any_shift(db: State, viewer: Viewer, crew_id: Str) -> Bool {
  claim if succeeds {
    viewer.rank >= Role.manager.rank()
      and db.crews.row(crew_id) is some(saved)
      and belongs_at(viewer, saved.restaurant_id)
  }

  claim if succeeds {
    result == any id: Text { db.saved_shift(id)?.crew_id == crew_id }
  }

  _ = crew_to_manage(db, viewer, crew_id)
  spec rows = db.shift_table().rows_with(it => it.crew, crew_id)
  prove if rows.size() > 0 { rows.has(rows.keys()[0]) }
  prove if rows.size() > 0 { db.saved_shift(rows.keys()[0])?.crew_id == crew_id }
  db.shift_table().count_by(it => it.crew, crew_id) > 0
}
