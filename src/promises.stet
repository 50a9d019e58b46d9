// What each change to a shift promises its caller, which `State.rules` can't say since it doesn't
// see the request. Nothing calls this code. The claims aren't on the mutations themselves, because
// the proof of the rules would then go by them and not by the code.
import calls { Edit, Seen }
import server/backend { Tx }
import ../share/reports { Report }
import ../share/roles { Role }
import ./reviews
import ./rules { leads, manages }
import ./shift_lists
import ./shifts
import ./state { Note, Shift, State }

pub type SeenShift = Seen<shift_lists.Shift>

spec fn is_as_shown(saved: Shift, shown: shift_lists.Shift) -> Bool {
  saved.report == shown.report
    and (saved.status, shown.status) is (:waiting, :waiting)
      | (:sent_back(_), :sent_back)
      | (:verified(_), :verified)
}

spec fn changes_only(before: State, after: State, id: Str) -> Bool {
  every other: Text {
    other == id or after.saved_shift(other) == before.saved_shift(other)
  }
}

// The figures that count are the very ones that the manager saw.
pub fn verifying(edit db: State, edit tx: Tx, seen: SeenShift) {
  spec id = seen.value.id
  spec is_allowed = (old db).saved_shift(id) is some(was)
    and is_as_shown(was, seen.value)
    and manages(old db, old tx, was.restaurant_id)
    and was.status is not :verified(_)
    and not (old db).was_put_forward_by((old tx).user_id, id, was.restaurant_id)
    and is_open(old db, was.restaurant_id, was.report)

  claim succeeds == is_allowed
  claim changes_only(old db, db, id)
  claim if succeeds {
    db.saved_shift(id) is some(now)
      and now.report == seen.value.report
      and now.status == :verified(tx.user_id)
  }

  reviews.verify(edit db, edit tx, seen)
}

// A manager never chooses figures: these are the ones that were last verified, and that they saw.
pub fn putting_back(edit db: State, edit tx: Tx, seen: Seen<reviews.EditedShift>) {
  proved require db.has_each_shifts_crew()
  spec id = seen.value.shift.id
  spec is_allowed = (old db).saved_shift(id) is some(was)
    and is_as_shown(was, seen.value.shift)
    and was.last_verified is some(figures)
    and figures != was.report
    and seen.value.verified_as == figures
    and manages(old db, old tx, was.restaurant_id)
    and not (old db).was_put_forward_by((old tx).user_id, id, was.restaurant_id)
    and is_open(old db, was.restaurant_id, was.report)
    and is_possible_date(old db, old tx, was.restaurant_id, figures)
    and every other: Text {
      other == id or not clashes(old db, other, was.crew_id, figures)
    }

  claim succeeds == is_allowed
  claim changes_only(old db, db, id)
  claim if succeeds {
    db.saved_shift(id) is some(now)
      and (old db).saved_shift(id) is some(was)
      and was.last_verified == now.report
      and now.status == :verified(tx.user_id)
  }

  reviews.put_back(edit db, edit tx, seen)
}

pub fn sending_back(edit db: State, edit tx: Tx, seen: SeenShift, note: Note) {
  spec id = seen.value.id
  spec is_allowed = (old db).saved_shift(id) is some(was)
    and is_as_shown(was, seen.value)
    and manages(old db, old tx, was.restaurant_id)
    and was.status is not :sent_back(_)
    and is_open(old db, was.restaurant_id, was.report)

  claim succeeds == is_allowed
  claim changes_only(old db, db, id)
  claim if succeeds {
    db.saved_shift(id) is some(now) and now.status == :sent_back(note)
  }

  reviews.send_back(edit db, edit tx, seen, note)
}

pub fn removing(edit db: State, edit tx: Tx, seen: SeenShift) {
  spec id = seen.value.id
  spec is_allowed = (old db).saved_shift(id) is some(was)
    and is_as_shown(was, seen.value)
    and was.status is not :verified(_)
    and is_open(old db, was.restaurant_id, was.report)
    and (manages(old db, old tx, was.restaurant_id)
      or (leads_at(old db, old tx, was.crew_id, was.restaurant_id)
        and was.last_verified is none
        and not (old db).was_ever_sent_back(id, was.restaurant_id)))

  claim succeeds == is_allowed
  claim changes_only(old db, db, id)
  claim if succeeds { db.saved_shift(id) is none }
  claim tx.role != Role.leader.rank() or loses_no_result(old db, db)

  shifts.remove(edit db, edit tx, seen)
}

spec fn leads_at(db: State, tx: Tx, crew_id: Str, restaurant_id: Str) -> Bool {
  leads(db, tx, crew_id) and db.postings.row(tx.user_id)?.restaurant_id == restaurant_id
}

spec fn is_open(db: State, restaurant_id: Str, report: Report) -> Bool {
  not db.is_closed_on(restaurant_id, report.date)
}

spec fn is_possible_date(db: State, tx: Tx, restaurant_id: Str, report: Report) -> Bool {
  db.restaurants.row(restaurant_id) is some(restaurant)
    and report.date.year >= 1000
    and report.date <= restaurant.date_at(tx.now)
    and is_open(db, restaurant_id, report)
}

spec fn clashes(db: State, other_id: Str, crew_id: Str, report: Report) -> Bool {
  db.saved_shift(other_id) is some(other)
    and other.crew_id == crew_id
    and other.report.date == report.date
    and other.report.daypart == report.daypart
}

// Nothing in the data stops a manager from making these figures count again, by putting them back
// or by verifying them.
spec fn can_count_again(db: State, id: Str, figures: Report) -> Bool {
  db.saved_shift(id) is some(shift)
    and shift.last_verified == figures
    and (shift.status is :verified(_)
      or (is_open(db, shift.restaurant_id, shift.report)
        and is_open(db, shift.restaurant_id, figures)))
    and every other: Text {
      other == id or not clashes(db, other, shift.crew_id, figures)
    }
}

pub spec fn loses_no_result(before: State, after: State) -> Bool {
  every id: Text {
    if before.saved_shift(id)?.last_verified is some(figures)
        and can_count_again(before, id, figures) {
      can_count_again(after, id, figures)
    }
  }
}

pub fn entering(edit db: State, edit tx: Tx, crew_id: Text, report: Report) -> Text {
  spec is_allowed = (old db).crews.row(crew_id) is some(crew)
    and leads_at(old db, old tx, crew_id, crew.restaurant_id)
    and (old db).unverified_count(crew_id) < 200
    and is_possible_date(old db, old tx, crew.restaurant_id, report)
    and every other: Text {
      not clashes(old db, other, crew_id, report)
        and not ((old db).saved_shift(other) is some(shift) and state.holds(shift, crew_id, report))
    }

  claim succeeds == is_allowed
  claim if succeeds {
    (old db).saved_shift(result) is none and changes_only(old db, db, result)
  }

  claim if succeeds {
    db.saved_shift(result) is some(now) and now.crew_id == crew_id and now.report == report
  }

  claim loses_no_result(old db, db)

  shifts.add(edit db, edit tx, crew_id, report)
}

pub fn editing(edit db: State, edit tx: Tx, id: Text, seen: Report, typed: Report) -> Report {
  spec is_allowed = (old db).saved_shift(id) is some(was)
    and was.report == seen
    and leads_at(old db, old tx, was.crew_id, was.restaurant_id)
    and is_open(old db, was.restaurant_id, was.report)
    and (typed == seen
      or (is_possible_date(old db, old tx, was.restaurant_id, typed) and every other: Text {
        other == id or not clashes(old db, other, was.crew_id, typed)
      }))
    and ((typed.date == seen.date and typed.daypart == seen.daypart)
      or not (old db).is_held_against(id, was.crew_id, typed))

  claim succeeds == is_allowed
  claim changes_only(old db, db, id)
  claim if succeeds { result == typed and db.saved_shift(id)?.report == typed }
  claim loses_no_result(old db, db)

  shifts.update(edit db, edit tx, id, Edit.of(seen, typed))
}
