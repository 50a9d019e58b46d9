// What a round's gaps have to be, written for the prover. None of this runs. Dates go by their day
// numbers here, so that they can be counted.
import ../share/slots { Daypart }
import ./access { Viewer, visible_at }
import ./gaps { DateWithGaps, Gaps }
import ./state { Shift, State }

pub spec fn every_shift_at(db: State, restaurant_id: Str) -> [(Text, Shift)] {
  db.saved_shifts().filter(((_, shift)) => shift.restaurant_id == restaurant_id)
}

pub spec fn has_shift(shifts: [(Text, Shift)], day: Int, daypart: Daypart) -> Bool {
  any (_, shift) in shifts {
    shift.report.date.day_number() == day and shift.report.daypart == daypart
  }
}

pub spec fn missing_on(shifts: [(Text, Shift)], day: Int) -> [Daypart] {
  Daypart.all.filter(daypart => not has_shift(shifts, day, daypart))
}

pub spec fn gap_count(shifts: [(Text, Shift)], first: Int, end: Int) -> Int {
  range_list(first, end).sum(day => missing_on(shifts, day).size)
}

// It has just the days in `first..end` that have gaps, latest first, each with its missing parts.
pub spec fn lists_each_gap(
  listed: [DateWithGaps],
  shifts: [(Text, Shift)],
  first: Int,
  end: Int,
) -> Bool {
  listed.strictly_sorted((a, b) => a.date.day_number() > b.date.day_number())
    and every it in listed {
      first <= it.date.day_number() < end
        and it.missing == missing_on(shifts, it.date.day_number())
        and not it.missing.is_empty()
    }
    and every day in first..end {
      missing_on(shifts, day).is_empty() or any it in listed { it.date.day_number() == day }
    }
}

pub spec fn are_true_gaps(shown: Gaps, shifts: [(Text, Shift)], first: Int, end: Int) -> Bool {
  shown.count == gap_count(shifts, first, end)
    and if shown.has_earlier {
      shown.latest.size == 100 and any day in first..end {
        not missing_on(shifts, day).is_empty()
          and lists_each_gap(shown.latest, shifts, day + 1, end)
      }
    } else {
      shown.latest.size <= 100 and lists_each_gap(shown.latest, shifts, first, end)
    }
}

pub spec fn lists_the_time_of(shown: Gaps, shift: Shift) -> Bool {
  any it in shown.latest {
    it.date == shift.report.date and it.missing.has(shift.report.daypart)
  }
}

// ## Lemmas

pub proof fn no_shifts_leave_every_gap(shifts: [(Text, Shift)], first: Int, end: Int) {
  decreases end - first
  require shifts.is_empty() and first <= end
  claim gap_count(shifts, first, end) == 4 * (end - first)

  if first < end { no_shifts_leave_every_gap(shifts, first, end - 1) }
}

// The shift at `at` fills one gap, unless it's outside the days or its time already has a shift.
pub proof fn a_shift_fills_one_gap(shifts: [(Text, Shift)], at: Int, first: Int, end: Int) {
  decreases end - first
  require 0 <= at < shifts.size

  spec day = shifts[at].1.report.date.day_number()
  spec is_new = not has_shift(shifts[..at], day, shifts[at].1.report.daypart)
  claim gap_count(shifts[..at + 1], first, end)
    == gap_count(shifts[..at], first, end) - Int(first <= day < end and is_new)

  if first < end {
    a_shift_fills_one_gap(shifts, at, first, end - 1)
    prove every daypart: Daypart {
      has_shift(shifts[..at + 1], end - 1, daypart)
        == (has_shift(shifts[..at], end - 1, daypart)
          or (day == end - 1 and daypart == shifts[at].1.report.daypart))
    }

    prove missing_on(shifts[..at + 1], end - 1).size
      == missing_on(shifts[..at], end - 1).size - Int(day == end - 1 and is_new)
  }
}

pub proof fn a_manager_sees_every_shift(db: State, viewer: Viewer, restaurant_id: Str) {
  spec seen = visible_at(db, viewer, restaurant_id)
  claim if viewer.manages(restaurant_id) { identical(seen, every_shift_at(db, restaurant_id)) }
  claim every id: Text {
    if viewer.manages(restaurant_id)
        and db.saved_shift(id) is some(shift)
        and shift.restaurant_id == restaurant_id {
      seen.has((id, shift))
    }
  }

  db.list_has_each_shift()
}

pub proof fn no_listed_time_has_a_shift(
  shown: Gaps,
  shifts: [(Text, Shift)],
  first: Int,
  end: Int,
) {
  require are_true_gaps(shown, shifts, first, end)
  claim every (_, shift) in shifts { not lists_the_time_of(shown, shift) }

  prove every it in shown.latest { it.missing == missing_on(shifts, it.date.day_number()) }
}
