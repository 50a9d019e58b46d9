// The times in a round at which no crew has a shift.
import fields
import time
import server/backend { Now, User }
import ../share/slots { Daypart }
import ./access
import ./rounds { Round }
import ./state { Shift, State }
import ./true_gaps {
  are_true_gaps, every_shift_at, gap_count, has_shift, lists_each_gap, missing_on,
}

pub data DateWithGaps { date: time.Date, missing: List<Daypart> }

pub DateWithGaps is fields.Fields

// `count` takes in the earlier dates too, which aren't listed.
pub data Gaps { count: Int, latest: List<DateWithGaps>, has_earlier: Bool }

pub data RoundGaps { round: Round, gaps: Gaps }

const max_dates = 100

// This goes by the shifts that the user may see, since a gap that closed would give away a rival's
// shift that isn't verified. A manager sees them all.
export query of_round(user: User, now: Now, db: State, id: Text) -> RoundGaps {
  spec asker = access.viewer_for(db, user)
  claim succeeds
    == (db.rounds.row(id) is some(round) and access.may_visit(db, asker, round.restaurant_id))
  claim if succeeds
      and db.rounds.row(id) is some(round)
      and db.restaurants.row(round.restaurant_id) is some(restaurant) {
    are_true_gaps(
      result.gaps,
      if asker.manages(round.restaurant_id) {
        every_shift_at(db, round.restaurant_id)
      } else {
        access.visible_at(db, asker, round.restaurant_id)
      },
      round.terms.dates.first.day_number(),
      min(
        round.terms.dates.last.day_number() + 1,
        restaurant.first_unfinished_date(now).day_number(),
      ),
    )
  }

  // A manager never chases a leader for a shift that has been entered.
  claim every shift_id: Text {
    if succeeds
        and db.saved_shift(shift_id) is some(shift)
        and db.rounds.row(id)?.restaurant_id == shift.restaurant_id
        and asker.manages(shift.restaurant_id) {
      not true_gaps.lists_the_time_of(result.gaps, shift)
    }
  }

  viewer = access.viewer_for(db, user)
  saved = access.round(db, viewer, id)
  dates = saved.terms.dates
  unfinished = access.restaurant(db, viewer, saved.restaurant_id).first_unfinished_date(now)
  first = dates.first.day_number()
  end = max(first, min(dates.last.day_number() + 1, unfinished.day_number()))

  shifts = access.shifts_at(db, viewer, saved.restaurant_id)
  gaps = left_by(shifts, first, end)
  proof true_gaps.a_manager_sees_every_shift(db, viewer, saved.restaurant_id)
  proof true_gaps.no_listed_time_has_a_shift(gaps, shifts, first, end)
  RoundGaps { round: rounds.shown(db, viewer, id, saved), gaps }
}

// Gives the gaps on the days numbered `first..end`. A round can have millions of dates, so this
// counts by subtracting, and only visits the dates that it lists and those that are full.
fn left_by(shifts: [(Text, Shift)], first: Int, end: Int) -> Gaps {
  require first <= end
  claim are_true_gaps(result, shifts, first, end)

  filled = filled_times(shifts, first, end)
  count = (end - first) * Daypart.all.size - filled.size

  var latest = List<DateWithGaps>()
  for day in reverse first..end {
    invariant latest.size <= max_dates and lists_each_gap(latest, shifts, day, end)

    missing = Daypart.all.filter(daypart => not filled.has((day, daypart)))
    if missing.is_empty() { continue }
    if latest.size == max_dates { return Gaps { count, latest, has_earlier: true } }
    latest.push(DateWithGaps { date: time.Date.from_day_number(day), missing })
  }

  Gaps { count, latest, has_earlier: false }
}

fn filled_times(shifts: [(Text, Shift)], first: Int, end: Int) -> Set<(Int, Daypart)> {
  require first <= end
  claim has_the_times_of(result, shifts, first, end)

  var filled = Set<(Int, Daypart)>()
  proof true_gaps.no_shifts_leave_every_gap(shifts[..0], first, end)
  for at, (_, shift) in shifts {
    invariant has_the_times_of(filled, shifts[..at], first, end)

    proof true_gaps.a_shift_fills_one_gap(shifts, at, first, end)
    day = shift.report.date.day_number()
    if first <= day < end { filled.add((day, shift.report.daypart)) }
  }

  filled
}

spec fn has_the_times_of(
  filled: Set<(Int, Daypart)>,
  shifts: [(Text, Shift)],
  first: Int,
  end: Int,
) -> Bool {
  gap_count(shifts, first, end) == 4 * (end - first) - filled.size and every day in first..end {
    every daypart: Daypart {
      filled.has((day, daypart)) == has_shift(shifts, day, daypart)
    }
  }
}
