// The times in a round at which no crew has a shift.
import fields
import time
import server/backend { Now, User }
import ../share/slots { Daypart }
import ./access
import ./rounds { Round }
import ./state { Shift, State }

pub data DateWithGaps { date: time.Date, missing: List<Daypart> }

pub DateWithGaps is fields.Fields

// `count` takes in the earlier dates too, which aren't listed.
pub data Gaps { count: Int, latest: List<DateWithGaps>, has_earlier: Bool }

pub data RoundGaps { round: Round, gaps: Gaps }

const max_dates = 100

// This goes by the shifts that the user may see, since a gap that closed would give away a rival's
// shift that isn't verified. A manager sees them all.
export query of_round(user: User, now: Now, db: State, id: Text) -> RoundGaps {
  viewer = access.viewer_for(db, user)
  saved = access.round(db, viewer, id)
  dates = saved.terms.dates

  // The date that's offered for a new shift is the first that isn't over.
  unfinished = access.restaurant(db, viewer, saved.restaurant_id).date_to_offer(now)
  first = dates.first.day_number()
  end = max(first, min(dates.last.day_number() + 1, unfinished.day_number()))

  shifts = access.shifts_at(db, viewer, saved.restaurant_id)
  RoundGaps { round: rounds.shown(db, viewer, id, saved), gaps: left_by(shifts, first, end) }
}

// Gives the gaps on the days numbered `first..end`. A round can have millions of dates, so this
// counts by subtracting, and only visits the dates that it lists and those that are full.
fn left_by(shifts: [(Text, Shift)], first: Int, end: Int) -> Gaps {
  filled = filled_times(shifts, first, end)
  count = (end - first) * Daypart.all.size - filled.size

  var latest = List<DateWithGaps>()
  for day in reverse first..end {
    missing = Daypart.all.filter(daypart => not filled.has((day, daypart)))
    if missing.is_empty() { continue }
    if latest.size == max_dates { return Gaps { count, latest, has_earlier: true } }
    latest.push(DateWithGaps { date: time.Date.from_day_number(day), missing })
  }

  Gaps { count, latest, has_earlier: false }
}

fn filled_times(shifts: [(Text, Shift)], first: Int, end: Int) -> Set<(Int, Daypart)> {
  var filled = Set<(Int, Daypart)>()
  for (_, shift) in shifts {
    day = shift.report.date.day_number()
    if first <= day < end { filled.add((day, shift.report.daypart)) }
  }

  filled
}
