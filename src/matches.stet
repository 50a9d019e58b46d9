// The comparisons behind a shift's record.
import fields
import server/backend { User }
import ../share/records { Outcome, Record }
import ../share/reports { Report }
import ./access
import ./contest
import ./crews { Crew }
import ./scoreboard { Period, Scoreboard }
import ./state { State }

// A rival's shift, and how ours did against it.
pub data Match { key id: Text, crew: Crew, report: Report, outcome: Outcome }

pub Match is fields.Fields

pub data Matches { record: Record, played: List<Match> }

export query of_shift(user: User, db: State, id: Text, period: Period) -> Matches {
  viewer = access.viewer_for(db, user)
  ours = access.visible_shift(db, viewer, id)
  if not scoreboard.is_in(period, ours) { return Matches { record: Record {}, played: [] } }

  board = Scoreboard.load(db, viewer, ours.restaurant_id, period)
  played = board.shifts.filter_map(((their_id, theirs)) => {
    outcome = try contest.outcome(ours, theirs)
    some(Match { id: their_id, crew: board.crew_of(theirs), report: theirs.report, outcome })
  })

  Matches { record: board.contest.shift_record(ours), played }
}
