// Each crew's winning percentage.
import time
import server/backend { User }
import ./access
import ./scoreboard { Period, Scoreboard, ShiftResult, Standing }
import ./state

pub data Overview { standings: List<Standing>, latest: List<ShiftResult> }

const latest_count = 6

export query overview(
  user: User,
  db: state.State,
  restaurant_id: Text,
  period: Period,
) -> Overview {
  board = Scoreboard.load(db, access.viewer_for(db, user), restaurant_id, period)
  latest = board.shifts[..min(latest_count, board.shifts.size)]
  Overview {
    standings: board.standings(),
    latest: latest.map(((id, shift)) => board.result_of(id, shift)),
  }
}

// Gives the months that have a verified shift, newest first.
export query months(user: User, db: state.State, restaurant_id: Text) -> List<time.YearMonth> {
  var found = List<time.YearMonth>()
  for (_, shift) in access.shifts_at(db, access.viewer_for(db, user), restaurant_id) {
    month = shift.report.date.year_month()
    if shift.is_verified() and not found.has(month) { found.push(month) }
  }

  found.sorted().reversed()
}
