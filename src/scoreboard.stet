// A restaurant's contest over one period, with the names and ids that the screens need.
import fields
import time
import ../share/records { Record }
import ../share/reports { Report }
import ./access { Viewer }
import ./contest { Contest }
import ./crews { Crew }
import ./state { Shift, State }

// A month, or none for all time.
pub type Period = time.YearMonth?

pub data Standing { crew: Crew, place: Int?, record: Record, shift_count: Int }

// A verified shift, and how it did against its rivals.
pub data ShiftResult { key id: Text, crew: Crew, report: Report, record: Record }

pub ShiftResult is fields.Fields

pub type Scoreboard {
  pub readonly crews: List<Crew>,
  pub readonly shifts: List<(Text, Shift)>,  // with their ids, newest first
  pub readonly contest: Contest,
}

fn Scoreboard.new(take all_crews: List<Crew>, take shifts: List<(Text, Shift)>) -> Scoreboard {
  Scoreboard { crews: all_crews, contest: Contest(shifts.map(((_, shift)) => shift)), shifts }
}

pub fn Scoreboard.load(
  db: State,
  viewer: Viewer,
  restaurant_id: Str,
  period: Period,
) -> Scoreboard {
  var shifts = access.shifts_at(db, viewer, restaurant_id)
  shifts.retain(((_, shift)) => shift.is_verified() and is_in(period, shift))
  shifts.sort_by(((_, shift)) => -shift.report.sequence())
  Scoreboard(crews.all_at(db, viewer, restaurant_id), shifts)
}

pub fn is_in(period: Period, shift: Shift) -> Bool {
  period is none or period == shift.report.date.year_month()
}

// Gives the smaller contest among some of the shifts, such as two crews' or one slot's.
pub fn Scoreboard.among(self, is_included: fn(Shift) -> Bool) -> Scoreboard {
  Scoreboard(@crews, @shifts.filter(((_, shift)) => is_included(shift)))
}

// Gives every crew, best first. Those with no matches come last.
pub fn Scoreboard.standings(self) -> List<Standing> {
  all_records = @crews.map(crew => @contest.crew_record(crew.id))
  var standings = List<Standing>()
  for i, crew in @crews {
    record = all_records[i]
    shift_count = @contest.shifts.count(shift => shift.crew_id == crew.id)
    standings.push(Standing { crew, place: record.place_among(all_records), record, shift_count })
  }

  standings.sorted_by(standing => standing.place else Int.max_value())
}

pub fn Scoreboard.result_of(self, id: Str, shift: Shift) -> ShiftResult {
  ShiftResult {
    id,
    crew: @crew_of(shift),
    report: shift.report,
    record: @contest.shift_record(shift),
  }
}

pub fn Scoreboard.crew_of(self, shift: Shift) -> Crew {
  @crews.first_where(crew => crew.id == shift.crew_id) else panic("a crew that has shifts stays")
}
