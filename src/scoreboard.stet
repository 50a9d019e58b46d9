// A restaurant's contest over one period, with the names and ids that the screens need.
import fields
import ../share/records { Record }
import ../share/reports { Report }
import ./access { Viewer }
import ./contest { Contest }
import ./crews { Crew }
import ./fairness
import ./periods { Period, Span }
import ./state { Shift, State }
import ./true_results {
  are_true_standings, counted, counts, is_period_at, is_true_record, is_true_result,
  is_true_standing, without_ids,
}

pub data Standing { crew: Crew, place: Int?, record: Record, shift_count: Int }

// A verified shift, and how it did against its rivals.
pub data ShiftResult { key id: Text, crew: Crew, report: Report, record: Record }

pub ShiftResult is fields.Fields

pub type Scoreboard {
  pub readonly crews: List<Crew>,
  pub readonly shifts: List<(Text, Shift)>,  // with their ids, newest first
  pub readonly contest: Contest,
}
  claim @contest.shifts == without_ids(@shifts)

fn Scoreboard.new(take all_crews: List<Crew>, take shifts: List<(Text, Shift)>) -> Scoreboard {
  Scoreboard { crews: all_crews, contest: Contest(shifts.map(((_, shift)) => shift)), shifts }
}

pub fn Scoreboard.load(
  db: State,
  viewer: Viewer,
  restaurant_id: Str,
  period: Period,
) -> Scoreboard {
  claim succeeds
    == (access.may_visit(db, viewer, restaurant_id) and is_period_at(db, restaurant_id, period))
  claim if succeeds {
    is_permutation(result.shifts, counted(db, restaurant_id, period))
  }

  claim if succeeds {
    is_permutation(result.crews, crews.saved_at(db, restaurant_id))
  }

  var shifts = access.shifts_at(db, viewer, restaurant_id)
  span = periods.span(db, viewer, restaurant_id, period)
  shifts.retain(((_, shift)) => shift.is_verified() and span.has(shift))
  proof all_that_count_are_visible(db.saved_shifts(), viewer, restaurant_id, span)
  prove identical(shifts, counted(db, restaurant_id, period))
  shifts.sort_by(((_, shift)) => -shift.report.sequence())
  Scoreboard(crews.all_at(db, viewer, restaurant_id), shifts)
}

proof fn all_that_count_are_visible(
  all: [(Text, Shift)],
  viewer: Viewer,
  restaurant_id: Str,
  span: Span,
) {
  require access.belongs_at(viewer, restaurant_id)
  claim all
      .filter(((_, it)) => it.restaurant_id == restaurant_id)
      .filter(((_, it)) => access.may_see(viewer, it))
      .filter(((_, it)) => it.is_verified() and span.has(it))
    == all.filter(((_, it)) => counts(it, restaurant_id, span))

  if all.size > 0 {
    all_that_count_are_visible(all[..all.size - 1], viewer, restaurant_id, span)
  }
}

// Gives the smaller contest among some of the shifts, such as two crews' or one slot's.
pub fn Scoreboard.among(self, is_included: fn(Shift) -> Bool) -> Scoreboard {
  claim result.crews == @crews
  claim result.shifts == @shifts.filter(((_, shift)) => is_included(shift))

  Scoreboard(@crews, @shifts.filter(((_, shift)) => is_included(shift)))
}

// Gives every crew, best first. Those with no matches come last.
pub fn Scoreboard.standings(self) -> List<Standing> {
  claim are_true_standings(result, without_ids(@shifts), @crews)

  all_records = @crews.map(crew => @contest.crew_record(crew.id))
  spec all = without_ids(@shifts)
  prove every i, crew in @crews { is_true_record(all_records[i], all, crew.id) }

  var standings = List<Standing>()
  for i, crew in @crews {
    invariant standings.map(it => it.crew) == @crews[..i]
    invariant every it in standings { is_true_standing(it, all, @crews) }

    record = all_records[i]
    shift_count = @contest.shifts.count(shift => shift.crew_id == crew.id)
    proof true_results.true_records_give_true_places(all, @crews, all_records, i)
    standings.push(Standing { crew, place: record.place_among(all_records), record, shift_count })
  }

  standings.sorted_by(standing => standing.place else Int.max_value())
}

pub fn Scoreboard.result_of(self, id: Str, shift: Shift) -> ShiftResult {
  claim is_true_result(result, @shifts, id, shift)

  ShiftResult {
    id,
    crew: @crew_of(shift),
    report: shift.report,
    record: @contest.shift_record(shift),
  }
}

pub fn Scoreboard.crew_of(self, shift: Shift) -> Crew {
  claim result.id == shift.crew_id and @crews.has(result)

  @crews.first_where(crew => crew.id == shift.crew_id) else panic("a crew that has shifts stays")
}
