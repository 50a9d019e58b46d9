// A restaurant's contest over one period, with the names and ids that the screens need.
import fields
import ../share/records { Record }
import ../share/reports { Report }
import ./access { Viewer }
import ./contest { Contest }
import ./crews { Crew }
import ./fairness
import ./periods { Period, Span }
import ./state { Shift, State }
import ./true_results {
  are_true_final_standings, are_true_standings, counted, counts, has_worked, is_period_at,
  is_ranked_by, least_for, is_true_record, is_true_result, is_true_standing, without_ids,
}

// `shifts_needed` is how many more have to play a match for the crew to have a place in a round.
pub data Standing { crew: Crew, place: Int?, record: Record, shift_count: Int, shifts_needed: Int }

// A verified shift, and how it did against its rivals.
pub data ShiftResult { key id: Text, crew: Crew, report: Report, record: Record }

pub ShiftResult is fields.Fields

pub type Scoreboard {
  pub readonly crews: List<Crew>,
  pub readonly shifts: List<(Text, Shift)>,  // with their ids, newest first
  pub readonly contest: Contest,
  pub readonly least_shifts: Int,  // for a place
}
  claim @contest.shifts == without_ids(@shifts)

fn Scoreboard.new(
  take all_crews: List<Crew>,
  take shifts: List<(Text, Shift)>,
  least_shifts: Int,
) -> Scoreboard {
  Scoreboard {
    crews: all_crews,
    contest: Contest(shifts.map(((_, shift)) => shift)),
    shifts,
    least_shifts,
  }
}

pub fn Scoreboard.load(
  db: State,
  viewer: Viewer,
  restaurant_id: Str,
  period: Period,
) -> Scoreboard {
  claim succeeds
    == (access.may_visit(db, viewer, restaurant_id) and is_period_at(db, restaurant_id, period))
  claim if succeeds {
    is_permutation(result.shifts, counted(db, restaurant_id, period))
  }

  claim if succeeds {
    is_permutation(result.crews, crews.saved_at(db, restaurant_id))
  }

  claim if succeeds { result.least_shifts == least_for(db, period) }

  var shifts = access.shifts_at(db, viewer, restaurant_id)
  span = periods.span(db, viewer, restaurant_id, period)
  shifts.retain(((_, shift)) => shift.is_verified() and span.has(shift))
  proof all_that_count_are_visible(db.saved_shifts(), viewer, restaurant_id, span)
  prove identical(shifts, counted(db, restaurant_id, period))
  shifts.sort_by(((_, shift)) => -shift.report.sequence())
  least_shifts = if span is :round(terms) { Int(terms.least_shifts) } else { 0 }
  Scoreboard(crews.all_at(db, viewer, restaurant_id), shifts, least_shifts)
}

proof fn all_that_count_are_visible(
  all: [(Text, Shift)],
  viewer: Viewer,
  restaurant_id: Str,
  span: Span,
) {
  require access.belongs_at(viewer, restaurant_id)
  claim all
      .filter(((_, it)) => it.restaurant_id == restaurant_id)
      .filter(((_, it)) => access.may_see(viewer, it))
      .filter(((_, it)) => it.is_verified() and span.has(it))
    == all.filter(((_, it)) => counts(it, restaurant_id, span))

  if all.size > 0 {
    all_that_count_are_visible(all[..all.size - 1], viewer, restaurant_id, span)
  }
}

// Gives the smaller contest among some of the shifts, such as two crews' or one slot's. A round's
// least number doesn't apply there.
pub fn Scoreboard.among(self, is_included: fn(Shift) -> Bool) -> Scoreboard {
  claim result.crews == @crews and result.least_shifts == 0
  claim result.shifts == @shifts.filter(((_, shift)) => is_included(shift))

  Scoreboard(@crews, @shifts.filter(((_, shift)) => is_included(shift)), 0)
}

// Gives every crew, best first. Those with no place come last, starting with the nearest to one.
pub fn Scoreboard.standings(self) -> List<Standing> {
  claim are_true_standings(result, without_ids(@shifts), @crews, @least_shifts)

  all_records = @crews.map(crew => @contest.crew_record(crew.id))
  needed = @crews.map(crew => @shifts_needed_by(crew.id))

  // A crew that needs more shifts is ranked as if it had played no matches.
  ranked = List.filled_by(@crews.size, i => if needed[i] == 0 { all_records[i] } else { Record {} })
  spec all = without_ids(@shifts)
  prove every i, crew in @crews { is_true_record(all_records[i], all, crew.id) }
  prove every i, crew in @crews { is_ranked_by(ranked[i], all, @least_shifts, crew.id) }

  var standings = List<Standing>()
  for i, crew in @crews {
    invariant standings.map(it => it.crew) == @crews[..i]
    invariant every it in standings { is_true_standing(it, all, @crews, @least_shifts) }

    proof true_results.true_records_give_true_places(all, @crews, @least_shifts, ranked, i)
    standings.push(Standing {
      crew,
      place: ranked[i].place_among(ranked),
      record: all_records[i],
      shift_count: @contest.shifts.count(shift => shift.crew_id == crew.id),
      shifts_needed: needed[i],
    })
  }

  standings.sorted_by(standing => (standing.place else Int.max_value(), standing.shifts_needed))
}

pub fn Scoreboard.standings_of_those_who_worked(self) -> List<Standing> {
  spec all = without_ids(@shifts)
  claim are_true_final_standings(result, all, @crews, @least_shifts)

  everyone = @standings()
  proof true_results.filtering_standings_filters_crews(
    everyone,
    @crews,
    it => it.shift_count > 0,
    crew => has_worked(all, crew.id),
  )
  everyone.filter(it => it.shift_count > 0)
}

fn Scoreboard.shifts_needed_by(self, crew_id: Str) -> Int {
  claim result
    == max(0, @least_shifts - fairness.shifts_with_a_match(without_ids(@shifts), crew_id))

  if @least_shifts <= 0 { return 0 }
  max(0, @least_shifts - @contest.count_shifts_with_a_match(crew_id))
}

pub fn Scoreboard.result_of(self, id: Str, shift: Shift) -> ShiftResult {
  claim is_true_result(result, @shifts, id, shift)

  ShiftResult {
    id,
    crew: @crew_of(shift),
    report: shift.report,
    record: @contest.shift_record(shift),
  }
}

pub fn Scoreboard.crew_of(self, shift: Shift) -> Crew {
  claim result.id == shift.crew_id and @crews.has(result)

  @crews.first_where(crew => crew.id == shift.crew_id) else panic("a crew that has shifts stays")
}
