// What the screens have to be sent, written for the prover. None of this runs, and none of it takes
// a viewer, so everyone who is answered gets the same results.
import ../share/records { Outcome, Record }
import ./crews { Crew }
import ./fairness { crew_tally, recorded, shift_tally, shifts_with_a_match }
import ./periods { Period, Span }
import ./scoreboard { Scoreboard, ShiftResult, Standing }
import ./state { Shift, State }

// ## Which shifts count

pub spec fn is_period_at(db: State, restaurant_id: Str, period: Period) -> Bool {
  if period is some(:round(id)) { db.rounds.row(id)?.restaurant_id == restaurant_id }
}

pub spec fn span_of(db: State, period: Period) -> Span {
  match period {
    some(:month(month)) => :month(month)
    some(:round(id)) if db.rounds.row(id) is some(round) => :round(round.terms)
    else => :all_time
  }
}

// Only a round asks for a least number of shifts.
pub spec fn least_for(db: State, period: Period) -> Int {
  if span_of(db, period) is :round(terms) { terms.least_shifts } else { 0 }
}

pub spec fn is_final(db: State, period: Period) -> Bool {
  period is some(:round(id)) and db.rounds.row(id)?.closing is not none
}

pub spec fn is_during(span: Span, shift: Shift) -> Bool {
  date = shift.report.date
  match span {
    :all_time => true
    :month(wanted) => date.year == wanted.year and date.month == wanted.month
    :round(terms) => terms.dates.first <= date and date <= terms.dates.last
  }
}

pub spec fn counts(shift: Shift, restaurant_id: Str, span: Span) -> Bool {
  shift.restaurant_id == restaurant_id and shift.status is :verified(_) and is_during(span, shift)
}

pub spec fn counted(db: State, restaurant_id: Str, period: Period) -> [(Text, Shift)] {
  span = span_of(db, period)
  db.saved_shifts().filter(((_, shift)) => counts(shift, restaurant_id, span))
}

pub spec fn without_ids(pool: [(Text, Shift)]) -> [Shift] { pool.map(((_, shift)) => shift) }

pub spec fn has_one_crew_each(all: [Shift], all_crews: [Crew]) -> Bool {
  every shift in all { all_crews.count(crew => crew.id == shift.crew_id) == 1 }
}

// ## What they earn

pub spec fn is_true_result(
  shown: ShiftResult,
  pool: [(Text, Shift)],
  id: Str,
  shift: Shift,
) -> Bool {
  shown.id == id
    and shown.crew.id == shift.crew_id
    and shown.report == shift.report
    and every ending: Outcome {
      recorded(shown.record, ending) == shift_tally(without_ids(pool), shift, ending)
    }
}

// Each of `shown` is one of `wanted`, with the record that it earns against the whole pool.
pub spec fn are_true_results(
  shown: [ShiftResult],
  wanted: [(Text, Shift)],
  pool: [(Text, Shift)],
) -> Bool {
  every it in shown {
    any (id, shift) in wanted { is_true_result(it, pool, id, shift) }
  }
}

pub spec fn are_all_the_results(
  shown: [ShiftResult],
  wanted: [(Text, Shift)],
  pool: [(Text, Shift)],
) -> Bool {
  are_true_results(shown, wanted, pool)
    and is_permutation(shown.map(it => it.id), wanted.map(((id, _)) => id))
}

pub spec fn is_true_record(record: Record, all: [Shift], crew_id: Str) -> Bool {
  every ending: Outcome { recorded(record, ending) == crew_tally(all, crew_id, ending) }
}

spec fn half_wins(all: [Shift], crew_id: Str) -> Int {
  2 * crew_tally(all, crew_id, :win) + crew_tally(all, crew_id, :draw)
}

pub spec fn played(all: [Shift], crew_id: Str) -> Int {
  crew_tally(all, crew_id, :win) + crew_tally(all, crew_id, :draw) + crew_tally(all, crew_id, :loss)
}

pub spec fn is_ahead(all: [Shift], crew_id: Str, other_id: Str) -> Bool {
  half_wins(all, crew_id) * played(all, other_id) > half_wins(all, other_id) * played(all, crew_id)
}

pub spec fn is_placed(all: [Shift], least: Int, crew_id: Str) -> Bool {
  played(all, crew_id) > 0 and shifts_with_a_match(all, crew_id) >= least
}

// A crew that has no place pushes nobody down.
pub spec fn count_above(all: [Shift], all_crews: [Crew], least: Int, crew_id: Str) -> Int {
  all_crews.count(other => is_placed(all, least, other.id) and is_ahead(all, other.id, crew_id))
}

pub spec fn is_in_first_place(all: [Shift], all_crews: [Crew], least: Int, crew_id: Str) -> Bool {
  is_placed(all, least, crew_id) and count_above(all, all_crews, least, crew_id) == 0
}

pub spec fn is_true_place(
  shown: Int?,
  all: [Shift],
  all_crews: [Crew],
  least: Int,
  id: Str,
) -> Bool {
  match shown {
    none => not is_placed(all, least, id)
    some(place) => is_placed(all, least, id) and place == 1 + count_above(all, all_crews, least, id)
  }
}

pub spec fn is_true_standing(shown: Standing, all: [Shift], all_crews: [Crew], least: Int) -> Bool {
  id = shown.crew.id
  is_true_record(shown.record, all, id)
    and shown.shift_count == all.count(shift => shift.crew_id == id)
    and shown.shifts_needed == max(0, least - shifts_with_a_match(all, id))
    and is_true_place(shown.place, all, all_crews, least, id)
}

// The best come first, and those with no place come last.
pub spec fn are_true_and_in_order(
  shown: [Standing],
  all: [Shift],
  all_crews: [Crew],
  least: Int,
) -> Bool {
  every standing in shown { is_true_standing(standing, all, all_crews, least) }
    and every j in 0..shown.size {
      every i in 0..j {
        if shown[j].place is some(place) { shown[i].place is some(above) and above <= place }
      }
    }
}

// Each crew is there once.
pub spec fn are_true_standings(
  shown: [Standing],
  all: [Shift],
  all_crews: [Crew],
  least: Int,
) -> Bool {
  is_permutation(shown.map(it => it.crew), all_crews)
    and are_true_and_in_order(shown, all, all_crews, least)
}

pub spec fn has_worked(all: [Shift], crew_id: Str) -> Bool {
  all.count(shift => shift.crew_id == crew_id) > 0
}

// Only the crews that have a shift are there.
pub spec fn are_true_final_standings(
  shown: [Standing],
  all: [Shift],
  all_crews: [Crew],
  least: Int,
) -> Bool {
  is_permutation(shown.map(it => it.crew), all_crews.filter(crew => has_worked(all, crew.id)))
    and are_true_and_in_order(shown, all, all_crews, least)
}

// ## Lemmas

// A crew that has too few shifts is ranked as if it had played no matches.
pub spec fn is_ranked_by(record: Record, all: [Shift], least: Int, crew_id: Str) -> Bool {
  if shifts_with_a_match(all, crew_id) >= least {
    is_true_record(record, all, crew_id)
  } else {
    record == Record {}
  }
}

pub proof fn true_records_give_true_places(
  all: [Shift],
  all_crews: [Crew],
  least: Int,
  ranked: [Record],
  at: Size,
) {
  require at < all_crews.size and ranked.size == all_crews.size
  require every i, crew in all_crews { is_ranked_by(ranked[i], all, least, crew.id) }

  spec id = all_crews[at].id
  claim if is_placed(all, least, id) {
    ranked.count(other => records.is_better(other, ranked[at]))
      == count_above(all, all_crews, least, id)
  }

  if not is_placed(all, least, id) { return }
  prove every i, crew in all_crews {
    records.is_better(ranked[i], ranked[at])
      == (is_placed(all, least, crew.id) and is_ahead(all, crew.id, id))
  }

  prove every n in 0..=all_crews.size {
    ranked[..n].count(other => records.is_better(other, ranked[at]))
      == count_above(all, all_crews[..n], least, id)
  }
}

// A scoreboard sorts its shifts and crews. These carry what's true of it back to the saved rows.
pub proof fn sorting_changes_no_standing(
  sorted_pool: [(Text, Shift)],
  sorted_crews: [Crew],
  pool: [(Text, Shift)],
  all_crews: [Crew],
  least: Int,
) {
  require is_permutation(sorted_pool, pool) and is_permutation(sorted_crews, all_crews)
  claim every shown: Standing {
    if is_true_standing(shown, without_ids(sorted_pool), sorted_crews, least) {
      is_true_standing(shown, without_ids(pool), all_crews, least)
    }
  }

  claim every id: Text {
    is_in_first_place(without_ids(sorted_pool), sorted_crews, least, id)
      == is_in_first_place(without_ids(pool), all_crews, least, id)
  }

  (sorted, all) = (without_ids(sorted_pool), without_ids(pool))
  prove is_permutation(sorted, all)
  prove every id: Text {
    crew_tally(sorted, id, :win) == crew_tally(all, id, :win)
      and crew_tally(sorted, id, :draw) == crew_tally(all, id, :draw)
      and crew_tally(sorted, id, :loss) == crew_tally(all, id, :loss)
  } by {
    fairness.order_is_nothing_to_a_crew(sorted, all, id, :win)
    fairness.order_is_nothing_to_a_crew(sorted, all, id, :draw)
    fairness.order_is_nothing_to_a_crew(sorted, all, id, :loss)
  }

  prove every id: Text {
    shifts_with_a_match(sorted, id) == shifts_with_a_match(all, id)
  }

  prove every id: Text {
    count_above(sorted, sorted_crews, least, id) == count_above(all, all_crews, least, id)
  } by {
    prove count_above(sorted, sorted_crews, least, id) == count_above(all, sorted_crews, least, id)
  }
}

pub proof fn sorting_changes_no_result(
  shown: [ShiftResult],
  listed: [(Text, Shift)],
  board: Scoreboard,
  wanted: [(Text, Shift)],
  pool: [(Text, Shift)],
) {
  require is_permutation(board.shifts, pool) and shown.size == listed.size
  require every row in listed { wanted.has(row) }
  require every i, (id, shift) in listed { is_true_result(shown[i], board.shifts, id, shift) }
  claim are_true_results(shown, wanted, pool)
  claim if is_permutation(listed, wanted) { are_all_the_results(shown, wanted, pool) }

  prove identical(shown.map(it => it.id), listed.map(((id, _)) => id))

  permutation_map(listed, wanted, ((id, _)) => id)
  prove is_permutation(without_ids(board.shifts), without_ids(pool))
  prove every i, (id, shift) in listed { is_true_result(shown[i], pool, id, shift) }
}

pub proof fn shifts_add_up(shown: [ShiftResult], pool: [(Text, Shift)], crew_id: Str) {
  spec own = pool.filter(((_, shift)) => shift.crew_id == crew_id)

  require shown.size == own.size
  require every i, (id, shift) in own { is_true_result(shown[i], pool, id, shift) }

  claim every ending: Outcome {
    shown.sum(it => recorded(it.record, ending)) == crew_tally(without_ids(pool), crew_id, ending)
  } by {
    prove every n in 0..=own.size {
      shown[..n].sum(it => recorded(it.record, ending))
        == own[..n].sum(((_, it)) => shift_tally(without_ids(pool), it, ending))
    }

    filter_sum(
      pool,
      ((_, shift)) => shift.crew_id == crew_id,
      ((_, it)) => shift_tally(without_ids(pool), it, ending),
    )
  }
}

pub proof fn each_shift_has_one_crew(
  board: Scoreboard,
  db: State,
  restaurant_id: Str,
  period: Period,
) {
  spec all_crews = crews.saved_at(db, restaurant_id)

  require is_permutation(board.shifts, counted(db, restaurant_id, period))
  require is_permutation(board.crews, all_crews)

  claim if db.has_each_shifts_crew() { has_one_crew_each(without_ids(board.shifts), board.crews) }

  if not db.has_each_shifts_crew() { return }
  prove every (id, shift) in counted(db, restaurant_id, period) {
    db.saved_shift(id) == shift and shift.restaurant_id == restaurant_id
  }

  prove every (_, shift) in counted(db, restaurant_id, period) {
    all_crews.count(crew => crew.id == shift.crew_id) == 1
  } by {
    crews.is_listed_once(db, restaurant_id, shift.crew_id)
  }
}

pub proof fn filtering_standings_filters_crews(
  shown: [Standing],
  all_crews: [Crew],
  keeps: fn(Standing) -> Bool,
  keeps_crew: fn(Crew) -> Bool,
) {
  require is_permutation(shown.map(it => it.crew), all_crews)
  require every it in shown { keeps(it) == keeps_crew(it.crew) }
  claim is_permutation(shown.filter(keeps).map(it => it.crew), all_crews.filter(keeps_crew))

  filter_same(shown, keeps, it => keeps_crew(it.crew))
  prove identical(
    shown.filter(it => keeps_crew(it.crew)).map(it => it.crew),
    shown.map(it => it.crew).filter(keeps_crew),
  )
  permutation_filter(shown.map(it => it.crew), all_crews, keeps_crew)
}
