// What each change to a round promises its caller, as promises.stet does for shifts, and what a
// closed round promises the crews. Nothing calls this code.
import calls { Edit, Seen }
import server/backend { Tx }
import ./closing { Placing, RoundResult }
import ./crews { Crew }
import ./promises { loses_no_result }
import ./rounds { Terms }
import ./state { Round, Shift, State }
import ./true_results {
  count_above, counted, is_ahead, is_in_first_place, is_placed, is_true_record, least_for, played,
  without_ids,
}

spec fn changes_only(before: State, after: State, id: Str) -> Bool {
  after.rounds.differs_only_at(before.rounds, id)
    and every shift_id: Text { after.saved_shift(shift_id) == before.saved_shift(shift_id) }
}

pub fn setting_up(edit db: State, edit tx: Tx, restaurant_id: Text, terms: Terms) -> Text {
  claim if succeeds {
    db.rounds.row(result) == Round { restaurant_id, terms } and changes_only(old db, db, result)
  }

  rounds.add(edit db, edit tx, restaurant_id, terms)
}

pub fn changing(edit db: State, edit tx: Tx, id: Text, seen: Terms, typed: Terms) -> Terms {
  claim changes_only(old db, db, id)
  claim if succeeds {
    (old db).rounds.row(id)?.terms == seen and db.rounds.row(id)?.terms == typed
  }

  rounds.update(edit db, edit tx, id, Edit.of(seen, typed))
}

pub fn removing(edit db: State, edit tx: Tx, seen: Seen<rounds.Round>) {
  claim changes_only(old db, db, seen.value.id)
  claim if succeeds { not db.rounds.has(seen.value.id) }

  rounds.remove(edit db, edit tx, seen)
}

pub fn closing_a_round(edit db: State, edit tx: Tx, seen: Seen<RoundResult>) {
  spec id = seen.value.id
  spec restaurant_id = (old db).rounds.row(id)?.restaurant_id else ""
  spec all = without_ids(counted(old db, restaurant_id, some(:round(id))))
  spec all_crews = crews.saved_at(old db, restaurant_id)
  spec least = least_for(old db, some(:round(id)))

  claim changes_only(old db, db, id)

  // The round, and each record and place in it, are the ones that the manager saw.
  claim if succeeds {
    (old db).rounds.row(id)?.terms == seen.value.terms
      and db.rounds.row(id)?.terms == seen.value.terms
      and closing.are_true_placings(seen.value.placings, all, all_crews, least)
  }

  claim if succeeds {
    db.rounds.row(id)?.closing is some(saved)
      and closing.are_true_winners(saved.winner_ids, all, all_crews, least)
  }

  // Closing never shuts out a result that a leader has edited away.
  claim loses_no_result(old db, db)

  spec before = db
  closing.close(edit db, edit tx, seen)
  proof closing_strands_no_result(before, db, id)
}

proof fn closing_strands_no_result(before: State, after: State, id: Str) {
  require changes_only(before, after, id)
  require after.rounds.row(id) is some(round)
    and not before.has_unsettled_shift(round.restaurant_id, round.terms.dates)
  claim loses_no_result(before, after)

  prove every shift_id: Text {
    if before.saved_shift(shift_id) is some(shift)
        and shift.status is not :verified(_)
        and shift.last_verified is some(was) {
      (before.is_closed_on(shift.restaurant_id, was.date)
          or not after.is_closed_on(shift.restaurant_id, was.date))
        and (before.is_closed_on(shift.restaurant_id, shift.report.date)
          or not after.is_closed_on(shift.restaurant_id, shift.report.date))
    }
  }
}

// After any change, a closed round has the same winners and the same shifts. Those give each crew
// the same record, and as many crews above it.
pub proof fn a_closed_round_keeps_its_result(before: State, after: State, id: Text, round: Round) {
  spec pool = counted(before, round.restaurant_id, some(:round(id)))

  require after.keeps_closed_rounds_of(before)
  require before.has_each_shifts_crew() and after.has_each_shifts_crew()
  require before.rounds.row(id) == round and round.closing is not none

  claim after.rounds.row(id) == round
  claim identical(counted(after, round.restaurant_id, some(:round(id))), pool)
  claim every crew_id: Text {
    count_above(
      without_ids(pool),
      crews.saved_at(after, round.restaurant_id),
      round.terms.least_shifts,
      crew_id,
    )
      == count_above(
        without_ids(pool),
        crews.saved_at(before, round.restaurant_id),
        round.terms.least_shifts,
        crew_id,
      )
  } by {
    the_same_crews_are_above(
      before,
      after,
      round.restaurant_id,
      without_ids(pool),
      round.terms.least_shifts,
      crew_id,
    )
  }

  prove after.rounds.row(id) == round
  later = counted(after, round.restaurant_id, some(:round(id)))
  before.list_has_each_shift()
  after.list_has_each_shift()
  prove every shift: Shift {
    if is_in(round, shift) { before.locks(shift) }
  }

  prove every shift_id: Text {
    if (before.saved_shift(shift_id) is some(was) and is_in(round, was))
        or (after.saved_shift(shift_id) is some(now) and is_in(round, now)) {
      identical(before.saved_shift(shift_id), after.saved_shift(shift_id))
    }
  }

  prove every row in pool { later.has(row) }
  prove every row in later { pool.has(row) }
  same_members_sorted(later, pool, (x, y) => x.0 < y.0)
  prove every shift in without_ids(pool) {
    has_crew(before, round.restaurant_id, shift.crew_id)
      and has_crew(after, round.restaurant_id, shift.crew_id)
  }
}

spec fn is_in(round: Round, shift: Shift) -> Bool {
  shift.restaurant_id == round.restaurant_id and round.terms.dates.has(shift.report.date)
}

spec fn has_crew(db: State, restaurant_id: Str, crew_id: Str) -> Bool {
  db.crews.row(crew_id)?.restaurant_id == restaurant_id
}

// Crews can be added, renamed and removed, but not removed while they have a shift.
proof fn the_same_crews_are_above(
  a: State,
  b: State,
  restaurant_id: Str,
  all: [Shift],
  least: Int,
  crew_id: Str,
) {
  require every shift in all {
    has_crew(a, restaurant_id, shift.crew_id) and has_crew(b, restaurant_id, shift.crew_id)
  }

  claim count_above(all, crews.saved_at(a, restaurant_id), least, crew_id)
    == count_above(all, crews.saved_at(b, restaurant_id), least, crew_id)

  (in_a, in_b) = (
    ids_above(a, restaurant_id, all, least, crew_id),
    ids_above(b, restaurant_id, all, least, crew_id),
  )
  prove every id: Text {
    if is_placed(all, least, id) {
      any shift in all { shift.crew_id == id }
    }
  }

  prove every id in in_a { in_b.has(id) }
  prove every id in in_b { in_a.has(id) }
  same_members_sorted(in_a, in_b, (x, y) => x < y)
}

spec fn ids_above(db: State, restaurant_id: Str, all: [Shift], least: Int, crew_id: Str) -> [Text] {
  claim result.strictly_sorted((x, y) => x < y)
  claim result.size == count_above(all, crews.saved_at(db, restaurant_id), least, crew_id)
  claim every id: Text {
    result.has(id)
      == (has_crew(db, restaurant_id, id)
        and is_placed(all, least, id)
        and is_ahead(all, id, crew_id))
  }

  all_crews = crews.saved_at(db, restaurant_id)
  proof crews.are_listed_by_id(db, restaurant_id)
  above =
    all_crews.filter(other => is_placed(all, least, other.id) and is_ahead(all, other.id, crew_id))
  prove above.strictly_sorted((x, y) => x.id < y.id)
  above.map(other => other.id)
}
