// Closing a round, which makes its result final.
import calls { Seen }
import server/backend { Tx, User }
import ../share/records { Record }
import ./access { Viewer }
import ./crews { Crew }
import ./rounds { Round, Terms }
import ./scoreboard { Scoreboard, Standing }
import ./shift_lists { ListedShift }
import ./state { Closing, is_unsettled_in, Shift, State }
import ./true_results {
  are_true_final_standings, counted, is_in_first_place, is_true_place, is_true_record, least_for,
  played, without_ids,
}

pub data Placing { crew_id: Text, place: Int?, record: Record }

// What a manager confirms. It leaves out the crews' names, and the crews that have no matches,
// since a change to those is no change to a record or a place.
pub data RoundResult { id: Text, terms: Terms, placings: List<Placing> }

// Each crew that has played a match is there, with its record and its place.
pub spec fn are_true_placings(
  shown: [Placing],
  all: [Shift],
  all_crews: [Crew],
  least: Int,
) -> Bool {
  every crew in all_crews {
    if played(all, crew.id) > 0 {
      any it in shown { it.crew_id == crew.id }
    }
  }
    and every it in shown {
      is_true_record(it.record, all, it.crew_id)
        and is_true_place(it.place, all, all_crews, least, it.crew_id)
        and any crew in all_crews { crew.id == it.crew_id }
    }
}

pub spec fn are_true_winners(ids: [Text], all: [Shift], all_crews: [Crew], least: Int) -> Bool {
  every id: Text {
    ids.has(id)
      == (is_in_first_place(all, all_crews, least, id) and any crew in all_crews { crew.id == id })
  }
}

// `unsettled` has the shifts that stop the round from closing, in the order that they were worked.
pub data Preview {
  round: Round,
  standings: List<Standing>,
  to_confirm: RoundResult,
  unsettled: List<ListedShift>,
}

export query preview(user: User, db: State, id: Text) -> Preview {
  spec restaurant_id = db.rounds.row(id)?.restaurant_id else ""
  spec all = without_ids(counted(db, restaurant_id, some(:round(id))))
  claim if succeeds {
    are_true_final_standings(
      result.standings,
      all,
      crews.saved_at(db, restaurant_id),
      least_for(db, some(:round(id))),
    )
  }

  viewer = access.viewer_for(db, user)
  saved = access.round_to_manage(db, viewer, id)
  standings = standings_in(db, viewer, id, saved)
  Preview {
    round: rounds.shown(db, viewer, id, saved),
    to_confirm: RoundResult { id, terms: saved.terms, placings: placings_of(standings) },
    standings,
    unsettled: listed_unsettled(db, viewer, saved),
  }
}

export mutation close(edit db: State, edit tx: Tx, seen: Seen<RoundResult>) {
  viewer = access.writer_for(db, tx)
  id = seen.value.id
  saved = access.round_to_change(db, viewer, id)
  check_is_over(db, tx, viewer, saved)
  placings = placings_in(db, viewer, id, saved)
  seen.check_unchanged(
    RoundResult { id, terms: saved.terms, placings },
    message: "The round or its standings have changed since you saw them. Look again before you close it.",
  )

  closing = Closing {
    closed_by: tx.user_id,
    closed_at: tx.now,
    winner_ids: winners_among(placings),
  }

  db.rounds.put(id, state.Round { ..saved, closing })
}

fn check_is_over(db: State, tx: Tx, viewer: Viewer, round: state.Round) {
  restaurant = access.restaurant(db, viewer, round.restaurant_id)
  if not restaurant.has_finished(round.terms.dates.last, tx.now) {
    fail calls.invalid("A round can't be closed until 08:00 on the day after its last date.")
  }

  if not unsettled_in(db, viewer, round).is_empty() {
    fail calls.invalid("This round can't be closed while it has shifts that aren't verified.")
  }
}

// A shift that has been edited away from the round still belongs to it, until it's verified again.
pub fn unsettled_in(db: State, viewer: Viewer, round: state.Round) -> List<(Text, Shift)> {
  claim succeeds == access.may_visit(db, viewer, round.restaurant_id)
  claim if succeeds and viewer.manages(round.restaurant_id) {
    result.is_empty() == not db.has_unsettled_shift(round.restaurant_id, round.terms.dates)
  }

  dates = round.terms.dates
  found = access.unverified_shifts_at(db, viewer, round.restaurant_id).filter(((_, shift)) => {
    dates.has(shift.report.date) or (shift.last_verified is some(was) and dates.has(was.date))
  })

  proof db.list_has_each_shift()
  prove every (id, shift) in found {
    db.saved_shift(id) == shift and is_unsettled_in(shift, round.restaurant_id, dates)
  }

  prove every id: Text {
    if viewer.manages(round.restaurant_id)
        and db.saved_shift(id) is some(shift)
        and is_unsettled_in(shift, round.restaurant_id, dates) {
      found.has((id, shift))
    }
  }

  found
}

pub fn listed_unsettled(db: State, viewer: Viewer, round: state.Round) -> List<ListedShift> {
  unsettled_in(db, viewer, round)
    .map(((id, shift)) => shift_lists.listed(db, viewer, id, shift))
    .sorted_by(listed => listed.shift.report.sequence())
}

// Gives the standings as they'll be once the round is closed.
pub fn standings_in(db: State, viewer: Viewer, id: Str, round: state.Round) -> List<Standing> {
  spec pool = counted(db, round.restaurant_id, some(:round(id)))
  spec all_crews = crews.saved_at(db, round.restaurant_id)
  spec least = least_for(db, some(:round(id)))
  claim if succeeds {
    are_true_final_standings(result, without_ids(pool), all_crews, least)
  }

  board = Scoreboard.load(db, viewer, round.restaurant_id, some(:round(id)))
  proof true_results.sorting_changes_no_standing(board.shifts, board.crews, pool, all_crews, least)
  board.standings_of_those_who_worked()
}

pub fn placings_in(db: State, viewer: Viewer, id: Str, round: state.Round) -> List<Placing> {
  spec all = without_ids(counted(db, round.restaurant_id, some(:round(id))))
  spec all_crews = crews.saved_at(db, round.restaurant_id)
  spec least = least_for(db, some(:round(id)))
  claim if succeeds { are_true_placings(result, all, all_crews, least) }

  standings = standings_in(db, viewer, id, round)
  placings = placings_of(standings)
  prove every crew in all_crews {
    if played(all, crew.id) > 0 { true_results.has_worked(all, crew.id) }
  }

  prove every crew in all_crews {
    if played(all, crew.id) > 0 { standings.map(it => it.crew).has(crew) }
  }

  prove every it in standings { it.record.matches() == played(all, it.crew.id) }
  prove every crew in all_crews {
    if played(all, crew.id) > 0 {
      any it in standings { it.crew.id == crew.id }
    }
  }

  prove every it in standings { all_crews.has(it.crew) }
  placings
}

fn winners_among(placings: [Placing]) -> List<Text> {
  claim every id: Text {
    result.has(id) == any it in placings { it.crew_id == id and it.place == 1 }
  }

  placings.filter(it => it.place == 1).map(it => it.crew_id)
}

fn placings_of(standings: [Standing]) -> List<Placing> {
  claim every it in standings {
    if it.record.matches() > 0 {
      result.has(Placing { crew_id: it.crew.id, place: it.place, record: it.record })
    }
  }

  claim every placing in result {
    any it in standings {
      placing == Placing { crew_id: it.crew.id, place: it.place, record: it.record }
    }
  }

  standings
    .filter(it => it.record.matches() > 0)
    .map(it => Placing { crew_id: it.crew.id, place: it.place, record: it.record })
    .sorted_by(it => it.crew_id[..])
}
