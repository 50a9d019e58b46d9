// Closing a round, which makes its result final.
import calls { Seen }
import server/backend { Tx, User }
import ../share/records { Record }
import ./access { Viewer }
import ./rounds { Round, Terms }
import ./scoreboard { Scoreboard, Standing }
import ./shift_lists { ListedShift }
import ./state { Closing, Shift, State }

pub data Placing { crew_id: Text, place: Int?, record: Record }

// What a manager confirms. It leaves out the crews' names, and the crews that have no matches,
// since a change to those is no change to a record or a place.
pub data RoundResult { id: Text, terms: Terms, placings: List<Placing> }

// `unsettled` has the shifts that stop the round from closing, in the order that they were worked.
pub data Preview {
  round: Round,
  standings: List<Standing>,
  to_confirm: RoundResult,
  unsettled: List<ListedShift>,
}

export query preview(user: User, db: State, id: Text) -> Preview {
  viewer = access.viewer_for(db, user)
  saved = access.round_to_manage(db, viewer, id)
  standings = standings_in(db, viewer, id, saved)
  Preview {
    round: rounds.shown(db, viewer, id, saved),
    to_confirm: RoundResult { id, terms: saved.terms, placings: placings_of(standings) },
    standings,
    unsettled: unsettled_in(db, viewer, saved)
      .map(((shift_id, shift)) => shift_lists.listed(db, viewer, shift_id, shift))
      .sorted_by(listed => listed.shift.report.sequence()),
  }
}

export mutation close(edit db: State, edit tx: Tx, seen: Seen<RoundResult>) {
  viewer = access.writer_for(db, tx)
  id = seen.value.id
  saved = access.round_to_change(db, viewer, id)
  check_is_over(db, tx, viewer, saved)
  placings = placings_of(standings_in(db, viewer, id, saved))
  seen.check_unchanged(
    RoundResult { id, terms: saved.terms, placings },
    message: "The round or its standings have changed since you saw them. Look again before you close it.",
  )

  winner_ids = placings.filter(it => it.place == 1).map(it => it.crew_id)
  closing = Closing { closed_by: tx.user_id, closed_at: tx.now, winner_ids }
  db.rounds.put(id, state.Round { ..saved, closing })
}

fn check_is_over(db: State, tx: Tx, viewer: Viewer, round: state.Round) {
  restaurant = access.restaurant(db, viewer, round.restaurant_id)
  if not restaurant.has_finished(round.terms.dates.last, tx.now) {
    fail calls.invalid("A round can't be closed until 08:00 on the day after its last date.")
  }

  if not unsettled_in(db, viewer, round).is_empty() {
    fail calls.invalid("This round can't be closed while it has shifts that aren't verified.")
  }
}

// A shift that has been edited away from the round still belongs to it, until it's verified again.
fn unsettled_in(db: State, viewer: Viewer, round: state.Round) -> List<(Text, Shift)> {
  dates = round.terms.dates
  access.unverified_shifts_at(db, viewer, round.restaurant_id).filter(((_, shift)) => {
    dates.has(shift.report.date) or (shift.last_verified is some(was) and dates.has(was.date))
  })
}

// Gives the standings as they'll be once the round is closed.
fn standings_in(db: State, viewer: Viewer, id: Str, round: state.Round) -> List<Standing> {
  Scoreboard.load(db, viewer, round.restaurant_id, some(:round(id))).standings_of_those_who_worked()
}

fn placings_of(standings: [Standing]) -> List<Placing> {
  standings
    .filter(it => it.record.matches() > 0)
    .map(it => Placing { crew_id: it.crew.id, place: it.place, record: it.record })
    .sorted_by(it => it.crew_id[..])
}
