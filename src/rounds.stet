// The rounds in which a restaurant's contest is played.
import calls { Edit, Seen }
import fields
import time
import unicode
import server/backend { Tx, User }
import ./access { Viewer }
import ./account
import ./crews { Crew }
import ./periods { Period }
import ./state { State }
import ./true_results
import ./unique_names

pub type Terms = state.Terms

pub data Final { closed_by: Text, closed_at: Moment, winners: List<Crew> }

// A round as every screen shows it. `final` is none until it's closed.
pub data Round { key id: Text, terms: Terms, final: Final? = none }

pub Round is fields.Fields

pub fn shown(db: State, viewer: Viewer, id: Str, saved: state.Round) -> Round {
  closing = saved.closing else return Round { id, terms: saved.terms }
  winners = closing.winner_ids.map(crew_id => {
    crews.one(db, viewer, crew_id) catch _ { panic("a crew that has shifts stays") }
  })

  final = Final {
    closed_by: account.name_of(db, closing.closed_by),
    closed_at: closing.closed_at,
    winners: winners.sorted_by(crew => unicode.name_key(crew.name)),
  }

  Round { id, terms: saved.terms, final }
}

pub fn chosen(db: State, viewer: Viewer, period: Period) -> Round? {
  claim succeeds
    == (if period is some(:round(id)) {
      db.rounds.row(id) is some(it) and access.belongs_at(viewer, it.restaurant_id)
    })

  claim if succeeds {
    (result?.final is not none) == true_results.is_final(db, period)
  }

  some(:round(id)) = period else return none
  shown(db, viewer, id, access.round(db, viewer, id))
}

pub fn id_on(db: State, viewer: Viewer, restaurant_id: Str, date: time.Date) -> Text? {
  for (id, round) in access.rounds(db, viewer, restaurant_id) {
    if round.terms.dates.has(date) { return id }
  }

  none
}

// Gives the latest first.
export query list(user: User, db: State, restaurant_id: Text) -> List<Round> {
  viewer = access.viewer_for(db, user)
  access.rounds(db, viewer, restaurant_id)
    .map(((id, saved)) => shown(db, viewer, id, saved))
    .sorted_by(round => -round.terms.dates.first.day_number())
}

export mutation add(edit db: State, edit tx: Tx, restaurant_id: Text, terms: Terms) -> Text {
  access.check_manages(db, access.writer_for(db, tx), restaurant_id)
  id = tx.new_id()
  round = state.Round { restaurant_id, terms }
  check_fits_in(db, tx, id, round)
  db.rounds.insert(id, round)
  id
}

export mutation update(edit db: State, edit tx: Tx, id: Text, change: Edit<Terms>) -> Terms {
  saved = access.round_to_change(db, access.writer_for(db, tx), id)
  round = state.Round { ..saved, terms: change.over(saved.terms) }
  check_fits_in(db, tx, id, round)
  db.rounds.put(id, round)
  round.terms
}

export mutation remove(edit db: State, edit tx: Tx, seen: Seen<Round>) {
  id = seen.value.id
  saved = access.round_to_change(db, access.writer_for(db, tx), id)
  seen.check_unchanged(Round { id, terms: saved.terms })
  db.rounds.remove(id)
}

fn check_fits_in(db: State, tx: Tx, id: Str, round: state.Round) {
  // The proof of `State.rules` needs this.
  claim if succeeds {
    not db.has_round_across(id, round.restaurant_id, round.terms.dates)
  }

  unique_names.check_is_free(db, :round(round.restaurant_id), id, round.terms.name)
  for (other_id, other) in access.rounds(db, access.writer_for(db, tx), round.restaurant_id) {
    if other_id != id and other.terms.dates.overlaps(round.terms.dates) {
      fail calls.invalid("Some of those dates are already in “{other.terms.name}”.")
    }
  }
}
