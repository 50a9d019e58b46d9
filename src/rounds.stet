// The rounds in which a restaurant's contest is played.
import calls { Edit, Seen }
import fields
import server/backend { Tx, User }
import ./access { Viewer }
import ./periods { Period }
import ./state { State }

pub type Terms = state.Terms

// A round as every screen shows it.
pub data Round { key id: Text, terms: Terms }

pub Round is fields.Fields

fn shown(id: Str, saved: state.Round) -> Round { Round { id, terms: saved.terms } }

pub fn chosen(db: State, viewer: Viewer, period: Period) -> Round? {
  some(:round(id)) = period else return none
  shown(id, access.round(db, viewer, id))
}

// Gives the latest first.
export query list(user: User, db: State, restaurant_id: Text) -> List<Round> {
  access.rounds(db, access.viewer_for(db, user), restaurant_id)
    .map(((id, saved)) => shown(id, saved))
    .sorted_by(round => -round.terms.dates.first.day_number())
}

export mutation add(edit db: State, edit tx: Tx, restaurant_id: Text, terms: Terms) -> Text {
  access.check_manages(db, access.writer_for(db, tx), restaurant_id)
  id = tx.new_id()
  round = state.Round { restaurant_id, terms }
  check_fits_in(db, tx, id, round)
  db.rounds.insert(id, round)
  id
}

export mutation update(edit db: State, edit tx: Tx, id: Text, change: Edit<Terms>) -> Terms {
  saved = access.round_to_manage(db, access.writer_for(db, tx), id)
  round = state.Round { ..saved, terms: change.over(saved.terms) }
  check_fits_in(db, tx, id, round)
  db.rounds.put(id, round)
  round.terms
}

export mutation remove(edit db: State, edit tx: Tx, seen: Seen<Round>) {
  id = seen.value.id
  saved = access.round_to_manage(db, access.writer_for(db, tx), id)
  seen.check_unchanged(shown(id, saved))
  db.rounds.remove(id)
}

fn check_fits_in(db: State, tx: Tx, id: Str, round: state.Round) {
  if db.rounds.has_conflict(id, round) {
    fail calls.invalid("Another round here has that name.", field: "name")
  }

  for (other_id, other) in access.rounds(db, access.writer_for(db, tx), round.restaurant_id) {
    if other_id != id and other.terms.dates.overlaps(round.terms.dates) {
      fail calls.invalid("Some of those dates are already in “{other.terms.name}”.")
    }
  }
}
