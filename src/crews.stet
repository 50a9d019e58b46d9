// The crews that compete at a restaurant.
import calls { Edit, Seen }
import fields
import unicode
import server/backend { Tx, User }
import ./access { Viewer }
import ./state { State }
import ./unique_names

pub type Color = state.Color

pub data CrewDetails { name: state.Name, color: Color }

// A crew as every screen names it.
pub data Crew { key id: Text, name: state.Name, color: Color }

pub Crew is fields.Fields

fn shown(id: Str, saved: state.Crew) -> Crew { Crew { id, name: saved.name, color: saved.color } }

pub fn one(db: State, viewer: Viewer, id: Str) -> Crew { shown(id, access.crew(db, viewer, id)) }

pub spec fn saved_at(db: State, restaurant_id: Str) -> [Crew] {
  db.crews.entries()
    .filter(((_, saved)) => saved.restaurant_id == restaurant_id)
    .map(((id, saved)) => Crew { id, name: saved.name, color: saved.color })
}

pub proof fn is_listed_once(db: State, restaurant_id: Str, id: Str) {
  require db.crews.row(id)?.restaurant_id == restaurant_id
  claim saved_at(db, restaurant_id).count(crew => crew.id == id) == 1

  prove db.crews.entries().count(row => row.0 == id) == 1
  prove db.crews.entries().count(row => row.0 == id and row.1.restaurant_id == restaurant_id) == 1
}

pub proof fn are_listed_by_id(db: State, restaurant_id: Str) {
  spec listed = saved_at(db, restaurant_id)
  claim listed.strictly_sorted((x, y) => x.id < y.id)
  claim every crew in listed { db.crews.row(crew.id)?.restaurant_id == restaurant_id }
  claim every id: Text {
    if db.crews.row(id) is some(saved) and saved.restaurant_id == restaurant_id {
      listed.has(Crew { id, name: saved.name, color: saved.color })
    }
  }

  prove db.crews.entries().strictly_sorted((x, y) => x.0 < y.0)
  prove db.crews.entries()
    .filter(((_, saved)) => saved.restaurant_id == restaurant_id)
    .strictly_sorted((x, y) => x.0 < y.0)
  prove every id: Text {
    if db.crews.row(id) is some(saved) { db.crews.entries().has((id, saved)) }
  }
}

pub fn all_at(db: State, viewer: Viewer, restaurant_id: Str) -> List<Crew> {
  claim succeeds == access.may_visit(db, viewer, restaurant_id)
  claim if succeeds { is_permutation(result, saved_at(db, restaurant_id)) }

  access.crews(db, viewer, restaurant_id)
    .map(((id, saved)) => shown(id, saved))
    .sorted_by(crew => unicode.name_key(crew.name))
}

export query list(user: User, db: State, restaurant_id: Text) -> List<Crew> {
  all_at(db, access.viewer_for(db, user), restaurant_id)
}

export mutation add(
  edit db: State,
  edit tx: Tx,
  restaurant_id: Text,
  details: CrewDetails,
) -> Text {
  access.check_manages(db, access.writer_for(db, tx), restaurant_id)
  id = tx.new_id()
  crew = state.Crew { restaurant_id, name: details.name, color: details.color }
  unique_names.check_is_free(db, :crew(crew.restaurant_id), id, crew.name)
  db.crews.insert(id, crew)
  id
}

export mutation update(
  edit db: State,
  edit tx: Tx,
  id: Text,
  change: Edit<CrewDetails>,
) -> CrewDetails {
  saved = access.crew_to_manage(db, access.writer_for(db, tx), id)
  details = change.over(CrewDetails { name: saved.name, color: saved.color })
  crew = state.Crew { ..saved, name: details.name, color: details.color }
  unique_names.check_is_free(db, :crew(crew.restaurant_id), id, crew.name)
  db.crews.put(id, crew)
  details
}

export mutation remove(edit db: State, edit tx: Tx, seen: Seen<Crew>) {
  id = seen.value.id
  viewer = access.writer_for(db, tx)
  saved = access.crew_to_manage(db, viewer, id)
  seen.check_unchanged(shown(id, saved))
  if access.has_any_shift(db, viewer, id) {
    fail calls.invalid("This crew has worked shifts, so it stays in the contest.")
  }

  if db.postings.count_by(it => it.crew, id) > 0 {
    fail calls.invalid("Move this crew's people to another crew first.")
  }

  db.crews.remove(id)
}
