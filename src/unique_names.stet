// Keeps two restaurants, or two of a restaurant's crews or rounds, from having one name.
import calls
import ./names
import ./state { State }

// What's being named. A crew or a round only competes with those at its restaurant.
pub type Kind = restaurant | crew(restaurant_id: Text) | round(restaurant_id: Text)

pub fn check_is_free(db: State, kind: Kind, id: Str, name: Str) {
  // In older data a saved name may clash with another, and it can stay.
  if saved_name(db, kind, id) == name { return }
  if ids_with(db, kind, names.key(name)).any(other_id => other_id != id) {
    fail calls.invalid(refusal(kind), field: "name")
  }
}

fn saved_name(db: State, kind: Kind, id: Str) -> state.Name? {
  match kind {
    :restaurant => db.restaurants.get(id)?.name
    :crew(_) => db.crews.get(id)?.name
    :round(_) => db.rounds.get(id)?.terms.name
  }
}

fn ids_with(db: State, kind: Kind, key: Text) -> List<Text> {
  match kind {
    :restaurant => db.restaurants.all_with_key(it => it.name, key).keys()
    :crew(restaurant_id) => db.crews.all_with_key(it => it.name, (restaurant_id, key)).keys()
    :round(restaurant_id) => db.rounds.all_with_key(it => it.name, (restaurant_id, key)).keys()
  }
}

table refusal(kind: Kind) -> Literal {
  :restaurant => "Another restaurant has that name."
  :crew(_)    => "Another crew here has that name."
  :round(_)   => "Another round here has that name."
}
