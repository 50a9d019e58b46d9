// The restaurants, each of which has a contest of its own.
import calls { Edit }
import json { Json }
import text_search
import time
import tzdata
import unicode
import server/backend { Now, Tx, User }
import ./access
import ./crews { Crew }
import ./names
import ./rounds
import ./state { Restaurant, State }
import ./unique_names

pub data Details { name: state.Name, time_zone: Text? }
pub data ListedRestaurant { key id: Text, details: Details }

fn Details.new(saved: Restaurant) -> Details {
  Details { name: saved.name, time_zone: saved.time_zone }
}

// Where the first screen takes someone. An admin chooses among all of the restaurants.
pub type Home = restaurant(Text) | everywhere | nowhere

export query home(user: User, db: State) -> Home {
  viewer = access.viewer_for(db, user)
  if viewer.is_admin() { return :everywhere }
  :restaurant(viewer.home_restaurant_id() else return :nowhere)
}

// Gives the restaurants that the user may see, by name.
export query list(user: User, db: State) -> List<ListedRestaurant> {
  access.restaurants(db, access.viewer_for(db, user))
    .map(((id, saved)) => ListedRestaurant { id, details: Details(saved) })
    .sorted_by(listed => unicode.name_key(listed.details.name))
}

// A restaurant, and what the user does there.
pub data Workplace {
  name: Text,
  first_unfinished_date: time.Date,
  todays_round_id: Text?,
  crew: Crew?,
  is_leader: Bool,
  is_manager: Bool,
  is_admin: Bool,
}

// Callers already know this field by the name of its first use.
pub Workplace is Json { first_unfinished_date as "date_to_offer" }

export query workplace(user: User, now: Now, db: State, id: Text) -> Workplace {
  viewer = access.viewer_for(db, user)
  restaurant = access.restaurant(db, viewer, id)
  Workplace {
    name: restaurant.name,
    first_unfinished_date: restaurant.first_unfinished_date(now),
    todays_round_id: rounds.id_on(db, viewer, id, restaurant.date_at(now)),
    crew: viewer.crew_id().map(crew_id => crews.one(db, viewer, crew_id)),
    is_leader: viewer.led_crew_id() is not none,
    is_manager: viewer.manages(id),
    is_admin: viewer.is_admin(),
  }
}

export query time_zones(_user: User, search: Text) -> List<Text> {
  wanted = names.tidy(search).replace(" ", "_")

  // No zone's name is nearly this long, and the search is read again for each one.
  if wanted.size > 200 { return [] }

  var found = tzdata.names().filter(name => text_search.contains(name, wanted))
  found.truncate(20)
  found
}

export mutation add(edit db: State, edit tx: Tx, details: Details) -> Text {
  access.writer_for(db, tx).check_is_admin()
  id = tx.new_id()
  db.restaurants.insert(id, checked(db, id, details))
  id
}

export mutation update(edit db: State, edit tx: Tx, id: Text, change: Edit<Details>) -> Details {
  access.writer_for(db, tx).check_is_admin()
  saved = db.restaurants.get(id) else fail calls.not_found("There's no such restaurant.")
  changed = checked(db, id, change.over(Details(saved)))
  db.restaurants.put(id, changed)
  Details(changed)
}

fn checked(db: State, id: Str, details: Details) -> Restaurant {
  time_zone = details.time_zone else ""
  if tzdata.load(time_zone) is none {
    fail calls.invalid("Choose a time zone from the list.", field: "time_zone")
  }

  unique_names.check_is_free(db, :restaurant, id, details.name)
  Restaurant { name: details.name, time_zone }
}
