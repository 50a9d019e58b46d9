// What the server saves, and the rules that it follows. Rows are held in memory, and each change is
// synced to a log on disk before the reply is sent.
import unicode
import server/members
import server/saved_state
import server/store
import ./roles { Role }

// A form shows the message that follows each `where`.
pub type UserName = Text
  where not it.is_blank() and it.char_count() <= 100, "Enter a name of up to 100 characters."

pub type Name = Text
  where not it.is_blank() and it.char_count() <= 40, "Enter a name of up to 40 characters."

// The time zone says which dates have begun there.
pub data Restaurant { name: Name, time_zone: Text }

pub data RestaurantIndexes { name: store.Index<Text> }

pub RestaurantIndexes is store.Indexes<Text, Restaurant> {
  fn add_keys(edit self, _id: Text, restaurant: Restaurant) {
    @name.add_unique(unicode.name_key(restaurant.name))
  }
}

pub type Color = tomato | mustard | pickle | mint | blueberry | grape | raspberry | cola

pub data Crew { restaurant_id: Text, name: Name, color: Color }

pub data CrewIndexes { restaurant: store.Index<Text>, name: store.Index<(Text, Text)> }

pub CrewIndexes is store.Indexes<Text, Crew> {
  fn add_keys(edit self, _id: Text, crew: Crew) {
    @restaurant.add(crew.restaurant_id)
    @name.add_unique((crew.restaurant_id, unicode.name_key(crew.name)))
  }
}

pub type State {
  // By user id. Show these to others, and not email addresses.
  pub names: store.Table<Text, UserName> = store.Table(),
  pub restaurants: store.Table<Text, Restaurant, store.InMemory, RestaurantIndexes> = store.Table(),
  pub crews: store.Table<Text, Crew, store.InMemory, CrewIndexes> = store.Table(),
}

pub State is store.Tables

pub const database = saved_state.Database<State>.new()

// Users sign in with an email address that they've shown is theirs. Their session is in a cookie.
pub const store_options: saved_state.Options = saved_state.Options {
  members: members.Options {
    token_transport: :cookie,
    names: :confirmed_emails,
    // So that an admin who leaves can be removed by another. Any admin can then demote or disable
    // the rest, so say that in your README.
    top_role: Role.admin.rank(),
  },
}

pub State is saved_state.Stored {
  keeps_members = true
  keeps_jobs = true
  staff_role = Role.staff.rank()  // The lowest rank for an export that takes `Staff`.

  // This runs after every change, whichever mutation made it. If a rule is broken, nothing is
  // saved. Each `proved require` has `stet prove` show that no mutation can break its rule.
  fn rules(before: State, after: State, edit tx: saved_state.Tx) {
    // A new table won't compile until it's listed here.
    State { names, restaurants, crews: _ } = after

    only_own_name = names.all_changes(before.names, (member_id, _, _) => member_id == tx.user_id)
    tx.guard_rule(
      "only staff can set someone else's name",
      only_own_name or tx.role >= Role.staff.rank(),
    )

    by_admin = restaurants.all_changes(before.restaurants, (_, _, restaurant) => {
      restaurant is not none and tx.role >= Role.admin.rank()
    })

    kept_restaurants = tx.keeps_rule("only an admin sets up a restaurant, and it stays", by_admin)
    proved require kept_restaurants
  }
}
