// Who may see and do what. Queries and mutations get their rows from these functions, and don't
// test the caller themselves.
import calls
import server/backend { Tx, User }
import ./roles { Role }
import ./state { Restaurant, State }

pub fn restaurants(db: State, user: User) -> List<(Text, Restaurant)> {
  if user.role >= Role.admin.rank() { db.restaurants.all().to_list() } else { [] }
}

pub fn check_is_admin(tx: Tx) {
  if tx.role < Role.admin.rank() { fail calls.forbidden("Only an admin can do that.") }
}
