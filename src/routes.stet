// The server's routes.
import server/backend
import server/http
import ./account
import ./account_mail
import ./closing
import ./crews
import ./gaps
import ./history
import ./matches
import ./people
import ./reset
import ./restaurants
import ./reviews
import ./rounds
import ./shift_lists
import ./shifts
import ./standings
import ./state { database }
import ./week

// To keep one user from filling the server, add `calls_per_tenant` (`stet doc OVERLOAD`).
pub fn config() -> http.Config {
  http.Config {
    max_body: 65_536,       // A note is under 4 KB, and a closing fits until some 600 crews play.
    logged_params: ["id"],  // The log shows each mutation's id, so it mustn't be a secret.
  }
}

// A file's add_routes serves its queries and mutations.
pub fn add(edit router: backend.Router) {
  account.add_routes(edit router)
  closing.add_routes(edit router)
  crews.add_routes(edit router)
  gaps.add_routes(edit router)
  history.add_routes(edit router)
  matches.add_routes(edit router)
  people.add_routes(edit router)
  reset.add_routes(edit router)
  restaurants.add_routes(edit router)
  reviews.add_routes(edit router)
  rounds.add_routes(edit router)
  shift_lists.add_routes(edit router)
  shifts.add_routes(edit router)
  standings.add_routes(edit router)
  week.add_routes(edit router)
  backend.add_sign_out(edit router, database)
  router.background(() => account_mail.send_links(database))
}

// Says who sent each request.
pub fn identify(request: backend.Credentials) -> backend.Identity {
  backend.identify(request, database.members())
}
