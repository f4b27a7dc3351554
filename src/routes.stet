// The server's routes.
import server/backend
import server/http
import ./account
import ./account_mail
import ./answers
import ./board
import ./classes
import ./drafts
import ./enrollment
import ./people
import ./pins
import ./publishing
import ./reset
import ./roster
import ./state { database }
import ./teams

// To keep one user from filling the server, add `calls_per_tenant` (`stet doc OVERLOAD`).
pub fn config() -> http.Config {
  http.Config {
    logged_params: ["id"],  // The log shows each mutation's id, so it mustn't be a secret.
  }
}

// A file's add_routes serves its queries and mutations.
pub fn add(edit router: backend.Router) {
  account.add_routes(edit router)
  answers.add_routes(edit router)
  board.add_routes(edit router)
  classes.add_routes(edit router)
  enrollment.add_routes(edit router)
  people.add_routes(edit router)
  pins.add_routes(edit router)
  publishing.add_routes(edit router)
  reset.add_routes(edit router)
  roster.add_routes(edit router)
  teams.add_routes(edit router)

  // A full class's search takes a few seconds, and longer on a slow machine.
  router.with(http.Options { time_limit: 60s, cpu: 60s }, group => drafts.add_routes(edit group))

  backend.add_sign_out(edit router, database)
  router.background(() => account_mail.send_codes(database))
  router.background(() => account_mail.send_links(database))
}

// Says who sent each request.
pub fn identify(request: backend.Credentials) -> backend.Identity {
  backend.identify(request, database.members())
}
