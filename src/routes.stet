// The server's routes.
import server/backend
import server/http
import ./account
import ./account_mail
import ./declines
import ./desks
import ./floor
import ./groups
import ./history
import ./layouts
import ./logins
import ./moves
import ./notices
import ./offers
import ./people
import ./progress
import ./requests
import ./reset
import ./sign_offs
import ./spreadsheet
import ./state { database }

// To keep one user from filling the server, add `calls_per_tenant` (`stet doc OVERLOAD`).
pub fn config() -> http.Config {
  http.Config {
    logged_params: ["id"],  // The log shows each mutation's id, so it mustn't be a secret.
    max_body: 4_000_000,    // A release sends its group back, at about 500 bytes a person.
  }
}

// A file's add_routes serves its queries and mutations.
pub fn add(edit router: backend.Router) {
  account.add_routes(edit router)
  declines.add_routes(edit router)
  desks.add_routes(edit router)
  floor.add_routes(edit router)
  groups.add_routes(edit router)
  history.add_routes(edit router)
  layouts.add_routes(edit router)
  logins.add_routes(edit router)
  moves.add_routes(edit router)
  offers.add_routes(edit router)
  people.add_routes(edit router)
  progress.add_routes(edit router)
  requests.add_routes(edit router)
  reset.add_routes(edit router)
  sign_offs.add_routes(edit router)
  spreadsheet.add_routes(edit router)
  backend.add_sign_out(edit router, database)
  router.background(() => account_mail.send_links(database))
  router.background(() => notices.send_all())
}

// Says who sent each request.
pub fn identify(request: backend.Credentials) -> backend.Identity {
  backend.identify(request, database.members())
}
