// The server's routes.
import server/backend
import server/http
import ./account
import ./account_mail
import ./bookings
import ./checks
import ./corrections
import ./floor
import ./history
import ./jobs
import ./machines
import ./people
import ./recalls
import ./reports
import ./reset
import ./sign_offs
import ./sorting
import ./state { database }
import ./story
import ./trays

// To keep one user from filling the server, add `calls_per_tenant` (`stet doc OVERLOAD`).
pub fn config() -> http.Config {
  http.Config {
    logged_params: ["id"],  // The log shows each mutation's id, so it mustn't be a secret.
  }
}

// A file's add_routes serves its queries and mutations.
pub fn add(edit router: backend.Router) {
  account.add_routes(edit router)
  bookings.add_routes(edit router)
  checks.add_routes(edit router)
  corrections.add_routes(edit router)
  floor.add_routes(edit router)
  history.add_routes(edit router)
  jobs.add_routes(edit router)
  machines.add_routes(edit router)
  people.add_routes(edit router)
  recalls.add_routes(edit router)
  reports.add_routes(edit router)
  reset.add_routes(edit router)
  sign_offs.add_routes(edit router)
  sorting.add_routes(edit router)
  story.add_routes(edit router)
  trays.add_routes(edit router)
  backend.add_sign_out(edit router, database)
  router.background(() => account_mail.send_links(database))
}

// Says who sent each request.
pub fn identify(request: backend.Credentials) -> backend.Identity {
  backend.identify(request, database.members())
}
