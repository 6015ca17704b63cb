// The server's routes.
import server/backend
import server/http
import ./account
import ./account_mail
import ./appeals
import ./bookings
import ./cover
import ./desk
import ./diary
import ./directory
import ./entries
import ./expiry
import ./moves
import ./notices
import ./organizers
import ./people
import ./requests
import ./reset
import ./rest
import ./sample
import ./shortfalls
import ./skills
import ./state { database }
import ./terms

// To keep one user from filling the server, add `calls_per_tenant` (`stet doc OVERLOAD`).
pub fn config() -> http.Config {
  http.Config {
    logged_params: ["id"],  // The log shows each mutation's id, so it mustn't be a secret.
  }
}

// A file's add_routes serves its queries and mutations.
pub fn add(edit router: backend.Router) {
  account.add_routes(edit router)
  appeals.add_routes(edit router)
  bookings.add_routes(edit router)
  cover.add_routes(edit router)
  desk.add_routes(edit router)
  diary.add_routes(edit router)
  directory.add_routes(edit router)
  entries.add_routes(edit router)
  moves.add_routes(edit router)
  organizers.add_routes(edit router)
  people.add_routes(edit router)
  requests.add_routes(edit router)
  reset.add_routes(edit router)
  rest.add_routes(edit router)
  sample.add_routes(edit router)
  shortfalls.add_routes(edit router)
  skills.add_routes(edit router)
  terms.add_routes(edit router)
  backend.add_sign_out(edit router, database)
  router.background(() => expiry.run())
  router.background(() => notices.run())
  router.background(() => account_mail.send_codes(database))
  router.background(() => account_mail.send_links(database))
}

// Says who sent each request.
pub fn identify(request: backend.Credentials) -> backend.Identity {
  backend.identify(request, database.members())
}
