// The server's routes.
import server/backend
import server/http
import server/jobs
import ./account
import ./account_mail
import ./bookings
import ./calendar
import ./cancellations
import ./housekeeping
import ./notice_mail
import ./notices
import ./office
import ./people
import ./reset
import ./roster
import ./state { database }
import ./suggestions
import ./usage

// To keep one user from filling the server, add `calls_per_tenant` (`stet doc OVERLOAD`).
pub fn config() -> http.Config {
  http.Config {
    logged_params: ["id"],  // The log shows each mutation's id, so it mustn't be a secret.
  }
}

// A file's add_routes serves its queries and mutations.
pub fn add(edit router: backend.Router) {
  account.add_routes(edit router)
  bookings.add_routes(edit router)
  calendar.add_routes(edit router)
  cancellations.add_routes(edit router)
  notices.add_routes(edit router)
  office.add_routes(edit router)
  people.add_routes(edit router)
  reset.add_routes(edit router)
  roster.add_routes(edit router)
  suggestions.add_routes(edit router)
  usage.add_routes(edit router)
  backend.add_sign_out(edit router, database)
  router.background(() => account_mail.send_codes(database))
  router.background(() => account_mail.send_links(database))
  router.background(() => notice_mail.send_queued())
  router.background(() => notice_mail.end_pauses())
  router.background(() => jobs.every(database, "housekeeping", 1h, housekeeping.tidy))
}

// Says who sent each request.
pub fn identify(request: backend.Credentials) -> backend.Identity {
  backend.identify(request, database.members())
}
