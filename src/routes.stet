// The server's routes.
import server/backend
import server/http
import ./account
import ./account_mail
import ./agenda
import ./ballots
import ./club
import ./deadlines
import ./history
import ./notices
import ./people
import ./questions
import ./reminders
import ./reset
import ./state { database }

// To keep one user from filling the server, add `calls_per_tenant` (`stet doc OVERLOAD`).
pub fn config() -> http.Config {
  http.Config {
    // An audit line has its caller's id, so the log would list the voters. A secretary's mutations
    // log who made them instead.
    audit_before_write: false,

    // A development build would otherwise log each call's route, and so tell of every move.
    log_requests: false,
  }
}

// A file's add_routes serves its queries and mutations.
pub fn add(edit router: backend.Router) {
  account.add_routes(edit router)
  agenda.add_routes(edit router)
  ballots.add_routes(edit router)
  club.add_routes(edit router)
  history.add_routes(edit router)
  people.add_routes(edit router)
  questions.add_routes(edit router)
  reset.add_routes(edit router)
  backend.add_sign_out(edit router, database)
  router.background(() => account_mail.send_links(database))
  router.background(() => notices.send_all())
  router.background(() => deadlines.close_all())
  router.background(() => reminders.queue_all())
  router.background(() => reminders.send_all())
}

// Says who sent each request.
pub fn identify(request: backend.Credentials) -> backend.Identity {
  backend.identify(request, database.members())
}
