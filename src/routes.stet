// The server's routes, and the jobs that run beside them.
import server/backend
import server/http
import ./account
import ./account_mail
import ./enrolling
import ./home
import ./notices
import ./people
import ./reminders
import ./reports
import ./reset
import ./results
import ./roster
import ./state { database }
import ./trials

pub fn config() -> http.Config {
  http.Config {
    logged_params: ["id"],  // The log shows each mutation's id, so it mustn't be a secret.
  }
}

// A file's add_routes serves its queries and mutations.
pub fn add(edit router: backend.Router) {
  account.add_routes(edit router)
  enrolling.add_routes(edit router)
  home.add_routes(edit router)
  people.add_routes(edit router)
  reports.add_routes(edit router)
  reset.add_routes(edit router)
  results.add_routes(edit router)
  roster.add_routes(edit router)
  trials.add_routes(edit router)
  backend.add_sign_out(edit router, database)
  router.background(() => account_mail.send_codes(database))
  router.background(() => account_mail.send_links(database))
  router.background(() => notices.send_queued())
  router.background(() => reminders.queue_when_due())
  router.background(() => reminders.send_queued())
  router.background(() => reports.close_overdue())
}

// Says who sent each request.
pub fn identify(request: backend.Credentials) -> backend.Identity {
  backend.identify(request, database.members())
}
