// The server's routes.
import server/backend
import server/http
import ./account
import ./account_mail
import ./backing
import ./board
import ./detail
import ./follow_up
import ./marks
import ./new_chair
import ./people
import ./posting
import ./profile
import ./offer_mail
import ./reminders
import ./repairs
import ./requests
import ./reset
import ./setback_mail
import ./state { database }
import ./verdicts

// To keep one user from filling the server, add `calls_per_tenant` (`stet doc OVERLOAD`).
pub fn config() -> http.Config {
  http.Config {
    logged_params: ["id"],  // The log shows each mutation's id, so it mustn't be a secret.
  }
}

// A file's add_routes serves its queries and mutations.
pub fn add(edit router: backend.Router) {
  account.add_routes(edit router)
  backing.add_routes(edit router)
  board.add_routes(edit router)
  detail.add_routes(edit router)
  follow_up.add_routes(edit router)
  marks.add_routes(edit router)
  new_chair.add_routes(edit router)
  people.add_routes(edit router)
  posting.add_routes(edit router)
  profile.add_routes(edit router)
  repairs.add_routes(edit router)
  requests.add_routes(edit router)
  reset.add_routes(edit router)
  verdicts.add_routes(edit router)
  backend.add_sign_out(edit router, database)
  router.background(() => account_mail.send_codes(database))
  router.background(() => account_mail.send_links(database))
  router.background(() => offer_mail.send_all())
  router.background(() => setback_mail.send_all())
  router.background(() => reminders.queue_all())
  router.background(() => reminders.send_all())
}

// Says who sent each request.
pub fn identify(request: backend.Credentials) -> backend.Identity {
  backend.identify(request, database.members())
}
