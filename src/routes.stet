// The server's routes.
import server/backend
import server/http
import ./account
import ./account_mail
import ./alerts
import ./catalog
import ./counts
import ./facts
import ./history
import ./people
import ./publishing
import ./reading
import ./rehearsal
import ./reset
import ./sample
import ./scenes
import ./serial
import ./shelf
import ./state { database }
import ./waiting

// To keep one user from filling the server, add `calls_per_tenant` (`stet doc OVERLOAD`).
pub fn config() -> http.Config {
  http.Config {
    logged_params: ["id"],  // The log shows each mutation's id, so it mustn't be a secret.
  }
}

// A file's add_routes serves its queries and mutations.
pub fn add(edit router: backend.Router) {
  account.add_routes(edit router)
  alerts.add_routes(edit router)
  catalog.add_routes(edit router)
  counts.add_routes(edit router)
  facts.add_routes(edit router)
  history.add_routes(edit router)
  people.add_routes(edit router)
  publishing.add_routes(edit router)
  reading.add_routes(edit router)
  rehearsal.add_routes(edit router)
  reset.add_routes(edit router)
  sample.add_routes(edit router)
  scenes.add_routes(edit router)
  serial.add_routes(edit router)
  shelf.add_routes(edit router)
  waiting.add_routes(edit router)
  backend.add_sign_out(edit router, database)
  router.background(() => account_mail.send_codes(database))
  router.background(() => account_mail.send_links(database))
  router.background(() => alerts.queue_mails())
  router.background(() => alerts.send_mails())
  router.background(() => alerts.send_earlier_mails())
}

// Says who sent each request.
pub fn identify(request: backend.Credentials) -> backend.Identity {
  backend.identify(request, database.members())
}
