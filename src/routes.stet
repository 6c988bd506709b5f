// The server's routes.
import server/backend
import server/http
import ./account
import ./account_mail
import ./boxes
import ./cargo
import ./cargo_file
import ./corrections
import ./deliveries
import ./drafts
import ./due_days
import ./follow_ups
import ./loading
import ./moves
import ./my_boxes
import ./notices
import ./outbox
import ./overdue
import ./people
import ./releasing
import ./reset
import ./sample
import ./state { database }

pub fn config() -> http.Config {
  http.Config {
    logged_params: ["id"],  // The log shows each mutation's id, so it mustn't be a secret.
  }
}

// A file's add_routes serves its queries and mutations.
pub fn add(edit router: backend.Router) {
  account.add_routes(edit router)
  boxes.add_routes(edit router)
  cargo.add_routes(edit router)
  cargo_file.add_routes(edit router)
  corrections.add_routes(edit router)
  deliveries.add_routes(edit router)
  drafts.add_routes(edit router)
  due_days.add_routes(edit router)
  follow_ups.add_routes(edit router)
  loading.add_routes(edit router)
  moves.add_routes(edit router)
  my_boxes.add_routes(edit router)
  notices.add_routes(edit router)
  overdue.add_routes(edit router)
  people.add_routes(edit router)
  releasing.add_routes(edit router)
  reset.add_routes(edit router)
  sample.add_routes(edit router)
  backend.add_sign_out(edit router, database)
  router.background(() => account_mail.send_codes(database))
  router.background(() => account_mail.send_links(database))
  router.background(() => outbox.send_queued())
}

// Says who sent each request.
pub fn identify(request: backend.Credentials) -> backend.Identity {
  backend.identify(request, database.members())
}
