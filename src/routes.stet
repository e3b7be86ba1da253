// The server's routes.
import server/backend
import server/http
import ./account
import ./account_mail
import ./projects
import ./donors
import ./gifts
import ./imports
import ./labels
import ./ledger_sheet
import ./merges
import ./notices
import ./overview
import ./people
import ./releases
import ./reports
import ./reset
import ./rulings
import ./state { database }

pub fn config() -> http.Config {
  http.Config {
    logged_params: ["id"],  // The log shows each mutation's id, so it mustn't be a secret.
  }
}

// A file's add_routes serves its queries and mutations.
pub fn add(edit router: backend.Router) {
  account.add_routes(edit router)
  donors.add_routes(edit router)
  gifts.add_routes(edit router)
  imports.add_routes(edit router)
  labels.add_routes(edit router)
  merges.add_routes(edit router)
  overview.add_routes(edit router)
  people.add_routes(edit router)
  projects.add_routes(edit router)
  releases.add_routes(edit router)
  reports.add_routes(edit router)
  reset.add_routes(edit router)
  rulings.add_routes(edit router)
  imports.add_headings_route(edit router)
  ledger_sheet.add_route(edit router)
  backend.add_sign_out(edit router, database)
  router.background(() => account_mail.send_codes(database))
  router.background(() => account_mail.send_links(database))
  router.background(() => notices.send_all())
}

// Says who sent each request.
pub fn identify(request: backend.Credentials) -> backend.Identity {
  backend.identify(request, database.members())
}
