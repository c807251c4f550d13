// The server's routes.
import server/backend
import server/http
import server/verbs { Verbs }
import ./account
import ./account_mail
import ./areas
import ./cleanings
import ./corrections
import ./inspections
import ./methods
import ./overview
import ./patches
import ./people
import ./photos
import ./queue
import ./ratings
import ./recalls
import ./reports
import ./reset
import ./review
import ./running
import ./sign_offs
import ./state { database }
import ./treatments
import ./trials

pub fn config() -> http.Config {
  http.Config {
    logged_params: ["id"],  // No id in the lab is a secret, so the log may show them.
  }
}

// A file's add_routes serves its queries and mutations.
pub fn add(edit router: backend.Router) {
  account.add_routes(edit router)
  areas.add_routes(edit router)
  cleanings.add_routes(edit router)
  corrections.add_routes(edit router)
  inspections.add_routes(edit router)
  methods.add_routes(edit router)
  overview.add_routes(edit router)
  patches.add_routes(edit router)
  people.add_routes(edit router)
  photos.add_routes(edit router)
  queue.add_routes(edit router)
  ratings.add_routes(edit router)
  recalls.add_routes(edit router)
  reports.add_routes(edit router)
  reset.add_routes(edit router)
  review.add_routes(edit router)
  running.add_routes(edit router)
  sign_offs.add_routes(edit router)
  treatments.add_routes(edit router)
  trials.add_routes(edit router)
  router.stream("GET /photos/:area_id/:number/:id", photos.send)
  backend.add_sign_out(edit router, database)
  router.background(() => account_mail.send_links(database))
}

// Says who sent each request.
pub fn identify(request: backend.Credentials) -> backend.Identity {
  backend.identify(request, database.members())
}
