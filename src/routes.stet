// The server's routes.
import server/backend
import server/http
import server/verbs { Verbs }
import ./account
import ./account_mail
import ./areas
import ./bookings
import ./directory
import ./doorstep
import ./draws
import ./households
import ./interviews
import ./outcomes
import ./people
import ./plan
import ./progress
import ./reports
import ./reset
import ./results
import ./sheet
import ./state { database }
import ./visits

pub fn config() -> http.Config {
  http.Config {
    logged_params: ["id"],  // The log shows each mutation's id, so it mustn't be a secret.
  }
}

// A file's add_routes serves its queries and mutations.
pub fn add(edit router: backend.Router) {
  account.add_routes(edit router)
  areas.add_routes(edit router)
  bookings.add_routes(edit router)
  directory.add_routes(edit router)
  doorstep.add_routes(edit router)
  draws.add_routes(edit router)
  households.add_routes(edit router)
  interviews.add_routes(edit router)
  outcomes.add_routes(edit router)
  people.add_routes(edit router)
  plan.add_routes(edit router)
  progress.add_routes(edit router)
  reports.add_routes(edit router)
  reset.add_routes(edit router)
  results.add_routes(edit router)
  visits.add_routes(edit router)
  router.read("GET /answers.csv", sheet.download)
  backend.add_sign_out(edit router, database)
  router.background(() => account_mail.send_links(database))
}

// Says who sent each request.
pub fn identify(request: backend.Credentials) -> backend.Identity {
  backend.identify(request, database.members())
}
