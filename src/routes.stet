// The server's routes.
import server/backend
import server/http
import ./account
import ./account_mail
import ./auction
import ./bids
import ./candidates
import ./closing
import ./offers
import ./people
import ./recounting
import ./reminder_mail
import ./reminders
import ./reset
import ./results
import ./samples
import ./seats
import ./state { database }
import ./teams

pub fn config() -> http.Config {
  http.Config {
    logged_params: ["id"],  // The log shows each mutation's id, so it mustn't be a secret.
  }
}

// A file's add_routes serves its queries and mutations.
pub fn add(edit router: backend.Router) {
  account.add_routes(edit router)
  auction.add_routes(edit router)
  bids.add_routes(edit router)
  candidates.add_routes(edit router)
  closing.add_routes(edit router)
  offers.add_routes(edit router)
  people.add_routes(edit router)
  reminders.add_routes(edit router)
  reset.add_routes(edit router)
  results.add_routes(edit router)
  samples.add_routes(edit router)
  seats.add_routes(edit router)
  teams.add_routes(edit router)

  // A slow server may need more than the usual 10 seconds for the largest count, and a recount has
  // no deadline's job to fall back on. The page waits for 30.
  router.with(http.Options { cpu: 30s }, group => recounting.add_routes(edit group))

  backend.add_sign_out(edit router, database)
  router.background(() => closing.close_at_deadlines())
  router.background(() => account_mail.send_codes(database))
  router.background(() => account_mail.send_links(database))
  router.background(() => reminder_mail.send_queued())
}

// Says who sent each request.
pub fn identify(request: backend.Credentials) -> backend.Identity {
  backend.identify(request, database.members())
}
