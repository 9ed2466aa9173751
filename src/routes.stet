// The server's routes.
import server/backend
import server/http
import server/jobs
import ./account
import ./account_mail
import ./activity
import ./calendar
import ./challenge_cards
import ./challenges
import ./holdings
import ./holds
import ./ledger
import ./notice_mail
import ./offers
import ./people
import ./productions
import ./reset
import ./stages
import ./state { database }
import ./studio

// To keep one user from filling the server, add `calls_per_tenant` (`stet doc OVERLOAD`).
pub fn config() -> http.Config {
  http.Config {
    logged_params: ["id"],  // The log shows each mutation's id, so it mustn't be a secret.
  }
}

// A file's add_routes serves its queries and mutations.
pub fn add(edit router: backend.Router) {
  account.add_routes(edit router)
  activity.add_routes(edit router)
  calendar.add_routes(edit router)
  challenge_cards.add_routes(edit router)
  challenges.add_routes(edit router)
  holdings.add_routes(edit router)
  holds.add_routes(edit router)
  ledger.add_routes(edit router)
  offers.add_routes(edit router)
  people.add_routes(edit router)
  productions.add_routes(edit router)
  reset.add_routes(edit router)
  stages.add_routes(edit router)
  studio.add_routes(edit router)
  backend.add_sign_out(edit router, database)
  router.background(
    () => jobs.when_due(database, db => db.challenges.times(it => it.due), challenges.settle)
  )
  router.background(() => notice_mail.send_notices())
  router.background(() => notice_mail.send_catch_ups())
  router.background(() => account_mail.send_links(database))
}

// Says who sent each request.
pub fn identify(request: backend.Credentials) -> backend.Identity {
  backend.identify(request, database.members())
}
