// The server's routes.
import server/backend
import server/http
import ./account
import ./account_mail
import ./follows
import ./guide
import ./history
import ./news_mail
import ./news_mail_rounds
import ./people
import ./profile
import ./reports
import ./reset
import ./state { database }
import ./stores
import ./suggestions
import ./takedowns

pub fn config() -> http.Config {
  http.Config {
    logged_params: ["id"],  // The log shows each mutation's id, so it mustn't be a secret.
  }
}

// A file's add_routes serves its queries and mutations.
pub fn add(edit router: backend.Router) {
  account.add_routes(edit router)
  follows.add_routes(edit router)
  guide.add_routes(edit router)
  history.add_routes(edit router)
  people.add_routes(edit router)
  profile.add_routes(edit router)
  reports.add_routes(edit router)
  reset.add_routes(edit router)
  stores.add_routes(edit router)
  suggestions.add_routes(edit router)
  takedowns.add_routes(edit router)
  backend.add_sign_out(edit router, database)
  router.background(() => account_mail.send_codes(database))
  router.background(() => account_mail.send_links(database))
  news_mail_rounds.add_jobs(edit router)
  news_mail.add_jobs(edit router)
}

// Says who sent each request.
pub fn identify(request: backend.Credentials) -> backend.Identity {
  backend.identify(request, database.members())
}
