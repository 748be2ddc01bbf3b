// The server's routes.
import server/backend
import server/http
import ./account
import ./account_mail
import ./addresses
import ./backlog
import ./deleting
import ./duplicates
import ./flags
import ./follows
import ./misses
import ./news_mail
import ./people
import ./replies
import ./reset
import ./review
import ./search
import ./state { database }
import ./threads
import ./titles
import ./updates
import ./wordings

// To keep one user from filling the server, add `calls_per_tenant` (`stet doc OVERLOAD`).
pub fn config() -> http.Config {
  http.Config {
    logged_params: ["id"],  // The log shows each mutation's id, so it mustn't be a secret.
  }
}

// A file's add_routes serves its queries and mutations.
pub fn add(edit router: backend.Router) {
  account.add_routes(edit router)
  addresses.add_routes(edit router)
  backlog.add_routes(edit router)
  deleting.add_routes(edit router)
  duplicates.add_routes(edit router)
  flags.add_routes(edit router)
  follows.add_routes(edit router)
  misses.add_routes(edit router)
  news_mail.add_routes(edit router)
  people.add_routes(edit router)
  replies.add_routes(edit router)
  reset.add_routes(edit router)
  review.add_routes(edit router)
  search.add_routes(edit router)
  threads.add_routes(edit router)
  titles.add_routes(edit router)
  updates.add_routes(edit router)
  wordings.add_routes(edit router)
  backend.add_sign_out(edit router, database)
  router.background(() => account_mail.send_codes(database))
  router.background(() => account_mail.send_links(database))
  router.background(() => news_mail.run_checks())
  router.background(() => news_mail.send_all())
}

// Says who sent each request.
pub fn identify(request: backend.Credentials) -> backend.Identity {
  backend.identify(request, database.members())
}
