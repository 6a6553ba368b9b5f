// The server's routes.
import server/backend
import server/http
import server/verbs { Verbs }
import ./account
import ./account_mail
import ./batches
import ./catalog
import ./crosswalk_download
import ./crosswalks
import ./download
import ./history
import ./lists
import ./mappings
import ./people
import ./queue
import ./reset
import ./reviews
import ./sample
import ./stakes
import ./state { database }
import ./worksheet

// To keep one user from filling the server, add `calls_per_tenant` (`stet doc OVERLOAD`).
pub fn config() -> http.Config {
  http.Config {
    logged_params: ["id"],  // The log shows each mutation's id, so it mustn't be a secret.
  }
}

// The longest list takes 9.6 MB, at four bytes a character, and an edit sends two versions of it.
// A paste of pairs is as long as two lists. A batch has the words of each dispute in it.
const long_bodies = http.Options { max_body: 32 << 20 }

// A file's add_routes serves its queries and mutations.
pub fn add(edit router: backend.Router) {
  account.add_routes(edit router)
  router.with(long_bodies, group => batches.add_routes(edit group))
  catalog.add_routes(edit router)
  router.with(long_bodies, group => crosswalks.add_routes(edit group))
  history.add_routes(edit router)
  router.with(long_bodies, group => lists.add_routes(edit group))
  mappings.add_routes(edit router)
  people.add_routes(edit router)
  queue.add_routes(edit router)
  reset.add_routes(edit router)
  reviews.add_routes(edit router)
  sample.add_routes(edit router)
  stakes.add_routes(edit router)
  worksheet.add_routes(edit router)
  router.read("GET /worksheet.csv", download.send)
  router.read("GET /crosswalks.csv", crosswalk_download.send)
  backend.add_sign_out(edit router, database)
  router.background(() => account_mail.send_codes(database))
  router.background(() => account_mail.send_links(database))
}

// Says who sent each request.
pub fn identify(request: backend.Credentials) -> backend.Identity {
  backend.identify(request, database.members())
}
