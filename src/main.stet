// Missing Journal Issues: predicts the issues that each subscription should bring, checks in what
// arrives, and claims the rest in time. Any number of copies can share the database. NOTES.md lists
// the rules that must always hold, and README.md says what enforces each.

import cores
import keys
import settings
import system
import server/config
import server/db { Db }
import server/http
import ./access
import ./accounts
import ./answers
import ./background
import ./check_in
import ./claiming
import ./database
import ./holdings
import ./refunding
import ./reports
import ./subscriptions
import ./titles

// Only these write to the database. Those that change a title's records claim to end by refreshing
// it.
claim never uses Db.write except [
  accounts.add_agency,
  accounts.add_account,
  accounts.replace_token,
  accounts.revoke_token,
  titles.add_title,
  answers.promise_replacement,
  answers.give_credit,
  answers.credit_refund,
  claiming.send_claim,
  claiming.take_back_credit,
  background.review_title,
  holdings.redraft,
  refunding.ask_for_refund,
  refunding.take_back_credit,
  titles.correct_title,
  titles.enter_pattern,
  subscriptions.subscribe,
  subscriptions.correct_subscription,
  subscriptions.remove_subscription,
  check_in.check_in,
  check_in.take_back,
]

fn add_routes(edit router: http.Router<Text>) {
  accounts.add_routes(edit router)
  titles.add_routes(edit router)
  subscriptions.add_routes(edit router)
  check_in.add_routes(edit router)
  claiming.add_routes(edit router)
  refunding.add_routes(edit router)
  answers.add_routes(edit router)
  reports.add_routes(edit router)
  background.add_jobs(edit router)
  router.health("/healthz", () => true)
}

// HOSTS lists the names that the server answers to, and DATABASE_URL names the database.
fn main() {
  system.private_file_modes()  // so that this machine's other users can't read what it saves
  host = settings.host("HOST") else "127.0.0.1"
  port = settings.port("PORT") else 8080
  admin_token = Keys.get("ADMIN_TOKEN") else fail config.invalid("ADMIN_TOKEN", "it isn't set")
  if not keys.has_min_size(admin_token, 16) {
    fail config.invalid("ADMIN_TOKEN", "it's under 16 bytes, so it could be guessed")
  }

  http_config = http.Config { max_body: 65_536 }

  // Check the settings first, since a migration can't be undone.
  http_config.validate(host)

  // Transactions behave as if they ran one at a time, across all copies of the server. So what a
  // handler has checked is still true when it commits.
  var opened = db.open_from_settings(db.all_serializable())
  opened.migrate<database.Migrations>()

  // Up to four cores serve requests. They share what's created above, and the database's
  // connections.
  cores.each(config.core_count(port), _ => {
    with Db = opened {
      http.serve(
        host,
        port,
        http_config,
        request => access.sign_in(request, admin_token),
        http.json_errors,
        add_routes,
      )
    }
  })
}
