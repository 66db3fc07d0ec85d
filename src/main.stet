// A speaking club's service, which turns judges' ballots into placings and a season table. NOTES.md
// lists the rules that must always hold. Any number of copies can share the database.

import cores
import keys
import settings
import system
import server/config
import server/db { Db }
import server/http
import ./access { Role }
import ./ballot_box
import ./contest_views
import ./contests
import ./database
import ./lineup_changes
import ./members
import ./placing
import ./results
import ./seasons
import ./timing

// Only a close counts the ballots. A count that could be had sooner, or twice, would show what
// difference one judge's ballot made.
claim never uses placing.decide except [results.close]

// A close has no other way to the count than the one that its own claims are about.
claim never uses placing.decide except [ballot_box.count_and_destroy]

fn add_routes(edit router: http.Router<access.Caller>) {
  members.add_routes(edit router)
  seasons.add_routes(edit router)
  contest_views.add_routes(edit router)
  contests.add_routes(edit router)
  lineup_changes.add_routes(edit router)
  timing.add_routes(edit router)
  ballot_box.add_routes(edit router)
  results.add_routes(edit router)
  router.health("/healthz", () => true)
}

// HOSTS lists the names that the server answers to, and DATABASE_URL names the database.
fn main() {
  system.private_file_modes()  // so that this machine's other users can't read what it saves
  host = settings.host("HOST") else "127.0.0.1"
  port = settings.port("PORT") else 8080
  admin_token = Keys.get("ADMIN_TOKEN") else fail config.invalid("ADMIN_TOKEN", "it isn't set")
  if not keys.has_min_size(admin_token, 16) {
    fail config.invalid("ADMIN_TOKEN", "it's under 16 bytes, so it could be guessed")
  }

  http_config = http.Config { max_body: 65_536, staff_role: Int(Role.secretary) }

  // Check the settings first, since a migration can't be undone.
  http_config.validate(host)

  // Transactions behave as if they ran one at a time, across all copies of the server. So what a
  // handler has checked is still true when it commits.
  var opened = db.open_from_settings(db.all_serializable())
  opened.migrate<database.Migrations>()

  // Up to four cores serve requests. They share what's created above, and the database's
  // connections. Each has its own copy of anything that's created inside this call.
  cores.each(config.core_count(port), _ => {
    with Db = opened {
      http.serve(
        host,
        port,
        http_config,
        request => access.sign_in(request, admin_token),
        http.json_errors,
        add_routes,
      )
    }
  })
}
