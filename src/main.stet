// Sends an embassy's incoming cables to the right readers and nobody else. Any number of copies can
// share the database. NOTES.md lists the rules that must always hold.

import cores
import settings
import system
import server/config
import server/db { Db }
import server/http
import server/members
import server/members_sql
import server/session { Sessions }
import server/session_sql
import ./access
import ./accounts
import ./batches
import ./database
import ./distribution
import ./officers
import ./queues
import ./receipts
import ./rules
import ./sections

fn add_routes(edit router: http.Router<Text>) {
  accounts.add_routes(edit router)
  batches.add_routes(edit router)
  officers.add_routes(edit router)
  queues.add_routes(edit router)
  receipts.add_routes(edit router)
  rules.add_routes(edit router)
  sections.add_routes(edit router)
  router.background(distribution.run)
  router.health("/healthz", () => true)
}

// HOSTS lists the names that the server answers to, and DATABASE_URL names the database.
pub fn main() {
  system.private_file_modes()  // so that this machine's other users can't read what it saves
  host = settings.host("HOST") else "127.0.0.1"
  port = settings.port("PORT") else 8080
  http_config = http.Config { max_body: 65_536, staff_role: access.admin_role }

  // Check the settings first, since a migration can't be undone.
  http_config.validate(host)

  // Whatever writes rules or deliveries takes one lock first (`access.take_turn`). If transactions
  // were serializable instead, a long save would lose to every cable that arrived during it.
  var opened = db.open_from_settings(db.all_read_committed())
  opened.migrate<database.Migrations>()

  with Db = opened {
    members.add_admin_from_env("ADMIN_NAME", "ADMIN_PASSWORD", database.accounts, access.admin_role)
  }

  cores.each(config.core_count(port), _ => {
    with Db = opened, Sessions = session_sql.in_db() {
      http.serve(
        host,
        port,
        http_config,
        request => members_sql.identify_caller(request, database.accounts),
        http.json_errors,
        add_routes,
      )
    }
  })
}
