// Reconciles what a group's companies bill each other. Any number of copies can share the database.
// database.stet has the tables, access.stet says who may do what, and NOTES.md lists the rules.

import cores
import keys
import settings
import system
import server/config
import server/db { Db, Tx }
import server/http
import ./access { Role }
import ./accounts
import ./answers
import ./closing
import ./companies
import ./database
import ./group
import ./lines
import ./rates
import ./refusals
import ./reports
import ./uploads

fn add_routes(edit router: http.Router<Text>) {
  group.add_routes(edit router)
  companies.add_routes(edit router)
  accounts.add_routes(edit router)
  rates.add_routes(edit router)
  lines.add_routes(edit router)
  uploads.add_routes(edit router)
  reports.add_routes(edit router)
  closing.add_routes(edit router)
  answers.add_routes(edit router)
  router.health("/healthz", () => true)
}

// HOSTS lists the names that the server answers to, and DATABASE_URL names the database.
pub fn main() {
  system.private_file_modes()  // so that this machine's other users can't read what it saves
  host = settings.host("HOST") else "127.0.0.1"
  port = settings.port("PORT") else 8080
  admin_token = Keys.get("ADMIN_TOKEN") else fail config.invalid("ADMIN_TOKEN", "it isn't set")
  if not keys.has_min_size(admin_token, 16) {
    fail config.invalid("ADMIN_TOKEN", "it's under 16 bytes, so it could be guessed")
  }

  http_config = http.Config {
    max_body: 65_536,
    staff_role: Int(Role.controller),
    accepts_quoted_numbers: true,
  }

  // Check the settings first, since a migration can't be undone.
  http_config.validate(host)

  // Every company uploads at the month's end, and large serializable uploads would keep undoing
  // each other. So the callers in access.stet take locks instead.
  var opened = db.open_from_settings(db.all_read_committed())
  opened.idle_transaction_timeout = 1m  // A transaction is idle while its lines are being paired.
  opened.migrate<database.Migrations>()

  // Up to four cores serve requests. They share what's created above, and the database's
  // connections.
  cores.each(config.core_count(port), _ => {
    with Db = opened {
      http.serve(
        host,
        port,
        http_config,
        request => access.sign_in(request, admin_token),
        refusals.respond,
        add_routes,
      )
    }
  })
}
