// An exam board's question bank, on Postgres. NOTES.md lists the rules that must always hold, and
// README.md says what checks each of them.

import cores
import keys
import settings
import system
import server/config
import server/db { Db, Tx }
import server/http
import server/slots { SlotTable, Slots }
import ./access { Bearer, Role }
import ./accounts
import ./database
import ./reports
import ./corrections
import ./loading
import ./renaming
import ./scripts
import ./printing
import ./publications
import ./papers
import ./questions
import ./passages
import ./upgrade
import ./write_queue { WriteQueue }

fn add_routes(edit router: http.Router<Bearer>) {
  loading.add_routes(edit router)
  scripts.add_routes(edit router)
  renaming.add_routes(edit router)
  router.with(http.Options { max_body: 512 << 10 }, group => {
    accounts.add_routes(edit group)
    passages.add_routes(edit group)
    questions.add_routes(edit group)
    papers.add_routes(edit group)
    printing.add_routes(edit group)
    corrections.add_routes(edit group)
    reports.add_routes(edit group)
    publications.add_routes(edit group)
  })

  router.health("/healthz", () => true)
}

// HOSTS lists the names that the server answers to, and DATABASE_URL names the database.
fn main() {
  system.private_file_modes()  // so that this machine's other users can't read what it saves
  host = settings.host("HOST") else "127.0.0.1"
  port = settings.port("PORT") else 8080
  admin_token = Keys.get("ADMIN_TOKEN") else fail config.invalid("ADMIN_TOKEN", "it isn't set")
  if not keys.has_min_size(admin_token, 16) {
    fail config.invalid("ADMIN_TOKEN", "it's under 16 bytes, so it could be guessed")
  }

  // That's for a batch of scripts. The queue can't read a body ahead if its route raises the limit.
  http_config = http.Config { max_body: 8 << 20, staff_role: Int(Role.chief) }
  connections = settings.int("SQL_POOL", min: write_queue.least_connections, max: 256) else 16
  queue = WriteQueue {
    most_at_once: connections / 2,
    max_body: http_config.max_body,
    unqueued_paths: accounts.unqueued_paths + corrections.unqueued_paths,
  }

  // Check the settings first, since a migration can't be undone.
  http_config.validate(host)

  // Writes take turns by a lock, across all copies of the server (turns.stet).
  var opened = db.open_from_settings(db.all_read_committed())
  opened.migrate<database.Migrations>()
  with Db = opened { upgrade.add_nfc_names() }

  // Up to four cores serve requests. They share what's created above, and the database's
  // connections. Each has its own copy of anything that's created inside this call.
  with Slots = SlotTable.new() {
    cores.each(config.core_count(port), _ => {
      with Db = opened {
        http.serve(
          host,
          port,
          http_config,
          request => access.sign_in(request, admin_token),
          http.json_errors,
          add_routes,
          order: queue,
        )
      }
    })
  }
}
