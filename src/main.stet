// A service that merges and splits a hotel group's expense categories, and repairs each hotel's
// books to match. Any number of instances can share the database. NOTES.md has the rules.

import cores
import keys
import settings
import system
import server/config
import server/db { Db, Tx }
import server/http
import ./access { Identity, Role }
import ./accounts
import ./activation
import ./answers
import ./approval_rules
import ./budgets
import ./categories
import ./changes
import ./closing
import ./codes
import ./database
import ./drafts
import ./hotels
import ./name_keys
import ./queue
import ./suppliers

// No statement writes until its caller has been let in, in the same transaction.
claim before Db.write inside db.change, db.transaction, queue.take_number, queue.give_up {
  access.let_in returned _
    or name_keys.lock_at_startup returned _
    or access.queued_writes_to_edit returned _
}

// The only writes that have no caller are those to the names' keys, at startup, and to the queue.
claim before name_keys.lock_at_startup inside name_keys.refresh { true }

claim before access.queued_writes_to_edit inside queue.take_number,
    queue.give_up,
    queue.drop_instance {
  true
}

// Writes run one at a time, so none can make another start again.
claim before Db.write inside db.change, db.transaction, queue.take_number, queue.give_up {
  Tx.lock returned _ or access.queued_writes_to_edit returned _
}

// A request saves nothing until it has been found to be first in the queue.
claim before Db.write inside db.change, db.transaction, queue.take_number, queue.give_up {
  queue.check_turn returned _
    or name_keys.lock_at_startup returned _
    or access.queued_writes_to_edit returned _
}

fn add_routes(edit router: http.Router<Identity>) {
  // Every write is safe to send again: it either sets a value, or is refused the second time.
  router.ignore_idempotency_keys()

  categories.add_routes(edit router)
  accounts.add_routes(edit router)
  hotels.add_routes(edit router)
  codes.add_routes(edit router)
  budgets.add_routes(edit router)
  closing.add_routes(edit router)
  suppliers.add_routes(edit router)
  approval_rules.add_routes(edit router)
  changes.add_routes(edit router)
  drafts.add_routes(edit router)
  answers.add_routes(edit router)
  activation.add_routes(edit router)
  router.health("/healthz", () => true)
}

// HOSTS lists the names that the server answers to, and DATABASE_URL names the database.
fn main() {
  system.private_file_modes()  // so that this machine's other users can't read what it saves
  host = settings.host("HOST") else "127.0.0.1"
  port = settings.port("PORT") else 8080
  admin_token = Keys.get("ADMIN_TOKEN") else fail config.invalid("ADMIN_TOKEN", "it isn't set")
  if not keys.has_min_size(admin_token, 16) {
    fail config.invalid("ADMIN_TOKEN", "it's under 16 bytes, so it could be guessed")
  }

  // Apart from a budget answer, the largest body is a split into 100 parts, whose long names are
  // written as JSON escapes.
  http_config = http.Config { max_body: 262_144, staff_role: Int(Role.group_controller) }

  // Check the settings first, since a migration can't be undone.
  http_config.validate(host)

  // Writes take turns (`queue.in_turn`), so what a handler has checked is still true when it
  // commits. Each has to see what the one before it saved, which a serializable one wouldn't.
  var opened =
    db.open_from_settings(db.all_read_committed(), plain: db.plain_of<database.Migrations>)
  access.allow_queue_functions()
  opened.migrate<database.Migrations>()
  with Db = opened { name_keys.refresh() }

  // Up to four cores serve requests. They share what's created above, and the database's
  // connections. Anything that's created inside this call belongs to one core
  // (`stet doc SERVICE.cores`).
  with queue.Here = queue.Numbers.new() {
    cores.each(config.core_count(port), _ => {
      with Db = opened {
        http.serve(
          host,
          port,
          http_config,
          request => access.sign_in(request, admin_token),
          http.json_errors,
          add_routes,
        )
      }
    })
  }
}
