// A service that records checks of pest traps and treatments, and shows which sites still need one.
// Any number of copies can share the database. database.stet has the tables, and access.stet says
// who may reach which rows.

import cores
import keys
import semaphore { Semaphore }
import settings
import system
import server/config
import server/db { Db, Tx }
import server/http
import ./access { Login, Role }
import ./accounts
import ./checks
import ./database
import ./pests
import ./queue
import ./search
import ./sites
import ./species
import ./thresholds
import ./traps
import ./treatments
import ./flags

// Only these read rows from several sites for a technician. Each claims that `access.may_see` is
// true of all that it returns, so give a new one that claim before you add it here.
claim never uses access.visible_sites except [sites.list_sites, search.search_checks]

// Only the saving of a new threshold writes flags directly.
claim never uses access.site_flags except [thresholds.ChangedFlags.save]
claim never uses access.trap_flags except [thresholds.ChangedFlags.save]

// Only a correction may move the date that a trap was set.
claim never uses flags.update_with_dates except [traps.correct_trap]

pub const max_body = 65_536

fn add_routes(edit router: http.Router<Login>) {
  accounts.add_routes(edit router)
  species.add_routes(edit router)
  thresholds.add_routes(edit router)
  sites.add_routes(edit router)
  traps.add_routes(edit router)
  checks.add_routes(edit router)
  treatments.add_routes(edit router)
  pests.add_routes(edit router)
  search.add_routes(edit router)
  router.health("/healthz", () => true)
}

// HOSTS lists the names that the server answers to, and DATABASE_URL names the database.
pub fn main() {
  system.private_file_modes()  // so that this machine's other users can't read what it saves
  host = settings.host("HOST") else "127.0.0.1"
  port = settings.port("PORT") else 8080
  admin_token = Keys.get("ADMIN_TOKEN") else fail config.invalid("ADMIN_TOKEN", "it isn't set")
  if not keys.has_min_size(admin_token, 16) {
    fail config.invalid("ADMIN_TOKEN", "it's under 16 bytes, so it could be guessed")
  }

  http_config = http.Config {
    max_body,
    staff_role: Int(Role.manager),
    time_limit: queue.time_limit,
    queue_timeout: queue.usual_limit,
  }

  // Check the settings first, since a migration can't be undone.
  http_config.validate(host)

  // What a handler has checked is still true when it commits, because changes take turns, across
  // all copies of the server (turns.stet). Serializable ones would conflict, even at different
  // sites.
  var opened = db.open_from_settings(db.all_read_committed())
  opened.migrate<database.Migrations>()

  // Up to four cores serve requests. They share what's created above, and the database's
  // connections. Each has its own copy of anything that's created inside this call
  // (`stet doc SERVICE.cores`).
  with queue.Places = Semaphore.new(queue.max_changes_at_once) {
    cores.each(config.core_count(port), _ => {
      with Db = opened {
        http.serve(
          host,
          port,
          http_config,
          request => access.sign_in(request, admin_token),
          http.json_errors,
          add_routes,
          order: queue.ChangesInLine { max_body },
        )
      }
    })
  }
}
