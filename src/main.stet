// A coaching service for ice dance, on Postgres. Any number of copies can share the database.
// NOTES.md lists the rules that must always hold. database.stet has the tables, and access.stet
// says who may reach which rows.

import cores
import keys
import settings
import system
import server/config
import server/db { Db }
import server/http
import ./access { Role }
import ./accounts
import ./database
import ./draft_view
import ./drafts
import ./feedback
import ./fitting
import ./learning
import ./library
import ./music
import ./programs
import ./roster
import ./sent_steps
import ./splices
import ./versions

// Only these functions write to the database. So a new route that changes a draft has to go through
// `drafts.save`, and prove what that requires. One that checks a row before it writes needs a lock,
// from a `Coach` or `access.lock_program`.
claim never uses Db.write except [
  accounts.add_coach,
  accounts.add_skater,
  accounts.issue_token,
  sent_steps.fresh_ids,
  library.insert,
  library.save,
  library.remove,
  programs.add,
  programs.remove,
  drafts.save,
  versions.approve,
  roster.set_skaters,
  learning.mark_learned,
  feedback.add,
  feedback.remove,
]

// A draft is only shown at a revision that it was loaded, saved or inserted with. The next one
// could go to another change, and a coach who sent it back would approve a draft that they hadn't
// seen.
claim before draft_view.of(_, _, shown) {
  (any drafts.find returned stored { stored.has_revision_of(shown) })
    or (any drafts.save returned stored { stored.has_revision_of(shown) })
    or any db.Tx.execute_one<drafts.Program> returned some(stored) { stored.has_revision_of(shown) }
}

fn add_routes(edit router: http.Router<Text>) {
  accounts.add_routes(edit router)

  // Searching a full library for every seam of the longest draft takes about a tenth of a second,
  // which is too near the usual limit for a slower machine.
  router.with(http.Options { cpu: 1s }, group => {
    library.add_routes(edit group)
    programs.add_routes(edit group)
    splices.add_routes(edit group)
    fitting.add_routes(edit group)
    music.add_routes(edit group)
    roster.add_routes(edit group)
    versions.add_routes(edit group)
    feedback.add_routes(edit group)
    learning.add_routes(edit group)
  })

  router.health("/healthz", () => true)
}

// HOSTS lists the names that the server answers to, and DATABASE_URL names the database.
fn main() {
  system.private_file_modes()  // so that this machine's other users can't read what it saves
  host = settings.host("HOST") else "127.0.0.1"
  port = settings.port("PORT") else 8080
  admin_token = Keys.get("ADMIN_TOKEN") else fail config.invalid("ADMIN_TOKEN", "it isn't set")
  if not keys.has_min_size(admin_token, 16) {
    fail config.invalid("ADMIN_TOKEN", "it's under 16 bytes, so it could be guessed")
  }

  // The largest body is a full list of accents, with each character of their names escaped.
  http_config = http.Config { max_body: 512 << 10, staff_role: Int(Role.admin) }

  // Check the settings first, since a migration can't be undone.
  http_config.validate(host)

  // Writes take turns by the locks in access.stet, across all copies of the server. Serializable
  // transactions would be run again when they conflict, and a long edit could lose every time.
  var opened = db.open_from_settings(db.all_read_committed())
  opened.migrate<database.Migrations>()

  // Up to four cores serve requests. They share what's created above, and the database's
  // connections. Each has its own copy of anything that's created inside this call
  // (`stet doc SERVICE.cores`).
  cores.each(config.core_count(port), _ => {
    with Db = opened {
      http.serve(
        host,
        port,
        http_config,
        request => access.sign_in(request, admin_token),
        http.json_errors,
        add_routes,
      )
    }
  })
}
