// A statistics service that carries districts' yearly counts through splits, mergers, transfers and
// redrawings. Any number of copies can share the database. NOTES.md lists the rules that must
// always hold.

import cores
import keys
import settings
import system
import server/config
import server/db { Db, Tx }
import server/http
import ./access { Bearer, Role }
import ./accounts
import ./analysis
import ./changes
import ./database
import ./districts
import ./edits
import ./measures
import ./refusals
import ./reports
import ./turns

// Rule 5 of NOTES.md, for routes that are added later too. Only these functions can write the
// history or a report, and those that add have claims. Call them, and don't add to the lists.
claim never uses access.changes_to_edit except [edits.edit_history]
claim never uses access.flows_to_edit except [edits.edit_history]
claim never uses edits.write except [edits.write_and_check]
claim never uses access.reports_to_edit except [reports.submit, reports.withdraw]

// Rule 7. A change writes nothing until its own transaction has found its caller's token in force.
claim before Db.write inside db.change { access.current_account returned _ }

// Rules 8 and 13. Nor does it write until it has waited for a turn.
claim before Db.write inside db.change { turns.wait_for returned _ }

claim before access.reports_to_edit(reporter) inside db.change {
  any turns.wait_for(_, turn) returned _ {
    turn is :edit_reports(region, _, _) and region == reporter.region
  }
}

fn add_routes(edit router: http.Router<Bearer>) {
  // Nothing limits the size of the history, and a request that's stopped for its CPU time or its
  // memory gets 500. So only the time limit ends these, and each needs a token.
  router.with(http.Options { cpu: 60s, memory: system.no_limit }, signed_in => {
    accounts.add_routes(edit signed_in)
    districts.add_routes(edit signed_in)
    changes.add_routes(edit signed_in)
    measures.add_routes(edit signed_in)
    reports.add_routes(edit signed_in)
    analysis.add_routes(edit signed_in)
  })

  router.health("/healthz", () => true)
}

// HOSTS lists the names that the server answers to, and DATABASE_URL names the database.
fn main() {
  system.private_file_modes()  // so that this machine's other users can't read what it saves
  host = settings.host("HOST") else "127.0.0.1"
  port = settings.port("PORT") else 8080
  admin_token = Keys.get("ADMIN_TOKEN") else fail config.invalid("ADMIN_TOKEN", "it isn't set")
  if not keys.has_min_size(admin_token, 16) {
    fail config.invalid("ADMIN_TOKEN", "it's under 16 bytes, so it could be guessed")
  }

  http_config = http.Config { staff_role: Int(Role.admin) }

  // Check the settings first, since a migration can't be undone.
  http_config.validate(host)

  // Only the locks in turns.stet keep writes apart. They need this level, since a serializable
  // transaction doesn't see what was committed while it waited.
  var opened = db.open_from_settings(db.all_read_committed())

  // Working through a long history can keep a transaction from its next statement for some seconds.
  opened.idle_transaction_timeout = http_config.time_limit
  opened.migrate<database.Migrations>()

  // Up to four cores serve requests. They share what's created above, and the database's
  // connections. Each has its own copy of anything that's created inside this call
  // (`stet doc SERVICE.cores`).
  cores.each(config.core_count(port), _ => {
    with Db = opened {
      http.serve(
        host,
        port,
        http_config,
        request => access.sign_in(request, admin_token),
        refusals.render,
        add_routes,
      )
    }
  })
}
