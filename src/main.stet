// A portal where drivers certify their daily logs, and answer the edits that office staff propose.
// Any number of copies can share the database. NOTES.md has the rules that must always hold.

import cores
import settings
import system
import server/config
import server/db { Db }
import server/http
import server/members
import server/password_reset
import server/session
import server/session_sql
import ./access { Role }
import ./accounts
import ./age_limit { AgeLimit }
import ./database
import ./day
import ./days
import ./drivers
import ./excerpt
import ./history
import ./invitations
import ./logbook
import ./missing
import ./proposals
import ./proposals/writes
import ./sign_in

// Only these write to the database, so a new route can't get around src/log_rules.stet.
claim never uses Db.write except [
  logbook.update,
  logbook.add_day,
  writes.add_pending,
  writes.supersede,
  invitations.invite_driver,
  invitations.record,
  invitations.close,
  invitations.cancel_made_by,
]

// A day is certified, or an edit accepted, only by the route where its driver asks for that.
claim never uses day.Day.certify except [days.certify_day]
claim never uses excerpt.Excerpt.accept except [proposals.accept]

// Only these routes add a proposal, and staff can't take one back without putting another in its
// place.
claim never uses writes.add_pending except [proposals.propose, proposals.amend]
claim never uses writes.supersede except [proposals.amend]

// Only this makes a code. It records who did, and replaces an invitation only if it's asked to.
claim never uses password_reset.invite_by_hand except [invitations.invite]

// Only this gives one admin power over another's account, and it asks for their password first.
claim never uses members.allowed_by_app except [accounts.check_target]

fn add_routes(edit router: http.Router<Text>) {
  sign_in.add_routes(edit router)
  accounts.add_routes(edit router)
  drivers.add_routes(edit router)
  invitations.add_routes(edit router)
  days.add_routes(edit router)
  history.add_routes(edit router)
  missing.add_routes(edit router)
  proposals.add_routes(edit router)
  router.health("/healthz", () => true)
}

// HOSTS lists the names that the server answers to, and DATABASE_URL names the database.
pub fn main() {
  system.private_file_modes()  // so that this machine's other users can't read what it saves
  host = settings.host("HOST") else "127.0.0.1"
  port = settings.port("PORT") else 8080
  http_config = http.Config { max_body: 65_536, staff_role: Int(Role.staff) }

  // Check the settings first, since a migration can't be undone.
  http_config.validate(host)
  age_limit = AgeLimit.from_settings()

  // Transactions behave as if they ran one at a time, across all copies of the server. So what a
  // handler has checked is still true when it commits.
  var opened = db.open_from_settings(db.all_serializable())
  opened.migrate<database.Migrations>()

  with Db = opened {
    members.add_admin_from_env("ADMIN_NAME", "ADMIN_PASSWORD", accounts.all, role: Int(Role.admin))
  }

  cores.each(config.core_count(port), _ => {
    with Db = opened,
        session.Sessions = session_sql.in_db(),
        settings.Given = settings.give(age_limit) {
      http.serve(host, port, http_config, sign_in.identify, http.json_errors, add_routes)
    }
  })
}
