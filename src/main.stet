// Certifies a track meet's marks as record-eligible. NOTES.md lists what must always hold.

import cores
import settings
import server/account
import server/auth
import server/config
import server/db { Db }
import server/http
import server/members
import server/members_sql
import server/session
import server/session_sql
import ./access { Role, accounts }
import ./certified_list
import ./database
import ./decisions
import ./events
import ./history
import ./invitations
import ./marks
import ./people
import ./referees
import ./sessions
import ./sign_outs

// Only these functions write to the meet's tables, so no route can go round a decision's rules.
claim never uses Db.write except [
  decisions.update,
  events.add_event,
  events.remove_event,
  events.set_offset,
  invitations.cancel_all,
  sign_outs.end_all,
]

// No other route may vouch for someone without their password, since it could then sign as them.
claim never uses auth.any_sign_in_as except [sessions.end_other_sessions]

// Nothing is answered until the meet has a working referee, and any who is to be disabled is out.
claim before http.serve { referees.add_from_settings returned _ }
claim before http.serve { referees.disable_from_settings returned _ }

fn add_routes(edit router: http.Router<Text>) {
  // A route can only act on accounts below its caller's rank, so none can disable a referee. A
  // sign-in may also end its own account's sessions.
  claim never uses members.allowed_by_app except [sign_outs.end_all]

  sessions.add_routes(edit router)
  people.add_routes(edit router)
  events.add_routes(edit router)
  marks.add_routes(edit router)
  certified_list.add_routes(edit router)
  history.add_routes(edit router)
  router.health("/healthz", () => true)
}

// HOSTS lists the names that the server answers to, and DATABASE_URL names the meet's database.
pub fn main() {
  host = settings.host("HOST") else "127.0.0.1"
  port = settings.port("PORT") else 8080
  http_config = http.Config { max_body: 65_536, staff_role: Int(Role.referee) }

  // Check the settings first, since a migration can't be undone.
  http_config.validate(host)
  session.bearer_only()
  account.reserve_hash_memory()

  // Transactions behave as if they ran one at a time, across all copies of the server. So what a
  // handler has checked is still true when it commits.
  var opened = db.open_from_settings(db.all_serializable())

  // Changes to marks race for the step counter, and the losers run again. A restoration has the
  // most to do, so in a busy meet it can lose more often than the default allows.
  opened.max_attempts = 100
  opened.migrate<database.Migrations>()
  with Db = opened {
    referees.add_from_settings()
    referees.disable_from_settings()
  }

  cores.each(config.core_count(port), _ => {
    with Db = opened, session.Sessions = session_sql.in_db() {
      http.serve(
        host,
        port,
        http_config,
        request => members_sql.identify_caller(request, accounts),
        http.json_errors,
        add_routes,
      )
    }
  })
}
