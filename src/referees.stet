// Whoever runs the server adds and disables referees. No route can, since a thief could use it.
import settings
import server/db { Tx }
import server/members
import server/members_sql
import ./access { Role, accounts }
import ./invitations

// Adds the referee whom REFEREE_NAME names, if they're new, and fails unless the meet then has one.
pub fn add_from_settings() {
  claim if succeeds {
    any working_referees returned working { not working.is_empty() }
  }

  role = Int(Role.referee)
  members.add_admin_from_env("REFEREE_NAME", "REFEREE_PASSWORD", accounts, role) catch e {
    // A bad setting only fails while there are no accounts. After that it's just logged.
    if e.exit_code() != 2 { fail e }
    fail settings.invalid("REFEREE_NAME", "the meet needs a referee, but {e}")
  }

  if db.snapshot(tx => working_referees(edit tx)).is_empty() {
    fail settings.invalid(
      "REFEREE_NAME",
      "the meet has no working referee, so set this to a new name, with a REFEREE_PASSWORD",
    )
  }
}

// Disables the referee whom DISABLE_REFEREE names, unless that's been done already.
pub fn disable_from_settings() {
  name = settings.text("DISABLE_REFEREE") else return
  if members_sql.by_name(name) is some(member) and member.role == Int(Role.referee) {
    db.transaction(tx => disable(edit tx, member))
  } else {
    fail settings.invalid("DISABLE_REFEREE", "{name} isn't a referee's name")
  }
}

fn disable(edit tx: Tx, referee: members.Member) {
  // Only the referee who was named is disabled, and never the last one.
  claim before members.disable(_, id, _, _) {
    id == referee.id
      and last working_referees returned working
      and working.any(other => other != id)
  }

  // Invitations are cancelled exactly when someone is disabled.
  claim before invitations.cancel_all(_) { members.disable returned _ }
  claim if succeeds {
    after members.disable(_, _, _, _) returned _ { invitations.cancel_all returned _ }
  }

  working = working_referees(edit tx)
  if not working.has(referee.id) { return }
  if working.all(id => id == referee.id) {
    fail settings.invalid(
      "DISABLE_REFEREE",
      "no working referee would be left, so set REFEREE_NAME to a new name, with a REFEREE_PASSWORD",
    )
  }

  members.disable(edit tx, referee.id, members.allowed_by_app(), accounts)
  _ = invitations.cancel_all(edit tx)
}

// This reads the library's table in the transaction, so that two copies of the server that start
// together can't each disable the other's last referee.
fn working_referees(edit tx: Tx) -> List<Text> {
  tx.all<Text>(
    db.unchecked("select id from st_member where role = {Int(Role.referee)} and not disabled")
  )
}
