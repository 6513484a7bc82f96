// The referee invites officials and the clerk, and each chooses their own password. A referee who
// knew an official's password could sign a decision twice.
import error
import json { Json }
import server/account { Password }
import server/auth
import server/db { Tx }
import server/http { Anyone, NoLimit, Request, Response }
import server/members
import server/members_sql
import server/password_reset
import server/verbs { Verbs }
import ./access { Referee, Role, accounts }

pub fn add_routes(edit router: http.Router<Text>) {
  router.read("GET /people", list_people)

  // A code is never stored, so a retry can't be sent the same one.
  router.change("POST /people", invite, key: :ignored)
  router.change("POST /people/:id/disable", disable)
  router.with(members.slow, group => group.write("POST /join", join))
}

data Person is Json { id: Text, name: Text, role: Role, has_joined: Bool, is_disabled: Bool }
data People is Json { items: List<Person> }

fn list_people(_: Referee) -> People {
  People {
    items: members_sql.list().items.map(member => Person {
      id: member.id,
      name: member.name,
      role: Role.all[member.role],
      has_joined: not member.invited,
      is_disabled: member.disabled,
    }),
  }
}

// One referee can't disable another, so a stolen session mustn't be able to make one.
type InvitedRole = Role where it != :referee, "must be clerk or official"

data Invitee is Json { name: Text, role: InvitedRole }

// Replies with a code, which the referee hands over in person.
fn invite(referee: Referee, edit tx: Tx, invitee: Invitee) -> Response {
  (code, permission) = (auth.new_token(), members.as_staff(referee))
  member = password_reset.invite_by_hand(
    edit tx,
    invitee.name,
    code,
    permission,
    accounts,
  ) catch e {
    // The library has its own, stricter rule for a person's name, but doesn't say which field broke
    // it.
    fail if e.client_code() == "bad_name" { error.with_field(e, "name") } else { e }
  }

  members.set_role(edit tx, member.id, Int(invitee.role), permission, accounts)
  http.json(201, json.object().put("id", member.id).finish()).with_token("code", code)
}

data Joining is Json { code: Text, password: Password }

fn join(_: Anyone<NoLimit>, request: Request, given: Joining) -> Response {
  password_reset.finish(request, given.code, given.password, accounts, (_, _) => http.empty(204))
}

// An account is never removed, because its name stays on the decisions that it signed.
fn disable(referee: Referee, edit tx: Tx, id: Str) {
  members.disable(edit tx, id, members.as_staff(referee), accounts)
}
