// Signing in and out, and ending the sessions that were left open on other devices.
import json { Json }
import server/account { Password }
import server/db { Tx }
import server/http { Anyone, NoLimit, Request, Response, SignedIn }
import server/members
import server/members_sql
import server/rules
import server/verbs { Verbs }
import ./access { Role, accounts }

pub fn add_routes(edit router: http.Router<Text>) {
  router.with(members.slow, group => {
    group.write("POST /login", log_in)
    group.write("POST /password", change_password)
  })

  router.write("POST /logout", log_out)
  router.read("GET /sessions", list_sessions)
  router.change_after("POST /sessions/end-others", find_other_sessions, end_sessions, key: :ignored)
}

data Credentials is Json { name: Text, password: Password }
data Welcome is Json { id: Text, name: Text, role: Role }

// The library slows down a guesser, and adds the session's token to the reply.
fn log_in(_: Anyone<NoLimit>, request: Request, given: Credentials) -> Response {
  members.log_in(request, members.Login(given.name, given.password), accounts, (_, member) => {
    welcome = Welcome { id: member.id, name: member.name, role: Role.all[member.role] }
    http.json(200, json.encode(welcome))
  })
}

fn log_out(caller: SignedIn<Text>, request: Request) -> Response {
  members.log_out(request, caller, accounts)
}

data PasswordChange is Json { old_password: Password, password: Password }

// Ends all of the caller's sessions, and replies with a new one's token.
fn change_password(caller: SignedIn<Text>, request: Request, given: PasswordChange) -> Response {
  members.new_password(request, caller, given.old_password, given.password, accounts, (_, _) => {
    http.json(200, json.object().finish())
  })
}

data Sessions is Json { items: List<members.SessionInfo> }

fn list_sessions(caller: SignedIn<Text>, request: Request) -> Sessions {
  Sessions { items: members_sql.list_sessions(request, rules.caller(caller), accounts) }
}

// The library can't list sessions inside a transaction, so this runs just before `end_sessions`.
fn find_other_sessions(
  caller: SignedIn<Text>,
  take _: http.CallKey,
  request: Request,
) -> List<Text> {
  list_sessions(caller, request).items.filter(each => not each.is_current).map(each => each.id)
}

data Ended is Json { ended: Int }

fn end_sessions(caller: SignedIn<Text>, edit tx: Tx, ids: List<Text>) -> Ended {
  for id in ids { members.end_session(edit tx, caller.id, id, accounts) }
  Ended { ended: ids.size }
}
