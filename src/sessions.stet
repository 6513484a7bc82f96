// Signing in and out, and ending the sessions that were left open on other devices.
import error
import json { Json }
import server/account { Password }
import server/auth
import server/db { Tx }
import server/http { Anyone, NoLimit, Request, Response, SignedIn }
import server/members
import server/members_sql
import server/rules
import server/session_sql
import server/verbs { Verbs }
import ./access { Role, accounts }
import ./invitations
import ./sign_outs

pub fn add_routes(edit router: http.Router<Text>) {
  router.with(members.slow, group => {
    group.write("POST /login", log_in)
    group.write("POST /password", change_password)
  })

  router.write("POST /logout", log_out)
  router.read("GET /sessions", list_sessions)
  router.write("POST /sessions/end-others", end_other_sessions)
}

data Credentials is Json { name: Text, password: Password, end_others: Bool = false }

data Welcome is Json {
  id: Text,
  name: Text,
  role: Role,
  ended: Int? = none,
  invitations_cancelled: Int? = none,
}

// The library slows down a guesser, and adds the session's token to the reply.
fn log_in(_: Anyone<NoLimit>, request: Request, given: Credentials) -> Response {
  login = members.Login(given.name, given.password)
  reply = members.log_in(request, login, accounts, (tx, member) => {
    var welcome = Welcome { id: member.id, name: member.name, role: Role.all[member.role] }
    if given.end_others {
      welcome.ended = sign_outs.end_all(edit tx, member)
      welcome.invitations_cancelled = cancel_invitations_if_referee(edit tx, member.role)
    }

    http.json(200, json.encode(welcome))
  })

  if given.end_others {
    wait_for_writes_of(given.name) catch e { fail e.as_partly_done() }
  }

  reply
}

fn wait_for_writes_of(name: Str) {
  member = members_sql.by_name(name) else panic("an account is never removed or renamed")
  db.transaction(tx => sign_outs.wait_for_writes(edit tx, member.id))
}

fn log_out(caller: SignedIn<Text>, request: Request) -> Response {
  members.log_out(request, caller, accounts)
}

// Whoever had one of a referee's sessions may have kept a code, and it isn't known which. Returns
// how many were cancelled, or none if `role` isn't a referee's.
fn cancel_invitations_if_referee(edit tx: Tx, role: Int) -> Int? {
  if role >= Int(Role.referee) { invitations.cancel_all(edit tx) } else { none }
}

data PasswordChange is Json { old_password: Password, password: Password }

// Ends all of the caller's sessions, and replies with a new one's token.
fn change_password(caller: SignedIn<Text>, request: Request, given: PasswordChange) -> Response {
  members.new_password(request, caller, given.old_password, given.password, accounts, (tx, _) => {
    _ = cancel_invitations_if_referee(edit tx, caller.role)
    http.json(200, json.object().finish())
  })
}

data Sessions is Json { items: List<members.SessionInfo> }

fn list_sessions(caller: SignedIn<Text>, request: Request) -> Sessions {
  Sessions { items: members_sql.list_sessions(request, rules.caller(caller), accounts) }
}

data Ended is Json { ended: Int, invitations_cancelled: Int? }

// This doesn't go by the list of sessions, which leaves out one whose idle hour has just run out.
// A request that's already under way can still renew that one.
fn end_other_sessions(caller: SignedIn<Text>, request: Request) -> Ended {
  ended = list_sessions(caller, request).items.count(each => not each.is_current)
  owner = as_verified(caller)
  db.transaction(tx => {
    sign_outs.wait_for_writes(edit tx, caller.id)  // `end_others` doesn't.
    session_sql.end_others(edit tx, request, owner, accounts.sessions())
    Ended { ended, invitations_cancelled: cancel_invitations_if_referee(edit tx, caller.role) }
  })
}

// `end_others` asks for this, and server/members only makes one from a password. It's safe to vouch
// for a caller who is signed in, as long as no session is begun from the result.
fn as_verified(caller: SignedIn<Text>) -> auth.VerifiedUser {
  identity = auth.any_sign_in_as(caller.id) else panic("a member's id is a valid name")
  match members_sql.account_of(caller.id) {
    :found(stamp, _, _) => identity.with_stamp(stamp.hash)
    :unknown => fail error.new(401)
    :down => fail error.new(503)
  }
}
