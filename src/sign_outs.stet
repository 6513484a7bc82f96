// The three ways in which someone ends the sessions that they left open on other devices.
//
// Each cancels a referee's invitations in the transaction that ends the sessions, and sees that no
// write from those sessions lands after the reply. They differ in when they wait for those writes:
// - `from_session` waits, and then ends. It's one session against another, so either may win.
// - `by_signing_in` ends, and then waits in a second transaction. The password has to win, and a
//   busy tablet's writes may be waiting for the sign-in, so waiting first could deadlock with them
//   again and again.
// - `by_new_password` leaves both to the library.
import error
import json { Json }
import server/account { Password }
import server/auth
import server/db { Tx }
import server/http { Request, Response, SignedIn }
import server/members { Login, Member }
import server/members_sql
import server/rules
import server/session_sql
import ./access { accounts }
import ./invitations

// How many sessions and codes worked until now. Only a referee has the second count.
pub data Ended { ended: Int, invitations_cancelled: Int? }
pub Ended is Json

// Whoever had one of a referee's sessions may have kept a code, and it isn't known which.
fn cancel_invitations_if_referee(edit tx: Tx, role: Int) -> Int? {
  if access.is_referee(role) { invitations.cancel_all(edit tx) } else { none }
}

// Waits for the member's writes that are under way.
fn wait_for_writes(edit tx: Tx, member_id: Str) {
  members.end_session(edit tx, member_id, "", accounts)  // This names no session, so it ends none.
}

// ## From a session, which stays

// This doesn't go by the list of sessions, which leaves out one whose idle hour has just run out.
// A request that's already under way can still renew that one.
pub fn from_session(caller: SignedIn<Text>, request: Request) -> Ended {
  listed = members_sql.list_sessions(request, rules.caller(caller), accounts)
  ended = listed.count(each => not each.is_current)
  owner = as_verified(caller)
  db.transaction(tx => {
    wait_for_writes(edit tx, caller.id)  // `end_others` doesn't.
    session_sql.end_others(edit tx, request, owner, accounts.sessions())
    Ended { ended, invitations_cancelled: cancel_invitations_if_referee(edit tx, caller.role) }
  })
}

// `end_others` asks for this, and server/members only makes one from a password. It's safe to vouch
// for a caller who is signed in, as long as no session is begun from the result.
fn as_verified(caller: SignedIn<Text>) -> auth.VerifiedUser {
  identity = auth.any_sign_in_as(caller.id) else panic("a member's id is a valid name")
  match members_sql.account_of(caller.id) {
    :found(stamp, _, _) => identity.with_stamp(stamp.hash)
    :unknown => fail error.new(401)
    :down => fail error.new(503)
  }
}

// ## By signing in

// `welcome` makes the reply, to which the library adds the new session's token.
pub fn by_signing_in(
  request: Request,
  login: Login,
  welcome: pure fn(Member, Ended) -> Response,
) -> Response {
  reply = members.log_in(request, login, accounts, (tx, member) => {
    ended = end_all(edit tx, member)
    invitations_cancelled = cancel_invitations_if_referee(edit tx, member.role)
    welcome(member, Ended { ended, invitations_cancelled })
  })

  // Nothing but the reply can leave the library's transaction, so the member has to be found again.
  // `by_name` matches a name just as a sign-in does.
  {
    member = members_sql.by_name(login.name) else panic("an account is never removed or renamed")
    db.transaction(tx => wait_for_writes(edit tx, member.id))
  } catch e {
    fail e.as_partly_done()
  }

  reply
}

// Returns how many sessions worked until now. Call it in the sign-in's own transaction. The new
// session only begins after that, so no older one is left that could end it.
fn end_all(edit tx: Tx, member: Member) -> Int {
  // A sign-in has no caller yet, so this takes the permission that covers every account. It signs
  // out just this member, and can't shut anyone out or take their account.
  claim before members.end_sessions(_, id, _, _) { id == member.id }
  claim never uses members.disable
  claim never uses members.remove_account
  claim never uses members.set_name
  claim never uses members.set_password
  claim never uses members.set_role

  deleted = tx.execute_all<Bool>(db.unchecked("""
    delete from st_session where who = {member.id}
    returning now() < least(ends, seen + idle * interval '1 millisecond')
    """))

  // Another sign-in may have been let in, and not have its session yet. `end_sessions` stops that
  // one too, but it would wait for any write that holds the member's row.
  if tx.one<Text>(
    db.unchecked("select id from st_member where id = {member.id} for update skip locked")
  ) is not none {
    members.end_sessions(edit tx, member.id, members.allowed_by_app(), accounts)
  }

  deleted.count(did_work => did_work)
}

// ## By changing the password

// Ends the caller's own session too, and replies with a new one's token.
pub fn by_new_password(
  caller: SignedIn<Text>,
  request: Request,
  old_password: Password,
  password: Password,
) -> Response {
  members.new_password(request, caller, old_password, password, accounts, (tx, _) => {
    _ = cancel_invitations_if_referee(edit tx, caller.role)
    http.json(200, json.object().finish())
  })
}
