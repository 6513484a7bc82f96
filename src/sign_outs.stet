// Ends all of a member's sessions, for a sign-in that has checked their password.
import server/db { Tx }
import server/members { Member }
import ./access { accounts }

// Returns how many sessions worked until now. Call it in the sign-in's own transaction. The new
// session only begins after that, so no older one is left that could end it.
//
// This never waits for the member's writes. They may be waiting for the sign-in, so a busy tablet
// could deadlock with it again and again. Call `wait_for_writes` afterward.
pub fn end_all(edit tx: Tx, member: Member) -> Int {
  // A sign-in has no caller yet, so this takes the permission that covers every account. It signs
  // out just this member, and can't shut anyone out or take their account.
  claim before members.end_sessions(_, id, _, _) { id == member.id }
  claim never uses members.disable
  claim never uses members.remove_account
  claim never uses members.set_name
  claim never uses members.set_password
  claim never uses members.set_role

  deleted = tx.execute_all<Bool>(db.unchecked("""
    delete from st_session where who = {member.id}
    returning now() < least(ends, seen + idle * interval '1 millisecond')
    """))

  // Another sign-in may have been let in, and not have its session yet. `end_sessions` stops that
  // one too, but it would wait for any write that holds the member's row.
  if tx.one<Text>(
    db.unchecked("select id from st_member where id = {member.id} for update skip locked")
  ) is not none {
    members.end_sessions(edit tx, member.id, members.allowed_by_app(), accounts)
  }

  deleted.count(did_work => did_work)
}

// Waits for the member's writes that are under way, so that none of them lands after the reply.
pub fn wait_for_writes(edit tx: Tx, member_id: Str) {
  members.end_session(edit tx, member_id, "", accounts)  // This names no session, so it ends none.
}
