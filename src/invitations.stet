// Takes back the invitations that a stranger may have made from a referee's session.
import server/db { Tx }

// Cancels every unused invitation, and returns how many codes worked until now. Call it in the
// transaction that ends the sessions, so that they can't make another in between.
//
// server/password_reset can't list codes, so this deletes them from its table. A join locks its
// code there, so it's either saved before this or refused. The table also has the codes that have
// expired, been used or been given to someone who is now disabled, and those aren't counted.
pub fn cancel_all(edit tx: Tx) -> Int {
  tx.execute_all<Bool>(db.unchecked("""
    delete from st_reset_code code using st_member invitee where invitee.id = code.member_id
    returning code.expires_at > {Clock.now()} and invitee.login = 'invited' and not invitee.disabled
    """))
    .count(did_work => did_work)
}
