# Notes

## Open questions about the spec
- Is it all right that rule 16 stops at the limit on guessing? A tablet that shares the phone's address can guess at `POST /login`, and so get the right password refused with 429 until the phone uses another network. The limit is kept, since it's what slows a guesser down.

## What must always hold
1. A mark whose wind reading is missing is never eligible, and is never treated as calm.
2. A mark is wind-legal exactly when its reading, in tenths of a metre per second, is at most its event's limit.
3. A hand time is converted by adding the event's offset and then rounding up to the next hundredth, never down.
4. A decision counts as certified only once two different officials have signed it.
5. My signature never stands on a mark that I didn't see, and nobody signs for me.
6. The clerk's list has every certified, eligible mark, and no other.
7. Once I end my other sessions, the tablet that I left can do nothing as me.
8. Once I end my other sessions, no code that was made on the tablet I left lets anyone join.
9. A disabled referee can do nothing, and the meet always has a referee who isn't disabled.
10. A referee who comes back under a new account can't countersign a mark that their disabled one entered.
11. A mark never changes without its step, and no step is ever altered or lost.
12. If I apply the later steps' `added` and `removed` to the list that I downloaded, I get exactly today's list, even while officials are working.
13. An earlier signature in the history never counts toward certifying a later revision.
14. Only a referee brings a mark back, and the history always says who did and why.
15. Restoring one mark changes no other.
16. If I sign in with my password and ask to end my other sessions, nothing that the tablet sends can keep it signed in or end my new session.
17. No signature changes or goes without a step.
18. The server never answers for a meet that has no working referee.

## Other rules that a user would notice
- A time that is already a whole hundredth stays: 10.2 + 0.24 is 10.44, and 10.2 + 0.241 is 10.45.
- A hand time can be eligible, since wind alone decides. The list shows how each mark was timed, for a federation that bars them.
- An automatic time has no offset, and is rounded up to the hundredth too.
- Times and offsets take up to three decimal places, a jump two and wind one. A value with more is refused, and never rounded.
- A time is at most 24 hours, a jump 1,000 m, a sprint 10,000 m and an offset 0 to 60 s. A reading is within 99.9 m/s of calm, and a limit within 9.9. An athlete's or an event's name has up to 200 characters, and is kept exactly as it's sent, so "100 m" and "100 M" are two events.
- A new name or reason needs a character that isn't white space, a control character or default ignorable in Unicode, and can't have a NUL. Otherwise it's a 400 that names the field. A person's name has a stricter rule, of up to 64 bytes with nothing invisible, and its `bad_name` names the field too.
- A name or a reason that was saved before that rule is still shown, and its mark can be countersigned, withdrawn and restored. A correction is a new entry, so it has to give the athlete a name that can be seen.
- A jump isn't timed, so one that's sent with `timing` is refused.
- A rejected mark is kept and countersigned like any other. In the CSV a missing reading is `NWI`, since a spreadsheet takes a blank for 0.
- The list has certified rejections only if the clerk asks for them, so that nobody takes a rejected mark for a record.
- Different officials are different accounts, and the list names both. The referee is trusted to give each person one working account at a time, and not to invent an official or use a real one's code.
- An official who becomes the referee is trusted not to countersign their own earlier marks.
- A performance that's entered twice isn't refused, since an athlete can match their own mark. If both entries are countersigned, it's listed twice, even if one was withdrawn before the other was entered and has since been restored.
- Any official may correct a pending mark, as when its reading turns up. Only a referee may correct a certified one, which is then pending again.
- A correction, a withdrawal or a restoration needs a reason of 1 to 500 characters, which is kept exactly as it's sent. A withdrawal also names the revision that the referee has read, and a restoration the one that was withdrawn.
- A withdrawn mark is left only in the history until it's restored, even if it was certified. No other mark ever gets its id.
- A restored mark comes back as it stood, with its id, revision, values and signatures, and with its revision's `reason`, `was_rejected`, `certified_at` and `step`. Restoring isn't signing, so any referee may do it, and it can be withdrawn and restored any number of times.
- A mark can't be restored once its event has been deleted, even if a new event has the same name. A hand time can't be restored while the offset at its distance isn't the one that it was converted with. Both get a 409, since judging it afresh would put its signatures on a mark that the signers didn't see.
- A restored mark keeps the signatures of accounts that have been disabled since, as it would have if it had never been withdrawn. So a certified one is certified again, and a pending one has the same limits on who may countersign it.
- Each entry, countersignature, correction, withdrawal and restoration is one step, even a correction that changes nothing. A refused request, or a retry with the same `Idempotency-Key` within a day, adds none.
- Steps are numbered from 1 across the meet, without gaps, in the order in which they took effect.
- `history.csv` has the steps that there were when it was asked for. If the database fails partway through a long one, the connection is broken off, so that it doesn't look complete.
- A step keeps its revision's values for good, and doesn't stand in the way of changing an offset or deleting an event.
- A step's `list` is about the ordinary list, so certifying, correcting, withdrawing or restoring a rejected mark has none.
- A restored mark's row keeps its earlier `step`, so a clerk who catches up can be told to add a mark that they already have. An `added` replaces any row with that id.
- `was_rejected` is true exactly when an earlier revision in the mark's own history was `wind_assisted` or `wind_missing`. It changes no verdict and bars no signature, and a mark that's withdrawn and entered again starts afresh.
- In a meet that began before history was kept, each signature that stood became a step, in order of signing. A countersignature comes after its own entry, whatever the clocks said.
- A signature that was changed by hand before the database guarded them isn't put back, and doesn't stop the server from starting. Correcting its mark and countersigning again puts the list and the history right.
- An event can't be edited, and can be deleted only while it has no marks. To change an offset, first withdraw the hand times at its distance.
- The list can be downloaded at any time, and has what's certified at that moment, in the order of events and then of entry.
- A session ends after an hour without use, or 24 hours after signing in. Ending one leaves the signatures that it made.
- If a tablet is saving a signature just as its session is ended, either that's refused, or it's saved before the phone gets its answer.
- A sign-in with `end_others` counts as ending one's other sessions in all of these rules, and a refused one ends and cancels nothing. If the database fails partway, it can get a 500 with the others already ended and no token, and should be sent again.
- Of two such sign-ins at the same moment, only one is left. But if one of that person's older sessions is writing just then, both may be, since both gave the password.
- A person has at most 20 sessions. Signing in once more ends the one that has gone unused for longest, without notice.
- A session's last use is noted only about once a minute. So its idle hour can end up to a minute early, and a 21st session can end one that was used in the last minute.
- An invitation lasts a week. Inviting someone again before they join replaces their code.
- When a referee ends their other sessions or changes their password, every unused invitation is cancelled, whoever made it, and even if no session was ended. Signing out, a session running out, a refused password change and an official's or a clerk's request cancel none.
- A cancelled code is refused just as an unknown one is. The person stays listed as not joined, and can be invited again under the same name. Those who have joined stay.
- A join that races a cancellation is either refused, or complete before the phone gets its answer.
- Nobody can reset another's password, since they could then sign as them. An official or a clerk who forgets theirs is disabled first, and then invited under a new name.
- Disabling an account is final, and leaves its signatures, so certified marks stay certified.
- A disabled official's pending marks need a referee's countersignature, or else one official's correction and another's countersignature. Nobody can countersign a disabled referee's until they're corrected, since any new account may be the same person.
- No route disables a referee, since a thief could use it first. A start with `DISABLE_REFEREE` set to their name does, before the server answers anything. That ends their sessions on every copy of the server, and cancels every unused invitation.
- That name is matched as at sign-in, and an empty one counts as unset. Naming a referee who is already disabled does nothing, and `REFEREE_NAME` never brings one back.
- If that name isn't a referee's, or no working referee would be left, the server says which, disables and cancels nothing, and exits with a failure. A new referee in `REFEREE_NAME` is added first, and stays even then.
- A start that finds no working referee and adds none names `REFEREE_NAME` and exits with 2, even if what's wrong is `REFEREE_PASSWORD`, which it then names too.
- Each meet has its own database.
