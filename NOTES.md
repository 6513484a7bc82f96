# Notes

## What must always hold
1. A mark whose wind reading is missing is never eligible, and is never treated as calm.
2. A mark is wind-legal exactly when its reading, in tenths of a metre per second, is at most its event's limit.
3. A hand time is converted by adding the event's offset and then rounding up to the next hundredth, never down.
4. A decision counts as certified only once two different officials have signed it. So a referee who comes back under a new account can't countersign a mark that their disabled one entered.
5. Nobody signs for me, and my signature never stands on a mark that I didn't see, or counts toward a later revision.
6. The clerk's list has every certified, eligible mark, and no other. Applying the later steps' `added` and `removed` to an earlier download gives exactly that list, even while officials are working.
7. No mark or signature changes or goes without its step, and no step is ever altered or lost.
8. Only a referee brings a mark back. That changes no other mark, and the history always says who did it and why.
9. Once I end my other sessions, the tablet that I left can do nothing as me, and no code that was made on it lets anyone join.
10. If I sign in with my password and ask to end my other sessions, nothing that the tablet sends can keep it signed in or end my new session. The one exception is the limit on guessing: a tablet that guesses at `POST /login` from my own address can get my right password refused with 429, until I use another network.
11. A disabled referee can do nothing. The meet always has a referee who isn't disabled, and the server never answers for one that has none.

## Other rules that a user would notice

### Values
- A time that is already a whole hundredth stays: 10.2 + 0.24 is 10.44, and 10.2 + 0.241 is 10.45. An automatic time is rounded up too.
- Times and offsets take up to three decimal places, a jump two and wind one. A value with more is refused, and never rounded.
- A time is at most 24 hours, a jump 1,000 m, a sprint 10,000 m and an offset 0 to 60 s. A reading is within 99.9 m/s of calm, and a limit within 9.9.
- An athlete's or an event's name has up to 200 characters, and a reason 500. Each is kept exactly as it's sent, so "100 m" and "100 M" are two events.
- A new name or reason needs a character that isn't white space, a control character or default ignorable in Unicode, and can't have a NUL. A person's name has a stricter rule (`bad_name`), of up to 64 bytes with nothing invisible. Breaking either is a 400 that names the field.

### Marks
- A rejected mark is kept and countersigned like any other.
- A performance that's entered twice isn't refused, since an athlete can match their own mark. If both entries are certified, it's listed twice.
- A withdrawn mark's id is never given to another. Restoring isn't signing, so any referee may do it, and a mark can be withdrawn and restored any number of times.
- An event can't be edited, and can be deleted only while it has no marks. To change an offset, first withdraw the hand times at its distance.
- The list can be downloaded at any time, and has what's certified at that moment, in the order of events and then of entry.

### History
- Steps are numbered from 1 across the meet, without gaps, in the order in which they took effect. Even a correction that changes nothing is a step, but a refused request or a retry isn't.
- A step keeps its revision's values for good, and doesn't stand in the way of changing an offset or deleting an event.
- `history.csv` has the steps that there were when it was asked for. If the database fails partway through a long one, the connection is broken off, so that it doesn't look complete.
- `was_rejected` changes no verdict and bars no signature. It goes by the mark's own history, so a mark that's withdrawn and entered again starts afresh.

### Sessions
- A session ends after an hour without use, or 24 hours after signing in. Ending one leaves the signatures that it made.
- A person has at most 20 sessions. Signing in once more ends the one that has gone unused for longest, without notice.
- A session's last use is noted only about once a minute. So its idle hour can end up to a minute early, and a 21st session can end one that was used in the last minute.
- A signature or a join that races the ending of its session or its code is either refused, or saved before the phone gets its answer.
- If the database fails partway through a sign-in with `end_others`, it can get a 500 with the others already ended and no token, and should be sent again.
- Of two such sign-ins at the same moment, only one is left. But if one of that person's older sessions is writing just then, both may be, since both gave the password.

### People
- The referee is trusted to give each person one working account at a time, and not to invent an official or use a real one's code.
- An invitation lasts a week, and inviting someone again before they join replaces their code. A cancelled code is refused just as an unknown one is, and its person stays listed as not joined, and can be invited again.
- When a referee ends their other sessions in any way, every unused invitation is cancelled, whoever made it, and even if no session was ended. Signing out, a session running out and an official's or a clerk's request cancel none. A refused sign-in or password change ends and cancels nothing.
- Nobody can reset another's password, since they could then sign as them. An official or a clerk who forgets theirs is disabled first, and then invited under a new name.
- Disabling an account is final, and leaves its signatures, so certified marks stay certified.
- `DISABLE_REFEREE` is matched as a name is at sign-in, and does nothing if it's empty or names a referee who is already disabled. A new referee in `REFEREE_NAME` is added first, and stays even if the start then fails. `REFEREE_NAME` never brings back one who is disabled.
- A start that finds no working referee and adds none names `REFEREE_NAME` as it exits, even if what's wrong is `REFEREE_PASSWORD`, which it then names too.
