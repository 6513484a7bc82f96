# Notes

## Open questions about the spec
- **Does "up to the next hundredth" move a time that is already a whole hundredth?** We say no: 10.2 + 0.24 is 10.44, and 10.2 + 0.241 is 10.45.
- **Does the certified list include rejections that two officials have signed?** Not unless the clerk asks for them, so that nobody takes a rejected mark for a record.
- **Can a hand time be eligible?** The spec converts it and doesn't bar it, so wind alone decides. The list shows how each mark was timed, for a federation that bars them.
- **What makes two officials different?** Two accounts, and the list names both. The referee is trusted to give each person one working account at a time. A disabled account may have been the countersigner's own, so only a referee can countersign a mark that it entered.
- **Can the referee be trusted not to sign twice?** We assume so. A referee can invite a made-up official, or use a real one's code first, and then give both signatures. The real one finds only that their code is refused. Stopping that would take someone else to deliver the codes.
- **Should ending a referee's other sessions cancel the invitations made from them?** It doesn't. Whoever finds a referee's tablet signed in can invite themselves, and join afterward. So the referee has to check `GET /people`, and disable any stranger.
- **Should a referee be removable?** None is, so a referee's stolen password can't be revoked once the thief has changed it.
- **Should what's corrected or withdrawn be kept?** It isn't. An official can replace a pending mark's illegal or missing reading with a legal one, and the countersigner sees only that the revision is higher. A withdrawn mark leaves no trace in the meet's data, even if it was certified.
- **Should a performance that's entered twice be refused?** It isn't, since an athlete can match their own mark. If two officials each enter it, and both entries are countersigned, it's listed twice.
- **Does one server hold several meets?** The spec speaks of "the meet database", so each meet has its own.

## What must always hold
1. A mark whose wind reading is missing is never eligible, and is never treated as calm.
2. A mark is wind-legal exactly when its reading, in tenths of a metre per second, is at most its event's limit.
3. A hand time is converted by adding the event's offset and then rounding up to the next hundredth, never down.
4. A decision counts as certified only once two different officials have signed it.
5. My signature never stands on a mark that I didn't see, and nobody signs for me.
6. The clerk's list has every certified, eligible mark, and no other.
7. Once I end my other sessions, the tablet that I left can do nothing as me.

## Other rules that a user would notice
- An automatic time has no offset, and is rounded up to the hundredth too.
- Times and offsets take up to three decimal places, a jump two and wind one. A value with more is refused, and never rounded.
- A time is at most 24 hours, a jump 1,000 m, a sprint 10,000 m and an offset 0 to 60 s. A reading is within 99.9 m/s of calm, and a limit within 9.9. An athlete's or an event's name has up to 200 characters, and is kept exactly as it's sent, so "100 m" and "100 M" are two events.
- A jump isn't timed, so one that's sent with `timing` is refused.
- A rejected mark is kept and countersigned like any other. In the CSV a missing reading is `NWI`, since a spreadsheet takes a blank for 0.
- Any official may correct a pending mark, as when its reading turns up. Only a referee may correct a certified one, which is then pending again.
- A correction replaces the earlier values, and withdrawing a mark deletes it.
- An event can't be edited, and can be deleted only while it has no marks. To change an offset, first withdraw the hand times at its distance.
- The list can be downloaded at any time, and has what's certified at that moment, in the order of events and then of entry.
- A session ends after an hour without use, or 24 hours after signing in. Ending one leaves the signatures that it made.
- If a tablet is saving a signature just as its session is ended, either that's refused, or it's saved before the phone gets its answer.
- A person has at most 20 sessions. Signing in once more ends the one that has gone unused for longest, without notice.
- An invitation lasts a week. Inviting someone again before they join replaces their code.
- Nobody can reset another's password, since they could then sign as them. Someone who forgets theirs is disabled first, and then invited under a new name.
- Disabling an account is final, and leaves its signatures. Its pending marks need a referee's countersignature, or else one official's correction and another's countersignature. A referee can't be disabled.
