# Reviews

## 2027-01-07, at a7f646f
**No bug was found.**

### What was tried
All of it was on the built server and Postgres.
- Readings and times at each limit and in odd spellings, odd names and reasons, bad queries, and the routes for marks, set-up and people as a stranger, a clerk and an official.
- Retries with one `Idempotency-Key` after a withdrawal, a restoration, a correction and an upgrade. Restoring after the offset had changed, the event had gone, or a signer had been disabled.
- 16 connections changing the same marks and an offset on two copies, one of which was killed five times. Each of the 9,537 accepted changes to a mark made one step, the list matched a replay of the history, and a clerk who caught up from any of 175 downloads got the final list.
- Requests that were half sent when their session was ended, six joins with one code, replaced and cancelled codes, and starts with `DISABLE_REFEREE` that should and shouldn't work.
- Upgrading a meet from the last build without history, while that build was still running.
- 200,000 marks, whose list took 7 s and history 10 s, and a database failure partway through `history.csv`.

### For the owner to decide
Each of these was seen. README.md and NOTES.md didn't name the first four.
1. **Should a tablet be able to keep its owner from ending its session?** With a script on Bo's tablet calling `POST /sessions/end-others` ten times a second, Bo signed in from a phone and made the same call a second later. He got 401 five times out of five, and the tablet stayed signed in. The sure way out is to disable the account, which is final.
2. **Should the database guard a signature that's already there?** It accepts plain SQL that deletes one, or changes its signer or its mark. `update signature set mark_id = 14 where mark_id = 2 and capacity = 'countersigned'` took mark 2 off the list and certified mark 14 with no step, so a clerk who catches up would miss both. No route does this, and it takes the database's password.
3. **Should the clerk be told that a name in a CSV can gain an apostrophe?** The athletes `007`, `True` and `=1+1` come out as `'007`, `'True` and `'=1+1`. That protects a spreadsheet, but a script that matches names has to take it off.
4. **Does a very large list have to bear several downloads at once?** With 100,000 marks, two of six simultaneous downloads of `certified.csv` got a 500 for using too much CPU time. One at a time, all worked. That's far beyond a real meet.
5. **Is it still all right that a referee can certify a mark alone?** Rita invited a made-up official, used the code, and gave both signatures. An official who was disabled and came back as a referee also countersigned her own earlier mark.
6. **Should those whom a referee invited be shut out with that referee?** Rita's made-up official could still sign in after `DISABLE_REFEREE=rita`. Their withdrawn mark came back certified when the new referee restored it.
7. **Should a restoration warn of a duplicate?** Ada's time was withdrawn, entered and countersigned again, and then restored. It was listed twice, and nothing said so.
8. **Should `was_rejected` follow a performance that's entered again?** A jump without a reading was withdrawn, and entered again with a wind of 1.0. The new mark has `was_rejected` false, so its countersigner gets no warning.
