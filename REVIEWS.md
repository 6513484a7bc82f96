# Reviews

## 2027-01-07, at a7f646f
**No bug was found.**

### What was tried
All of it was on the built server and Postgres.
- Readings and times at each limit and in odd spellings, odd names and reasons, bad queries, and the routes for marks, set-up and people as a stranger, a clerk and an official.
- Retries with one `Idempotency-Key` after a withdrawal, a restoration, a correction and an upgrade. Restoring after the offset had changed, the event had gone, or a signer had been disabled.
- 16 connections changing the same marks and an offset on two copies, one of which was killed five times. Each of the 9,537 accepted changes to a mark made one step, the list matched a replay of the history, and a clerk who caught up from any of 175 downloads got the final list.
- Requests that were half sent when their session was ended, six joins with one code, replaced and cancelled codes, and starts with `DISABLE_REFEREE` that should and shouldn't work.
- Upgrading a meet from the last build without history, while that build was still running.
- 200,000 marks, whose list took 7 s and history 10 s, and a database failure partway through `history.csv`.

### For the owner to decide
Each of these was seen. README.md and NOTES.md didn't name the first four.
1. **Should a tablet be able to keep its owner from ending its session?** With a script on Bo's tablet calling `POST /sessions/end-others` ten times a second, Bo signed in from a phone and made the same call a second later. He got 401 five times out of five, and the tablet stayed signed in. The sure way out is to disable the account, which is final.
2. **Should the database guard a signature that's already there?** It accepts plain SQL that deletes one, or changes its signer or its mark. `update signature set mark_id = 14 where mark_id = 2 and capacity = 'countersigned'` took mark 2 off the list and certified mark 14 with no step, so a clerk who catches up would miss both. No route does this, and it takes the database's password.
3. **Should the clerk be told that a name in a CSV can gain an apostrophe?** The athletes `007`, `True` and `=1+1` come out as `'007`, `'True` and `'=1+1`. That protects a spreadsheet, but a script that matches names has to take it off.
4. **Does a very large list have to bear several downloads at once?** With 100,000 marks, two of six simultaneous downloads of `certified.csv` got a 500 for using too much CPU time. One at a time, all worked. That's far beyond a real meet.
5. **Is it still all right that a referee can certify a mark alone?** Rita invited a made-up official, used the code, and gave both signatures. An official who was disabled and came back as a referee also countersigned her own earlier mark.
6. **Should those whom a referee invited be shut out with that referee?** Rita's made-up official could still sign in after `DISABLE_REFEREE=rita`. Their withdrawn mark came back certified when the new referee restored it.
7. **Should a restoration warn of a duplicate?** Ada's time was withdrawn, entered and countersigned again, and then restored. It was listed twice, and nothing said so.
8. **Should `was_rejected` follow a performance that's entered again?** A jump without a reading was withdrawn, and entered again with a wind of 1.0. The new mark has `was_rejected` false, so its countersigner gets no warning.

## 2027-01-07, a second review, at 1d977c0
**No bug was found.** This one looked where the first didn't.

### What was tried
All of it was on the built server and Postgres, and some on the build from `stet release`.
- README.md's example calls as written, first starts with missing or bad referee settings, and four copies starting at once on an empty database.
- Repeated and misspelt JSON fields in entries and corrections, NULs and broken Unicode, odd `User-Agent`s, and people's names that differ only in case or in how an accent is encoded.
- One `Idempotency-Key` from two officials, for two marks, on two copies at once, and after a new session or password.
- A join racing a new invitation with another role, a sign-in racing a new password, and reading from another copy just after a session was ended.
- Cutting 2,441 database connections at random, 35 of them at a commit's reply. Each of the 798 accepted marks had just its four steps, and no step's number was skipped. A copy that froze while holding the step counter held up another for about 3 s.
- A `pg_dump` restored under another time zone, date style and client encoding, which gave the same two CSVs. The database refused `truncate`, deleting an offset in use, changing an event's limit or distance, and swapping a restored mark for another.
- 200 callers at once, a mark with 7,002 steps and the longest names and reasons, and paging through its history, 1,201 marks, 700 offsets and 702 events. A 26 MB `history.csv` came whole to a slow reader, and was broken off 19 s after another reader's session was ended.

### For the owner to decide
Each of these was seen, and the numbers go on from the first review's. In 10 to 12 the program doesn't do quite what NOTES.md says, in a way that an owner could fairly accept.

9. **Should README.md's set-up for HTTPS name `STET_BEHIND_PROXY`?** With only `HOSTS` set, as it says, everyone behind a proxy counts as one address. A stranger kept guessing Bo's password, with another `X-Forwarded-For` than Bo's. Bo's right password then got 429 three times out of three, while his tablet stayed signed in, so he couldn't have ended its session from a phone. With `STET_BEHIND_PROXY=https` he got in each time.
10. **Is a day long enough for an `Idempotency-Key`?** With the stored key aged by 24 hours, Ann's retry entered her jump a second time. A tablet that's switched off overnight could do that. NOTES.md says that a retry adds no step, and gives no limit.
11. **Does a session's last use have to be exact?** It's only noted about once a minute. Bo signed in 20 times, used the first session 2 s later, and signed in again. That ended the session that he had just used, and not the one unused for longest. With its stored times aged, another session ended 59 min 20 s after its last use.
12. **Should a first start without `REFEREE_NAME` fail?** It logs that there are no accounts and then serves, though rule 9 says that the meet always has a referee. Nobody can sign in until it's started again with one.
13. **Should `history.csv` refuse an `after` that's beyond the last step?** `?after=999999` gets 200 and no rows. So a clerk who mistypes the number, or uses another meet's, is told that nothing has changed.
14. **Is an apostrophe inside a reason all right?** This goes with 3. A reason with the lines `Two things:`, `- wind` and `- name` has `'- wind` and `'- name` in `history.csv`, so taking off a cell's first apostrophe doesn't always give back what was sent.
