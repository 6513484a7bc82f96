# Record Eligibility Certifier

This is an HTTP service with which a track meet's officials decide which marks can stand as records. One official enters a sprint or a horizontal jump with its wind reading. The service converts a hand time and gives its verdict, a second official countersigns, and the records clerk downloads the certified list. A referee sets up the meet and invites the others. Each meet has its own Postgres database (14 or later).

## Certifying a mark
These commands serve http://127.0.0.1:8080 on a development database, with Rita as the referee:

    stet build
    export REFEREE_NAME=rita REFEREE_PASSWORD='choose a long secret'
    kit/bin/with-database tmp/main

In a second shell, Rita sets up a sprint and invites Ann. Ann enters a hand time, and Rita countersigns it.

    call() { curl -s "127.0.0.1:8080$3" -X $2 -H "Authorization: Bearer $1" --json "$4"; }
    field() { python3 -c "import json, sys; print(json.load(sys.stdin)['$1'])"; }

    rita=$(call '' POST /login '{"name": "rita", "password": "choose a long secret"}' | field token)
    event=$(call $rita POST /events '{"name": "100 m", "kind": "sprint", "distance_m": 100, "wind_limit_mps": 2.0}' | field id)
    call $rita PUT /offsets/100 '{"seconds": 0.24}' > /dev/null

    code=$(call $rita POST /people '{"name": "ann", "role": "official"}' | field code)
    call '' POST /join '{"code": "'$code'", "password": "only ann knows this"}'
    ann=$(call '' POST /login '{"name": "ann", "password": "only ann knows this"}' | field token)

    mark=$(call $ann POST /marks '{"event_id": '$event', "athlete": "Ada", "seconds": 10.2, "timing": "hand", "wind_mps": 1.8}' | field id)
    call $rita POST /marks/$mark/countersign '{"revision": 1}' > /dev/null
    curl -s 127.0.0.1:8080/certified.csv -H "Authorization: Bearer $rita"

That prints the certified list, with your own time of signing:

    id,event,athlete,official_mark,verdict,wind_mps,wind_limit_mps,timing,seconds,offset_seconds,metres,entered_by,countersigned_by,certified_at,was_rejected,step
    1,100 m,Ada,10.44,eligible,1.8,2.0,hand,10.200,0.240,,ann,rita,2027-01-07T20:32:00.444702Z,false,2

- The `official_mark` is the converted time or the jump's length.
- The `verdict` is `eligible`, or else the mark is rejected as `wind_assisted` or `wind_missing`. Wind alone decides, so a hand time can be eligible. `was_rejected` says whether the mark was rejected before a correction.
- Wind is in metres per second, and a headwind is negative. A CSV shows a missing reading as `NWI`, since a spreadsheet takes a blank for 0.
- Text that a spreadsheet would run or change gets an apostrophe before it, as in `'=1+1` or `'007`, even after a line break inside a cell. A mark's own history has the exact text.

## Running a real meet
Build with `stet release`, and set `DATABASE_URL`. `HOST` and `PORT` say where the server listens. Serve it behind HTTPS, with its names in `HOSTS` and with `STET_BEHIND_PROXY=https`. Without that setting, everyone behind the proxy counts as one address, so a stranger who keeps guessing Rita's password can get her right one refused with 429.

Only the first start needs `REFEREE_NAME` and `REFEREE_PASSWORD`, and starting with another name adds another referee. A start that finds no working referee, and adds none, exits with 2 without listening.

## Routes
A referee may do all that an official may, and an official all that a clerk may. A mark begins at revision 1, and each correction makes another. Each change to a mark is kept in its history as a numbered *step*.

| Route | Who | What it does |
|-|-|-|
| `POST /login` | anyone | Takes a `name` and a `password`, and gives a bearer `token`. With `"end_others": true` it also does all that `POST /sessions/end-others` does, and gives its counts. |
| `POST /join` | anyone | Takes an invitation's `code` and a `password`. |
| `GET /healthz` | anyone | Says that the server is up, without checking the database. |
| `POST /logout`, `GET /sessions` | clerk | Ends this session, or lists the caller's. |
| `POST /sessions/end-others` | clerk | Ends the caller's other sessions, and counts them in `ended`. For a referee it also cancels every unused invitation, and counts those that still worked in `invitations_cancelled`. |
| `POST /password` | clerk | Takes the `old_password` and a new `password`. It ends all the caller's sessions, cancels invitations likewise, and gives a new `token`. |
| `GET /certified.csv` | clerk | Gives the certified, eligible marks. `?include_rejected=true` adds certified rejections. |
| `GET /history.csv` | clerk | Gives the meet's steps in order, or with `?after=N` those above N. An N above the last step gets a 400 with that step's number, or 0 if there's none. |
| `GET /marks/:id/history` | clerk | Gives a mark's steps, oldest first, even if it was withdrawn. |
| `GET /events`, `GET /offsets` | official | Gives the meet's set-up. |
| `POST /marks` | official | Enters and signs a mark. It takes `event_id`, `athlete`, `wind_mps` if there's a reading, and either a jump's `metres` alone, or a sprint's `seconds` and `timing` (`automatic` or `hand`). |
| `GET /marks`, `GET /marks/:id` | official | Shows marks. Filter the list by `event_id`, or by `status` (`pending` or `certified`). |
| `POST /marks/:id/countersign` | official | Takes the `revision` that the caller has read. If the first signer is a disabled official, only a referee can countersign. If they're a disabled referee, nobody can until the mark is corrected. |
| `PUT /marks/:id` | official | Corrects a mark, given that `revision`, a `reason` and a whole new entry. It's then pending, with just the caller's signature. Only a referee can correct a certified mark. |
| `POST /marks/:id/withdraw` | referee | Takes that `revision` and a `reason`. The mark is then only in the history. |
| `POST /marks/:id/restore` | referee | Takes the `revision` that was withdrawn and a `reason`, and gives the mark. |
| `POST /events`, `DELETE /events/:id` | referee | Adds or deletes an event, which has a `name`, a `kind` (`sprint` or `jump`), a `wind_limit_mps` and for a sprint a `distance_m`. |
| `PUT /offsets/:distance_m` | referee | Sets the `seconds` to add to a hand time at that distance. |
| `POST /people` | referee | Takes a `name` and a `role` (`official` or `clerk`), and gives a `code` to hand over. |
| `GET /people`, `POST /people/:id/disable` | referee | Lists the accounts, or shuts out an official or a clerk. |

Lists of marks, events, offsets and a mark's steps come in pages, so pass a reply's `next` as `?after=`. Send an `Idempotency-Key` header with a mark, so that a retry doesn't enter it twice. A key lasts a day, so look for the mark before retrying later than that.

A step has, where they apply, its number as `step`, and `mark_id`, `action` (`entered`, `countersigned`, `corrected`, `withdrawn` or `restored`), `by`, `at`, `reason`, `revision`, `list` and that revision's values. A correction's `changed` names the entry's fields that differ from the revision before, and its `reason` is also shown with the mark.

## During the meet

### Keeping the clerk's list up to date
1. Find the highest `step` in the `certified.csv` that you downloaded, or take 0 if it has no rows. If that's 3, download `/history.csv?after=3`.
2. Go through those steps in order. Where `list` is `added`, add the mark with that row's values, in place of any that you have with that `mark_id`, since you may already have a restored one. Where it's `removed`, take that mark off your list if it's there. Skip the rest.
3. Next time, ask for the steps after the last one that you were given.

That works even while officials are busy. A rejected mark is never `added`, so download `?include_rejected=true` afresh to see today's rejections.

### Bringing back a withdrawn mark
A restored mark comes back just as it stood, with its id, revision, values, `reason` and signatures, even if a signer has been disabled since. A certified one has the same row in `certified.csv`, down to its `step`, and a pending one has the usual limits on who may countersign it. If the performance was entered again in the meantime, withdraw that entry, or it can be listed twice.

Restoring gets a 404 for a mark that has no history, and a 409 in these cases:

| `code` | Why |
|-|-|
| `not_withdrawn` | The mark isn't withdrawn. |
| `stale_revision` | Another revision was withdrawn. |
| `event_deleted` | Its event has been deleted. A new one of the same name doesn't count, so enter the mark again. |
| `offset_changed` | It's a hand time, and its distance's offset has changed. Put the offset back, or enter the time again. |

### If a tablet is left signed in
1. From another device, sign in with `"end_others": true`. That wins even if a script on the tablet keeps ending the other sessions. If it gets a 429, someone at your address is guessing your password, so sign in from another network.
2. If you're a referee, check `GET /people`, because whoever has already joined stays. A stranger may have joined under a real official's name, so ask each person with `has_joined` whether that was them. Disable any other account, and look over the marks that it signed. Then invite again those who hadn't joined.

### If a referee's password is stolen or forgotten
No route can disable a referee, since a thief could use it first. Whoever runs the server does it, and it can't be undone.

1. Start the server again with the old referee's name in `DISABLE_REFEREE`, and a new referee unless another is left. The new name must be one that nobody in the meet has, even by invitation. If the new referee was an official until now, they should disable that account, and they're trusted not to countersign the marks that they entered from it.

       export DISABLE_REFEREE=rita REFEREE_NAME=ruth REFEREE_PASSWORD='another long secret'
       kit/bin/with-database tmp/main

   Before it answers anything, Rita is disabled, her sessions end on every copy of the server, and every unused invitation is cancelled. The settings can be left in place. If the name isn't a referee's, or no working referee would be left, the server says which and exits with 2, having disabled and cancelled nothing.
2. As the new referee, check the people as for a tablet above.
3. Look over the marks, the events and the offsets. Rita's signatures stay, and so does whatever a thief did. `GET /history.csv` shows what was done to the marks in her name. Restore any that shouldn't have been withdrawn.
4. Have someone correct each pending mark that Rita entered, with the same values if they're right, so that someone else can countersign it.

## What's proved
These are proved of judging a mark:
- A mark without a wind reading is never eligible. One with a reading is eligible exactly when that is at most the limit it's judged by.
- A hand time becomes the first whole hundredth that isn't below the time plus the offset, and is refused without an offset. It's never faster than the same automatic time, and never overtakes a faster hand time with the same offset.
- A mark's `official_mark` always follows from its own time and offset, or its length. Only a hand time has an offset.

These are proved of signing and changing it:
- An entry or a correction has the very values that were sent, and only its maker's signature.
- A countersignature is accepted exactly when it's for a pending mark's current revision, from someone who hasn't signed it, and within the limits above on a disabled first signer.
- Nobody adds another's signature, except by restoring a mark. A mark's values never change while someone else's signature stays on it.
- A valid correction is accepted exactly when it's for the current revision and, if the mark is certified, it's a referee's. Nobody else can change a certified mark.
- Only a referee removes a mark. They can always withdraw its current revision, and no other.
- Only a referee restores a mark. That's accepted exactly when the mark is absent, the request names the revision that was found in its history, its event is still there, and a hand time's offset is unchanged. It comes back with just the values and signatures that were found for that revision.
- Each change makes exactly one step, with the right action, caller, revision and values. Just corrections, withdrawals and restorations have a reason, and a correction's `changed` is empty exactly when the entry is the same.
- A step says `added` or `removed` exactly when it put the mark on the certified, eligible list or took it off. A mark on that list never changes without a `removed`.

These are proved of showing it:
- A mark is shown with its own revision, entry, official mark and verdict, and as certified exactly when it has two different signers. A signer is an account, and nothing shows that two accounts are two people.
- Of the marks that the database returns, the clerk's list has exactly those with two different signers and, unless rejections were asked for, a legal wind reading. Each is there once, in order.
- Before it's escaped, each cell in that list has its mark's own value, as do the cells from `event` to `metres` in `history.csv`. Numbers read back exactly, and a missing reading is neither a number nor a blank.

These are proved of starting:
- The server doesn't listen unless its search for working referees has found one. It searches only at the start, so it doesn't notice a referee who is later disabled by hand in the database.
- A start disables a referee only if it has found another who is working, and cancels the invitations exactly when it has disabled one. If any of that fails, the server doesn't listen.

## What's checked as it runs
A mark's verdict and official mark are checked again whenever it or one of its steps is read, and a wrong one fails the request. The database also refuses a commit, from any program, in which:
- a verdict disagrees with its wind reading, or an official mark with its time and offset, or a jump's length
- a mark's limit or offset isn't its own event's, a jump has a time, or a sprint has none
- an official signs a mark twice, or a mark has a third signature
- an offset changes while hand times rely on it
- a step is altered or deleted
- a signature is added, or a mark is added, restored, changed or deleted, without a step of its own
- a signature is altered, moved or deleted, other than by its own mark's correction or withdrawal.

## What's only tested
The proofs stop at the database and the libraries, so these are only tested:
- **Finding and saving things.** That covers a request's mark, its limit and offset, its signers, who is disabled, the working referees, and every mark that the list should have. It also covers a mark's `reason`, `was_rejected` and certifying `step`, and that a restoration finds just what was withdrawn and changes no other mark.
- **Requests and replies.** That covers how a request is read, which names and reasons are accepted, which routes each role may use, what the replies say, and the CSVs' headings and escaping.
- **The rest of the history.** That covers numbering the steps, sending them all, which fields `changed` names, all of `GET /marks/:id/history`, the other cells of `history.csv`, and that a clerk who catches up gets today's list.
- **Sessions and accounts.** No proof is about who gets to sign in, how long a session or an invitation lasts, ending or cancelling one, what disabling does, or that it's done to the name in `DISABLE_REFEREE`.
- **Upgrading an older database.**

The tests compare generated meets and invitations with plain models, and simulate officials who act at once, lost replies, crashes and database faults. The scripts in test/ run meets of 1,000 marks, a hostile tablet and a thief against the built server. `stet prove` checks the proofs, and `stet test --scripts` runs the tests.

## Older databases
The server upgrades a database when it starts. Stop any older server first. One from before restoring won't start on the upgraded database and can't show a `restored` step, and one from before history was kept can't change a mark there.

- If the meet began before history was kept, each signature that stands becomes a step, in order of signing, though never before its own entry. A mark above revision 1 begins with `corrected`, without a `reason` or `changed`. Anything earlier is unknown, so `was_rejected` doesn't cover it, and the clerk has to download the list once more before catching up. Marks that were withdrawn back then can't be restored, but any that has a history can.
- An invisible name or reason that was saved before those were refused is still shown, and its mark can be countersigned, withdrawn and restored. A correction has to give the athlete a visible name.
- A signature that was changed by hand before the database guarded them isn't put back, and doesn't stop the server from starting. Correct its mark and countersign it again. A stray one on a corrected, pending mark can still be deleted by hand, which is the one exception to that guard.
