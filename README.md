# Record Eligibility Certifier

An HTTP service with which a track meet's officials decide which marks can stand as records. One official enters a sprint or a horizontal jump with its wind reading, the service gives its verdict, a second official countersigns, and the records clerk downloads the certified list. Every change to a mark is kept in its history. Each meet has its own Postgres database (14 or later).

## Running it

    stet build
    export REFEREE_NAME=rita REFEREE_PASSWORD='choose a long secret'
    kit/bin/with-database tmp/main

That serves http://127.0.0.1:8080 on a development database in data/. For a real meet, build with `stet release`, set `DATABASE_URL`, and serve it behind HTTPS with its names in `HOSTS` and `STET_BEHIND_PROXY=https`. `HOST` and `PORT` say where it listens.

Without `STET_BEHIND_PROXY`, everyone behind the proxy counts as one address. A stranger who keeps guessing Rita's password can then get her right one refused with 429. A guesser at her own address can still do that, even with it set.

The referee's account is made at the first start, and starting with another name adds another referee. A start that finds no working referee, and adds none, exits with 2 without listening. Later starts don't need `REFEREE_NAME` or `REFEREE_PASSWORD`.

In a second shell, take one mark from the track to the list:

    call() { curl -s "127.0.0.1:8080$2" -H "Authorization: Bearer $1" --json "$3" ${4:+-X $4}; }
    field() { python3 -c "import json, sys; print(json.load(sys.stdin)['$1'])"; }

    rita=$(call '' /login '{"name": "rita", "password": "choose a long secret"}' | field token)
    call $rita /events '{"name": "100 m", "kind": "sprint", "distance_m": 100, "wind_limit_mps": 2.0}'
    call $rita /offsets/100 '{"seconds": 0.24}' PUT

    code=$(call $rita /people '{"name": "ann", "role": "official"}' | field code)
    call '' /join '{"code": "'$code'", "password": "only ann knows this"}'
    ann=$(call '' /login '{"name": "ann", "password": "only ann knows this"}' | field token)

    call $ann /marks '{"event_id": 1, "athlete": "Ada", "seconds": 10.2, "timing": "hand", "wind_mps": 1.8}'
    call $rita /marks/1/countersign '{"revision": 1}'
    curl -s 127.0.0.1:8080/certified.csv -H "Authorization: Bearer $rita"

## Bringing back a withdrawn mark
A referee can undo a withdrawal, by naming the revision that was withdrawn and saying why:

    call $rita /marks/1/withdraw '{"revision": 1, "reason": "False start"}'
    call $rita /marks/1/restore '{"revision": 1, "reason": "Appeal upheld"}'

The mark comes back as it stood, with its id, revision, values and signatures, even if a signer has been disabled since. A certified mark is certified again, with the same row in `certified.csv`, and a pending one is pending. The history gains a `restored` step. If the performance was entered again in the meantime, withdraw that entry, or it can be listed twice.

It's a 404 for a mark that has no history, and otherwise a 409 for one that can't be restored:

| `code` | Why |
|-|-|
| `not_withdrawn` | The mark isn't withdrawn |
| `stale_revision` | Another revision was withdrawn |
| `event_deleted` | Its event has been deleted. A new one of the same name doesn't count, so enter the mark again |
| `offset_changed` | It's a hand time, and the offset at its distance has changed. Put the offset back if that was a mistake, or else enter the time again |

This also works for a mark that an older version withdrew, if it has a history. Once this version has started on a database, one from before restoring won't. Stop any that's still running, since it can't show a `restored` step.

## Keeping the clerk's list up to date
Each entry, countersignature, correction, withdrawal and restoration is a numbered step. Once you've downloaded `certified.csv`:

1. Find the highest number in its `step` column, or take 0 if it has no rows. If that's 3, download `/history.csv?after=3`.
2. Go through those steps in order. Where `list` is `added`, add the mark, with that row's values, in place of any that you have with that `mark_id`. You may already have a restored mark, since its row keeps the `step` that certified it. Where it's `removed`, take the mark with that `mark_id` off your list, if it's there. Skip the rest.
3. Next time, ask for the steps after the last one that you were given.

That gives today's list, even while officials are working. `list` is only about the ordinary list, so download `?include_rejected=true` afresh to see today's rejections.

In either CSV, text that a spreadsheet would run or change gets a `'` before it, as in `'=1+1` or `'007`. An apostrophe can also follow a line break inside a cell. A mark's own history, at `GET /marks/:id/history`, has the exact text.

## If the meet began before history was kept
At its first start, this version makes a step of each signature that stands, in order of signing. A mark above revision 1 begins with `corrected`, without a `reason` or `changed`. Anything earlier is unknown: the revisions that were replaced, whether they were rejected or on the list, and the marks that were withdrawn, which can't be restored. So `was_rejected` doesn't cover those, and the clerk has to download the list once more before catching up.

From then on a version without history won't start on that database, and one that's still running can't change a mark.

## If a referee leaves a tablet signed in
1. From another device, sign in with `"end_others": true`. That wins even if a script on the tablet keeps ending the other sessions, and it works for anyone's tablet. If it gets a 429, someone at your address is guessing your password, so sign in from another network. If you're already signed in there, you can also call `POST /sessions/end-others`, or change the password. Each of those cancels every unused invitation.
2. Check `GET /people`, because whoever has already joined stays. A stranger may have joined under a real official's name, so ask each person with `has_joined` whether that was them. Disable any other account, and look over the marks that it signed.
3. Invite again those who hadn't joined.

## If a referee's password is stolen or forgotten
No route can disable a referee, since a thief could use it first. Whoever runs the server does it, and it can't be undone.

1. Start the server again with the old referee's name in `DISABLE_REFEREE`, and a new referee unless another is left. The new name must be one that nobody in the meet has, even by invitation. If the new referee was an official until now, they should disable that account, and not countersign the marks that they entered from it.

       export DISABLE_REFEREE=rita REFEREE_NAME=ruth REFEREE_PASSWORD='another long secret'
       kit/bin/with-database tmp/main

   Before it answers anything, Rita is disabled, her sessions end on every copy of the server, and every unused invitation is cancelled. The settings can be left in place. If the name isn't a referee's, or no working referee would be left, the server says which and exits with 2, having disabled and cancelled nothing.
2. As the new referee, check `GET /people` and invite people again, as for a tablet above.
3. Look over the marks, the events and the offsets. Rita's signatures stay, and so does whatever a thief did. `GET /history.csv` shows what was done to the marks in her name. Restore any mark that shouldn't have been withdrawn.
4. Nobody can countersign a pending mark that Rita entered. Someone has to correct it, with the same values if they're right, and someone else then countersigns.

## Routes
A referee may do all that an official may, and an official all that a clerk may.

| Route | Who | What it takes, or does |
|-|-|-|
| `POST /login` | anyone | `name`, `password`. Gives a bearer `token`. With `"end_others": true` it also does all that `POST /sessions/end-others` does, and gives its counts |
| `POST /join` | anyone | an invitation's `code`, and a `password` |
| `POST /logout`, `GET /sessions` | clerk | ends this session, or lists the caller's |
| `POST /sessions/end-others` | clerk | ends all of the caller's other sessions, and counts them in `ended`. For a referee it also cancels every unused invitation, and `invitations_cancelled` counts the codes that worked until then |
| `POST /password` | clerk | `old_password`, `password`. Ends all their sessions, and gives a new `token`. For a referee it also cancels every unused invitation |
| `GET /certified.csv` | clerk | the certified, eligible marks. `?include_rejected=true` adds certified rejections |
| `GET /history.csv` | clerk | all of the meet's steps, in order. `?after=N` gives only those above N. An N above the last step gets a 400 with that step's number, or 0 if there's none |
| `GET /marks/:id/history` | clerk | a mark's steps, oldest first, even if it was withdrawn |
| `GET /events`, `GET /offsets` | official | the meet's set-up |
| `POST /marks` | official | `event_id`, `athlete`, `wind_mps` if there's a reading, and either `metres`, or `seconds` and `timing` (`automatic` or `hand`). Signs it as the caller |
| `GET /marks`, `GET /marks/:id` | official | filter the list by `event_id`, or by `status` (`pending` or `certified`) |
| `POST /marks/:id/countersign` | official | the `revision` that the caller has read. If the first signer has been disabled, it takes a referee. If that signer was a referee, nobody can, until the mark is corrected |
| `PUT /marks/:id` | official | that `revision`, a `reason` of 1 to 500 characters, and a whole new entry. The caller's signature replaces all earlier ones |
| `POST /marks/:id/withdraw` | referee | that `revision`, and a `reason`. The mark is then only in the history, until it's restored |
| `POST /marks/:id/restore` | referee | the `revision` that was withdrawn, and a `reason`. Gives the mark, which is back as it stood |
| `POST /events`, `DELETE /events/:id` | referee | `name`, `kind` (`sprint` or `jump`), `wind_limit_mps`, and a sprint's `distance_m` |
| `PUT /offsets/:distance_m` | referee | the `seconds` to add to a hand time at that distance |
| `POST /people` | referee | `name`, `role` (`official` or `clerk`). Gives a `code` to hand over |
| `GET /people`, `POST /people/:id/disable` | referee | lists the accounts, or shuts out an official or a clerk |

A mark's `verdict` is `eligible`, `wind_assisted` or `wind_missing`, and its `official_mark` is the converted time or the distance. Wind is in metres per second, to one place, and a headwind is negative. A name or a reason needs a visible character, and can't have a NUL. A corrected mark has its current revision's `reason`, and `was_rejected` says whether an earlier revision was `wind_assisted` or `wind_missing`. Lists of marks, events, offsets and a mark's steps come in pages: pass a reply's `next` as `?after=`. Send an `Idempotency-Key` header with a mark, so that a retry doesn't enter it twice. A key lasts a day, so look for the mark before retrying later than that. `GET /healthz` tells a load balancer that the server is up, and doesn't check the database.

A step has, where they apply:
- its number as `step`, and `mark_id`, `action` (`entered`, `countersigned`, `corrected`, `withdrawn` or `restored`), `by`, `at`, `reason` and `revision`
- `changed`, for a correction: which of `event_id`, `athlete`, `seconds`, `timing`, `metres` and `wind_mps` differ from the revision before
- `list`: `added` if it put the mark on the clerk's ordinary list, or `removed` if it took it off
- that revision's values, as in the clerk's columns from `event` to `metres`.

## What's proved
Judging a mark:
- A mark without a wind reading is never eligible. One with a reading is eligible exactly when that is at most the limit it's judged by.
- A hand time becomes the first whole hundredth that isn't below the time plus the offset. It's never faster than the same automatic time, and a slower hand time never overtakes a faster one with the same offset. Without an offset it's refused.
- A mark's `official_mark` always follows from its own time and offset, or for a jump from its own length. Only a hand time has an offset.

Signing and changing it:
- An entry or a correction has the very values that were sent, and only its maker's signature. So a new revision is never certified until it's countersigned.
- A countersignature is accepted exactly when it's for a pending mark's current revision, from someone who hasn't signed it. But if the first signer is a disabled official, only a referee's is accepted, and if they're a disabled referee, nobody's is.
- Nobody adds another's signature, except by restoring a mark. A mark's values never change while someone else's signature stays on it.
- A correction is accepted exactly when it's for the current revision and, if the mark is certified, it's a referee's. Nobody else can change a certified mark.
- Only a referee removes a mark. They can always withdraw its current revision, and no other.
- Only a referee restores a mark. That's accepted exactly when the mark is absent, the request names the revision that was found in its history, its event is still there, and a hand time's offset is unchanged. It comes back with that revision's values, and just the signatures that were found for it, with their times.

Its history:
- Each change makes exactly one step, with the right action, caller, revision and values. Corrections, withdrawals and restorations have a reason, and no other step does. A correction's `changed` is empty exactly when the entry is the same.
- A step says `added` exactly when it put the mark on the clerk's ordinary list, and `removed` exactly when it took it off. A mark on that list never changes without a `removed`.

Showing it:
- A mark is shown as certified exactly when it has two different signers. It's shown with its own revision, entry, official mark and verdict.
- Of the marks that the database returns, the clerk's list has exactly those with two different signers and, unless rejections were asked for, a legal wind reading. Each is there once, in order.
- Each cell in that list has its mark's own value, as do the cells from `event` to `metres` in `history.csv`. Numbers read back exactly, and a missing reading is neither a number nor a blank. This is before the CSV is escaped, which puts a `'` before text that a spreadsheet would run or change, such as `=1+1` or `007`.

Starting, and disabling a referee:
- The server doesn't listen unless its search for working referees has found one. That search is only tested, and is made only at the start, so it doesn't notice a referee who is later disabled by hand in the database.
- A start disables a referee only if it has found another who is working. It goes on to cancel the invitations exactly when it has disabled one. If any of that fails, the server doesn't listen.

The proofs stop at the database and the libraries. So these are only tested, or checked as it runs:
- **Finding and saving things.** That includes the mark that a request names, its event's limit and offset, its signers, and who is disabled and in what role. It also includes numbering the steps, and that the revision and signatures found for a restoration are the ones that were withdrawn.
- **Requests.** That one is read rightly, comes from whom it claims, and is let through by its route to the rules above. No proof is about who gets to sign in, or whether a session works.
- **The rest of the history.** Which fields `changed` names, all that `GET /marks/:id/history` shows, the other cells of `history.csv`, such as `by` and `list`, and that every step is sent.
- **The rest of disabling.** That it's done for the name in `DISABLE_REFEREE`, and what disabling and cancelling then do.

A signer is an account, and nothing shows that two accounts are two people.

## What's checked as it runs
- The database refuses a commit, from any program, in which:
  - a verdict disagrees with its wind reading, or an official mark with its time and offset, or a jump's length
  - a mark's limit isn't its own event's, or its offset isn't the one for that event's distance
  - a jump has a time, or a sprint has none
  - an official signs a mark twice, or a mark has a third signature
  - an offset changes while hand times rely on it
  - a step is altered or deleted
  - a signature is added, or a mark is added, restored, changed or deleted, without a step of its own
  - a signature is altered, moved or deleted, other than by its own mark's correction or withdrawal. The one exception is a stray signature that was put on a corrected, pending mark by hand before this rule, which can be taken off again.
- A mark's verdict and official mark are checked again whenever it or one of its steps is read. If one is wrong, the request fails, and the mark isn't shown.

## What's only tested
- That a valid mark is saved and read back, that the list's query finds every mark, the list's headings and escaping, and what the replies say. Generated meets are compared with a plain model, and a meet of 1,000 marks on the built server with a list that's worked out separately.
- That steps are numbered in order and without gaps, that a refusal or a retry adds none, that a clerk who catches up gets today's list, and that an `after` beyond the last step is refused. Generated meets are compared with a plain model, and on two copies of the built server a clerk follows 1,000 marks that are changed from 24 connections.
- Which names and reasons are accepted, that they're kept exactly, and that older ones can still be read. Text is drawn from each kind of character, and sent to each route that takes it.
- Finding a mark's `reason`, `was_rejected` and certifying `step`, and making steps of an older meet's signatures.
- That a restored mark and its row are just as they were before the withdrawal, and that no other mark changes. That includes retries, ten restorations at once, a race with a change to the offset or the event, and a fault at each step.
- Officials acting at once, lost replies and crashes, on entries, signatures, corrections and the downloads, and a withdrawal that races a countersignature.
- Who the caller is, which routes each role may use, how long sessions and invitations last, the limit on sessions, disabling, and that nobody else can tell where an official is signed in.
- Ending other sessions. That includes a tablet that countersigns, uploads, changes the password or ends the phone's session at the same moment, one whose idle hour is just running out, and a fault at each step.
- Ending them by signing in, while the tablet ends sessions, guesses the password, signs out, invites or countersigns. On the built server, the tablet calls from six connections without a pause, on the same copy and on another.
- Cancelling invitations. Generated sequences are compared with a plain model of which codes work, and a join, a new invitation or a fault is put in the middle of a cancellation.
- Disabling a referee, and each start that must fail, with its message and exit code. That includes a fault at each step of the start. On the built server, a thief keeps inviting on one copy while another shuts them out, and two copies start at once to disable each other's referee.
