// The routes by which officials enter, read, countersign, correct, withdraw and restore marks.
import error
import format
import json { Json }
import server/db { Page, Tx }
import server/http { Created }
import server/owned
import server/verbs { Verbs }
import ./access { Official }
import ./decisions { Decision }
import ./judging { Entry, Mark, Terms }
import ./reports { Report, Status, View }
import ./steps
import ./wording { Reason }

// A request that's sent again with the same idempotency-key isn't done twice, and is shown the
// decision as it then stands.
pub fn add_routes(edit router: http.Router<Text>) {
  router.read("GET /marks", list_marks)
  router.query("GET /marks/:id", show_mark)
  router.change_then("POST /marks", enter, show_entered)
  router.change_then("POST /marks/:id/countersign", countersign, find_view)
  router.change_then("PUT /marks/:id", correct, find_view)
  router.change("POST /marks/:id/withdraw", withdraw)
  router.change_then("POST /marks/:id/restore", restore, find_view)
}

// The id of the mark that a change wrote, from which its reply is made.
type Saved = http.Noted<db.NoNote, Int>

fn saved(id: Int) -> Saved { http.Noted { note: (), reply: id } }

data Filter is http.Query { event_id: Int? = none, status: Status? = none }

fn list_marks(_: Official, filter: Filter, paging: owned.Wanted<200>) -> Page<View> {
  var rows = reports.all()
  if filter.event_id is some(event_id) { rows = rows.where("event_id = {event_id}") }
  if filter.status is some(status) {
    rows = rows.where("(countersigner_id is not null) = {status == :certified}")
  }

  page = db.page<Report>(rows, "id", paging.page())
  Page { items: page.items.map(report => report.view()), next: page.next }
}

fn find_view(_: Official, edit tx: Tx, id: Int) -> View? {
  tx.find<Report>(reports.all(), id).map(report => report.view())
}

fn show_mark(official: Official, edit tx: Tx, id: Int) -> View {
  error.found(find_view(official, edit tx, id))
}

fn show_entered(official: Official, edit tx: Tx, id: Int) -> Created<View>? {
  Created(try find_view(official, edit tx, id))
}

fn find_terms(edit tx: Tx, event_id: Int) -> Terms? {
  tx.one<Terms>("""
    select event.kind, event.wind_limit_mps, hand_offset.seconds as offset_seconds
    from {access.events()}
    left join {access.offsets()} on hand_offset.distance_m = event.distance_m
    where event.id = {event_id}
    """)
}

fn judge_for_event(edit tx: Tx, entry: Entry) -> Mark {
  claim if succeeds { result.entry == entry }

  terms = find_terms(edit tx, entry.event_id)
  judging.judge(entry, error.check_field("event_id", terms, "isn't one of this meet's events"))
}

fn enter(official: Official, edit tx: Tx, entry: Entry) -> Saved {
  // What's signed is what was sent, so a reading that's missing stays missing.
  claim before Decision.enter(_, _, mark) { mark.entry == entry }

  mark = judge_for_event(edit tx, entry)
  id = decisions.new_id(edit tx)
  decisions.update(edit tx, official, id, :enter(mark))
  saved(id)
}

// The revision that the caller has read.
data Seen is Json { revision: Int }

fn countersign(official: Official, edit tx: Tx, id: Int, seen: Seen) -> Saved {
  claim before Decision.countersign(_, _, revision) { revision == seen.revision }

  decisions.update(edit tx, official, id, :countersign(seen.revision))
  saved(id)
}

// A whole entry, so that a reading that's left out is missing, and isn't kept from the last one.
data Correction is Json { revision: Int, reason: Reason, entry: format.Flat<Entry> }

fn correct(official: Official, edit tx: Tx, id: Int, correction: Correction) -> Saved {
  claim before Decision.correct(_, _, revision, mark, reason) {
    revision == correction.revision
      and mark.entry == correction.entry.value
      and reason == correction.reason
  }

  mark = judge_for_event(edit tx, correction.entry.value)
  decisions.update(edit tx, official, id, :correct(correction.revision, mark, correction.reason))
  saved(id)
}

// The revision that a referee withdraws or restores, and why.
data Ruling is Json { revision: Int, reason: Reason }

fn withdraw(official: Official, edit tx: Tx, id: Int, ruling: Ruling) {
  claim before Decision.withdraw(_, _, revision, reason) {
    revision == ruling.revision and reason == ruling.reason
  }

  decisions.update(edit tx, official, id, :withdraw(ruling.revision, ruling.reason))
}

fn restore(official: Official, edit tx: Tx, id: Int, ruling: Ruling) -> Saved {
  claim before Decision.restore(_, _, revision, reason, _, _) {
    revision == ruling.revision and reason == ruling.reason
  }

  // It changes just the mark that was named, and from that mark's own history.
  claim decisions.update.calls.size <= 1
  claim before decisions.update(_, _, changed, change) {
    changed == id
      and change is :restore(_, _, given, _)
      and any steps.last_signings(_, mark_id) returned found { mark_id == id and found == given }
  }

  signings = steps.last_signings(edit tx, id)
  terms = if signings.first() is some(last) {
    find_terms(edit tx, last.mark.entry.event_id)
  } else {
    none
  }

  decisions.update(edit tx, official, id, :restore(ruling.revision, ruling.reason, signings, terms))
  saved(id)
}
