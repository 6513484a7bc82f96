// Runs generated meets through the server and through a plain model, and compares all that each
// shows. The model is written from SPEC.md, NOTES.md and README.md, and shares no code with the
// server.
import csv
import json
import keys
import server/scenarios { Reply, TestClient }
import ./athletics { Wind }
import ./scenes {
  add_jump, add_referee, add_sprint, entry, is_refused_as_beyond, joined, referee, signed_in,
  try_countersign, try_enter, try_offset, try_restore, try_withdraw, with_server,
}

with scenarios
with Keys, keys.KeyChecks = scenes.fake_keys()

// The model counts wind in tenths, times and offsets in thousandths, and jumps in hundredths.

// Two events share a distance and two a limit, so a mark that's given the wrong one's terms shows.
table Event | id: Int | distance_m: Int? | limit: Int {
  dash      | 1       | 100              | 20
  long_jump | 2       | none             | 20
  furlong   | 3       | 200              | 15
  decathlon | 4       | 100              | 40
}

type Official = ann | bo | rita | ruth  // Rita and Ruth are the referees.
type Reading = Int where -2 <= it <= 41
type Amount = Int where 9_990 <= it <= 10_010
data Attempt { event: Event, amount: Amount, is_by_hand: Bool, wind: Reading? }

// A request names its mark by a position, which wraps around.
type Request =
  | enter(by: Official, attempt: Attempt)
  | countersign(by: Official, position: u8, is_stale: Bool)
  | correct(by: Official, position: u8, is_stale: Bool, attempt: Attempt)
  | withdraw(by: Official, position: u8, is_stale: Bool)
  | restore(by: Official, position: u8, is_stale: Bool)
  | set_offset(is_for_200_m: Bool, thousandths: u8)
  | disable_rita

type Requests = List<Request> where it.size <= 12

data Mark {
  id: Int,
  revision: Int,
  attempt: Attempt,
  signers: List<Official>,
  reason: Text? = none,
  earlier: List<Attempt> = [],
  certifying_step: Int = 0,
}

// What's said of a mark or a step, by name. A value that it lacks is left out.
type Facts = Map<Text, Text>

// A withdrawn mark is put aside, with the values that it had.
data Withdrawn { mark: Mark, values: Facts }

data Meet {
  marks: List<Mark> = [],
  withdrawn: List<Withdrawn> = [],
  offsets: Map<Int, Int> = Map(),
  is_rita_disabled: Bool = false,
  history: List<Facts> = [],
}

fn decimal(units: Int, places: Int) -> Text {
  (sign, scale) = (if units < 0 { "-" } else { "" }, 10.pow(places))
  "{sign}{units.abs() / scale}.{(units.abs() % scale).zero_pad(places)}"
}

// Returns the distance whose offset it needs, if it's a hand time.
fn Attempt.hand_distance(self) -> Int? {
  if @is_by_hand { @event.distance_m } else { none }
}

fn Attempt.timing(self) -> Str {
  if @is_by_hand { "hand" } else { "automatic" }
}

fn Attempt.fields(self) -> Text {
  measured = if @event == :long_jump {
    "\"metres\":{decimal(@amount, 2)}"
  } else {
    "\"seconds\":{decimal(@amount, 3)},\"timing\":\"{@timing()}\""
  }

  if @wind is some(wind) { "{measured},\"wind_mps\":{decimal(wind, 1)}" } else { measured }
}

fn Attempt.verdict(self) -> Str {
  wind = @wind else return "wind_missing"
  if wind > @event.limit { "wind_assisted" } else { "eligible" }
}

fn Meet.lacks_offset(self, attempt: Attempt) -> Bool {
  attempt.hand_distance() is some(distance) and not @offsets.has(distance)
}

// Returns what both the list and a reply have to say of a mark.
fn Meet.facts(self, mark: Mark) -> Facts {
  var facts = @values(mark.attempt)
  facts["id"] = "{mark.id}"
  facts["was_rejected"] = "{mark.earlier.any(each => each.verdict() != "eligible")}"
  facts["entered_by"] = mark.signers[0].name
  if mark.signers.get(1) is some(second) { facts["countersigned_by"] = second.name }
  facts
}

fn Meet.values(self, attempt: Attempt) -> Facts {
  var facts = Facts()
  facts["event"] = attempt.event.name
  facts["athlete"] = "athlete {attempt.amount}"
  facts["verdict"] = attempt.verdict()
  facts["wind_limit_mps"] = decimal(attempt.event.limit, 1)
  if attempt.wind is some(wind) { facts["wind_mps"] = decimal(wind, 1) }
  if attempt.event == :long_jump {
    facts["metres"] = decimal(attempt.amount, 2)
    facts["official_mark"] = decimal(attempt.amount, 2)
    return facts
  }

  var time: Int = attempt.amount
  if attempt.hand_distance() is some(distance) {
    offset = @offsets.get(distance) else panic("a hand time is only taken once it has an offset")
    facts["offset_seconds"] = decimal(offset, 3)
    time += offset
  }

  while time % 10 != 0 { time += 1 }
  facts["seconds"] = decimal(attempt.amount, 3)
  facts["timing"] = attempt.timing()
  facts["official_mark"] = decimal(time / 10, 2)
  facts
}

fn Mark.is_listed(self) -> Bool { @signers.size == 2 and @attempt.verdict() == "eligible" }

// Adds a step to the history. A mark has no `before` when it's entered or restored, and no `after`
// when it's withdrawn.
fn Meet.note(
  edit self,
  action: Str,
  by: Official,
  before: Mark?,
  after: Mark?,
  reason: Text? = none,
) {
  mark = after else before else panic("a step is about a mark")
  var facts = @values(mark.attempt)
  facts["step"] = "{@history.size + 1}"
  facts["mark_id"] = "{mark.id}"
  facts["action"] = action
  facts["by"] = by.name
  facts["revision"] = "{mark.revision}"
  if reason is some(given) { facts["reason"] = given }

  (was_listed, is_listed) = (before?.is_listed() == true, after?.is_listed() == true)
  if was_listed != is_listed {
    facts["list"] = if is_listed { "added" } else { "removed" }
  }

  if before is some(earlier) {
    was = @values(earlier.attempt)
    changed = "event athlete seconds timing metres wind_mps".words()
      .filter(name => was.get(name) != facts.get(name))
    if not changed.is_empty() {
      facts["changed"] = changed.join(" ").replace("event", "event_id")
    }
  }

  @history.push(facts)
}

// Sends the request to the server, expects the status that the model gives, and updates the model.
fn Meet.send(edit self, request: Request, clients: [TestClient]) {
  match request {
    :enter(by, attempt) => {
      athlete = "athlete {attempt.amount}"
      reply = try_enter(clients[Int(by)], attempt.event.id, attempt.fields(), athlete)
      if @is_done(by, reply, if @lacks_offset(attempt) { 409 } else { 201 }) {
        mark = Mark { id: reply.int_at("id"), revision: 1, attempt, signers: [by] }
        @note("entered", by, none, mark)
        @marks.push(mark)
      }
    }
    :countersign(by, position, is_stale) => {
      at = wrapped(@marks, position) else return
      mark = @marks[at]
      reply =
        try_countersign(clients[Int(by)], mark.id, mark.revision - if is_stale { 1 } else { 0 })
      status = if is_stale or mark.signers.has(by) or mark.signers.size == 2 {
        409
      } else if @is_rita_disabled and mark.signers[0] == :rita {
        403
      } else {
        200
      }

      if @is_done(by, reply, status) {
        @marks[at].signers.push(by)
        @note("countersigned", by, mark, @marks[at])
        @marks[at].certifying_step = @history.size
      }
    }
    :correct(by, position, is_stale, attempt) => {
      at = wrapped(@marks, position) else return
      mark = @marks[at]
      status = if is_stale or @lacks_offset(attempt) {
        409
      } else if mark.signers.size == 2 and by is :ann | :bo {
        403
      } else {
        200
      }

      revision = mark.revision - if is_stale { 1 } else { 0 }
      fields = "\"revision\":{revision},\"reason\":\"reason {position}\",{attempt.fields()}"
      body = entry(attempt.event.id, fields, "athlete {attempt.amount}")
      if @is_done(by, clients[Int(by)].put("/marks/{mark.id}", body), status) {
        @marks[at] = Mark {
          id: mark.id,
          revision: revision + 1,
          attempt,
          signers: [by],
          reason: "reason {position}",
          earlier: mark.earlier + [mark.attempt],
        }

        @note("corrected", by, mark, @marks[at], "reason {position}")
      }
    }
    :withdraw(by, position, is_stale) => {
      at = wrapped(@marks, position) else return
      mark = @marks[at]
      revision = mark.revision - if is_stale { 1 } else { 0 }
      reply = try_withdraw(clients[Int(by)], mark.id, revision, "reason {position}")
      status = if by is :ann | :bo { 403 } else if is_stale { 409 } else { 204 }
      if @is_done(by, reply, status) {
        @note("withdrawn", by, mark, none, "reason {position}")
        @withdrawn.push(Withdrawn { mark, values: @values(mark.attempt) })
        @marks.remove(at)
      }
    }
    :restore(by, position, is_stale) => {
      candidates = @withdrawn.map(each => each.mark) + @marks
      at = wrapped(candidates, position) else return
      mark = candidates[at]
      revision = mark.revision - if is_stale { 1 } else { 0 }
      reply = try_restore(clients[Int(by)], mark.id, revision, "reason {position}")
      is_as_it_stood = @withdrawn.get(at)?.values == @values(mark.attempt)
      status = if by is :ann | :bo {
        403
      } else if is_stale or not is_as_it_stood {
        409
      } else {
        200
      }

      if @is_done(by, reply, status) {
        @note("restored", by, none, mark, "reason {position}")
        @withdrawn.remove(at)
        @marks.push(mark)
        @marks.sort_by(each => each.id)
      }
    }
    :set_offset(is_for_200_m, thousandths) => {
      (distance, offset) = (if is_for_200_m { 200 } else { 100 }, Int(thousandths))
      is_in_use = @marks.any(mark => mark.attempt.hand_distance() == distance)
      is_refused = is_in_use and @offsets.get(distance) != offset
      reply = try_offset(clients[Int(Official.ruth)], distance, decimal(offset, 3))
      if @is_done(:ruth, reply, if is_refused { 409 } else { 200 }) { @offsets[distance] = offset }
    }
    :disable_rita => {
      add_referee("ruth", disabling: "rita")
      @is_rita_disabled = true
    }
  }
}

fn wrapped(marks: [Mark], position: u8) -> Int? {
  if marks.is_empty() { none } else { Int(position) % marks.size }
}

// `status` is the one that's expected if the caller is still let in.
fn Meet.is_done(self, by: Official, reply: Reply, status: Int) -> Bool {
  expect reply.status() == if by == :rita and @is_rita_disabled { 401 } else { status }
  reply.status() < 300
}

fn Meet.expect_shown(self, official: TestClient) {
  shown = json.parse(official.get("/marks").body)
  expect shown.at("items").items().count() == @marks.size
  for at, mark in @marks {
    var expected = @facts(mark), actual = Map<Text, Text>()
    expected["event_id"] = "{mark.attempt.event.id}"
    expected["revision"] = "{mark.revision}"
    if mark.reason is some(reason) { expected["reason"] = reason }
    expected["status"] = if mark.signers.size == 2 { "certified" } else { "pending" }
    for member in shown.at("items").item(at).entries() {
      (name, value) = (member.name, member.value)
      if not name.ends_with("_at") { actual[name] = value.as_text() else value.json() }
    }

    expect actual == expected
  }
}

fn Meet.expect_listed(self, clerk: TestClient, include_rejected: Bool) {
  rows = csv.rows(clerk.get("/certified.csv?include_rejected={include_rejected}").body, ',')
  listed = @marks
    .filter(mark => mark.signers.size == 2)
    .filter(mark => include_rejected or mark.attempt.verdict() == "eligible")
    .sorted_by(mark => mark.attempt.event.id)
  expect rows.size == listed.size + 1
  for at, mark in listed {
    var expected = @facts(mark), actual = Map<Text, Text>()
    expected["step"] = "{mark.certifying_step}"
    if mark.attempt.wind is none { expected["wind_mps"] = "NWI" }
    for column, name in rows[0] {
      cell = rows[at + 1][column]
      if not cell.is_empty() and name != "certified_at" { actual[name] = cell }
    }

    expect actual == expected
  }
}

// Returns a download's rows, less their blank cells.
fn download(clerk: TestClient, path: Str) -> List<Facts> {
  rows = csv.rows(clerk.get(path).body, ',')
  rows[1..].map(cells => {
    var facts = Facts()
    for column, name in rows[0] {
      if not cells[column].is_empty() { facts[name] = cells[column] }
    }

    facts
  })
}

fn Meet.expect_history(self, clerk: TestClient) {
  var rows = download(clerk, "/history.csv"), expected = copy @history
  for edit row in rows { _ = row.swap_remove("at") }
  for edit facts in expected { _ = facts.get_or_insert("wind_mps", "NWI") }
  expect rows == expected
}

// The clerk is given just the steps that follow one which exists, and is refused any other.
fn Meet.expect_catching_up_from(self, clerk: TestClient, after: Int) {
  path = "/history.csv?after={after}"
  if after <= @history.size {
    expect download(clerk, path).map(row => row["step"])
      == @history[after..].map(row => row["step"])
  } else {
    expect is_refused_as_beyond(clerk.get(path), last: @history.size)
  }
}

// Returns the cells that a row of the list and a step have in common.
fn values_in(row: Facts) -> List<Text?> {
  "event athlete official_mark verdict wind_mps wind_limit_mps timing seconds offset_seconds metres".words()
    .map(name => row.get(name))
}

// Brings a list that was downloaded earlier up to date, as README.md tells the clerk to.
fn caught_up(clerk: TestClient, list: [Facts]) -> Map<Text, List<Text?>> {
  var marks = Map.of(list, row => (row["id"], values_in(row)))
  highest = list.filter_map(row => row["step"].to_int()).max() else 0
  for step in download(clerk, "/history.csv?after={highest}") {
    if step.get("list") == "added" { marks[step["mark_id"]] = values_in(step) }
    if step.get("list") == "removed" { _ = marks.swap_remove(step["mark_id"]) }
  }

  marks
}

// Generated requests seldom get as far as a second signature, so each meet opens with a certified
// mark in every event, entered in reverse order, and an official's and a referee's that are
// pending. They seldom restore a mark either, so it also has a certified and a pending one that are
// withdrawn, and it ends by trying to restore all that are.
test "the server agrees with a plain model" (
  opening: [Attempt; 4],
  pending: Attempt,
  withdrawn: Attempt,
  requests: Requests,
  after: u8,
) {
  set_time_limit(5m)
  with_server(() => {
    add_referee("ruth")
    clients = [joined("ann"), joined("bo"), referee(), signed_in("ruth")]
    clerk = joined("cleo", "clerk")
    for event in Event.all {
      limit = Wind.units(event.limit)
      expect event.id
        == if event.distance_m is some(distance) {
          add_sprint(event.name, distance, limit)
        } else {
          add_jump(event.name)
        }
    }

    var meet = Meet {}
    meet.send(:set_offset(false, 240), clients)
    for by in [Official.rita, Official.ann] { meet.send(:enter(by, withdrawn), clients) }
    meet.send(:countersign(:bo, 0, false), clients)
    for _ in 0..2 { meet.send(:withdraw(:rita, 0, false), clients) }

    for at, event in Event.all.reversed() {
      meet.send(:enter(:ann, Attempt { ..opening[at], event }), clients)
      meet.send(:countersign(:bo, u8(meet.marks.size - 1), false), clients)
    }

    for by in [Official.bo, Official.rita] { meet.send(:enter(by, pending), clients) }
    var lists = List<List<Facts>>()
    for request in requests {
      lists.push(download(clerk, "/certified.csv"))
      meet.send(request, clients)
      meet.expect_listed(clerk, include_rejected: false)
    }

    lists.push(download(clerk, "/certified.csv"))
    for at in reverse 0..meet.withdrawn.size {
      meet.send(:restore(:ruth, u8(at), false), clients)
      lists.push(download(clerk, "/certified.csv"))
    }

    today = Map.of(download(clerk, "/certified.csv"), row => (row["id"], values_in(row)))
    for list in lists { expect caught_up(clerk, list) == today }

    meet.expect_history(clerk)
    for number in [Int(after), meet.history.size, meet.history.size + 1] {
      meet.expect_catching_up_from(clerk, number)
    }

    meet.expect_shown(clients[0])
    for include_rejected in [false, true] { meet.expect_listed(clerk, include_rejected) }
  })
}
