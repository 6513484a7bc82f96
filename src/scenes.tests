// Helpers for the tests that run the real server beside an empty database, on a simulated network
// and clock.
import csv
import json { Json }
import keys { FakeKeys }
import sql
import server/db { Db, Schema }
import server/scenarios { Reply, TestClient, anonymous, as_user, start, wait }
import server/test_db
import ./athletics { Wind }
import ./database
import ./main

pub const first_referee: [Str] = ["REFEREE_NAME=rita", "REFEREE_PASSWORD=the password of rita"]

pub fn with_server(scene: fn()) {
  test_db.run(main.main, database.Migrations.steps, settings: first_referee, scene)
}

// A meet that's ready for its first mark, in which each person has just this one session.
pub data FreshMeet { rita: TestClient, ann: TestClient, bo: TestClient, jump: Int }

pub fn with_meet(scene: fn(FreshMeet)) {
  with_server(() => {
    rita = referee()
    for name in ["ann", "bo"] {
      expect try_join(invited(rita, name), password_of(name)).status() == 204
    }

    jump = try_add_jump(rita, "Long jump").int_at("id")
    scene(FreshMeet { rita, ann: signed_in("ann"), bo: signed_in("bo"), jump })
  })
}

// The test database accepts any client, so its password is empty.
pub fn fake_keys() -> FakeKeys { FakeKeys.with_keys([("DATABASE_URL", "".bytes)]) }

// A request that the database held up for too long gets a 503, which asks for it to be sent again.
pub fn until_answered(send: fn() -> Reply) -> Reply {
  loop {
    reply = send()
    if reply.end is not :status(503) { return reply }
    wait(1s)
  }
}

pub fn password_of(name: Str) -> Text { "the password of {name}" }

// `end_others` is left out of the request unless it's given.
pub fn try_login(name: Str, password: Str, end_others: Bool? = none) -> Reply {
  var login = json.object().put("name", name).put("password", password)
  if end_others is some(given) { login = login.put("end_others", given) }
  anonymous().post("/login", login.finish())
}

// Each call begins another session, as on another device.
pub fn signed_in(name: Str) -> TestClient {
  as_user(name).with_login(try_login(name, password_of(name)))
}

pub fn referee() -> TestClient { signed_in("rita") }

// Starts the server again with another referee. An empty `disabling` counts as unset.
pub fn add_referee(name: Str, disabling: Str = "") {
  start([
    "REFEREE_NAME={name}",
    "REFEREE_PASSWORD={password_of(name)}",
    "DISABLE_REFEREE={disabling}",
  ])
}

pub fn try_end_others(by: TestClient) -> Reply { by.post("/sessions/end-others", "") }

pub fn try_new_password(
  by: TestClient,
  old_password: Str,
  password: Str = "a fresh secret",
) -> Reply {
  change = json.object().put("old_password", old_password).put("password", password)
  by.post("/password", change.finish())
}

pub fn try_invite(by: TestClient, name: Str, role: Str) -> Reply {
  by.post("/people", json.object().put("name", name).put("role", role).finish())
}

// Invites an official, and returns their code.
pub fn invited(by: TestClient, name: Str) -> Text {
  try_invite(by, name, "official").text_at("code")
}

pub fn try_join(code: Str, password: Str) -> Reply {
  anonymous().post("/join", json.object().put("code", code).put("password", password).finish())
}

// Says whether a code gets the very answer that one which was never made does.
pub fn is_refused(code: Str) -> Bool {
  (reply, unknown) =
    (try_join(code, "a stranger's secret"), try_join("0".repeat(code.size), "a stranger's secret"))
  reply.status() == 403 and unknown.status() == 403 and reply.body == unknown.body
}

pub fn joined(name: Str, role: Str = "official") -> TestClient {
  expect try_join(try_invite(referee(), name, role).text_at("code"), password_of(name)).status()
    == 204
  signed_in(name)
}

pub data Person is Json { id: Text, name: Text, has_joined: Bool, is_disabled: Bool }

pub fn person(seen_by: TestClient, name: Str) -> Person {
  people = json.decode<List<Person>>(seen_by.get("/people").json_at("items"))
  people.first_where(each => each.name == name) else panic("nobody has that name")
}

pub fn try_disable(by: TestClient, name: Str) -> Reply {
  by.post("/people/{person(referee(), name).id}/disable", "")
}

pub fn try_add_sprint(by: TestClient, name: Str, distance_m: Int, limit: Wind = 2.0) -> Reply {
  event = json.object().put("name", name).put("kind", "sprint").put("distance_m", distance_m)
  by.post("/events", event.put("wind_limit_mps", limit).finish())
}

pub fn try_add_jump(by: TestClient, name: Str) -> Reply {
  event = json.object().put("name", name).put("kind", "jump").put("wind_limit_mps", 2)
  by.post("/events", event.finish())
}

// These two sign the referee in afresh, and return the event's id.
pub fn add_sprint(name: Str, distance_m: Int, limit: Wind = 2.0) -> Int {
  try_add_sprint(referee(), name, distance_m, limit).int_at("id")
}

pub fn add_jump(name: Str) -> Int { try_add_jump(referee(), name).int_at("id") }

pub fn try_offset(by: TestClient, distance_m: Int, seconds: Str) -> Reply {
  by.put("/offsets/{distance_m}", "\{\"seconds\":{seconds}}")
}

pub const hand_time: Str = `"seconds":10.2,"timing":"hand","wind_mps":1.0`
pub const legal_jump: Str = `"metres":7.52,"wind_mps":1.0`

// `fields` are the rest of the entry's JSON, as in `"metres":7.52`.
pub fn entry(event_id: Int, fields: Str, athlete: Str = "Ada") -> Text {
  "\{\"event_id\":{event_id},\"athlete\":{json.quote(athlete)},{fields}}"
}

pub fn try_enter(by: TestClient, event_id: Int, fields: Str, athlete: Str = "Ada") -> Reply {
  by.post("/marks", entry(event_id, fields, athlete))
}

pub fn try_countersign(by: TestClient, id: Int, revision: Int = 1) -> Reply {
  by.post("/marks/{id}/countersign", json.object().put("revision", revision).finish())
}

pub fn try_correct(
  by: TestClient,
  id: Int,
  revision: Int,
  event_id: Int,
  fields: Str,
  reason: Str = "A slip",
  athlete: Str = "Ada",
) -> Reply {
  correction = "\"revision\":{revision},\"reason\":{json.quote(reason)},{fields}"
  by.put("/marks/{id}", entry(event_id, correction, athlete))
}

pub fn try_withdraw(by: TestClient, id: Int, revision: Int = 1, reason: Str = "A foul") -> Reply {
  withdrawal = json.object().put("revision", revision).put("reason", reason)
  by.post("/marks/{id}/withdraw", withdrawal.finish())
}

pub fn try_restore(by: TestClient, id: Int, revision: Int = 1, reason: Str = "An appeal") -> Reply {
  restoration = json.object().put("revision", revision).put("reason", reason)
  by.post("/marks/{id}/restore", restoration.finish())
}

// Returns a line for each of a mark's steps, with the named fields joined by bars. One that the
// step lacks is a dash.
pub fn steps_of(reader: TestClient, id: Int, names: Str) -> List<Text> {
  page = json.parse(reader.get("/marks/{id}/history").body)
  page.at("items").items().map(step => {
    var fields = Map<Text, Text>()
    for field in step.entries() {
      fields[field.name] = field.value.as_text() else field.value.json()
    }

    names.words().map(name => fields.get(name) else "-").join("|")
  })
}

// Returns each row of a download, with the named columns joined by bars.
pub fn rows_of(reader: TestClient, path: Str, names: Str) -> List<Text> {
  rows = csv.rows(reader.get(path).body, ',')
  expect rows.all(cells => cells.size == rows[0].size)
  columns = names.words().map(name => rows[0].find(name) else panic("no column has that name"))
  rows[1..].map(cells => columns.map(at => cells[at]).join("|"))
}

pub fn blames(reply: Reply, field: Str) -> Bool {
  reply.status() == 400 and reply.contains("\"field\":\"{field}\"")
}

// Says whether a request for the history was refused for an `after` above the step `last`.
pub fn is_refused_as_beyond(reply: Reply, last: Int) -> Bool {
  reply.status() == 400
    and reply.text_at("field") == "after"
    and reply.text_at("error").ends_with("the last step, which is {last}")
}

// Sends a statement straight to the scene's database, and returns how many rows it changed.
pub fn by_hand(change: sql.Statement) -> Int {
  with db.Pool = db.new_pool(), Db = test_db.of_scene() { db.execute(change) }
}

// Makes a change by hand, and returns the name of the database's rule that refused it, if one did.
pub fn rule_broken_by(change: sql.Statement) -> Text? {
  _ = by_hand(change) catch e { return "{e.reason}".strip_prefix("it broke the rule ") }
  none
}

pub fn breaks_signature_rule(change: sql.Statement) -> Bool {
  rule_broken_by(change) is some(rule) and rule.starts_with("signature_")
}
