// A referee brings back a withdrawn mark.
import keys
import tasks
import server/scenarios { Reply, anonymous, start, wait }
import ./scenes {
  FreshMeet, add_jump, add_referee, add_sprint, blames, hand_time, joined, legal_jump, rows_of,
  signed_in, steps_of, try_correct, try_countersign, try_disable, try_enter, try_offset,
  try_restore, try_withdraw, until_answered, with_meet,
}

with scenarios
with Keys, keys.KeyChecks = scenes.fake_keys()

// Ann enters a mark, and Bo countersigns it a little later.
fn certify(meet: FreshMeet, event_id: Int, fields: Str) {
  id = try_enter(meet.ann, event_id, fields).int_at("id")
  wait(1s)
  expect try_countersign(meet.bo, id).status() == 200
  wait(1s)
}

fn fields_of(reply: Reply, names: Str) -> Text {
  names.words().map(name => reply.json_at(name)).join(" ")
}

test "a certified mark comes back just as it stood, and the history says who did that and why" {
  with_meet(meet => {
    (rita, cleo) = (meet.rita, joined("cleo", "clerk"))
    certify(meet, meet.jump, `"metres":7.50,"wind_mps":1.0`)
    (shown, list) = (rita.get("/marks/1").body, cleo.get("/certified.csv").body)
    expect try_withdraw(rita, 1, 1, "Foul").status() == 204

    restored = try_restore(rita, 1, 1, "Appeal upheld")
    expect restored.status() == 200 and restored.body == shown and not restored.contains("reason")
    expect fields_of(restored, "status revision entered_by countersigned_by")
      == `"certified" 1 "ann" "bo"`
    expect cleo.get("/certified.csv").body == list and list.ends_with(",false,2\r\n")

    expect rows_of(cleo, "/history.csv?after=2", "step action by revision reason metres list")
      == ["3|withdrawn|rita|1|Foul|7.50|removed", "4|restored|rita|1|Appeal upheld|7.50|added"]
    expect steps_of(cleo, 1, "action reason changed")[3] == "restored|Appeal upheld|-"
  })
}

test "a pending mark comes back pending, with its own revision's reason and warning" {
  with_meet(meet => {
    (ann, rita, jump) = (meet.ann, meet.rita, meet.jump)
    _ = try_enter(ann, jump, `"metres":7.50,"wind_mps":2.4`)
    _ = try_correct(ann, 1, 1, jump, `"metres":7.50,"wind_mps":1.9`, "Misread the gauge")
    _ = try_withdraw(rita, 1, 2)
    expect fields_of(try_restore(rita, 1, 2), "status revision entered_by reason was_rejected")
      == `"pending" 2 "ann" "Misread the gauge" true`

    expect try_countersign(ann, 1, 2).status() == 409
    expect try_countersign(meet.bo, 1, 2).status() == 200
    expect steps_of(ann, 1, "step action list")[2..]
      == ["3|withdrawn|-", "4|restored|-", "5|countersigned|added"]
  })
}

test "a certified rejection comes back as one, and stays off the ordinary list" {
  with_meet(meet => {
    (rita, sprint) = (meet.rita, add_sprint("100 m", 100))
    _ = try_offset(rita, 100, "0.24")
    certify(meet, sprint, `"seconds":10.2,"timing":"hand"`)
    _ = try_withdraw(rita, 1)
    expect fields_of(try_restore(rita, 1), "official_mark status verdict was_rejected")
      == `10.44 "certified" "wind_missing" false`

    expect steps_of(rita, 1, "action list")[2..] == ["withdrawn|-", "restored|-"]
    expect rows_of(rita, "/certified.csv", "id").is_empty()
    expect rows_of(rita, "/certified.csv?include_rejected=true", "id wind_mps") == ["1|NWI"]
  })
}

test "a restoration that's refused changes nothing" {
  with_meet(meet => {
    (ann, rita) = (meet.ann, meet.rita)
    _ = try_enter(ann, meet.jump, legal_jump)
    standing = try_restore(rita, 1)
    expect standing.status() == 409 and standing.text_at("code") == "not_withdrawn"
    _ = try_withdraw(rita, 1)

    for by in [ann, joined("cleo", "clerk")] {
      for id in [1, 99] { expect try_restore(by, id).status() == 403 }
    }

    expect try_restore(anonymous(), 1).status() == 401
    unexplained = ["", "   ", "x".repeat(501)].map(reason => try_restore(rita, 1, 1, reason))
    for reply in unexplained + [rita.post("/marks/1/restore", `{"revision":1}`)] {
      expect reply.status() == 400 and reply.text_at("field") == "reason"
    }

    stale = try_restore(rita, 1, 2)
    expect stale.status() == 409 and stale.text_at("code") == "stale_revision"
    expect try_restore(rita, 99).status() == 404

    expect ann.get("/marks/1").status() == 404
    expect rows_of(ann, "/history.csv", "step action") == ["1|entered", "2|withdrawn"]
  })
}

test "a withdrawal and a restoration take the same fields, and are refused alike" {
  with_meet(meet => {
    _ = try_enter(meet.ann, meet.jump, legal_jump)
    for verb in ["withdraw", "restore"] {
      path = "/marks/1/{verb}"
      expect blames(meet.rita.post(path, `{"reason":"Foul"}`), "revision")
      extra = meet.rita.post(path, `{"revision":1,"reason":"Foul","more":1}`)
      expect extra.status() == 400 and extra.text_at("code") == "unknown_name"

      refusal = meet.ann.post(path, `{"revision":1,"reason":"Foul"}`)
      expect refusal.status() == 403
      expect refusal.text_at("error") == "only a referee can {verb} a mark"
      if verb == "withdraw" { expect try_withdraw(meet.rita, 1).status() == 204 }
    }

    expect rows_of(meet.ann, "/history.csv", "step").size == 2
  })
}

test "a restored mark is like any other, and no other comes back with it" {
  with_meet(meet => {
    (rita, jump) = (meet.rita, meet.jump)
    for _ in 0..2 { certify(meet, jump, legal_jump) }
    for id in [1, 2] { _ = try_withdraw(rita, id) }
    replies = [try_restore(rita, 1), try_withdraw(rita, 1), try_restore(rita, 1)]
    expect replies.map(reply => reply.status()) == [200, 204, 200]
    expect rows_of(rita, "/certified.csv", "id") == ["1"]

    corrected = try_correct(rita, 1, 1, jump, `"metres":7.45,"wind_mps":1.0`)
    expect fields_of(corrected, "status revision") == `"pending" 2`
    expect rows_of(rita, "/history.csv?after=6", "step mark_id list")
      == ["7|1|added", "8|1|removed", "9|1|added", "10|1|removed"]
    expect try_enter(meet.ann, jump, legal_jump).int_at("id") == 3
  })
}

test "an earlier revision doesn't come back, and nor do its signatures" {
  with_meet(meet => {
    certify(meet, meet.jump, legal_jump)
    corrected = try_correct(meet.rita, 1, 1, meet.jump, legal_jump)
    _ = try_withdraw(meet.rita, 1, 2)
    expect try_restore(meet.rita, 1, 1).text_at("code") == "stale_revision"

    restored = try_restore(meet.rita, 1, 2)
    expect restored.body == corrected.body and restored.text_at("status") == "pending"
  })
}

test "a clerk who catches up can be told to add a restored mark that they already have" {
  with_meet(meet => {
    certify(meet, meet.jump, legal_jump)
    _ = try_withdraw(meet.rita, 1)
    certify(meet, meet.jump, legal_jump)
    _ = try_restore(meet.rita, 1)
    expect rows_of(meet.ann, "/certified.csv", "id step") == ["1|2", "2|5"]
    expect rows_of(meet.ann, "/history.csv?after=5", "mark_id list") == ["1|added"]
  })
}

// ## When the meet has changed since the withdrawal

test "a mark can't come back once its event is deleted, even to a new one of the same name" {
  with_meet(meet => {
    certify(meet, meet.jump, legal_jump)
    _ = try_withdraw(meet.rita, 1)
    expect meet.rita.delete("/events/{meet.jump}").status() == 204
    _ = add_jump("Long jump")

    refusal = try_restore(meet.rita, 1)
    expect refusal.status() == 409 and refusal.text_at("code") == "event_deleted"
    expect meet.ann.get("/marks/1").status() == 404 and steps_of(meet.ann, 1, "step").size == 3
  })
}

test "a hand time only comes back while its own offset is in force, and then holds that in place" {
  with_meet(meet => {
    (rita, sprint) = (meet.rita, add_sprint("100 m", 100))
    _ = try_offset(rita, 100, "0.24")
    certify(meet, sprint, hand_time)
    certify(meet, sprint, `"seconds":10.2,"timing":"automatic","wind_mps":1.0`)
    for id in [1, 2] { _ = try_withdraw(rita, id) }

    // The last of these would give the same official mark.
    for seconds in ["0.14", "0.25", "0.239"] {
      expect try_offset(rita, 100, seconds).status() == 200
      refusal = try_restore(rita, 1)
      expect refusal.status() == 409 and refusal.text_at("code") == "offset_changed"
      expect refusal.contains("an offset of 0.240")
    }

    expect meet.ann.get("/marks/1").status() == 404 and steps_of(meet.ann, 1, "step").size == 3
    expect try_restore(rita, 2).json_at("official_mark") == "10.20"

    _ = try_offset(rita, 100, "0.24")
    expect try_restore(rita, 1).json_at("official_mark") == "10.44"
    expect try_offset(rita, 100, "0.14").status() == 409
  })
}

test "signers who have been disabled count just as if the mark had never been withdrawn" {
  with_meet(meet => {
    for by in [meet.rita, meet.rita, meet.ann] { _ = try_enter(by, meet.jump, legal_jump) }

    certified = try_countersign(meet.ann, 1)
    for id in 1..=3 { _ = try_withdraw(meet.rita, id) }
    _ = try_disable(meet.rita, "ann")
    add_referee("ruth", disabling: "rita")
    ruth = signed_in("ruth")
    expect try_restore(meet.rita, 1).status() == 401
    expect try_restore(ruth, 1).body == certified.body

    for id in [2, 3] {
      expect try_restore(ruth, id).text_at("status") == "pending"
      expect try_countersign(meet.bo, id).status() == 403
    }

    expect try_countersign(ruth, 2).status() == 403
    expect try_countersign(ruth, 3).text_at("status") == "certified"
  })
}

// ## Retries, races and faults

test "a mark is restored once, whether the request is retried or sent ten times at once" {
  set_time_limit(5m)
  with_meet(meet => {
    rita = meet.rita
    certify(meet, meet.jump, legal_jump)
    _ = try_withdraw(rita, 1)
    for _ in 0..2 {
      expect try_restore(rita.with_header("idempotency-key", "k"), 1).status() == 200
    }

    expect steps_of(rita, 1, "step").size == 4

    // A retry that comes after another withdrawal doesn't undo that one.
    _ = try_withdraw(rita, 1)
    expect try_restore(rita.with_header("idempotency-key", "k"), 1).text_at("code")
      == "already_done"

    statuses = tasks.map_index(10, _ => try_restore(rita, 1).status())
    expect statuses.sorted() == [200] + List.filled(9, 409)
    start([])
    expect rows_of(rita, "/certified.csv", "id") == ["1"]
    expect rows_of(rita, "/history.csv", "step").size == 6
  })
}

test "of a restoration and a change to its offset or its event, exactly one wins" {
  with_meet(meet => {
    (rita, sprint, deletes_event) = (meet.rita, add_sprint("100 m", 100), each(false, true))
    _ = try_offset(rita, 100, "0.24")
    certify(meet, sprint, hand_time)
    _ = try_withdraw(rita, 1)
    statuses = simulate(
      only: [],
      () => tasks.map_index(
        2,
        i => until_answered(() => match i {
          0 => try_restore(rita, 1)
          else => if deletes_event {
            rita.delete("/events/{sprint}")
          } else {
            try_offset(rita, 100, "0.14")
          }
        }).status(),
      ),
    )

    expect (statuses[0], statuses[1], rita.get("/marks/1").status()) is (200, 409, 200)
      | (409, 200 | 204, 404)
  })
}

test "a restoration is saved whole, with its step, or not at all, whatever fails" {
  set_time_limit(5m)
  with_meet(meet => {
    certify(meet, meet.jump, legal_jump)
    shown = meet.ann.get("/marks/1").body
    _ = try_withdraw(meet.rita, 1)
    reply = simulate(() => try_restore(meet.rita, 1))

    is_restored = meet.ann.get("/marks/1").status() != 404
    if reply.end is :status(200) { expect is_restored }
    expect try_restore(meet.rita, 1).status() == if is_restored { 409 } else { 200 }
    expect meet.ann.get("/marks/1").body == shown
    expect steps_of(meet.ann, 1, "step action list")[3..] == ["4|restored|added"]
  })
}
