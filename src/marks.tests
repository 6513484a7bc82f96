import keys
import tasks
import server/scenarios
import server/test_db
import ./scenes {
  add_jump, add_referee, add_sprint, blames, hand_time, joined, legal_jump, referee, rows_of,
  signed_in, try_correct, try_countersign, try_disable, try_end_others, try_enter, try_offset,
  try_withdraw, with_meet, with_server,
}

with scenarios
with Keys, keys.KeyChecks = scenes.fake_keys()

// ## Entering a mark

test "each mark is judged by its own event's limit" {
  with_server(() => {
    (ann, open, decathlon) =
      (joined("ann"), add_sprint("100 m", 100), add_sprint("Decathlon 100 m", 100, 4.0))
    for (event, wind, verdict) in [
      (open, "2.0", "eligible"),
      (open, "2.1", "wind_assisted"),
      (open, "3.0", "wind_assisted"),
      (open, "-3.0", "eligible"),
      (open, "0", "eligible"),
      (open, "null", "wind_missing"),
      (decathlon, "4.0", "eligible"),
      (decathlon, "4.1", "wind_assisted"),
    ] {
      reply = try_enter(ann, event, `"seconds":9.991,"timing":"automatic","wind_mps":` + wind)
      expect reply.status() == 201 and reply.text_at("verdict") == verdict
      expect reply.json_at("official_mark") == "10.00" and reply.text_at("entered_by") == "ann"
    }

    expect ann.get("/marks?event_id={decathlon}").int_at("items.size") == 2
    expect ann.get("/marks?after={ann.get("/marks?limit=5").text_at("next")}").int_at("items.size")
      == 3
  })
}

test "a missing reading is stored as missing" {
  with_server(() => {
    ann = joined("ann")
    id = try_enter(ann, add_jump("Long jump"), `"metres":7.52`).int_at("id")
    expect ann.get("/marks/{id}").text_at("verdict") == "wind_missing"
    expect test_db.rows("select count(*) from mark where wind_mps is null")[0][0] == "1"
  })
}

test "an entry that can't be read exactly is refused" {
  with_server(() => {
    (ann, jump) = (joined("ann"), add_jump("Long jump"))
    for fields in [
      `"metres":7.52,"wind_mps":2.04`,
      `"metres":7.52,"wind_mps":""`,
      `"metres":7.52,"wind_mps":100`,
      `"metres":7.52,"wind":1.0`,
      `"metres":7.52,"verdict":"eligible"`,
      `"metres":7.525`,
      `"metres":0`,
      hand_time,
    ] {
      expect try_enter(ann, jump, fields).status() == 400
    }

    expect try_enter(ann, jump, legal_jump, athlete: " ").status() == 400
    expect try_enter(ann, jump + 1, legal_jump).text_at("field") == "event_id"
    expect ann.get("/marks").int_at("items.size") == 0
  })
}

test "a hand time takes the offset for its event's distance" {
  with_server(() => {
    (ann, rita, short, long) =
      (joined("ann"), referee(), add_sprint("100 m", 100), add_sprint("200 m", 200))
    _ = try_offset(rita, 100, "0.24")
    expect try_enter(ann, long, hand_time).text_at("code") == "no_offset"

    _ = try_offset(rita, 200, "0.141")
    expect try_enter(ann, short, hand_time).json_at("official_mark") == "10.44"
    expect try_enter(ann, long, hand_time).json_at("official_mark") == "10.35"
  })
}

test "the set-up that a mark was judged by can't change under it" {
  with_server(() => {
    (rita, sprint) = (referee(), add_sprint("100 m", 100))
    for distance in [100, 200] { _ = try_offset(rita, distance, "0.24") }
    _ = try_enter(rita, sprint, hand_time)
    expect try_offset(rita, 100, "0.14").status() == 409
    expect try_offset(rita, 100, "0.24").status() == 200
    expect try_offset(rita, 200, "0.14").status() == 200
    expect rita.delete("/events/{sprint}").status() == 409
  })
}

test "a hand time that races a new offset ends up with the stored one" {
  with_server(() => {
    (ann, rita, sprint) = (joined("ann"), referee(), add_sprint("100 m", 100))
    _ = try_offset(rita, 100, "0.24")
    _ = simulate(only: [], () => tasks.map_index(2, i => {
      if i == 0 { try_enter(ann, sprint, hand_time) } else { try_offset(rita, 100, "0.14") }
    }))

    expect ann.get("/marks").json_at("items.0.offset_seconds")
      == ann.get("/offsets").json_at("items.0.seconds")
  })
}

test "a retry doesn't enter a mark twice, even if a reply is lost" {
  with_server(() => {
    (ann, jump) = (joined("ann").with_header("idempotency-key", "k"), add_jump("Long jump"))
    _ = simulate(only: [:lost_reply], () => try_enter(ann, jump, legal_jump))
    expect try_enter(ann, jump, legal_jump).status() == 201
    expect ann.get("/marks").int_at("items.size") == 1
  })
}

test "a key stands for one official's one entry, and a retry is shown the mark as it now stands" {
  with_meet(meet => {
    ann = meet.ann.with_header("idempotency-key", "k")
    bo = meet.bo.with_header("idempotency-key", "k")
    expect try_enter(ann, meet.jump, legal_jump, "Dee").int_at("id") == 1
    reused = try_enter(ann, meet.jump, legal_jump, "Eve")
    expect reused.status() == 409 and reused.text_at("code") == "key_reused"
    expect try_enter(bo, meet.jump, legal_jump, "Dee").int_at("id") == 2

    _ = try_correct(meet.rita, 1, 1, meet.jump, legal_jump, athlete: "Dee Lee")
    retried = try_enter(ann, meet.jump, legal_jump, "Dee")
    expect retried.status() == 201 and retried.int_at("revision") == 2
    expect retried.text_at("athlete") == "Dee Lee"

    _ = try_withdraw(meet.rita, 1, 2)
    late = try_enter(ann, meet.jump, legal_jump, "Dee")
    expect late.status() == 409 and late.text_at("code") == "already_done"
    expect rows_of(meet.rita, "/history.csv", "step").size == 4
  })
}

test "marks are listed by their event and their status together" {
  with_meet(meet => {
    (ann, long, triple) = (meet.ann, meet.jump, add_jump("Triple jump"))
    for event in [long, long, triple, triple] { _ = try_enter(ann, event, legal_jump) }
    for id in [1, 3] { _ = try_countersign(meet.bo, id) }
    for (status, id) in [("pending", 4), ("certified", 3)] {
      page = ann.get("/marks?event_id={triple}&status={status}")
      expect page.int_at("items.size") == 1 and page.int_at("items.0.id") == id
    }

    unknown = ann.get("/marks?event_id=99")
    expect unknown.status() == 200 and unknown.int_at("items.size") == 0
    expect blames(ann.get("/marks?status=withdrawn"), "status")
  })
}

// ## Countersigning

test "a decision is certified once a second official signs it" {
  with_server(() => {
    (ann, bo, cy) = (joined("ann"), joined("bo"), joined("cy"))
    entered = try_enter(ann, add_jump("Long jump"), legal_jump)
    id = entered.int_at("id")
    expect entered.text_at("status") == "pending"

    // Another device doesn't make another official.
    expect try_countersign(signed_in("ann"), id).text_at("code") == "already_signed"
    expect bo.get("/marks?status=pending").int_at("items.size") == 1
    expect bo.get("/marks?status=certified").int_at("items.size") == 0

    signed = try_countersign(bo, id)
    expect signed.text_at("status") == "certified" and signed.text_at("countersigned_by") == "bo"
    expect bo.get("/marks?status=pending").int_at("items.size") == 0
    expect bo.get("/marks?status=certified").int_at("items.size") == 1
    expect try_countersign(cy, id).text_at("code") == "already_certified"
    expect try_countersign(cy, id + 1).status() == 404
  })
}

test "an official who is given a new account can't countersign their own mark" {
  with_server(() => {
    id = try_enter(joined("ann"), add_jump("Long jump"), legal_jump).int_at("id")

    // Ann says that she has forgotten her password, and the referee does what NOTES.md says.
    expect try_disable(referee(), "ann").status() == 204
    new_ann = joined("ann 2")

    expect try_countersign(new_ann, id).status() == 403
    expect new_ann.get("/marks/{id}").text_at("status") == "pending"
  })
}

test "a disabled official's pending mark needs a referee, or two other officials" {
  with_server(() => {
    (ann, bo, cy, jump) = (joined("ann"), joined("bo"), joined("cy"), add_jump("Long jump"))
    ids = [ann, ann, cy].map(by => try_enter(by, jump, legal_jump).int_at("id"))
    expect try_disable(referee(), "ann").status() == 204

    expect try_countersign(bo, ids[0]).status() == 403
    expect try_countersign(referee(), ids[0]).text_at("status") == "certified"

    expect try_correct(bo, ids[1], 1, jump, legal_jump).text_at("entered_by") == "bo"
    expect try_countersign(cy, ids[1], 2).text_at("status") == "certified"

    // Other officials' marks are countersigned as usual.
    expect try_countersign(bo, ids[2]).text_at("status") == "certified"
  })
}

test "nobody can countersign a disabled referee's pending mark until it's corrected" {
  with_meet(meet => {
    id = try_enter(meet.rita, meet.jump, legal_jump).int_at("id")
    add_referee("ruth", disabling: "Rita")
    for by in [signed_in("ruth"), meet.ann] {
      refusal = try_countersign(by, id)
      expect refusal.status() == 403 and refusal.contains("must be corrected first")
    }

    expect try_correct(meet.ann, id, 1, meet.jump, legal_jump).status() == 200
    signed = try_countersign(meet.bo, id, 2)
    expect ["status", "entered_by", "countersigned_by"].map(field => signed.text_at(field))
      == ["certified", "ann", "bo"]
  })
}

test "a second signature doesn't make a rejected mark eligible" {
  with_server(() => {
    id = try_enter(joined("ann"), add_jump("Long jump"), `"metres":7.52`).int_at("id")
    signed = try_countersign(joined("bo"), id)
    expect signed.text_at("status") == "certified" and signed.text_at("verdict") == "wind_missing"
  })
}

test "a clerk, and a tablet whose session was ended, can't sign" {
  with_server(() => {
    (tablet, cleo, jump) = (joined("bo"), joined("cleo", "clerk"), add_jump("Long jump"))
    id = try_enter(referee(), jump, legal_jump).int_at("id")
    _ = try_end_others(signed_in("bo"))
    for (client, status) in [(cleo, 403), (tablet, 401)] {
      expect try_countersign(client, id).status() == status
      expect try_enter(client, jump, legal_jump).status() == status
    }
  })
}

test "when two officials countersign at once, only one does" {
  with_server(() => {
    id = try_enter(referee(), add_jump("Long jump"), legal_jump).int_at("id")
    officials = [joined("ann"), joined("bo")]
    statuses = simulate(only: [], () => {
      tasks.map_index(2, i => try_countersign(officials[i], id).status())
    })

    expect statuses.has(200) and statuses.has(409)
    expect referee().get("/marks/{id}").text_at("countersigned_by")
      == if statuses[0] == 200 { "ann" } else { "bo" }
  })
}

// ## Correcting and withdrawing

test "a correction is judged afresh, and has to be countersigned as it now stands" {
  with_server(() => {
    (ann, bo, jump) = (joined("ann"), joined("bo"), add_jump("Long jump"))
    id = try_enter(ann, jump, legal_jump).int_at("id")
    expect try_correct(bo, id, 1, jump, `"metres":7.25,"wind":1.0`).status() == 400

    corrected = try_correct(bo, id, 1, jump, `"metres":7.25`)
    expect corrected.text_at("verdict") == "wind_missing" and corrected.int_at("revision") == 2
    expect corrected.text_at("status") == "pending" and corrected.text_at("entered_by") == "bo"

    expect try_correct(ann, id, 1, jump, legal_jump).text_at("code") == "stale_revision"
    expect try_countersign(ann, id, 1).text_at("code") == "stale_revision"
    expect try_countersign(bo, id, 2).text_at("code") == "already_signed"
    expect try_countersign(ann, id, 2).text_at("status") == "certified"
  })
}

test "only a referee corrects a certified decision, which is then pending again" {
  with_server(() => {
    (ann, rita, jump) = (joined("ann"), referee(), add_jump("Long jump"))
    id = try_enter(ann, jump, legal_jump).int_at("id")
    _ = try_countersign(rita, id)
    expect try_correct(ann, id, 1, jump, `"metres":8.52,"wind_mps":1.0`).status() == 403

    corrected = try_correct(rita, id, 1, jump, `"metres":7.52,"wind_mps":2.1`)
    expect corrected.text_at("verdict") == "wind_assisted"
    expect corrected.text_at("status") == "pending" and not corrected.contains("countersigned_by")
    expect try_countersign(ann, id, 2).text_at("status") == "certified"
  })
}

test "a countersignature that races a correction never lands on the corrected mark" {
  with_server(() => {
    (ann, bo, jump) = (joined("ann"), joined("bo"), add_jump("Long jump"))
    id = try_enter(ann, jump, legal_jump).int_at("id")
    statuses = simulate(only: [], () => tasks.map_index(2, i => {
      reply = if i == 0 {
        try_countersign(bo, id)
      } else {
        try_correct(ann, id, 1, jump, `"metres":8.52`)
      }

      reply.status()
    }))

    shown = ann.get("/marks/{id}")
    outcome = (statuses[0], statuses[1], shown.text_at("status"), shown.json_at("metres"))
    expect outcome is (200, 403, "certified", "7.52") | (409, 200, "pending", "8.52")
  })
}

test "a referee withdraws a mark, and can then mend its offset" {
  with_server(() => {
    (ann, rita, sprint) = (joined("ann"), referee(), add_sprint("100 m", 100))
    _ = try_offset(rita, 100, "0.42")
    id = try_enter(ann, sprint, hand_time).int_at("id")
    _ = try_countersign(rita, id)
    expect try_withdraw(ann, id).status() == 403
    expect try_withdraw(rita, id).status() == 204
    expect try_withdraw(rita, id).status() == 404
    expect ann.get("/marks/{id}").status() == 404
    expect try_correct(ann, id, 1, sprint, hand_time).status() == 404

    expect try_offset(rita, 100, "0.24").status() == 200
    expect try_enter(ann, sprint, hand_time).json_at("official_mark") == "10.44"
  })
}

test "a mark shows its own revision's reason, and whether an earlier one was rejected" {
  with_meet(meet => {
    (ann, bo, jump) = (meet.ann, meet.bo, meet.jump)
    rejected = each(`"metres":7.52,"wind_mps":2.4`, `"metres":7.52`)
    entered = try_enter(ann, jump, legal_jump)
    expect entered.json_at("was_rejected") == "false" and not entered.contains("reason")
    expect try_correct(ann, 1, 1, jump, rejected, "first").json_at("was_rejected") == "false"
    expect try_correct(ann, 1, 2, jump, legal_jump, "second").json_at("was_rejected") == "true"

    for shown in [
      try_correct(ann, 1, 3, jump, legal_jump, "third"),
      try_countersign(bo, 1, 4),
      bo.get("/marks/1"),
    ] {
      expect ["reason", "was_rejected", "verdict"].map(field => shown.json_at(field))
        == [`"third"`, "true", `"eligible"`]
    }

    expect try_enter(ann, jump, legal_jump).json_at("was_rejected") == "false"
    expect bo.get("/marks").json_at("items.0") == bo.get("/marks/1").body
  })
}
