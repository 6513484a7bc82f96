import keys
import tasks
import server/scenarios { Reply, TestClient, anonymous, start }
import ./scenes {
  add_sprint, entry, hand_time, is_refused_as_beyond, joined, legal_jump, rows_of, steps_of,
  try_correct, try_countersign, try_disable, try_enter, try_offset, try_withdraw, until_answered,
  with_meet,
}

with scenarios
with Keys, keys.KeyChecks = scenes.fake_keys()

test "steps are numbered across the meet, and a mark's come in pages, oldest first" {
  with_meet(meet => {
    for _ in 0..2 { _ = try_enter(meet.ann, meet.jump, legal_jump) }
    _ = try_correct(meet.bo, 1, 1, meet.jump, `"metres":7.25,"wind_mps":1.0`)
    signed = try_countersign(meet.ann, 1, 2)
    _ = try_withdraw(meet.rita, 1, 2)

    cleo = joined("cleo", "clerk")
    expect steps_of(cleo, 1, "step mark_id action by revision list metres") == [
      "1|1|entered|ann|1|-|7.52",
      "3|1|corrected|bo|2|-|7.25",
      "4|1|countersigned|ann|2|added|7.25",
      "5|1|withdrawn|rita|2|removed|7.25",
    ]
    expect steps_of(cleo, 1, "at")[1..3]
      == ["entered_at", "countersigned_at"].map(at => signed.text_at(at))
    expect steps_of(cleo, 2, "step action") == ["2|entered"]

    rest = cleo.get("/marks/1/history?after={cleo.get("/marks/1/history?limit=3").text_at("next")}")
    expect rest.int_at("items.size") == 1 and rest.int_at("items.0.step") == 5
    expect cleo.get("/marks/99/history").status() == 404
    for path in ["/marks/1/history", "/history.csv"] {
      expect anonymous().get(path).status() == 401
    }
  })
}

test "steps keep their values when the offset changes and the event is deleted" {
  with_meet(meet => {
    sprint = add_sprint("100 m", 100)
    _ = try_offset(meet.rita, 100, "0.24")
    windy_time = `"seconds":10.2,"timing":"hand","wind_mps":2.1`
    id = try_enter(meet.ann, sprint, windy_time).int_at("id")
    expect try_withdraw(meet.rita, id).status() == 204

    expect try_offset(meet.rita, 100, "0.14").status() == 200
    expect meet.rita.delete("/events/{sprint}").status() == 204
    again = try_enter(meet.ann, add_sprint("100 m", 100, 4.0), windy_time)
    expect again.int_at("id") != id
    expect again.json_at("official_mark") == "10.34" and again.text_at("verdict") == "eligible"

    expect steps_of(
      meet.ann,
      id,
      "action list event offset_seconds official_mark wind_limit_mps verdict",
    )
      == [
        "entered|-|100 m|0.240|10.44|2.0|wind_assisted",
        "withdrawn|-|100 m|0.240|10.44|2.0|wind_assisted",
      ]
  })
}

test "a correction's step has its reason and what it changed, and a withdrawal's its reason" {
  with_meet(meet => {
    sprint = add_sprint("100 m", 100)
    _ = try_offset(meet.rita, 100, "0.24")
    _ = try_enter(meet.ann, meet.jump, legal_jump)
    _ = try_correct(meet.ann, 1, 1, meet.jump, `"metres":7.520,"wind_mps":1`, " Checked ")
    _ = try_correct(meet.ann, 1, 2, sprint, `"seconds":10.2,"timing":"hand"`, "Wrong row", "Bea")
    _ = try_withdraw(meet.rita, 1, 3, "🏁".repeat(500))
    expect steps_of(meet.ann, 1, "event reason changed") == [
      "Long jump|-|-",
      "Long jump| Checked |[]",
      `100 m|Wrong row|["event_id","athlete","seconds","timing","metres","wind_mps"]`,
      "100 m|{"🏁".repeat(500)}|-",
    ]
  })
}

test "a refused request adds no step" {
  with_meet(meet => {
    (ann, rita) = (meet.ann, meet.rita)
    _ = try_enter(ann, meet.jump, legal_jump)
    var unexplained: List<Reply> = [
      ann.put("/marks/1", entry(meet.jump, `"revision":1,` + legal_jump)),
      ann.put("/marks/1", entry(meet.jump, `"revision":1,"reason":null,` + legal_jump)),
      rita.post("/marks/1/withdraw", `{"revision":1}`),
    ]
    for reason in ["", "   ", "\u{a0}\n\u{3000}", "x".repeat(501)] {
      unexplained.push(try_correct(ann, 1, 1, meet.jump, legal_jump, reason))
      unexplained.push(try_withdraw(rita, 1, 1, reason))
    }

    for reply in unexplained {
      expect reply.status() == 400 and reply.text_at("field") == "reason"
    }

    expect try_withdraw(rita, 1, 1, "Postgres can't keep \u{0}").status() == 400
    expect try_withdraw(ann, 1).status() == 403
    expect try_withdraw(rita, 1, 2).status() == 409
    expect rita.delete("/marks/1").status() == 405
    expect try_countersign(ann, 1).status() == 409

    expect try_countersign(meet.bo, 1).status() == 200
    expect steps_of(ann, 1, "step action") == ["1|entered", "2|countersigned"]
  })
}

// ## The meet's history

test "a mark that's corrected, certified, corrected again and withdrawn leaves its whole story" {
  with_meet(meet => {
    (ann, bo, rita, cleo, jump) = (meet.ann, meet.bo, meet.rita, joined("cleo", "clerk"), meet.jump)
    entered = try_enter(ann, jump, `"metres":7.50,"wind_mps":2.4`)
    expect entered.json_at("was_rejected") == "false"
    _ = try_correct(ann, 1, 1, jump, `"metres":7.50,"wind_mps":1.9`, "Misread the gauge")
    expect ["reason", "verdict", "was_rejected"].map(field => bo.get("/marks/1").json_at(field))
      == [`"Misread the gauge"`, `"eligible"`, "true"]

    _ = try_countersign(bo, 1, 2)
    expect steps_of(cleo, 1, "step action by revision reason changed list wind_mps verdict") == [
      "1|entered|ann|1|-|-|-|2.4|wind_assisted",
      `2|corrected|ann|2|Misread the gauge|["wind_mps"]|-|1.9|eligible`,
      "3|countersigned|bo|2|-|-|added|1.9|eligible",
    ]
    expect cleo.get("/certified.csv").body.ends_with(",true,3\r\n")

    shorter = `"metres":7.45,"wind_mps":1.9`
    expect try_correct(rita, 1, 2, jump, shorter, "Remeasured", "Ada King").json_at("was_rejected")
      == "true"
    _ = try_countersign(ann, 1, 3)
    expect try_withdraw(rita, 1, 3, "Foul, seen on video").status() == 204
    expect rows_of(
      cleo,
      "/history.csv?after=3",
      "step action by reason revision changed list metres",
    )
      == [
        "4|corrected|rita|Remeasured|3|athlete metres|removed|7.45",
        "5|countersigned|ann||3||added|7.45",
        "6|withdrawn|rita|Foul, seen on video|3||removed|7.45",
      ]
    expect cleo.get("/history.csv?after=6").body
      == "\u{feff}step,mark_id,action,by,at,reason,revision,changed,list,event,athlete,official_mark,"
        + "verdict,wind_mps,wind_limit_mps,timing,seconds,offset_seconds,metres\r\n"

    expect ann.get("/marks/1").status() == 404
    for include_rejected in [false, true] {
      expect rows_of(cleo, "/certified.csv?include_rejected={include_rejected}", "id").is_empty()
    }

    expect steps_of(cleo, 1, "step at") == rows_of(cleo, "/history.csv", "step at")
    expect steps_of(cleo, 1, "step").size == 6
  })
}

test "a mark that's corrected to another event moves on the list, and only a CSV adds apostrophes" {
  with_meet(meet => {
    (cleo, sprint) = (joined("cleo", "clerk"), add_sprint("100 m", 100))
    _ = try_offset(meet.rita, 100, "0.24")
    for athlete in ["Ada", "007"] { _ = try_enter(meet.ann, meet.jump, legal_jump, athlete) }
    for id in 1..=2 { _ = try_countersign(meet.bo, id) }
    reason = "Two things:\n- event\n- time"
    _ = try_correct(meet.rita, 1, 1, sprint, hand_time, reason)
    _ = try_countersign(meet.bo, 1, 2)

    expect rows_of(cleo, "/certified.csv", "id athlete official_mark step")
      == ["2|'007|7.52|4", "1|Ada|10.44|6"]
    expect rows_of(cleo, "/history.csv", "reason")[4] == "Two things:\n'- event\n'- time"
    expect steps_of(cleo, 1, "reason")[2] == reason
  })
}

test "a rejected mark's steps don't touch the list" {
  with_meet(meet => {
    _ = try_enter(meet.ann, meet.jump, `"metres":7.50`)
    _ = try_countersign(meet.bo, 1)
    expect meet.bo.get("/certified.csv?include_rejected=true").body.ends_with(",false,2\r\n")

    calm = try_correct(meet.rita, 1, 1, meet.jump, `"metres":7.50,"wind_mps":0.0`)
    expect calm.text_at("status") == "pending" and calm.json_at("was_rejected") == "true"
    _ = try_countersign(meet.bo, 1, 2)
    expect rows_of(meet.bo, "/history.csv", "step changed list wind_mps")
      == ["1|||NWI", "2|||NWI", "3|wind_mps||0.0", "4||added|0.0"]
  })
}

test "a retry adds no step, a reason can't run as a formula, and the history outlasts a restart" {
  with_meet(meet => {
    (ann, bo, rita) = (
      meet.ann.with_header("idempotency-key", "a"),
      meet.bo.with_header("idempotency-key", "b"),
      meet.rita.with_header("idempotency-key", "c"),
    )
    for _ in 0..2 { expect try_enter(ann, meet.jump, legal_jump).status() == 201 }

    for _ in 0..2 {
      expect try_correct(bo, 1, 1, meet.jump, legal_jump, "=1+1").status() == 200
    }

    for _ in 0..2 {
      expect try_withdraw(rita, 1, 2, "Zoë \"Z\",\nsaw it").status() == 204
    }

    expect steps_of(ann, 1, "changed") == ["-", "[]", "-"]
    expect rows_of(ann, "/history.csv", "step reason") == ["1|", "2|'=1+1", "3|Zoë \"Z\",\nsaw it"]

    before = ann.get("/history.csv").body
    expect try_disable(meet.rita, "bo").status() == 204
    start([])
    expect ann.get("/history.csv").body == before
  })
}

test "`after` has to be a whole number, 0 or more" {
  with_meet(meet => {
    for after in ["-1", "1.5", "one", ""] {
      reply = meet.ann.get("/history.csv?after={after}")
      expect reply.status() == 400 and reply.text_at("field") == "after"
    }

    _ = try_enter(meet.ann, meet.jump, legal_jump)
    expect meet.ann.get("/history.csv").header("content-type") == "text/csv; charset=utf-8"
    expect rows_of(meet.ann, "/history.csv?after=0", "step") == ["1"]
  })
}

test "an `after` beyond the last step is refused, and gives that step's number" {
  with_meet(meet => {
    cleo = joined("cleo", "clerk")
    expect rows_of(cleo, "/history.csv?after=0", "step").is_empty()
    expect is_refused_as_beyond(cleo.get("/history.csv?after=1"), last: 0)

    for _ in 0..2 { _ = try_enter(meet.ann, meet.jump, legal_jump) }
    _ = try_countersign(meet.bo, 1)
    expect rows_of(cleo, "/history.csv?after=2", "step") == ["3"]
    expect rows_of(cleo, "/history.csv?after=3", "step").is_empty()
    for after in [4, 30, Int.max_value()] {
      expect is_refused_as_beyond(cleo.get("/history.csv?after={after}"), last: 3)
    }
  })
}

// ## Officials who act at once

test "a withdrawal that races a countersignature takes off the list just what was put on it" {
  with_meet(meet => {
    _ = try_enter(meet.ann, meet.jump, legal_jump)
    statuses = simulate(only: [], () => tasks.map_index(2, i => {
      until_answered(() => if i == 0 {
        try_countersign(meet.bo, 1)
      } else {
        try_withdraw(meet.rita, 1)
      }).status()
    }))

    // Bo is told 409 if his signature was saved, and the mark was gone before it could be shown.
    steps = steps_of(meet.ann, 1, "step action list")[1..].join(", ")
    expect (statuses[0], statuses[1], steps) is (404, 204, "2|withdrawn|-")
      | (200 | 409, 204, "2|countersigned|added, 3|withdrawn|removed")
  })
}

test "a clerk who downloads while two marks are certified misses neither" {
  with_meet(meet => {
    for _ in 0..2 { _ = try_enter(meet.ann, meet.jump, legal_jump) }
    replies = simulate(only: [], () => tasks.map_index(3, i => until_answered(() => match i {
      0 => try_countersign(meet.bo, 1)
      1 => try_countersign(meet.rita, 2)
      else => meet.ann.get("/certified.csv")
    })))

    listed = csv.rows(replies[2].body, ',')[1..]
    highest = listed.filter_map(cells => cells[cells.size - 1].to_int()).max() else 0
    added = rows_of(meet.ann, "/history.csv?after={highest}", "mark_id list")
      .filter_map(row => row.strip_suffix("|added").map(id => Text(id)))
    expect (listed.map(cells => cells[0]) + added).sorted() == ["1", "2"]
    expect rows_of(meet.ann, "/history.csv", "step") == ["1", "2", "3", "4"]
  })
}

test "a download of the history is whole or is refused, whatever fails" {
  set_time_limit(5m)
  with_meet(meet => {
    _ = try_enter(meet.ann, meet.jump, legal_jump)
    whole = meet.ann.get("/history.csv").body
    reply = simulate(() => meet.ann.get("/history.csv"))
    if reply.end is :status(200) { expect reply.body == whole }
  })
}
