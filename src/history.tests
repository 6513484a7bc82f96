import keys
import server/scenarios { Reply, anonymous }
import ./scenes {
  add_sprint, entry, joined, legal_jump, steps_of, try_correct, try_countersign, try_offset,
  try_withdraw, with_meet,
}

with scenarios
with Keys, keys.KeyChecks = scenes.fake_keys()

test "steps are numbered across the meet, and a mark's come in pages, oldest first" {
  with_meet(meet => {
    for _ in 0..2 { _ = meet.ann.post("/marks", entry(meet.jump, legal_jump)) }
    _ = try_correct(meet.bo, 1, 1, meet.jump, `"metres":7.25,"wind_mps":1.0`)
    signed = try_countersign(meet.ann, 1, 2)
    _ = try_withdraw(meet.rita, 1, 2)

    cleo = joined("cleo", "clerk")
    expect steps_of(cleo, 1, "step mark_id action by revision list metres") == [
      "1|1|entered|ann|1|-|7.52",
      "3|1|corrected|bo|2|-|7.25",
      "4|1|countersigned|ann|2|added|7.25",
      "5|1|withdrawn|rita|2|removed|7.25",
    ]
    expect steps_of(cleo, 1, "at")[1..3]
      == ["entered_at", "countersigned_at"].map(at => signed.text_at(at))
    expect steps_of(cleo, 2, "step action") == ["2|entered"]

    rest = cleo.get("/marks/1/history?after={cleo.get("/marks/1/history?limit=3").text_at("next")}")
    expect rest.int_at("items.size") == 1 and rest.int_at("items.0.step") == 5
    expect cleo.get("/marks/99/history").status() == 404
    expect anonymous().get("/marks/1/history").status() == 401
  })
}

test "steps keep their values when the offset changes and the event is deleted" {
  with_meet(meet => {
    sprint = add_sprint("100 m", 100)
    _ = try_offset(meet.rita, 100, "0.24")
    windy_time = `"seconds":10.2,"timing":"hand","wind_mps":2.1`
    id = meet.ann.post("/marks", entry(sprint, windy_time)).int_at("id")
    expect try_withdraw(meet.rita, id).status() == 204

    expect try_offset(meet.rita, 100, "0.14").status() == 200
    expect meet.rita.delete("/events/{sprint}").status() == 204
    again = meet.ann.post("/marks", entry(add_sprint("100 m", 100, 4.0), windy_time))
    expect again.int_at("id") != id
    expect again.json_at("official_mark") == "10.34" and again.text_at("verdict") == "eligible"

    expect steps_of(
      meet.ann,
      id,
      "action list event offset_seconds official_mark wind_limit_mps verdict",
    )
      == [
        "entered|-|100 m|0.240|10.44|2.0|wind_assisted",
        "withdrawn|-|100 m|0.240|10.44|2.0|wind_assisted",
      ]
  })
}

test "a correction's step has its reason and what it changed, and a withdrawal's its reason" {
  with_meet(meet => {
    sprint = add_sprint("100 m", 100)
    _ = try_offset(meet.rita, 100, "0.24")
    _ = meet.ann.post("/marks", entry(meet.jump, legal_jump))
    _ = try_correct(meet.ann, 1, 1, meet.jump, `"metres":7.520,"wind_mps":1`, " Checked ")
    _ = try_correct(meet.ann, 1, 2, sprint, `"seconds":10.2,"timing":"hand"`, "Wrong row", "Bea")
    _ = try_withdraw(meet.rita, 1, 3, "🏁".repeat(500))
    expect steps_of(meet.ann, 1, "event reason changed") == [
      "Long jump|-|-",
      "Long jump| Checked |[]",
      `100 m|Wrong row|["event_id","athlete","seconds","timing","metres","wind_mps"]`,
      "100 m|{"🏁".repeat(500)}|-",
    ]
  })
}

test "a refused request adds no step" {
  with_meet(meet => {
    (ann, rita) = (meet.ann, meet.rita)
    _ = ann.post("/marks", entry(meet.jump, legal_jump))
    var unexplained: List<Reply> = [
      ann.put("/marks/1", entry(meet.jump, `"revision":1,` + legal_jump)),
      ann.put("/marks/1", entry(meet.jump, `"revision":1,"reason":null,` + legal_jump)),
      rita.post("/marks/1/withdraw", `{"revision":1}`),
    ]
    for reason in ["", "   ", "\u{a0}\n\u{3000}", "x".repeat(501)] {
      unexplained.push(try_correct(ann, 1, 1, meet.jump, legal_jump, reason))
      unexplained.push(try_withdraw(rita, 1, 1, reason))
    }

    for reply in unexplained {
      expect reply.status() == 400 and reply.text_at("field") == "reason"
    }

    expect try_withdraw(rita, 1, 1, "Postgres can't keep \u{0}").status() == 400
    expect try_withdraw(ann, 1).status() == 403
    expect try_withdraw(rita, 1, 2).status() == 409
    expect rita.delete("/marks/1").status() == 405
    expect try_countersign(ann, 1).status() == 409

    expect try_countersign(meet.bo, 1).status() == 200
    expect steps_of(ann, 1, "step action") == ["1|entered", "2|countersigned"]
  })
}
