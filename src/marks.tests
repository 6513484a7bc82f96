import keys
import tasks
import server/scenarios
import server/test_db
import ./scenes { add_jump, add_sprint, entry, joined, referee, try_offset, with_server }

with scenarios
with Keys, keys.KeyChecks = scenes.fake_keys()

const hand_time: Str = `"seconds":10.2,"timing":"hand","wind_mps":1.0`
const legal_jump: Str = `"metres":7.52,"wind_mps":1.0`

// ## Entering a mark

test "each mark is judged by its own event's limit" {
  with_server(() => {
    (ann, open, decathlon) =
      (joined("ann"), add_sprint("100 m", 100), add_sprint("Decathlon 100 m", 100, 4.0))
    for (event, wind, verdict) in [
      (open, "2.0", "eligible"),
      (open, "2.1", "wind_assisted"),
      (open, "3.0", "wind_assisted"),
      (open, "-3.0", "eligible"),
      (open, "0", "eligible"),
      (open, "null", "wind_missing"),
      (decathlon, "4.0", "eligible"),
      (decathlon, "4.1", "wind_assisted"),
    ] {
      reply =
        ann.post("/marks", entry(event, `"seconds":9.991,"timing":"automatic","wind_mps":` + wind))
      expect reply.status() == 201 and reply.text_at("verdict") == verdict
      expect reply.json_at("official_mark") == "10.00" and reply.text_at("entered_by") == "ann"
    }

    expect ann.get("/marks?event_id={decathlon}").int_at("items.size") == 2
    expect ann.get("/marks?after={ann.get("/marks?limit=5").text_at("next")}").int_at("items.size")
      == 3
  })
}

test "a missing reading is stored as missing" {
  with_server(() => {
    ann = joined("ann")
    id = ann.post("/marks", entry(add_jump("Long jump"), `"metres":7.52`)).int_at("id")
    expect ann.get("/marks/{id}").text_at("verdict") == "wind_missing"
    expect test_db.rows("select count(*) from mark where wind_mps is null")[0][0] == "1"
  })
}

test "an entry that can't be read exactly is refused" {
  with_server(() => {
    (ann, jump) = (joined("ann"), add_jump("Long jump"))
    for fields in [
      `"metres":7.52,"wind_mps":2.04`,
      `"metres":7.52,"wind_mps":""`,
      `"metres":7.52,"wind_mps":100`,
      `"metres":7.52,"wind":1.0`,
      `"metres":7.52,"verdict":"eligible"`,
      `"metres":7.525`,
      `"metres":0`,
      hand_time,
    ] {
      expect ann.post("/marks", entry(jump, fields)).status() == 400
    }

    expect ann.post("/marks", entry(jump, legal_jump, athlete: " ")).status() == 400
    expect ann.post("/marks", entry(jump + 1, legal_jump)).text_at("field") == "event_id"
    expect ann.get("/marks").int_at("items.size") == 0
  })
}

test "a hand time takes the offset for its event's distance" {
  with_server(() => {
    (ann, rita, short, long) =
      (joined("ann"), referee(), add_sprint("100 m", 100), add_sprint("200 m", 200))
    _ = try_offset(rita, 100, "0.24")
    expect ann.post("/marks", entry(long, hand_time)).text_at("code") == "no_offset"

    _ = try_offset(rita, 200, "0.141")
    expect ann.post("/marks", entry(short, hand_time)).json_at("official_mark") == "10.44"
    expect ann.post("/marks", entry(long, hand_time)).json_at("official_mark") == "10.35"
  })
}

test "the set-up that a mark was judged by can't change under it" {
  with_server(() => {
    (rita, sprint) = (referee(), add_sprint("100 m", 100))
    for distance in [100, 200] { _ = try_offset(rita, distance, "0.24") }
    _ = rita.post("/marks", entry(sprint, hand_time))
    expect try_offset(rita, 100, "0.14").status() == 409
    expect try_offset(rita, 100, "0.24").status() == 200
    expect try_offset(rita, 200, "0.14").status() == 200
    expect rita.delete("/events/{sprint}").status() == 409
  })
}

test "a hand time that races a new offset ends up with the stored one" {
  with_server(() => {
    (ann, rita, sprint) = (joined("ann"), referee(), add_sprint("100 m", 100))
    _ = try_offset(rita, 100, "0.24")
    _ = simulate(only: [], () => tasks.map_index(2, i => {
      if i == 0 {
        ann.post("/marks", entry(sprint, hand_time))
      } else {
        try_offset(rita, 100, "0.14")
      }
    }))

    expect ann.get("/marks").json_at("items.0.offset_seconds")
      == ann.get("/offsets").json_at("items.0.seconds")
  })
}

test "a retry doesn't enter a mark twice, even if a reply is lost" {
  with_server(() => {
    (ann, jump) = (joined("ann").with_header("idempotency-key", "k"), add_jump("Long jump"))
    _ = simulate(only: [:lost_reply], () => ann.post("/marks", entry(jump, legal_jump)))
    expect ann.post("/marks", entry(jump, legal_jump)).status() == 201
    expect ann.get("/marks").int_at("items.size") == 1
  })
}
