import keys
import server/scenarios
import ./scenes {
  add_jump, add_sprint, blames, joined, referee, rows_of, try_add_sprint, try_enter, try_offset,
  with_meet, with_server,
}

with scenarios
with Keys, keys.KeyChecks = scenes.fake_keys()

const long_jump: Str = `{"name":"Long jump","kind":"jump","wind_limit_mps":2.0}`

test "a referee sets up events, and an official reads them" {
  with_server(() => {
    (sprint, ann, rita) = (add_sprint("100 m", 100), joined("ann"), referee())
    expect rita.post("/events", long_jump).status() == 201
    expect rita.post("/events", long_jump).text_at("code") == "name_taken"
    expect ann.get("/events").json_at("items.0")
      == `{"id":1,"name":"100 m","kind":"sprint","distance_m":100,"wind_limit_mps":2.0}`

    expect rita.delete("/events/{sprint}").status() == 204
    expect rita.delete("/events/{sprint}").status() == 404
    expect ann.get("/events").int_at("items.size") == 1
  })
}

test "names that differ only in case are two events, and events come in pages" {
  with_meet(meet => {
    for name in ["100 m", "100 M"] { expect try_add_sprint(meet.rita, name, 100).status() == 201 }
    again = try_add_sprint(meet.rita, "100 m", 100)
    expect again.status() == 409 and again.text_at("code") == "name_taken"

    first = meet.ann.get("/events?limit=2")
    expect first.int_at("items.size") == 2
    expect (first.text_at("items.0.name"), first.text_at("items.1.name")) == ("Long jump", "100 m")

    rest = meet.ann.get("/events?limit=2&after={first.text_at("next")}")
    expect rest.int_at("items.size") == 1 and rest.text_at("items.0.name") == "100 M"
    expect not rest.contains("next")
  })
}

test "a distance, a limit, an offset, a time and a jump each have a largest value" {
  with_meet(meet => {
    (rita, ann) = (meet.rita, meet.ann)
    expect blames(try_add_sprint(rita, "Longest", 10_001), "distance_m")
    expect blames(try_add_sprint(rita, "Longest", 10_000, 10.0), "wind_limit_mps")
    sprint = try_add_sprint(rita, "Longest", 10_000, 9.9)
    expect sprint.status() == 201

    expect try_offset(rita, 10_000, "60.001").status() == 400
    expect try_offset(rita, 10_000, "60").status() == 200

    too_slow = `"seconds":86400.001,"timing":"hand"`
    expect blames(try_enter(ann, sprint.int_at("id"), too_slow), "seconds")
    expect blames(try_enter(ann, meet.jump, `"metres":1000.01`), "metres")
    expect rows_of(ann, "/history.csv", "step").is_empty()
  })
}

test "an event that's incomplete is refused" {
  with_server(() => {
    rita = referee()
    for event in [
      `{"name":"100 m","kind":"sprint","wind_limit_mps":2.0}`,
      `{"name":"100 m","kind":"sprint","distance_m":100}`,
      `{"name":"100 m","kind":"sprint","distance_m":100,"wind_limit_mps":20}`,
      `{"name":"Long jump","kind":"jump","distance_m":100,"wind_limit_mps":2.0}`,
      `{"name":" ","kind":"jump","wind_limit_mps":2.0}`,
    ] {
      expect rita.post("/events", event).status() == 400
    }
  })
}

test "each distance has one offset, which is exact and never negative" {
  with_server(() => {
    rita = referee()
    expect try_offset(rita, 100, "0.42").status() == 200
    expect try_offset(rita, 100, "0.24").status() == 200
    expect try_offset(rita, 100, "-0.24").status() == 400
    expect try_offset(rita, 100, "0.2401").status() == 400
    expect rita.get("/offsets").json_at("items") == `[{"distance_m":100,"seconds":0.240}]`
  })
}

test "only a referee changes the set-up" {
  with_server(() => {
    jump = add_jump("Triple jump")
    for client in [joined("ann"), joined("cleo", "clerk")] {
      expect client.post("/events", long_jump).status() == 403
      expect client.delete("/events/{jump}").status() == 403
      expect try_offset(client, 100, "0.24").status() == 403
    }
  })
}
