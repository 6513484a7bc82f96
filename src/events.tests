import keys
import server/scenarios
import ./scenes { add_jump, add_sprint, joined, referee, try_offset, with_server }

with scenarios
with Keys, keys.KeyChecks = scenes.fake_keys()

const long_jump: Str = `{"name":"Long jump","kind":"jump","wind_limit_mps":2.0}`

test "a referee sets up events, and an official reads them" {
  with_server(() => {
    (sprint, ann, rita) = (add_sprint("100 m", 100), joined("ann"), referee())
    expect rita.post("/events", long_jump).status() == 201
    expect rita.post("/events", long_jump).text_at("code") == "name_taken"
    expect ann.get("/events").json_at("items.0")
      == `{"id":1,"name":"100 m","kind":"sprint","distance_m":100,"wind_limit_mps":2.0}`

    expect rita.delete("/events/{sprint}").status() == 204
    expect rita.delete("/events/{sprint}").status() == 404
    expect ann.get("/events").int_at("items.size") == 1
  })
}

test "an event that's incomplete is refused" {
  with_server(() => {
    rita = referee()
    for event in [
      `{"name":"100 m","kind":"sprint","wind_limit_mps":2.0}`,
      `{"name":"100 m","kind":"sprint","distance_m":100}`,
      `{"name":"100 m","kind":"sprint","distance_m":100,"wind_limit_mps":20}`,
      `{"name":"Long jump","kind":"jump","distance_m":100,"wind_limit_mps":2.0}`,
      `{"name":" ","kind":"jump","wind_limit_mps":2.0}`,
    ] {
      expect rita.post("/events", event).status() == 400
    }
  })
}

test "each distance has one offset, which is exact and never negative" {
  with_server(() => {
    rita = referee()
    expect try_offset(rita, 100, "0.42").status() == 200
    expect try_offset(rita, 100, "0.24").status() == 200
    expect try_offset(rita, 100, "-0.24").status() == 400
    expect try_offset(rita, 100, "0.2401").status() == 400
    expect rita.get("/offsets").json_at("items") == `[{"distance_m":100,"seconds":0.240}]`
  })
}

test "only a referee changes the set-up" {
  with_server(() => {
    jump = add_jump("Triple jump")
    for client in [joined("ann"), joined("cleo", "clerk")] {
      expect client.post("/events", long_jump).status() == 403
      expect client.delete("/events/{jump}").status() == 403
      expect try_offset(client, 100, "0.24").status() == 403
    }
  })
}
