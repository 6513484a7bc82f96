// Names and reasons, on each route that takes one.
import json
import keys
import server/scenarios { Reply }
import ./scenes {
  FreshMeet, entry, legal_jump, rows_of, try_correct, try_invite, try_withdraw, with_meet,
}

with scenarios
with Keys, keys.KeyChecks = scenes.fake_keys()

fn blames(reply: Reply, field: Str) -> Bool {
  reply.status() == 400 and reply.contains("\"field\":\"{field}\"")
}

fn try_add_event(meet: FreshMeet, name: Str) -> Reply {
  event = json.object().put("name", name).put("kind", "jump").put("wind_limit_mps", 2)
  meet.rita.post("/events", event.finish())
}

test "a name or a reason that can't be seen, or has a NUL, is refused by its field" {
  with_meet(meet => {
    for athlete in ["\u{200b} \u{feff}", "A\u{0}"] {
      expect blames(meet.ann.post("/marks", entry(meet.jump, legal_jump, athlete)), "athlete")
    }

    expect blames(try_add_event(meet, "\u{2060}"), "name")
    invitation = try_invite(meet.rita, "\u{2060}", "official")
    expect blames(invitation, "name") and invitation.text_at("code") == "bad_name"

    expect meet.ann.post("/marks", entry(meet.jump, legal_jump, "Ada\u{200b}")).status() == 201
    expect meet.ann.get("/marks/1").text_at("athlete") == "Ada\u{200b}"
    expect blames(try_correct(meet.rita, 1, 1, meet.jump, legal_jump, "\u{1}"), "reason")
    expect blames(try_withdraw(meet.rita, 1, 1, "\u{1}"), "reason")
    expect rows_of(meet.ann, "/history.csv", "step") == ["1"]
  })
}
