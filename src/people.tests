import keys
import server/scenarios { anonymous }
import ./scenes { try_invite, joined, password_of, referee, try_join, try_login, with_server }

with scenarios
with Keys, keys.KeyChecks = scenes.fake_keys()

test "an invitation works once, and gives its role" {
  with_server(() => {
    for role in ["clerk", "official"] {
      code = try_invite(referee(), "a {role}", role).text_at("code")
      expect try_join(code, "short").status() == 400
      expect try_join(code, password_of(role)).status() == 204
      expect try_join(code, "a second password").status() == 403
      expect try_login("a {role}", password_of(role)).text_at("role") == role
    }

    expect try_invite(referee(), "a referee", "referee").status() == 400
  })
}

test "only a referee manages people" {
  with_server(() => {
    ann = joined("ann")
    ann_id = referee().get("/people").text_at("items.1.id")
    for client in [ann, joined("cleo", "clerk")] {
      expect try_invite(client, "bo", "official").status() == 403
      expect client.get("/people").status() == 403
      expect client.post("/people/{ann_id}/disable", "").status() == 403
    }

    expect try_invite(anonymous(), "bo", "official").status() == 401
  })
}

test "a second invitation can't take over an account" {
  with_server(() => {
    _ = joined("ann")
    expect try_invite(referee(), "ANN", "official").status() == 409
  })
}

test "an invitation that was lost can be made again" {
  with_server(() => {
    lost = try_invite(referee(), "ann", "official").text_at("code")
    code = try_invite(referee(), "ann", "official").text_at("code")
    expect try_join(lost, password_of("ann")).status() == 403
    expect try_join(code, password_of("ann")).status() == 204
  })
}

test "someone who is disabled is signed out, and kept out" {
  with_server(() => {
    (ann, rita) = (joined("ann"), referee())
    expect rita.post("/people/{rita.get("/people").text_at("items.1.id")}/disable", "").status()
      == 204
    expect ann.get("/people").status() == 401
    expect try_login("ann", password_of("ann")).status() == 403
    expect rita.get("/people").json_at("items.1.is_disabled") == "true"
  })
}
