import keys
import server/scenarios { anonymous, kill, start, wait }
import ./scenes {
  joined, password_of, referee, signed_in, try_disable, try_invite, try_join, try_login,
  with_server,
}

with scenarios
with Keys, keys.KeyChecks = scenes.fake_keys()

test "an invitation works once, and gives its role" {
  with_server(() => {
    for role in ["clerk", "official"] {
      code = try_invite(referee(), "a {role}", role).text_at("code")
      expect try_join(code, "short").status() == 400
      expect try_join(code, password_of(role)).status() == 204
      expect try_join(code, "a second password").status() == 403
      expect try_login("a {role}", password_of(role)).text_at("role") == role
    }

    expect try_invite(referee(), "a referee", "referee").status() == 400
  })
}

test "only a referee manages people" {
  with_server(() => {
    ann = joined("ann")
    ann_id = referee().get("/people").text_at("items.1.id")
    for client in [ann, joined("cleo", "clerk")] {
      expect try_invite(client, "bo", "official").status() == 403
      expect client.get("/people").status() == 403
      expect client.post("/people/{ann_id}/disable", "").status() == 403
    }

    expect try_invite(anonymous(), "bo", "official").status() == 401
  })
}

test "a second invitation can't take over an account" {
  with_server(() => {
    _ = joined("ann")
    expect try_invite(referee(), "ANN", "official").status() == 409
  })
}

test "an invitation that was lost can be made again" {
  with_server(() => {
    lost = try_invite(referee(), "ann", "official").text_at("code")
    code = try_invite(referee(), "ann", "official").text_at("code")
    expect try_join(lost, password_of("ann")).status() == 403
    expect try_join(code, password_of("ann")).status() == 204
  })
}

test "an invitation lasts a week" {
  with_server(() => {
    codes = ["ann", "bo"].map(name => try_invite(referee(), name, "official").text_at("code"))
    wait(24h * 7 - 1m)
    expect try_join(codes[0], password_of("ann")).status() == 204
    wait(2m)
    expect try_join(codes[1], password_of("bo")).status() == 403
    expect try_login("bo", password_of("bo")).status() == 401
  })
}

test "someone who is disabled is signed out, and kept out" {
  with_server(() => {
    (ann, rita) = (joined("ann"), referee())
    expect try_disable(rita, "ann").status() == 204
    expect ann.get("/people").status() == 401
    expect try_login("ann", password_of("ann")).status() == 403
    expect rita.get("/people").json_at("items.1.is_disabled") == "true"
  })
}

test "a new invitation doesn't undo a disabling, whether or not they had joined" {
  with_server(() => {
    (rita, _) = (referee(), joined("ann"))
    code = try_invite(rita, "bo", "official").text_at("code")
    for name in ["ann", "bo"] {
      expect try_disable(rita, name).status() == 204
      expect try_invite(rita, name, "official").status() == 409
    }

    expect try_join(code, password_of("bo")).status() == 403
    expect try_login("ann", password_of("ann")).status() == 403
    expect try_login("bo", password_of("bo")).status() == 401
  })
}

test "no route disables or replaces a referee, for themselves or for another referee" {
  with_server(() => {
    kill()
    start(["REFEREE_NAME=rob", "REFEREE_PASSWORD={password_of("rob")}"])
    for by in [referee(), signed_in("rob")] {
      expect try_disable(by, "rita").text_at("code") == "outranked"
      expect try_invite(by, "rita", "official").status() == 409
    }

    for name in ["rita", "rob"] {
      expect try_login(name, password_of(name)).text_at("role") == "referee"
    }
  })
}
