import json
import keys
import server/scenarios { kill, start, wait }
import ./scenes { joined, password_of, signed_in, try_login, with_server }

with scenarios
with Keys, keys.KeyChecks = scenes.fake_keys()

test "the first referee comes from the settings" {
  with_server(() => {
    expect try_login("rita", password_of("rita")).text_at("role") == "referee"
    expect try_login("rita", "a wrong guess").status() == 401
    expect try_login("nobody", password_of("rita")).status() == 401
  })
}

test "a phone ends its owner's other sessions, and nobody else's" {
  with_server(() => {
    (tablets, phone, bo) = ([joined("ann"), signed_in("ann")], signed_in("ann"), joined("bo"))
    expect phone.get("/sessions").int_at("items.size") == 3
    expect phone.post("/sessions/end-others", "").int_at("ended") == 2

    kill()
    start([])
    for tablet in tablets {
      expect tablet.get("/sessions").status() == 401
      expect tablet.post("/sessions/end-others", "").status() == 401
    }

    expect phone.get("/sessions").int_at("items.size") == 1
    expect bo.get("/sessions").int_at("items.size") == 1
    expect phone.post("/sessions/end-others", "").int_at("ended") == 0
  })
}

test "signing out ends just that session" {
  with_server(() => {
    (tablet, phone) = (joined("ann"), signed_in("ann"))
    expect tablet.post("/logout", "").status() == 204
    expect tablet.get("/sessions").status() == 401
    expect phone.get("/sessions").status() == 200
  })
}

test "a session ends after an hour without use" {
  with_server(() => {
    (tablet, phone) = (joined("ann"), signed_in("ann"))
    wait(55m)
    expect phone.get("/sessions").status() == 200
    wait(10m)
    expect tablet.get("/sessions").status() == 401
    expect phone.get("/sessions").status() == 200
  })
}

fn password_change(old_password: Str) -> Text {
  json.object().put("old_password", old_password).put("password", "a fresh secret").finish()
}

test "a new password needs the old one, and ends the old sessions" {
  with_server(() => {
    (tablet, phone) = (joined("ann"), signed_in("ann"))
    expect tablet.post("/password", password_change("a wrong guess")).status() == 403

    renewed = phone.with_login(phone.post("/password", password_change(password_of("ann"))))
    expect renewed.get("/sessions").int_at("items.size") == 1
    expect tablet.get("/sessions").status() == 401
    expect try_login("ann", password_of("ann")).status() == 401
    expect try_login("ann", "a fresh secret").status() == 200
  })
}
