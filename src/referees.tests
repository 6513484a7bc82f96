import keys
import sql
import server/db { Schema }
import server/scenarios { anonymous, kill, run_command, start, wait_for }
import server/test_db
import ./database
import ./main
import ./scenes {
  add_referee, try_enter, invited, is_refused, password_of, person, referee, signed_in,
  try_countersign, try_disable, try_end_others, try_invite, try_join, try_login, try_withdraw,
  with_meet, with_server,
}

with scenarios
with Keys, keys.KeyChecks = scenes.fake_keys()

test "a referee who is disabled at a start is out, with her codes, and her signatures stay" {
  with_meet(meet => {
    id = try_enter(meet.rita, meet.jump, `"metres":7.50,"wind_mps":1.0`).int_at("id")
    expect try_countersign(meet.ann, id).status() == 200
    code = invited(meet.rita, "dee")
    list = meet.ann.get("/certified.csv").body
    expect list.contains("7.50") and list.contains(",rita,ann,")

    add_referee("ruth", disabling: "Rita")
    expect meet.rita.get("/people").status() == 401
    expect try_withdraw(meet.rita, id).status() == 401
    expect try_login("rita", password_of("rita")).status() == 403
    expect is_refused(code)
    expect person(signed_in("ruth"), "rita").is_disabled
    expect meet.ann.get("/certified.csv").body == list
  })
}

test "later starts don't bring a disabled referee back, or cancel anything more" {
  with_meet(_ => {
    add_referee("ruth", disabling: "Rita")
    ruth = signed_in("ruth")
    code = invited(ruth, "eve")
    for (name, disabling) in [("ruth", "Rita"), ("rita", ""), ("RITA", ""), ("rita", "rita")] {
      add_referee(name, disabling)
      expect person(ruth, "rita").is_disabled
      expect try_login("rita", password_of("rita")).status() == 403
    }

    expect try_invite(ruth, "rita", "official").status() == 409
    expect try_join(code, password_of("eve")).status() == 204
  })
}

test "the name to disable is matched as at sign-in" {
  (name, spelling) = each(("Åsa", " åSA "), ("ruth@example.com", "Ruth@Example.com"))
  with_server(() => {
    add_referee(name)
    expect try_login(spelling, password_of(name)).status() == 200
    add_referee(name, disabling: spelling)
    expect person(referee(), name).is_disabled
  })
}

// Expects a start with these settings to fail, and to say why.
fn expect_no_start(settings: Str, reason: Str) {
  ended = run_command(settings)
  expect ended.exit_code == 2 and ended.stderr.contains(reason)
}

test "a start that names no referee, or the last one, fails and changes nothing" {
  with_meet(meet => {
    code = invited(meet.rita, "dee")
    kill()
    expect_no_start("DISABLE_REFEREE=nobody", "isn't a referee")
    expect_no_start("DISABLE_REFEREE=ann", "isn't a referee")
    expect_no_start("DISABLE_REFEREE=rita REFEREE_NAME=rita", "no working referee")
    expect_no_start("DISABLE_REFEREE=rita REFEREE_NAME=bo", "no working referee")
    expect_no_start("DISABLE_REFEREE=rita REFEREE_NAME=dee", "no working referee")
    expect_no_start(
      "DISABLE_REFEREE=rita REFEREE_NAME=ruth REFEREE_PASSWORD=x",
      "no working referee",
    )

    start([])
    for client in [meet.rita, meet.ann] { expect client.get("/marks").status() == 200 }
    expect try_join(code, password_of("dee")).status() == 204
  })
}

test "a start that fails can be put right, and keeps a referee whom it added" {
  with_server(() => {
    kill()
    expect_no_start(
      "DISABLE_REFEREE=rita REFEREE_NAME=ruth REFEREE_PASSWORD=x",
      "no working referee",
    )
    expect_no_start(
      "DISABLE_REFEREE=rota REFEREE_NAME=ruth REFEREE_PASSWORD=ruths-secret",
      "isn't a referee",
    )

    start(["DISABLE_REFEREE=rita"])
    expect try_login("ruth", "ruths-secret").text_at("role") == "referee"
    expect try_login("rita", password_of("rita")).status() == 403
  })
}

test "a disabled referee doesn't count as one who is left, nor a disabled official as a referee" {
  with_meet(meet => {
    expect try_disable(meet.rita, "ann").status() == 204
    add_referee("ruth", disabling: "rita")
    kill()
    expect_no_start("DISABLE_REFEREE=ruth", "no working referee")
    expect_no_start("DISABLE_REFEREE=ann", "isn't a referee")
  })
}

test "two referees can't disable each other, and each cancels the other's codes" {
  with_meet(meet => {
    add_referee("ruth")
    ruth = signed_in("ruth")
    expect try_disable(meet.rita, "ruth").status() == 403
    expect try_disable(ruth, "rita").status() == 403
    code = invited(ruth, "dee")
    expect try_end_others(meet.rita).status() == 200
    expect is_refused(code)
  })
}

test "a start that's cut short never leaves the referee disabled and her codes working" {
  set_time_limit(5m)
  with_server(() => {
    add_referee("ruth")
    rita = referee()
    code = invited(rita, "dee")

    // After a fault it's started again, and cancels nothing if Rita is disabled by then.
    simulate(() => add_referee("ruth", disabling: "rita"))
    expect rita.get("/people").status() == 401
    expect is_refused(code)
  })
}

// ## A meet that has no working referee

fn with_no_server(inserts: [Sql] = [], scene: fn()) {
  test_db.run(main.main, database.Migrations.steps, autostart: false, inserts: inserts, scene)
}

fn expect_no_start_without_referee(settings: Str) {
  ended = run_command(settings)
  expect ended.exit_code == 2 and not ended.stderr.contains("listening")
  expect ended.stderr.lines().any(line => line.contains("error: REFEREE_NAME"))
}

// A scene that began with no server doesn't wait for one by itself.
fn wait_until_serving() {
  wait_for(1m, () => anonymous().get("/healthz").end is :status(200))
}

test "a first start needs a referee, and later ones don't" {
  with_no_server(scene: () => {
    for settings in ["", "REFEREE_NAME="] { expect_no_start_without_referee(settings) }
    add_referee("rita")
    wait_until_serving()
    expect referee().get("/people").status() == 200
    start(["REFEREE_NAME=", "REFEREE_PASSWORD="])
    wait_until_serving()
    expect referee().get("/people").status() == 200
  })
}

// Rita was disabled by hand, and Ann is an official.
const no_one_in_charge: Sql = """
  insert into st_member (id, name, login_name, role, disabled, stamp)
  values ('m1', 'rita', 'rita', 2, true, 'a hash'), ('m2', 'ann', 'ann', 1, false, 'a hash')
  """

test "no settings that add no referee start a meet that has none" {
  has_accounts = each(false, true)
  with_no_server(inserts: if has_accounts { [no_one_in_charge] } else { [] }, scene: () => {
    var useless: List<Text> = [
      "",
      "REFEREE_PASSWORD=ruths-secret",
      "REFEREE_NAME=ruth",
      "REFEREE_NAME=ruth REFEREE_PASSWORD=x",
      "REFEREE_NAME=' ' REFEREE_PASSWORD=ruths-secret",
      "REFEREE_NAME=\u{200b} REFEREE_PASSWORD=ruths-secret",
    ]
    if has_accounts {
      for name in ["rita", "ann"] {
        useless.push("REFEREE_NAME={name} REFEREE_PASSWORD=ruths-secret")
      }
    }

    for settings in useless {
      for disabling in ["", "rita"] {
        expect_no_start_without_referee("DISABLE_REFEREE={disabling} {settings}")
      }
    }

    add_referee("ruth")
    wait_until_serving()
    expect signed_in("ruth").get("/people").status() == 200
  })
}
