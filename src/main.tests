// Tests of the server as a whole.
import keys
import server/access_test { Customer }
import server/scenarios
import ./scenes {
  add_jump, add_sprint, try_enter, hand_time, legal_jump, joined, referee, try_correct,
  try_countersign, steps_of, try_offset, try_withdraw, with_server,
}

with scenarios
with Keys, keys.KeyChecks = scenes.fake_keys()

const clerk_reads: Str = "/certified.csv /history.csv /marks/:id/history"

fn set_up_team(name: Str) -> Customer {
  (rita, official, clerk) = (referee(), joined(name), joined("{name} clerk", "clerk"))
  _ = add_jump("{name} spare")  // Only an event without marks can be deleted.
  jump = add_jump("{name} jump")
  sprint = add_sprint("{name} sprint", 100)
  _ = try_offset(rita, 100, "0.24")
  id = try_enter(rita, sprint, hand_time, name).int_at("id")
  _ = try_correct(rita, id, 1, sprint, hand_time)
  _ = try_countersign(official, id, 2)
  pending = try_enter(rita, jump, legal_jump, name).int_at("id")
  _ = try_correct(rita, pending, 1, jump, legal_jump)
  _ = try_withdraw(rita, try_enter(rita, jump, legal_jump, name).int_at("id"))
  Customer {
    people: [rita, official, clerk],
    refused: [
      (clerk, "/* except {clerk_reads} /sessions/* /login /logout /join /password /healthz"),
      (official, "/people/*"),
      (official, "POST PUT DELETE /events/*"),
      (official, "PUT /offsets/*"),
      (official, "/marks/:id/withdraw"),
      (official, "/marks/:id/restore"),
    ],
  }
}

// This finds each route by itself, including any that are added later.
test "each role is kept to its own routes" {
  set_time_limit(5m)
  access_test.run(with_server, set_up_team, [:shared("/*")])
}

test "a correction is saved whole or not at all, whatever fails" {
  set_time_limit(5m)
  with_server(() => {
    (ann, rita, jump) = (joined("ann"), referee(), add_jump("Long jump"))
    id = try_enter(ann, jump, legal_jump).int_at("id")
    _ = try_countersign(rita, id)
    reply = simulate(() => try_correct(rita, id, 1, jump, `"metres":8.52`))

    shown = ann.get("/marks/{id}")
    stored = (shown.json_at("metres"), shown.text_at("status"), shown.text_at("entered_by"))
    is_corrected = stored is ("8.52", "pending", "rita")
    expect is_corrected or stored is ("7.52", "certified", "ann")
    if reply.end is :status(200) { expect is_corrected }

    // It has a step exactly if it was saved, and a try that failed leaves no gap.
    _ = try_withdraw(rita, id, shown.int_at("revision"))
    expect steps_of(ann, id, "step action list")[2..]
      == if is_corrected {
        ["3|corrected|removed", "4|withdrawn|-"]
      } else {
        ["3|withdrawn|removed"]
      }
  })
}
