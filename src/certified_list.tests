import keys
import server/scenarios { anonymous }
import ./scenes {
  add_jump, add_sprint, joined, legal_jump, referee, rows_of, try_correct, try_countersign,
  try_disable, try_enter, try_offset, try_withdraw, with_server,
}

with scenarios
with Keys, keys.KeyChecks = scenes.fake_keys()

// All of the list's columns but the time of signing.
const columns: Str = """
  id event athlete official_mark verdict wind_mps wind_limit_mps timing seconds offset_seconds
  metres entered_by countersigned_by was_rejected step
  """

test "the list has just these columns, in this order" {
  with_server(() => {
    expect referee().get("/certified.csv").body
      == "\u{feff}id,event,athlete,official_mark,verdict,wind_mps,wind_limit_mps,timing,seconds,"
        + "offset_seconds,metres,entered_by,countersigned_by,certified_at,was_rejected,step\r\n"
  })
}

test "the list has the marks that are both certified and eligible" {
  with_server(() => {
    (ann, bo, cleo) = (joined("ann"), joined("bo"), joined("cleo", "clerk"))
    (sprint, jump) = (add_sprint("100 m", 100), add_jump("Long jump"))
    _ = try_offset(referee(), 100, "0.24")
    expect rows_of(cleo, "/certified.csv", columns).is_empty()

    for (event, fields) in [
      (jump, `"metres":7.52,"wind_mps":-0.4`),
      (jump, `"metres":7.60`),
      (jump, `"metres":7.70,"wind_mps":2.1`),
      (sprint, `"seconds":10.201,"timing":"hand","wind_mps":2.0`),
    ] {
      _ = try_countersign(bo, try_enter(ann, event, fields).int_at("id"))
    }

    _ = try_enter(ann, jump, `"metres":7.80,"wind_mps":0`)  // Nobody countersigns this.

    eligible: List<Text> = [
      "4|100 m|Ada|10.45|eligible|2.0|2.0|hand|10.201|0.240||ann|bo|false|8",
      "1|Long jump|Ada|7.52|eligible|-0.4|2.0||||7.52|ann|bo|false|2",
    ]
    rejected: List<Text> = [
      "2|Long jump|Ada|7.60|wind_missing|NWI|2.0||||7.60|ann|bo|false|4",
      "3|Long jump|Ada|7.70|wind_assisted|2.1|2.0||||7.70|ann|bo|false|6",
    ]
    expect rows_of(cleo, "/certified.csv", columns) == eligible
    expect rows_of(cleo, "/certified.csv?include_rejected=true", columns) == eligible + rejected
    expect anonymous().get("/certified.csv").status() == 401
  })
}

test "a mark leaves the list when it's corrected or withdrawn" {
  with_server(() => {
    (ann, rita, jump) = (joined("ann"), referee(), add_jump("Long jump"))
    id = try_enter(ann, jump, `"metres":7.52,"wind_mps":0`).int_at("id")
    _ = try_countersign(rita, id)
    _ = try_correct(rita, id, 1, jump, `"metres":7.25,"wind_mps":0`)
    expect rows_of(rita, "/certified.csv", columns).is_empty()

    _ = try_countersign(ann, id, 2)
    expect rows_of(rita, "/certified.csv", columns)
      == ["1|Long jump|Ada|7.25|eligible|0.0|2.0||||7.25|rita|ann|false|4"]
    _ = try_withdraw(rita, id, 2)
    expect rows_of(rita, "/certified.csv", columns).is_empty()
  })
}

test "signatures stay on the list when their signers sign out or are disabled" {
  with_server(() => {
    (ann, bo, rita, jump) = (joined("ann"), joined("bo"), referee(), add_jump("Long jump"))
    ids = List.filled_by(2, _ => try_enter(ann, jump, legal_jump).int_at("id"))
    _ = try_countersign(bo, ids[0])
    certified: List<Text> = ["1|Long jump|Ada|7.52|eligible|1.0|2.0||||7.52|ann|bo|false|3"]

    for signer in [ann, bo] { expect signer.post("/logout", "").status() == 204 }
    expect rows_of(rita, "/certified.csv", columns) == certified
    for name in ["ann", "bo"] { expect try_disable(rita, name).status() == 204 }
    expect rows_of(rita, "/certified.csv", columns) == certified

    // A first signature still counts toward a decision that's certified later.
    _ = try_countersign(rita, ids[1])
    expect rows_of(rita, "/certified.csv", columns)
      == certified + ["2|Long jump|Ada|7.52|eligible|1.0|2.0||||7.52|ann|rita|false|4"]
  })
}

test "a download is whole or is refused, whatever fails" {
  set_time_limit(5m)
  with_server(() => {
    (ann, rita, jump) = (joined("ann"), referee(), add_jump("Long jump"))
    _ = try_countersign(rita, try_enter(ann, jump, legal_jump).int_at("id"))
    whole = rita.get("/certified.csv").body
    reply = simulate(() => rita.get("/certified.csv"))
    if reply.end is :status(200) { expect reply.body == whole }
  })
}

test "an athlete's name can't add a row or run as a formula" {
  with_server(() => {
    (ann, rita, jump) = (joined("ann"), referee(), add_jump("Long jump"))
    for athlete in ["=1+1", "Zoë \"Z\",\nNg"] {
      id = try_enter(ann, jump, `"metres":7.52,"wind_mps":0`, athlete).int_at("id")
      _ = try_countersign(rita, id)
    }

    rows = csv.rows(rita.get("/certified.csv").body, ',')
    expect rows.map(cells => cells[2]) == ["athlete", "'=1+1", "Zoë \"Z\",\nNg"]
  })
}
