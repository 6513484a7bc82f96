// What cancels the meet's unused invitations, and what leaves them.
import keys
import server/scenarios
import ./scenes {
  entry, invited, is_refused, legal_jump, password_of, person, referee, signed_in, try_end_others,
  try_join, try_new_password, with_meet,
}

with scenarios
with Keys, keys.KeyChecks = scenes.fake_keys()

test "ending a referee's other sessions cancels the codes that the tablet made" {
  with_meet(meet => {
    (phone, tablet) = (meet.rita, referee())
    codes = [invited(phone, "dee"), invited(tablet, "dee"), invited(tablet, "eve")]
    reply = try_end_others(phone)
    for code in codes { expect is_refused(code) }
    expect (reply.int_at("ended"), reply.int_at("invitations_cancelled")) == (1, 2)
    for name in ["dee", "eve"] { expect not person(phone, name).has_joined }

    expect try_join(invited(phone, "dee"), password_of("dee")).status() == 204
  })
}

test "a referee's new password cancels codes, and a refused one, signing out or an official doesn't" {
  with_meet(meet => {
    code = invited(meet.rita, "dee")
    expect meet.rita.post("/logout", "").status() == 204
    rita = referee()
    expect try_end_others(meet.ann).body == `{"ended":0}`
    expect try_new_password(meet.ann, password_of("ann")).status() == 200
    expect try_new_password(rita, "a wrong guess").status() == 403
    expect try_join(code, password_of("dee")).status() == 204

    cancelled = invited(rita, "eve")
    expect try_new_password(rita, password_of("rita")).status() == 200
    expect is_refused(cancelled)
  })
}

test "codes are cancelled even if no session ends, and those who have joined stay" {
  with_meet(meet => {
    (used, unused) = (invited(meet.rita, "dee"), invited(meet.rita, "eve"))
    expect try_join(used, password_of("dee")).status() == 204
    dee = signed_in("dee")
    expect try_end_others(meet.rita).body == `{"ended":0,"invitations_cancelled":1}`
    expect is_refused(unused)
    expect dee.post("/marks", entry(meet.jump, legal_jump)).status() == 201
    expect try_end_others(meet.rita).body == `{"ended":0,"invitations_cancelled":0}`
  })
}
