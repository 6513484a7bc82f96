// What cancels the meet's unused invitations, and what leaves them.
import keys
import tasks
import server/scenarios { Reply, TestClient, move_clock }
import server/test_db
import ./scenes {
  add_referee, invited, is_refused, joined, legal_jump, password_of, person, referee, signed_in,
  try_disable, try_end_others, try_enter, try_invite, try_join, try_login, try_new_password,
  until_answered, with_meet, with_server,
}

with scenarios
with Keys, keys.KeyChecks = scenes.fake_keys()

test "ending a referee's other sessions cancels the codes that the tablet made" {
  with_meet(meet => {
    (phone, tablet) = (meet.rita, referee())
    codes = [invited(phone, "dee"), invited(tablet, "dee"), invited(tablet, "eve")]
    reply = try_end_others(phone)
    for code in codes { expect is_refused(code) }
    expect (reply.int_at("ended"), reply.int_at("invitations_cancelled")) == (1, 2)
    for name in ["dee", "eve"] { expect not person(phone, name).has_joined }

    expect try_join(invited(phone, "dee"), password_of("dee")).status() == 204
  })
}

test "a referee's new password cancels codes, and a refused one, signing out or an official doesn't" {
  with_meet(meet => {
    code = invited(meet.rita, "dee")
    expect meet.rita.post("/logout", "").status() == 204
    rita = referee()
    expect try_end_others(meet.ann).body == `{"ended":0}`
    expect try_new_password(meet.ann, password_of("ann")).status() == 200
    expect try_new_password(rita, "a wrong guess").status() == 403
    expect try_join(code, password_of("dee")).status() == 204

    cancelled = invited(rita, "eve")
    expect try_new_password(rita, password_of("rita")).status() == 200
    expect is_refused(cancelled)
  })
}

test "codes are cancelled even if no session ends, and those who have joined stay" {
  with_meet(meet => {
    (used, unused) = (invited(meet.rita, "dee"), invited(meet.rita, "eve"))
    expect try_join(used, password_of("dee")).status() == 204
    dee = signed_in("dee")
    expect try_end_others(meet.rita).body == `{"ended":0,"invitations_cancelled":1}`
    expect is_refused(unused)
    expect try_enter(dee, meet.jump, legal_jump).status() == 201
    expect try_end_others(meet.rita).body == `{"ended":0,"invitations_cancelled":0}`
  })
}

// ## Cancelling while something else happens

type Remedy = end_others | new_password | sign_in

fn Remedy.try_from(self, phone: TestClient) -> Reply {
  match self {
    :end_others => try_end_others(phone)
    :new_password => try_new_password(phone, password_of("rita"))
    :sign_in => try_login("rita", password_of("rita"), end_others: true)
  }
}

fn Remedy.apply(self, phone: TestClient) -> Reply {
  reply = until_answered(() => @try_from(phone))

  // It's a 500 if the change was saved, but the database stalled before there was a token to give.
  expect (self, reply.status()) is (_, 200) | (:new_password | :sign_in, 500)
  reply
}

fn has_dee_joined() -> Bool {
  test_db.rows("select 1 from st_member where name = 'dee' and login = 'password'").size == 1
}

test "a join that races the phone is refused, or complete before the phone is answered" {
  set_time_limit(5m)
  remedy = each(Remedy.all)
  with_server(() => {
    phone = referee()
    code = invited(phone, "dee")
    (joining, (reply, had_joined)) = simulate(
      only: [:slow],
      () => tasks.all(
        () => until_answered(() => try_join(code, password_of("dee"))),
        () => (remedy.apply(phone), has_dee_joined()),
      ),
    )

    expect (joining.status(), had_joined, has_dee_joined()) is (204, true, true)
      | (403, false, false)
    if remedy != :new_password and reply.status() == 200 {
      expect reply.int_at("invitations_cancelled") == if had_joined { 0 } else { 1 }
    }
  })
}

test "a code that the tablet makes just as it's shut out never works" {
  set_time_limit(5m)
  remedy = each(Remedy.all)
  with_server(() => {
    (phone, tablet) = (referee(), referee())
    (inviting, reply) = simulate(
      only: [:slow],
      () => tasks.all(
        () => until_answered(() => try_invite(tablet, "dee", "official")),
        () => remedy.apply(phone),
      ),
    )

    expect inviting.status() is 201 | 401
    was_made = inviting.status() == 201
    if was_made { expect is_refused(inviting.text_at("code")) }
    if remedy != :new_password and reply.status() == 200 {
      expect reply.int_at("invitations_cancelled") == if was_made { 1 } else { 0 }
    }
  })
}

test "the tablet's session and its code end together or not at all, whatever fails" {
  set_time_limit(5m)
  remedy = each(Remedy.all)
  with_server(() => {
    (phone, tablet) = (referee(), referee())
    code = invited(tablet, "dee")
    reply = simulate(() => remedy.try_from(phone))
    outcome = (tablet.get("/sessions").status(), try_join(code, password_of("dee")).status())
    expect outcome is (401, 403) or (outcome is (200, 204) and reply.end is not :status(200))
  })
}

// ## A plain model of which codes work
// It's written from NOTES.md, and shares no code with the server.

type Referee = rita | ruth
type Caller = rita | ruth | ann | cleo  // Ann is an official, and Cleo a clerk.
type Invitee = dee | eve | fay

type Request =
  | invite(by: Referee, invitee: Invitee)
  | join(invitee: Invitee)
  | disable(invitee: Invitee)
  | end_others(by: Caller)
  | new_password(by: Caller, knows_old_one: Bool)
  | sign_in(by: Caller, knows_password: Bool, end_others: Bool)
  | sign_out(by: Caller)
  | wait_four_days

type Requests = List<Request> where it.size <= 10

data Code { text: Text, days_old: Int = 0 }

// `closed` has those who have joined or been disabled, and so can't be invited again.
data Invitations {
  working: Map<Invitee, Code> = Map(),
  made: List<Text> = [],
  closed: Set<Invitee> = Set(),
}

fn Invitations.send(edit self, request: Request) {
  match request {
    :invite(by, invitee) => {
      reply = try_invite(signed_in(by.name), invitee.name, "official")
      expect reply.status() == if @closed.has(invitee) { 409 } else { 201 }
      if @closed.has(invitee) { return }
      @working[invitee] = Code { text: reply.text_at("code") }
      @made.push(reply.text_at("code"))
    }
    :join(invitee) => {
      code = @working.swap_remove(invitee) else return
      expect try_join(code.text, password_of(invitee.name)).status() == 204
      @closed.add(invitee)
    }
    :disable(invitee) => {
      expect try_disable(referee(), invitee.name).status() == 204
      _ = @working.swap_remove(invitee)
      @closed.add(invitee)
    }
    :end_others(by) => {
      reply = try_end_others(signed_in(by.name))
      expect reply.status() == 200
      if by is :rita | :ruth {
        expect reply.int_at("invitations_cancelled") == @working.size
        @working = Map()
      } else {
        expect not reply.contains("invitations_cancelled")
      }
    }
    :new_password(by, knows_old_one) => {
      old_password = if knows_old_one { password_of(by.name) } else { "a wrong guess" }
      reply = try_new_password(signed_in(by.name), old_password, password_of(by.name))
      expect reply.status() == if knows_old_one { 200 } else { 403 }
      if knows_old_one and by is :rita | :ruth { @working = Map() }
    }
    :sign_in(by, knows_password, end_others) => {
      password = if knows_password { password_of(by.name) } else { "a wrong guess" }
      reply = try_login(by.name, password, end_others)
      expect reply.status() == if knows_password { 200 } else { 401 }
      if knows_password and end_others and by is :rita | :ruth {
        expect reply.int_at("invitations_cancelled") == @working.size
        @working = Map()
      } else {
        expect not reply.contains("invitations_cancelled")
      }
    }
    :sign_out(by) => expect signed_in(by.name).post("/logout", "").status() == 204
    :wait_four_days => {
      move_clock(24h * 4)  // Every session runs out.
      for _, edit code in @working { code.days_old += 4 }
      @working.retain((_, code) => code.days_old < 7)
    }
  }
}

test "a code works until it's used, replaced, too old or cancelled, and never after" (
  requests: Requests,
) {
  set_time_limit(5m)
  with_server(() => {
    add_referee("ruth")
    _ = (joined("ann"), joined("cleo", "clerk"))
    var model = Invitations {}
    for invitee in Invitee.all { model.send(:invite(:rita, invitee)) }
    for request in requests { model.send(request) }

    for code in model.made {
      if not model.working.any((_, each) => each.text == code) { expect is_refused(code) }
    }

    for invitee in Invitee.all { model.send(:join(invitee)) }
  })
}
