import keys
import tasks
import server/scenarios { Reply, TestClient, anonymous, kill, start, wait }
import server/two_worlds
import ./scenes {
  add_jump, add_referee, blames, invited, is_refused, joined, legal_jump, password_of, referee,
  signed_in, try_correct, try_countersign, try_disable, try_end_others, try_enter, try_invite,
  try_login, try_new_password, try_restore, try_withdraw, until_answered, with_meet, with_server,
}

with scenarios
with Keys, keys.KeyChecks = scenes.fake_keys()

fn is_signed_in(client: TestClient) -> Bool {
  status = client.get("/sessions").status()
  expect status is 200 | 401
  status == 200
}

test "the first referee comes from the settings" {
  with_server(() => {
    expect try_login("rita", password_of("rita")).text_at("role") == "referee"
    expect try_login("rita", "a wrong guess").status() == 401
    expect try_login("nobody", password_of("rita")).status() == 401
  })
}

test "a phone ends its owner's other sessions, and nobody else's" {
  with_server(() => {
    (tablets, phone, bo) = ([joined("ann"), signed_in("ann")], signed_in("ann"), joined("bo"))
    expect phone.get("/sessions").int_at("items.size") == 3
    expect try_end_others(phone).int_at("ended") == 2

    kill()
    start([])
    for tablet in tablets {
      expect tablet.get("/sessions").status() == 401
      expect try_end_others(tablet).status() == 401
    }

    expect phone.get("/sessions").int_at("items.size") == 1
    expect bo.get("/sessions").int_at("items.size") == 1
    expect try_end_others(phone).int_at("ended") == 0
  })
}

test "signing out ends just that session" {
  with_server(() => {
    (tablet, phone) = (joined("ann"), signed_in("ann"))
    expect tablet.post("/logout", "").status() == 204
    expect tablet.get("/sessions").status() == 401
    expect phone.get("/sessions").status() == 200
  })
}

test "a session ends after an hour without use" {
  with_server(() => {
    (tablet, phone) = (joined("ann"), signed_in("ann"))
    wait(55m)
    expect phone.get("/sessions").status() == 200
    wait(10m)
    expect tablet.get("/sessions").status() == 401
    expect phone.get("/sessions").status() == 200
  })
}

test "a session in steady use ends 24 hours after signing in" {
  with_server(() => {
    tablet = joined("ann")
    for _ in 0..24 {
      wait(59m)
      expect is_signed_in(tablet)
    }

    wait(23m)  // It's now a minute short of 24 hours.
    expect is_signed_in(tablet)
    wait(2m)
    expect not is_signed_in(tablet)
  })
}

test "an official's 21st session ends the one that has gone unused for longest" {
  with_server(() => {
    (bo, oldest, least_used) = (joined("bo"), joined("ann"), signed_in("ann"))
    wait(5m)
    others = List.filled_by(18, _ => signed_in("ann"))
    expect oldest.get("/sessions").int_at("items.size") == 20

    expect signed_in("ann").get("/sessions").int_at("items.size") == 20
    expect not is_signed_in(least_used)
    expect (others + [oldest, bo]).all(client => is_signed_in(client))
  })
}

test "a new password needs the old one, and ends the old sessions" {
  with_server(() => {
    (tablet, phone) = (joined("ann"), signed_in("ann"))
    expect try_new_password(tablet, "a wrong guess").status() == 403

    renewed = phone.with_login(try_new_password(phone, password_of("ann")))
    expect renewed.get("/sessions").int_at("items.size") == 1
    expect tablet.get("/sessions").status() == 401
    expect try_login("ann", password_of("ann")).status() == 401
    expect try_login("ann", "a fresh secret").status() == 200
  })
}

test "a phone stays signed in when it ends the others, even under a new password" {
  with_server(() => {
    first = joined("ann")
    phone = first.with_login(try_new_password(first, password_of("ann")))

    // Sending the same idempotency key again doesn't replay the first reply.
    for _ in 0..2 {
      tablet = first.with_login(try_login("ann", "a fresh secret"))
      expect try_end_others(phone.with_header("idempotency-key", "k")).int_at("ended") == 1
      expect is_signed_in(phone) and not is_signed_in(tablet)
    }
  })
}

test "nobody else, even a referee, can tell where an official is signed in" {
  set_time_limit(5m)
  two_worlds.run(with_server, worlds => {
    (ann, outsiders) = (joined("ann"), [referee(), joined("bo"), anonymous()])
    jump = add_jump("Long jump")
    id = try_enter(ann, jump, legal_jump).int_at("id")
    _ = worlds.secretly(owner: ann, outsiders, () => try_login("ann", password_of("ann")))

    // The search can't make up a correction or a restoration by itself.
    for at, outsider in outsiders { _ = try_correct(outsider, id, at + 1, jump, legal_jump) }
    withdrawn = try_enter(ann, jump, legal_jump).int_at("id")
    _ = try_withdraw(outsiders[0], withdrawn)
    for outsider in outsiders { _ = try_restore(outsider, withdrawn) }
  })
}

// ## Ending other sessions while something else happens

test "once the phone is answered, the tablet is out, and no signature of its can still land" {
  set_time_limit(5m)

  // In the second case, the tablet's request renews a session that's about to expire, and the phone
  // calls just after it would have.
  (idle_time, phone_delay) = each((0s, 0s), (1h - 500ms, 1s))
  with_server(() => {
    id = try_enter(referee(), add_jump("Long jump"), legal_jump).int_at("id")
    (phone, tablet) = (joined("ann"), signed_in("ann"))
    wait(idle_time / 2)
    expect is_signed_in(phone)
    wait(idle_time / 2)

    replies = simulate(only: [:slow], () => tasks.map_index(2, i => {
      if i == 0 { return until_answered(() => try_countersign(tablet, id)) }
      wait(phone_delay)
      expect until_answered(() => try_end_others(phone)).status() == 200
      until_answered(() => phone.get("/marks/{id}"))
    }))

    status = phone.get("/marks/{id}").text_at("status")
    expect replies[1].text_at("status") == status

    // A 500 says that the signature was saved, but that the reply couldn't be read back.
    expect (replies[0].status(), status) is (200 | 500, "certified") | (401, "pending")
    expect not is_signed_in(tablet)
  })
}

test "a request that the tablet had begun to send does nothing" {
  // The library drops a body that took several seconds before its handler starts, with a 503.
  (sending_time, refusal) = each((2s, 401), (10s, 503))
  with_server(() => {
    (tablet, phone) = (joined("ann").with_slow_body(sending_time), signed_in("ann"))
    jump = add_jump("Long jump")
    id = try_enter(referee(), jump, legal_jump).int_at("id")
    before = phone.get("/marks").body
    statuses = tasks.map_index(5, i => match i {
      0 => try_countersign(tablet, id).status()
      1 => try_enter(tablet, jump, legal_jump).status()
      2 => try_new_password(tablet, password_of("ann")).status()
      3 => tablet.post("/sessions/end-others", "\{ }").status()
      else => {
        wait(100ms)
        try_end_others(phone).status()
      }
    })

    expect statuses == [refusal, refusal, refusal, refusal, 200]
    expect phone.get("/marks").body == before
    expect try_login("ann", password_of("ann")).status() == 200
  })
}

test "when the phone and the tablet end each other at once, only one is left" {
  set_time_limit(5m)
  with_server(() => {
    devices = [joined("ann"), signed_in("ann")]
    statuses =
      simulate(only: [], () => tasks.map_index(2, i => try_end_others(devices[i]).status()))
    expect (statuses[0], statuses[1], is_signed_in(devices[0]), is_signed_in(devices[1])) is (
      200,
      401,
      true,
      false,
    ) | (401, 200, false, true)
  })
}

test "the other sessions all end or none does, whatever fails" {
  set_time_limit(5m)
  with_server(() => {
    (tablets, phone) = ([joined("ann"), signed_in("ann")], signed_in("ann"))
    reply = simulate(() => try_end_others(phone))
    left = tablets.count(tablet => is_signed_in(tablet))
    expect left == 0 or (left == 2 and reply.end is not :status(200))
    expect reply.end is not :status(401)

    expect try_end_others(phone).int_at("ended") == left
    expect not tablets.any(tablet => is_signed_in(tablet))
  })
}

test "when the tablet changes the password as the phone ends it, only one succeeds" {
  set_time_limit(5m)
  with_server(() => {
    (tablet, phone) = (joined("ann"), signed_in("ann"))
    replies = simulate(only: [:slow], () => tasks.map_index(2, i => until_answered(() => {
      if i == 0 { try_new_password(tablet, password_of("ann")) } else { try_end_others(phone) }
    })))

    has_changed = try_login("ann", "a fresh secret").status() == 200
    expect try_login("ann", password_of("ann")).status() == if has_changed { 401 } else { 200 }

    // The library gives 403 if the session ends while it checks the old password, and 500 if it has
    // saved the new one but can't begin a session.
    outcome = (replies[0].status(), replies[1].status(), has_changed)
    expect outcome is (401 | 403, 200, false) | (200 | 500, 401, true)
    expect is_signed_in(phone) != has_changed and not is_signed_in(tablet)
  })
}

// ## Ending other sessions by signing in

test "a phone signs in and ends a tablet that keeps ending the others" {
  with_meet(meet => {
    tablet = meet.ann
    expect try_end_others(tablet).status() == 200
    reply = try_login("ann", password_of("ann"), end_others: true)
    expect reply.status() == 200 and reply.int_at("ended") == 1
    expect not reply.contains("invitations_cancelled")

    expect try_end_others(tablet).status() == 401
    expect tablet.with_login(reply).get("/sessions").int_at("items.size") == 1
    expect is_signed_in(meet.bo)
  })
}

test "`end_others` has to be true or false" {
  with_meet(meet => {
    login = json.object().put("name", "ann").put("password", password_of("ann"))
    expect blames(anonymous().post("/login", login.put("end_others", "yes").finish()), "end_others")
    expect is_signed_in(meet.ann)
  })
}

test "a tablet that uses up its guesses at the old password doesn't hold up the sign-in" {
  with_meet(meet => {
    tablet = meet.ann
    while try_new_password(tablet, "a wrong guess").status() != 429 {}
    reply = try_login("ann", password_of("ann"), end_others: true)
    expect reply.status() == 200 and reply.int_at("ended") == 1
    expect not is_signed_in(tablet)
  })
}

test "a referee's sign-in ends sessions and cancels codes only if she asks, and is let in" {
  with_meet(meet => {
    code = invited(meet.rita, "dan")
    expect try_login("rita", "a wrong guess", end_others: true).status() == 401
    plain = try_login("rita", password_of("rita"), end_others: false)
    expect not plain.contains("ended") and not plain.contains("invitations_cancelled")
    older = [meet.rita, meet.rita.with_login(plain)]
    expect older.all(client => is_signed_in(client))

    reply = try_login("rita", password_of("rita"), end_others: true)
    expect (reply.int_at("ended"), reply.int_at("invitations_cancelled")) == (2, 1)
    expect not older.any(client => is_signed_in(client))
    expect is_refused(code)

    expect try_disable(meet.rita.with_login(reply), "ann").status() == 204
    expect try_login("ann", password_of("ann"), end_others: true).status() == 403
  })
}

test "a sign-in that ends the others takes any name that a plain one does" {
  with_server(() => {
    add_referee("ruth@example.com")
    _ = (joined("Åsa"), joined("ann@example.com"))
    for (name, spelling) in [
      ("Åsa", " åSA "),
      ("ann@example.com", "Ann@Example.com"),
      ("ruth@example.com", "Ruth@Example.com"),
    ] {
      expect try_login(spelling, password_of(name), end_others: true).status() == 200
    }
  })
}

test "a sign-in doesn't count the sessions that had run out" {
  with_server(() => {
    busy = joined("ann")
    for _ in 0..24 {
      wait(59m)
      expect is_signed_in(busy)
    }

    _ = signed_in("ann")
    wait(30m)  // The first is now over 24 hours old.
    expect try_login("ann", password_of("ann"), end_others: true).int_at("ended") == 1

    wait(2m)
    _ = signed_in("ann")
    wait(59m)  // The one before it has now been idle for over an hour.
    expect try_login("ann", password_of("ann"), end_others: true).int_at("ended") == 1
  })
}

// Each way in which a tablet can change sessions, codes or marks without the password.
type Mischief = end_others | guess_password | sign_out | invite | countersign

fn Mischief.try_from(self, tablet: TestClient) -> Reply {
  match self {
    :end_others => try_end_others(tablet)
    :guess_password => try_new_password(tablet, "a wrong guess")
    :sign_out => tablet.post("/logout", "")
    :invite => try_invite(tablet, "dee", "official")
    :countersign => try_countersign(tablet, 1)
  }
}

test "whoever signs in to end the others wins, whatever the tablet sends" {
  set_time_limit(5m)
  mischief = each(Mischief.all)
  is_database_slow = each(false, true)
  with_meet(meet => {
    tablet = meet.rita
    _ = try_enter(meet.ann, meet.jump, legal_jump)
    (sent, (reply, shown)) = simulate(
      only: if is_database_slow { [:slow] } else { [] },
      () => tasks.all(
        () => List.filled_by(3, _ => mischief.try_from(tablet)),
        () => (
          until_answered(() => try_login("rita", password_of("rita"), end_others: true)),
          until_answered(() => meet.ann.get("/marks/1")).body,
        ),
      ),
    )

    expect not is_signed_in(tablet) and is_signed_in(meet.ann)
    for answer in sent {
      if answer.end is :status(201) { expect is_refused(answer.text_at("code")) }
    }

    var welcome = reply
    if is_database_slow and reply.status() == 500 {
      // The database stalled once the others had been ended, so there's no token yet.
      welcome = try_login("rita", password_of("rita"), end_others: true)
    } else {
      expect meet.ann.get("/marks/1").body == shown
    }

    expect tablet.with_login(welcome).get("/sessions").int_at("items.size") == 1
  })
}

test "of two who sign in at once to end the others, only one is left" {
  set_time_limit(5m)
  with_server(() => {
    tablet = referee()
    replies = simulate(
      only: [],
      () => tasks.map_index(2, _ => try_login("rita", password_of("rita"), end_others: true)),
    )

    expect replies.count(reply => is_signed_in(tablet.with_login(reply))) == 1
    expect not is_signed_in(tablet)
  })
}
