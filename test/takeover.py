#!/usr/bin/env python3
# Shuts out a thief who is busy on one copy of the built server, from another copy.
import time
import uuid
from concurrent.futures import ThreadPoolExecutor
from contextlib import contextmanager

from harness import HERE, PASSWORD, SPARE, THERE, comes_up, launch, log_in, send, start, stop, try_send


def people(port, referee):
    return send(referee, "GET", "/people", port).field("items")


# Invites strangers from several connections until the token is refused, and collects their codes.
# The block has to shut the token out, and then none of the codes may work.
@contextmanager
def thief_inviting(token):
    codes, deadline = [], time.monotonic() + 60

    def invite():
        while time.monotonic() < deadline:
            reply = try_send(token, "POST", "/people", name=uuid.uuid4().hex, role="official")
            if reply.status == 401:
                return
            assert reply.status == 201, reply
            codes.append(reply.field("code"))
        raise AssertionError("the thief wasn't shut out")

    with ThreadPoolExecutor(4) as pool:
        running = [pool.submit(invite) for _ in range(4)]
        while len(codes) < 20 and not any(each.done() for each in running):
            time.sleep(0.01)
        yield codes
        for each in running:
            each.result()
    for code in codes:
        assert try_send(None, "POST", "/join", code=code, password=PASSWORD).status == 403


start(HERE, "referee 0")

# A phone on one copy ends the session of a tablet on the other.
other = start(THERE, "referee 0")
for _ in range(5):
    tablet, phone = log_in("referee 0"), log_in("referee 0")
    with thief_inviting(tablet) as codes:
        reply = try_send(phone, "POST", "/sessions/end-others", THERE)
    assert (reply.status, reply.field("invitations_cancelled")) == (200, len(codes)), reply
stop(other)

# Once a start answers, nothing more of the thief's lands on the copy that kept running.
for n in range(5):
    stop(start(THERE, f"referee {n + 1}"))
    heir = log_in(f"referee {n + 1}")
    with thief_inviting(log_in(f"referee {n}")):
        other = start(THERE, f"referee {n + 1}", DISABLE_REFEREE=f"referee {n}")
        listed = people(THERE, heir)
    assert people(HERE, heir) == listed
    stop(other)

# Two copies start together, and each would disable the referee that the other leaves.
survivor = "referee 5"
for n in range(6, 11):
    stop(start(THERE, f"referee {n}"))
    pair = [survivor, f"referee {n}"]
    rivals = [(launch(port, DISABLE_REFEREE=name), port) for port, name in zip((THERE, SPARE), pair)]
    came_up = [comes_up(*rival) for rival in rivals]
    assert sorted(came_up) == [False, True], came_up
    survivor = pair[came_up.index(False)]
    working = [each for each in people(HERE, log_in(survivor)) if each["role"] == "referee" and not each["is_disabled"]]
    assert [each["name"] for each in working] == [survivor]
    for server, _ in rivals:
        stop(server)
