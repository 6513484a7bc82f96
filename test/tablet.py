#!/usr/bin/env python3
# A phone signs in and ends a tablet that never stops calling the built server.
import threading
from concurrent.futures import ThreadPoolExecutor

from harness import HERE, PASSWORD, THERE, join, log_in, start, try_send

ROUNDS, CONNECTIONS = 50, 6


# Returns the phone's token.
def take_back(tablet, port):
    under_way, answered = threading.Semaphore(0), threading.Event()

    # Returns the status of the first request that it sends once the phone has been answered.
    def keep_ending_others():
        while not answered.is_set():
            try_send(tablet, "POST", "/sessions/end-others", port)
            under_way.release()
        return try_send(tablet, "POST", "/sessions/end-others", port).status

    with ThreadPoolExecutor(CONNECTIONS) as pool:
        running = [pool.submit(keep_ending_others) for _ in range(CONNECTIONS)]
        try:
            assert all(under_way.acquire(timeout=60) for _ in running)
            reply = try_send(None, "POST", "/login", name="ann", password=PASSWORD, end_others=True)
        finally:
            answered.set()
    assert reply.status == 200, reply
    assert [each.result() for each in running] == [401] * CONNECTIONS
    assert reply.field("ended") == 1 and "invitations_cancelled" not in reply.text, reply
    listed = try_send(reply.field("token"), "GET", "/sessions")
    assert listed.status == 200 and len(listed.field("items")) == 1, listed
    return reply.field("token")


start(HERE)
start(THERE)
rita = log_in("rita")
ann, bo = join(rita, "ann"), join(rita, "bo")
for port in (HERE, THERE):
    for _ in range(ROUNDS):
        ann = take_back(ann, port)
assert try_send(bo, "GET", "/sessions").status == 200
