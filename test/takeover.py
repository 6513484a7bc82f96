#!/usr/bin/env python3
# Shuts out a thief who is busy on one copy of the built server, from another copy.
# It's given the program in PROGRAM, free ports from PORT on and an empty database in DATABASE_URL.
import http.client
import json
import os
import socket
import subprocess
import time
import uuid
from concurrent.futures import ThreadPoolExecutor
from contextlib import contextmanager

HERE, THERE, SPARE = (int(os.environ["PORT"]) + n for n in range(3))
PASSWORD = "a password for this test"
servers = []


def start(port, **settings):
    env = {**os.environ, "PORT": str(port), "REFEREE_PASSWORD": PASSWORD, **settings}
    servers.append(subprocess.Popen([os.environ["PROGRAM"]], env=env))
    return servers[-1]


# Waits until the server listens or exits.
def comes_up(server, port):
    while server.poll() is None:
        try:
            socket.create_connection(("127.0.0.1", port)).close()
            return True
        except ConnectionRefusedError:
            time.sleep(0.01)
    return False


def stop(server):
    server.kill()
    server.wait()


def add_referee(name, disabling=""):
    server = start(THERE, REFEREE_NAME=name, DISABLE_REFEREE=disabling)
    assert comes_up(server, THERE)
    return server


def send(port, token, method, path, **body):
    headers = {"Content-Type": "application/json"}
    if token:
        headers["Authorization"] = f"Bearer {token}"
    connection = http.client.HTTPConnection("127.0.0.1", port, timeout=60)
    connection.request(method, path, json.dumps(body) if body else None, headers)
    response = connection.getresponse()
    reply = json.loads(response.read() or "null")
    connection.close()
    return response.status, reply


def log_in(name):
    return send(HERE, None, "POST", "/login", name=name, password=PASSWORD)[1]["token"]


def people(port, referee):
    return send(port, referee, "GET", "/people")[1]["items"]


# Invites strangers from several connections until the token is refused, and collects their codes.
# The block has to shut the token out, and then none of the codes may work.
@contextmanager
def thief_inviting(token):
    codes, deadline = [], time.monotonic() + 60

    def invite():
        while time.monotonic() < deadline:
            status, reply = send(HERE, token, "POST", "/people", name=uuid.uuid4().hex, role="official")
            if status == 401:
                return
            assert status == 201, (status, reply)
            codes.append(reply["code"])
        raise AssertionError("the thief wasn't shut out")

    with ThreadPoolExecutor(4) as pool:
        running = [pool.submit(invite) for _ in range(4)]
        while len(codes) < 20 and not any(each.done() for each in running):
            time.sleep(0.01)
        yield codes
        for each in running:
            each.result()
    for code in codes:
        assert send(HERE, None, "POST", "/join", code=code, password=PASSWORD)[0] == 403


try:
    assert comes_up(start(HERE, REFEREE_NAME="referee 0"), HERE)

    # A phone on one copy ends the session of a tablet on the other.
    other = add_referee("referee 0")
    for _ in range(5):
        tablet, phone = log_in("referee 0"), log_in("referee 0")
        with thief_inviting(tablet) as codes:
            status, reply = send(THERE, phone, "POST", "/sessions/end-others")
        assert (status, reply["invitations_cancelled"]) == (200, len(codes)), (status, reply)
    stop(other)

    # Once a start answers, nothing more of the thief's lands on the copy that kept running.
    for n in range(5):
        stop(add_referee(f"referee {n + 1}"))
        heir = log_in(f"referee {n + 1}")
        with thief_inviting(log_in(f"referee {n}")):
            other = add_referee(f"referee {n + 1}", disabling=f"referee {n}")
            listed = people(THERE, heir)
        assert people(HERE, heir) == listed
        stop(other)

    # Two copies start together, and each would disable the referee that the other leaves.
    survivor = "referee 5"
    for n in range(6, 11):
        stop(add_referee(f"referee {n}"))
        pair = [survivor, f"referee {n}"]
        rivals = [(start(port, DISABLE_REFEREE=name), port) for port, name in zip((THERE, SPARE), pair)]
        came_up = [comes_up(*rival) for rival in rivals]
        assert sorted(came_up) == [False, True], came_up
        survivor = pair[came_up.index(False)]
        working = [each for each in people(HERE, log_in(survivor)) if each["role"] == "referee" and not each["is_disabled"]]
        assert [each["name"] for each in working] == [survivor]
        for server, _ in rivals:
            stop(server)
finally:
    for server in servers:
        stop(server)
