#!/usr/bin/env python3
# A phone signs in and ends a tablet that never stops calling the built server.
# It's given the program in PROGRAM, free ports from PORT on and an empty database in DATABASE_URL.
import http.client
import json
import os
import socket
import subprocess
import threading
import time
from concurrent.futures import ThreadPoolExecutor

HERE, THERE = (int(os.environ["PORT"]) + n for n in range(2))
PASSWORD = "a password for this test"
ROUNDS, CONNECTIONS = 50, 6
servers = []


def start(port):
    settings = {"PORT": str(port), "REFEREE_NAME": "rita", "REFEREE_PASSWORD": PASSWORD}
    servers.append(subprocess.Popen([os.environ["PROGRAM"]], env={**os.environ, **settings}))
    while servers[-1].poll() is None:
        try:
            socket.create_connection(("127.0.0.1", port)).close()
            return
        except ConnectionRefusedError:
            time.sleep(0.05)
    raise AssertionError("the server didn't start")


def send(token, method, path, port=HERE, **body):
    headers = {"Content-Type": "application/json"}
    if token:
        headers["Authorization"] = f"Bearer {token}"
    connection = http.client.HTTPConnection("127.0.0.1", port, timeout=60)
    connection.request(method, path, json.dumps(body) if body else None, headers)
    response = connection.getresponse()
    reply = json.loads(response.read() or "null")
    connection.close()
    return response.status, reply


def log_in(name, **options):
    status, reply = send(None, "POST", "/login", name=name, password=PASSWORD, **options)
    assert status == 200, (status, reply)
    return reply


def join(name):
    code = send(rita, "POST", "/people", name=name, role="official")[1]["code"]
    send(None, "POST", "/join", code=code, password=PASSWORD)
    return log_in(name)["token"]


# Returns the phone's token.
def take_back(tablet, port):
    under_way, answered = threading.Semaphore(0), threading.Event()

    # Returns the status of the first request that it sends once the phone has been answered.
    def keep_ending_others():
        while not answered.is_set():
            send(tablet, "POST", "/sessions/end-others", port)
            under_way.release()
        return send(tablet, "POST", "/sessions/end-others", port)[0]

    with ThreadPoolExecutor(CONNECTIONS) as pool:
        running = [pool.submit(keep_ending_others) for _ in range(CONNECTIONS)]
        try:
            assert all(under_way.acquire(timeout=60) for _ in running)
            reply = log_in("ann", end_others=True)
        finally:
            answered.set()
    assert [each.result() for each in running] == [401] * CONNECTIONS
    assert reply["ended"] == 1 and "invitations_cancelled" not in reply, reply
    status, listed = send(reply["token"], "GET", "/sessions")
    assert status == 200 and len(listed["items"]) == 1, (status, listed)
    return reply["token"]


try:
    start(HERE)
    start(THERE)
    rita = log_in("rita")["token"]
    ann, bo = join("ann"), join("bo")
    for port in (HERE, THERE):
        for _ in range(ROUNDS):
            ann = take_back(ann, port)
    assert send(bo, "GET", "/sessions")[0] == 200
finally:
    for server in servers:
        server.kill()
        server.wait()
