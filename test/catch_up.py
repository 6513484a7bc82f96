#!/usr/bin/env python3
# A clerk follows the steps while officials work on two copies of the built server.
# It's given the program in PROGRAM, free ports from PORT on and an empty database in DATABASE_URL.
import csv
import http.client
import io
import json
import os
import random
import socket
import subprocess
import time
from concurrent.futures import ThreadPoolExecutor

PORTS = [int(os.environ["PORT"]) + n for n in range(2)]
PASSWORD = "a password for this test"
VALUES = "event athlete official_mark verdict wind_mps wind_limit_mps timing seconds offset_seconds metres".split()
LONGEST_REASON = "🏁" * 500
MARKS, CONNECTIONS = 1000, 24
servers, accepted = [], []


def start(port):
    settings = {"PORT": str(port), "REFEREE_NAME": "rita", "REFEREE_PASSWORD": PASSWORD}
    servers.append(subprocess.Popen([os.environ["PROGRAM"]], env={**os.environ, **settings}))
    while servers[-1].poll() is None:
        try:
            socket.create_connection(("127.0.0.1", port)).close()
            return
        except ConnectionRefusedError:
            time.sleep(0.05)
    raise AssertionError("the server didn't start")


def send(token, method, path, **body):
    headers = {"Content-Type": "application/json"}
    if token:
        headers["Authorization"] = f"Bearer {token}"
    connection = http.client.HTTPConnection("127.0.0.1", random.choice(PORTS), timeout=60)
    connection.request(method, path, json.dumps(body) if body else None, headers)
    response = connection.getresponse()
    text = response.read().decode("utf-8-sig")
    connection.close()
    assert response.status < 300, (method, path, response.status, text)
    return text


def post(token, path, **body):
    return json.loads(send(token, "POST", path, **body) or "null")


def log_in(name):
    return post(None, "/login", name=name, password=PASSWORD)["token"]


def join(name, role):
    post(None, "/join", code=post(rita, "/people", name=name, role=role)["code"], password=PASSWORD)
    return log_in(name)


def download(path):
    return list(csv.DictReader(io.StringIO(send(cleo, "GET", path))))


def values(row):
    return [row[name] for name in VALUES]


def random_entry(rng):
    athlete = "🏃" * 196 + f"{rng.randrange(10_000):04}"  # the longest name allowed
    wind_mps = rng.choice([None, 2.1, 2.0, 0.0, -1.5])
    return dict(event_id=jump, athlete=athlete, metres=rng.randint(600, 900) / 100, wind_mps=wind_mps)


# Takes one mark through up to three revisions, and then any number of withdrawals and restorations.
# Notes each change that the server accepts.
def work_on_mark(seed):
    rng = random.Random(seed)
    mark_id, revision = post(ann, "/marks", **random_entry(rng))["id"], 1
    accepted.append((mark_id, revision, "entered"))
    while True:
        if rng.random() < 0.8:
            post(bo, f"/marks/{mark_id}/countersign", revision=revision)
            accepted.append((mark_id, revision, "countersigned"))
        if revision == 3 or rng.random() < 0.6:
            break
        send(rita, "PUT", f"/marks/{mark_id}", revision=revision, reason=LONGEST_REASON, **random_entry(rng))
        revision += 1
        accepted.append((mark_id, revision, "corrected"))
    shown = send(ann, "GET", f"/marks/{mark_id}")
    while rng.random() < 0.35:
        post(rita, f"/marks/{mark_id}/withdraw", revision=revision, reason=LONGEST_REASON)
        accepted.append((mark_id, revision, "withdrawn"))
        if rng.random() < 0.4:
            break
        assert send(rita, "POST", f"/marks/{mark_id}/restore", revision=revision, reason=LONGEST_REASON) == shown
        accepted.append((mark_id, revision, "restored"))


# Applies the steps after `last` to `marks`, and returns the last of them.
def catch_up(marks, last):
    for step in download(f"/history.csv?after={last}"):
        assert int(step["step"]) == last + 1, (step["step"], last)
        last += 1
        if step["list"] == "added":
            marks[step["mark_id"]] = values(step)
        if step["list"] == "removed":
            marks.pop(step["mark_id"], None)
    return last


try:
    for port in PORTS:
        start(port)
    rita = log_in("rita")
    ann, bo, cleo = join("ann", "official"), join("bo", "official"), join("cleo", "clerk")
    jump = post(rita, "/events", name="🏁" * 200, kind="jump", wind_limit_mps=2.0)["id"]

    with ThreadPoolExecutor(CONNECTIONS) as tablets:
        work = [tablets.submit(work_on_mark, seed) for seed in range(MARKS)]
        work[MARKS // 5].result()
        rows = download("/certified.csv")
        marks = {row["id"]: values(row) for row in rows}
        last = max(int(row["step"]) for row in rows)
        while not all(each.done() for each in work):
            last = catch_up(marks, last)
        for each in work:
            each.result()

    assert catch_up(marks, last) == len(accepted)
    assert marks == {row["id"]: values(row) for row in download("/certified.csv")}

    # Each mark's steps are the changes that were accepted, in the order that they were made.
    steps = [(int(step["mark_id"]), int(step["revision"]), step["action"]) for step in download("/history.csv")]
    assert sorted(steps, key=lambda step: step[0]) == sorted(accepted, key=lambda step: step[0])
finally:
    for server in servers:
        server.kill()
        server.wait()
