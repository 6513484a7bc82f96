#!/usr/bin/env python3
# Runs a busy meet through the built server, and compares the clerk's list with one worked out here.
# It's given the program in PROGRAM, a free port in PORT and an empty database in DATABASE_URL.
import csv
import http.client
import io
import json
import os
import random
import socket
import subprocess
import time
from concurrent.futures import ThreadPoolExecutor
from decimal import ROUND_CEILING, Decimal

PORT = int(os.environ["PORT"])
PASSWORD = "a password for this test"
OFFSET = Decimal("0.245")
MARKS = 1000


def start():
    settings = {"REFEREE_NAME": "rita", "REFEREE_PASSWORD": PASSWORD}
    server = subprocess.Popen([os.environ["PROGRAM"]], env={**os.environ, **settings})
    while server.poll() is None:
        try:
            socket.create_connection(("127.0.0.1", PORT)).close()
            return server
        except ConnectionRefusedError:
            time.sleep(0.05)
    raise AssertionError("the server didn't start")


def send(token, method, path, body=None):
    headers = {"Content-Type": "application/json"}
    if token:
        headers["Authorization"] = f"Bearer {token}"
    connection = http.client.HTTPConnection("127.0.0.1", PORT, timeout=60)
    connection.request(method, path, body and json.dumps(body, default=float), headers)
    response = connection.getresponse()
    text = response.read().decode("utf-8-sig")
    connection.close()
    assert response.status < 300, (method, path, response.status, text)
    return text


def post(token, path, **body):
    return json.loads(send(token, "POST", path, body) or "null")


def log_in(name):
    return post(None, "/login", name=name, password=PASSWORD)["token"]


def join(referee, name, role):
    post(None, "/join", code=post(referee, "/people", name=name, role=role)["code"], password=PASSWORD)
    return log_in(name)


def random_entry(rng, event_id):
    return {
        "event_id": event_id,
        "athlete": "🏃" * 200,  # the longest name allowed
        "seconds": Decimal(rng.choice([1, 86_400_000, rng.randint(9_500, 12_000)])) / 1000,
        "timing": rng.choice(["hand", "automatic"]),
        "wind_mps": rng.choice([None, *(Decimal(n) / 10 for n in (-999, 0, 19, 20, 21, 999))]),
    }


def official_time(entry):
    exact = entry["seconds"] + (OFFSET if entry["timing"] == "hand" else 0)
    return str(exact.quantize(Decimal("0.01"), ROUND_CEILING))


server = start()
try:
    rita = log_in("rita")
    ann, cleo = join(rita, "ann", "official"), join(rita, "cleo", "clerk")
    send(rita, "PUT", "/offsets/100", {"seconds": OFFSET})
    event = post(rita, "/events", name="🏁" * 200, kind="sprint", distance_m=100, wind_limit_mps=2.0)

    rng = random.Random(1)
    marks = [(random_entry(rng, event["id"]), rng.random() < 0.8) for _ in range(MARKS)]

    def record(mark):
        entry, is_countersigned = mark
        mark_id = post(ann, "/marks", **entry)["id"]
        if is_countersigned:
            post(rita, f"/marks/{mark_id}/countersign", revision=1)
        return mark_id

    with ThreadPoolExecutor(8) as tablets:
        ids = list(tablets.map(record, marks))

    # Marks, signatures and sessions all outlast a kill.
    server.kill()
    server.wait()
    server = start()

    expected = sorted(
        (mark_id, official_time(entry))
        for mark_id, (entry, is_countersigned) in zip(ids, marks)
        if is_countersigned and entry["wind_mps"] is not None and entry["wind_mps"] <= 2
    )
    rows = csv.DictReader(io.StringIO(send(cleo, "GET", "/certified.csv")))
    assert [(int(row["id"]), row["official_mark"]) for row in rows] == expected
    assert len(json.loads(send(ann, "GET", "/marks"))["items"]) == 200
finally:
    server.kill()
    server.wait()
