#!/usr/bin/env python3
# Runs a busy meet through the built server, and compares the clerk's list with one worked out here.
# It's given the program in PROGRAM, a free port in PORT and an empty database in DATABASE_URL.
import csv
import http.client
import io
import json
import os
import random
import socket
import subprocess
import time
from concurrent.futures import ThreadPoolExecutor
from decimal import ROUND_CEILING, Decimal

PORT = int(os.environ["PORT"])
PASSWORD = "a password for this test"
OFFSETS = {100: Decimal("0.245"), 200: Decimal("60.000")}
MARKS = 1000


def start():
    settings = {"REFEREE_NAME": "rita", "REFEREE_PASSWORD": PASSWORD}
    server = subprocess.Popen([os.environ["PROGRAM"]], env={**os.environ, **settings})
    while server.poll() is None:
        try:
            socket.create_connection(("127.0.0.1", PORT)).close()
            return server
        except ConnectionRefusedError:
            time.sleep(0.05)
    raise AssertionError("the server didn't start")


def send(token, method, path, body=None):
    headers = {"Content-Type": "application/json"}
    if token:
        headers["Authorization"] = f"Bearer {token}"
    connection = http.client.HTTPConnection("127.0.0.1", PORT, timeout=60)
    connection.request(method, path, body and json.dumps(body, default=float), headers)
    response = connection.getresponse()
    text = response.read().decode("utf-8-sig")
    connection.close()
    assert response.status < 300, (method, path, response.status, text)
    return text


def post(token, path, **body):
    return json.loads(send(token, "POST", path, body) or "null")


def log_in(name):
    return post(None, "/login", name=name, password=PASSWORD)["token"]


def join(referee, name, role):
    post(None, "/join", code=post(referee, "/people", name=name, role=role)["code"], password=PASSWORD)
    return log_in(name)


def add_event(referee, number, distance_m, limit):
    name = "🏁" * 199 + str(number)  # the longest name allowed
    kind = "sprint" if distance_m else "jump"
    event = dict(name=name, kind=kind, distance_m=distance_m, wind_limit_mps=Decimal(limit))
    return {**event, "id": post(referee, "/events", **event)["id"]}


def random_entry(rng, event):
    entry = {
        "event_id": event["id"],
        "athlete": "🏃" * 196 + f"{rng.randrange(10_000):04}",  # the longest name allowed
        "wind_mps": rng.choice([None, *(Decimal(n).scaleb(-1) for n in (-999, 0, 19, 20, 21, 999))]),
    }
    if event["kind"] == "jump":
        return {**entry, "metres": Decimal(rng.choice([1, 100_000, rng.randint(600, 900)])).scaleb(-2)}
    return {
        **entry,
        "seconds": Decimal(rng.choice([1, 86_400_000, rng.randint(9_500, 12_000)])).scaleb(-3),
        "timing": rng.choice(["hand", "automatic"]),
    }


def expected_row(event, entry, countersigned, step):
    wind, limit = entry["wind_mps"], event["wind_limit_mps"]
    offset = OFFSETS[event["distance_m"]] if entry.get("timing") == "hand" else None
    exact = entry.get("metres") or entry["seconds"] + (offset or 0)
    row = {
        "id": countersigned["id"],
        "event": event["name"],
        "athlete": entry["athlete"],
        "official_mark": exact.quantize(Decimal("0.01"), ROUND_CEILING),
        "verdict": "wind_missing" if wind is None else "eligible" if wind <= limit else "wind_assisted",
        "wind_mps": "NWI" if wind is None else wind,
        "wind_limit_mps": limit,
        "timing": entry.get("timing"),
        "seconds": entry.get("seconds"),
        "offset_seconds": offset,
        "metres": entry.get("metres"),
        "entered_by": "ann",
        "countersigned_by": "rita",
        "certified_at": countersigned["countersigned_at"],
        "was_rejected": "false",
        "step": step,
    }
    return {name: "" if value is None else str(value) for name, value in row.items()}


def download(token, path):
    return list(csv.DictReader(io.StringIO(send(token, "GET", path))))


server = start()
try:
    rita = log_in("rita")
    ann, cleo = join(rita, "ann", "official"), join(rita, "cleo", "clerk")
    for distance_m, seconds in OFFSETS.items():
        send(rita, "PUT", f"/offsets/{distance_m}", {"seconds": seconds})
    terms = [(100, "2.0"), (None, "2.0"), (200, "1.9"), (100, "4.0")]
    events = [add_event(rita, number, *each) for number, each in enumerate(terms)]

    rng = random.Random(1)
    marks = [(event, random_entry(rng, event), rng.random() < 0.8) for event in rng.choices(events, k=MARKS)]

    # Returns the mark's place on the list and its row, if it's certified.
    def record(mark):
        event, entry, is_countersigned = mark
        mark_id = post(ann, "/marks", **entry)["id"]
        if is_countersigned:
            countersigned = post(rita, f"/marks/{mark_id}/countersign", revision=1)
            step = json.loads(send(cleo, "GET", f"/marks/{mark_id}/history"))["items"][1]["step"]
            return (event["id"], mark_id), expected_row(event, entry, countersigned, step)

    with ThreadPoolExecutor(8) as tablets:
        certified = [row for _, row in sorted(filter(None, tablets.map(record, marks)))]

    # Marks, signatures and sessions all outlast a kill.
    server.kill()
    server.wait()
    server = start()

    # With names this long, the server reads the list in many batches.
    assert download(cleo, "/certified.csv") == [row for row in certified if row["verdict"] == "eligible"]
    assert download(cleo, "/certified.csv?include_rejected=true") == certified
    assert len(json.loads(send(ann, "GET", "/marks"))["items"]) == 200
finally:
    server.kill()
    server.wait()
