#!/usr/bin/env python3
# Runs a busy meet through the built server, and compares the clerk's list with one worked out here.
import random
from concurrent.futures import ThreadPoolExecutor
from decimal import ROUND_CEILING, Decimal

from harness import HERE, download, join, log_in, send, start, stop

OFFSETS = {100: Decimal("0.245"), 200: Decimal("60.000")}
MARKS = 1000


def add_event(referee, number, distance_m, limit):
    name = "🏁" * 199 + str(number)  # the longest name allowed
    kind = "sprint" if distance_m else "jump"
    event = dict(name=name, kind=kind, distance_m=distance_m, wind_limit_mps=Decimal(limit))
    return {**event, "id": send(referee, "POST", "/events", **event).field("id")}


def random_entry(rng, event):
    entry = {
        "event_id": event["id"],
        "athlete": "🏃" * 196 + f"{rng.randrange(10_000):04}",  # the longest name allowed
        "wind_mps": rng.choice([None, *(Decimal(n).scaleb(-1) for n in (-999, 0, 19, 20, 21, 999))]),
    }
    if event["kind"] == "jump":
        return {**entry, "metres": Decimal(rng.choice([1, 100_000, rng.randint(600, 900)])).scaleb(-2)}
    return {
        **entry,
        "seconds": Decimal(rng.choice([1, 86_400_000, rng.randint(9_500, 12_000)])).scaleb(-3),
        "timing": rng.choice(["hand", "automatic"]),
    }


def expected_row(event, entry, countersigned, step):
    wind, limit = entry["wind_mps"], event["wind_limit_mps"]
    offset = OFFSETS[event["distance_m"]] if entry.get("timing") == "hand" else None
    exact = entry.get("metres") or entry["seconds"] + (offset or 0)
    row = {
        "id": countersigned.field("id"),
        "event": event["name"],
        "athlete": entry["athlete"],
        "official_mark": exact.quantize(Decimal("0.01"), ROUND_CEILING),
        "verdict": "wind_missing" if wind is None else "eligible" if wind <= limit else "wind_assisted",
        "wind_mps": "NWI" if wind is None else wind,
        "wind_limit_mps": limit,
        "timing": entry.get("timing"),
        "seconds": entry.get("seconds"),
        "offset_seconds": offset,
        "metres": entry.get("metres"),
        "entered_by": "ann",
        "countersigned_by": "rita",
        "certified_at": countersigned.field("countersigned_at"),
        "was_rejected": "false",
        "step": step,
    }
    return {name: "" if value is None else str(value) for name, value in row.items()}


server = start(HERE)
rita = log_in("rita")
ann, cleo = join(rita, "ann"), join(rita, "cleo", "clerk")
for distance_m, seconds in OFFSETS.items():
    send(rita, "PUT", f"/offsets/{distance_m}", seconds=seconds)
terms = [(100, "2.0"), (None, "2.0"), (200, "1.9"), (100, "4.0")]
events = [add_event(rita, number, *each) for number, each in enumerate(terms)]

rng = random.Random(1)
marks = [(event, random_entry(rng, event), rng.random() < 0.8) for event in rng.choices(events, k=MARKS)]

# Returns the mark's place on the list and its row, if it's certified.
def record(mark):
    event, entry, is_countersigned = mark
    mark_id = send(ann, "POST", "/marks", **entry).field("id")
    if is_countersigned:
        countersigned = send(rita, "POST", f"/marks/{mark_id}/countersign", revision=1)
        step = send(cleo, "GET", f"/marks/{mark_id}/history").field("items")[1]["step"]
        return (event["id"], mark_id), expected_row(event, entry, countersigned, step)

with ThreadPoolExecutor(8) as tablets:
    certified = [row for _, row in sorted(filter(None, tablets.map(record, marks)))]

# Marks, signatures and sessions all outlast a kill.
stop(server)
server = start(HERE)

# With names this long, the server reads the list in many batches.
assert download(cleo, "/certified.csv") == [row for row in certified if row["verdict"] == "eligible"]
assert download(cleo, "/certified.csv?include_rejected=true") == certified
assert len(send(ann, "GET", "/marks").field("items")) == 200
