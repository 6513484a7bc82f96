#!/usr/bin/env python3
# A clerk follows the steps while officials work on two copies of the built server.
import random
from concurrent.futures import ThreadPoolExecutor

from harness import HERE, THERE, default_ports, download, join, log_in, send, start

VALUES = "event athlete official_mark verdict wind_mps wind_limit_mps timing seconds offset_seconds metres".split()
LONGEST_REASON = "🏁" * 500
MARKS, CONNECTIONS = 1000, 24
accepted = []


def values(row):
    return [row[name] for name in VALUES]


def random_entry(rng):
    athlete = "🏃" * 196 + f"{rng.randrange(10_000):04}"  # the longest name allowed
    wind_mps = rng.choice([None, 2.1, 2.0, 0.0, -1.5])
    return dict(event_id=jump, athlete=athlete, metres=rng.randint(600, 900) / 100, wind_mps=wind_mps)


# Takes one mark through up to three revisions, and then any number of withdrawals and restorations.
# Notes each change that the server accepts.
def work_on_mark(seed):
    rng = random.Random(seed)
    mark_id, revision = send(ann, "POST", "/marks", **random_entry(rng)).field("id"), 1
    accepted.append((mark_id, revision, "entered"))
    while True:
        if rng.random() < 0.8:
            send(bo, "POST", f"/marks/{mark_id}/countersign", revision=revision)
            accepted.append((mark_id, revision, "countersigned"))
        if revision == 3 or rng.random() < 0.6:
            break
        send(rita, "PUT", f"/marks/{mark_id}", revision=revision, reason=LONGEST_REASON, **random_entry(rng))
        revision += 1
        accepted.append((mark_id, revision, "corrected"))
    shown = send(ann, "GET", f"/marks/{mark_id}")
    while rng.random() < 0.35:
        send(rita, "POST", f"/marks/{mark_id}/withdraw", revision=revision, reason=LONGEST_REASON)
        accepted.append((mark_id, revision, "withdrawn"))
        if rng.random() < 0.4:
            break
        assert send(rita, "POST", f"/marks/{mark_id}/restore", revision=revision, reason=LONGEST_REASON) == shown
        accepted.append((mark_id, revision, "restored"))


# Applies the steps after `last` to `marks`, and returns the last of them.
def catch_up(marks, last):
    for step in download(cleo, f"/history.csv?after={last}"):
        assert int(step["step"]) == last + 1, (step["step"], last)
        last += 1
        if step["list"] == "added":
            marks[step["mark_id"]] = values(step)
        if step["list"] == "removed":
            marks.pop(step["mark_id"], None)
    return last


start(HERE)
start(THERE)
default_ports.append(THERE)
rita = log_in("rita")
ann, bo, cleo = join(rita, "ann"), join(rita, "bo"), join(rita, "cleo", "clerk")
jump = send(rita, "POST", "/events", name="🏁" * 200, kind="jump", wind_limit_mps=2.0).field("id")

with ThreadPoolExecutor(CONNECTIONS) as tablets:
    work = [tablets.submit(work_on_mark, seed) for seed in range(MARKS)]
    work[MARKS // 5].result()
    rows = download(cleo, "/certified.csv")
    marks = {row["id"]: values(row) for row in rows}
    last = max(int(row["step"]) for row in rows)
    while not all(each.done() for each in work):
        last = catch_up(marks, last)
    for each in work:
        each.result()

assert catch_up(marks, last) == len(accepted)
assert marks == {row["id"]: values(row) for row in download(cleo, "/certified.csv")}

# Each mark's steps are the changes that were accepted, in the order that they were made.
steps = [(int(step["mark_id"]), int(step["revision"]), step["action"]) for step in download(cleo, "/history.csv")]
assert sorted(steps, key=lambda step: step[0]) == sorted(accepted, key=lambda step: step[0])
