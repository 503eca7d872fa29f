#!/usr/bin/env python3
# Hands over the shift that takes the most memory: 200 tanks, and 10,000 losses, each with all the
# corrections, moves and approvals that it can have.
# Run it in an empty folder, with the program's path in PROGRAM and a free port in PORT.
import sys
import time
from concurrent.futures import ThreadPoolExecutor
from pathlib import Path

sys.path.append(str(Path(__file__).parent.parent / "test"))
from served import call, local, start

TANKS = [f"{i:040}" for i in range(200)]
LONGEST_TEXT = "x" * 500


def add_loss(i):
    """Its ten moves leave each tank with 50 losses of a litre."""
    loss = {"kind": "loss", "tank": TANKS[i % 200], "litres": 1, "note": LONGEST_TEXT}
    path = f"/shifts/1/entries/{call('ann', 'POST', '/shifts/1/entries', loss, 201)['number']}"
    call("sam", "POST", f"{path}/approve", {"litres": 1})
    for step in range(1, 11):
        for action, body in [("correct", {"litres": 1}), ("move", {"tank": TANKS[(i + step) % 200]})]:
            amended = call("ann", "POST", f"{path}/{action}", {**body, "reason": LONGEST_TEXT})
            call("sam", "POST", f"{path}/approve", {"litres": 1, "tank": amended["tank"]})


def timed(what, *request):
    began = time.monotonic()
    reply = call(*request)
    print(f"{what} took {time.monotonic() - began:.3f} s", flush=True)
    return reply


server = start()
try:
    for name in TANKS:
        call("sam", "POST", "/tanks", {"name": name, "chemical": "x" * 100, "opening_stock": 50, "tolerance": 0}, 201)
    call("ann", "POST", "/shifts", status=201)
    with ThreadPoolExecutor(16) as pool:
        list(pool.map(add_loss, range(10_000)))
    local.connection = None  # It may have been closed while it was idle.

    for name in TANKS:
        call("ann", "POST", "/shifts/1/entries", {"kind": "dip", "tank": name, "litres": 0}, 201)

    # The store ends a page early when its entries are this large.
    moves, cursor = [], ""
    while cursor is not None:
        page = call("bo", "GET", f"/shifts/1/entries?limit=200&from={cursor}")
        moves += [len(entry["moves"]) for entry in page["entries"]]
        cursor = page["next"]
    assert moves == [10] * 10_000 + [0] * 200

    shift = timed("reading the shift", "bo", "GET", "/shifts/1")
    assert [(tank["lost"], tank["verdict"]) for tank in shift["tanks"]] == [(50, "balanced")] * 200
    call("ann", "POST", "/shifts/1/handovers", {"to": "bo"}, 201)
    assert timed("accepting", "bo", "POST", "/shifts/1/handovers/1/accept")["number"] == 2
finally:
    server.kill()
