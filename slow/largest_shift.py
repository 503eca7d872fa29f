#!/usr/bin/env python3
# Hands over the shift that takes the most memory: 200 tanks, and 10,000 losses, each with all the
# corrections, moves and approvals that it can have.
# Run it in an empty folder, with the program's path in PROGRAM and a free port in PORT.
import sys
import time
from pathlib import Path

sys.path.append(str(Path(__file__).parent.parent / "test"))
from plant import ALL_TANKS, LONGEST_TEXT, add_tank, all_entries, amend, approve, record
from served import call, in_parallel, start


def add_loss(i):
    """Its ten moves leave each tank with 50 losses of a litre."""
    number = record("loss", ALL_TANKS[i % 200], 1, note=LONGEST_TEXT)["number"]
    approve(number, litres=1)
    for step in range(1, 11):
        for action, fields in [("correct", {"litres": 1}), ("move", {"tank": ALL_TANKS[(i + step) % 200]})]:
            amended = amend(number, action, **fields)
            approve(number, litres=1, tank=amended["tank"])


def timed(what, *request):
    began = time.monotonic()
    reply = call(*request)
    print(f"{what} took {time.monotonic() - began:.3f} s", flush=True)
    return reply


server = start()
try:
    for name in ALL_TANKS:
        add_tank(name, 50, tolerance=0)
    call("ann", "POST", "/shifts", status=201)
    in_parallel(add_loss, range(10_000))
    for name in ALL_TANKS:
        record("dip", name, 0)

    # The store ends a page early when its entries are this large.
    assert [len(entry["moves"]) for entry in all_entries(1)] == [10] * 10_000 + [0] * 200

    shift = timed("reading the shift", "bo", "GET", "/shifts/1")
    assert [(tank["lost"], tank["verdict"]) for tank in shift["tanks"]] == [(50, "balanced")] * 200
    call("ann", "POST", "/shifts/1/handovers", {"to": "bo"}, 201)
    assert timed("accepting", "bo", "POST", "/shifts/1/handovers/1/accept")["number"] == 2
finally:
    server.kill()
