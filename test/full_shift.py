#!/usr/bin/env python3
# Runs the largest shift that the limits allow through the built server: 200 tanks, and 10,000
# entries with the longest notes. With --corrected, each entry also gets all of its corrections.
import sys
import time
from concurrent.futures import ThreadPoolExecutor

from served import call, launch, local, start

TANKS = [f"{i:040}" for i in range(200)]
LONGEST_TEXT = "x" * 500
MOST_LITRES = 1_000_000_000
CORRECTIONS = 10 if "--corrected" in sys.argv else 0


def record(kind, tank, status=201):
    entry = {"kind": kind, "tank": tank, "litres": MOST_LITRES, "note": LONGEST_TEXT}
    return call("ann", "POST", "/shifts/1/entries", entry, status)


def move(number, tank, status=200):
    return call("ann", "POST", f"/shifts/1/entries/{number}/move", {"tank": tank, "reason": LONGEST_TEXT}, status)


def fill(tank):
    """Returns the number of the tank's last entry, which is a loss."""
    for kind in ["delivery", "dose"] * 24 + ["delivery", "loss"]:
        number = record(kind, tank)["number"]
        for _ in range(CORRECTIONS):
            call("ann", "POST", f"/shifts/1/entries/{number}/correct", {"litres": MOST_LITRES, "reason": LONGEST_TEXT})
    return number


# A supervisor who has no token is a mistake in the settings.
assert launch(SUPERVISORS="samm").wait(timeout=30) == 2

server = start()
try:
    for name in TANKS:
        tank = {"name": name, "chemical": "x" * 100, "opening_stock": MOST_LITRES, "tolerance": 0}
        call("sam", "POST", "/tanks", tank, 201)
    call("ann", "POST", "/shifts", status=201)
    with ThreadPoolExecutor(16) as pool:
        losses = list(pool.map(fill, TANKS))
    local.connection = None  # It may have been closed while it was idle.

    # The shift is full, and takes only its closing dips.
    for kind in ["dose", "loss"]:
        assert record(kind, TANKS[0], 409)["error"] == "shift_full"
    for name in TANKS[:-1]:
        record("dip", name)

    # One of those can be moved to a tank that has none, and its first tank then takes another.
    move(10_001, TANKS[-1])
    record("dip", TANKS[0])
    assert record("dip", TANKS[0], 409)["error"] == "shift_full"

    # Voiding one of those dips, or moving it to join another, would make room for more without end.
    assert move(10_001, TANKS[0], 409)["error"] == "shift_full"
    for who in ["ann", "sam"]:
        refusal = call(who, "POST", "/shifts/1/entries/10001/void", {"reason": "Misread"}, 409)
        assert refusal["error"] == "shift_full"
    assert record("dip", TANKS[0], 409)["error"] == "shift_full"
    call("ann", "POST", "/shifts/1/entries/10001/correct", {"litres": MOST_LITRES, "reason": "Misread"})

    # Its losses can still be moved and approved, and that needs no new dips.
    for number, name in zip(losses, reversed(TANKS)):
        assert move(number, name)["tank"] == name
        approval = {"litres": MOST_LITRES, "tank": name}
        assert call("sam", "POST", f"/shifts/1/entries/{number}/approve", approval)["is_approved"]

    call("ann", "POST", "/shifts/1/handovers", {"to": "bo"}, 201)
    began = time.monotonic()
    accepted = call("bo", "POST", "/shifts/1/handovers/1/accept", key="accept")
    assert accepted["number"] == 2
    print(f"accepting took {time.monotonic() - began:.3f} s")

    # All of it is really on the disk, including the largest reply that a retry can need.
    server.kill()
    server.wait()
    server = start()
    assert call("bo", "POST", "/shifts/1/handovers/1/accept", key="accept") == accepted
    shift = call("bo", "GET", "/shifts/1")
    assert shift["status"] == "accepted"
    for tanks in [shift["tanks"], call("bo", "GET", "/account")["tanks"]]:
        figures = [(tank["delivered"], tank["dosed"], tank["lost"]) for tank in tanks]
        assert figures == [(25 * MOST_LITRES, 24 * MOST_LITRES, MOST_LITRES)] * 200
    numbers, cursor = [], ""
    while cursor is not None:
        page = call("bo", "GET", f"/shifts/1/entries?limit=200&from={cursor}")
        numbers += [entry["number"] for entry in page["entries"]]
        cursor = page["next"]
    assert numbers == list(range(1, 10_201))

    server.terminate()
    assert server.wait(timeout=30) == 0
finally:
    server.kill()
