#!/usr/bin/env python3
# Fills a shift on the built server, with 200 tanks and 10,000 entries, and tries what it still takes
# and what it refuses. Then hands it over, and reads it back after a crash.
import time

from plant import ALL_TANKS, LONGEST_TEXT, add_tank, all_entries, amend, approve, record
from served import call, in_parallel, launch, start

MOST_LITRES = 1_000_000_000
LARGEST = {"litres": MOST_LITRES, "note": LONGEST_TEXT}


def fill(tank):
    """Returns the number of the tank's last entry, which is a loss."""
    for kind in ["delivery", "dose"] * 24 + ["delivery"]:
        record(kind, tank, **LARGEST)
    return record("loss", tank, **LARGEST)["number"]


# A supervisor who has no token is a mistake in the settings.
assert launch(SUPERVISORS="samm").wait(timeout=30) == 2

server = start()
try:
    for name in ALL_TANKS:
        add_tank(name, MOST_LITRES, tolerance=0)
    call("ann", "POST", "/shifts", status=201)
    losses = in_parallel(fill, ALL_TANKS)

    # The shift is full, and takes only its closing dips.
    for kind in ["dose", "loss"]:
        assert record(kind, ALL_TANKS[0], status=409, **LARGEST)["error"] == "shift_full"
    for name in ALL_TANKS[:-1]:
        record("dip", name, **LARGEST)

    # One of those can be moved to a tank that has none, and its first tank then takes another.
    amend(10_001, "move", tank=ALL_TANKS[-1])
    record("dip", ALL_TANKS[0], **LARGEST)
    assert record("dip", ALL_TANKS[0], status=409, **LARGEST)["error"] == "shift_full"

    # Voiding one of those dips, or moving it to join another, would make room for more without end.
    assert amend(10_001, "move", 409, tank=ALL_TANKS[0])["error"] == "shift_full"
    for who in ["ann", "sam"]:
        assert amend(10_001, "void", 409, by=who)["error"] == "shift_full"
    assert record("dip", ALL_TANKS[0], status=409, **LARGEST)["error"] == "shift_full"
    amend(10_001, "correct", litres=MOST_LITRES)

    # Its losses can still be moved and approved, and that needs no new dips.
    for number, name in zip(losses, reversed(ALL_TANKS)):
        assert amend(number, "move", tank=name)["tank"] == name
        assert approve(number, litres=MOST_LITRES, tank=name)["is_approved"]

    call("ann", "POST", "/shifts/1/handovers", {"to": "bo"}, 201)
    began = time.monotonic()
    accepted = call("bo", "POST", "/shifts/1/handovers/1/accept", key="accept")
    assert accepted["number"] == 2
    print(f"accepting took {time.monotonic() - began:.3f} s")

    # All of it is really on the disk, including the largest reply that a retry can need.
    server.kill()
    server.wait()
    server = start()
    assert call("bo", "POST", "/shifts/1/handovers/1/accept", key="accept") == accepted
    shift = call("bo", "GET", "/shifts/1")
    assert shift["status"] == "accepted"
    for tanks in [shift["tanks"], call("bo", "GET", "/account")["tanks"]]:
        figures = [(tank["delivered"], tank["dosed"], tank["lost"]) for tank in tanks]
        assert figures == [(25 * MOST_LITRES, 24 * MOST_LITRES, MOST_LITRES)] * 200
    assert [entry["number"] for entry in all_entries(1)] == list(range(1, 10_201))

    server.terminate()
    assert server.wait(timeout=30) == 0
finally:
    server.kill()
