#!/usr/bin/env python3
# Uses up the corrections and moves of a full shift's closing dip, on the built server, which is the
# owner's own case. Then hands the shift over as README.md says to.
from concurrent.futures import ThreadPoolExecutor

from served import call, local, start


def record(shift, kind, tank, litres):
    return call("ann", "POST", f"/shifts/{shift}/entries", {"kind": kind, "tank": tank, "litres": litres}, 201)


def amend(number, action, status=200, **body):
    return call("ann", "POST", f"/shifts/1/entries/{number}/{action}", {**body, "reason": "Misread"}, status)


def expect_no_advice(refusal, code):
    assert refusal["error"] == code, refusal
    assert not any(word in refusal["message"].lower() for word in ["void", "correct", "move", "dip", "new"]), refusal


server = start()
try:
    for name, stock in [("alum-1", 1000), ("alum-2", 800)]:
        call("sam", "POST", "/tanks", {"name": name, "chemical": "Alum", "opening_stock": stock, "tolerance": 5}, 201)
    call("ann", "POST", "/shifts", status=201)
    with ThreadPoolExecutor(16) as pool:
        list(pool.map(lambda _: record(1, "dose", "alum-1", 0), range(9_999)))
    local.connection = None  # It may have been closed while it was idle.

    # There's room for one more entry, so this advice is good.
    for _ in range(10):
        amend(1, "correct", litres=0)
    assert amend(1, "correct", 409, litres=0)["message"] == "Void this entry, and make a new one."

    record(1, "dip", "alum-2", 800)
    assert record(1, "dip", "alum-1", 900)["number"] == 10_001
    for _ in range(10):
        amend(10_001, "correct", litres=900)
    for tank in ["alum-2", "alum-1"] * 5:
        amend(10_001, "move", tank=tank)

    expect_no_advice(amend(10_001, "correct", 409, litres=1000), "too_many_corrections")
    expect_no_advice(amend(10_001, "move", 409, tank="alum-2"), "too_many_moves")
    expect_no_advice(amend(10_001, "void", 409), "shift_full")
    expect_no_advice(amend(1, "correct", 409, litres=0), "too_many_corrections")

    # The dip is stuck 100 litres short, so the shift needs a wider tolerance, and so does the next.
    call("ann", "POST", "/shifts/1/handovers", {"to": "bo"}, 201)
    assert call("bo", "POST", "/shifts/1/handovers/1/accept", status=409)["error"] == "out_of_tolerance"
    call("sam", "PATCH", "/tanks/alum-1", {"tolerance": 100})
    assert call("bo", "POST", "/shifts/1/handovers/1/accept")["tanks"][0]["opening_stock"] == 900

    record(2, "dip", "alum-1", 1000)
    record(2, "dip", "alum-2", 800)
    call("bo", "POST", "/shifts/2/handovers", {"to": "ann"}, 201)
    call("ann", "POST", "/shifts/2/handovers/1/accept")
    call("sam", "PATCH", "/tanks/alum-1", {"tolerance": 5})
    totals = call("bo", "GET", "/account")["tanks"][0]
    assert (totals["unexplained"], totals["closing_stock"]) == (0, 1000)
finally:
    server.kill()
