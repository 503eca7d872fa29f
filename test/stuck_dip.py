#!/usr/bin/env python3
# Uses up the corrections and moves of a full shift's closing dip, on the built server, which is the
# owner's own case. Then hands the shift over as README.md says to.
from plant import add_tank, amend, record
from served import call, in_parallel, start


def expect_no_advice(refusal, code):
    assert refusal["error"] == code, refusal
    assert not any(word in refusal["message"].lower() for word in ["void", "correct", "move", "dip", "new"]), refusal


server = start()
try:
    add_tank("alum-1", 1000, tolerance=5)
    add_tank("alum-2", 800, tolerance=5)
    call("ann", "POST", "/shifts", status=201)
    in_parallel(lambda _: record("dose", "alum-1", 0), range(9_999))

    # There's room for one more entry, so this advice is good.
    for _ in range(10):
        amend(1, "correct", litres=0)
    assert amend(1, "correct", 409, litres=0)["message"] == "Void this entry, and make a new one."

    record("dip", "alum-2", 800)
    assert record("dip", "alum-1", 900)["number"] == 10_001
    for _ in range(10):
        amend(10_001, "correct", litres=900)
    for tank in ["alum-2", "alum-1"] * 5:
        amend(10_001, "move", tank=tank)

    expect_no_advice(amend(10_001, "correct", 409, litres=1000), "too_many_corrections")
    expect_no_advice(amend(10_001, "move", 409, tank="alum-2"), "too_many_moves")
    expect_no_advice(amend(10_001, "void", 409), "shift_full")
    expect_no_advice(amend(1, "correct", 409, litres=0), "too_many_corrections")

    # The dip is stuck 100 litres short, so the shift needs a wider tolerance, and so does the next.
    call("ann", "POST", "/shifts/1/handovers", {"to": "bo"}, 201)
    assert call("bo", "POST", "/shifts/1/handovers/1/accept", status=409)["error"] == "out_of_tolerance"
    call("sam", "PATCH", "/tanks/alum-1", {"tolerance": 100})
    assert call("bo", "POST", "/shifts/1/handovers/1/accept")["tanks"][0]["opening_stock"] == 900

    record("dip", "alum-1", 1000, shift=2)
    record("dip", "alum-2", 800, shift=2)
    call("bo", "POST", "/shifts/2/handovers", {"to": "ann"}, 201)
    call("ann", "POST", "/shifts/2/handovers/1/accept")
    call("sam", "PATCH", "/tanks/alum-1", {"tolerance": 5})
    totals = call("bo", "GET", "/account")["tanks"][0]
    assert (totals["unexplained"], totals["closing_stock"]) == (0, 1000)
finally:
    server.kill()
