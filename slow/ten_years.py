#!/usr/bin/env python3
# Works ten years of three shifts a day with 20 tanks through the built server, and asks for accounts.
# Run it in an empty folder, with the program's path in PROGRAM and a free port in PORT.
import sys
import time
from concurrent.futures import ThreadPoolExecutor
from pathlib import Path

sys.path.append(str(Path(__file__).parent.parent / "test"))
from plant import ALL_TANKS, LONGEST_CHEMICAL, add_tank, approve, record
from served import call, in_parallel, start

SHIFTS = 3 * 3653
TANKS = ALL_TANKS[:20]
OPENING = 1_000_000


def work(shift, tank):
    """Each shift doses 10 litres, spills 3 from the first tank, and leaks 1 that nobody records."""
    record("dose", tank, 10, shift)
    if spilled(tank):
        loss = record("loss", tank, 3, shift, note="Spill")
        approve(loss["number"], shift, litres=3)
    record("dip", tank, stock_after(shift, tank), shift)


def spilled(tank):
    return 3 if tank == TANKS[0] else 0


def stock_after(shift, tank):
    return OPENING - shift * (11 + spilled(tank))


def check_account(query, first, last):
    began = time.monotonic()
    account = call("bo", "GET", f"/account{query}")
    shifts = last - first + 1
    assert (account["first_shift"], account["last_shift"]) == (first, last)
    assert account["shifts_outside_period"] == 0
    assert account["tanks"] == [
        {
            "name": tank,
            "chemical": LONGEST_CHEMICAL,
            "shifts": shifts,
            "opening_stock": stock_after(first - 1, tank),
            "delivered": 0,
            "dosed": 10 * shifts,
            "lost": spilled(tank) * shifts,
            "unexplained": -shifts,
            "closing_stock": stock_after(last, tank),
        }
        for tank in TANKS
    ]
    return time.monotonic() - began


server = start()
try:
    for name in TANKS:
        add_tank(name, OPENING, tolerance=1)
    call("ann", "POST", "/shifts", status=201)
    with ThreadPoolExecutor(20) as pool:
        for shift in range(1, SHIFTS + 1):
            list(pool.map(lambda tank: work(shift, tank), TANKS))
            to = ["ann", "bo"][shift % 2]
            call("sam", "POST", f"/shifts/{shift}/handovers", {"to": to}, 201)
            call(to, "POST", f"/shifts/{shift}/handovers/1/accept")

    server.kill()
    server.wait()
    server = start()
    print(f"ten years took {check_account('', 1, SHIFTS):.3f} s")
    since, until = (call("bo", "GET", f"/shifts/{shift}")["accepted"]["at"] for shift in [5000, 5090])
    print(f"a month took {check_account(f'?since={since}&until={until}', 5000, 5089):.3f} s")
    slowest = max(in_parallel(lambda _: check_account("", 1, SHIFTS), range(64)))
    print(f"with 16 callers at once, the slowest took {slowest:.3f} s")
finally:
    server.kill()
