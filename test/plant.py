# The requests that the scripts here and in slow/ have in common. Sam is the supervisor, and Ann
# makes the entries.
from served import call

# The most tanks that a plant can have, with the longest names, and the longest note or reason.
ALL_TANKS = [f"{i:040}" for i in range(200)]
LONGEST_TEXT = "x" * 500
LONGEST_CHEMICAL = "x" * 100


def add_tank(name, stock, tolerance):
    tank = {"name": name, "chemical": LONGEST_CHEMICAL, "opening_stock": stock, "tolerance": tolerance}
    call("sam", "POST", "/tanks", tank, 201)


def record(kind, tank, litres, shift=1, status=201, **fields):
    entry = {"kind": kind, "tank": tank, "litres": litres, **fields}
    return call("ann", "POST", f"/shifts/{shift}/entries", entry, status)


def amend(number, action, status=200, by="ann", **fields):
    """Corrects, moves or voids an entry of shift 1, with the longest reason."""
    return call(by, "POST", f"/shifts/1/entries/{number}/{action}", {**fields, "reason": LONGEST_TEXT}, status)


def approve(number, shift=1, **fields):
    return call("sam", "POST", f"/shifts/{shift}/entries/{number}/approve", fields)


def all_entries(shift):
    cursor = ""
    while cursor is not None:
        page = call("bo", "GET", f"/shifts/{shift}/entries?limit=200&from={cursor}")
        yield from page["entries"]
        cursor = page["next"]
