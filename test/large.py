#!/usr/bin/env python3
"""Runs $PROGRAM on a large shop, and on one order with very many lines and notes."""

import itertools
import json
import os
import subprocess
from pathlib import Path


def run(records, events, **fields):
    orders = {order_id: {"record": record, **fields} for order_id, record in records.items()}
    Path("book.json").write_text(json.dumps({"orders": orders}))
    Path("events.jsonl").write_text("\n".join(json.dumps(event) for event in events))
    command = [os.environ["PROGRAM"], "book.json", "events.jsonl", "--save", "--questions"]
    return subprocess.run(command, check=True, capture_output=True, text=True).stdout


def partly_shipped(lines, notes):
    return {"lines": lines, "paid": True, "partial": True, "notes": notes}


def ship_rest(order_id):
    return {"order": order_id, "type": "ship_rest", "parcel": "LAST"}


notes = ["shipped P1: 1 x MUG", "shipped P1: MUG"]
records = {f"A-{n}": partly_shipped({"MUG": 3}, [notes[n % 2]]) for n in range(100_000)}
report = run(records, [ship_rest(order_id) for order_id in records] * 2)
assert "Crossed over (50000)" in report and "Crossed over, after their events (100000)" in report
assert report.count("[new]: SHIP 2 x MUG") == report.count("[old]: SHIP") == 50_000
assert report.count("refused") == 100_000

skus = [f"S{n}" for n in range(100_000)]
record = partly_shipped(dict.fromkeys(skus, 2), [f"shipped P{sku}: 1 x {sku}" for sku in skus])
report = run({"A": record}, [ship_rest("A")])
assert "SHIP " + ", ".join(f"1 x {sku}" for sku in skus) + "\n" in report

# The second order's SKUs differ only in case, so each word has to be exact.
alike = ["".join(letters) for letters in itertools.product("aA", repeat=17)][:100_000]
for names, typed in (skus, str.lower), (alike, str):
    notes = [f"shipped P{sku}: 1x {typed(sku)}" for sku in names]
    report = run({"A": partly_shipped(dict.fromkeys(names, 2), notes)}, [ship_rest("A")])
    assert "SHIP " + ", ".join(f"1 x {sku}" for sku in names) + "\n" in report

untouched = [f"T{n}" for n in range(100_000)]
notes = [f"shipped P{sku}: {sku}" for sku in skus]
record = partly_shipped(dict.fromkeys(skus + untouched, 2), notes)
ship = {"order": "A", "type": "ship", "parcel": "LAST"}
parcels = dict.fromkeys(skus, 2), dict.fromkeys(skus, 1), dict.fromkeys(untouched, 2)
report = run({"A": record}, [{**ship, "items": items} for items in parcels])
assert "[old]: refused, no reading of its records allows that\n" in report
assert "[old]: refused, its parcels need looking up first\n" in report
assert "[old]: SHIP " + ", ".join(f"2 x {sku}" for sku in untouched) + "\n" in report
assert "To look up (100000)\n" in report

*earlier, last = [{"parcel": f"P{sku}", "items": {sku: 1}} for sku in skus]
record = partly_shipped(dict.fromkeys(skus, 2), notes + ["returned R1: 1 x S0"])
record.update(canceled=True, returned=True, refunded=True)
events = [
    {"order": "A", "type": "confirm_shipment", **last},
    {"order": "A", "type": "confirm_refund", "items": dict.fromkeys(skus, 1)},
    {"order": "A", "type": "refund"},
]
report = run({"A": record}, events, confirmed=[{"shipment": parcel} for parcel in earlier])
assert "[new]: REFUND 1 x S0 (" in report and report.endswith("To look up (0)\n")

# Every return was noted with an unclear item, or with no count, before the command's own refund.
notes = [f"returned R{sku}: {sku}" + ", damaged" * (n % 2) for n, sku in enumerate(skus)]
record = {"lines": dict.fromkeys(skus, 1), "paid": True, "shipped": True, "returned": True}
record["notes"] = notes + ["returned LAST: S0"]
record["lines"]["S0"] = 3
events = [
    {"order": "A", "type": "refund"},
    {"order": "A", "type": "return", "parcel": "LATER", "items": {"S0": 1}},
    {"order": "A", "type": "confirm_refund", "items": dict.fromkeys(skus, 1)},
    {"order": "A", "type": "confirm_refund", "items": {**dict.fromkeys(skus, 1), "S0": 2}},
    {"order": "A", "type": "refund"},
]
report = run({"A": record}, events)
assert "[old]: refused, no reading of its records allows that\n" in report
assert "[new]: REFUND 1 x S0 (" in report

# The order has crossed, and each of its tidy notes is compared with its counts as it's read again.
record = partly_shipped(dict.fromkeys(skus, 2), [f"shipped P{sku}: 1 x {sku}" for sku in skus])
run({"A": record}, [])
standing = json.loads(Path("book.json").read_text())["orders"]["A"]["standing"]
assert "Crossed over (1)" in run({"A": record}, [], standing=standing)
