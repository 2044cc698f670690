#!/usr/bin/env python3
"""Puts every history of a small order through the old module, and hands the records to $PROGRAM.

An order has to cross exactly when all the histories that leave its record agree on its quantities.
The order has a tee and two mugs, or as many mugs as the argument says.
"""

import dataclasses
import itertools
import json
import os
import subprocess
import sys
from collections import defaultdict
from pathlib import Path

sys.dont_write_bytecode = True
sys.path.insert(0, str(Path(__file__).resolve().parent.parent / "legacy"))
import fulfillment

ORDERED = {"MUG": int(sys.argv[1]) if sys.argv[1:] else 2, "TEE": 1}
STATES = ("waiting", "shipped", "canceled", "returned", "refunded")


def parcels(truth, state):
    """Yields each parcel that can be made of the units in a state, with each way to note it."""
    for counts in itertools.product(*(range(truth[sku][state] + 1) for sku in ORDERED)):
        items = {sku: count for sku, count in zip(ORDERED, counts) if count}
        if items:
            yield items, ""
            for words in itertools.product(*((sku, f"{n} x {sku}") for sku, n in items.items())):
                yield items, ", ".join(words)


def moved(truth, items, source, target):
    truth = {sku: dict(line) for sku, line in truth.items()}
    for sku, count in items.items():
        truth[sku][source] -= count
        truth[sku][target] += count
    return truth


def steps(order, truth):
    """Yields each call of the old module that could really be made, and the truth after it."""
    label = f"P{len(order.notes)}"
    waiting = {sku: line["waiting"] for sku, line in truth.items()}
    yield "pay", (), truth
    yield "ship_rest", (label,), moved(truth, waiting, "waiting", "shipped")
    yield "cancel", (), moved(truth, waiting, "waiting", "canceled")
    yield "refund", (), {
        sku: {**line, "refunded": line["canceled"] + line["returned"]} for sku, line in truth.items()
    }
    for items, note in parcels(truth, "waiting"):
        yield "ship_part", (label, note), moved(truth, items, "waiting", "shipped")
    for items, note in parcels(truth, "shipped"):
        yield "take_back", (label, note), moved(truth, items, "shipped", "returned")


def record_key(order):
    """Leaves out the parcels' labels and the order of the notes, which say nothing of quantities."""
    notes = sorted((note.split()[0], note.partition(":")[2]) for note in order.notes)
    return json.dumps({**vars(order), "notes": notes})


def explore():
    """Returns an order for each record, and the quantities that each record can stand for."""
    start = {sku: {**dict.fromkeys(STATES, 0), "waiting": n} for sku, n in ORDERED.items()}
    pending, orders, truths = [(fulfillment.Order(ORDERED), start)], {}, defaultdict(list)
    while pending:
        order, truth = pending.pop()
        key = record_key(order)
        if truth in truths[key]:
            continue
        orders[key] = order
        truths[key].append(truth)
        for method, arguments, next_truth in steps(order, truth):
            next_order = dataclasses.replace(order, notes=list(order.notes))
            try:
                getattr(next_order, method)(*arguments)
            except fulfillment.Refused:
                continue
            pending.append((next_order, next_truth))
    return orders, truths


orders, truths = explore()
book = Path("book.json")
entries = {str(number): {"record": vars(order)} for number, order in enumerate(orders.values())}
book.write_text(json.dumps({"orders": entries}))
subprocess.run([os.environ["PROGRAM"], book, "--save"], check=True, stdout=subprocess.DEVNULL)

saved = json.loads(book.read_text())["orders"]
assert list(saved) == list(entries)
for key, entry in zip(orders, saved.values()):
    if len(truths[key]) == 1:
        assert "crossed" in entry["standing"], entry
        lines = entry["standing"]["crossed"]["lines"]
        found = {sku: {state: line[state] for state in STATES} for sku, line in lines.items()}
        assert found == truths[key][0], entry
    else:
        assert "ambiguous" in entry["standing"], (entry, truths[key])

print(f"{len(saved)} records, of which {sum(len(each) == 1 for each in truths.values())} crossed")
