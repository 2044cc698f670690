#!/usr/bin/env python3
"""Retypes the notes of every_history.py's records as packers do, which has to change nothing.

Each order gets the same standing, the same questions and the same row for each parcel and answer
as with its tidy notes, and its notes are saved as they were typed.
"""

import dataclasses
import itertools
import json
import os
import re
import subprocess
import sys
from pathlib import Path

sys.dont_write_bytecode = True
from every_history import DRAIN, check_standing, every_parcel, explore, hand_over

TIMES = itertools.cycle(["x ", "X ", " ", " X ", " x "])
CASES = itertools.cycle([str.lower, str.title, str.upper])
ANSWERS = {"shipped": "confirm_shipment", "returned": "confirm_return"}


def retyped(order):
    notes = [re.sub(" x ", lambda _: next(TIMES), note) for note in order.notes]
    notes = [re.sub("MUG|TEE", lambda sku: next(CASES)(sku[0]), note) for note in notes]
    return dataclasses.replace(order, notes=notes)


def events_for(order):
    for note, items in itertools.product(order.notes, every_parcel()):
        verb, label = note.partition(":")[0].split()
        yield {"type": ANSWERS[verb], "parcel": label, "items": items}
    for number, items in enumerate(every_parcel()):
        yield {"type": "ship", "parcel": f"NEXT{number}", "items": items}
    yield from DRAIN


def report_on(orders):
    """Returns what two rehearsals print, first of the questions and then of some events."""
    entries = {str(n): {"record": vars(order)} for n, order in enumerate(orders)}
    events = [{"order": str(n), **e} for n, order in enumerate(orders) for e in events_for(order)]
    Path("book.json").write_text(json.dumps({"orders": entries}))
    Path("events.jsonl").write_text("\n".join(json.dumps(event) for event in events))
    command = [os.environ["PROGRAM"], "book.json", "--questions"]
    return [subprocess.check_output(command + more) for more in ([], ["events.jsonl"])]


orders, truths = explore()
untidy = [retyped(order) for order in orders.values()]
for key, order, entry in zip(orders, untidy, hand_over(untidy)[0]):
    check_standing(entry, truths[key])
    assert entry["record"] == vars(order), entry

assert report_on(untidy) == report_on(orders.values())
print(f"{sum(a != b for a, b in zip(untidy, orders.values()))} records were retyped")
