#!/usr/bin/env python3
"""Retypes every record of a small order as packers would, which has to change nothing.

Each order gets the same standing, the same questions and the same row for each parcel and answer
as with its tidy notes, and its notes are saved as they were typed.
"""

import dataclasses
import itertools
import re
import sys

sys.dont_write_bytecode = True
from histories import check_standing, every_parcel, explore, small_order
from old_module import confirmation
from program import DRAIN, hand_over, report_of, to_order, write_orders

TIMES = itertools.cycle(["x ", "X ", " ", " X ", " x "])
CASES = itertools.cycle([str.lower, str.title, str.upper])


def retyped(order):
    notes = [re.sub(" x ", lambda _: next(TIMES), note) for note in order.notes]
    notes = [re.sub("MUG|TEE", lambda sku: next(CASES)(sku[0]), note) for note in notes]
    return dataclasses.replace(order, notes=notes)


def events_for(order):
    for note, items in itertools.product(order.notes, every_parcel(order.lines)):
        yield confirmation(note, items)
    for number, items in enumerate(every_parcel(order.lines)):
        yield {"type": "ship", "parcel": f"NEXT{number}", "items": items}
    yield from DRAIN


def report_on(orders):
    """Returns what two rehearsals print, first of the questions and then of some events."""
    write_orders(orders)
    events = [to_order(n, event) for n, order in enumerate(orders) for event in events_for(order)]
    return [report_of("--questions"), report_of("--questions", events=events)]


orders, truths = explore(small_order())
untidy = [retyped(order) for order in orders.values()]
for key, order, entry in zip(orders, untidy, hand_over(untidy)[0]):
    check_standing(entry, truths[key])
    assert entry["record"] == vars(order), entry

assert report_on(untidy) == report_on(orders.values())
print(f"{sum(a != b for a, b in zip(untidy, orders.values()))} records were retyped")
