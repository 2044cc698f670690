#!/usr/bin/env python3
"""Hands $PROGRAM orders whose notes have an unclear item beside readable ones, true or not.

Such an order has the readings that it would have if those notes were blank, which histories.py
knows. It has to be held just if its readable items come to more than any of those has.
"""

import dataclasses
import random
import sys
from collections import Counter

sys.dont_write_bytecode = True
from histories import check_standing, explore, parcels, small_order, start, units_ever, wording
from program import hand_over

ORDERED = small_order()
TEXTS = sorted({text for _, text in parcels(start(ORDERED), "waiting") if text})
UNCLEAR = ["{}, damaged", "gift wrap, {}", "{}, 2 HAT", "{},"]
TOO_MANY = {
    "shipped": "its notes need more units shipped than were ordered",
    "returned": "its notes need more units returned than were shipped",
}
draw = random.Random(1).choice


def named(order, verb):
    units = Counter()
    for noted_verb, text in map(wording, order.notes):
        for item in text.split(",") if noted_verb == verb else []:
            count, _, sku = item.strip().rpartition(" x ")
            if sku in ORDERED:
                units[sku] += int(count or 1)
    return units


def reason_to_hold(order, truths):
    for verb, reason in TOO_MANY.items():
        for sku, units in named(order, verb).items():
            if all(units > units_ever(truth, verb)[sku] for truth in truths):
                return reason
    return None


def fillings(order):
    """Yields the order a few times, with some readable items and an unclear one in each blank."""
    for _ in range(8):
        notes = [
            note if ":" in note else f"{note}: {draw(UNCLEAR).format(draw(TEXTS))}"
            for note in order.notes
        ]
        yield dataclasses.replace(order, notes=notes)


orders, truths = explore(ORDERED)
blank = [key for key, order in orders.items() if any(":" not in note for note in order.notes)]
filled = [(order, truths[key]) for key in blank for order in fillings(orders[key])]
held = 0
for entry, (order, readings) in zip(hand_over([order for order, _ in filled])[0], filled):
    if reason := reason_to_hold(order, readings):
        assert entry["standing"] == {"held": reason}, entry
        held += 1
    else:
        check_standing(entry, readings)

print(f"{len(filled)} records, of which {held} were held")
