#!/usr/bin/env python3
"""Has $PROGRAM order the refund of each order that's left behind, and then gives it every answer.

In between, the old module goes on in every way that it can, and the parcels are looked up. An
answer has to be accepted just if it includes all that the refund paid for, for some contents of
the parcels that the records allow.
"""

import itertools
import json
import sys
from collections import Counter
from pathlib import Path

sys.dont_write_bytecode = True
from every_history import (
    ORDERED, START, accepted_steps, every_parcel, explore, fulfillment, hand_over, parcels,
    record_key, run, wording,
)

ANSWERS = {"shipped": "confirm_shipment", "returned": "confirm_return"}
REFUSAL = "[old]: refused, no reading of its records allows that"


def units_in(truth, *states):
    return +Counter({sku: sum(line[state] for state in states) for sku, line in truth.items()})


def refunded_histories(truths):
    """Returns the order as its refund found it, and in the end, with its quantities and parcels.

    The refund comes while the order is left behind, and has more than one possible cause. Only one
    shipment is noted, since a refund depends on no more than their total.
    """
    pending, histories = [(None, fulfillment.Order(ORDERED), START, [])], {}
    while pending:
        before, order, truth, contents = history = pending.pop()
        packed = sorted(map(repr, zip(map(wording, order.notes), contents)))
        key = repr((before and record_key(before), record_key(order), truth, packed))
        if key in histories:
            continue
        histories[key] = history
        for method, _, next_order, next_truth in accepted_steps(order, truth):
            if method == "refund" and len(truths[record_key(order)]) == 1:
                continue
            if method == "ship_part" and order.partial:
                continue
            states = {"ship_part": ("shipped", "returned"), "take_back": ("returned",)}.get(method)
            added = [units_in(next_truth, *states) - units_in(truth, *states)] if states else []
            refunded = order if method == "refund" else before
            pending.append((refunded, next_order, next_truth, contents + added))

    return [
        (before, order, truth, contents)
        for before, order, truth, contents in histories.values()
        if before and order.canceled + sum(n.startswith("returned") for n in order.notes) > 1
    ]


def could_have_paid(before, order, truth, confirmed):
    """Yields what the refund paid for, for each way to fill the returns that the records allow."""
    answers = {each["return"]["parcel"]: each["return"] for each in confirmed if "return" in each}
    returns = [note for note in order.notes if note.startswith("returned")]
    choices = []
    for note in returns:
        answer = answers.get(note.partition(":")[0].split()[1])
        text = wording(note)[1].strip()
        fitting = [items for items, noted in parcels(START, "waiting") if noted == text]
        choices.append(map(Counter, [answer["items"]] if answer else fitting))

    canceled = units_in(truth, "canceled") if before.canceled else Counter()
    for contents in itertools.product(*choices):
        if sum(contents, Counter()) == units_in(truth, "returned"):
            yield sum((items for n, items in zip(returns, contents) if n in before.notes), canceled)


def save(entries):
    orders = {str(number): entry for number, entry in enumerate(entries)}
    Path("book.json").write_text(json.dumps({"orders": orders}))


histories = refunded_histories(explore()[1])
refunds = [{"order": str(number), "type": "refund"} for number in range(len(histories))]
entries, rows = hand_over([before for before, _, _, _ in histories], refunds)
assert set(rows) == {"[old]: REFUND whatever is canceled or returned"}

save({**entry, "record": vars(order)} for entry, (_, order, _, _) in zip(entries, histories))
lookups = []
for number, (_, order, _, contents) in enumerate(histories):
    for note, items in sorted(zip(order.notes, contents), key=lambda each: "returned" in each[0]):
        verb, label = note.partition(":")[0].split()
        answer = {"type": ANSWERS[verb], "parcel": label, "items": items}
        lookups.append({"order": str(number), **answer})
entries, _ = run(lookups)

# Each answer needs an order of its own.
answered, events, expected = [], [], []
for entry, (before, order, truth, _) in zip(entries.values(), histories):
    paid = list(could_have_paid(before, order, truth, entry["confirmed"]))
    assert units_in(truth, "refunded") in paid
    for units in map(Counter, [{}, *every_parcel()]):
        if units <= units_in(truth, "canceled", "returned"):
            events.append({"order": str(len(answered)), "type": "confirm_refund", "items": units})
            expected.append("[old]: recorded" if any(each <= units for each in paid) else REFUSAL)
            answered.append(entry)

save(answered)
for entry, event, row, right in zip(answered, events, run(events)[1], expected):
    assert row == right, (entry, event, row)
print(f"{expected.count(REFUSAL)} of {len(events)} answers left out a unit, and were refused")
