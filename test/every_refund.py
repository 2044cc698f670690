#!/usr/bin/env python3
"""Has $PROGRAM order the refund of each order that's left behind, and then gives it every answer.

In between, the old module goes on in every way that it can, and the parcels are looked up. An
answer has to be accepted just if it includes all that the refund paid for, for some contents of
the parcels that the records allow.
"""

import itertools
import sys
from collections import Counter

sys.dont_write_bytecode = True
from histories import (
    all_histories, every_parcel, explore, parcels, record_key, small_order, start, units_in,
)
from old_module import confirmation, contents_of, label_of, verb_of
from program import follow, hand_over, to_order, write_book

ORDERED = small_order()
REFUSAL = "[old]: refused, no reading of its records allows that"


def returns_of(order):
    return [note for note in order.notes if verb_of(note) == "returned"]


def refunded_histories():
    """Returns the histories whose refund comes while the order is left behind.

    The refund has more than one possible cause. Only one shipment is noted, since a refund depends
    on no more than their total.
    """
    _, truths = explore(ORDERED)

    def takes_step(order, method):
        if method == "refund":
            return len(truths[record_key(order)]) > 1
        return not (method == "ship_part" and order.partial)

    return [
        history
        for history in all_histories(ORDERED, takes_step, tell_refunds_apart=True)
        if history.before_refund and history.order.canceled + len(returns_of(history.order)) > 1
    ]


def could_have_paid(before, order, truth, confirmed):
    """Yields what the refund paid for, for each way to fill the returns that the records allow."""
    answers = {each["return"]["parcel"]: each["return"] for each in confirmed if "return" in each}
    returns = returns_of(order)
    choices = []
    for note in returns:
        answer = answers.get(label_of(note))
        text = contents_of(note).strip()
        fitting = [items for items, noted in parcels(start(ORDERED), "waiting") if noted == text]
        choices.append(map(Counter, [answer["items"]] if answer else fitting))

    canceled = units_in(truth, "canceled") if before.canceled else Counter()
    for contents in itertools.product(*choices):
        if sum(contents, Counter()) == units_in(truth, "returned"):
            yield sum((items for n, items in zip(returns, contents) if n in before.notes), canceled)


def refund_and_look_up(histories):
    """Returns each order's entry after its refund, its later steps and its parcels' answers."""
    refunds = [to_order(number, {"type": "refund"}) for number in range(len(histories))]
    entries, rows = hand_over([history.before_refund for history in histories], refunds)
    assert set(rows) == {"[old]: REFUND whatever is canceled or returned"}

    write_book({**entry, "record": vars(each.order)} for entry, each in zip(entries, histories))
    lookups = []
    for number, (order, _, contents, _) in enumerate(histories):
        noted = sorted(zip(order.notes, contents), key=lambda each: verb_of(each[0]) == "returned")
        lookups += [to_order(number, confirmation(note, items)) for note, items in noted]
    return follow(lookups)[0]


def check_every_answer(entries, histories):
    # Each answer needs an order of its own.
    answered, events, expected = [], [], []
    for entry, (order, truth, _, before) in zip(entries, histories):
        paid = list(could_have_paid(before, order, truth, entry["confirmed"]))
        assert units_in(truth, "refunded") in paid
        for units in map(Counter, [{}, *every_parcel(ORDERED)]):
            if units <= units_in(truth, "canceled", "returned"):
                events.append(to_order(len(answered), {"type": "confirm_refund", "items": units}))
                fits = any(each <= units for each in paid)
                expected.append("[old]: recorded" if fits else REFUSAL)
                answered.append(entry)

    write_book(answered)
    for entry, event, row, right in zip(answered, events, follow(events)[1], expected):
        assert row == right, (entry, event, row)
    print(f"{expected.count(REFUSAL)} of {len(events)} answers left out a unit, and were refused")


histories = refunded_histories()
check_every_answer(refund_and_look_up(histories), histories)
