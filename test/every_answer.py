#!/usr/bin/env python3
"""Checks $PROGRAM's questions and answers against the histories of every_history.py.

An order has to ask about just what its histories differ on, and accept just the contents that one
of them gives a parcel. Each history's own answers have to make it cross with that one's quantities.
"""

import itertools
import os
import subprocess
import sys
from collections import Counter, defaultdict

sys.dont_write_bytecode = True
from every_history import (
    DRAIN, ORDERED, START, accepted_steps, check_standing, every_parcel, explore, fulfillment,
    hand_over, record_key, rows_due, run, units_owed, wording,
)

NOUNS = {"shipped": "shipment", "returned": "return"}
BOOK_SIZE = 20_000


def units_gone(truth, verb):
    """Returns the units that have ever been shipped, or returned."""
    states = ("shipped", "returned") if verb == "shipped" else ("returned",)
    return Counter({sku: sum(line[state] for state in states) for sku, line in truth.items()})


def all_histories():
    """Returns each order with its quantities, and what was really in each note's parcel."""
    pending, histories = [(fulfillment.Order(ORDERED), START, [])], {}
    while pending:
        order, truth, contents = history = pending.pop()
        packed = sorted(map(repr, zip(map(wording, order.notes), contents)))
        key = repr((record_key(order), truth, packed))
        if key in histories:
            continue
        histories[key] = history
        for _, _, next_order, next_truth in accepted_steps(order, truth):
            verbs = [wording(note)[0] for note in next_order.notes[len(contents) :]]
            added = [dict(units_gone(next_truth, verb) - units_gone(truth, verb)) for verb in verbs]
            pending.append((next_order, next_truth, contents + added))
    return list(histories.values())


def label_of(note):
    return note.partition(":")[0].split()[1]


def questions(order, truths):
    """Yields the position of each note that's in question, and then None if the refund is."""
    for verb in NOUNS:
        if any(units_gone(truth, verb) != units_gone(truths[0], verb) for truth in truths):
            for at, (noted_verb, text) in enumerate(map(wording, order.notes)):
                if noted_verb == verb and not all(" x " in item for item in text.split(",")):
                    yield at
    if order.refunded and any(any(units_owed(truth).values()) for truth in truths):
        yield None


def confirmation(note, items):
    return {"type": f"confirm_{NOUNS[wording(note)[0]]}", "parcel": label_of(note), "items": items}


def check_questions(orders, truths):
    expected = []
    for number, (key, order) in enumerate(orders.items()):
        for at in questions(order, truths[key]):
            if at is None:
                expected.append(f"  {number}: which units have been refunded?\n")
            else:
                noun = NOUNS[wording(order.notes[at])[0]]
                expected.append(f"  {number}: what was in {noun} {label_of(order.notes[at])}?\n")

    hand_over(orders.values())
    command = [os.environ["PROGRAM"], "book.json", "--save", "--questions"]
    report = subprocess.run(command, check=True, capture_output=True, text=True).stdout
    assert report.endswith(f"\nTo look up ({len(expected)})\n" + "".join(expected))
    print(f"{len(expected)} questions")


def check_every_answer(orders, truths, histories):
    possible = defaultdict(list)
    for order, _, contents in histories:
        for note, items in zip(order.notes, contents):
            possible[record_key(order), wording(note)].append(items)

    # Each right answer needs an order of its own, but a wrong one changes nothing.
    answered, right, wrong = [], [], []
    for number, (key, order) in enumerate(orders.items()):
        notes = [order.notes[at] for at in questions(order, truths[key]) if at is not None]
        for note, items in itertools.product(notes, every_parcel()):
            if items in possible[key, wording(note)]:
                right.append({"order": str(len(answered)), **confirmation(note, items)})
                answered.append(order)
            else:
                wrong.append({"order": str(number), **confirmation(note, items)})

    assert set(hand_over(answered, right)[1]) == {"[old]: recorded"}
    untouched, _ = hand_over(orders.values())
    refusal = "[old]: refused, no reading of its records allows that"
    assert hand_over(orders.values(), wrong) == (untouched, [refusal] * len(wrong))
    print(f"{len(right)} possible answers were accepted, and {len(wrong)} others refused")


def check_true_answers(truths, histories):
    stayed = [history for history in histories if len(truths[record_key(history[0])]) > 1]
    answers = []
    for number, (order, truth, contents) in enumerate(stayed):
        refunded = {sku: line["refunded"] for sku, line in truth.items() if line["refunded"]}
        refund = {"type": "confirm_refund", "items": refunded}
        for at in questions(order, truths[record_key(order)]):
            answer = refund if at is None else confirmation(order.notes[at], contents[at])
            answers.append({"order": str(number), **answer})

    entries, _ = hand_over([order for order, _, _ in stayed], answers)
    for entry, (order, truth, _) in zip(entries, stayed):
        check_standing(entry, [truth])
        assert entry["record"] == vars(order) and entry["issued"] == [], entry

    # Another run repeats the answers, and then asks for all that's due.
    _, rows = run(answers + [{"order": str(n), **e} for n in range(len(stayed)) for e in DRAIN])
    assert set(rows[: len(answers)]) == {"[new]: refused, it has already crossed over"}
    assert rows[len(answers) :] == [row for _, truth, _ in stayed for row in rows_due(truth)]
    print(f"{len(stayed)} histories crossed on their true answers")


orders, truths = explore()
histories = all_histories()
check_questions(orders, truths)
check_every_answer(orders, truths, histories)
for first in range(0, len(histories), BOOK_SIZE):
    check_true_answers(truths, histories[first : first + BOOK_SIZE])
