#!/usr/bin/env python3
"""Checks $PROGRAM's questions and answers against every history of a small order.

An order has to ask about just what its histories differ on, and accept just the contents that one
of them gives a parcel. Each history's own answers have to make it cross with that one's quantities.

The order has a tee and two mugs, or as many mugs as the argument says.
"""

import itertools
import sys
from collections import defaultdict

sys.dont_write_bytecode = True
from histories import (
    all_histories, check_standing, every_parcel, explore, record_key, rows_due, small_order,
    units_ever, units_owed, wording,
)
from old_module import NOUNS, confirmation, label_of, verb_of
from program import DRAIN, follow, hand_over, report_of, to_order

BOOK_SIZE = 20_000


def questions(order, truths):
    """Yields the position of each note that's in question, and then None if the refund is."""
    for verb in NOUNS:
        if any(units_ever(truth, verb) != units_ever(truths[0], verb) for truth in truths):
            for at, (noted_verb, text) in enumerate(map(wording, order.notes)):
                if noted_verb == verb and not all(" x " in item for item in text.split(",")):
                    yield at
    if order.refunded and any(any(units_owed(truth).values()) for truth in truths):
        yield None


def check_questions(orders, truths):
    expected = []
    for number, (key, order) in enumerate(orders.items()):
        for at in questions(order, truths[key]):
            if at is None:
                expected.append(f"  {number}: which units have been refunded?\n")
            else:
                noun = NOUNS[verb_of(order.notes[at])]
                expected.append(f"  {number}: what was in {noun} {label_of(order.notes[at])}?\n")

    hand_over(orders.values())
    report = report_of("--save", "--questions")
    assert report.endswith(f"\nTo look up ({len(expected)})\n" + "".join(expected))
    print(f"{len(expected)} questions")


def check_every_answer(orders, truths, histories):
    possible = defaultdict(list)
    for order, _, contents, _ in histories:
        for note, items in zip(order.notes, contents):
            possible[record_key(order), wording(note)].append(items)

    # Each right answer needs an order of its own, but a wrong one changes nothing.
    answered, right, wrong = [], [], []
    for number, (key, order) in enumerate(orders.items()):
        notes = [order.notes[at] for at in questions(order, truths[key]) if at is not None]
        for note, items in itertools.product(notes, every_parcel(order.lines)):
            if items in possible[key, wording(note)]:
                right.append(to_order(len(answered), confirmation(note, items)))
                answered.append(order)
            else:
                wrong.append(to_order(number, confirmation(note, items)))

    assert set(hand_over(answered, right)[1]) == {"[old]: recorded"}
    untouched, _ = hand_over(orders.values())
    refusal = "[old]: refused, no reading of its records allows that"
    assert hand_over(orders.values(), wrong) == (untouched, [refusal] * len(wrong))
    print(f"{len(right)} possible answers were accepted, and {len(wrong)} others refused")


def check_true_answers(truths, histories):
    stayed = [history for history in histories if len(truths[record_key(history.order)]) > 1]
    answers = []
    for number, (order, truth, contents, _) in enumerate(stayed):
        refunded = {sku: line["refunded"] for sku, line in truth.items() if line["refunded"]}
        refund = {"type": "confirm_refund", "items": refunded}
        for at in questions(order, truths[record_key(order)]):
            answer = refund if at is None else confirmation(order.notes[at], contents[at])
            answers.append(to_order(number, answer))

    entries, _ = hand_over([history.order for history in stayed], answers)
    for entry, (order, truth, _, _) in zip(entries, stayed):
        check_standing(entry, [truth])
        assert entry["record"] == vars(order) and entry["issued"] == [], entry

    # Another run repeats the answers, and then asks for all that's due.
    _, rows = follow(answers + [to_order(n, e) for n in range(len(stayed)) for e in DRAIN])
    assert set(rows[: len(answers)]) == {"[new]: refused, it has already crossed over"}
    assert rows[len(answers) :] == [row for history in stayed for row in rows_due(history.truth)]
    print(f"{len(stayed)} histories crossed on their true answers")


ordered = small_order(*sys.argv[1:])
orders, truths = explore(ordered)
histories = all_histories(ordered)
check_questions(orders, truths)
check_every_answer(orders, truths, histories)
for first in range(0, len(histories), BOOK_SIZE):
    check_true_answers(truths, histories[first : first + BOOK_SIZE])
