"""Works out every history of a small order in the old module, for the scripts here.

A *truth* is what has really become of an order's units: for each SKU, how many are in each state.
"""

import dataclasses
import itertools
import json
from collections import Counter, defaultdict
from typing import NamedTuple

from old_module import contents_of, fulfillment, verb_of

STATES = ("waiting", "shipped", "canceled", "returned", "refunded")


def small_order(mugs=2):
    return {"MUG": int(mugs), "TEE": 1}


def start(ordered):
    return {sku: {**dict.fromkeys(STATES, 0), "waiting": n} for sku, n in ordered.items()}


def units_in(truth, *states):
    return +Counter({sku: sum(line[state] for state in states) for sku, line in truth.items()})


def units_ever(truth, verb):
    """Returns the units that have ever been shipped, or returned."""
    states = ("shipped", "returned") if verb == "shipped" else ("returned",)
    return units_in(truth, *states)


def every_parcel(units):
    for counts in itertools.product(*(range(count + 1) for count in units.values())):
        if items := {sku: count for sku, count in zip(units, counts) if count}:
            yield items


def parcels(truth, state):
    """Yields each parcel that can be made of the units in a state, with each way to note it."""
    for items in every_parcel({sku: line[state] for sku, line in truth.items()}):
        yield items, ""
        for words in itertools.product(*((sku, f"{n} x {sku}") for sku, n in items.items())):
            yield items, ", ".join(words)


def moved(truth, items, source, target):
    truth = {sku: dict(line) for sku, line in truth.items()}
    for sku, count in items.items():
        truth[sku][source] -= count
        truth[sku][target] += count
    return truth


def steps(order, truth):
    """Yields each call of the old module that could really be made, and the truth after it."""
    label = f"P{len(order.notes)}"
    waiting = {sku: line["waiting"] for sku, line in truth.items()}
    yield "pay", (), truth
    yield "ship_rest", (label,), moved(truth, waiting, "waiting", "shipped")
    yield "cancel", (), moved(truth, waiting, "waiting", "canceled")
    repaid = {sku: {**n, "refunded": n["canceled"] + n["returned"]} for sku, n in truth.items()}
    yield "refund", (), repaid
    for items, note in parcels(truth, "waiting"):
        yield "ship_part", (label, note), moved(truth, items, "waiting", "shipped")
    for items, note in parcels(truth, "shipped"):
        yield "take_back", (label, note), moved(truth, items, "shipped", "returned")


def accepted_steps(order, truth):
    """Yields those of the steps that the old module accepts, with the order that each leaves."""
    for method, arguments, next_truth in steps(order, truth):
        next_order = dataclasses.replace(order, notes=list(order.notes))
        try:
            getattr(next_order, method)(*arguments)
        except fulfillment.Refused:
            continue
        yield method, arguments, next_order, next_truth


def wording(note):
    return verb_of(note), contents_of(note)


def record_key(order):
    """Leaves out the labels and the order of the notes, which say nothing of quantities."""
    notes = sorted(map(wording, order.notes))
    return json.dumps({**vars(order), "notes": notes})


def explore(ordered):
    """Returns an order for each record, and the quantities that each record can stand for."""
    pending = [(fulfillment.Order(ordered), start(ordered))]
    orders, truths = {}, defaultdict(list)
    while pending:
        order, truth = pending.pop()
        key = record_key(order)
        if truth in truths[key]:
            continue
        orders[key] = order
        truths[key].append(truth)
        for _, _, next_order, next_truth in accepted_steps(order, truth):
            pending.append((next_order, next_truth))
    return orders, truths


class History(NamedTuple):
    order: fulfillment.Order
    truth: dict
    contents: list  # What was really in each note's parcel.
    before_refund: fulfillment.Order | None  # The order as its refund found it.


def all_histories(ordered, takes_step=lambda order, method: True, tell_refunds_apart=False):
    """Returns a History for each record, with each truth and each way to fill its parcels.

    With `tell_refunds_apart`, there's also one for each record that its refund may have found.
    """
    pending, histories = [History(fulfillment.Order(ordered), start(ordered), [], None)], {}
    while pending:
        order, truth, contents, before = history = pending.pop()
        packed = sorted(map(repr, zip(map(wording, order.notes), contents)))
        refund = tell_refunds_apart and before and record_key(before)
        key = repr((record_key(order), truth, packed, refund))
        if key in histories:
            continue
        histories[key] = history
        for method, _, next_order, next_truth in accepted_steps(order, truth):
            if takes_step(order, method):
                verbs = map(verb_of, next_order.notes[len(contents) :])
                added = [dict(units_ever(next_truth, v) - units_ever(truth, v)) for v in verbs]
                refunded = order if method == "refund" else before
                pending.append(History(next_order, next_truth, contents + added, refunded))
    return list(histories.values())


def check_standing(entry, truths):
    if len(truths) == 1:
        assert "crossed" in entry["standing"], entry
        lines = entry["standing"]["crossed"]["lines"]
        found = {sku: {state: line[state] for state in STATES} for sku, line in lines.items()}
        assert found == truths[0], entry
    else:
        assert "ambiguous" in entry["standing"], (entry, truths)


def row_for(verb, counts, refusal):
    items = ", ".join(f"{count} x {sku}" for sku, count in counts.items() if count)
    return f"[new]: {verb} {items}" if items else f"[new]: refused, {refusal}"


def rows_due(truth):
    """Returns the rows that DRAIN should get from a crossed order."""
    waiting = {sku: line["waiting"] for sku, line in truth.items()}
    return [
        row_for("SHIP", waiting, "nothing is waiting"),
        row_for("REFUND", units_owed(truth), "nothing is owed"),
    ]


def units_owed(truth):
    return {sku: n["canceled"] + n["returned"] - n["refunded"] for sku, n in truth.items()}
