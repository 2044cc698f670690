#!/usr/bin/env python3
"""Puts every history of a small order through the old module, and hands the records to $PROGRAM.

An order has to cross exactly when all the histories that leave its record agree on its quantities.
Then each order that stayed gets each event that could really come next. If that lets it cross, the
new workflow has to ship and refund just what's still due, though the event is sent again. It also
gets each shipment that one of its histories rules out, and each return that they all do, and has
to refuse those and stay as it was.

The order has a tee and two mugs, or as many mugs as the argument says.
"""

import dataclasses
import itertools
import json
import os
import re
import subprocess
import sys
from collections import Counter, defaultdict
from pathlib import Path

sys.dont_write_bytecode = True
sys.path.insert(0, str(Path(__file__).resolve().parent.parent / "legacy"))
import fulfillment

ORDERED = {"MUG": int(sys.argv[1]) if sys.argv[1:] else 2, "TEE": 1}
STATES = ("waiting", "shipped", "canceled", "returned", "refunded")
START = {sku: {**dict.fromkeys(STATES, 0), "waiting": n} for sku, n in ORDERED.items()}
DRAIN = [{"type": "ship_rest", "parcel": "LAST"}, {"type": "refund"}]


def parcels(truth, state):
    """Yields each parcel that can be made of the units in a state, with each way to note it."""
    for counts in itertools.product(*(range(truth[sku][state] + 1) for sku in ORDERED)):
        items = {sku: count for sku, count in zip(ORDERED, counts) if count}
        if items:
            yield items, ""
            for words in itertools.product(*((sku, f"{n} x {sku}") for sku, n in items.items())):
                yield items, ", ".join(words)


def moved(truth, items, source, target):
    truth = {sku: dict(line) for sku, line in truth.items()}
    for sku, count in items.items():
        truth[sku][source] -= count
        truth[sku][target] += count
    return truth


def steps(order, truth):
    """Yields each call of the old module that could really be made, and the truth after it."""
    label = f"P{len(order.notes)}"
    waiting = {sku: line["waiting"] for sku, line in truth.items()}
    yield "pay", (), truth
    yield "ship_rest", (label,), moved(truth, waiting, "waiting", "shipped")
    yield "cancel", (), moved(truth, waiting, "waiting", "canceled")
    yield "refund", (), {
        sku: {**line, "refunded": line["canceled"] + line["returned"]} for sku, line in truth.items()
    }
    for items, note in parcels(truth, "waiting"):
        yield "ship_part", (label, note), moved(truth, items, "waiting", "shipped")
    for items, note in parcels(truth, "shipped"):
        yield "take_back", (label, note), moved(truth, items, "shipped", "returned")


def accepted_steps(order, truth):
    """Yields those of the steps that the old module accepts, with the order that each leaves."""
    for method, arguments, next_truth in steps(order, truth):
        next_order = dataclasses.replace(order, notes=list(order.notes))
        try:
            getattr(next_order, method)(*arguments)
        except fulfillment.Refused:
            continue
        yield method, arguments, next_order, next_truth


def wording(note):
    return note.split()[0], note.partition(":")[2]


def record_key(order):
    """Leaves out the parcels' labels and the order of the notes, which say nothing of quantities."""
    notes = sorted(map(wording, order.notes))
    return json.dumps({**vars(order), "notes": notes})


def explore():
    """Returns an order for each record, and the quantities that each record can stand for."""
    pending, orders, truths = [(fulfillment.Order(ORDERED), START)], {}, defaultdict(list)
    while pending:
        order, truth = pending.pop()
        key = record_key(order)
        if truth in truths[key]:
            continue
        orders[key] = order
        truths[key].append(truth)
        for _, _, next_order, next_truth in accepted_steps(order, truth):
            pending.append((next_order, next_truth))
    return orders, truths


def run(events):
    """Returns the saved entries, and what the report says of each event."""
    Path("events.jsonl").write_text("\n".join(json.dumps(event) for event in events))
    command = [os.environ["PROGRAM"], "book.json", "events.jsonl", "--save"]
    report = subprocess.run(command, check=True, capture_output=True, text=True).stdout
    rows = re.findall(r" (\[(?:old|new)\]: .*?)(?: \(the .*)?$", report, re.MULTILINE)
    assert len(rows) == len(events)
    return json.loads(Path("book.json").read_text())["orders"], rows


def hand_over(orders, events=()):
    entries = {str(number): {"record": vars(order)} for number, order in enumerate(orders)}
    Path("book.json").write_text(json.dumps({"orders": entries}))
    saved, rows = run(events)
    assert list(saved) == list(entries)
    return list(saved.values()), rows


def check_standing(entry, truths):
    if len(truths) == 1:
        assert "crossed" in entry["standing"], entry
        lines = entry["standing"]["crossed"]["lines"]
        found = {sku: {state: line[state] for state in STATES} for sku, line in lines.items()}
        assert found == truths[0], entry
    else:
        assert "ambiguous" in entry["standing"], (entry, truths)


def as_event(method, arguments):
    """Returns the event for a call of the old module, and the row that the report should give it.

    Returns None if no event makes that call, since an event's note counts every item.
    """
    if method in ("pay", "cancel"):
        return {"type": method}, "recorded"
    if method == "refund":
        return {"type": "refund"}, "REFUND whatever is canceled or returned"
    if method == "ship_rest":
        return {"type": "ship_rest", "parcel": arguments[0]}, "SHIP whatever is left"

    label, note = arguments
    counted = [item.split(" x ") for item in note.split(", ")]
    if any(len(item) != 2 for item in counted):
        return None
    parcel = {"parcel": label, "items": {sku: int(count) for count, sku in counted}}
    if method == "ship_part":
        return {"type": "ship", **parcel}, f"SHIP {note}"
    return {"type": "return", **parcel}, "recorded"


def objection_to(event, truths):
    """Returns why an order with these histories refuses an event that the old module accepts."""
    if event["type"] == "ship_rest":
        fits = [any(line["waiting"] for line in truth.values()) for truth in truths]
    elif event["type"] in ("ship", "return"):
        state = "waiting" if event["type"] == "ship" else "shipped"
        fits = [all(n <= truth[sku][state] for sku, n in event["items"].items()) for truth in truths]
    else:
        return None

    if not any(fits):
        return "no reading of its records allows that"
    if event["type"] == "ship" and not all(fits):
        return "its parcels need looking up first"
    return None


def next_events(orders, truths):
    """Yields an order that stays, an event for it, its row, and what the new record stands for."""
    for key, order in orders.items():
        if len(truths[key]) == 1:
            continue
        next_orders = {
            (method, arguments): next_order
            for truth in truths[key]
            for method, arguments, next_order, _ in accepted_steps(order, truth)
        }
        for call, next_order in next_orders.items():
            event_and_row = as_event(*call)
            if event_and_row and not objection_to(event_and_row[0], truths[key]):
                yield order, *event_and_row, truths[record_key(next_order)]


def row_for(verb, counts, refusal):
    items = ", ".join(f"{count} x {sku}" for sku, count in counts.items() if count)
    return f"[new]: {verb} {items}" if items else f"[new]: refused, {refusal}"


def rows_due(truth):
    """Returns the rows that DRAIN should get from a crossed order."""
    waiting = {sku: line["waiting"] for sku, line in truth.items()}
    return [
        row_for("SHIP", waiting, "nothing is waiting"),
        row_for("REFUND", units_owed(truth), "nothing is owed"),
    ]


def units_owed(truth):
    return {sku: n["canceled"] + n["returned"] - n["refunded"] for sku, n in truth.items()}


def check_handover(orders, truths):
    entries, _ = hand_over(orders.values())
    for key, entry in zip(orders, entries):
        check_standing(entry, truths[key])

    print(f"{len(orders)} records, of which {sum(len(truths[key]) == 1 for key in orders)} crossed")


def check_later_crossings(orders, truths):
    stayed, events, expected_rows, next_truths = zip(*next_events(orders, truths))
    events = [{"order": str(number), **event} for number, event in enumerate(events)]
    entries, rows = hand_over(stayed, events)
    assert rows == [f"[old]: {row}" for row in expected_rows]
    for entry, each in zip(entries, next_truths):
        check_standing(entry, each)

    # Another run repeats the event, and then asks for all that's due.
    crossed = [(event, each[0]) for event, each in zip(events, next_truths) if len(each) == 1]
    _, rows = run([{"order": event["order"], **e} for event, _ in crossed for e in [event, *DRAIN]])
    for number, (event, truth) in enumerate(crossed):
        repeated, *due = rows[3 * number : 3 * number + 3]
        assert repeated.startswith("[new]: refused"), (event, repeated)
        assert due == rows_due(truth), (event, truth, due)

    print(f"{len(events)} next events, of which {len(crossed)} let their order cross")


def every_parcel():
    for counts in itertools.product(*(range(count + 1) for count in ORDERED.values())):
        if items := {sku: count for sku, count in zip(ORDERED, counts) if count}:
            yield items


def unsafe_parcels(order, truths):
    """Yields each parcel's event that the histories object to, with the reason to refuse it."""
    calls = [("ship_rest", {"type": "ship_rest", "parcel": "NEXT"})]
    for kind, method in ("ship", "ship_part"), ("return", "take_back"):
        for items in every_parcel():
            calls.append((method, {"type": kind, "parcel": "NEXT", "items": items}))

    for method, event in calls:
        if reason := objection_to(event, truths):
            try:
                getattr(dataclasses.replace(order, notes=list(order.notes)), method)("NEXT")
            except fulfillment.Refused as refusal:
                reason = str(refusal)
            yield event, reason


def check_unsafe_parcels(orders, truths):
    stayed = {key: order for key, order in orders.items() if len(truths[key]) > 1}
    events, expected_rows = [], []
    for number, (key, order) in enumerate(stayed.items()):
        for event, reason in unsafe_parcels(order, truths[key]):
            events.append({"order": str(number), **event})
            expected_rows.append(f"[old]: refused, {reason}")

    untouched, _ = hand_over(stayed.values())
    assert hand_over(stayed.values(), events) == (untouched, expected_rows)
    print(f"{len(events)} unsafe parcels were refused")


if __name__ == "__main__":
    orders, truths = explore()
    check_handover(orders, truths)
    check_later_crossings(orders, truths)
    check_unsafe_parcels(orders, truths)
