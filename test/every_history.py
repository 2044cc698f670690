#!/usr/bin/env python3
"""Puts every history of a small order through the old module, and hands the records to $PROGRAM.

An order has to cross exactly when all the histories that leave its record agree on its quantities.
Then each order that stayed gets each event that could really come next. If that lets it cross, the
new workflow has to ship and refund just what's still due, though the event is sent again. It also
gets each shipment that one of its histories rules out, and each return that they all do, and has
to refuse those and stay as it was.

The order has a tee and two mugs, or as many mugs as the argument says.
"""

import dataclasses
import sys

sys.dont_write_bytecode = True
from histories import (
    accepted_steps, check_standing, every_parcel, explore, record_key, rows_due, small_order,
)
from old_module import fulfillment
from program import DRAIN, follow, hand_over, to_order


def as_event(method, arguments):
    """Returns the event for a call of the old module, and the row that the report should give it.

    Returns None if no event makes that call, since an event's note counts every item.
    """
    if method in ("pay", "cancel"):
        return {"type": method}, "recorded"
    if method == "refund":
        return {"type": "refund"}, "REFUND whatever is canceled or returned"
    if method == "ship_rest":
        return {"type": "ship_rest", "parcel": arguments[0]}, "SHIP whatever is left"

    label, note = arguments
    counted = [item.split(" x ") for item in note.split(", ")]
    if any(len(item) != 2 for item in counted):
        return None
    parcel = {"parcel": label, "items": {sku: int(count) for count, sku in counted}}
    if method == "ship_part":
        return {"type": "ship", **parcel}, f"SHIP {note}"
    return {"type": "return", **parcel}, "recorded"


def objection_to(event, truths):
    """Returns why an order with these histories refuses an event that the old module accepts."""
    if event["type"] == "ship_rest":
        fits = [any(line["waiting"] for line in truth.values()) for truth in truths]
    elif event["type"] in ("ship", "return"):
        state = "waiting" if event["type"] == "ship" else "shipped"
        items = event["items"].items()
        fits = [all(n <= truth[sku][state] for sku, n in items) for truth in truths]
    else:
        return None

    if not any(fits):
        return "no reading of its records allows that"
    if event["type"] == "ship" and not all(fits):
        return "its parcels need looking up first"
    return None


def next_events(orders, truths):
    """Yields an order that stays, an event for it, its row, and what the new record stands for."""
    for key, order in orders.items():
        if len(truths[key]) == 1:
            continue
        next_orders = {
            (method, arguments): next_order
            for truth in truths[key]
            for method, arguments, next_order, _ in accepted_steps(order, truth)
        }
        for call, next_order in next_orders.items():
            event_and_row = as_event(*call)
            if event_and_row and not objection_to(event_and_row[0], truths[key]):
                yield order, *event_and_row, truths[record_key(next_order)]


def check_handover(orders, truths):
    entries, _ = hand_over(orders.values())
    for key, entry in zip(orders, entries):
        check_standing(entry, truths[key])

    print(f"{len(orders)} records, of which {sum(len(truths[key]) == 1 for key in orders)} crossed")


def check_later_crossings(orders, truths):
    stayed, events, expected_rows, next_truths = zip(*next_events(orders, truths))
    events = [to_order(number, event) for number, event in enumerate(events)]
    entries, rows = hand_over(stayed, events)
    assert rows == [f"[old]: {row}" for row in expected_rows]
    for entry, each in zip(entries, next_truths):
        check_standing(entry, each)

    # Another run repeats the event, and then asks for all that's due.
    crossed = [(event, each[0]) for event, each in zip(events, next_truths) if len(each) == 1]
    _, rows = follow([to_order(event["order"], e) for event, _ in crossed for e in [event, *DRAIN]])
    for number, (event, truth) in enumerate(crossed):
        repeated, *due = rows[3 * number : 3 * number + 3]
        assert repeated.startswith("[new]: refused"), (event, repeated)
        assert due == rows_due(truth), (event, truth, due)

    print(f"{len(events)} next events, of which {len(crossed)} let their order cross")


def unsafe_parcels(order, truths):
    """Yields each parcel's event that the histories object to, with the reason to refuse it."""
    calls = [("ship_rest", {"type": "ship_rest", "parcel": "NEXT"})]
    for kind, method in ("ship", "ship_part"), ("return", "take_back"):
        for items in every_parcel(order.lines):
            calls.append((method, {"type": kind, "parcel": "NEXT", "items": items}))

    for method, event in calls:
        if reason := objection_to(event, truths):
            try:
                getattr(dataclasses.replace(order, notes=list(order.notes)), method)("NEXT")
            except fulfillment.Refused as refusal:
                reason = str(refusal)
            yield event, reason


def check_unsafe_parcels(orders, truths):
    stayed = {key: order for key, order in orders.items() if len(truths[key]) > 1}
    events, expected_rows = [], []
    for number, (key, order) in enumerate(stayed.items()):
        for event, reason in unsafe_parcels(order, truths[key]):
            events.append(to_order(number, event))
            expected_rows.append(f"[old]: refused, {reason}")

    untouched, _ = hand_over(stayed.values())
    assert hand_over(stayed.values(), events) == (untouched, expected_rows)
    print(f"{len(events)} unsafe parcels were refused")


orders, truths = explore(small_order(*sys.argv[1:]))
check_handover(orders, truths)
check_later_crossings(orders, truths)
check_unsafe_parcels(orders, truths)
