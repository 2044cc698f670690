#!/usr/bin/env python3
"""Runs $PROGRAM on a large shop, and on single orders with very many lines and notes."""

import itertools
import sys

sys.dont_write_bytecode = True
from old_module import confirmation
from program import read_book, report_of, to_order, write_book

SIZE = 100_000
SKUS = [f"S{n}" for n in range(SIZE)]
SHIP_REST = {"type": "ship_rest", "parcel": "LAST"}
REFUND = {"type": "refund"}
NO_READING = "[old]: refused, no reading of its records allows that\n"


def report_on(entries, events):
    write_book(entries)
    return report_of("--save", "--questions", events=events)


def report_on_order(record, events, **fields):
    return report_on([{"record": record, **fields}], [to_order(0, event) for event in events])


def partly_shipped(lines, notes):
    return {"lines": lines, "paid": True, "partial": True, "notes": notes}


def half_shipped(skus, wording):
    """Returns the record of two of each SKU, with a parcel for each that is noted this way."""
    notes = [f"shipped P{sku}: {wording(sku)}" for sku in skus]
    return partly_shipped(dict.fromkeys(skus, 2), notes)


def tidily(sku):
    return f"1 x {sku}"


def with_no_count(sku):
    return sku


def ship_row(count, skus):
    return "SHIP " + ", ".join(f"{count} x {sku}" for sku in skus) + "\n"


def check_many_orders():
    notes = ["shipped P1: 1 x MUG", "shipped P1: MUG"]
    entries = [{"record": partly_shipped({"MUG": 3}, [notes[n % 2]])} for n in range(SIZE)]
    report = report_on(entries, [to_order(n, SHIP_REST) for n in range(SIZE)] * 2)
    assert f"Crossed over ({SIZE // 2})" in report
    assert f"Crossed over, after their events ({SIZE})" in report
    assert report.count("[new]: SHIP 2 x MUG") == report.count("[old]: SHIP") == SIZE // 2
    assert report.count("refused") == SIZE


def check_tidy_notes():
    assert ship_row(1, SKUS) in report_on_order(half_shipped(SKUS, tidily), [SHIP_REST])


def check_untidy_notes():
    """The second order's SKUs differ only in case, so each word has to be exact."""
    alike = ["".join(letters) for letters in itertools.product("aA", repeat=17)][:SIZE]
    for skus, typed in (SKUS, str.lower), (alike, str):
        record = half_shipped(skus, lambda sku: f"1x {typed(sku)}")
        assert ship_row(1, skus) in report_on_order(record, [SHIP_REST])


def check_shipments_with_two_readings():
    untouched = [f"T{n}" for n in range(SIZE)]
    record = half_shipped(SKUS, with_no_count)
    record["lines"].update(dict.fromkeys(untouched, 2))
    parcels = dict.fromkeys(SKUS, 2), dict.fromkeys(SKUS, 1), dict.fromkeys(untouched, 2)
    events = [{"type": "ship", "parcel": "LAST", "items": items} for items in parcels]
    report = report_on_order(record, events)
    assert NO_READING in report
    assert "[old]: refused, its parcels need looking up first\n" in report
    assert "[old]: " + ship_row(2, untouched) in report
    assert f"To look up ({SIZE})\n" in report


def check_many_confirmations():
    record = half_shipped(SKUS, with_no_count)
    earlier = [{"shipment": {"parcel": f"P{sku}", "items": {sku: 1}}} for sku in SKUS[:-1]]
    last = confirmation(record["notes"][-1], {SKUS[-1]: 1})
    record["notes"].append("returned R1: 1 x S0")
    record.update(canceled=True, returned=True, refunded=True)
    events = [last, {"type": "confirm_refund", "items": dict.fromkeys(SKUS, 1)}, REFUND]
    report = report_on_order(record, events, confirmed=earlier)
    assert "[new]: REFUND 1 x S0 (" in report and report.endswith("To look up (0)\n")


def check_many_covered_returns():
    """Each was noted with an unclear item, or with no count, before the command's own refund."""
    one_of_each = dict.fromkeys(SKUS, 1)
    notes = [f"returned R{sku}: {sku}" + ", damaged" * (n % 2) for n, sku in enumerate(SKUS)]
    record = {"lines": {**one_of_each, "S0": 3}, "paid": True, "shipped": True, "returned": True}
    record["notes"] = notes + ["returned LAST: S0"]
    events = [
        REFUND,
        {"type": "return", "parcel": "LATER", "items": {"S0": 1}},
        {"type": "confirm_refund", "items": one_of_each},
        {"type": "confirm_refund", "items": {**one_of_each, "S0": 2}},
        REFUND,
    ]
    report = report_on_order(record, events)
    assert NO_READING in report
    assert "[new]: REFUND 1 x S0 (" in report


def check_crossed_order():
    """Each of its tidy notes is compared with its counts as it's read again."""
    record = half_shipped(SKUS, tidily)
    report_on_order(record, [])
    [entry] = read_book()
    assert "Crossed over (1)" in report_on_order(record, [], standing=entry["standing"])


check_many_orders()
check_tidy_notes()
check_untidy_notes()
check_shipments_with_two_readings()
check_many_confirmations()
check_many_covered_returns()
check_crossed_order()
