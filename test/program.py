"""Runs the built program, $PROGRAM. An order's id is its place in the book."""

import json
import os
import re
import subprocess
from pathlib import Path

# These two events ask a crossed order for all that's still due.
DRAIN = [{"type": "ship_rest", "parcel": "LAST"}, {"type": "refund"}]


def write_book(entries):
    orders = {str(number): entry for number, entry in enumerate(entries)}
    Path("book.json").write_text(json.dumps({"orders": orders}))


def read_book():
    orders = json.loads(Path("book.json").read_text())["orders"]
    assert list(orders) == [str(number) for number in range(len(orders))]
    return list(orders.values())


def to_order(number, event):
    return {"order": str(number), **event}


def attempt(*options, events=None):
    """Runs the program on the book, and returns the finished process."""
    command = [os.environ["PROGRAM"], "book.json", *options]
    if events is not None:
        Path("events.jsonl").write_text("\n".join(json.dumps(event) for event in events))
        command.append("events.jsonl")
    return subprocess.run(command, capture_output=True, text=True)


def report_of(*options, events=None):
    outcome = attempt(*options, events=events)
    assert outcome.returncode == 0, (outcome.returncode, outcome.stderr)
    return outcome.stdout


def follow(events):
    """Saves the book, and returns its entries and what the report says of each event."""
    report = report_of("--save", events=events)
    rows = re.findall(r" (\[(?:old|new)\]: .*?)(?: \(the .*)?$", report, re.MULTILINE)
    assert len(rows) == len(events)
    return read_book(), rows


def write_orders(orders):
    """Starts a book from the old module's orders."""
    write_book({"record": vars(order)} for order in orders)


def hand_over(orders, events=()):
    write_orders(orders)
    entries, rows = follow(events)
    assert len(entries) == len(orders)
    return entries, rows
