"""The old module and its notes, for the scripts here."""

import sys
from pathlib import Path

sys.path.insert(0, str(Path(__file__).resolve().parent.parent / "legacy"))
import fulfillment

NOUNS = {"shipped": "shipment", "returned": "return"}


def heading_of(note):
    return note.partition(":")[0]


def verb_of(note):
    return heading_of(note).split()[0]


def label_of(note):
    return heading_of(note).split()[1]


def contents_of(note):
    return note.partition(":")[2]


def confirmation(note, items):
    """Returns the event which says that the note's parcel held these items."""
    return {"type": f"confirm_{NOUNS[verb_of(note)]}", "parcel": label_of(note), "items": items}
