#!/usr/bin/env python3
"""Gives $PROGRAM a wrong answer or note, and corrects it by the steps in docs/repairs.md.

Each step is quoted where it's followed, so this fails if the page stops saying it. Afterwards, the
book has to open, and the order has to ship and refund just what's really due.
"""

import random
import re
import sys
from collections import Counter
from dataclasses import dataclass, field
from pathlib import Path

sys.dont_write_bytecode = True
from histories import rows_due
from old_module import NOUNS, confirmation, fulfillment, heading_of, verb_of
from program import DRAIN, attempt, follow, hand_over, read_book, to_order, write_book

DOCS = Path(__file__).resolve().parent.parent / "docs"
PAGES = {name: (DOCS / name).read_text() for name in ("repairs.md", "limits.md")}
ORDERED = Counter(MUG=3, TEE=2)
TOO_MANY = "its notes need more units shipped than were ordered"
draw = random.Random(1)


@dataclass
class Shop:
    """What really happened to an order."""

    order: fulfillment.Order
    parcels: dict[str, Counter]  # By the start of their notes, such as "shipped P1".
    paid_back: Counter = field(default_factory=Counter)

    def units(self, verb):
        return sum((items for key, items in self.parcels.items() if verb in key), Counter())

    def unsent(self):
        return Counter(self.order.lines) - self.units("shipped")

    def with_customer(self):
        return self.units("shipped") - self.units("returned")

    def refundable(self):
        return self.units("returned") + (self.unsent() if self.order.canceled else Counter())

    def carry_out(self, event, row):
        """Does what the report's row says. An event that was refused doesn't happen."""
        counted = re.findall(r"(\d+) x (\w+)", row)
        items = Counter({sku: int(count) for count, sku in counted})
        if row == "SHIP whatever is left":
            self.parcels["shipped rest"] = self.unsent()
        elif row.startswith("SHIP"):
            self.parcels[f"shipped {event['parcel']}"] = items
        elif row.startswith("REFUND"):
            self.paid_back = self.paid_back + items if items else self.refundable()
        elif row == "recorded" and event["type"] == "return":
            self.parcels[f"returned {event['parcel']}"] = Counter(event["items"])
        elif row == "recorded" and event["type"] == "cancel":
            self.order.canceled = True

    def truth(self):
        """Leaves out what was shipped or paid back in excess, which a person recovers."""
        sent = self.units("shipped") & Counter(self.order.lines)
        returned = self.units("returned") & sent
        canceled = self.unsent() if self.order.canceled else Counter()
        counts = {
            "waiting": self.unsent() - canceled,
            "shipped": sent - returned,
            "canceled": canceled,
            "returned": returned,
            "refunded": self.paid_back & (canceled + returned),
        }
        return {
            sku: {"ordered": ordered, **{state: units[sku] for state, units in counts.items()}}
            for sku, ordered in self.order.lines.items()
        }


def mugs(flags, *parcels):
    """Returns a paid order of three mugs, given each parcel's heading and true count."""
    notes = [f"{heading}: MUG" for heading, _ in parcels]
    order = fulfillment.Order({"MUG": 3}, True, **dict.fromkeys(flags.split(), True), notes=notes)
    return Shop(order, {heading: Counter(MUG=count) for heading, count in parcels})


def step(*sentences, page="repairs.md"):
    for sentence in sentences:
        assert sentence in PAGES[page], f"{page} no longer says: {sentence}"


def correct(entry, shop):
    """Edits an order's entry as a person would, who can look things up in the shop."""
    step("correct it under the order's `confirmed`")
    for answer in entry["confirmed"]:
        if "refund" in answer:
            answer["refund"] = shop.paid_back
        for verb, noun in NOUNS.items():
            if parcel := answer.get(noun):
                parcel["items"] = shop.parcels[f"{verb} {parcel['parcel']}"]

    step("If the order is held, delete its `standing`. If it has crossed, recount it.")
    if "held" in entry["standing"]:
        del entry["standing"]
    elif "crossed" in entry["standing"]:
        recount(entry["record"], entry["standing"]["crossed"], shop)


def recount(record, order, shop):
    step("1. Find what was in each parcel under `shipments` and `returns`.")
    shipments = [shop.parcels[f"shipped {label}"] for label in order["shipments"]]
    returns = [shop.parcels[f"returned {label}"] for label in order["returns"]]
    headings = [heading_of(note) for note in record["notes"]]

    for sku, line in order["lines"].items():
        step(
            "2. For each line, add up the units that went out, and those that came back.",
            "If the old module shipped the rest, all that was ordered went out.",
            "That's so if the record is marked `shipped`, and every label under `shipments` has a",
            "Count no more as gone out than was ordered, and no more as back than that count.",
        )
        out, back = (sum(items[sku] for items in parcels) for parcels in (shipments, returns))
        if record["shipped"] and all(f"shipped {each}" in headings for each in order["shipments"]):
            out = line["ordered"]
        out = min(out, line["ordered"])
        back = min(back, out)

        step(
            "3. Set `returned` to the units that came back, and `shipped` to the others that went",
            "The rest are `canceled` if the record is marked `canceled`, and otherwise `waiting`.",
            "Set the other of those two to 0.",
        )
        line.update(returned=back, shipped=out - back, waiting=0, canceled=0)
        line["canceled" if record["canceled"] else "waiting"] = line["ordered"] - out

        step(
            "4. Set `refunded` to all that has really been paid back, but to no more than",
            "no more than `canceled` and `returned` together.",
        )
        line["refunded"] = min(shop.paid_back[sku], line["canceled"] + line["returned"])

    step("5. In the order's `record`, set `shipped` to false if any unit is now waiting, and")
    if any(line["waiting"] for line in order["lines"].values()):
        record["shipped"] = False

    step("and `refunded` to false if no unit is now refunded.")
    if not any(line["refunded"] for line in order["lines"].values()):
        record["refunded"] = False


def send(events):
    """Sends each order its own list of events, and returns the rows of each."""
    rows = iter(follow([to_order(n, e) for n, own in enumerate(events) for e in own])[1])
    return [[next(rows).partition(": ")[2] for _ in own] for own in events]


def correct_book(shops):
    entries = read_book()
    for entry, shop in zip(entries, shops):
        correct(entry, shop)
    write_book(entries)


def rows_after_correcting(shop, before, after):
    hand_over([shop.order])
    for event, row in zip(before, send([before])[0]):
        assert not row.startswith("refused"), (event, row)
        shop.carry_out(event, row)
    correct_book([shop])
    return send([after])[0]


def check_other_parcels():
    """The wrong answer also settled another parcel, whose true answer comes too late."""
    too_late = "refused, it has already crossed over"
    shop = mugs("partial", ("shipped P1", 1), ("shipped P2", 2))
    wrong, late = confirmation("shipped P1", {"MUG": 2}), confirmation("shipped P2", {"MUG": 2})
    rows = rows_after_correcting(shop, [wrong], [late, *DRAIN])
    assert rows == [too_late, "refused, nothing is waiting", "refused, nothing is owed"], rows

    shop = mugs("partial returned", ("shipped P1", 3), ("returned R1", 3))
    wrong, late = confirmation("shipped P1", {"MUG": 1}), confirmation("returned R1", {"MUG": 3})
    rows = rows_after_correcting(shop, [wrong], [late, *DRAIN])
    assert rows == [too_late, "refused, nothing is waiting", "REFUND 3 x MUG"], rows


def check_answers_acted_on():
    """The rest was shipped, or a refund was paid, before the wrong answer was corrected."""
    shop = mugs("partial", ("shipped P2", 1))
    before = [confirmation("shipped P2", {"MUG": 2}), {"type": "ship_rest", "parcel": "P3"}]
    rows = rows_after_correcting(shop, before, DRAIN * 2)
    assert rows[::2] == ["SHIP 1 x MUG", "refused, nothing is waiting"], rows

    shop = mugs("shipped returned", ("returned R1", 1))
    refund = {"type": "refund"}
    later = [refund, {"type": "return", "parcel": "R2", "items": {"MUG": 1}}, refund]
    rows = rows_after_correcting(shop, [confirmation("returned R1", {"MUG": 2}), refund], later)
    assert rows == ["refused, nothing is owed", "recorded", "REFUND 1 x MUG"], rows
    warning = "The book doesn't remember an overpayment, so a later return is refunded in full."
    step(warning, page="limits.md")


def is_refused(entry):
    write_book([entry])
    outcome = attempt()
    if outcome.returncode != 0:
        assert outcome.returncode == 1 and "order 0: " in outcome.stderr, outcome
    return outcome.returncode != 0


def check_corrected_note(heading, count, before, due):
    """The parcel's note said one mug, and is corrected after the events that come before."""
    shop = mugs("partial" if "shipped" in heading else "shipped returned", (heading, count))
    shop.order.notes = [f"{heading}: 1 x MUG"]
    hand_over([shop.order])
    for event, row in zip(before, send([before])[0]):
        shop.carry_out(event, row)

    [entry] = read_book()
    record, order = entry["record"], entry["standing"]["crossed"]
    record["notes"][0] = f"{heading}: {count} x MUG"
    assert is_refused(entry)

    step("If it's right, [recount the order]", "Add `, too many` to the corrected note")
    recount(record, order, shop)
    if is_refused(entry):
        record["notes"][0] += ", too many"
        assert shop.units(verb_of(heading))["MUG"] > 3 and not is_refused(entry)
    assert [row for row in send([DRAIN])[0] if not row.startswith("refused")] == due


def check_corrected_notes():
    two_more = {"parcel": "X", "items": {"MUG": 2}}
    check_corrected_note("shipped P1", 3, [], [])
    check_corrected_note("shipped P1", 2, [], ["SHIP 1 x MUG"])
    check_corrected_note("shipped P1", 3, [{"type": "ship", **two_more}], [])
    check_corrected_note("shipped P1", 3, [{"type": "cancel"}, {"type": "refund"}], [])
    check_corrected_note("returned R1", 3, [{"type": "refund"}], ["REFUND 2 x MUG"])
    check_corrected_note("returned R1", 2, [{"type": "return", **two_more}], ["REFUND 3 x MUG"])


def some_of(units):
    return Counter(draw.sample(list(units.elements()), draw.randint(1, units.total())))


def draw_shop():
    """Takes a paid order through some steps of the old module, whose packers are often vague."""
    shop = Shop(fulfillment.Order(dict(ORDERED), paid=True), {})
    order = shop.order
    for label in map(str, range(draw.randint(1, 6))):
        method = draw.choice(["ship_part", "take_back"] * 3 + ["ship_rest", "cancel", "refund"])
        verb = "returned" if method == "take_back" else "shipped"
        units = shop.with_customer() if method == "take_back" else shop.unsent()
        try:
            if method == "cancel":
                order.cancel()
            elif method == "refund":
                order.refund()
                shop.paid_back = shop.refundable()
            elif method == "ship_rest":
                order.ship_rest(label)
                shop.parcels["shipped rest"] = units
            elif units:
                items = some_of(units)
                words = [draw.choice([sku, sku, f"{n} x {sku}"]) for sku, n in items.items()]
                text = ", ".join(words)
                getattr(order, method)(label, draw.choice([text, text, "", f"{text}, boxed"]))
                shop.parcels[f"{verb} {label}"] = items
        except fulfillment.Refused:
            pass
    return shop


def true_answers(shop):
    headings = [heading_of(note) for note in shop.order.notes]
    headings.sort(key=lambda heading: heading.startswith("returned"))
    refund = {"type": "confirm_refund", "items": shop.paid_back}
    return [confirmation(heading, shop.parcels[heading]) for heading in headings] + [refund]


def careless_answers(shop):
    """Half of them are guesses, and they come in any order."""
    answers = true_answers(shop)
    draw.shuffle(answers)
    return [
        draw.choice([each, {**each, "items": some_of(Counter(MUG=2, TEE=1))}]) for each in answers
    ]


def draw_event(shop, label):
    kind = draw.choice(["ship", "ship_rest", "cancel", "return", "refund"])
    if kind == "ship":
        return {"type": kind, "parcel": label, "items": some_of(Counter(MUG=2, TEE=1))}
    if kind == "ship_rest":
        return {"type": kind, "parcel": label}
    if kind == "return" and shop.with_customer():
        return {"type": kind, "parcel": label, "items": some_of(shop.with_customer())}
    return {"type": "cancel" if kind == "cancel" else "refund"}


def check_drawn_mistakes():
    shops = [draw_shop() for _ in range(10_000)]
    hand_over([shop.order for shop in shops])
    send([careless_answers(shop) for shop in shops])
    for label in "ABC":
        events = [[draw_event(shop, label)] for shop in shops]
        for shop, [event], [row] in zip(shops, events, send(events)):
            shop.carry_out(event, row)

    had_crossed = ["crossed" in entry["standing"] for entry in follow([])[0]]
    correct_book(shops)
    send([true_answers(shop) for shop in shops])
    entries = follow([])[0]
    drained = send([DRAIN] * len(shops))
    for shop, is_recounted, entry, rows in zip(shops, had_crossed, entries, drained):
        if not is_recounted and shop.units("shipped") - ORDERED:
            assert entry["standing"] == {"held": TOO_MANY}, (entry, shop)
        else:
            assert entry["standing"].get("crossed", {}).get("lines") == shop.truth(), (entry, shop)
            assert [f"[new]: {row}" for row in rows] == rows_due(shop.truth()), (rows, shop)


check_other_parcels()
check_answers_acted_on()
check_corrected_notes()
check_drawn_mistakes()
