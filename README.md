# Orders Changing Hands

Moves half-finished orders from an older Python workflow to a new one. The old module, [legacy/fulfillment.py](legacy/fulfillment.py), keeps six overlapping flags and the packers' notes. The new workflow counts each line's units as waiting, shipped, canceled or returned. An order crosses only if its old records allow exactly one reading. The command lists the orders that crossed, explains the others, and follows both kinds through further events.

## Running it
Build it with `stet build`, which needs Python 3.11 or later and a C compiler. Then:

    tmp/main example/book.json                          # rehearse the handover
    cp example/book.json tmp/book.json
    tmp/main tmp/book.json example/events.jsonl --save  # hand over, follow the events and save

The report begins:

    Crossed over (3)
      A-1: unpaid; MUG 2 waiting
      A-2: paid; MUG 2 waiting, 1 shipped; TEE 1 shipped
      A-3: paid; LAMP 1 shipped, 1 returned (1 refunded)

    Left behind (3)
      A-4: two readings: 3 of 3 MUG went out, or 2 of 3 MUG went out
      A-5: two readings: the refund covered everything, or the refund came before the last cancellation or return
      A-6: held for review: it's marked partial, with no note of a shipment

Then each event gets a row, with the workflow that decided it. Act on SHIP and REFUND only after a run with `--save`.

      A-2 ship P4 [new]: refused, the parcel has more than is waiting (the old module would have allowed it)
      A-2 ship_rest P5 [new]: SHIP 2 x MUG

It exits with 0 even if orders stay or events are refused. It exits with 1 for a malformed book or event, with 2 for a wrong command line or a file that can't be read or saved, and with 3 if the report was lost.

## The files
**The book** holds each order's old `record`: its `lines`, the flags `paid`, `partial`, `shipped`, `canceled`, `returned` and `refunded`, which are false if left out, and its `notes`. A note is `shipped LABEL`, `returned LABEL` or `comment`, optionally followed by a colon and text. A parcel's text may list its contents, as in `2 x MUG, TEE`, where a bare SKU means at least one.

Saving adds each order's `standing`, and under `issued` the shipments and refunds that the command has ordered. To release a held order, mend its record and delete its `standing`.

**The events** are one JSON object on each line, with an `order` and a `type`:

| `type` | Other fields | Meaning |
|-|-|-|
| `pay` | | The customer paid for the order |
| `ship` | `parcel`, `items` | Ship these units, as in `"items": {"MUG": 2}` |
| `ship_rest` | `parcel` | Ship all that's waiting |
| `cancel` | | Cancel all that's waiting |
| `return` | `parcel`, `items` | These units came back |
| `refund` | | Pay back what's canceled or returned, and not yet refunded |

## What's proved
- In the new workflow, each ordered unit is in exactly one state. No more is refunded than was canceled or returned, and nothing is shipped or refunded unless the order is paid.
- Given the evidence gathered from an order's flags and notes, the order can cross exactly when that evidence allows one reading, and it gets that reading's quantities and the noted parcels' labels. `allows` in [src/readings.stet](src/readings.stet) defines a reading.
- Once an order has crossed, every unit that an event ships or refunds is counted, and no count is taken back, whatever the Python answers. So no unit is shipped or refunded twice. A known parcel never leaves or comes back again, and a refused event changes nothing.
- No event sends a crossed order back, or releases a held one.
- A rehearsal writes no file, and with `--save` the report is printed only after the save has succeeded.

## What's only tested
- The Python module, the reading of its notes, and whether `allows` matches what that module really does. One test runs every history of a three-unit order through it, and checks that just the unambiguous ones cross. Another follows generated histories, with repeated events, beside a model of every unit.
- That the new workflow accepts each event that it should, and moves the units that the event names.
- That the book sends each order and event to the right place and loses none, its JSON, and the report's wording.
- That runs at the same time take turns, and that a crash leaves the old book or the new one.

A saved order's quantities are checked against the first rule each time the book is read. A book of 100,000 orders with 200,000 events takes a few seconds.
