# Orders Changing Hands

This command moves a shop's half-finished orders from an older Python workflow to a new one, so that the shop can change its software without waiting for them to finish.

The old module, [legacy/fulfillment.py](legacy/fulfillment.py), keeps six overlapping flags and the packers' notes. The new workflow counts each line's units as waiting, shipped, canceled or returned. The command works out those counts from the old records. A *reading* is one account of what went out, came back and was refunded that fits an order's records, and an order *crosses over* only if it has exactly one. An order with two readings stays with the old module until someone looks up what's missing. One whose records contradict themselves is *held* for a person to mend.

## Handing over
Build the command with `stet build`, which needs Python 3.11 or later and a C compiler. It reads the open orders from a JSON file called the *book*. Without `--save` it only rehearses, and `--questions` lists what would settle the orders that have two readings.

```console
$ cp example/book.json tmp/book.json
$ tmp/main tmp/book.json --questions
Crossed over (3)
  A-1: unpaid; MUG 2 waiting
  A-2: paid; MUG 2 waiting, 1 shipped; TEE 1 shipped
  A-3: paid; LAMP 1 shipped, 1 returned (1 refunded)

Left behind (3)
  A-4: two readings: 3 of 3 MUG went out, or 2 of 3 MUG went out
  A-5: two readings: the refund covered everything, or the refund came before the last cancellation or return
  A-6: held for review: it's marked partial, with no note of a shipment

To look up (2)
  A-4: what was in shipment P2?
  A-5: which units have been refunded?

This was a rehearsal, so ship and refund nothing. Add --save to make it count.
```

A-4 is for three mugs, and its note only says `shipped P2: MUG`. Suppose that the carrier's manifest shows two. You give that answer as an *event*, in a file with one on each line:

```console
$ cat example/answers.jsonl
{"order": "A-4", "type": "confirm_shipment", "parcel": "P2", "items": {"MUG": 2}}
$ tmp/main tmp/book.json example/answers.jsonl --save > tmp/answered.txt
$ tail -n 7 tmp/answered.txt
Events (1)
  A-4 confirm_shipment P2 [old]: recorded (the order now crosses over)

Crossed over, after their events (1)
  A-4: paid; MUG 1 waiting, 2 shipped

Left behind, after their events (0)
```

An answer is taken as true, so rehearse a real one and check the order's row before you save it.

## Following the orders
Payments, shipments, cancellations, returns and refunds are events too. Each gets a row, which says whether the old or the new workflow decided it, and what the shop has to do.

```console
$ tmp/main tmp/book.json example/events.jsonl --save > tmp/followed.txt
$ grep -A 8 ^Events tmp/followed.txt
Events (8)
  A-2 ship P1 [new]: refused, that parcel has already been shipped
  A-2 ship P4 [new]: refused, the parcel has more than is waiting (the old module would have allowed it)
  A-2 ship_rest P5 [new]: SHIP 2 x MUG
  A-3 refund [new]: refused, nothing is owed
  A-3 return R3 [new]: recorded
  A-3 refund [new]: REFUND 1 x LAMP (the old module would have refused: it's already marked refunded)
  A-4 ship_rest P6 [new]: SHIP 1 x MUG
  A-6 cancel [old]: recorded
```

Act on SHIP and REFUND only after a run with `--save`, and keep a copy of the book from before each such run, in case its report is lost. Once an order has crossed, handle it only through this command.

Three pages have the rest:
- [docs/formats.md](docs/formats.md) describes the book, the notes, the events and the exit codes.
- [docs/repairs.md](docs/repairs.md) says how to release a held order, correct a wrong answer and open a book that's refused.
- [docs/limits.md](docs/limits.md) lists what the command can't notice, and when it's slow. Read it before you use the command on real orders.

## What's proved
The proofs begin with the book as it was read, and end with the book in memory. They take the old records and the answers to be true, and they stop at [the limits](docs/limits.md). [src/readings.stet](src/readings.stet) defines a reading, and [src/notes.stet](src/notes.stet) defines what a note says.

**The handover**
- An order becomes held exactly when its flags or notes are impossible, allow no reading, or name more of a SKU than any reading has. Otherwise it crosses exactly when it has one reading, or an answer about its refund settles it.
- It crosses with that reading's quantities, and with at least the units that its answers and its other notes name. Nothing that they show as shipped is waiting. If it's marked refunded, nothing is owed, except what an answer about its refund leaves out.
- A word in a note is only counted as a SKU if it's exactly that SKU, or matches it and no other when the case of A to Z is ignored.
- Reading a record's flags and notes always ends, and never crashes.

**Events**
- In the new workflow, each ordered unit is in exactly one state. No more is refunded than was canceled or returned, and nothing is shipped or refunded unless the order is paid.
- A crossed order accepts exactly the events that are possible, and moves just the units that each one names, whatever the Python answers. A refused event changes nothing.
- A held order never ships or refunds. One with two readings only ships a list of items if every reading has them waiting, and only ships the rest or takes a return if some reading allows it. Neither refuses anything else that the old module accepts.
- Over any series of events in both workflows, no label is used for two shipments that list their items, and no known parcel comes back again. The old module ships the rest at most once, and refunds at most once. If an order ends up crossed, the units that it was known to have shipped and those in its later SHIP rows come to no more than was ordered.
- No order is lost, no crossed order goes back, and no held one is released. An event changes no other order, and never changes or drops a note.

**Questions and answers**
- An order with two readings always has a question, and it's only asked about what its readings differ on.
- An answer is accepted exactly when none of [the five reasons to refuse it](docs/formats.md#questions-and-answers) applies. It ships and refunds nothing, and leaves the record alone.
- True answers about parcels never rule out the true reading.
- Once the command has ordered a refund and saved what it covered, no answer can make a unit owed again if the records show that the refund covered it.

**The book**
- A well-formed book is refused exactly when one of the checks in [docs/repairs.md](docs/repairs.md) fails. So however a record is mended, no parcel that the command shipped is sent again, the old module doesn't repeat the command's refund, and no return or cancellation under `recorded` is forgotten. No parcel that a crossed order's record notes is sent again.
- A book that passes those checks still does after the handover and any events.
- A rehearsal writes no file, and with `--save` the report is printed only after the save has succeeded.

## What's checked as it runs
Nothing is proved of the Python. So each time the old module accepts an event, the command checks that the new record keeps all that the old one had, adds just that event, and repeats no shipment or refund. The proofs rely on that check. A saved order's counts are also checked each time the book is read.

## What's only tested
- The old module is only tested, and so is whether the definitions of a note and a reading match what it really does. The scripts in [test/](test) put every history of a three-unit order through it, and [src/warehouse.tests](src/warehouse.tests) follows generated histories beside a model of every unit.
- The same histories test that untidy notes give the same report as tidy ones, that the questions come in the right order, and that answering them all truthfully makes an order cross.
- They also test that a true answer about the command's own refund is accepted, and which answers fit a covered return whose contents are unknown.
- [test/corrections.py](test/corrections.py) quotes the steps for correcting an answer or a note, and follows them on 10,000 drawn orders.
- The tests in [src/scenes/](src/scenes) run the whole command. They cover the JSON, the report and its SHIP and REFUND rows, the reasons for refusals and the exit codes. They check that every order and event is handled and the result saved, that earlier versions' books open, that runs at the same time take turns, and that a crash leaves the old book or the new one.

`stet prove --thorough` runs the proofs, and `stet test --thorough --scripts` runs the tests. [NOTES.md](NOTES.md) has the rules that a change has to keep.
