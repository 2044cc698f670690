# Orders Changing Hands

Moves half-finished orders from an older Python workflow to a new one. The old module, [legacy/fulfillment.py](legacy/fulfillment.py), keeps six overlapping flags and the packers' notes. The new workflow counts each line's units as waiting, shipped, canceled or returned. An order crosses only if its old records allow exactly one reading. The command lists the orders that crossed, explains the others and says what would settle them, and follows both kinds through further events.

## Running it
Build it with `stet build`, which needs Python 3.11 or later and a C compiler. Then:

    tmp/main example/book.json                          # rehearse the handover
    cp example/book.json tmp/book.json
    tmp/main tmp/book.json example/events.jsonl --save  # hand over, follow the events and save

The report begins:

    Crossed over (3)
      A-1: unpaid; MUG 2 waiting
      A-2: paid; MUG 2 waiting, 1 shipped; TEE 1 shipped
      A-3: paid; LAMP 1 shipped, 1 returned (1 refunded)

    Left behind (3)
      A-4: two readings: 3 of 3 MUG went out, or 2 of 3 MUG went out
      A-5: two readings: the refund covered everything, or the refund came before the last cancellation or return
      A-6: held for review: it's marked partial, with no note of a shipment

Then each event gets a row, with the workflow that decided it. Act on SHIP and REFUND only after a run with `--save`. Once an order has crossed, handle it only through this command.

      A-2 ship P4 [new]: refused, the parcel has more than is waiting (the old module would have allowed it)
      A-2 ship_rest P5 [new]: SHIP 2 x MUG

It exits with 0 even if orders stay or events are refused. It exits with 1 for a malformed event or a book that's malformed or refused, with 2 for a wrong command line or a file that can't be read or saved, and with 3 if the report was lost. If the old module gives an answer that can't be right, it stops with 101, and saves and reports nothing.

After 1 or 2, the run has changed nothing. After 3, or if a run with `--save` is killed, the book may have been saved, and then no later run prints its SHIP and REFUND rows. They're what the book has gained under `issued`, so keep a copy of it from before each run.

## From a question to a crossing
`--questions` adds a last section, for every order that has two readings after the events:

    cp example/book.json tmp/book.json
    tmp/main tmp/book.json --questions

    To look up (2)
      A-4: what was in shipment P2?
      A-5: which units have been refunded?

If the readings differ on what went out, it asks about each unconfirmed shipment whose note doesn't give exact contents. Returns follow likewise, and then the refund. Answer them in that order. An answer may settle the later questions too, and then their answers are refused. That does no harm, so long as the first was right.

A-4 is for three mugs, and its note says `shipped P2: MUG`. The carrier's manifest shows two, so [example/answers.jsonl](example/answers.jsonl) has:

    {"order": "A-4", "type": "confirm_shipment", "parcel": "P2", "items": {"MUG": 2}}

Rehearse that and check the order's row, since an answer is taken as true. Then save it:

    tmp/main tmp/book.json example/answers.jsonl --save

    Events (1)
      A-4 confirm_shipment P2 [old]: recorded (the order now crosses over)

    Crossed over, after their events (1)
      A-4: paid; MUG 1 waiting, 2 shipped

A confirmation is refused for the first of these reasons that applies, and then changes nothing:

| Reason | When |
|-|-|
| it has already crossed over | |
| it's held for review | |
| that isn't in question | It answers none of the order's questions at that moment |
| its parcels need looking up first | It's a `confirm_refund`, and a parcel is still in question |
| no reading of its records allows that | A parcel's items don't fit its note, or leave the order no reading. Refunded units aren't among those canceled or returned, or leave out one that the command's own refund must have covered. `{}` fits only an order marked `canceled` with no unit canceled |

**A `confirm_refund` has to be up to date when it's accepted,** since `refund` pays for all that it leaves out. If one was refused, and more has been paid back since, correct it before you send it again.

The command only knows of its own refund. After `REFUND whatever is canceled or returned`, an answer has to include all that was canceled or returned by then, and what came later may stay owed. **If an earlier version ordered that refund, the answer isn't checked against it,** so a stale one can still get a unit refunded twice. Such an order has `"refund_by_hand"` under `issued`, and no `covered`.

### Correcting a mistaken answer
A second answer doesn't replace the first. Take the wrong one out of any events file that may be run again, and correct it under the order's `confirmed`. If the order is held, delete its `standing`. If it has crossed, recount it.

An order that hasn't crossed is held if the wrong answer let too much be shipped. A person recovers those units, and then mends its record as "The files" says.

### Recounting a crossed order
A wrong answer or note may have settled other parcels too, so count them all afresh. Edit the order's `standing`, in `crossed`. Don't delete it, since it may know more than the record does.
1. Find what was in each parcel under `shipments` and `returns`. Unless its note gives exact contents, or it's under `issued`, look it up, even if you were never asked about it.
2. For each line, add up the units that went out, and those that came back. If the old module shipped the rest, all that was ordered went out. That's so if the record is marked `shipped`, and every label under `shipments` has a note. Count no more as gone out than was ordered, and no more as back than that count.
3. Set `returned` to the units that came back, and `shipped` to the others that went out. The rest are `canceled` if the record is marked `canceled`, and otherwise `waiting`. Set the other of those two to 0.
4. Set `refunded` to all that has really been paid back, but to no more than `canceled` and `returned` together.
5. In the order's `record`, set `shipped` to false if any unit is now waiting, and `refunded` to false if no unit is now refunded.

Then rehearse, and check the order's row. Send again any event that the wrong counts got refused. To ship what's now waiting, use a new label.

A person recovers whatever was shipped or paid back beyond those counts. Don't send it as a `return`. **The book doesn't remember an overpayment, so a later return is refunded in full.**

## The files
**The book** holds each order's old `record`: its `lines`, the flags `paid`, `partial`, `shipped`, `canceled`, `returned` and `refunded`, which are false if left out, and its `notes`. A note is `shipped LABEL`, `returned LABEL` or `comment`, optionally followed by a colon and text. A parcel's text may list its contents, with commas between the items, as in `2 x MUG, TEE`. On an order for mugs:

| Item | Meaning |
|-|-|
| `2 x MUG`, `2 X MUG`, `2x MUG`, `2X MUG`, `2 MUG` | Exactly two. A count is digits alone. If it's 0, or more than was ordered, the order is held |
| `MUG` | At least one |
| Any of those with `mug` or `Mug` | The same |
| `2 x HAT`, in just that form | The order is held, since the word means none of its SKUs |
| Anything else, such as `2x HAT`, `2 boxes`, `2xMUG`, `MUG x 2` or `fragile` | The whole parcel's contents are unknown |

**The items beside an unclear one can still hold the order.** It's held if its notes' readable items add up to more of a SKU shipped, or returned, than any reading has. A bare SKU counts as one, and a confirmed parcel's items replace its note's. So `returned R1: 1 x TEE, damaged` holds an order whose tee never went out. An event or an answer that leads there is accepted, and then the order is held, even if the answer was true. Otherwise any answer fits such a note, since it may say `3 x MUG, one short`. To release the order, rewrite the note to say just what the parcel held, and delete the `standing`.

A word that's exactly one of the order's SKUs means that SKU. Otherwise it means the one that differs from it only in the case of A to Z. If there are several, as with `mug` on an order of `MUG` and `Mug`, it means none. Notes are saved as they were typed. Everywhere else, SKUs are case-sensitive, and the report spells them as the order does.

An order that was saved with two readings is read afresh on each run. A held one waits for a person, and a crossed one keeps its quantities.

**Comments are never read.** A canceled order with `comment: refunded by hand` crosses and is refunded again, unless its record is also marked `refunded`.

Saving adds each order's `standing`, under `issued` the shipments and refunds that the command has ordered, and under `recorded` the returns and cancellations that it accepted while the order was left behind, as `{"return": {"parcel": "R2", "items": {"MUG": 1}}}` or `"cancel"`. Under `confirmed` are the confirmations that it accepted, as `{"shipment": {"parcel": "P1", "items": {"MUG": 2}}}`, the same with `"return"`, or `{"refund": {"MUG": 1}}`. Confirming leaves the `record` as it was typed. Each list is empty if it's missing. With `"refund_by_hand"` under `issued` goes `covered`, which has what that refund found, as `{"returns": ["R1"], "canceled": false}`. If you change a return's label in the record, change it there too.

To release a held order, mend its record and delete its `standing`. Until an order crosses, its record has to show all that's under `issued` and `recorded`, or the whole book is refused and the message names the order. A parcel is shown by its note, with the same counts in any of the forms above, or for a shipment, by the flag `shipped`. A refund or a cancellation is shown by its flag. If an entry was a mistake, or was never carried out, take it out of its list as well as the record.

Until an order crosses, each parcel under `confirmed` has to be listed once and have a note that its items fit, and no refund may be listed, or the book is refused in the same way. If the record and its confirmations allow no reading, the order is held.

Earlier versions only understood `2 x MUG` and `MUG`, and took any answer about a note such as `2x MUG` or `mug`. So if an order has a `standing`, it's enough that the items fit the note as those versions read it. If they contradict what it's now taken to say, the order is held. Correct the note or the answer, and delete the `standing`.

**The events** are one JSON object on each line, with an `order` and a `type`:

| `type` | Other fields | Meaning |
|-|-|-|
| `pay` | | The customer paid for the order |
| `ship` | `parcel`, `items` | Ship these units, as in `"items": {"MUG": 2}` |
| `ship_rest` | `parcel` | Ship all that's waiting |
| `cancel` | | Cancel all that's waiting |
| `return` | `parcel`, `items` | These units came back |
| `refund` | | Pay back what's canceled or returned, and not yet refunded |
| `confirm_shipment`, `confirm_return` | `parcel`, `items` | These were that parcel's whole contents. From then on, only readings that agree count |
| `confirm_refund` | `items`, which may be `{}` | These are all the units paid back so far, even by hand. The order crosses with just those refunded |

**A refused event is judged afresh if it's sent again.** So a file with `ship` and then `pay` ships nothing on its first run, and ships on its second.

For an order that's left behind, the old module's refusals come first. Where it would accept:
- An order with two readings refuses a `ship` unless every reading has all of those units waiting. If only some do, its parcels need looking up first. It refuses `ship_rest` unless one reading has something waiting, and a `return` unless one has all its units with the customer. That needn't be the true reading, so `SHIP whatever is left` may find nothing left.
- A held order refuses `ship`, `ship_rest` and `refund`. It still records payments, cancellations and returns, whatever their counts.

## If the old system acts on a crossed order
The whole book is refused, and the message names the order, if a crossed order's record:
- notes a shipment or a return whose label the order doesn't know, or
- is marked `shipped` or `canceled` while units are waiting, `paid` while the order is unpaid, or `refunded` while no unit is refunded.

**One kind of refund goes unnoticed.** A record that's marked `canceled`, where no unit is canceled, may have crossed with a refund of nothing, so its `refunded` is no reason to refuse. If the old system refunds a return on such an order, the next `refund` pays for it again, unless you first bring the order up to date.

To bring an order up to date, leave its record alone, and enter all that the old system did under the order's `standing`, in `crossed`:

| The old system | Enter |
|-|-|
| took the payment | Set `paid` to true |
| shipped a parcel | Move its units from `waiting` to `shipped`, and add its label to `shipments` |
| shipped or canceled the rest | Move all that's `waiting` to `shipped`, or to `canceled` |
| took a return | Move its units from `shipped` to `returned`, and add its label to `returns` |
| refunded | Add the units that it paid back to each line's `refunded` |

Then rehearse, and check the order's row. Don't add a label without moving its units, or just delete the note or the flag, since those units would still be due. Don't delete the `standing`, which may know more than the record does. Don't send the shipment or the refund as an event either, since its row would tell the shop to do it again.

## If a crossed order's note is corrected
The whole book is refused, and the message names the order, if its shipment notes add up to more of a SKU than it has `shipped` and `returned` together, or its return notes to more than it has `returned`.

**Only tidy notes are counted:** those whose every item has just the form `2 x MUG`, spelled as ordered. So a correction to `3x MUG`, `3 x mug` or `3 x MUG, fragile` goes unnoticed, and so does one to a smaller count. Recount the order whenever you correct a note.

If the note is now wrong, put it back. If it's right, [recount the order](#recounting-a-crossed-order). If the notes still come to more than the new counts, more went out or came back than the order can count. Add `, too many` to the corrected note, so that it's left out.

## What's proved
The proofs begin with the book as it was read, and end with the book in memory. All the rules below share these limits:
- They take the old records and the confirmations to be true, and up to date. So they don't rule out a second refund after a `confirm_refund` that leaves out a refund by hand, or one that an earlier version ordered.
- A note with any item that can't be understood, such as `2 x MUG, fragile`, only shows that its parcel held at least one unit. The counts beside that item can hold the order, but they rule out no reading, and don't limit an answer about that parcel.
- They don't cover a person's edits to `issued`, `recorded`, `confirmed`, `covered` or a crossed order's `standing`. Nor do they cover a mend that leaves out a return or a cancellation that isn't under `recorded`, such as one from before that field existed.

**The new workflow**
- Each ordered unit is in exactly one state. No more is refunded than was canceled or returned, and nothing is shipped or refunded unless the order is paid.
- A crossed order accepts exactly the events that are possible, and moves just the units that each one names, whatever the Python answers. A refused event changes nothing.
- Every unit that it ships or refunds is counted, and no shipment, cancellation, return or refund is taken back. A known parcel never leaves or comes back again.

**The handover**

A *reading* is one account of how many units went out and came back, and of what the refund covered, that fits an order's flags, notes and confirmations. `allows` in [src/readings.stet](src/readings.stet) defines it, and [src/notes.stet](src/notes.stet) defines what a note says.
- An order is judged on its flags and on every parcel that its notes name. A confirmed parcel's items take the place of its note's.
- An item is only counted as one of the order's SKUs if its word is exactly that SKU, or matches it and no other when the case of A to Z is ignored.
- An order becomes held exactly when its flags or notes are impossible, allow no reading, or name more of a SKU than any reading has. Unless it's held, or a `confirm_refund` settles it, it crosses exactly when it has one reading. It gets that reading's quantities and the noted labels.
- However it crosses, it has at least the units shipped and returned that its confirmations and its other notes' readable items name.
- As an order crosses, nothing that its record or a confirmation shows as shipped is waiting. If it crosses by `confirm_refund`, just those units count as refunded. Otherwise, if the record shows a refund, nothing is owed.

**Questions and answers**
- An order is asked just the questions described above, and one with two readings always has a question.
- A confirmation is accepted exactly when none of the five reasons for refusing it applies, and only then is it added to `confirmed`. It ships and refunds nothing, and leaves the record alone.
- When the command has the old module refund an order, `covered` gets just the returns and the cancellation that its record then has, and no later event changes that. If a `confirm_refund` is accepted, it includes every unit that those returns' confirmations or understood notes list, and that the cancellation took. That a true answer is still accepted is only tested, and so is the rule for a covered return whose contents are unknown.
- True answers about parcels never rule out the true reading. So an order that crosses on them gets its true shipped and returned units.
- A crossed order's refunds, including those that it crossed with, come to no more than was canceled or returned.

**Both workflows together**, given the check on the Python that's described below. [src/history.stet](src/history.stet) states the first two.
- Over any series of events, no parcel's label is used for two shipments that list their items. The old module ships the rest at most once, and refunds at most once. Once the rest is shipped or canceled, nothing more is sent.
- If an order ends up crossed, the units that its notes and confirmations showed as shipped at any point, plus those listed in its later SHIP rows, come to no more than was ordered.
- A held order never ships or refunds. One with two readings only accepts a `ship` if every reading has all those units waiting, `ship_rest` if one has something waiting, and a `return` if one has its units with the customer. Neither refuses anything else that the old module accepts, and a refused event leaves the record as it was.
- What the old module ships or refunds is in the order's record, so it isn't due again if the order then crosses. The exception is a refunded unit that an accepted `confirm_refund` leaves out, which is owed again.
- Following events loses no order, sends no crossed order back, releases no held one, and changes no order but the one that's named.
- Neither the handover nor any event changes or drops a note that a record already has.

**The command**
- It refuses a book unless each order that hasn't crossed has a record that shows all that's under its `issued`. So however the record is mended, none of those parcels is sent again, and the old module doesn't refund again.
- The same goes for `recorded`, which gains just the returns and cancellations that an order accepts while it's left behind. So however the record is mended, those returns can't come back again, and nothing is waiting after a cancellation. If the order crosses marked `refunded`, none of their units is owed, unless `confirm_refund` leaves them out.
- It refuses a book whose `confirmed` lists break the rules under "The files".
- It refuses a book that has any of the signs under "If the old system acts on a crossed order". So no parcel that a crossed order's record notes is sent again, and nothing is sent if it's marked `shipped` or `canceled`.
- It refuses a book if a crossed order's tidy notes come to more than it counts. So the units in its tidy shipment notes, plus those in its later SHIP rows, come to no more than was ordered.
- Those checks refuse no other book, and a book that passes them still does after the handover and any events. That an earlier version's books pass them is only tested.
- A rehearsal writes no file, and with `--save` the report is printed only after the save has succeeded.

## What's checked as it runs
- Each time the old module accepts an event, its new record has to keep all that the old one had, and add just that event, with a parcel's exact counts. It mustn't have repeated a noted parcel or a refund, shipped a closed order, or shipped or refunded an unpaid one.
- A saved order's quantities are checked against the first rule each time the book is read.

## What's only tested
- The Python module, that its answers pass that check, and whether the definitions of a note and a reading match what it really does. One test runs every history of a three-unit order through it, and checks that just the unambiguous ones cross, leaving aside the order of their notes. It then gives each order that stayed every possible next event, and checks that those that cross get just what's still due. It also gives them every shipment that one history rules out, and every return that they all do, which have to be refused and change nothing. Another follows generated histories, with true answers and repeated events, beside a model of every unit. It also checks that the book is refused if the old module alone handles an event of a crossed order.
- That untidy notes give the same report as tidy ones, and are saved as typed. That's tried on every record of the three-unit order.
- The order of the questions, which reason a refusal gives, and that answering the whole list truthfully makes an order cross, if its notes name no more than was really there. That's tried on every history of the three-unit order, and at the end of each generated one.
- Which answers fit the command's own refund. Every one is tried on every history of the three-unit order that has at most one noted shipment.
- The steps for correcting an answer or a note. [test/corrections.py](test/corrections.py) quotes them and follows them, on 10,000 drawn orders with wrong answers and later events, and on six corrected notes.
- That the command examines every order, hands each event unchanged to its order, and saves the book that results.
- The JSON of the book and the events, what counts as a name, the exit codes, including when the disk fails, and the report, including that its SHIP and REFUND rows are the instructions that were given.
- That runs at the same time take turns, and that a crash leaves the old book or the new one.

A book of 100,000 orders with 200,000 events takes a few seconds. So does one order with 2,000 lines and 2,000 events, since each event goes through its whole order.
