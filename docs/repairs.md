# Repairs
Each of these is an edit to the book by hand. [formats.md](formats.md) describes its fields, and [limits.md](limits.md) lists the mistakes that the command can't notice.

## If a report is lost
After exit code 3, or if a run with `--save` is killed, the book may have been saved, and then no later run prints its SHIP and REFUND rows. They're what the book has gained under `issued`, so keep a copy of it from before each run.

## Mending a record
To release a held order, mend its record and delete its `standing`. If an item beside an unclear one is what holds it, rewrite that note to say just what the parcel held. If you change a return's label in the record, change it under `covered` too.

Until an order crosses, its record has to show all that's under `issued` and `recorded`, or the whole book is refused and the message names the order. A parcel is shown by its note, with the same counts in any of [its forms](formats.md#notes), or for a shipment, by the flag `shipped`. A refund or a cancellation is shown by its flag. If an entry was a mistake, or was never carried out, take it out of its list as well as the record.

Until an order crosses, each parcel under `confirmed` has to be listed once and have a note that its items fit, and no refund may be listed, or the book is refused in the same way. If the record and its confirmations allow no reading, the order is held.

Earlier versions only understood `2 x MUG` and `MUG`, and took any answer about a note such as `2x MUG` or `mug`. So if an order has a `standing`, it's enough that the items fit the note as those versions read it. If they contradict what it's now taken to say, the order is held. Correct the note or the answer, and delete the `standing`.

## Correcting a mistaken answer
A second answer doesn't replace the first. Take the wrong one out of any events file that may be run again, and correct it under the order's `confirmed`. If the order is held, delete its `standing`. If it has crossed, recount it.

An order that hasn't crossed is held if the wrong answer let too much be shipped. A person recovers those units, and then [mends its record](#mending-a-record).

## Recounting a crossed order
A wrong answer or note may have settled other parcels too, so count them all afresh. Edit the order's `standing`, in `crossed`. Don't delete it, since it may know more than the record does.
1. Find what was in each parcel under `shipments` and `returns`. Unless its note gives exact contents, or it's under `issued`, look it up, even if you were never asked about it.
2. For each line, add up the units that went out, and those that came back. If the old module shipped the rest, all that was ordered went out. That's so if the record is marked `shipped`, and every label under `shipments` has a note. Count no more as gone out than was ordered, and no more as back than that count.
3. Set `returned` to the units that came back, and `shipped` to the others that went out. The rest are `canceled` if the record is marked `canceled`, and otherwise `waiting`. Set the other of those two to 0.
4. Set `refunded` to all that has really been paid back, but to no more than `canceled` and `returned` together.
5. In the order's `record`, set `shipped` to false if any unit is now waiting, and `refunded` to false if no unit is now refunded.

Then rehearse, and check the order's row. Send again any event that the wrong counts got refused. To ship what's now waiting, use a new label.

A person recovers whatever was shipped or paid back beyond those counts. Don't send it as a `return`. **Keep your own note of an overpayment,** since [a later return is refunded in full](limits.md#a-unit-can-be-refunded-twice).

## If the old system acts on a crossed order
The whole book is refused, and the message names the order, if a crossed order's record:
- notes a shipment or a return whose label the order doesn't know, or
- is marked `shipped` or `canceled` while units are waiting, `paid` while the order is unpaid, or `refunded` while no unit is refunded.

To bring an order up to date, leave its record alone, and enter all that the old system did under the order's `standing`, in `crossed`. The one change that the record may need is to a label with a space, which you have to rewrite as one word.

| The old system | Enter |
|-|-|
| took the payment | Set `paid` to true |
| shipped a parcel | Move its units from `waiting` to `shipped`, and add its label to `shipments` |
| shipped or canceled the rest | Move all that's `waiting` to `shipped`, or to `canceled` |
| took a return | Move its units from `shipped` to `returned`, and add its label to `returns` |
| refunded | Add the units that it paid back to each line's `refunded` |

Then rehearse, and check the order's row. Don't add a label without moving its units, or just delete the note or the flag, since those units would still be due. Don't delete the `standing`, which may know more than the record does. Don't send the shipment or the refund as an event either, since its row would tell the shop to do it again.

## If a crossed order's note is corrected
The whole book is refused, and the message names the order, if its shipment notes add up to more of a SKU than it has `shipped` and `returned` together, or its return notes to more than it has `returned`.

Only *tidy* notes are counted, which are those whose every item has just the form `2 x MUG`, spelled as ordered. So recount the order whenever you correct a note, even if the book opens.

If the note is now wrong, put it back. If it's right, [recount the order](#recounting-a-crossed-order). If the notes still come to more than the new counts, more went out or came back than the order can count. Add `, too many` to the corrected note, so that it's left out.
