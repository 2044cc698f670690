# Limits
The command takes the old records and your answers to be true and up to date, and the proofs do too. They don't cover a person's edits to `issued`, `recorded`, `confirmed`, `covered` or a crossed order's `standing`. These are the known ways in which it can go wrong.

## A unit can be refunded twice
- **A `confirm_refund` has to be up to date when it's accepted,** since `refund` pays for all that it leaves out, and the command only knows of its own refund. If one was refused, and more has been paid back since, correct it before you send it again.
- **An answer isn't checked against a refund that an earlier version ordered.** Such an order has `"refund_by_hand"` under `issued`, and no `covered`.
- **A mend that drops or relabels a covered return can get it refunded twice,** unless that return is under `recorded`. Nor is it noticed if a mend leaves out any other return or cancellation that isn't under `recorded`.
- **Comments are never read.** A canceled order with `comment: refunded by hand` crosses and is refunded again, unless its record is also marked `refunded`.
- **One kind of refund by the old system goes unnoticed.** A record that's marked `canceled`, where no unit is canceled, may have crossed with a refund of nothing, so its `refunded` is no reason to refuse the book. If the old system refunds a return on such an order, the next `refund` pays for it again, unless you first [bring the order up to date](repairs.md#if-the-old-system-acts-on-a-crossed-order).
- **The book doesn't remember an overpayment, so a later return is refunded in full.**

## An order can get the wrong counts
- **A mistyped return can settle an order with two readings.** If three mugs are noted as `shipped P1: MUG`, a `return` of three makes the order cross with all three returned, and nobody is asked about P1.
- **Releasing an order that was wrongly marked `refunded` can count a later return as refunded.** Clear that flag before you delete the `standing`.
- **Any answer fits a note that has an unclear item.** `2 x MUG, fragile` only shows that its parcel held at least one unit. Its count can hold the order, but it rules out no reading, event or answer.
- **A correction to a crossed order's note can go unnoticed.** Only a tidy note with a larger count gets the book refused, so a change to `3x MUG`, `3 x mug`, `3 x MUG, fragile` or a smaller count doesn't.
- **A crossed order ignores changes to its record's `lines`.**

## Labels and events
- **Labels that only look alike are different parcels,** such as `p1` and `P1`, or a pasted label that ends in an invisible character.
- **If the old system notes a label with a space on a crossed order,** the book is refused, and a person has to relabel that note to bring the order up to date.
- **A refused event is judged afresh if it's sent again.** So a file with `ship` and then `pay` ships nothing on its first run, and ships on its second.
- **`SHIP whatever is left` may find nothing left,** since it only needs one of the order's readings to have something waiting.

## The book's file
- **A hard link becomes a separate book at the first save,** so the same events would give their instructions once under each name. Symbolic links are safe.
- **Earlier versions refuse a book that has `covered`.** To go back to one, remove that field.
- **A report that's lost isn't printed again.** [Its instructions are in the book](repairs.md#if-a-report-is-lost).

## Speed
A book of 100,000 small orders with 200,000 events takes a few seconds. But each event goes through its whole order, with all its notes, so many events on one large order are slow. On a 2,000-line order with two readings, 2,000 shipments of 50 SKUs each take over half a minute.
