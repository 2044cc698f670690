# Notes

## Open questions about the spec
None.

## Rules that must always hold
1. Each ordered unit is in exactly one state: waiting, shipped, canceled or returned.
2. An order whose old records allow two readings, or none, stays with the old module.
3. An order that crosses has the quantities that its old records and its confirmations mean.
4. Handover never causes a second shipment, even if an event that the old module handled arrives again, or a mended record leaves out what the command ordered.
5. Handover never causes a second refund, or a refund of what wasn't paid for.
6. Each order belongs to one workflow. None is lost, and one that has crossed never goes back.
7. A held order never ships or refunds, and no order ships a list of items unless every one of its readings has them waiting.
8. A book that only this command has changed is never refused, even one that an earlier version saved.
9. No unit is refunded twice because a mend left out a return or a cancellation that's under `recorded`.
10. A confirmation itself ships and refunds nothing, and no unit that's confirmed as shipped or refunded is shipped or refunded again, however often events are repeated.
11. If an order's records are true, answering its questions truthfully, in the order listed, always makes it cross with its true quantities, unless rule 15 holds it.
12. An item in a note is counted as a SKU only if that's the one SKU of its order that it can mean.
13. Notes are saved just as they were typed.
14. No answer makes a unit owed again once this version has ordered its refund. An earlier version's refund has no `covered`, and isn't checked.
15. No order crosses with fewer units shipped or returned than its unconfirmed notes' readable items and its confirmations name. It's held if no reading has that many, even after a true answer.
16. A crossed order counts at least the units in its tidy notes, or the book is refused.

## Other rules
- The old records are taken to be true as far as they go: every parcel that's noted held at least one unit of the order, and none moved outside the old module.
- If any item in a note can't be understood, the whole parcel's contents count as unknown. Its other items can hold the order, by rule 15, but they rule out no reading, event or answer.
- An order that has no reading at all is held for that reason, whatever the items beside its unclear ones add up to.
- In a note, `2x MUG`, `2X MUG`, `2 X MUG` and `2 MUG` count as `2 x MUG` for every rule. A word means the order's SKU that it's exactly, or else the only one that differs from it just in the case of A to Z. Outside notes, SKUs are case-sensitive.
- If an item's word means no SKU, only the form `2 x HAT` holds the order. Any other, even `2 X HAT`, leaves the parcel's contents unknown.
- A held order records a `return` of `mug` as it was sent, even if `MUG` was ordered. Its note `1 x mug` shows that entry of `recorded`, and counts as a MUG once the order is released.
- An order is held if it has flags or a note that the old module can't have written, the same parcel noted twice, or counts that don't fit the order.
- The old module refunds once, and doesn't record what for. So a refunded order with two returns, or a return and a cancellation, has two readings. It stays behind until `confirm_refund` says what was paid, even if the command ordered that refund.
- If it isn't known which units were in a return that the command's refund covered, a `confirm_refund` may have any that it could have held.
- A parcel's label identifies it within its order. Shipments and returns have separate labels.
- A returned unit isn't shipped again. A replacement is a new order.
- Ids, SKUs and labels are single words with no comma or colon. An unknown or repeated field makes the whole file malformed, and then nothing is done.
- A comment or an unclear item never holds an order by itself. So a one-mug order with `returned R1: empty box` crosses and is refunded.
- The order of the notes isn't used. So an order with a return noted before its only shipment crosses, and a few that the notes' order would settle stay behind.
- Each event is decided by the workflow that owns the order. The old module also follows the orders that crossed, where its answer is only reported.
- An order with two readings crosses as soon as an event leaves its records with one.
- An order whose records allow no reading is held until a person releases it, even if a later event hides the contradiction.
- A refund names units, and the shop's payment system prices them.
- A note gives exact contents only if every item has a count. So a parcel noted as `TEE` is asked about with the order's other vague parcels, even if just one tee was ordered.
- Any items fit a note whose contents are unknown. If a book confirms such a parcel with something that wasn't ordered, the order is held, and the book isn't refused.
- A saved answer doesn't overrule a note that an earlier version couldn't read. If they contradict each other, the book opens and the order is held.
- Once an order has crossed, its `confirmed` is kept but never read.
- A tidy note may have extra spaces or leading zeros, as in `02  x MUG`. Its SKUs are compared with those of the crossed order, and not with the record's `lines`.
