# Notes

## Open questions about the spec
None.

## Rules that must always hold
[docs/limits.md](docs/limits.md) says where these stop.

1. Each ordered unit is in exactly one state: waiting, shipped, canceled or returned.
2. Each order belongs to one workflow, and none is lost. One whose old records allow two readings, or none, stays with the old module, and one that has crossed never goes back.
3. An order crosses with the quantities that its records and confirmations mean, and never with fewer units shipped or returned than its confirmations and its other notes' readable items name. It's held if no reading has that many. After that it counts at least the units in its tidy notes, or the book is refused.
4. Handover never causes a second shipment, even if an event or a confirmation is repeated, or a mended record leaves out what the command ordered.
5. Handover never causes a second refund, or a refund of what wasn't paid for, even if an event or a confirmation is repeated, or a mended record leaves out what's under `recorded`. No answer makes a unit owed again once the command has ordered its refund and saved `covered`.
6. A held order never ships or refunds, and nor does a confirmation. No order ships a list of items unless every one of its readings has them waiting.
7. A book that only this command has changed is never refused, even one that an earlier version saved.
8. If an order's records are true, answering its questions truthfully, in the order listed, makes it cross with its true quantities, unless rule 3 holds it.
9. An item in a note is counted as a SKU only if that's the one SKU of its order that it can mean, and notes are saved just as they were typed.

## Other rules
- The old records are taken to be true as far as they go: every parcel that's noted held at least one unit of the order, and none moved outside the old module. So a one-mug order with `returned R1: empty box` crosses and is refunded.
- The order of the notes isn't used. So an order with a return noted before its only shipment crosses, and a few that the notes' order would settle stay behind.
- A label identifies a parcel within its order, and an order that notes the same parcel twice is held. Shipments and returns have separate labels.
- An order that has no reading at all is held for that reason, whatever the items beside its unclear ones add up to. It stays held even if a later event hides the contradiction.
- The old module refunds once, and doesn't record what for. So a refunded order with two returns, or a return and a cancellation, has two readings. It stays behind until `confirm_refund` says what was paid, even if the command ordered that refund.
- If it isn't known which units were in a return that the command's refund covered, a `confirm_refund` may have any that it could have held.
- A note gives exact contents only if every item has a count. So a parcel noted as `TEE` is asked about with the order's other vague parcels, even if just one tee was ordered.
- If a book confirms a parcel whose contents are unknown with something that wasn't ordered, the order is held, and the book isn't refused.
- Once an order has crossed, its `confirmed` is kept but never read.
- A held order records a `return` of `mug` as it was sent, even if `MUG` was ordered. Its note `1 x mug` shows that entry of `recorded`, and counts as a MUG once the order is released.
- A tidy note may have extra spaces or leading zeros, as in `02  x MUG`. Its SKUs are compared with those of the crossed order, and not with the record's `lines`.
- Ids, SKUs and labels are single words with no comma or colon. An unknown or repeated field makes the whole file malformed, and then nothing is done.
- A returned unit isn't shipped again. A replacement is a new order.
- A refund names units, and the shop's payment system prices them.
