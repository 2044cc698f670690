# Notes

## Open questions about the spec
- **Should a comment, or a parcel's odd wording, hold an order?** Neither does. A canceled order with `comment: refunded by hand` crosses and is refunded, and so is a one-mug order with `returned R1: empty box`. The alternative is to hold every order whose notes aren't fully understood, which leaves more for people to review.
- **Should sending the same events twice change nothing?** A refused event is judged afresh, so `ship` followed by `pay` ships nothing on the first run and ships on the second. No unit goes twice. The alternative is to give each event an id, which would also show which run each entry under `issued` came from.
- **Is the order of the notes reliable?** It isn't used. So an order with a return noted before its only shipment crosses, and a few that the notes' order would settle stay behind.
- **What does "follows both" mean?** It may be both kinds of order, or both workflows on one order. The command does the two. Each event is decided by the workflow that owns the order, and the old module also follows the orders that crossed, where its answer is only reported.
- **May an order that was left behind cross later?** The spec doesn't say. It does, as soon as an event leaves its records with one reading.
- **What about records that allow no reading?** The spec only speaks of two. Such an order is held with the old module until a person releases it, because a later event could hide the contradiction.
- **How much money is a refund?** The spec has no prices, so a refund names units, and the shop's payment system prices them.

## Rules that must always hold
1. Each ordered unit is in exactly one state: waiting, shipped, canceled or returned.
2. An order whose old records allow two readings, or none, stays with the old module.
3. An order that crosses has the quantities that its old records mean.
4. Handover never causes a second shipment, even if an event that the old module handled arrives again, or a mended record leaves out what the command ordered.
5. Handover never causes a second refund, or a refund of what wasn't paid for.
6. Each order belongs to one workflow. None is lost, and one that has crossed never goes back.
7. A held order never ships or refunds, and no order ships a list of items that none of its readings has waiting.
8. A book that only this command has changed is never refused, even one that an earlier version saved.
9. No unit is refunded twice because a mend left out a return or a cancellation that's under `recorded`.

## Other rules
- The old records are taken to be true as far as they go: every parcel that's noted held at least one unit of the order, and none moved outside the old module.
- If any item in a note can't be understood, the whole parcel's contents count as unknown. SKUs are case-sensitive.
- An order is held if it has flags or a note that the old module can't have written, the same parcel noted twice, or counts that don't fit the order.
- The old module refunds once, and doesn't record what for. So a refunded order with two returns, or a return and a cancellation, has two readings. It stays behind, and a person has to pay anything more that it's owed.
- A parcel's label identifies it within its order. Shipments and returns have separate labels.
- A returned unit isn't shipped again. A replacement is a new order.
- Ids, SKUs and labels are single words with no comma or colon. An unknown or repeated field makes the whole file malformed, and then nothing is done.
