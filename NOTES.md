# Notes

## Open questions about the spec
- **What does "follows both" mean?** It may be both kinds of order, or both workflows on one order. The command does the two. Each event is decided by the workflow that owns the order, and the old module also follows the orders that crossed, where its answer is only reported.
- **May an order that was left behind cross later?** The spec doesn't say. It does, as soon as an event leaves its records with one reading.
- **What about records that allow no reading?** The spec only speaks of two. Such an order is held with the old module until a person releases it, because a later event could hide the contradiction.
- **How much money is a refund?** The spec has no prices, so a refund names units, and the shop's payment system prices them.

## Rules that must always hold
1. Each ordered unit is in exactly one state: waiting, shipped, canceled or returned.
2. An order whose old records allow two readings, or none, stays with the old module.
3. An order that crosses has the quantities that its old records mean.
4. Handover never causes a second shipment, even if an event that the old module handled arrives again, or a mended record leaves out what the command ordered.
5. Handover never causes a second refund, or a refund of what wasn't paid for.
6. Each order belongs to one workflow. None is lost, and one that has crossed never goes back.

## Other rules
- The old records are taken to be true as far as they go: every parcel that's noted held at least one unit of the order, and none moved outside the old module.
- The order of the notes isn't used as evidence, and nor are comments.
- If any item in a note can't be understood, the whole parcel's contents count as unknown. SKUs are case-sensitive.
- An order is held if it has flags or a note that the old module can't have written, the same parcel noted twice, or counts that don't fit the order.
- The old module refunds once, and doesn't record what for. So a refunded order with two returns, or a return and a cancellation, has two readings. It stays behind, and a person has to pay anything more that it's owed.
- An order that's left behind keeps the old module's weakness: nothing checks an event's quantities.
- A parcel's label identifies it within its order. Shipments and returns have separate labels.
- A refused event isn't remembered, so it's judged afresh if it's sent again.
- A returned unit isn't shipped again. A replacement is a new order.
- Ids, SKUs and labels are single words with no comma or colon. An unknown or repeated field makes the whole file malformed, and then nothing is done.
