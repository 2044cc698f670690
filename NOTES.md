# Notes

## Open questions about the spec
- **What does "follows both" mean?** It may be both kinds of order, or both workflows on one order. The command does the two. Each event is decided by the workflow that owns the order, and the old module also follows the orders that crossed, where its answer is only reported.
- **May an order that was left behind cross later?** The spec doesn't say. It does, as soon as an event leaves its records with one reading.
- **What about records that allow no reading?** The spec only speaks of two. Such an order is held with the old module until a person releases it, because a later event could hide the contradiction.
- **How much money is a refund?** The spec has no prices, so a refund names units, and the shop's payment system prices them.

## Rules that must always hold
1. Each ordered unit is in exactly one state: waiting, shipped, canceled or returned.
2. An order whose old records allow two readings, or none, stays with the old module.
3. An order that crosses has the quantities that its old records mean.
4. Handover never causes a second shipment, even if an event that the old module handled arrives again.
5. Handover never causes a second refund, or a refund of what wasn't paid for.
6. Each order belongs to one workflow. None is lost, and one that has crossed never goes back.
