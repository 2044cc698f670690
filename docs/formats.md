# The files, the report and the exit codes

## The book
The book is one JSON file, such as [example/book.json](../example/book.json). It holds each order's old `record`: its `lines`, the flags `paid`, `partial`, `shipped`, `canceled`, `returned` and `refunded`, which are false if left out, and its `notes`.

### Notes
A note is `shipped LABEL`, `returned LABEL` or `comment`, optionally followed by a colon and text. A parcel's text may list its contents, with commas between the items, as in `2 x MUG, TEE`. On an order for mugs:

| Item | Meaning |
|-|-|
| `2 x MUG`, `2 X MUG`, `2x MUG`, `2X MUG`, `2 MUG` | Exactly two. A count is digits alone. If it's 0, or more than was ordered, the order is held |
| `MUG` | At least one |
| Any of those with `mug` or `Mug` | The same |
| `2 x HAT`, in just that form | The order is held, since the word means none of its SKUs |
| Anything else, such as `2x HAT`, `2 boxes`, `2xMUG`, `MUG x 2` or `fragile` | The whole parcel's contents are unknown |

**The items beside an unclear one can still hold the order.** It's held if its notes' readable items add up to more of a SKU shipped, or returned, than any reading has. A bare SKU counts as one, and a confirmed parcel's items replace its note's. So `returned R1: 1 x TEE, damaged` holds an order whose tee never went out. An event or an answer that leads there is accepted, and then the order is held, even if the answer was true. Otherwise any answer fits such a note, since it may say `3 x MUG, one short`.

A word that's exactly one of the order's SKUs means that SKU. Otherwise it means the one that differs from it only in the case of A to Z. If there are several, as with `mug` on an order of `MUG` and `Mug`, it means none. Notes are saved as they were typed. Everywhere else, SKUs are case-sensitive, and the report spells them as the order does.

### What a save adds
Saving adds each order's `standing`, under `issued` the shipments and refunds that the command has ordered, and under `recorded` the returns and cancellations that it accepted while the order was left behind, as `{"return": {"parcel": "R2", "items": {"MUG": 1}}}` or `"cancel"`. Under `confirmed` are the confirmations that it accepted, as `{"shipment": {"parcel": "P1", "items": {"MUG": 2}}}`, the same with `"return"`, or `{"refund": {"MUG": 1}}`. Confirming leaves the `record` as it was typed. Each list is empty if it's missing. With `"refund_by_hand"` under `issued` goes `covered`, which has what that refund found, as `{"returns": ["R1"], "canceled": false}`.

An order that was saved with two readings is read afresh on each run. A held one waits for a person, and a crossed one keeps its quantities.

## The events
The events file has one JSON object on each line, with an `order` and a `type`:

| `type` | Other fields | Meaning |
|-|-|-|
| `pay` | | The customer paid for the order |
| `ship` | `parcel`, `items` | Ship these units, as in `"items": {"MUG": 2}` |
| `ship_rest` | `parcel` | Ship all that's waiting |
| `cancel` | | Cancel all that's waiting |
| `return` | `parcel`, `items` | These units came back |
| `refund` | | Pay back what's canceled or returned, and not yet refunded |
| `confirm_shipment`, `confirm_return` | `parcel`, `items` | These were that parcel's whole contents. From then on, only readings that agree count |
| `confirm_refund` | `items`, which may be `{}` | These are all the units paid back so far, even by hand. The order crosses with just those refunded |

Each event is decided by the workflow that owns its order. The old module also follows the orders that have crossed, but there its answer is only reported. An order with two readings crosses as soon as an event leaves it with one.

For an order that's left behind, the old module's refusals come first. Where it would accept:
- An order with two readings refuses a `ship` unless every reading has all of those units waiting. If only some do, its parcels need looking up first. It refuses `ship_rest` unless one reading has something waiting, and a `return` unless one has all its units with the customer.
- A held order refuses `ship`, `ship_rest` and `refund`. It still records payments, cancellations and returns, whatever their counts.

## Questions and answers
If the readings differ on what went out, `--questions` asks about each unconfirmed shipment whose note doesn't give exact contents. Returns follow likewise, and then the refund. Answer them in that order. An answer may settle the later questions too, and then their answers are refused. That does no harm, so long as the first was right.

A confirmation is refused for the first of these reasons that applies, and then changes nothing:

| Reason | When |
|-|-|
| it has already crossed over | |
| it's held for review | |
| that isn't in question | It answers none of the order's questions at that moment |
| its parcels need looking up first | It's a `confirm_refund`, and a parcel is still in question |
| no reading of its records allows that | A parcel's items don't fit its note, or leave the order no reading. Refunded units aren't among those canceled or returned, or leave out one that the command's own refund must have covered. `{}` fits only an order marked `canceled` with no unit canceled |

After the command's own `REFUND whatever is canceled or returned`, a `confirm_refund` has to include all that was canceled or returned by then. What came later may stay owed.

## Exit codes
| Code | Meaning |
|-|-|
| 0 | The run finished, even if orders stayed behind or events were refused |
| 1 | An event is malformed, or the book is malformed or [refused](repairs.md). Nothing has changed |
| 2 | The command line is wrong, or a file can't be read or saved. Nothing has changed |
| 3 | The report was lost, and [the book may have been saved](repairs.md#if-a-report-is-lost) |
| 101 | The old module gave an answer that can't be right. Nothing is saved or reported |
