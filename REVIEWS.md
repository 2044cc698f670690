# Reviews

## 2027-01-07, at 44fa356

**No new bug was found.** The one known fault is still there, and some gaps need the owner's decision.

### What was tried
- 24,000 random orders with untidy notes and awkward SKUs (`MUG` beside `mug`, `x`, `2`, `2x`, `É`), followed through about 129,000 events and true answers, beside a separate model of every unit. Each one crossed with its true quantities and its notes as typed, and nothing was shipped or refunded twice.
- Books saved by three earlier versions after arbitrary events. All of them opened, and still did after more events.
- Odd notes: other spaces and digits, `1,000 x MUG`, zero, the largest count and beyond, and control characters.
- Files that were cut short, empty, doubled, swapped, piped, reached by links, or replaced during a run. Repeated fields and events, CR LF, and six runs at once. Killing the command or its Python midway left the old book and printed no instruction.
- 100,000 orders with 200,000 events took 5 s. One order with 2,000 lines and 2,000 events took 3 to 6 s.

### The known fault
NOTES.md's example of a stale `confirm_refund` still refunds a mug twice. It's waiting for its own ticket.

### Gaps for the owner to decide
Each was seen in the built program, and each looks deliberate or needs a person's mistake. The worst come first. Orders are paid unless it says otherwise.

1. **The old system's refund can go unnoticed.** 2 MUG, `shipped P1: 2 x MUG`, canceled. It crosses and takes a return of 1 MUG. The old system then refunds that mug and marks the record `refunded`. The book opens, and `refund` prints `REFUND 1 x MUG`. Should the book be refused?
2. **A refund that's only in a comment is paid again.** 1 MUG, canceled, `comment: refunded by hand`. It crosses, and `refund` prints `REFUND 1 x MUG`. Should the report show the comments of an order that's owed a refund?
3. **One unclear item lets an answer contradict the clear ones.** 3 MUG, `shipped P1: 2x MUG, fragile`. A `confirm_shipment` of 1 MUG is accepted, and `ship_rest` prints `SHIP 2 x MUG`. If the note was right, four mugs go out. Should an answer have to include the items that can be read?
4. **A corrected note is ignored once the order has crossed.** 3 MUG crosses with `shipped P1: 1 x MUG`, and someone corrects the note to `3 x MUG`. The book opens, and `ship_rest` prints `SHIP 2 x MUG`. Should it be refused, as it is for a new label?
5. **A mistyped return can settle an order.** 3 MUG, `shipped P1: MUG`. A `return` of 3 MUG makes it cross with all three returned, and nobody is asked about P1. If only one went out, `refund` pays for three and the other two never ship. Should a return need every reading to have its units, as a `ship` does?
6. **A return of nothing, or of something else, is refunded.** 1 MUG, shipped, with `returned R1: empty box` or `returned R1: 1 HAT`. It crosses, and `refund` prints `REFUND 1 x MUG`. Likewise `shipped P1: 2x HAT` crosses with the mug shipped, so it's never sent. Should a person see such notes first?
7. **A release can count a later return as refunded.** 2 MUG, shipped, is held for being marked `refunded` with no cause. It records a return of 1 MUG, so its record now looks sound. If the `standing` is deleted and the flag is left, it crosses with that mug refunded, and `refund` says that nothing is owed. Should a return that's recorded after the flag was set stay owed?
8. **The order of the notes doesn't catch a wrong answer.** 3 MUG and 2 TEE, `shipped P1: 1 MUG, TEE` and `returned R1: MUG`. After a `ship` of 2 MUG, a `confirm_return` of 3 MUG for R1 is accepted, though only one mug had left when R1 came back. Once P1 is confirmed, `refund` pays for three. Should the order be used?
9. **Running a file again can act on an event that was refused.** On an unpaid order, `ship` and then `pay` ships nothing the first time, and prints `SHIP` the second. Should events have ids, so that a second run does nothing?
10. **A hard link to the book becomes a separate book** at the first `--save`. Running the example's events under each name gives its three instructions twice. Symbolic links are safe. Is a warning in README.md enough?

The other named gaps did as README.md and NOTES.md say: a lost report, `SHIP whatever is left` on an order that may have nothing left, a held order's return of `mug`, and a saved answer that contradicts a note that can now be read.
