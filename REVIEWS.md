# Reviews

## 2027-01-07, a second review, at 7a712d2

**Two bugs were found,** both by following README.md's "Correcting a mistaken answer" on an order that has crossed. Each needs a wrong answer first. Orders are paid, and each run has `--save`.

### Bugs, worst first
1. **Correcting an answer as README.md says can ship a unit twice.**
   - Input: 3 MUG, marked `partial`, with `shipped P1: MUG` and `shipped P2: MUG`. Really P1 held one mug and P2 held two. Send `confirm_shipment` P1 of 2 MUG by mistake, and the order crosses with 3 shipped. Correct it as README.md says: move the difference, one mug, from `shipped` to `waiting`, and correct `confirmed`. Then send the true `confirm_shipment` P2 of 2 MUG, and `ship_rest` P3.
   - Right answer: nothing ships, since all three mugs have gone, and SPEC.md rules out a second shipment. With P1 corrected, the records have two readings, and nobody has said which is true.
   - What it did: the rehearsal shows `MUG 1 waiting, 2 shipped`, and `--questions` asks nothing. P2's answer is `refused, it has already crossed over`, which README.md says does no harm. Then it prints `SHIP 1 x MUG`, a fourth mug.
   - A refund can come out short in the same way. Take 3 MUG, marked `partial` and `returned`, with `shipped P1: MUG` and `returned R1: MUG`, where each parcel held three. Confirm P1 as 1 MUG, and then correct it to 3. R1's true answer is refused, and `refund` prints `REFUND 1 x MUG`, though three are owed.
2. **If the wrong answer was acted on, the correction can get the whole book refused.**
   - Input: 3 MUG, marked `partial`, with `shipped P2: MUG`, which held one. Confirm it as 2 MUG, and send `ship_rest` P3, which prints `SHIP 1 x MUG`. Then move the difference from `shipped` to `waiting`.
   - Right answer: the book opens with `MUG 1 waiting, 2 shipped`, so that the last mug can be sent. The edit is the one that README.md gives, and those counts are true.
   - What it did: every run exits with 1, saying `it has crossed, but its record is marked shipped, while units are waiting`. README.md's cure for that refusal is to leave the record alone and move all that's waiting to `shipped`. That undoes the correction, so the mug is never sent.
   - Likewise take 3 MUG, marked `shipped` and `returned`, with `returned R1: MUG`, which held one. Confirm it as 2 MUG, and `refund` pays for two. Correct `returned` to 1 and `shipped` to 2, with `refunded` at the 2 that were "really paid back", and the book is refused as malformed. It opens with `refunded` at 1, but then a return of a second mug prints `REFUND 1 x MUG`, which has already been paid.

### More gaps for the owner to decide
The known fault and the ten gaps of the review below are still open, since no code has changed.

11. **Gaps 3 and 6 also arise when an unclear item hides a contradiction, with no answer sent.** 1 MUG and 1 TEE, with `shipped P1: 1 x MUG` and `returned R1: 1 x TEE, damaged`, crosses with the mug returned, and `refund` prints `REFUND 1 x MUG`. And 3 MUG with `shipped P1: 2 x MUG, fragile` and `shipped P2: 2 x MUG` crosses with three shipped. Should the items that can be read hold such an order?
12. **Labels that look alike are different parcels.** 3 MUG, `shipped p1: 1 x MUG`. A `ship` of 1 MUG as `P1` prints `SHIP 1 x MUG`. So it does if the note's `P1` ends in a zero-width space, as a pasted label may. Should such a label be refused?
13. **A crossed order ignores a change to its record's `lines`.** 3 MUG crosses, and its record is changed to 1 TEE. The book opens, and `ship_rest` prints `SHIP 3 x MUG`. Should the book be refused?
14. **A label with a space leaves README.md no way to bring a crossed order up to date.** The old module accepts any label. If it adds `shipped UPS 12: 1 x MUG` to a crossed order, the book is refused, and adding `UPS 12` to `shipments` makes it malformed. Should README.md allow the note to be relabeled?

### What else was tried, with nothing wrong
- README.md's table for when the old system acts on a crossed order: 20,000 random orders over 12 saved runs, with about 17,000 such steps among 36,000 events and true answers, beside a separate model of every unit.
- Every Unicode character in a note, through the Python and a save. About 85,000 characters in ids, SKUs and labels.
- Events with another type's fields, such as a `cancel` with `items`, and nulls, escaped duplicate names and byte-order marks.
- Closed standard streams, an empty environment, stray Python modules and settings, a missing `main.foreign`, limits on files, wrong command lines, and the book's permissions.
- A run paused for 75 s while another waited, runs at once by the book's name and by a link, interrupts, and a slow reader of the report.
- Saving and reopening a book of 1,000,000 orders, 1.2 GB once saved, took 7 s a run and up to 5 GB of memory. README.md's "few seconds" for 2,000 lines and 2,000 events holds for small parcels. On an order with two readings, 10 SKUs in each took 13 s, and 50 took 35 s.

## 2027-01-07, at 44fa356

**No new bug was found.** The one known fault is still there, and some gaps need the owner's decision.

### What was tried
- 24,000 random orders with untidy notes and awkward SKUs (`MUG` beside `mug`, `x`, `2`, `2x`, `É`), followed through about 129,000 events and true answers, beside a separate model of every unit. Each one crossed with its true quantities and its notes as typed, and nothing was shipped or refunded twice.
- Books saved by three earlier versions after arbitrary events. All of them opened, and still did after more events.
- Odd notes: other spaces and digits, `1,000 x MUG`, zero, the largest count and beyond, and control characters.
- Files that were cut short, empty, doubled, swapped, piped, reached by links, or replaced during a run. Repeated fields and events, CR LF, and six runs at once. Killing the command or its Python midway left the old book and printed no instruction.
- 100,000 orders with 200,000 events took 5 s. One order with 2,000 lines and 2,000 events took 3 to 6 s.

### The known fault
NOTES.md's example of a stale `confirm_refund` still refunds a mug twice. It's waiting for its own ticket.

### Gaps for the owner to decide
Each was seen in the built program, and each looks deliberate or needs a person's mistake. The worst come first. Orders are paid unless it says otherwise.

1. **The old system's refund can go unnoticed.** 2 MUG, `shipped P1: 2 x MUG`, canceled. It crosses and takes a return of 1 MUG. The old system then refunds that mug and marks the record `refunded`. The book opens, and `refund` prints `REFUND 1 x MUG`. Should the book be refused?
2. **A refund that's only in a comment is paid again.** 1 MUG, canceled, `comment: refunded by hand`. It crosses, and `refund` prints `REFUND 1 x MUG`. Should the report show the comments of an order that's owed a refund?
3. **One unclear item lets an answer contradict the clear ones.** 3 MUG, `shipped P1: 2x MUG, fragile`. A `confirm_shipment` of 1 MUG is accepted, and `ship_rest` prints `SHIP 2 x MUG`. If the note was right, four mugs go out. Should an answer have to include the items that can be read?
4. **A corrected note is ignored once the order has crossed.** 3 MUG crosses with `shipped P1: 1 x MUG`, and someone corrects the note to `3 x MUG`. The book opens, and `ship_rest` prints `SHIP 2 x MUG`. Should it be refused, as it is for a new label?
5. **A mistyped return can settle an order.** 3 MUG, `shipped P1: MUG`. A `return` of 3 MUG makes it cross with all three returned, and nobody is asked about P1. If only one went out, `refund` pays for three and the other two never ship. Should a return need every reading to have its units, as a `ship` does?
6. **A return of nothing, or of something else, is refunded.** 1 MUG, shipped, with `returned R1: empty box` or `returned R1: 1 HAT`. It crosses, and `refund` prints `REFUND 1 x MUG`. Likewise `shipped P1: 2x HAT` crosses with the mug shipped, so it's never sent. Should a person see such notes first?
7. **A release can count a later return as refunded.** 2 MUG, shipped, is held for being marked `refunded` with no cause. It records a return of 1 MUG, so its record now looks sound. If the `standing` is deleted and the flag is left, it crosses with that mug refunded, and `refund` says that nothing is owed. Should a return that's recorded after the flag was set stay owed?
8. **The order of the notes doesn't catch a wrong answer.** 3 MUG and 2 TEE, `shipped P1: 1 MUG, TEE` and `returned R1: MUG`. After a `ship` of 2 MUG, a `confirm_return` of 3 MUG for R1 is accepted, though only one mug had left when R1 came back. Once P1 is confirmed, `refund` pays for three. Should the order be used?
9. **Running a file again can act on an event that was refused.** On an unpaid order, `ship` and then `pay` ships nothing the first time, and prints `SHIP` the second. Should events have ids, so that a second run does nothing?
10. **A hard link to the book becomes a separate book** at the first `--save`. Running the example's events under each name gives its three instructions twice. Symbolic links are safe. Is a warning in README.md enough?

The other named gaps did as README.md and NOTES.md say: a lost report, `SHIP whatever is left` on an order that may have nothing left, a held order's return of `mug`, and a saved answer that contradicts a note that can now be read.
