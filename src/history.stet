// The rule against second shipments and refunds, for an order's whole life in both workflows.
//
// Each instruction has to leave a mark on the order: a label, a count or a flag. A mark is never
// lost, even as the order crosses, and it can only be made once.
import ./book { Book }
import ./crossing { takes_over }
import ./entry { Entry }
import ./events { Confirmation, Counts, Direction, Instruction, Name }
import ./evidence { Evidence }
import ./mismatch { matches_record }
import ./new_workflow { Order, has_units_waiting, owes_refund, refunds, ships }
import ./notes {
  listed_and_unlisted_add_up, notes_parcel, spelling, units_in_all_parcels, units_in_clear_notes,
  units_in_listed_parcels,
}
import ./old_workflow { Record, shown_parcel_is_counted }
import ./readings { has_excess }
import ./tidy_notes { tidy_units }

// Nothing that the old record or a confirmation shows as shipped or refunded is due again in the
// new order. `paid_back` is the confirmed refund, if there is one.
pub spec fn repeats_nothing(
  order: Order,
  record: Record,
  confirmed: [Confirmation],
  paid_back: Counts?,
) -> Bool {
  (every label: Name {
    order.shipments.has(label) == notes_parcel(record.notes, :sent, label)
      and order.returns.has(label) == notes_parcel(record.notes, :back, label)
  })
    and (every sku: Name {
      units_in_listed_parcels(record.notes, confirmed, :sent, record.lines, sku)
          <= units_sent(order, sku)
        and order.lines.get(sku)?.ordered == record.lines.get(sku)
    })
    and (if record.shipped or record.canceled { not has_units_waiting(order) })
    and match paid_back {
      some(units) => every sku: Name {
        (order.lines.get(sku)?.refunded else 0) == (units.get(sku) else 0)
      }
      none => if record.refunded { not owes_refund(order) }
    }
}

// The order has shipped and taken back at least the units that its notes and confirmations name.
pub spec fn has_all_named(order: Order, record: Record, confirmed: [Confirmation]) -> Bool {
  every sku, line in order.lines {
    units_in_all_parcels(record.notes, confirmed, :sent, record.lines, sku)
        <= line.shipped + line.returned
      and units_in_all_parcels(record.notes, confirmed, :back, record.lines, sku) <= line.returned
  }
}

pub proof fn crosses_with_all_named(
  order: Order,
  record: Record,
  confirmed: [Confirmation],
  evidence: Evidence,
  paid_back: Counts?,
) {
  require Evidence.of(record, confirmed) returns found and identical(found, evidence)
  require takes_over(order, evidence, paid_back), not has_excess(evidence)
  claim has_all_named(order, record, confirmed)

  listed_and_unlisted_add_up(record.notes, confirmed, record.lines)
}

spec fn units_sent(order: Order, sku: Name) -> Int {
  if order.lines.get(sku) is some(line) { line.shipped + line.returned } else { 0 }
}

// The marks, as the workflow that owns the order sees them.

pub spec fn knows_parcel(entry: Entry, direction: Direction, label: Name) -> Bool {
  :crossed(order) = entry.standing else return notes_parcel(entry.record.notes, direction, label)
  match direction {
    :sent => order.shipments.has(label)
    :back => order.returns.has(label)
  }
}

spec fn units_ordered(entry: Entry, sku: Name) -> Int {
  :crossed(order) = entry.standing else return entry.record.lines.get(sku) else 0
  order.lines.get(sku)?.ordered else 0
}

spec fn units_gone(entry: Entry, sku: Name) -> Int {
  :crossed(order) = entry.standing else return units_in_listed_parcels(
    entry.record.notes, entry.confirmed, :sent, entry.record.lines, sku,
  )
  units_sent(order, sku)
}

spec fn units_refunded(entry: Entry, sku: Name) -> Int {
  if entry.standing is :crossed(order) and order.lines.get(sku) is some(line) {
    line.refunded
  } else {
    0
  }
}

spec fn is_closed(entry: Entry) -> Bool {
  :crossed(order) = entry.standing else return entry.record.shipped or entry.record.canceled
  not has_units_waiting(order)
}

// Whether the order has kept all its marks, and gained new ones for these instructions.
pub spec fn is_marked_by(before: Entry, issued: [Instruction], after: Entry) -> Bool {
  (every label: Name {
    times_shipped(issued, label) + Int(knows_parcel(before, :sent, label))
        <= Int(knows_parcel(after, :sent, label))
      and Int(knows_parcel(before, :back, label)) <= Int(knows_parcel(after, :back, label))
  })
    and (every sku: Name {
      units_ordered(before, sku) == units_ordered(after, sku)
        and units_gone(before, sku) + issued.sum(each => ships(each, sku)) <= units_gone(after, sku)
        and units_refunded(before, sku) + issued.sum(each => refunds(each, sku))
          <= units_refunded(after, sku)
    })
    and issued.count(each => each is :ship_rest(_)) + Int(is_closed(before))
      <= Int(is_closed(after))
    and (if is_closed(before) { issued.count(each => each is :ship(_)) == 0 })
    and issued.count(each => each is :refund_by_hand) + Int(before.record.refunded)
      <= Int(after.record.refunded)
}

spec fn times_shipped(issued: [Instruction], label: Name) -> Int {
  issued.count(each => each is :ship(sent) and sent.parcel == label)
}

// So what holds of each event holds of any series of them, over any number of runs.
pub proof fn marks_add_up(
  first: Entry,
  earlier: [Instruction],
  middle: Entry,
  later: [Instruction],
  last: Entry,
) {
  require is_marked_by(first, earlier, middle), is_marked_by(middle, later, last)
  claim is_marked_by(first, earlier + later, last)
}

pub proof fn nothing_is_done_twice(first: Entry, issued: [Instruction], last: Entry) {
  require is_marked_by(first, issued, last)

  // No parcel is sent twice, or sent at all if the order already knew of it.
  claim every label: Name {
    times_shipped(issued, label) <= if knows_parcel(first, :sent, label) { 0 } else { 1 }
  }

  // The old module's two instructions that count no units are each given at most once.
  claim issued.count(each => each is :ship_rest(_)) <= if is_closed(first) { 0 } else { 1 }
  claim issued.count(each => each is :refund_by_hand) <= if first.record.refunded { 0 } else { 1 }

  // If it ends up crossed, the two workflows together have shipped no more than was ordered.
  claim if last.standing is :crossed(_) {
    every sku: Name {
      units_gone(first, sku) + issued.sum(each => ships(each, sku)) <= units_ordered(first, sku)
    }
  }

  // No more is refunded than was canceled or returned.
  claim if last.standing is :crossed(order) {
    every sku, line in order.lines {
      units_refunded(first, sku) + issued.sum(each => refunds(each, sku))
        <= line.canceled + line.returned
    }
  }
}

// Whatever else a person has done to its record, an order that hasn't crossed repeats nothing that
// earlier runs ordered.
pub proof fn nothing_issued_is_repeated(first: Entry, issued: [Instruction], last: Entry) {
  require first.standing is not :crossed(_), matches_record(first)
  require is_marked_by(first, issued, last)
  claim every earlier in first.issued {
    match earlier {
      :ship(sent) => times_shipped(issued, sent.parcel) == 0
      :ship_rest(_) => issued.count(each => each is :ship(_) | :ship_rest(_)) == 0
      :refund(_) | :refund_by_hand => issued.count(each => each is :refund_by_hand) == 0
    }
  }

  // Unless nothing more can be sent, each earlier parcel's units are among those that are gone.
  // That leaves out an earlier version's "mug" on an order of MUG, which its note now counts as
  // MUG.
  claim is_closed(first) or every earlier in first.issued {
    every sku: Name {
      if spelling(sku, first.record.lines) == sku { ships(earlier, sku) <= units_gone(first, sku) }
    }
  }

  prove every earlier in first.issued {
    if earlier is :ship(_) and not first.record.shipped {
      every sku: Name {
        if spelling(sku, first.record.lines) == sku {
          ships(earlier, sku)
            <= units_in_clear_notes(first.record.notes, :sent, first.record.lines, sku)
        }
      }
    }
  } by {
    if earlier is :ship(sent) and not first.record.shipped {
      shown_parcel_is_counted(first.record, sent)
    }
  }
}

// Nor does it ever forget a return or a cancellation that earlier runs recorded. A parcel that's
// known can't come back again, and a closed order has nothing to cancel, so neither earns a second
// refund.
pub proof fn nothing_recorded_is_forgotten(first: Entry, issued: [Instruction], last: Entry) {
  require first.standing is not :crossed(_), matches_record(first)
  require is_marked_by(first, issued, last)
  claim every cause in first.recorded {
    match cause {
      :take_back(back) => knows_parcel(last, :back, back.parcel)
      :cancel => is_closed(last)
    }
  }
}

// Whichever workflow owns an order, and whoever wrote its record, what that shows isn't sent again.
pub proof fn nothing_noted_is_sent_again(first: Entry, issued: [Instruction], last: Entry) {
  require matches_record(first), is_marked_by(first, issued, last)
  claim every label: Name {
    if notes_parcel(first.record.notes, :sent, label) { times_shipped(issued, label) == 0 }
  }

  claim if first.record.shipped or first.record.canceled {
    issued.count(each => each is :ship(_) | :ship_rest(_)) == 0
  }

  // Even if a crossed order's tidy notes were corrected, it only sends what they leave.
  claim if first.standing is :crossed(order) and last.standing is :crossed(_) {
    every sku, line in order.lines {
      tidy_units(first.record.notes, :sent, order, sku) + issued.sum(each => ships(each, sku))
        <= line.ordered
    }
  }
}

// The entry is a later state of the same order, whose marks cover all that was issued meanwhile.
// Its earlier notes are just as they were typed.
spec fn continues(before: Entry, after: Entry) -> Bool {
  before.issued.size <= after.issued.size
    and identical(after.issued[..before.issued.size], before.issued)
    and is_marked_by(before, after.issued[before.issued.size..], after)
    and after.record.notes.starts_with(before.record.notes)
    and (if matches_record(before) { matches_record(after) })
    and (if before.standing is :crossed(_) { after.standing is :crossed(_) })
    and if before.standing is :held(_) { after.standing is :held(_) }
}

// No order is lost, added, sent back or released, and each one continues from where it was.
pub spec fn keeps_orders(before: Book, after: Book) -> Bool {
  every id: Name {
    match (before.orders.get(id), after.orders.get(id)) {
      (some(was), some(now)) => continues(was, now)
      (none, none) => true
      else => false
    }
  }
}

proof fn entry_continues(first: Entry, middle: Entry, last: Entry) {
  require continues(first, middle), continues(middle, last)
  claim continues(first, last)

  earlier = middle.issued[first.issued.size..]
  later = last.issued[middle.issued.size..]
  marks_add_up(first, earlier, middle, later, last)
}

pub proof fn orders_stay_kept(first: Book, middle: Book, last: Book) {
  require keeps_orders(first, middle), keeps_orders(middle, last)
  claim keeps_orders(first, last)

  prove every id, was in first.orders { continues(was, last.orders[id]) } by {
    entry_continues(was, middle.orders[id], last.orders[id])
  }
}
