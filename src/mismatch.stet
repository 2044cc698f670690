// Checks that an order's record still matches the rest of its entry, as a book is read.
//
// A person or the old system can change a record between runs. Until an order crosses, that record
// is all that stops either workflow from repeating what the command has ordered. After that, the
// order's counts are all that stops the command from repeating what the record shows.
import json
import ./book { Book }
import ./confirmed { bears_out, find_unfounded }
import ./crossing {
  confirmed_refund_is_counted, could_have_refunded, has_one_reading, noted_return_is_counted,
  takes_over,
}
import ./entry { Entry }
import ./events { Confirmation, Counts, Direction, Event, Instruction, Name }
import ./evidence { Evidence }
import ./history { has_all_named, repeats_nothing }
import ./new_workflow { Order, accounts_for, has_units_waiting, is_possible, leads_to }
import ./notes { is_possible_note, label_in, no_noted_parcel_is_empty }
import ./old_workflow { Record, records, shows, shows_cause }
import ./parcel_note { read_any_parcel }
import ./tidy_notes {
  counts_tidy_notes, find_uncounted, named_units_are_enough, tidy_notes_stay_counted,
}

pub spec fn matches_record(entry: Entry) -> Bool {
  if entry.standing is :crossed(order) { return is_up_to_date(order, entry.record) }
  (every instruction in entry.issued { shows(entry.record, instruction) })
    and bears_out(entry.record, entry.confirmed, entry.standing is not :unexamined)
    and every cause in entry.recorded { shows_cause(entry.record, cause) }
}

pub spec fn matches_all_records(book: Book) -> Bool {
  every _, entry in book.orders { matches_record(entry) }
}

pub fn find_record_mismatch(entry: Entry) -> Text? {
  claim (result is none) == matches_record(entry)

  if entry.standing is :crossed(order) {
    return "it has crossed, but its record {try find_missed_step(order, entry.record)}"
  }

  for instruction in entry.issued {
    if not entry.record.has_done(instruction) {
      return "its record doesn't show {json.encode(instruction)}, which was issued"
    }
  }

  for cause in entry.recorded {
    if not entry.record.has_cause(cause) {
      return "its record doesn't show {json.encode(cause)}, which was recorded"
    }
  }

  find_unfounded(entry.record, entry.confirmed, was_saved: entry.standing is not :unexamined)
}

// Whether the crossed order knows of each parcel that the record notes, of the units in its tidy
// notes, and of what each flag says.
pub spec fn is_up_to_date(order: Order, record: Record) -> Bool {
  opaque
  (every note in record.notes { knows_note(order, note) })
    and counts_tidy_notes(order, record.notes)
    and (if record.shipped or record.canceled { not has_units_waiting(order) })
    and (if record.paid { order.paid })
    and if record.refunded {
      // The old module can cancel an order that has nothing left, and then refund that nothing.
      (any _, line in order.lines { line.refunded > 0 })
        or (record.canceled and every _, line in order.lines { line.canceled == 0 })
    }
}

spec fn knows_note(order: Order, note: Str) -> Bool {
  (if label_in(note, :sent) is some(noted) {
    any label in order.shipments { noted == label }
  })
    and if label_in(note, :back) is some(noted) {
      any label in order.returns { noted == label }
    }
}

// Finds a sign that the old system has acted on the order since it crossed, or that a note was
// corrected.
fn find_missed_step(order: Order, record: Record) -> Text? {
  claim (result is none) == is_up_to_date(order, record)

  for note in record.notes {
    if is_of_new_parcel(note, order) { return "notes \"{note}\", a new parcel" }
  }

  if order.has_waiting() {
    if record.shipped { return "is marked shipped, while units are waiting" }
    if record.canceled { return "is marked canceled, while units are waiting" }
  }

  if record.paid and not order.paid { return "is marked paid, while the order isn't" }

  canceled_nothing = record.canceled and order.lines.all((_, line) => line.canceled == 0)
  if record.refunded and not canceled_nothing and order.lines.all((_, line) => line.refunded == 0) {
    return "is marked refunded, while no unit is"
  }

  for direction in Direction.all {
    if find_uncounted(order, record.notes, direction) is some(sku) {
      return "notes more {sku} in {direction.noun}s than it counts"
    }
  }

  none
}

fn is_of_new_parcel(note: Str, order: Order) -> Bool {
  claim result == not knows_note(order, note)

  parcel = read_any_parcel(note) else return false
  match parcel.direction {
    :sent => not order.shipments.has(parcel.label)
    :back => not order.returns.has(parcel.label)
  }
}

// So the command never refuses its own work: an order is up to date as it crosses, and stays so.
pub proof fn crosses_up_to_date(
  order: Order,
  record: Record,
  confirmed: [Confirmation],
  evidence: Evidence,
  paid_back: Counts?,
) {
  require Evidence.of(record, confirmed) returns found and identical(found, evidence)
  require takes_over(order, evidence, paid_back),
    repeats_nothing(order, record, confirmed, paid_back)
  require has_all_named(order, record, confirmed)
  require if paid_back is some(units) {
    could_have_refunded(evidence, units)
  } else {
    has_one_reading(evidence)
  }

  claim is_up_to_date(order, record)

  named_units_are_enough(order, record, confirmed)
  prove every note in record.notes { knows_note(order, note) } by {
    prove is_possible_note(note, record.lines)
    prove every label: Name {
      (if label_in(note, :sent) == label { order.shipments.has(label) })
        and if label_in(note, :back) == label { order.returns.has(label) }
    }
  }

  if paid_back is some(units) {
    confirmed_refund_is_counted(order, evidence, units)
  } else {
    no_noted_parcel_is_empty(record.notes, confirmed, :back, record.lines)
    noted_return_is_counted(order, evidence)

    // So a refund that wasn't for a cancellation paid for at least one unit.
    prove if record.returned {
      any _, line in order.lines { line.returned > 0 }
    }
  }
}

// The record follows an event that a crossed order accepts, unless the old module refuses it.
pub proof fn stays_up_to_date(
  order: Order,
  record: Record,
  event: Event,
  instruction: Instruction?,
  next_order: Order,
  next_record: Record,
) {
  require is_possible(order, event), leads_to(order, event, next_order)
  require accounts_for(order, next_order, instruction)
  require identical(next_record, record) or records(record, event, next_record)
  claim if is_up_to_date(order, record) { is_up_to_date(next_order, next_record) }

  tidy_notes_stay_counted(order, record, event, instruction, next_order, next_record)
  prove every note in record.notes {
    if knows_note(order, note) { knows_note(next_order, note) }
  }

  prove if event is :ship(sent) { next_order.shipments.has(sent.parcel) }
  prove if event is :take_back(back) { next_order.returns.has(back.parcel) }
  prove every note in next_record.notes { record.notes.has(note) or knows_note(next_order, note) }
}
