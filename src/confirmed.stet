// Checks the confirmations that a book lists for an order that hasn't crossed.
import ./catalog { Catalog }
import ./contents { Contents }
import ./events { Confirmation, Direction, Items, Name, parcel_of }
import ./notes {
  are_possible, confirmed_items, could_describe, items_in, label_in, note_is_read_alike,
  notes_inexactly,
}
import ./old_workflow { Record }
import ./parcel_note { ParcelNote, read_parcel }

// Each is of a parcel that's listed once, and has a note that its items fit. A refund makes its
// order cross, so there's none. `was_saved` says whether the command has ever saved the order.
pub spec fn bears_out(record: Record, confirmed: [Confirmation], was_saved: Bool) -> Bool {
  opaque
  (every each in confirmed { each is not :refund(_) })
    and bears_out_parcels(record, confirmed, :sent, was_saved)
    and bears_out_parcels(record, confirmed, :back, was_saved)
}

spec fn bears_out_parcels(
  record: Record,
  confirmed: [Confirmation],
  direction: Direction,
  was_saved: Bool,
) -> Bool {
  lists_each_once(confirmed, direction) and every label: Name {
    if confirmed_items(confirmed, direction, label) is some(items) {
      has_note_for(record.notes, direction, record.lines, label, items, was_saved)
    }
  }
}

spec fn lists_each_once(confirmed: [Confirmation], direction: Direction) -> Bool {
  every i, each in confirmed {
    if parcel_of(each, direction) is some(found) {
      confirmed_items(confirmed[..i], direction, found.parcel) is none
    }
  }
}

// An earlier version took any answer about a note such as "2x MUG", and its books have to open. If
// such an answer contradicts the note, the order is held once it's examined.
spec fn has_note_for(
  notes: [Text],
  direction: Direction,
  ordered: Items,
  label: Name,
  items: Items,
  was_saved: Bool,
) -> Bool {
  any note in notes {
    label_in(note, direction) == label
      and (could_describe(items_in(note), ordered, items, :lenient(ordered))
        or (was_saved and could_describe(items_in(note), ordered, items, :strict)))
  }
}

pub fn find_unfounded(record: Record, confirmed: [Confirmation], was_saved: Bool) -> Text? {
  claim (result is none) == bears_out(record, confirmed, was_saved)

  if confirmed.is_empty() { return none }
  if confirmed.any(each => each is :refund(_)) {
    return "a refund is confirmed, but it hasn't crossed"
  }

  find_unfounded_parcel(record, confirmed, :sent, was_saved)
    else find_unfounded_parcel(record, confirmed, :back, was_saved)
}

fn find_unfounded_parcel(
  record: Record,
  confirmed: [Confirmation],
  direction: Direction,
  was_saved: Bool,
) -> Text? {
  claim (result is none) == bears_out_parcels(record, confirmed, direction, was_saved)

  var unmatched = Map<Name, Items>()
  for at, each in confirmed {
    invariant lists_each_once(confirmed[..at], direction)
    invariant every label: Name {
      identical(unmatched.get(label), confirmed_items(confirmed[..at], direction, label))
    }

    found = parcel_of(each, direction) else continue
    if unmatched.has(found.parcel) { return "{direction.noun} {found.parcel} is confirmed twice" }
    unmatched[found.parcel] = found.items
  }

  catalog = Catalog.of(:lenient(record.lines))
  for at, note in record.notes {
    invariant every name: Name {
      items = confirmed_items(confirmed, direction, name)
      if items is some(found)
          and has_note_for(record.notes[..at], direction, record.lines, name, found, was_saved) {
        not unmatched.has(name)
      } else {
        identical(unmatched.get(name), items)
      }
    }

    ParcelNote { label, contents, .. } = read_parcel(note, direction) else continue
    items = unmatched.get(label) else continue
    if Contents.read(catalog, contents).could_describe(record.lines, items)
        or (was_saved
          and Contents.read(Catalog.of(:strict), contents).could_describe(record.lines, items)) {
      _ = unmatched.swap_remove(label)
    }
  }

  labels = unmatched.keys()
  "its record has no note that fits what's confirmed of {direction.noun} {try labels.first()}"
}

// So the command never refuses its own work, as a record grows or an answer is accepted.
pub proof fn stays_borne_out(before: Record, after: Record, confirmed: [Confirmation]) {
  require after.lines == before.lines, after.notes.starts_with(before.notes)
  claim every was_saved: Bool {
    if bears_out(before, confirmed, was_saved) { bears_out(after, confirmed, true) }
  }

  prove every i, note in before.notes {
    after.notes[i] == note and every items: Items {
      could_describe(items_in(note), before.lines, items, :lenient(before.lines))
          == could_describe(items_in(note), after.lines, items, :lenient(after.lines))
        and could_describe(items_in(note), before.lines, items, :strict)
          == could_describe(items_in(note), after.lines, items, :strict)
    }
  } by {
    note_is_read_alike(note, before.lines, after.lines)
  }
}

pub proof fn answer_is_borne_out(
  record: Record,
  confirmed: [Confirmation],
  answer: Confirmation,
  direction: Direction,
) {
  require parcel_of(answer, direction) is some(found)
    and notes_inexactly(record.notes, confirmed, direction, record.lines, found.parcel)
  require are_possible(record.notes, confirmed + [answer], record.lines)
  claim every was_saved: Bool {
    if bears_out(record, confirmed, was_saved) { bears_out(record, confirmed + [answer], true) }
  }

  prove every way: Direction {
    if lists_each_once(confirmed, way) { lists_each_once(confirmed + [answer], way) }
  }
}
