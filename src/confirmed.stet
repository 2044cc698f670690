// Checks the confirmations that a book lists for an order that hasn't crossed.
import ./events { Confirmation, Items, Name, Parcel }
import ./evidence { fits_contents }
import ./notes { Direction, confirmed_items, could_describe, items_in, label_in, parcel_of }
import ./old_workflow { Record, read_label }

// Each is of a parcel that's listed once, and has a note that its items fit. A refund makes its
// order cross, so there's none.
pub spec fn bears_out(record: Record, confirmed: [Confirmation]) -> Bool {
  (every each in confirmed { each is not :refund(_) })
    and bears_out_parcels(record, confirmed, :sent)
    and bears_out_parcels(record, confirmed, :back)
}

spec fn bears_out_parcels(record: Record, confirmed: [Confirmation], direction: Direction) -> Bool {
  every i, each in confirmed {
    if parcel_of(each, direction) is some(found) {
      confirmed_items(confirmed[..i], direction, found.parcel) is none
        and has_note_for(record.notes, direction, record.lines, found.parcel, found.items)
    }
  }
}

pub spec fn has_note_for(
  notes: [Text],
  direction: Direction,
  ordered: Items,
  label: Name,
  items: Items,
) -> Bool {
  any note in notes {
    label_in(note, direction) == label and could_describe(items_in(note), ordered, items)
  }
}

pub fn find_unfounded(record: Record, confirmed: [Confirmation]) -> Text? {
  claim (result is none) == bears_out(record, confirmed)

  if confirmed.is_empty() { return none }
  if confirmed.any(each => each is :refund(_)) {
    return "a refund is confirmed, but it hasn't crossed"
  }

  find_unfounded_parcel(record, confirmed, :sent)
    else find_unfounded_parcel(record, confirmed, :back)
}

fn find_unfounded_parcel(record: Record, confirmed: [Confirmation], direction: Direction) -> Text? {
  claim (result is none) == bears_out_parcels(record, confirmed, direction)

  var unmatched = Map<Name, Items>()
  for each in confirmed {
    found = parcel_of(each, direction) else continue
    if unmatched.has(found.parcel) { return "{direction.noun} {found.parcel} is confirmed twice" }
    unmatched[found.parcel] = found.items
  }

  for note in record.notes {
    label = read_label(note, direction) else continue
    if unmatched.get(label) is some(items)
        and fits_contents(record.lines, label, note.cut(':').1 else "", items) {
      _ = unmatched.swap_remove(label)
    }
  }

  labels = unmatched.keys()
  "its record has no note that fits what's confirmed of {direction.noun} {try labels.first()}"
}
