// Compares a crossed order's counts with its tidy notes, which every version has read alike. An
// order may have crossed with less than any other note names.
import ./catalog { Catalog }
import ./contents { Contents, Totals, total_of }
import ./events { Confirmation, Direction, Event, Instruction, Items, Name }
import ./history { has_all_named }
import ./new_workflow { Order, accounts_for, is_possible, leads_to }
import ./notes {
  are_possible, ends_in, is_counted, items_in, label_in, units_among, units_in,
  units_in_all_parcels, units_in_parcel,
}
import ./old_workflow { Record, adds_tidy_note }
import ./parcel_note { read_parcel }

// Whether the item has just the form "2 x MUG", spelled as ordered.
spec fn is_tidy(item: [u8], order: Order) -> Bool {
  is_counted(item, :strict) and any sku, _ in order.lines { ends_in(item, sku, :strict) }
}

spec fn tidy_units_in(note: Str, direction: Direction, order: Order, sku: Name) -> Int {
  claim result >= 0

  is_tidy_note = every item in items_in(note) { is_tidy(item, order) }
  if label_in(note, direction) is not none and is_tidy_note {
    units_among(items_in(note), sku, :strict)
  } else {
    0
  }
}

pub spec fn tidy_units(notes: [Text], direction: Direction, order: Order, sku: Name) -> Int {
  notes.sum(note => tidy_units_in(note, direction, order, sku))
}

pub spec fn counts_tidy_notes(order: Order, notes: [Text]) -> Bool {
  every sku, line in order.lines {
    tidy_units(notes, :sent, order, sku) <= line.shipped + line.returned
      and tidy_units(notes, :back, order, sku) <= line.returned
  }
}

// Finds a SKU of which the tidy notes have more going that way than the order counts.
pub fn find_uncounted(order: Order, notes: [Text], direction: Direction) -> Text? {
  claim (result is none) == every sku, _ in order.lines {
    tidy_units(notes, direction, order, sku) <= order.units_moved(direction, sku)
  }

  catalog = Catalog.of(:strict)
  var totals: Totals = Map()
  for at, note in notes {
    invariant every sku: Name {
      total_of(totals, sku).at_least == tidy_units(notes[..at], direction, order, sku)
        and total_of(totals, sku).at_least <= order.units_moved(direction, sku)
    }

    // The later notes only add to the counts, so one that's already too high stays so.
    prove every sku: Name {
      tidy_units(notes[..at], direction, order, sku) + tidy_units_in(note, direction, order, sku)
        <= tidy_units(notes, direction, order, sku)
    }

    parcel = read_parcel(note, direction) else continue
    contents = Contents.read(catalog, parcel.contents)
    if not is_all_tidy(contents, order) { continue }
    uncounted = contents.add_to(edit totals, :moved_by(order, direction))
    if uncounted is not none { return uncounted }
  }

  none
}

fn is_all_tidy(contents: Contents, order: Order) -> Bool {
  proved require contents.dialect is :strict
  claim result == every item in contents.typed() { is_tidy(item, order) }
  claim if result {
    contents.names_skus() and every sku: Name {
      order.lines.has(sku) or units_among(contents.typed(), sku, :strict) == 0
    }
  }

  prove every i, item in contents.items {
    (item is :counted(_, sku) and order.lines.has(sku)) == is_tidy(contents.typed()[i], order)
  }

  contents.items.all(item => item is :counted(_, sku) and order.lines.has(sku))
}

// So the command never refuses its own work: an order counts its tidy notes as it crosses.
pub proof fn named_units_are_enough(order: Order, record: Record, confirmed: [Confirmation]) {
  require are_possible(record.notes, confirmed, record.lines)
  require has_all_named(order, record, confirmed)
  require every sku, _ in order.lines { record.lines.has(sku) }
  claim counts_tidy_notes(order, record.notes)

  prove every note in record.notes {
    every direction: Direction {
      every sku: Name {
        tidy_units_in(note, direction, order, sku)
          <= units_in_parcel(note, confirmed, direction, record.lines, sku)
      }
    }
  } by {
    tidy_note_is_read_alike(note, order, record.lines)
  }

  prove every direction: Direction {
    every sku: Name {
      tidy_units(record.notes, direction, order, sku)
        <= units_in_all_parcels(record.notes, confirmed, direction, record.lines, sku)
    }
  }
}

proof fn tidy_note_is_read_alike(note: Str, order: Order, ordered: Items) {
  require every sku, _ in order.lines { ordered.has(sku) }
  claim if every item in items_in(note) { is_tidy(item, order) } {
    (every item in items_in(note) { is_counted(item, :lenient(ordered)) }) and every sku: Name {
      units_among(items_in(note), sku, :strict)
        == items_in(note).sum(item => units_in(item, sku, :lenient(ordered)))
    }
  }

  prove every item in items_in(note) {
    if is_tidy(item, order) {
      is_counted(item, :lenient(ordered)) and every sku: Name {
        units_in(item, sku, :strict) == units_in(item, sku, :lenient(ordered))
      }
    }
  }
}

// It goes on doing so, whether or not its record follows an event.
pub proof fn tidy_notes_stay_counted(
  order: Order,
  record: Record,
  event: Event,
  instruction: Instruction?,
  next_order: Order,
  next_record: Record,
) {
  require is_possible(order, event), leads_to(order, event, next_order)
  require accounts_for(order, next_order, instruction)
  require identical(next_record, record) or adds_tidy_note(record.notes, event, next_record.notes)
  claim if counts_tidy_notes(order, record.notes) {
    counts_tidy_notes(next_order, next_record.notes)
  }

  prove every sku: Name { order.lines.has(sku) == next_order.lines.has(sku) }

  only_skus_matter(record.notes, order, next_order)
  if next_record.notes.size > record.notes.size {
    added = next_record.notes[record.notes.size]
    prove next_record.notes == record.notes + [added]
    prove every direction: Direction {
      every sku: Name {
        tidy_units(next_record.notes, direction, next_order, sku)
          == tidy_units(record.notes, direction, next_order, sku)
            + tidy_units_in(added, direction, next_order, sku)
      }
    }

    prove every sku: Name {
      tidy_units_in(added, :sent, next_order, sku)
          <= (if event is :ship(sent) { sent.items.get(sku) else 0 } else { 0 })
        and tidy_units_in(added, :back, next_order, sku)
          <= if event is :take_back(back) { back.items.get(sku) else 0 } else { 0 }
    }
  } else {
    prove next_record.notes == record.notes
  }
}

proof fn only_skus_matter(notes: [Text], first: Order, second: Order) {
  require every sku: Name { first.lines.has(sku) == second.lines.has(sku) }
  claim every direction: Direction {
    every sku: Name {
      tidy_units(notes, direction, first, sku) == tidy_units(notes, direction, second, sku)
    }
  }

  prove every note in notes {
    every item in items_in(note) { is_tidy(item, first) == is_tidy(item, second) }
  }
}
