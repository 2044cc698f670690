// Compares a crossed order's counts with its tidy notes, which every version has read alike. An
// order may have crossed with less than any other note names.
import ./events { Name }
import ./new_workflow { Order }
import ./notes { Direction, ends_in, is_counted, items_in, label_in, strictly, units_in }

// Whether each item has just the form "2 x MUG", spelled as ordered.
spec fn is_tidy(note: Str, order: Order) -> Bool {
  every item in items_in(note) {
    is_counted(item, strictly) and any sku, _ in order.lines { ends_in(item, sku, strictly) }
  }
}

spec fn tidy_units_in(note: Str, direction: Direction, order: Order, sku: Name) -> Int {
  if label_in(note, direction) is none or not is_tidy(note, order) { return 0 }
  items_in(note).sum(item => units_in(item, sku, strictly))
}

pub spec fn tidy_units(notes: [Text], direction: Direction, order: Order, sku: Name) -> Int {
  notes.sum(note => tidy_units_in(note, direction, order, sku))
}

pub spec fn counts_tidy_notes(order: Order, notes: [Text]) -> Bool {
  every sku, line in order.lines {
    tidy_units(notes, :sent, order, sku) <= line.shipped + line.returned
      and tidy_units(notes, :back, order, sku) <= line.returned
  }
}
