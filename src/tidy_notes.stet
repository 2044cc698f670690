// Compares a crossed order's counts with its tidy notes, which every version has read alike. An
// order may have crossed with less than any other note names.
import ./catalog { Catalog }
import ./events { Name, Units }
import ./new_workflow { Order }
import ./notes { Direction, ends_in, is_counted, items_in, label_in, strictly, units_in }
import ./old_workflow { read_label }

// Whether each item has just the form "2 x MUG", spelled as ordered.
spec fn is_tidy(note: Str, order: Order) -> Bool {
  every item in items_in(note) {
    is_counted(item, strictly) and any sku, _ in order.lines { ends_in(item, sku, strictly) }
  }
}

spec fn tidy_units_in(note: Str, direction: Direction, order: Order, sku: Name) -> Int {
  if label_in(note, direction) is none or not is_tidy(note, order) { return 0 }
  items_in(note).sum(item => units_in(item, sku, strictly))
}

pub spec fn tidy_units(notes: [Text], direction: Direction, order: Order, sku: Name) -> Int {
  notes.sum(note => tidy_units_in(note, direction, order, sku))
}

pub spec fn counts_tidy_notes(order: Order, notes: [Text]) -> Bool {
  every sku, line in order.lines {
    tidy_units(notes, :sent, order, sku) <= line.shipped + line.returned
      and tidy_units(notes, :back, order, sku) <= line.returned
  }
}

// Finds a SKU of which the tidy notes have more going that way than the order counts.
pub fn find_uncounted(order: Order, notes: [Text], direction: Direction) -> Text? {
  catalog = Catalog.of(strictly)
  var noted = Map<Text, Units>()
  for note in notes {
    if read_label(note, direction) is none { continue }
    items = (note.cut(':').1 else "").split(',').map(item => catalog.read(item))
    if not items.all(item => item is :counted(_, sku) and order.lines.has(sku)) { continue }
    for item in items {
      :counted(count, sku) = item else continue
      line = order.lines[sku]
      moved = if direction is :sent { line.shipped + line.returned } else { line.returned }
      edit so_far = noted.get_or_insert(sku, 0)
      units = count else return sku
      if units > moved - so_far { return sku }
      so_far += units
    }
  }

  none
}
