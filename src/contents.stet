// Reads the items that a note lists, as in "2 x MUG, TEE", and adds them up.
import ./catalog { Catalog, Dialect, Item, is_read_as }
import ./events { Direction, Items, Name, Units, is_name }
import ./new_workflow { Order }
import ./notes {
  comes_to, could_describe, fits_within, is_bare, is_counted, is_understood, lists_just,
  units_among, units_in,
}

// What the notes say about one line's units in one direction.
pub data Noted {
  at_least: Units = 0,
  is_uncounted: Bool = false,  // A note names the SKU with no count, which adds 1 to `at_least`.
}

// By SKU. The keys aren't Names, which would be checked again for every item.
pub type Totals = Map<Text, Noted>

pub fn total_of(totals: Totals, sku: Str) -> Noted { totals.get(sku) else Noted {} }

pub type Contents {
  pub readonly text: Str,
  pub readonly dialect: Dialect,
  pub readonly items: List<Item>,
}
  claim @items.size == @text.parts(',').size
    and every i, item in @items { is_read_as(@text.parts(',')[i], @dialect, item) }

// Its items as they were typed.
pub spec fn Contents.typed(self) -> List<List<u8>> { @text.parts(',') }

pub fn Contents.read(catalog: Catalog, text: Str) -> Contents {
  claim result.text == text and identical(result.dialect, catalog.dialect)

  Contents {
    text,
    dialect: catalog.dialect,
    items: text.split(',').map(item => catalog.read(item)),
  }
}

// Whether every item has a count.
pub fn Contents.is_exact(self) -> Bool {
  claim result == every item in @typed() { is_counted(item, @dialect) }

  @items.all(item => item is :counted(_, _))
}

// Whether every item can be understood.
pub fn Contents.is_clear(self, ordered: Items) -> Bool {
  claim result == every item in @typed() { is_understood(item, ordered, @dialect) }
  claim if result { @has_no_stray_word() }

  @items.all(item => match item {
    :bare(sku) => ordered.has(sku)
    :counted(_, _) => true
    :unclear => false
  })
}

// Finds an item whose count is 0, or is more than was ordered.
pub fn Contents.find_impossible(self, ordered: Items) -> Str? {
  claim (result is none) == every item in @typed() { fits_within(item, ordered, @dialect) }

  prove every i, item in @items {
    is_impossible(item, ordered) == not fits_within(@typed()[i], ordered, @dialect)
  }

  at = try @items.find_where(item => is_impossible(item, ordered))
  @text.split(',').list()[at].trim()
}

fn is_impossible(item: Item, ordered: Items) -> Bool {
  match item {
    :counted(some(count), sku) => not (1 <= count <= (ordered.get(sku) else 0))
    :counted(none, _) => true
    :bare(_) | :unclear => false
  }
}

// Whether every item has a count, or is a bare word that could be a SKU.
spec fn Contents.has_no_stray_word(self) -> Bool {
  every item in @items {
    item is :counted(_, _) or (item is :bare(word) and is_name(word))
  }
}

// Whether every item, with a count or without, has a word that could be a SKU.
pub spec fn Contents.names_skus(self) -> Bool {
  every item in @items { item is :bare(word) | :counted(_, word) and is_name(word) }
}

// Whether the totals have gained just what these items say.
pub spec fn gains(before: Totals, typed: [List<u8>], dialect: Dialect, after: Totals) -> Bool {
  every sku: Name {
    total_of(after, sku).at_least
        == total_of(before, sku).at_least + units_among(typed, sku, dialect)
      and total_of(after, sku).is_uncounted
        == (total_of(before, sku).is_uncounted or any item in typed { is_bare(item, sku, dialect) })
  }
}

// The most that each SKU may add up to. It's not a closure, since claims about one are only proved
// for the closures that are passed.
pub type Limit = largest_int | held_by(read Items) | moved_by(read Order, Direction)

pub fn Limit.on(self, sku: Str) -> Units {
  match self {
    :largest_int => Int.max_value()
    :held_by(items) => items.get(sku) else 0
    :moved_by(order, direction) => order.units_moved(direction, sku)
  }
}

// Adds the items to the totals. It stops at a SKU that would go over its limit, and returns that.
pub fn Contents.add_to(self, edit totals: Totals, limit: Limit) -> Text? {
  proved require @names_skus()
  proved require every sku: Name { total_of(totals, sku).at_least <= limit.on(sku) }
  claim (result is none) == every sku: Name {
    total_of(old totals, sku).at_least + units_among(@typed(), sku, @dialect) <= limit.on(sku)
  }

  claim if result is none { gains(old totals, @typed(), @dialect, totals) }

  for at, item in @items {
    invariant gains(old totals, @typed()[..at], @dialect, totals)
    invariant every name: Name { total_of(totals, name).at_least <= limit.on(name) }

    // The later items only add to the totals, so one that's already too high stays so.
    prove every name: Name {
      units_among(@typed()[..at], name, @dialect) + units_in(@typed()[at], name, @dialect)
        <= units_among(@typed(), name, @dialect)
    }

    (sku, count): (Str, Int?) = match item {
      :bare(sku) => (sku, 1)
      :counted(count, sku) => (sku, count)
      :unclear => never
    }

    edit total = totals.get_or_insert(sku, Noted {})
    units = count else return sku
    if units > limit.on(sku) - total.at_least { return sku }
    total.at_least += units
    if item is :bare(_) { total.is_uncounted = true }
  }

  none
}

// Whether the list has just these units, where a bare SKU may stand for more than one.
fn Contents.comes_to(self, items: Items) -> Bool {
  proved require @has_no_stray_word()
  claim result == comes_to(@typed(), items, @dialect)

  prove every i, item in @items {
    is_among(item, items) or not comes_to(@typed(), items, @dialect)
  } by {
    prove if item is :bare(sku) { units_among(@typed(), sku, @dialect) >= 1 }
    prove if item is :counted(_, _) and not is_among(item, items) {
      not fits_within(@typed()[i], items, @dialect)
    }
  }

  if not @items.all(item => is_among(item, items)) { return false }
  var totals: Totals = Map()
  if @add_to(edit totals, :held_by(items)) is not none { return false }
  items.all((sku, count) => {
    total = total_of(totals, sku)
    total.at_least == count or total.is_uncounted
  })
}

fn is_among(item: Item, items: Items) -> Bool {
  match item {
    :bare(sku) => items.has(sku)
    :counted(count, sku) => count != 0 and items.has(sku)
    :unclear => false
  }
}

pub fn Contents.lists_just(self, items: Items) -> Bool {
  claim result == lists_just(@typed(), items, @dialect)

  @is_exact() and @comes_to(items)
}

// Whether a parcel with these items could be noted this way, whatever the rest of the record says.
pub fn Contents.could_describe(self, ordered: Items, items: Items) -> Bool {
  claim result == could_describe(@typed(), ordered, items, @dialect)

  not @is_clear(ordered) or @comes_to(items)
}
