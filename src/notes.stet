// What the old module's notes say, and what confirmations add to them, as definitions for claims.
// Nothing here runs: parcel_note.stet, catalog.stet, contents.stet and tally.stet do the reading.
//
// A note is *clear* if every one of its items can be understood. A parcel is *listed* if it's
// confirmed or its note is clear, and otherwise it's *unlisted*. A SKU's units add up in four ways:
//
//   units_in_clear_notes       leaves out the confirmations.
//   units_in_listed_parcels    is what the readings rely on.
//   units_in_unlisted_parcels  counts the items beside unclear ones, which can only hold an order.
//   units_in_all_parcels       is the last two together.
import ./catalog { Dialect }
import ./events { Confirmation, Counts, Direction, Items, Name, Parcel, parcel_of }

// Returns the label in a note such as "shipped P1: 2 x MUG", if its parcel went that way.
pub spec fn label_in(note: Str, direction: Direction) -> [u8]? {
  heading = note.cut(':').0
  verb: [u8] = match direction {
    :sent => "shipped "
    :back => "returned "
  }

  if heading.starts_with(verb) { heading[verb.size..] } else { none }
}

pub spec fn notes_parcel(notes: [Text], direction: Direction, label: Name) -> Bool {
  any note in notes { label_in(note, direction) is some(noted) and noted == label }
}

// The items that a note lists after its colon. A note with no colon has one empty item.
pub spec fn items_in(note: Str) -> List<List<u8>> { (note.cut(':').1 else "").parts(',') }

// Whether no other SKU is spelled like the word, leaving aside the case of A to Z.
spec fn is_only_match(word: [u8], sku: Name, skus: Counts) -> Bool {
  every other, _ in skus {
    (other.bytes.lower_ascii() == word.lower_ascii()) == (other == sku)
  }
}

// A word stands for its only match, or else for itself. So one that's exactly a SKU means that one.
pub spec fn spelling(word: [u8], skus: Counts) -> [u8] {
  opaque

  claim every sku, _ in skus {
    if word == sku or is_only_match(word, sku, skus) { result == sku }
  }

  claim result == word or any sku, _ in skus { result == sku and is_only_match(word, sku, skus) }

  if skus.keys().first_where(sku => is_only_match(word, sku, skus)) is some(only) {
    only
  } else {
    word
  }
}

pub spec fn meaning(word: [u8], dialect: Dialect) -> [u8] {
  if dialect is :lenient(skus) { spelling(word, skus) } else { word }
}

// An item such as "MUG" or "mug", which stands for at least one unit.
pub spec fn is_bare(item: [u8], sku: Name, dialect: Dialect) -> Bool {
  item.word_list() is [word] and meaning(word, dialect) == sku
}

// The digits that begin an item such as "2 x MUG", "2X MUG" or "2 MUG".
spec fn count_in(item: [u8]) -> [u8]? {
  digits: [u8] = match item.word_list() {
    [number, times, _] if times == "x" or times == "X" => number
    [number, _] if number.ends_with("x") or number.ends_with("X") => number[..number.size - 1]
    [number, _] => number
    else => return none
  }

  if digits.size > 0 and every byte in digits { '0' <= byte <= '9' } { digits } else { none }
}

pub spec fn ends_in(item: [u8], sku: Name, dialect: Dialect) -> Bool {
  item.word_list().last() is some(word) and meaning(word, dialect) == sku
}

// An item with a count. Only the form "2 x HAT" is one even if its word means none of the SKUs.
pub spec fn is_counted(item: [u8], dialect: Dialect) -> Bool {
  opaque
  count_in(item) is not none
    and ((item.word_list() is [_, times, _] and times == "x")
      or (dialect is :lenient(skus) and any sku, _ in skus { ends_in(item, sku, dialect) }))
}

pub spec fn is_understood(item: [u8], ordered: Items, dialect: Dialect) -> Bool {
  is_counted(item, dialect) or any sku, _ in ordered { is_bare(item, sku, dialect) }
}

// The fewest units of a SKU that an item stands for.
pub spec fn units_in(item: [u8], sku: Name, dialect: Dialect) -> Int {
  claim result >= 0

  if is_bare(item, sku, dialect) { return 1 }
  if is_counted(item, dialect) and ends_in(item, sku, dialect) and count_in(item) is some(digits) {
    max(parsed_int(digits) else 0, 0)
  } else {
    0
  }
}

pub spec fn units_among(listed: [List<u8>], sku: Name, dialect: Dialect) -> Int {
  listed.sum(item => units_in(item, sku, dialect))
}

// Whether the note is of a parcel that went that way, and all its items can be understood.
pub spec fn is_clear_note(note: Str, direction: Direction, ordered: Items) -> Bool {
  label_in(note, direction) is not none
    and every item in items_in(note) { is_understood(item, ordered, :lenient(ordered)) }
}

// Whether the note gives its parcel's exact contents.
pub spec fn is_exact(note: Str, ordered: Items) -> Bool {
  every item in items_in(note) { is_counted(item, :lenient(ordered)) }
}

// The fewest units of a SKU that the clear notes stand for.
pub spec fn units_in_clear_notes(
  notes: [Text],
  direction: Direction,
  ordered: Items,
  sku: Name,
) -> Int {
  notes.sum(note => units_if_clear(note, direction, ordered, sku))
}

spec fn units_if_clear(note: Str, direction: Direction, ordered: Items, sku: Name) -> Int {
  if is_clear_note(note, direction, ordered) {
    items_in(note).sum(item => units_in(item, sku, :lenient(ordered)))
  } else {
    0
  }
}

// What the parcel with this label is confirmed to have held.
pub spec fn confirmed_items(
  confirmed: [Confirmation],
  direction: Direction,
  label: [u8],
) -> Items? {
  last = try confirmed.last()
  if parcel_of(last, direction) is some(found) and found.parcel == label { return found.items }
  confirmed_items(confirmed[..confirmed.size - 1], direction, label)
}

pub spec fn answer_to(note: Str, confirmed: [Confirmation], direction: Direction) -> Items? {
  confirmed_items(confirmed, direction, try label_in(note, direction))
}

// The fewest units of a SKU that the listed parcels held, if the notes and confirmations are true.
pub spec fn units_in_listed_parcels(
  notes: [Text],
  confirmed: [Confirmation],
  direction: Direction,
  ordered: Items,
  sku: Name,
) -> Int {
  notes.sum(note => units_if_listed(note, confirmed, direction, ordered, sku))
}

pub spec fn units_if_listed(
  note: Str,
  confirmed: [Confirmation],
  direction: Direction,
  ordered: Items,
  sku: Name,
) -> Int {
  listed = units_if_clear(note, direction, ordered, sku)
  if answer_to(note, confirmed, direction) is some(items) {
    max(listed, items.get(sku) else 0)
  } else {
    listed
  }
}

// The units of a SKU that the notes' readable items name, even beside unclear ones. A confirmed
// parcel's items replace its note's.
pub spec fn units_in_all_parcels(
  notes: [Text],
  confirmed: [Confirmation],
  direction: Direction,
  ordered: Items,
  sku: Name,
) -> Int {
  notes.sum(note => units_in_parcel(note, confirmed, direction, ordered, sku))
}

pub spec fn units_in_parcel(
  note: Str,
  confirmed: [Confirmation],
  direction: Direction,
  ordered: Items,
  sku: Name,
) -> Int {
  if label_in(note, direction) is none { return 0 }
  if answer_to(note, confirmed, direction) is some(items) { return items.get(sku) else 0 }
  items_in(note).sum(item => units_in(item, sku, :lenient(ordered)))
}

// A note only leaves a doubt until its parcel is confirmed.
pub spec fn is_unconfirmed(note: Str, confirmed: [Confirmation], direction: Direction) -> Bool {
  label_in(note, direction) is not none and answer_to(note, confirmed, direction) is none
}

pub spec fn notes_bare(
  notes: [Text],
  confirmed: [Confirmation],
  direction: Direction,
  ordered: Items,
  sku: Name,
) -> Bool {
  any note in notes {
    is_unconfirmed(note, confirmed, direction)
      and is_clear_note(note, direction, ordered)
      and any item in items_in(note) { is_bare(item, sku, :lenient(ordered)) }
  }
}

pub spec fn unlisted_parcels(
  notes: [Text],
  confirmed: [Confirmation],
  direction: Direction,
  ordered: Items,
) -> Int {
  notes.count(
    note => is_unconfirmed(note, confirmed, direction)
      and not is_clear_note(note, direction, ordered)
  )
}

// What the readable items of those unlisted parcels add up to.
pub spec fn units_in_unlisted_parcels(
  notes: [Text],
  confirmed: [Confirmation],
  direction: Direction,
  ordered: Items,
  sku: Name,
) -> Int {
  notes.sum(note => units_if_unlisted(note, confirmed, direction, ordered, sku))
}

spec fn units_if_unlisted(
  note: Str,
  confirmed: [Confirmation],
  direction: Direction,
  ordered: Items,
  sku: Name,
) -> Int {
  if is_unconfirmed(note, confirmed, direction) and not is_clear_note(note, direction, ordered) {
    items_in(note).sum(item => units_in(item, sku, :lenient(ordered)))
  } else {
    0
  }
}

pub spec fn notes_inexactly(
  notes: [Text],
  confirmed: [Confirmation],
  direction: Direction,
  ordered: Items,
  label: Name,
) -> Bool {
  confirmed_items(confirmed, direction, label) is none and any note in notes {
    label_in(note, direction) == label and not is_exact(note, ordered)
  }
}

// Whether a parcel with these items could be noted this way. Anything fits a note that can't be
// understood.
pub spec fn could_describe(
  listed: [List<u8>],
  ordered: Items,
  items: Items,
  dialect: Dialect,
) -> Bool {
  if any item in listed { not is_understood(item, ordered, dialect) } { return true }
  comes_to(listed, items, dialect)
}

// Whether the listed items have just these units, where a bare SKU may stand for more than one.
pub spec fn comes_to(listed: [List<u8>], items: Items, dialect: Dialect) -> Bool {
  (every item in listed { fits_within(item, items, dialect) }) and every sku: Name {
    least = listed.sum(item => units_in(item, sku, dialect))
    units = items.get(sku) else 0
    units == least or (units > least and any item in listed { is_bare(item, sku, dialect) })
  }
}

// Whether a parcel that's noted this way could have held these items, as part of this order.
pub spec fn could_hold(listed: [List<u8>], ordered: Items, items: Items) -> Bool {
  could_describe(listed, ordered, items, :lenient(ordered))
    and every sku, _ in items { ordered.has(sku) }
}

// A counted item has to be of one of these SKUs, and of no more than its count.
pub spec fn fits_within(item: [u8], counts: Items, dialect: Dialect) -> Bool {
  not is_counted(item, dialect)
    or any sku, count in counts { 1 <= units_in(item, sku, dialect) <= count }
}

pub spec fn fits_order(item: [u8], ordered: Items) -> Bool {
  fits_within(item, ordered, :lenient(ordered))
}

// Whether each listed item has a count, and together they come to just these units.
pub spec fn lists_just(listed: [List<u8>], items: Items, dialect: Dialect) -> Bool {
  (every item in listed {
    is_counted(item, dialect) and fits_within(item, items, dialect)
  })
    and every sku: Name {
      listed.sum(item => units_in(item, sku, dialect)) == (items.get(sku) else 0)
    }
}

// Whether the note has the parcel's label, and lists just what it held.
pub spec fn is_note_of(note: Str, direction: Direction, moved: Parcel, dialect: Dialect) -> Bool {
  label_in(note, direction) == moved.parcel and lists_just(items_in(note), moved.items, dialect)
}

// Whether the note is a comment, or is of a parcel that has a label and could have held its items.
pub spec fn is_possible_note(note: Str, ordered: Items) -> Bool {
  note.cut(':').0 == "comment"
    or ((any label: Name {
      label_in(note, :sent) == label or label_in(note, :back) == label
    }) and every item in items_in(note) { fits_order(item, ordered) })
}

// Whether each note is possible and fits its confirmation, no parcel is noted twice, and the counts
// can be added up.
pub spec fn are_possible(notes: [Text], confirmed: [Confirmation], ordered: Items) -> Bool {
  (every note in notes { is_possible_note(note, ordered) }) and every direction: Direction {
    (every i, note in notes {
      label_in(note, direction) is none
        or every j in 0..i { label_in(notes[j], direction) != label_in(note, direction) }
    })
      and (every note in notes {
        if answer_to(note, confirmed, direction) is some(items) {
          could_hold(items_in(note), ordered, items)
        }
      })
      and every sku: Name {
        units_in_listed_parcels(notes, confirmed, direction, ordered, sku) <= Int.max_value()
      }
  }
}

pub proof fn earlier_notes_are_possible(
  notes: [Text],
  confirmed: [Confirmation],
  ordered: Items,
  size: Int,
) {
  require 0 <= size <= notes.size
  claim if are_possible(notes, confirmed, ordered) {
    are_possible(notes[..size], confirmed, ordered)
  }
}

// Nothing is counted as a SKU on a guess: the item's word is exactly that SKU, or else it's none of
// them and differs from no other just in case.
pub proof fn no_sku_is_guessed(item: [u8], sku: Name, ordered: Items) {
  require ordered.has(sku), units_in(item, sku, :lenient(ordered)) > 0
  claim item.word_list().last() is some(word)
    and word.equals_no_case_ascii(sku)
    and (word == sku
      or every other, _ in ordered { other == sku or not word.equals_no_case_ascii(other) })
}

// Reading a tidy note against the order takes no unit from a SKU that stands for itself.
pub proof fn tidy_counts_are_kept(listed: [List<u8>], items: Items, ordered: Items) {
  require lists_just(listed, items, :strict)
  claim every item in listed { is_counted(item, :lenient(ordered)) }
  claim every sku: Name {
    if spelling(sku, ordered) == sku {
      listed.sum(item => units_in(item, sku, :lenient(ordered))) >= (items.get(sku) else 0)
    }
  }

  claim if every sku, _ in items { spelling(sku, ordered) == sku } {
    every sku: Name {
      listed.sum(item => units_in(item, sku, :lenient(ordered))) == (items.get(sku) else 0)
    }
  }

  prove every sku: Name {
    every item in listed {
      if spelling(sku, ordered) == sku {
        units_in(item, sku, :lenient(ordered)) >= units_in(item, sku, :strict)
      }
    }
  }
}

proof fn word_is_spelled_alike(word: [u8], first: Items, second: Items) {
  require first == second
  claim spelling(word, first) == spelling(word, second)

  prove every sku, _ in first {
    is_only_match(word, sku, first) == is_only_match(word, sku, second)
  }
}

proof fn item_is_read_alike(item: [u8], first: Items, second: Items) {
  require first == second
  claim is_read_alike(item, first, second)

  if item.word_list().last() is some(word) { word_is_spelled_alike(word, first, second) }
}

spec fn is_read_alike(item: [u8], first: Items, second: Items) -> Bool {
  is_counted(item, :lenient(first)) == is_counted(item, :lenient(second))
    and is_understood(item, first, :lenient(first)) == is_understood(item, second, :lenient(second))
    and every sku: Name {
      is_bare(item, sku, :lenient(first)) == is_bare(item, sku, :lenient(second))
        and units_in(item, sku, :lenient(first)) == units_in(item, sku, :lenient(second))
    }
}

// The old module may return an order's lines in another order.
pub proof fn note_is_read_alike(note: Str, first: Items, second: Items) {
  require first == second
  claim every direction: Direction {
    every sku: Name {
      units_if_clear(note, direction, first, sku) == units_if_clear(note, direction, second, sku)
    }
  }

  claim every items: Items {
    lists_just(items_in(note), items, :lenient(first))
        == lists_just(items_in(note), items, :lenient(second))
      and could_describe(items_in(note), first, items, :lenient(first))
        == could_describe(items_in(note), second, items, :lenient(second))
      and could_describe(items_in(note), first, items, :strict)
        == could_describe(items_in(note), second, items, :strict)
  }

  prove every item in items_in(note) { is_read_alike(item, first, second) } by {
    item_is_read_alike(item, first, second)
  }

  prove every sku: Name {
    items_in(note).sum(item => units_in(item, sku, :lenient(first)))
      == items_in(note).sum(item => units_in(item, sku, :lenient(second)))
  }

  prove every items: Items {
    every item in items_in(note) {
      fits_within(item, items, :lenient(first)) == fits_within(item, items, :lenient(second))
    }
  }
}

pub proof fn order_of_lines_is_ignored(
  notes: [Text],
  confirmed: [Confirmation],
  first: Items,
  second: Items,
) {
  require first == second
  claim every direction: Direction {
    every sku: Name {
      units_in_listed_parcels(notes, confirmed, direction, first, sku)
        == units_in_listed_parcels(notes, confirmed, direction, second, sku)
    }
  }

  prove every note in notes {
    every direction: Direction {
      every sku: Name {
        units_if_clear(note, direction, first, sku) == units_if_clear(note, direction, second, sku)
      }
    }
  } by {
    note_is_read_alike(note, first, second)
  }
}

pub proof fn only_ordered_units_are_noted(
  notes: [Text],
  confirmed: [Confirmation],
  ordered: Items,
) {
  require are_possible(notes, confirmed, ordered)
  claim every sku: Name {
    ordered.has(sku) or units_in_listed_parcels(notes, confirmed, :sent, ordered, sku) == 0
  }

  prove every sku: Name {
    every note in notes {
      if not ordered.has(sku) and is_clear_note(note, :sent, ordered) {
        every item in items_in(note) { units_in(item, sku, :lenient(ordered)) == 0 }
      }
    }
  }
}

pub proof fn listed_and_unlisted_add_up(notes: [Text], confirmed: [Confirmation], ordered: Items) {
  require are_possible(notes, confirmed, ordered)
  claim every direction: Direction {
    every sku: Name {
      units_in_all_parcels(notes, confirmed, direction, ordered, sku)
        == units_in_listed_parcels(notes, confirmed, direction, ordered, sku)
          + units_in_unlisted_parcels(notes, confirmed, direction, ordered, sku)
    }
  }

  prove every direction: Direction {
    every sku: Name {
      every note in notes {
        units_in_parcel(note, confirmed, direction, ordered, sku)
          == units_if_listed(note, confirmed, direction, ordered, sku)
            + units_if_unlisted(note, confirmed, direction, ordered, sku)
      }
    }
  }
}

pub proof fn no_noted_parcel_is_empty(
  notes: [Text],
  confirmed: [Confirmation],
  direction: Direction,
  ordered: Items,
) {
  require are_possible(notes, confirmed, ordered)
  claim if any note in notes { label_in(note, direction) is not none } {
    unlisted_parcels(notes, confirmed, direction, ordered) > 0 or any sku, _ in ordered {
      units_in_listed_parcels(notes, confirmed, direction, ordered, sku) > 0
    }
  }

  prove every note in notes {
    if is_clear_note(note, direction, ordered) {
      any sku, _ in ordered { units_in(items_in(note)[0], sku, :lenient(ordered)) > 0 }
    }
  }

  prove every note in notes {
    if answer_to(note, confirmed, direction) is some(items) {
      ordered.has(items.keys()[0])
        and units_if_listed(note, confirmed, direction, ordered, items.keys()[0]) > 0
    }
  }

  prove every note in notes {
    every sku: Name {
      units_if_listed(note, confirmed, direction, ordered, sku)
        <= units_in_listed_parcels(notes, confirmed, direction, ordered, sku)
    }
  }
}

pub proof fn later_notes_add_their_units(
  before: [Text],
  after: [Text],
  confirmed: [Confirmation],
  ordered: Items,
) {
  require after.starts_with(before)
  claim every sku: Name {
    units_in_listed_parcels(after, confirmed, :sent, ordered, sku)
        - units_in_listed_parcels(before, confirmed, :sent, ordered, sku)
      >= units_in_clear_notes(after, :sent, ordered, sku)
        - units_in_clear_notes(before, :sent, ordered, sku)
  }
}

pub proof fn confirming_loses_no_unit(
  notes: [Text],
  confirmed: [Confirmation],
  answer: Confirmation,
  ordered: Items,
) {
  require if answer is :shipment(sent) { confirmed_items(confirmed, :sent, sent.parcel) is none }
  claim every sku: Name {
    before = units_in_listed_parcels(notes, confirmed, :sent, ordered, sku)
    after = units_in_listed_parcels(notes, confirmed + [answer], :sent, ordered, sku)
    if answer is :shipment(_) { before <= after } else { before == after }
  }

  prove every sku: Name {
    every note in notes {
      before = units_if_listed(note, confirmed, :sent, ordered, sku)
      after = units_if_listed(note, confirmed + [answer], :sent, ordered, sku)
      if answer is :shipment(_) { before <= after } else { before == after }
    }
  }
}

pub proof fn refund_names_no_unit(
  notes: [Text],
  confirmed: [Confirmation],
  answer: Confirmation,
  ordered: Items,
) {
  require answer is :refund(_)
  claim every direction: Direction {
    every sku: Name {
      units_in_all_parcels(notes, confirmed + [answer], direction, ordered, sku)
        == units_in_all_parcels(notes, confirmed, direction, ordered, sku)
    }
  }
}
