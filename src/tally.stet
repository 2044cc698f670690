// Adds up the parcels that an order's notes record, and what's confirmed of them.
import ./catalog { Catalog, Dialect }
import ./contents { Contents, Noted, Totals, gains, total_of }
import ./contradiction { Contradiction, too_many_going }
import ./events { Confirmation, Direction, Items, Name, parcel_of }
import ./notes {
  are_possible, confirmed_items, could_hold, earlier_notes_are_possible, fits_order, is_counted,
  is_understood, items_in, label_in, notes_bare, notes_inexactly, notes_parcel, units_among,
  units_if_listed, units_in_listed_parcels, units_in_unlisted_parcels, unlisted_parcels,
}
import ./parcel_note { is_comment, read_any_parcel }

// A sum of counts is only compared with an order's, so it's enough to know that it's beyond them
// all.
const beyond_any_order: i128 = 1 << 63
pub type CappedUnits = i128 where 0 <= it <= beyond_any_order

spec fn capped(units: Int) -> Int { min(units, Int.max_value() + 1) }

// The parcels that the notes record in one direction.
pub data Parcels {
  labels: Set<Name> = Set(),
  unlisted: Size = 0,        // How many have no list of contents that can be understood.
  inexact: List<Name> = [],  // Those whose exact contents aren't known, in their notes' order.

  // What the unlisted ones' readable items add up to. They may have held less.
  unlisted_units: Map<Text, CappedUnits> = Map(),
}

pub fn Parcels.units_in_unlisted(self, sku: Name) -> CappedUnits { @unlisted_units.get(sku) else 0 }

pub spec fn adds_up(
  noted: Noted,
  notes: [Text],
  confirmed: [Confirmation],
  direction: Direction,
  ordered: Items,
  sku: Name,
) -> Bool {
  noted.at_least == units_in_listed_parcels(notes, confirmed, direction, ordered, sku)
    and noted.is_uncounted == notes_bare(notes, confirmed, direction, ordered, sku)
}

pub spec fn Parcels.has_unlisted_units_of(
  self,
  notes: [Text],
  confirmed: [Confirmation],
  direction: Direction,
  ordered: Items,
) -> Bool {
  every sku, _ in ordered {
    @units_in_unlisted(sku)
      == capped(units_in_unlisted_parcels(notes, confirmed, direction, ordered, sku))
  }
}

// What the notes of one direction come to. The totals are those of the listed parcels.
pub data Tally { parcels: Parcels = Parcels {}, totals: Totals = Map() }

pub spec fn Tally.covers(
  self,
  notes: [Text],
  confirmed: [Confirmation],
  direction: Direction,
  ordered: Items,
) -> Bool {
  @parcels.unlisted == unlisted_parcels(notes, confirmed, direction, ordered)
    and (@parcels.labels.size > 0) == (any note in notes { label_in(note, direction) is not none })
    and (every label: Name {
      @parcels.labels.has(label) == notes_parcel(notes, direction, label)
        and @parcels.inexact.has(label)
          == notes_inexactly(notes, confirmed, direction, ordered, label)
    })
    and (every sku: Name {
      adds_up(total_of(@totals, sku), notes, confirmed, direction, ordered, sku)
    })
    and @parcels.has_unlisted_units_of(notes, confirmed, direction, ordered)
}

pub data Tallies { sent: Tally, back: Tally }

// Fails with the first Contradiction that it comes to.
pub fn Tallies.of(notes: [Text], confirmed: [Confirmation], ordered: Items) -> Tallies {
  claim succeeds == are_possible(notes, confirmed, ordered)
  claim if succeeds {
    result.sent.covers(notes, confirmed, :sent, ordered)
      and result.back.covers(notes, confirmed, :back, ordered)
  }

  catalog = Catalog.of(:lenient(ordered))
  shipments = answers_by_label(confirmed, :sent)
  returns = answers_by_label(confirmed, :back)
  var sent = Tally {}, back = Tally {}
  for at, note in notes {
    invariant are_possible(notes[..at], confirmed, ordered)
    invariant sent.covers(notes[..at], confirmed, :sent, ordered)
    invariant back.covers(notes[..at], confirmed, :back, ordered)

    proof earlier_notes_are_possible(notes, confirmed, ordered, at + 1)
    proof note_is_possible_if_taken(sent, back, notes[..at + 1], confirmed, ordered)
    prove sent.parcels.unlisted <= at and back.parcels.unlisted <= at
    spec sent_before = sent
    spec back_before = back
    if read_any_parcel(note) is some(parcel) and Name.of(parcel.label) is some(label) {
      edit tally = if parcel.direction is :sent { sent } else { back }
      answers = if parcel.direction is :sent { shipments } else { returns }
      contents = Contents.read(catalog, parcel.contents)
      prove are_possible(notes[..at + 1], confirmed, ordered)
        == tally.can_take(label, contents.typed(), answers.get(label), ordered)
      tally.add(parcel.direction, label, contents, answers.get(label), ordered)
    } else if not is_comment(note) {
      prove not are_possible(notes[..at + 1], confirmed, ordered)
      fail Contradiction.unknown_note(note)
    }

    proof taken_note_is_covered(sent_before, sent, notes[..at + 1], confirmed, :sent, ordered)
    proof taken_note_is_covered(back_before, back, notes[..at + 1], confirmed, :back, ordered)
  }

  Tallies { sent, back }
}

fn answers_by_label(confirmed: [Confirmation], direction: Direction) -> Map<Name, Items> {
  claim every label: Name {
    identical(result.get(label), confirmed_items(confirmed, direction, label))
  }

  var answers = Map<Name, Items>()
  for each in confirmed {
    if parcel_of(each, direction) is some(found) { answers[found.parcel] = found.items }
  }

  answers
}

// A confirmed parcel's items, in `answer`, are counted in place of those that its note lists.
fn Tally.add(
  edit self,
  direction: Direction,
  label: Name,
  contents: Contents,
  answer: read Items?,
  ordered: Items,
) {
  proved require @parcels.unlisted < 1 << 56
  proved require contents.dialect is :lenient(skus) and identical(skus, ordered)
  claim succeeds == (old self).can_take(label, contents.typed(), answer, ordered)
  claim if succeeds {
    takes(old self, label, contents.typed(), answer, ordered, self)
  }

  if not @parcels.labels.add(label) { fail Contradiction.repeated_parcel(label) }

  // A confirmation doesn't excuse an impossible note.
  if contents.find_impossible(ordered) is some(item) {
    fail Contradiction.impossible_item(label, item)
  }

  if answer is some(items) {
    if not (contents.could_describe(ordered, items) and items.all((sku, _) => ordered.has(sku))) {
      fail Contradiction.impossible_answer(label)
    }

    if not add_items(edit @totals, items) { fail too_many_going(direction) }
    return
  }

  if not contents.is_exact() { @parcels.inexact.push(label) }
  if not contents.is_clear(ordered) {
    @parcels.add_unlisted(contents)
  } else if contents.add_to(edit @totals, :largest_int) is not none {
    fail too_many_going(direction)
  }
}

// Returns false if a total would be too large for an Int.
fn add_items(edit totals: Totals, items: Items) -> Bool {
  claim result == every sku, count in items {
    total_of(old totals, sku).at_least + count <= Int.max_value()
  }

  claim if result { gains_items(old totals, items, totals) }

  for sku, count in items {
    invariant every other: Name {
      added = if _rest.has(other) { 0 } else { items.get(other) else 0 }
      total_of(totals, other).at_least == total_of(old totals, other).at_least + added
        and total_of(totals, other).is_uncounted == total_of(old totals, other).is_uncounted
    }

    edit total = totals.get_or_insert(sku, Noted {})
    total.at_least = total.at_least.checked_add(count) else return false
  }

  true
}

fn Parcels.add_unlisted(edit self, contents: Contents) {
  proved require every item in contents.items {
    if item is :counted(count, _) { count is some(units) and units >= 1 }
  }

  proved require @unlisted < 1 << 56  // So one more is still a Size.
  claim gains_unlisted(old self, contents.typed(), contents.dialect, self)
  claim identical(@labels, old @labels), @inexact == old @inexact

  @unlisted += 1
  for at, item in contents.items {
    invariant every sku: Name {
      @units_in_unlisted(sku) == capped(
        (old self).units_in_unlisted(sku)
          + units_among(contents.typed()[..at], sku, contents.dialect)
      )
    }

    // A word that isn't a SKU gets a total too, which is cheaper than looking it up in the order.
    (sku, count): (Str, Int) = match item {
      :bare(sku) => (sku, 1)
      :counted(some(count), sku) => (sku, count)
      else => continue
    }

    edit total = @unlisted_units.get_or_insert(sku, 0)
    total = min(total + count, beyond_any_order)
  }
}

// What Tally.add needs and does, for a parcel whose note has these items.

spec fn Tally.can_take(
  self,
  label: Name,
  typed: [List<u8>],
  answer: Items?,
  ordered: Items,
) -> Bool {
  not @parcels.labels.has(label)
    and (every item in typed { fits_order(item, ordered) })
    and if answer is some(items) {
      could_hold(typed, ordered, items)
        and every sku, count in items { total_of(@totals, sku).at_least + count <= Int.max_value() }
    } else {
      not are_understood(typed, ordered) or every sku: Name {
        total_of(@totals, sku).at_least + units_among(typed, sku, :lenient(ordered))
          <= Int.max_value()
      }
    }
}

spec fn are_understood(typed: [List<u8>], ordered: Items) -> Bool {
  every item in typed { is_understood(item, ordered, :lenient(ordered)) }
}

spec fn takes(
  before: Tally,
  label: Name,
  typed: [List<u8>],
  answer: Items?,
  ordered: Items,
  after: Tally,
) -> Bool {
  is_settled = answer is not none or every item in typed { is_counted(item, :lenient(ordered)) }
  (every other: Name {
    after.parcels.labels.has(other) == (before.parcels.labels.has(other) or other == label)
  })
    and (if is_settled {
      after.parcels.inexact == before.parcels.inexact
    } else {
      after.parcels.inexact == before.parcels.inexact + [label]
    })
    and if answer is none and not are_understood(typed, ordered) {
      identical(after.totals, before.totals)
        and gains_unlisted(before.parcels, typed, :lenient(ordered), after.parcels)
    } else {
      after.parcels.unlisted == before.parcels.unlisted
        and identical(after.parcels.unlisted_units, before.parcels.unlisted_units)
        and if answer is some(items) {
          gains_items(before.totals, items, after.totals)
        } else {
          gains(before.totals, typed, :lenient(ordered), after.totals)
        }
    }
}

spec fn gains_items(before: Totals, items: Items, after: Totals) -> Bool {
  every sku: Name {
    total_of(after, sku).at_least == total_of(before, sku).at_least + (items.get(sku) else 0)
      and total_of(after, sku).is_uncounted == total_of(before, sku).is_uncounted
  }
}

spec fn gains_unlisted(
  before: Parcels,
  typed: [List<u8>],
  dialect: Dialect,
  after: Parcels,
) -> Bool {
  after.unlisted == before.unlisted + 1 and every sku: Name {
    after.units_in_unlisted(sku)
      == capped(before.units_in_unlisted(sku) + units_among(typed, sku, dialect))
  }
}

spec fn Tally.can_take_note(
  self,
  note: Str,
  confirmed: [Confirmation],
  direction: Direction,
  ordered: Items,
) -> Bool {
  any label: Name {
    label_in(note, direction) == label
      and @can_take(label, items_in(note), confirmed_items(confirmed, direction, label), ordered)
  }
}

// These lemmas are about the last of the notes.
proof fn note_is_possible_if_taken(
  sent: Tally,
  back: Tally,
  notes: [Text],
  confirmed: [Confirmation],
  ordered: Items,
) {
  require notes.size > 0, are_possible(notes[..notes.size - 1], confirmed, ordered)
  require sent.covers(notes[..notes.size - 1], confirmed, :sent, ordered)
  require back.covers(notes[..notes.size - 1], confirmed, :back, ordered)
  claim are_possible(notes, confirmed, ordered)
    == (notes[notes.size - 1].cut(':').0 == "comment"
      or sent.can_take_note(notes[notes.size - 1], confirmed, :sent, ordered)
      or back.can_take_note(notes[notes.size - 1], confirmed, :back, ordered))

  earlier = notes[..notes.size - 1]
  note = notes[notes.size - 1]
  last_note_fits(sent, notes, confirmed, :sent, ordered)
  last_note_fits(back, notes, confirmed, :back, ordered)
  prove label_in(note, :sent) is none or label_in(note, :back) is none
  prove every direction: Direction {
    every sku: Name {
      units_in_listed_parcels(notes, confirmed, direction, ordered, sku)
        == units_in_listed_parcels(earlier, confirmed, direction, ordered, sku)
          + units_if_listed(note, confirmed, direction, ordered, sku)
    }
  }
}

proof fn taken_note_is_covered(
  before: Tally,
  after: Tally,
  notes: [Text],
  confirmed: [Confirmation],
  direction: Direction,
  ordered: Items,
) {
  require notes.size > 0, before.covers(notes[..notes.size - 1], confirmed, direction, ordered)
  require if label_in(notes[notes.size - 1], direction) is none {
    identical(after, before)
  } else {
    any label: Name {
      typed = items_in(notes[notes.size - 1])
      answer = confirmed_items(confirmed, direction, label)
      label_in(notes[notes.size - 1], direction) == label
        and before.can_take(label, typed, answer, ordered)
        and takes(before, label, typed, answer, ordered, after)
    }
  }

  claim after.covers(notes, confirmed, direction, ordered)

  earlier = notes[..notes.size - 1]
  note = notes[notes.size - 1]
  prove every sku: Name {
    units_in_listed_parcels(notes, confirmed, direction, ordered, sku)
      == units_in_listed_parcels(earlier, confirmed, direction, ordered, sku)
        + units_if_listed(note, confirmed, direction, ordered, sku)
  }

  prove every sku: Name {
    total_of(after.totals, sku).at_least
      == total_of(before.totals, sku).at_least
        + units_if_listed(note, confirmed, direction, ordered, sku)
  }
}

proof fn last_note_fits(
  tally: Tally,
  notes: [Text],
  confirmed: [Confirmation],
  direction: Direction,
  ordered: Items,
) {
  require notes.size > 0, tally.covers(notes[..notes.size - 1], confirmed, direction, ordered)
  claim every label: Name {
    note = notes[notes.size - 1]
    answer = confirmed_items(confirmed, direction, label)
    if label_in(note, direction) == label {
      tally.can_take(label, items_in(note), answer, ordered)
        == (not notes_parcel(notes[..notes.size - 1], direction, label)
          and (every item in items_in(note) { fits_order(item, ordered) })
          and (if answer is some(items) { could_hold(items_in(note), ordered, items) })
          and every sku: Name {
            total_of(tally.totals, sku).at_least
                + units_if_listed(note, confirmed, direction, ordered, sku)
              <= Int.max_value()
          })
    }
  }
}
