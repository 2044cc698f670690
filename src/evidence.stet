// Gathers what an old record's flags and notes say, and what's confirmed of its parcels, without
// yet working out any quantity.
import ./catalog { Catalog, Dialect }
import ./contents { Noted }
import ./events { Confirmation, Count, Counts, Direction, Items, Name, is_name, parcel_of }
import ./notes {
  are_possible, confirmed_items, could_describe, could_hold, earlier_notes_are_possible, fits_order,
  fits_within, is_bare, is_counted, is_understood, items_in, label_in, notes_bare, notes_inexactly,
  notes_parcel, units_if_listed, units_in, units_in_listed_parcels, units_in_unlisted_parcels,
  unlisted_parcels,
}
import ./old_workflow { Record }
import ./parcel_note { ParcelNote, is_comment, read_any_parcel }

pub data NotedLine { sku: Name, ordered: Count, sent: Noted, back: Noted }

// The parcels that the notes record in one direction.
pub data Parcels {
  labels: Set<Name> = Set(),
  unlisted: Size = 0,        // How many have no list of contents that can be understood.
  inexact: List<Name> = [],  // Those whose exact contents aren't known, in their notes' order.

  // What the unlisted ones' readable items add up to. They may have held less.
  unlisted_units: Map<Name, i128> = Map(),
}

pub fn Parcels.units_in_unlisted(self, sku: Name) -> i128 { @unlisted_units.get(sku) else 0 }

pub type Evidence {
  pub readonly paid: Bool,
  pub readonly rest_shipped: Bool,
  pub readonly rest_canceled: Bool,
  pub readonly refunded: Bool,
  pub readonly lines: List<NotedLine>,
  pub readonly shipments: Parcels,
  pub readonly returns: Parcels,
}
  claim @paid or not @refunded
  claim every i, line in @lines {
    every j in 0..i { @lines[j].sku != line.sku }
  }

pub fn Evidence.parcels(self, direction: Direction) -> read Parcels {
  match direction {
    :sent => @shipments
    :back => @returns
  }
}

pub fn Evidence.has_ordered(self, units: Counts) -> Bool {
  claim result == every sku, _ in units {
    any line in @lines { line.sku == sku }
  }

  ordered = Set.of(@lines.map(line => line.sku))
  units.all((sku, _) => ordered.has(sku))
}

// Why a record can't be the story of a real order.
pub type Contradiction =
  | flags(Text)
  | unknown_note(Text)
  | repeated_parcel(Name)
  | impossible_item(parcel: Name, item: Text)
  | impossible_answer(Name)
  | too_many_shipped
  | too_many_returned

pub fn Contradiction.reason(self) -> Text {
  match self {
    :flags(problem) => "it's {problem}"
    :unknown_note(note) => "the old module can't have written the note \"{note}\""
    :repeated_parcel(parcel) => "parcel {parcel} is noted twice"
    :impossible_item(parcel, item) => "parcel {parcel} can't have held \"{item}\""
    :impossible_answer(parcel) => "parcel {parcel} can't have held what's confirmed of it"
    :too_many_shipped => "its notes need more units shipped than were ordered"
    :too_many_returned => "its notes need more units returned than were shipped"
  }
}

table too_many_going(direction: Direction) -> Contradiction {
  :sent => :too_many_shipped
  :back => :too_many_returned
}

// One item of a parcel's contents, such as "2 x MUG" or just "MUG".
data Mention { sku: Name, count: Count? }

// Returns none if the item can't be understood.
fn read_item(catalog: Catalog, ordered: Items, parcel: Name, item: Str) -> Mention? {
  claim succeeds == fits_within(item, ordered, catalog.dialect)
  claim if succeeds {
    (result is not none) == is_understood(item, ordered, catalog.dialect)
  }

  claim if succeeds and result is some(mention) {
    every sku: Name {
      units_in(item, sku, catalog.dialect)
          == (if mention.sku == sku { mention.count else 1 } else { 0 })
        and is_bare(item, sku, catalog.dialect) == (mention.sku == sku and mention.count is none)
    }
  }

  match catalog.read(item) {
    :bare(sku) if ordered.has(sku) => Mention { sku, count: none }
    :counted(some(count), sku) if 1 <= count <= (ordered.get(sku) else 0) => Mention { sku, count }
    :counted(_, _) => fail Contradiction.impossible_item(parcel, item.trim())
    :bare(_) | :unclear => none
  }
}

spec fn mentioned_units(mentions: [Mention], sku: Name) -> Int {
  mentions.sum(mention => if mention.sku == sku { mention.count else 1 } else { 0 })
}

spec fn mentions_bare(mentions: [Mention], sku: Name) -> Bool {
  any mention in mentions { mention.sku == sku and mention.count is none }
}

spec fn says_the_same(mentions: [Mention], items: [List<u8>], dialect: Dialect) -> Bool {
  every sku: Name {
    mentioned_units(mentions, sku) == items.sum(item => units_in(item, sku, dialect))
      and mentions_bare(mentions, sku) == any item in items { is_bare(item, sku, dialect) }
  }
}

// Returns the items that can be understood, and whether that's all of them. One that can't may
// qualify the others.
fn read_contents(
  catalog: Catalog,
  ordered: Items,
  parcel: Name,
  contents: Str,
) -> (List<Mention>, Bool) {
  claim succeeds
    == every item in contents.parts(',') { fits_within(item, ordered, catalog.dialect) }
  claim if succeeds {
    result.1 == every item in contents.parts(',') { is_understood(item, ordered, catalog.dialect) }
  }

  claim if succeeds and result.1 {
    says_the_same(result.0, contents.parts(','), catalog.dialect)
  }

  claim if succeeds {
    every sku, _ in ordered {
      mentioned_units(result.0, sku)
        == contents.parts(',').sum(item => units_in(item, sku, catalog.dialect))
    }
  }

  items = contents.split(',').list()
  var mentions = List<Mention>(), is_clear = true
  for at, item in items {
    invariant every done in contents.parts(',')[..at] {
      fits_within(done, ordered, catalog.dialect)
    }

    invariant is_clear
      == every done in contents.parts(',')[..at] { is_understood(done, ordered, catalog.dialect) }
    invariant if is_clear {
      says_the_same(mentions, contents.parts(',')[..at], catalog.dialect)
    }

    invariant every sku, _ in ordered {
      mentioned_units(mentions, sku)
        == contents.parts(',')[..at].sum(done => units_in(done, sku, catalog.dialect))
    }

    if read_item(catalog, ordered, parcel, item) is some(mention) {
      mentions.push(mention)
    } else {
      is_clear = false
    }
  }

  (mentions, is_clear)
}

// Adds up the notes of one direction.
data Tally { parcels: Parcels = Parcels {}, by_sku: Map<Name, Noted> = Map() }

fn Tally.add(
  edit self,
  catalog: Catalog,
  ordered: Items,
  parcel: Name,
  contents: Str,
  too_many: Contradiction,
) {
  claim succeeds
    == (not (old @parcels).labels.has(parcel)
      and (every item in contents.parts(',') { fits_within(item, ordered, catalog.dialect) })
      and if every item in contents.parts(',') { is_understood(item, ordered, catalog.dialect) } {
        every sku: Name {
          (old self).noted(sku).at_least
              + contents.parts(',').sum(item => units_in(item, sku, catalog.dialect))
            <= Int.max_value()
        }
      })

  claim if succeeds {
    every label: Name {
      @parcels.labels.has(label) == ((old @parcels).labels.has(label) or label == parcel)
    }
  }

  claim if succeeds {
    if every item in contents.parts(',') { is_understood(item, ordered, catalog.dialect) } {
      @parcels.unlisted == old @parcels.unlisted and every sku: Name {
        @noted(sku).at_least
            == (old self).noted(sku).at_least
              + contents.parts(',').sum(item => units_in(item, sku, catalog.dialect))
          and @noted(sku).is_uncounted
            == ((old self).noted(sku).is_uncounted
              or any item in contents.parts(',') { is_bare(item, sku, catalog.dialect) })
      }
    } else {
      @parcels.unlisted == old @parcels.unlisted + 1 and identical(@by_sku, old @by_sku)
    }
  }

  claim if succeeds {
    @parcels.inexact
      == if every item in contents.parts(',') { is_counted(item, catalog.dialect) } {
        old @parcels.inexact
      } else {
        old @parcels.inexact + [parcel]
      }
  }

  claim if succeeds {
    if every item in contents.parts(',') { is_understood(item, ordered, catalog.dialect) } {
      identical(@parcels.unlisted_units, old @parcels.unlisted_units)
    } else {
      every sku, _ in ordered {
        @parcels.units_in_unlisted(sku)
          == (old @parcels).units_in_unlisted(sku)
            + contents.parts(',').sum(item => units_in(item, sku, catalog.dialect))
      }
    }
  }

  @add_label(parcel)
  (mentions, is_clear) = read_contents(catalog, ordered, parcel, contents)
  if not is_clear {
    @parcels.unlisted += 1
    @parcels.inexact.push(parcel)
    for at, mention in mentions {
      invariant every sku: Name {
        @parcels.units_in_unlisted(sku)
          == (old @parcels).units_in_unlisted(sku) + mentioned_units(mentions[..at], sku)
      }

      @parcels.unlisted_units.get_or_insert(mention.sku, 0) += mention.count else 1
    }

    return
  }

  prove every mention in mentions {
    if mention.count is none { mentions_bare(mentions, mention.sku) }
  }

  prove (any mention in mentions { mention.count is none })
    == any item in contents.parts(',') { not is_counted(item, catalog.dialect) }
  if mentions.any(mention => mention.count is none) { @parcels.inexact.push(parcel) }
  for at, mention in mentions {
    invariant every sku: Name {
      @noted(sku).at_least == (old self).noted(sku).at_least + mentioned_units(mentions[..at], sku)
        and @noted(sku).is_uncounted
          == ((old self).noted(sku).is_uncounted or mentions_bare(mentions[..at], sku))
    }

    edit noted = @by_sku.get_or_insert(mention.sku, Noted {})
    noted.at_least = noted.at_least.checked_add(mention.count else 1) else fail too_many
    if mention.count is none { noted.is_uncounted = true }
  }
}

// Counts the parcel's confirmed items in place of those that its note lists.
fn Tally.add_confirmed(
  edit self,
  catalog: Catalog,
  ordered: Items,
  parcel: Name,
  contents: Str,
  items: Items,
  too_many: Contradiction,
) {
  proved require catalog.dialect is :lenient(skus) and identical(skus, ordered)
  claim succeeds
    == (not (old @parcels).labels.has(parcel)
      and (every item in contents.parts(',') { fits_within(item, ordered, catalog.dialect) })
      and could_hold(contents.parts(','), ordered, items)
      and every sku, count in items { (old self).noted(sku).at_least + count <= Int.max_value() })

  claim if succeeds {
    every label: Name {
      @parcels.labels.has(label) == ((old @parcels).labels.has(label) or label == parcel)
    }
  }

  claim @parcels.unlisted == old @parcels.unlisted, @parcels.inexact == old @parcels.inexact
  claim identical(@parcels.unlisted_units, old @parcels.unlisted_units)
  claim if succeeds {
    every sku: Name {
      @noted(sku).at_least == (old self).noted(sku).at_least + (items.get(sku) else 0)
        and @noted(sku).is_uncounted == (old self).noted(sku).is_uncounted
    }
  }

  @add_label(parcel)

  // A confirmation doesn't excuse an impossible note.
  _ = read_contents(catalog, ordered, parcel, contents)
  if not (fits_contents(catalog, ordered, parcel, contents, items)
      and items.all((sku, _) => ordered.has(sku))) {
    fail Contradiction.impossible_answer(parcel)
  }

  for sku, count in items {
    invariant every other: Name {
      added = if _rest.has(other) { 0 } else { items.get(other) else 0 }
      @noted(other).at_least == (old self).noted(other).at_least + added
        and @noted(other).is_uncounted == (old self).noted(other).is_uncounted
    }

    edit noted = @by_sku.get_or_insert(sku, Noted {})
    noted.at_least = noted.at_least.checked_add(count) else fail too_many
  }
}

fn Tally.add_label(edit self, parcel: Name) {
  if @parcels.labels.has(parcel) { fail Contradiction.repeated_parcel(parcel) }
  @parcels.labels.add(parcel)
}

fn Tally.noted(self, sku: Name) -> Noted { @by_sku.get(sku) else Noted {} }

fn understands(catalog: Catalog, ordered: Items, item: Str) -> Bool {
  claim result == is_understood(item, ordered, catalog.dialect)

  match catalog.read(item) {
    :bare(sku) => ordered.has(sku)
    :counted(_, _) => true
    :unclear => false
  }
}

// Whether the items fit the parcel's own note, whatever the rest of the record says.
pub fn fits_contents(
  catalog: Catalog,
  ordered: Items,
  parcel: Name,
  contents: Str,
  items: Items,
) -> Bool {
  claim result == could_describe(contents.parts(','), ordered, items, catalog.dialect)

  if not contents.split(',').list().all(item => understands(catalog, ordered, item)) { return true }

  // Reading the note as if just these items were ordered rules out any other SKU.
  var tally = Tally {}
  tally.add(catalog, items, parcel, contents, :impossible_answer(parcel)) catch Contradiction(_) {
    return false
  }

  tally.parcels.unlisted == 0 and items.all((sku, count) => {
    noted = tally.noted(sku)
    count == noted.at_least or (count > noted.at_least and noted.is_uncounted)
  })
}

fn answers_by_label(confirmed: [Confirmation], direction: Direction) -> Map<Name, Items> {
  claim every label: Name {
    identical(result.get(label), confirmed_items(confirmed, direction, label))
  }

  var answers = Map<Name, Items>()
  for each in confirmed {
    if parcel_of(each, direction) is some(found) { answers[found.parcel] = found.items }
  }

  answers
}

// Names a mix of flags and notes that the old module never leaves behind.
fn flag_problem(record: Record, has_shipments: Bool, has_returns: Bool) -> Text? {
  has_sent = record.partial or record.shipped
  if record.shipped and record.canceled { return "marked both shipped and canceled" }
  if has_sent and not record.paid { return "marked as sent but not as paid" }
  if record.refunded and not record.paid { return "marked refunded but not paid" }
  if record.returned and not has_sent { return "marked returned, though nothing was sent" }
  if record.refunded and not (record.canceled or record.returned) {
    return "marked refunded, though nothing was canceled or returned"
  }

  if record.partial and not has_shipments { return "marked partial, with no note of a shipment" }
  if has_shipments and not record.partial {
    return "not marked partial, though a shipment is noted"
  }

  if record.returned and not has_returns { return "marked returned, with no note of a return" }
  if has_returns and not record.returned { return "not marked returned, though a return is noted" }
  none
}

spec fn adds_up(
  noted: Noted,
  notes: [Text],
  confirmed: [Confirmation],
  direction: Direction,
  ordered: Items,
  sku: Name,
) -> Bool {
  noted.at_least == units_in_listed_parcels(notes, confirmed, direction, ordered, sku)
    and noted.is_uncounted == notes_bare(notes, confirmed, direction, ordered, sku)
}

spec fn Tally.covers(
  self,
  notes: [Text],
  confirmed: [Confirmation],
  direction: Direction,
  ordered: Items,
) -> Bool {
  @parcels.unlisted == unlisted_parcels(notes, confirmed, direction, ordered)
    and (@parcels.labels.size > 0) == (any note in notes { label_in(note, direction) is not none })
    and (every label: Name {
      @parcels.inexact.has(label) == notes_inexactly(notes, confirmed, direction, ordered, label)
    })
    and every sku: Name {
      adds_up(@noted(sku), notes, confirmed, direction, ordered, sku)
    }
}

pub spec fn Parcels.has_unlisted_units_of(
  self,
  notes: [Text],
  confirmed: [Confirmation],
  direction: Direction,
  ordered: Items,
) -> Bool {
  every sku, _ in ordered {
    @units_in_unlisted(sku) == units_in_unlisted_parcels(notes, confirmed, direction, ordered, sku)
  }
}

// What each of the old module's flags needs to have come before it.
spec fn flags_agree(record: Record) -> Bool {
  record.partial == (any note in record.notes { label_in(note, :sent) is not none })
    and record.returned == (any note in record.notes { label_in(note, :back) is not none })
    and (if record.partial { record.paid })
    and (if record.shipped { record.paid and not record.canceled })
    and (if record.returned { record.partial or record.shipped })
    and if record.refunded { record.paid and (record.canceled or record.returned) }
}

pub fn Evidence.of(record: Record, confirmed: [Confirmation] = []) -> Evidence {
  claim succeeds == (are_possible(record.notes, confirmed, record.lines) and flags_agree(record))
  claim if succeeds {
    result.paid == record.paid
      and result.rest_shipped == record.shipped
      and result.rest_canceled == record.canceled
      and result.refunded == record.refunded
  }

  claim if succeeds {
    result.lines.size == record.lines.size
      and every line in result.lines { record.lines.get(line.sku) == line.ordered }
  }

  claim if succeeds {
    every sku, _ in record.lines {
      any line in result.lines { line.sku == sku }
    }
  }

  claim if succeeds {
    every i, line in result.lines { line.sku == record.lines.keys()[i] }
  }

  // It keeps the label of every noted parcel, and makes up none.
  claim if succeeds {
    every label: Name {
      result.shipments.labels.has(label) == notes_parcel(record.notes, :sent, label)
        and result.returns.labels.has(label) == notes_parcel(record.notes, :back, label)
    }
  }

  // It counts every unit that a note or a confirmation lists, and every doubt that they leave.
  claim if succeeds {
    result.shipments.unlisted == unlisted_parcels(record.notes, confirmed, :sent, record.lines)
      and result.returns.unlisted == unlisted_parcels(record.notes, confirmed, :back, record.lines)
      and every line in result.lines {
        adds_up(line.sent, record.notes, confirmed, :sent, record.lines, line.sku)
          and adds_up(line.back, record.notes, confirmed, :back, record.lines, line.sku)
      }
  }

  claim if succeeds {
    every label: Name {
      result.shipments.inexact.has(label)
          == notes_inexactly(record.notes, confirmed, :sent, record.lines, label)
        and result.returns.inexact.has(label)
          == notes_inexactly(record.notes, confirmed, :back, record.lines, label)
    }
  }

  claim if succeeds {
    result.shipments.has_unlisted_units_of(record.notes, confirmed, :sent, record.lines)
      and result.returns.has_unlisted_units_of(record.notes, confirmed, :back, record.lines)
  }

  catalog = Catalog.of(:lenient(record.lines))
  shipments = answers_by_label(confirmed, :sent)
  returns = answers_by_label(confirmed, :back)
  var sent = Tally {}, back = Tally {}
  for at, note in record.notes {
    invariant every label: Name {
      sent.parcels.labels.has(label) == notes_parcel(record.notes[..at], :sent, label)
        and back.parcels.labels.has(label) == notes_parcel(record.notes[..at], :back, label)
    }

    invariant are_possible(record.notes[..at], confirmed, record.lines)
    invariant sent.covers(record.notes[..at], confirmed, :sent, record.lines)
    invariant back.covers(record.notes[..at], confirmed, :back, record.lines)
    invariant sent.parcels.has_unlisted_units_of(record.notes[..at], confirmed, :sent, record.lines)
    invariant back.parcels.has_unlisted_units_of(record.notes[..at], confirmed, :back, record.lines)

    prove every direction: Direction {
      every sku: Name {
        units_in_listed_parcels(record.notes[..at + 1], confirmed, direction, record.lines, sku)
          == units_in_listed_parcels(record.notes[..at], confirmed, direction, record.lines, sku)
            + units_if_listed(note, confirmed, direction, record.lines, sku)
      }
    }

    proof earlier_notes_are_possible(record.notes, confirmed, record.lines, at + 1)

    // So a sum that overflows here makes the whole record impossible.
    prove if are_possible(record.notes, confirmed, record.lines) {
      every sku: Name {
        sent.noted(sku).at_least + units_if_listed(note, confirmed, :sent, record.lines, sku)
            <= Int.max_value()
          and back.noted(sku).at_least + units_if_listed(note, confirmed, :back, record.lines, sku)
            <= Int.max_value()
      }
    }

    // So does a label that's noted again, or an item that doesn't fit.
    prove if are_possible(record.notes, confirmed, record.lines) {
      every direction: Direction {
        every label: Name {
          if label_in(note, direction) == label {
            not notes_parcel(record.notes[..at], direction, label)
              and every item in items_in(note) { fits_order(item, record.lines) }
          }
        }
      }
    }

    if read_any_parcel(note) is some(parcel) and is_name(parcel.label) {
      ParcelNote { direction, label, contents } = parcel
      edit tally = if direction is :sent { sent } else { back }
      answers = if direction is :sent { shipments } else { returns }
      if answers.get(label) is some(items) {
        tally.add_confirmed(
          catalog,
          record.lines,
          label,
          contents,
          items,
          too_many_going(direction),
        )
      } else {
        tally.add(catalog, record.lines, label, contents, too_many_going(direction))
      }
    } else if not is_comment(note) {
      fail Contradiction.unknown_note(note)
    }

    prove every sku: Name {
      sent.noted(sku).at_least
        == units_in_listed_parcels(record.notes[..at], confirmed, :sent, record.lines, sku)
          + units_if_listed(note, confirmed, :sent, record.lines, sku)
    }

    prove every sku: Name {
      back.noted(sku).at_least
        == units_in_listed_parcels(record.notes[..at], confirmed, :back, record.lines, sku)
          + units_if_listed(note, confirmed, :back, record.lines, sku)
    }
  }

  if flag_problem(record, sent.parcels.labels.size > 0, back.parcels.labels.size > 0)
      is some(problem) {
    fail Contradiction.flags(problem)
  }

  Evidence {
    paid: record.paid,
    rest_shipped: record.shipped,
    rest_canceled: record.canceled,
    refunded: record.refunded,
    lines: record.lines.map((sku, ordered) => NotedLine {
      sku,
      ordered,
      sent: sent.noted(sku),
      back: back.noted(sku),
    }),
    shipments: sent.parcels,
    returns: back.parcels,
  }
}
