// The way to the older Python module. old_workflow.py answers the port, by calling
// legacy/fulfillment.py, which says what the flags mean.
import json { Json }
import ./catalog { Catalog, Dialect }
import ./contents { Contents }
import ./events { Direction, Event, Instruction, Items, Name, Parcel, RefundCause }
import ./notes {
  is_counted, is_note_of, items_in, label_in, lists_just, note_is_read_alike, notes_parcel,
  spelling, tidy_counts_are_kept, units_in, units_in_clear_notes,
}
import ./parcel_note { read_parcel }

// All that the old module keeps about an order.
pub data Record {
  lines: Items,
  paid: Bool = false,
  partial: Bool = false,
  shipped: Bool = false,
  canceled: Bool = false,
  returned: Bool = false,
  refunded: Bool = false,
  notes: List<Text> = [],
}

pub Record is Json

// Whether a note has the parcel's label and counts, as the command wrote them or as a packer might.
// The two differ if an event had "mug" for MUG, as a held order's return may.
spec fn shows_parcel(record: Record, direction: Direction, moved: Parcel) -> Bool {
  any note in record.notes {
    is_note_of(note, direction, moved, :strict)
      or is_note_of(note, direction, moved, :lenient(record.lines))
  }
}

fn Record.has_parcel(self, direction: Direction, moved: Parcel) -> Bool {
  claim result == shows_parcel(self, direction, moved)

  @notes.any(note => tells_of(note, direction, moved, :strict))
    or @notes.any(note => tells_of(note, direction, moved, :lenient(@lines)))
}

// Whether the record shows that the instruction was carried out. Once the rest is shipped, no unit
// is left to send, so that covers every parcel.
pub spec fn shows(record: Record, instruction: Instruction) -> Bool {
  match instruction {
    :ship(sent) => record.shipped or shows_parcel(record, :sent, sent)
    :ship_rest(_) => record.shipped
    :refund(_) | :refund_by_hand => record.refunded
  }
}

pub fn Record.has_done(self, instruction: Instruction) -> Bool {
  claim result == shows(self, instruction)

  match instruction {
    :ship(sent) => @shipped or @has_parcel(:sent, sent)
    :ship_rest(_) => @shipped
    :refund(_) | :refund_by_hand => @refunded
  }
}

pub spec fn shows_cause(record: Record, cause: RefundCause) -> Bool {
  match cause {
    :take_back(back) => shows_parcel(record, :back, back)
    :cancel => record.canceled
  }
}

pub fn Record.has_cause(self, cause: RefundCause) -> Bool {
  claim result == shows_cause(self, cause)

  match cause {
    :take_back(back) => @has_parcel(:back, back)
    :cancel => @canceled
  }
}

pub data Refused { reason: Text }

pub port OldWorkflow {
  // Returns the record as the event leaves it.
  apply(record: Record, event: Event) readonly -> Record fails Refused
    require event.confirmation() is none
    guarded claim if succeeds { is_sound_answer(record, event, result) }
}

// What the proofs need from the old module when it accepts an event. It forgets nothing, it records
// just that event, and it repeats no shipment or refund that its record shows.
pub spec fn records(before: Record, event: Event, after: Record) -> Bool {
  after.lines == before.lines
    and after.notes.starts_with(before.notes)
    and after.paid == (before.paid or event is :pay)
    and after.shipped == (before.shipped or event is :ship_rest(_))
    and after.canceled == (before.canceled or event is :cancel)
    and after.refunded == (before.refunded or event is :refund)
    and (if event is :ship(_) | :ship_rest(_) {
      before.paid and not (before.shipped or before.canceled)
    })
    and (if event is :refund { before.paid and not before.refunded })
    and (every earlier: Instruction {
      if shows(before, earlier) { shows(after, earlier) }
    })
    and (if event is :ship(sent) { shows(after, :ship(sent)) })
    and (every earlier: RefundCause {
      if shows_cause(before, earlier) { shows_cause(after, earlier) }
    })
    and (if event is :take_back(back) { shows_cause(after, :take_back(back)) })
    and adds_tidy_note(before.notes, event, after.notes)
    and every direction: Direction {
      notes_gain(before.notes, parcel_in(event, direction), after.notes, direction, before.lines)
        and invents_no_label(before.notes, parcel_in(event, direction), after.notes, direction)
    }
}

// A parcel's event adds one note, which lists just its items. No other event adds any.
pub spec fn adds_tidy_note(before: [Text], event: Event, after: [Text]) -> Bool {
  opaque
  after.starts_with(before) and match event {
    :ship(sent) =>
      after.size == before.size + 1 and is_note_of(after[before.size], :sent, sent, :strict)
    :take_back(back) =>
      after.size == before.size + 1 and is_note_of(after[before.size], :back, back, :strict)
    else => after.size == before.size
  }
}

// Unlike `notes_gain`, this also covers a label that no event could have, such as "by van".
spec fn invents_no_label(
  before: [Text],
  parcel: Parcel?,
  after: [Text],
  direction: Direction,
) -> Bool {
  every note in after {
    if label_in(note, direction) is some(label) {
      before.has(note) or (parcel is some(moved) and label == moved.parcel)
    }
  }
}

spec fn parcel_in(event: Event, direction: Direction) -> Parcel? {
  match (event, direction) {
    (:ship(sent), :sent) => sent
    (:take_back(back), :back) => back
    else => none
  }
}

// Whether the later notes tell of just this parcel more, if there is one, and its label is new.
spec fn notes_gain(
  before: [Text],
  parcel: Parcel?,
  after: [Text],
  direction: Direction,
  ordered: Items,
) -> Bool {
  (every label: Name {
    was_noted = notes_parcel(before, direction, label)
    is_noted = notes_parcel(after, direction, label)
    if parcel?.parcel == label { is_noted and not was_noted } else { is_noted == was_noted }
  })
    and if parcel is none
        or (parcel is some(moved) and is_spelled_as_ordered(moved.items, ordered)) {
          every sku: Name {
            added = if parcel is some(moved) { moved.items.get(sku) else 0 } else { 0 }
            units_in_clear_notes(after, direction, ordered, sku)
              == units_in_clear_notes(before, direction, ordered, sku) + added
          }
        }
}

// An event's "mug" isn't MUG, though the note that's made of it will be read so.
pub spec fn is_spelled_as_ordered(items: Items, ordered: Items) -> Bool {
  every sku, _ in items { spelling(sku, ordered) == sku }
}

proof fn parcels_stay_shown(before: Record, after: Record) {
  claim if after.lines == before.lines and after.notes.starts_with(before.notes) {
    every direction: Direction {
      every moved: Parcel {
        if shows_parcel(before, direction, moved) { shows_parcel(after, direction, moved) }
      }
    }
  }

  if after.lines == before.lines and after.notes.starts_with(before.notes) {
    prove every i, note in before.notes {
      after.notes[i] == note and every items: Items {
        lists_just(items_in(note), items, :lenient(before.lines))
          == lists_just(items_in(note), items, :lenient(after.lines))
      }
    } by {
      note_is_read_alike(note, before.lines, after.lines)
    }
  }
}

pub proof fn shown_parcel_is_counted(record: Record, sent: Parcel) {
  require shows_parcel(record, :sent, sent)
  claim every sku: Name {
    if spelling(sku, record.lines) == sku {
      (sent.items.get(sku) else 0) <= units_in_clear_notes(record.notes, :sent, record.lines, sku)
    }
  }

  at = record.notes.find_where(
    note => is_note_of(note, :sent, sent, :strict)
      or is_note_of(note, :sent, sent, :lenient(record.lines))
  ) else return
  if is_note_of(record.notes[at], :sent, sent, :strict) {
    tidy_counts_are_kept(items_in(record.notes[at]), sent.items, record.lines)
  }
}

// Nothing can be proved of the Python, so each of its answers has to pass this. One that doesn't is
// a bug there, and stops the run before anything is saved or reported.
fn is_sound_answer(before: Record, event: Event, after: Record) -> Bool {
  claim if result { records(before, event, after) }

  proof parcels_stay_shown(before, after)
  can_ship = before.paid and not before.shipped and not before.canceled
  after.lines == before.lines and has_flags_for(before, event, after) and match event {
    :ship(sent) => can_ship and adds_note(before.notes, :sent, sent, after.notes)
    :take_back(back) => adds_note(before.notes, :back, back, after.notes)
    :ship_rest(_) => can_ship and after.notes == before.notes
    :refund => before.paid and not before.refunded and after.notes == before.notes
    :pay | :cancel => after.notes == before.notes
    :confirm_shipment(_) | :confirm_return(_) | :confirm_refund(_) => false
  }
}

fn has_flags_for(before: Record, event: Event, after: Record) -> Bool {
  after.paid == (before.paid or event is :pay)
    and after.partial == (before.partial or event is :ship(_))
    and after.shipped == (before.shipped or event is :ship_rest(_))
    and after.canceled == (before.canceled or event is :cancel)
    and after.returned == (before.returned or event is :take_back(_))
    and after.refunded == (before.refunded or event is :refund)
}

// Whether there's one more note, which has the parcel's label, as no other does, and its items.
fn adds_note(before: [Text], direction: Direction, moved: Parcel, after: [Text]) -> Bool {
  claim if result {
    every way: Direction {
      every ordered: Items {
        notes_gain(before, if way == direction { moved } else { none }, after, way, ordered)
      }
    }
  }

  claim if result {
    after.starts_with(before)
      and after.size == before.size + 1
      and is_note_of(after[before.size], direction, moved, :strict)
  }

  if after.size != before.size + 1 or after[..before.size] != before { return false }
  if before.any(note => has_label(note, direction, moved.parcel)) { return false }
  if not tells_of(after[before.size], direction, moved, :strict) { return false }
  spec added = after[before.size]
  prove every ordered: Items {
    (every item in items_in(added) { is_counted(item, :lenient(ordered)) })
      and if is_spelled_as_ordered(moved.items, ordered) {
        every sku: Name {
          items_in(added).sum(item => units_in(item, sku, :lenient(ordered)))
            == (moved.items.get(sku) else 0)
        }
      }
  } by {
    tidy_counts_are_kept(items_in(added), moved.items, ordered)
  }

  prove every way: Direction {
    label_in(added, way) == if way == direction { some(moved.parcel.bytes) } else { none }
  }

  true
}

fn tells_of(note: Str, direction: Direction, moved: Parcel, dialect: Dialect) -> Bool {
  claim result == is_note_of(note, direction, moved, dialect)

  read_parcel(note, direction) is some(noted)
    and noted.label == moved.parcel
    and Contents.read(Catalog.of(dialect), noted.contents).lists_just(moved.items)
}

fn has_label(note: Str, direction: Direction, label: Name) -> Bool {
  claim result == (label_in(note, direction) == label)

  read_parcel(note, direction) is some(noted) and noted.label == label
}
