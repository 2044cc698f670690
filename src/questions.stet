// What a person has to look up to settle an order that has two readings.
import ./crossing { has_no_reading, has_one_reading }
import ./events { Confirmation, Direction, Items, Name }
import ./evidence { Evidence }
import ./notes {
  answer_to, are_possible, is_bare, is_clear_note, is_exact, is_unconfirmed, is_understood,
  items_in, label_in, notes_bare, notes_inexactly, units_if_listed, units_in_listed_parcels,
  unlisted_parcels,
}
import ./old_workflow { Record }
import ./readings {
  Reading, allows, is_in_doubt, is_refund_in_doubt, readings_differ, readings_differ_on_refund,
}

pub type Question = contents(Direction, Name) | refund

pub fn Question.answered_by(answer: Confirmation) -> Question {
  match answer {
    :shipment(sent) => :contents(:sent, sent.parcel)
    :take_back(back) => :contents(:back, back.parcel)
    :refund(_) => :refund
  }
}

pub spec fn is_in_question(evidence: Evidence, question: Question) -> Bool {
  match question {
    :contents(direction, label) =>
      readings_differ(evidence, direction) and evidence.parcels(direction).inexact.has(label)
    :refund => readings_differ_on_refund(evidence)
  }
}

// Shipments come first, then returns, and then the refund.
pub fn questions_about(evidence: Evidence) -> List<Question> {
  claim every question: Question { result.has(question) == is_in_question(evidence, question) }

  var questions = parcel_questions(evidence, :sent) + parcel_questions(evidence, :back)
  if is_refund_in_doubt(evidence) { questions.push(:refund) }
  questions
}

fn parcel_questions(evidence: Evidence, direction: Direction) -> List<Question> {
  if not is_in_doubt(evidence, direction) { return [] }
  evidence.parcels(direction).inexact.map(label => Question.contents(direction, label))
}

// No order is stuck with two readings and nothing to look up, and a refund only has to wait while
// a parcel is being asked about.
pub proof fn every_doubt_has_a_question(
  record: Record,
  confirmed: [Confirmation],
  evidence: Evidence,
) {
  require Evidence.of(record, confirmed) returns found and identical(found, evidence)
  claim every direction: Direction {
    if readings_differ(evidence, direction) {
      any label: Name { is_in_question(evidence, :contents(direction, label)) }
    }
  }

  claim has_one_reading(evidence)
    or has_no_reading(evidence)
    or readings_differ(evidence, :sent)
    or readings_differ(evidence, :back)
    or is_in_question(evidence, :refund)

  // A note that's exact is understood, and has no bare SKU.
  prove every note in record.notes {
    if is_exact(note, record.lines) {
      every item in items_in(note) {
        is_understood(item, record.lines, :lenient(record.lines))
          and every sku: Name { not is_bare(item, sku, :lenient(record.lines)) }
      }
    }
  }

  // Readings can only differ where a parcel is unlisted, or a SKU has no count.
  prove every direction: Direction {
    if readings_differ(evidence, direction) {
      unlisted_parcels(record.notes, confirmed, direction, record.lines) > 0 or any sku: Name {
        notes_bare(record.notes, confirmed, direction, record.lines, sku)
      }
    }
  }

  prove every direction: Direction {
    if readings_differ(evidence, direction) {
      any note in record.notes {
        is_unconfirmed(note, confirmed, direction) and not is_exact(note, record.lines)
      }
    }
  }

  prove every direction: Direction {
    every note in record.notes {
      if is_unconfirmed(note, confirmed, direction) and not is_exact(note, record.lines) {
        any label: Name {
          label_in(note, direction) == label
            and notes_inexactly(record.notes, confirmed, direction, record.lines, label)
        }
      }
    }
  }
}

// Whether `truth` has the same contents for each parcel that's confirmed, and perhaps has others.
spec fn is_part_of(confirmed: [Confirmation], truth: [Confirmation], notes: [Text]) -> Bool {
  every direction: Direction {
    every note in notes {
      answer_to(note, confirmed, direction) is none
        or identical(answer_to(note, confirmed, direction), answer_to(note, truth, direction))
    }
  }
}

// A reading that the parcels' true contents allow is still allowed after any true answers. So none
// of them leaves the order without a reading, and if it crosses, it gets that one's quantities.
pub proof fn true_answers_keep_the_truth(
  record: Record,
  confirmed: [Confirmation],
  truth: [Confirmation],
  reading: Reading,
) {
  require is_part_of(confirmed, truth, record.notes)
  claim if Evidence.of(record, truth) returns whole and allows(whole, reading) {
    Evidence.of(record, confirmed) returns evidence and allows(evidence, reading)
  }

  if Evidence.of(record, truth) returns whole and allows(whole, reading) {
    answers_add_units(record.notes, confirmed, truth, :sent, record.lines)
    answers_add_units(record.notes, confirmed, truth, :back, record.lines)
    prove are_possible(record.notes, confirmed, record.lines)
    if Evidence.of(record, confirmed) returns evidence {
      skus = record.lines.keys()
      prove every i, line in evidence.lines {
        line.sku == skus[i]
          and whole.lines[i].sku == skus[i]
          and line.ordered == whole.lines[i].ordered
      }

      prove evidence.returns.labels == whole.returns.labels
      answers_fill_parcels(record.notes, confirmed, truth, :sent, record.lines)
      answers_fill_parcels(record.notes, confirmed, truth, :back, record.lines)
      lines_add_up(record, confirmed, evidence)
      lines_add_up(record, truth, whole)
    }
  }
}

proof fn answers_add_units(
  notes: [Text],
  confirmed: [Confirmation],
  truth: [Confirmation],
  direction: Direction,
  ordered: Items,
) {
  require is_part_of(confirmed, truth, notes), are_possible(notes, truth, ordered)
  claim unlisted_parcels(notes, truth, direction, ordered)
    <= unlisted_parcels(notes, confirmed, direction, ordered)
  claim every sku: Name {
    if notes_bare(notes, truth, direction, ordered, sku) {
      notes_bare(notes, confirmed, direction, ordered, sku)
    }
  }

  claim every sku: Name {
    before = units_in_listed_parcels(notes, confirmed, direction, ordered, sku)
    after = units_in_listed_parcels(notes, truth, direction, ordered, sku)
    before <= after
      and (before == after
        or notes_bare(notes, confirmed, direction, ordered, sku)
        or unlisted_parcels(notes, confirmed, direction, ordered) > 0)
  }

  prove every sku: Name {
    every note in notes {
      before = units_if_listed(note, confirmed, direction, ordered, sku)
      after = units_if_listed(note, truth, direction, ordered, sku)
      before <= after
        and (before == after
          or (is_unconfirmed(note, confirmed, direction)
            and (not is_clear_note(note, direction, ordered)
              or any item in items_in(note) { is_bare(item, sku, :lenient(ordered)) })))
    }
  }
}

// The fewest units that the parcels held between them.
spec fn fewest_units(
  notes: [Text],
  confirmed: [Confirmation],
  direction: Direction,
  ordered: Items,
) -> Int {
  ordered.keys().sum(sku => units_in_listed_parcels(notes, confirmed, direction, ordered, sku))
    + unlisted_parcels(notes, confirmed, direction, ordered)
}

proof fn lines_add_up(record: Record, confirmed: [Confirmation], evidence: Evidence) {
  require Evidence.of(record, confirmed) returns found and identical(found, evidence)
  claim evidence.lines.sum(line => line.sent.at_least) + evidence.shipments.unlisted
    == fewest_units(record.notes, confirmed, :sent, record.lines)
  claim evidence.lines.sum(line => line.back.at_least) + evidence.returns.unlisted
    == fewest_units(record.notes, confirmed, :back, record.lines)
}

// A parcel with unknown contents counts as one unit, and its answer has at least one.
proof fn answers_fill_parcels(
  notes: [Text],
  confirmed: [Confirmation],
  truth: [Confirmation],
  direction: Direction,
  ordered: Items,
) {
  require is_part_of(confirmed, truth, notes)
  require every note in notes {
    if answer_to(note, truth, direction) is some(items) {
      every sku, _ in items { ordered.has(sku) }
    }
  }

  claim fewest_units(notes, confirmed, direction, ordered)
    <= fewest_units(notes, truth, direction, ordered)

  note = notes.last() else return
  earlier = notes[..notes.size - 1]
  skus = ordered.keys()
  answers_fill_parcels(earlier, confirmed, truth, direction, ordered)
  last_note_adds_up(notes, confirmed, direction, ordered)
  last_note_adds_up(notes, truth, direction, ordered)
  sum_le(
    skus,
    sku => units_if_listed(note, confirmed, direction, ordered, sku),
    sku => units_if_listed(note, truth, direction, ordered, sku),
  )
  if answer_to(note, truth, direction) is some(items) {
    first = items.keys()[0]
    prove skus.has(first) and units_if_listed(note, truth, direction, ordered, first) >= 1
  }
}

proof fn last_note_adds_up(
  notes: [Text],
  confirmed: [Confirmation],
  direction: Direction,
  ordered: Items,
) {
  require notes.size > 0
  claim fewest_units(notes, confirmed, direction, ordered)
    == fewest_units(notes[..notes.size - 1], confirmed, direction, ordered)
      + ordered.keys()
        .sum(sku => units_if_listed(notes[notes.size - 1], confirmed, direction, ordered, sku))
      + Int(
        is_unconfirmed(notes[notes.size - 1], confirmed, direction)
          and not is_clear_note(notes[notes.size - 1], direction, ordered)
      )

  prove every sku: Name {
    units_in_listed_parcels(notes, confirmed, direction, ordered, sku)
      == units_in_listed_parcels(notes[..notes.size - 1], confirmed, direction, ordered, sku)
        + units_if_listed(notes[notes.size - 1], confirmed, direction, ordered, sku)
  }
}
