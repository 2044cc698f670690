// What the old module's one refund covered, if this command ordered it. The record only gains a
// flag, which doesn't say what had been canceled or returned by then.
import json { Json }
import ./events { Confirmation, Counts, Name, is_name }
import ./evidence { Contradiction, Evidence, NotedLine }
import ./new_workflow { Order }
import ./notes { known_units, label_in, notes_parcel, unlisted_parcels }
import ./old_workflow { Record, read_label }
import ./readings { Moved, fullest_reading }

// It names parcels and not units, since their contents may only be looked up later.
pub data Covered { returns: Set<Name>, canceled: Bool }
pub Covered is Json

pub spec fn covers_just(covered: Covered, record: Record) -> Bool {
  covered.canceled == record.canceled and every label: Name {
    covered.returns.has(label) == notes_parcel(record.notes, :back, label)
  }
}

pub fn Covered.of(record: Record) -> Covered {
  claim covers_just(result, record)

  var returns = Set<Name>()
  for note in record.notes {
    if read_label(note, :back) is some(label) and is_name(label) { returns.add(label) }
  }

  Covered { returns, canceled: record.canceled }
}

spec fn is_covered(note: Str, covered: Covered) -> Bool {
  any label in covered.returns { label_in(note, :back) == label }
}

spec fn covered_notes(record: Record, covered: Covered) -> List<Text> {
  record.notes.filter(note => is_covered(note, covered))
}

// No unit is owed that a covered return is known to have held, or that was canceled in time.
pub spec fn owes_nothing_covered(
  order: Order,
  covered: Covered,
  record: Record,
  confirmed: [Confirmation],
) -> Bool {
  every sku, line in order.lines {
    line.refunded
      >= known_units(covered_notes(record, covered), confirmed, :back, record.lines, sku)
        + if covered.canceled { line.canceled } else { 0 }
  }
}

// What the records would say if the covered returns were the only ones, and all had gone out.
fn Covered.evidence(self, record: Record, confirmed: [Confirmation]) -> Evidence {
  notes =
    record.notes.filter(note => read_label(note, :back) is some(label) and @returns.has(label))
  alone = Record { lines: record.lines, paid: true, shipped: true, returned: notes.size > 0, notes }
  Evidence.of(alone, confirmed) catch Contradiction(_) {
    panic("leaving notes out can't make the others impossible")
  }
}

// Whether the units may include all that the refund covered, once no parcel is in question. By then
// a return with unknown contents held just one unit, out of those that no note or answer places.
pub fn Covered.may_be_among(
  self,
  units: Counts,
  record: Record,
  confirmed: [Confirmation],
  evidence: Evidence,
) -> Bool {
  reading = fullest_reading(evidence) catch Contradiction(_) { return false }
  paid_for = @evidence(record, confirmed)
  var unplaced = 0
  for i, line in evidence.lines {
    moved = reading.lines[i]
    canceled = if @canceled and evidence.rest_canceled { line.ordered - moved.sent } else { 0 }
    others = (units.get(line.sku) else 0) - canceled - paid_for.lines[i].back.at_least
    if others < 0 { return false }
    unplaced += min(others, moved.back - line.back.at_least)
  }

  unplaced >= paid_for.returns.unlisted
}
