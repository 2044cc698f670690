// What the old module's one refund covered, if this command ordered it. The record only gains a
// flag, which doesn't say what had been canceled or returned by then.
import json { Json }
import ./events { Confirmation, Name }
import ./new_workflow { Order }
import ./notes { known_units, label_in, notes_parcel }
import ./old_workflow { Record }

// It names parcels and not units, since their contents may only be looked up later.
pub data Covered { returns: Set<Name>, canceled: Bool }
pub Covered is Json

pub spec fn covers_just(covered: Covered, record: Record) -> Bool {
  covered.canceled == record.canceled and every label: Name {
    covered.returns.has(label) == notes_parcel(record.notes, :back, label)
  }
}

spec fn is_covered(note: Str, covered: Covered) -> Bool {
  any label in covered.returns { label_in(note, :back) == label }
}

spec fn covered_notes(record: Record, covered: Covered) -> List<Text> {
  record.notes.filter(note => is_covered(note, covered))
}

// No unit is owed that a covered return is known to have held, or that was canceled in time.
pub spec fn owes_nothing_covered(
  order: Order,
  covered: Covered,
  record: Record,
  confirmed: [Confirmation],
) -> Bool {
  every sku, line in order.lines {
    line.refunded
      >= known_units(covered_notes(record, covered), confirmed, :back, record.lines, sku)
        + if covered.canceled { line.canceled } else { 0 }
  }
}
