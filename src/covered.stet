// What the old module's one refund covered, if this command ordered it. The record only gains a
// flag, which doesn't say what had been canceled or returned by then.
import json { Json }
import ./contents { total_of }
import ./contradiction { Contradiction }
import ./crossing { takes_over }
import ./events { Confirmation, Counts, Name, is_name }
import ./evidence { Evidence, NotedLine }
import ./new_workflow { Order }
import ./notes { units_in_listed_parcels, label_in, notes_parcel, unlisted_parcels }
import ./old_workflow { Record }
import ./parcel_note { read_parcel }
import ./readings { Moved, Reading, allows, fullest_reading, readings_differ }
import ./tally { Tallies, Tally }

// It names parcels and not units, since their contents may only be looked up later.
pub data Covered { returns: Set<Name>, canceled: Bool }
pub Covered is Json

pub spec fn covers_just(covered: Covered, record: Record) -> Bool {
  covered.canceled == record.canceled and every label: Name {
    covered.returns.has(label) == notes_parcel(record.notes, :back, label)
  }
}

pub fn Covered.of(record: Record) -> Covered {
  claim covers_just(result, record)

  var returns = Set<Name>()
  for note in record.notes {
    if read_parcel(note, :back) is some(back) and is_name(back.label) { returns.add(back.label) }
  }

  Covered { returns, canceled: record.canceled }
}

spec fn is_covered(note: Str, covered: Covered) -> Bool {
  any label in covered.returns { label_in(note, :back) == label }
}

spec fn covered_notes(record: Record, covered: Covered) -> List<Text> {
  record.notes.filter(note => is_covered(note, covered))
}

spec fn covered_units(
  covered: Covered,
  record: Record,
  confirmed: [Confirmation],
  sku: Name,
) -> Int {
  units_in_listed_parcels(covered_notes(record, covered), confirmed, :back, record.lines, sku)
}

// No unit is owed that a covered return is known to have held, or that was canceled in time.
pub spec fn owes_nothing_covered(
  order: Order,
  covered: Covered,
  record: Record,
  confirmed: [Confirmation],
) -> Bool {
  every sku, line in order.lines {
    line.refunded
      >= covered_units(covered, record, confirmed, sku)
        + if covered.canceled { line.canceled } else { 0 }
  }
}

// Adds up just the returns that the refund covered.
fn Covered.tally_returns(self, record: Record, confirmed: [Confirmation]) -> Tally {
  claim result.covers(covered_notes(record, self), confirmed, :back, record.lines)

  notes = record.notes.filter(note => @has_return_in(note))
  tallies = Tallies.of(notes, confirmed, record.lines) catch Contradiction(_) {
    panic("leaving notes out can't make the others impossible")
  }

  tallies.back
}

fn Covered.has_return_in(self, note: Str) -> Bool {
  claim result == is_covered(note, self)

  read_parcel(note, :back) is some(back) and @returns.has(back.label)
}

// Whether the units may include all that the refund covered, once no parcel is in question. By then
// a return with unknown contents held just one unit, out of those that no note or answer places.
pub spec fn may_include(
  units: Counts,
  covered: Covered,
  record: Record,
  confirmed: [Confirmation],
  evidence: Evidence,
) -> Bool {
  opaque
  any reading: Reading {
    allows(evidence, reading)
      and includes(units, covered, record, confirmed, evidence, reading.lines)
  }
}

spec fn includes(
  units: Counts,
  covered: Covered,
  record: Record,
  confirmed: [Confirmation],
  evidence: Evidence,
  moved: [Moved],
) -> Bool {
  moved.size == evidence.lines.size
    and (every i, line in evidence.lines {
      units_beyond(units, covered, record, confirmed, evidence, line, moved[i]) >= 0
    })
    and unlisted_parcels(covered_notes(record, covered), confirmed, :back, record.lines)
      <= range_list(0, moved.size).sum(
        i => min(
          units_beyond(units, covered, record, confirmed, evidence, evidence.lines[i], moved[i]),
          moved[i].back - evidence.lines[i].back.at_least,
        )
      )
}

// How many more of a line's units there are than the refund is known to have covered.
spec fn units_beyond(
  units: Counts,
  covered: Covered,
  record: Record,
  confirmed: [Confirmation],
  evidence: Evidence,
  line: NotedLine,
  moved: Moved,
) -> Int {
  canceled = if covered.canceled and evidence.rest_canceled { line.ordered - moved.sent } else { 0 }
  (units.get(line.sku) else 0) - canceled - covered_units(covered, record, confirmed, line.sku)
}

// `evidence` is that of the whole record.
pub fn Covered.may_be_among(
  self,
  units: Counts,
  record: Record,
  confirmed: [Confirmation],
  evidence: Evidence,
) -> Bool {
  proved require not readings_differ(evidence, :sent), not readings_differ(evidence, :back)
  claim result == may_include(units, self, record, confirmed, evidence)

  reading = fullest_reading(evidence) catch Contradiction(_) { return false }
  prove every other: Reading {
    if allows(evidence, other) { other.lines == reading.lines }
  }

  paid_for = @tally_returns(record, confirmed)
  var unplaced = 0
  for i, line in evidence.lines {
    invariant every j in 0..i {
      units_beyond(units, self, record, confirmed, evidence, evidence.lines[j], reading.lines[j])
        >= 0
    }

    invariant unplaced == range_list(0, i).sum(
      j => min(
        units_beyond(units, self, record, confirmed, evidence, evidence.lines[j], reading.lines[j]),
        reading.lines[j].back - evidence.lines[j].back.at_least,
      )
    )

    moved = reading.lines[i]
    canceled = if @canceled and evidence.rest_canceled { line.ordered - moved.sent } else { 0 }
    others = (units.get(line.sku) else 0) - canceled - total_of(paid_for.totals, line.sku).at_least
    if others < 0 { return false }
    unplaced += min(others, moved.back - line.back.at_least)
  }

  unplaced >= paid_for.parcels.unlisted
}

pub proof fn included_units_are_not_owed(
  order: Order,
  units: Counts,
  covered: Covered,
  record: Record,
  confirmed: [Confirmation],
  evidence: Evidence,
) {
  require may_include(units, covered, record, confirmed, evidence),
    takes_over(order, evidence, units)
  claim owes_nothing_covered(order, covered, record, confirmed)
}
