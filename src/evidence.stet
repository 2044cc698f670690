// Gathers what an old record's flags and notes say, and what's confirmed of its parcels, without
// yet working out any quantity.
import ./contents { Noted, total_of }
import ./contradiction { Contradiction }
import ./events { Confirmation, Count, Counts, Direction, Name }
import ./notes { are_possible, label_in, notes_inexactly, notes_parcel, unlisted_parcels }
import ./old_workflow { Record }
import ./tally { Parcels, Tallies, adds_up }

pub data NotedLine { sku: Name, ordered: Count, sent: Noted, back: Noted }

pub type Evidence {
  pub readonly paid: Bool,
  pub readonly rest_shipped: Bool,
  pub readonly rest_canceled: Bool,
  pub readonly refunded: Bool,
  pub readonly lines: List<NotedLine>,
  pub readonly shipments: Parcels,
  pub readonly returns: Parcels,
}
  claim @paid or not @refunded
  claim every i, line in @lines {
    every j in 0..i { @lines[j].sku != line.sku }
  }

pub fn Evidence.parcels(self, direction: Direction) -> read Parcels {
  match direction {
    :sent => @shipments
    :back => @returns
  }
}

pub fn Evidence.has_ordered(self, units: Counts) -> Bool {
  claim result == every sku, _ in units {
    any line in @lines { line.sku == sku }
  }

  ordered = Set.of(@lines.map(line => line.sku))
  units.all((sku, _) => ordered.has(sku))
}

// Names a mix of flags and notes that the old module never leaves behind.
fn flag_problem(record: Record, has_shipments: Bool, has_returns: Bool) -> Text? {
  has_sent = record.partial or record.shipped
  if record.shipped and record.canceled { return "marked both shipped and canceled" }
  if has_sent and not record.paid { return "marked as sent but not as paid" }
  if record.refunded and not record.paid { return "marked refunded but not paid" }
  if record.returned and not has_sent { return "marked returned, though nothing was sent" }
  if record.refunded and not (record.canceled or record.returned) {
    return "marked refunded, though nothing was canceled or returned"
  }

  if record.partial and not has_shipments { return "marked partial, with no note of a shipment" }
  if has_shipments and not record.partial {
    return "not marked partial, though a shipment is noted"
  }

  if record.returned and not has_returns { return "marked returned, with no note of a return" }
  if has_returns and not record.returned { return "not marked returned, though a return is noted" }
  none
}

// What each of the old module's flags needs to have come before it.
spec fn flags_agree(record: Record) -> Bool {
  record.partial == (any note in record.notes { label_in(note, :sent) is not none })
    and record.returned == (any note in record.notes { label_in(note, :back) is not none })
    and (if record.partial { record.paid })
    and (if record.shipped { record.paid and not record.canceled })
    and (if record.returned { record.partial or record.shipped })
    and if record.refunded { record.paid and (record.canceled or record.returned) }
}

pub fn Evidence.of(record: Record, confirmed: [Confirmation] = []) -> Evidence {
  // Many claims call this, and they'd say nothing of a record for which it didn't return.
  claim never panics
  claim terminates

  claim succeeds == (are_possible(record.notes, confirmed, record.lines) and flags_agree(record))
  claim if succeeds {
    result.paid == record.paid
      and result.rest_shipped == record.shipped
      and result.rest_canceled == record.canceled
      and result.refunded == record.refunded
  }

  claim if succeeds {
    result.lines.size == record.lines.size
      and every line in result.lines { record.lines.get(line.sku) == line.ordered }
  }

  claim if succeeds {
    every sku, _ in record.lines {
      any line in result.lines { line.sku == sku }
    }
  }

  claim if succeeds {
    every i, line in result.lines { line.sku == record.lines.keys()[i] }
  }

  // It keeps the label of every noted parcel, and makes up none.
  claim if succeeds {
    every label: Name {
      result.shipments.labels.has(label) == notes_parcel(record.notes, :sent, label)
        and result.returns.labels.has(label) == notes_parcel(record.notes, :back, label)
    }
  }

  // It counts every unit that a note or a confirmation lists, and every doubt that they leave.
  claim if succeeds {
    result.shipments.unlisted == unlisted_parcels(record.notes, confirmed, :sent, record.lines)
      and result.returns.unlisted == unlisted_parcels(record.notes, confirmed, :back, record.lines)
      and every line in result.lines {
        adds_up(line.sent, record.notes, confirmed, :sent, record.lines, line.sku)
          and adds_up(line.back, record.notes, confirmed, :back, record.lines, line.sku)
      }
  }

  claim if succeeds {
    every label: Name {
      result.shipments.inexact.has(label)
          == notes_inexactly(record.notes, confirmed, :sent, record.lines, label)
        and result.returns.inexact.has(label)
          == notes_inexactly(record.notes, confirmed, :back, record.lines, label)
    }
  }

  claim if succeeds {
    result.shipments.has_unlisted_units_of(record.notes, confirmed, :sent, record.lines)
      and result.returns.has_unlisted_units_of(record.notes, confirmed, :back, record.lines)
  }

  Tallies { sent, back } = Tallies.of(record.notes, confirmed, record.lines)
  if flag_problem(record, sent.parcels.labels.size > 0, back.parcels.labels.size > 0)
      is some(problem) {
    fail Contradiction.flags(problem)
  }

  Evidence {
    paid: record.paid,
    rest_shipped: record.shipped,
    rest_canceled: record.canceled,
    refunded: record.refunded,
    lines: record.lines.map((sku, ordered) => NotedLine {
      sku,
      ordered,
      sent: total_of(sent.totals, sku),
      back: total_of(back.totals, sku),
    }),
    shipments: sent.parcels,
    returns: back.parcels,
  }
}
