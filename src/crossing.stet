// Turns an old order into a new one, if its records allow exactly one reading, or if a confirmed
// refund settles all that they differ on.
import ./contradiction { Contradiction }
import ./events { Counts, Name, Units }
import ./evidence { Evidence, NotedLine }
import ./new_workflow { Line, Order }
import ./readings { Moved, Reading, Refund, allows, fullest_reading, judge, readings_differ }

// Two accounts of an order that its records can't tell apart. Each has only what differs.
pub data Ambiguous { first: Text, second: Text }

// Whether the new line has just the units that an account of the old one gives it.
spec fn carries_on(
  line: Line,
  evidence: Evidence,
  noted: NotedLine,
  moved: Moved,
  paid_back: Counts?,
) -> Bool {
  line.ordered == noted.ordered
    and line.shipped + line.returned == moved.sent
    and line.returned == moved.back
    and (if evidence.rest_canceled { line.waiting == 0 } else { line.canceled == 0 })
    and line.refunded
      == if paid_back is some(units) {
        units.get(noted.sku) else 0
      } else if evidence.refunded {
        line.canceled + line.returned
      } else {
        0
      }
}

pub spec fn has_one_reading(evidence: Evidence) -> Bool {
  any only: Reading {
    allows(evidence, only) and every other: Reading {
      if allows(evidence, other) { other == only }
    }
  }
}

pub spec fn has_no_reading(evidence: Evidence) -> Bool {
  every reading: Reading { not allows(evidence, reading) }
}

// Whatever really happened, no unit that was sent is waiting again, no unit that was refunded is
// owed again, and none that's owed is forgotten. The order gains no line, and it still knows the
// parcels that the old module noted. `paid_back` is the confirmed refund, if there is one.
pub spec fn takes_over(order: Order, evidence: Evidence, paid_back: Counts?) -> Bool {
  order.lines.size == evidence.lines.size
    and (every sku, _ in order.lines {
      any noted in evidence.lines { noted.sku == sku }
    })
    and order.paid == evidence.paid
    and order.shipments == evidence.shipments.labels
    and order.returns == evidence.returns.labels
    and every truth: Reading {
      if allows(evidence, truth) {
        (truth.refund != :partial or paid_back is not none) and every i, noted in evidence.lines {
          order.lines.get(noted.sku) is some(line)
            and carries_on(line, evidence, noted, truth.lines[i], paid_back)
        }
      }
    }
}

// Fails with Ambiguous if there are two readings, and with a Contradiction if there's none.
pub fn cross(evidence: Evidence) -> Order {
  claim succeeds == has_one_reading(evidence)
  claim (fails Contradiction) == has_no_reading(evidence)
  claim if succeeds { takes_over(result, evidence, none) }

  reading = match judge(evidence) {
    :one(only) => only
    :two(first, second) => fail Ambiguous {
      first: describe(evidence, first, unlike: second),
      second: describe(evidence, second, unlike: first),
    }
  }

  resume(evidence, reading, paid_back: none)
}

// Whether a reading has all these units canceled or returned. The old module can only have refunded
// nothing if it canceled an order that had nothing left.
pub spec fn could_have_refunded(evidence: Evidence, units: Counts) -> Bool {
  (every sku, _ in units {
    any noted in evidence.lines { noted.sku == sku }
  })
    and any reading: Reading {
      allows(evidence, reading) and earns(evidence, reading, units)
    }
}

spec fn earns(evidence: Evidence, reading: Reading, units: Counts) -> Bool {
  (if units.is_empty() { evidence.rest_canceled }) and every i, noted in evidence.lines {
    canceled = if evidence.rest_canceled { noted.ordered - reading.lines[i].sent } else { 0 }
    (units.get(noted.sku) else 0) <= canceled + reading.lines[i].back
      and if units.is_empty() { canceled == 0 }
  }
}

// Crosses with just these units refunded. Returns none if they can't have been.
pub fn cross_with_refund(evidence: Evidence, units: Counts) -> Order? {
  proved require evidence.refunded
  proved require not readings_differ(evidence, :sent), not readings_differ(evidence, :back)
  claim (result is not none) == could_have_refunded(evidence, units)
  claim if result is some(order) { takes_over(order, evidence, units) }

  reading = fullest_reading(evidence) catch Contradiction(_) { return none }
  if not evidence.has_ordered(units) { return none }
  if units.is_empty() and not evidence.rest_canceled { return none }
  for i, noted in evidence.lines {
    moved = reading.lines[i]
    if (units.get(noted.sku) else 0) > refundable(evidence, noted, moved) { return none }
    if units.is_empty() and moved.sent < noted.ordered { return none }
  }

  resume(evidence, reading, units)
}

fn refundable(evidence: Evidence, noted: NotedLine, moved: Moved) -> Units {
  moved.back + if evidence.rest_canceled { noted.ordered - moved.sent } else { 0 }
}

fn resume(evidence: Evidence, reading: Reading, paid_back: Counts?) -> Order {
  proved require allows(evidence, reading)
  proved require every other: Reading {
    if allows(evidence, other) {
      other.lines == reading.lines and (other.refund != :partial or paid_back is not none)
    }
  }

  proved require if paid_back is some(units) {
    evidence.refunded and earns(evidence, reading, units)
  }

  claim takes_over(result, evidence, paid_back)

  var lines = Map<Name, Line>()
  for i, noted in evidence.lines {
    invariant lines.size == i

    // The order gains no line.
    invariant every sku, _ in lines {
      any j in 0..i { evidence.lines[j].sku == sku }
    }

    // The SKUs are distinct, so no line replaces an earlier one.
    invariant every j in i..evidence.lines.size { not lines.has(evidence.lines[j].sku) }

    // Each line so far has the reading's units.
    invariant every j in 0..i {
      lines.get(evidence.lines[j].sku) is some(line)
        and carries_on(line, evidence, evidence.lines[j], reading.lines[j], paid_back)
    }

    moved = reading.lines[i]
    refunded = match paid_back {
      some(units) => units.get(noted.sku) else 0
      none => if evidence.refunded { refundable(evidence, noted, moved) } else { 0 }
    }

    lines[noted.sku] =
      Line.resume(noted.ordered, moved.sent, moved.back, evidence.rest_canceled, refunded)
  }

  Order.resume(evidence.paid, lines, evidence.shipments.labels, evidence.returns.labels)
}

fn describe(evidence: Evidence, reading: Reading, unlike: Reading) -> Text {
  for i, noted in evidence.lines {
    moved = reading.lines[i]
    other = unlike.lines[i]
    if moved.sent != other.sent {
      return "{moved.sent} of {noted.ordered} {noted.sku} went out"
    }

    if moved.back != other.back { return "{moved.back} of {moved.sent} {noted.sku} came back" }
  }

  describe_refund(reading.refund)
}

table describe_refund(refund: Refund) -> Str {
  :not_made => "there was no refund"
  :complete => "the refund covered everything"
  :partial  => "the refund came before the last cancellation or return"
}

pub proof fn noted_return_is_counted(order: Order, evidence: Evidence) {
  require has_one_reading(evidence), takes_over(order, evidence, none)
  claim if evidence.returns.unlisted > 0
      or any noted in evidence.lines { noted.back.at_least > 0 } {
    any _, line in order.lines { line.returned > 0 }
  }
}

pub proof fn confirmed_refund_is_counted(order: Order, evidence: Evidence, units: Counts) {
  require could_have_refunded(evidence, units), takes_over(order, evidence, units)
  claim if units.is_empty() {
    evidence.rest_canceled and every _, line in order.lines { line.canceled == 0 }
  } else {
    any _, line in order.lines { line.refunded > 0 }
  }

  prove every sku, count in units { order.lines.get(sku)?.refunded == count }
}
