// Works out whether the evidence about an old order allows one reading, two or none.
//
// It never searches. Any reading can be reached from the fullest one, in which as much as possible
// was sent and returned, by taking away one unit at a time. So the fullest is the only reading
// exactly when no single unit can be taken away from it.
import ./contents { Noted }
import ./contradiction { Contradiction }
import ./events { Direction, Items, Units }
import ./evidence { Evidence, NotedLine }
import ./tally { Parcels }

// How many of a line's units have left the warehouse, and how many of those came back.
pub data Moved { sent: Units, back: Units }

fn Moved.units(self, direction: Direction) -> Units {
  match direction {
    :sent => @sent
    :back => @back
  }
}

// What the old module's one refund paid for. It's `partial` if it came before the last
// cancellation or return.
pub type Refund = not_made | complete | partial

// One account of what happened to an order. Its lines are in the same order as the evidence's.
pub data Reading { lines: List<Moved>, refund: Refund }

pub type Verdict = one(Reading) | two(Reading, Reading)

// Whether the reading is an account that the old module could have recorded as this evidence.
pub spec fn allows(evidence: Evidence, reading: Reading) -> Bool {
  reading.lines.size == evidence.lines.size
    and (every i, line in evidence.lines { allows_line(evidence, line, reading.lines[i]) })
    // A parcel is never empty, even if nobody listed what was in it.
    and reading.lines.sum(moved => moved.sent)
      >= evidence.lines.sum(line => line.sent.at_least) + evidence.shipments.unlisted
    and reading.lines.sum(moved => moved.back)
      >= evidence.lines.sum(line => line.back.at_least) + evidence.returns.unlisted
    and allows_refund(evidence, reading.refund)
}

spec fn allows_line(evidence: Evidence, line: NotedLine, moved: Moved) -> Bool {
  moved.back <= moved.sent <= line.ordered
    and (evidence.paid or moved.sent == 0)
    and fits_notes(moved.back, line.back, evidence.returns)
    and if evidence.rest_shipped {
      line.sent.at_least <= moved.sent == line.ordered
    } else {
      fits_notes(moved.sent, line.sent, evidence.shipments)
    }
}

spec fn fits_notes(units: Int, noted: Noted, parcels: Parcels) -> Bool {
  units == noted.at_least
    or (units > noted.at_least and (noted.is_uncounted or parcels.unlisted > 0))
}

spec fn allows_refund(evidence: Evidence, refund: Refund) -> Bool {
  reasons = evidence.returns.labels.size + if evidence.rest_canceled { 1 } else { 0 }
  match refund {
    :not_made => not evidence.refunded
    :complete => evidence.refunded
    :partial => evidence.refunded and reasons >= 2
  }
}

// Whether one reading has all these units waiting, for a parcel that's to be sent, or with the
// customer, for one that comes back.
pub spec fn some_reading_has(evidence: Evidence, direction: Direction, items: Items) -> Bool {
  (every sku, _ in items {
    any line in evidence.lines { line.sku == sku }
  })
    and any reading: Reading {
      allows(evidence, reading) and leaves(evidence, reading, direction, items)
    }
}

// Whether there's a reading, and each one has all these units waiting.
pub spec fn every_reading_has_waiting(evidence: Evidence, items: Items) -> Bool {
  some_reading_has(evidence, :sent, items) and every reading: Reading {
    if allows(evidence, reading) { leaves(evidence, reading, :sent, items) }
  }
}

pub spec fn some_reading_has_any_waiting(evidence: Evidence) -> Bool {
  any reading: Reading {
    allows(evidence, reading)
      and any i, line in evidence.lines { units_ready(evidence, line, reading.lines[i], :sent) > 0 }
  }
}

// Whether two readings disagree on how many of a line's units went that way.
pub spec fn readings_differ(evidence: Evidence, direction: Direction) -> Bool {
  any first: Reading {
    any second: Reading {
      allows(evidence, first) and allows(evidence, second) and any i in 0..evidence.lines.size {
        first.lines[i].units(direction) != second.lines[i].units(direction)
      }
    }
  }
}

pub spec fn readings_differ_on_refund(evidence: Evidence) -> Bool {
  any first: Reading {
    any second: Reading {
      allows(evidence, first) and allows(evidence, second) and first.refund != second.refund
    }
  }
}

spec fn leaves(evidence: Evidence, reading: Reading, direction: Direction, items: Items) -> Bool {
  every i, line in evidence.lines {
    (items.get(line.sku) else 0) <= units_ready(evidence, line, reading.lines[i], direction)
  }
}

spec fn units_ready(
  evidence: Evidence,
  line: NotedLine,
  moved: Moved,
  direction: Direction,
) -> Int {
  match direction {
    :sent => if evidence.rest_canceled { 0 } else { line.ordered - moved.sent }
    :back => moved.sent - moved.back
  }
}

fn most_moved(evidence: Evidence, line: NotedLine) -> Moved {
  sent = if not evidence.paid {
    0
  } else if evidence.rest_shipped or line.sent.is_uncounted or evidence.shipments.unlisted > 0 {
    line.ordered
  } else {
    line.sent.at_least
  }

  may_be_more = line.back.is_uncounted or evidence.returns.unlisted > 0
  Moved { sent, back: if may_be_more { sent } else { line.back.at_least } }
}

fn least_sent(evidence: Evidence, line: NotedLine) -> Units {
  if evidence.rest_shipped { max(line.ordered, line.sent.at_least) } else { line.sent.at_least }
}

// Adds in 128 bits, since each line may have as many units as an Int holds.
fn total<T>(items: [T], units: fn(T) -> Units) -> i128 {
  claim result == items.sum(item => units(item))

  var sum: i128 = 0
  for item in items { sum += units(item) }
  sum
}

// The units that were sent, and those that came back, beyond the fewest that the notes account for.
fn spare_units(evidence: Evidence, lines: [Moved]) -> (i128, i128) {
  sent = total(lines, moved => moved.sent)
    - total(evidence.lines, line => line.sent.at_least)
    - evidence.shipments.unlisted
  back = total(lines, moved => moved.back)
    - total(evidence.lines, line => line.back.at_least)
    - evidence.returns.unlisted
  (sent, back)
}

fn may_be_partly_refunded(evidence: Evidence) -> Bool {
  returns = evidence.returns.labels.size
  evidence.refunded and (returns >= 2 or (returns == 1 and evidence.rest_canceled))
}

fn Reading.with_line(self, at: Size, moved: Moved) -> Reading {
  var lines = copy @lines
  lines[at] = moved
  Reading { lines, refund: @refund }
}

// Fails if the evidence allows no reading.
pub fn fullest_reading(evidence: Evidence) -> Reading {
  claim if succeeds { allows(evidence, result) and result.refund != :partial }
  claim every other: Reading {
    if allows(evidence, other) {
      succeeds and every i, moved in other.lines {
        moved.sent <= result.lines[i].sent and moved.back <= result.lines[i].back
      }
    }
  }

  lines = evidence.lines.map(line => most_moved(evidence, line))
  (spare_sent, spare_back) = spare_units(evidence, lines)
  if spare_sent < 0 { fail Contradiction.too_many_shipped }
  for i, line in evidence.lines {
    least = least_sent(evidence, line)
    if not (least <= lines[i].sent <= line.ordered) { fail Contradiction.too_many_shipped }
  }

  if spare_back < 0 { fail Contradiction.too_many_returned }
  for i, line in evidence.lines {
    if not (line.back.at_least <= lines[i].back <= lines[i].sent) {
      fail Contradiction.too_many_returned
    }
  }

  Reading { lines, refund: if evidence.refunded { :complete } else { :not_made } }
}

// Whether the notes name more of a SKU going that way than any reading has.
pub spec fn names_too_many(evidence: Evidence, direction: Direction) -> Bool {
  any i, line in evidence.lines {
    noted = if direction is :sent { line.sent } else { line.back }
    named = noted.at_least + evidence.parcels(direction).units_in_unlisted(line.sku)
    every reading: Reading {
      if allows(evidence, reading) { reading.lines[i].units(direction) < named }
    }
  }
}

pub spec fn has_excess(evidence: Evidence) -> Bool {
  names_too_many(evidence, :sent) or names_too_many(evidence, :back)
}

// Finds why the evidence allows no reading, or else whether the notes name more of a SKU than any
// reading has, once the items beside unclear ones are added.
pub fn find_contradiction(evidence: Evidence) -> Contradiction? {
  claim if any reading: Reading { allows(evidence, reading) } {
    (result is not none) == has_excess(evidence)
      and (result is some(:too_many_shipped)) == names_too_many(evidence, :sent)
  } else {
    result is not none
  }

  fullest = fullest_reading(evidence) catch no_reading { return no_reading }
  for i, line in evidence.lines {
    if evidence.shipments.units_in_unlisted(line.sku) > fullest.lines[i].sent - line.sent.at_least {
      return :too_many_shipped
    }
  }

  for i, line in evidence.lines {
    if evidence.returns.units_in_unlisted(line.sku) > fullest.lines[i].back - line.back.at_least {
      return :too_many_returned
    }
  }

  none
}

// Fails if the evidence allows no reading.
pub fn judge(evidence: Evidence) -> Verdict {
  claim if fails {
    every reading: Reading { not allows(evidence, reading) }
  }

  claim if succeeds and result is :one(only) {
    allows(evidence, only) and every other: Reading {
      if allows(evidence, other) { other == only }
    }
  }

  claim if succeeds and result is :two(first, second) {
    allows(evidence, first) and allows(evidence, second) and first != second
  }

  fullest = fullest_reading(evidence)
  (spare_sent, spare_back) = spare_units(evidence, fullest.lines)
  for i, line in evidence.lines {
    Moved { sent, back } = fullest.lines[i]
    if spare_back > 0 and back > line.back.at_least {
      return :two(fullest, fullest.with_line(i, Moved { sent, back: back - 1 }))
    }

    if spare_sent > 0 and not evidence.rest_shipped and sent > max(line.sent.at_least, back) {
      return :two(fullest, fullest.with_line(i, Moved { sent: sent - 1, back }))
    }
  }

  if may_be_partly_refunded(evidence) {
    return :two(fullest, Reading { ..fullest, refund: :partial })
  }

  :one(fullest)
}

// The most that a line can have moved, if these units are still there for a parcel to take.
fn most_moved_leaving(
  evidence: Evidence,
  line: NotedLine,
  direction: Direction,
  units: Units,
) -> Moved? {
  claim if result is some(most) {
    allows_line(evidence, line, most) and units <= units_ready(evidence, line, most, direction)
  }

  claim every other: Moved {
    if allows_line(evidence, line, other)
        and units <= units_ready(evidence, line, other, direction) {
      result is some(most) and other.sent <= most.sent and other.back <= most.back
    }
  }

  fullest = most_moved(evidence, line)
  (waiting, with_customer) = if direction is :sent { (units, 0) } else { (0, units) }
  if waiting > 0 and evidence.rest_canceled { return none }

  sent = min(fullest.sent, line.ordered - waiting)
  if sent < least_sent(evidence, line) { return none }

  back = min(fullest.back, sent - with_customer)
  if back < line.back.at_least { return none }
  Moved { sent, back }
}

// If any reading leaves these items for a parcel, the fullest one that leaves them is a reading
// too.
pub fn could_pack(evidence: Evidence, direction: Direction, items: Items) -> Bool {
  claim result == some_reading_has(evidence, direction, items)

  if not evidence.has_ordered(items) { return false }

  var lines = List<Moved>()
  for at, line in evidence.lines {
    invariant lines.size == at
    invariant every i, most in lines {
      allows_line(evidence, evidence.lines[i], most)
        and (items.get(evidence.lines[i].sku) else 0)
          <= units_ready(evidence, evidence.lines[i], most, direction)
    }

    invariant every reading: Reading {
      if allows(evidence, reading) and leaves(evidence, reading, direction, items) {
        every i, most in lines {
          reading.lines[i].sent <= most.sent and reading.lines[i].back <= most.back
        }
      }
    }

    units = items.get(line.sku) else 0
    lines.push(most_moved_leaving(evidence, line, direction, units) else return false)
  }

  (spare_sent, spare_back) = spare_units(evidence, lines)
  spec fullest = Reading { lines, refund: if evidence.refunded { :complete } else { :not_made } }
  prove leaves(evidence, fullest, direction, items)
  prove allows(evidence, fullest) == (spare_sent >= 0 and spare_back >= 0)
  spare_sent >= 0 and spare_back >= 0
}

// No reading has less waiting than the fullest one.
pub fn is_surely_waiting(evidence: Evidence, items: Items) -> Bool {
  claim result == every_reading_has_waiting(evidence, items)

  fullest = fullest_reading(evidence) catch Contradiction(_) { return false }
  for i, line in evidence.lines {
    if (items.get(line.sku) else 0) > line.ordered - fullest.lines[i].sent { return false }
  }

  could_pack(evidence, :sent, items)
}

// Whether the fullest reading could do with one unit fewer in that direction.
pub fn is_in_doubt(evidence: Evidence, direction: Direction) -> Bool {
  claim result == readings_differ(evidence, direction)

  fullest = fullest_reading(evidence) catch Contradiction(_) { return false }
  (spare_sent, spare_back) = spare_units(evidence, fullest.lines)
  for i, line in evidence.lines {
    Moved { sent, back } = fullest.lines[i]
    may_be_fewer_back = spare_back > 0 and back > line.back.at_least
    may_be_fewer = match direction {
      // If all that was sent came back, a unit that wasn't sent didn't come back either.
      :sent =>
        spare_sent > 0 and sent > least_sent(evidence, line) and (sent > back or may_be_fewer_back)
      :back => may_be_fewer_back
    }

    if may_be_fewer {
      spec fewer = match direction {
        :sent => Moved { sent: sent - 1, back: min(back, sent - 1) }
        :back => Moved { sent, back: back - 1 }
      }

      prove allows(evidence, fullest.with_line(i, fewer))
      prove fullest.with_line(i, fewer).lines[i].units(direction)
        != fullest.lines[i].units(direction)
      return true
    }
  }

  false
}

pub fn is_refund_in_doubt(evidence: Evidence) -> Bool {
  claim result == readings_differ_on_refund(evidence)

  fullest = fullest_reading(evidence) catch Contradiction(_) { return false }
  prove allows(evidence, Reading { ..fullest, refund: :partial })
    == may_be_partly_refunded(evidence)
  may_be_partly_refunded(evidence)
}

pub fn may_have_waiting(evidence: Evidence) -> Bool {
  claim result == some_reading_has_any_waiting(evidence)

  if evidence.rest_canceled { return false }
  fullest = fullest_reading(evidence) catch Contradiction(_) { return false }
  for i, line in evidence.lines {
    if fullest.lines[i].sent < line.ordered { return true }
  }

  is_in_doubt(evidence, :sent)
}
