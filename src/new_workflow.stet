// The new workflow, which counts the units of each line in each state.
import json { Json }
import ./events { Count, Direction, Event, Instruction, Items, Name, Parcel, Units }

pub type Line {
  pub readonly ordered: Count,
  pub readonly waiting: Units,
  pub readonly shipped: Units,
  pub readonly canceled: Units,
  pub readonly returned: Units,
  pub readonly refunded: Units,  // Not a state: it counts canceled and returned units again.
}
  // Each ordered unit is in exactly one state.
  claim @waiting + @shipped + @canceled + @returned == @ordered

  // No unit is refunded twice, or while the customer has it or is waiting for it.
  claim @refunded <= @canceled + @returned

pub Line is Json

// A line that's taken over partway, when `sent` units have left and `back` of those have returned.
pub fn Line.resume(
  ordered: Count,
  sent: Units,
  back: Units,
  is_canceled: Bool,
  refunded: Units,
) -> Line {
  proved require back <= sent <= ordered
  proved require refunded <= back + if is_canceled { ordered - sent } else { 0 }

  canceled = if is_canceled { ordered - sent } else { 0 }
  Line {
    ordered,
    waiting: ordered - sent - canceled,
    shipped: sent - back,
    canceled,
    returned: back,
    refunded,
  }
}

fn Line.unrefunded(self) -> Units { @canceled + @returned - @refunded }

pub type Order {
  pub readonly paid: Bool,
  pub readonly lines: Map<Name, Line>,

  // The labels of the parcels that have left and come back, by which a repeated event is known.
  pub readonly shipments: Set<Name>,
  pub readonly returns: Set<Name>,
}
  // Nothing is shipped or refunded that wasn't paid for.
  claim @paid or every _, line in @lines { line.shipped + line.returned + line.refunded == 0 }

pub Order is Json

pub fn Order.resume(
  paid: Bool,
  take lines: Map<Name, Line>,
  take shipments: Set<Name>,
  take returns: Set<Name>,
) -> Order {
  proved require paid
    or every _, line in lines { line.shipped + line.returned + line.refunded == 0 }

  Order { paid, lines, shipments, returns }
}

pub table Refusal  | reason: Str {
  already_paid     | "it's already paid"
  not_paid         | "it isn't paid"
  already_shipped  | "that parcel has already been shipped"
  already_returned | "that parcel has already come back"
  nothing_waiting  | "nothing is waiting"
  not_ordered      | "the parcel has something that wasn't ordered"
  not_waiting      | "the parcel has more than is waiting"
  not_shipped      | "the parcel has more than the customer does"
  nothing_owed     | "nothing is owed"
  already_crossed  | "it has already crossed over"
}

// Returns the positive counts that `count` gives the lines, or none if there are none.
fn items_by(lines: Map<Name, Line>, count: fn(Line) -> Units) -> Items? {
  claim (result is none) == every _, line in lines { count(line) == 0 }
  claim if result is some(items) {
    every sku: Name {
      (items.get(sku) else 0) == if lines.get(sku) is some(line) { count(line) } else { 0 }
    }
  }

  var items = Map<Name, Count>()
  for sku, line in lines {
    if Count.of(count(line)) is some(units) { items[sku] = units }
  }

  if items.is_empty() { none } else { items }
}

fn units_of(items: Items, sku: Str) -> Units { items.get(sku) else 0 }

pub fn Order.has_waiting(self) -> Bool { @lines.any((_, line) => line.waiting > 0) }

// The units of a SKU that have ever gone that way.
pub fn Order.units_moved(self, direction: Direction, sku: Str) -> Units {
  line = @lines.get(sku) else return 0
  if direction is :sent { line.shipped + line.returned } else { line.returned }
}

fn Order.has_ordered(self, items: Items) -> Bool { items.all((sku, _) => @lines.has(sku)) }

fn Order.pay(edit self) {
  if @paid { fail Refusal.already_paid }
  if not @has_waiting() { fail Refusal.nothing_waiting }
  @paid = true
}

fn Order.ship(edit self, sent: Parcel) {
  if @shipments.has(sent.parcel) { fail Refusal.already_shipped }
  if not @paid { fail Refusal.not_paid }
  if not @has_ordered(sent.items) { fail Refusal.not_ordered }
  if @lines.any((sku, line) => units_of(sent.items, sku) > line.waiting) {
    fail Refusal.not_waiting
  }

  for sku, edit line in @lines {
    count = units_of(sent.items, sku)
    line = Line { ..line, waiting: line.waiting - count, shipped: line.shipped + count }
  }

  @shipments.add(sent.parcel)
}

fn Order.ship_rest(edit self, parcel: Name) -> Parcel {
  items = items_by(@lines, line => line.waiting) else fail Refusal.nothing_waiting
  sent = Parcel { parcel, items }
  @ship(sent)
  sent
}

fn Order.cancel(edit self) {
  if not @has_waiting() { fail Refusal.nothing_waiting }
  for _, edit line in @lines {
    line = Line { ..line, waiting: 0, canceled: line.canceled + line.waiting }
  }
}

fn Order.take_back(edit self, back: Parcel) {
  if @returns.has(back.parcel) { fail Refusal.already_returned }
  if not @has_ordered(back.items) { fail Refusal.not_ordered }
  if @lines.any((sku, line) => units_of(back.items, sku) > line.shipped) {
    fail Refusal.not_shipped
  }

  for sku, edit line in @lines {
    count = units_of(back.items, sku)
    line = Line { ..line, shipped: line.shipped - count, returned: line.returned + count }
  }

  @returns.add(back.parcel)
}

fn Order.refund(edit self) -> Items {
  if not @paid { fail Refusal.not_paid }
  owed = items_by(@lines, line => line.unrefunded()) else fail Refusal.nothing_owed
  for _, edit line in @lines {
    line = Line { ..line, refunded: line.canceled + line.returned }
  }

  owed
}

// The units of a SKU that an instruction ships, and those that it refunds.
pub spec fn ships(instruction: Instruction?, sku: Name) -> Int {
  if instruction is some(:ship(sent)) { sent.items.get(sku) else 0 } else { 0 }
}

pub spec fn refunds(instruction: Instruction?, sku: Name) -> Int {
  if instruction is some(:refund(items)) { items.get(sku) else 0 } else { 0 }
}

// Every unit that the shop is told to ship or refund is counted, and no count is ever taken back.
// With Line's claims, that rules out shipping or refunding a unit twice.
pub spec fn accounts_for(before: Order, after: Order, instruction: Instruction?) -> Bool {
  instruction is not some(:ship_rest(_) | :refund_by_hand) and every sku: Name {
    match (before.lines.get(sku), after.lines.get(sku)) {
      (some(was), some(now)) => now.ordered == was.ordered
        and now.shipped + now.returned == was.shipped + was.returned + ships(instruction, sku)
        and now.refunded == was.refunded + refunds(instruction, sku)
        and now.canceled >= was.canceled
        and now.returned >= was.returned
      (none, none) => ships(instruction, sku) == 0 and refunds(instruction, sku) == 0
      else => false
    }
  }
}

// No parcel leaves twice or comes back twice.
pub spec fn repeats_no_parcel(
  before: Order,
  event: Event,
  after: Order,
  instruction: Instruction?,
) -> Bool {
  after.shipments.has_all(before.shipments)
    and after.returns.has_all(before.returns)
    and (if instruction is some(:ship(sent)) {
      not before.shipments.has(sent.parcel) and after.shipments.has(sent.parcel)
    })
    and if event is :take_back(back) {
      not before.returns.has(back.parcel) and after.returns.has(back.parcel)
    }
}

pub spec fn has_units_waiting(order: Order) -> Bool {
  any _, line in order.lines { line.waiting > 0 }
}

pub spec fn owes_refund(order: Order) -> Bool {
  any _, line in order.lines { line.refunded < line.canceled + line.returned }
}

// The events that the new workflow has to accept. It has to refuse all others.
pub spec fn is_possible(order: Order, event: Event) -> Bool {
  match event {
    :pay => not order.paid and has_units_waiting(order)
    :ship(sent) => order.paid
      and not order.shipments.has(sent.parcel)
      and every sku, count in sent.items {
        order.lines.get(sku) is some(line) and count <= line.waiting
      }
    :ship_rest(label) =>
      order.paid and not order.shipments.has(label.parcel) and has_units_waiting(order)
    :cancel => has_units_waiting(order)
    :take_back(back) => not order.returns.has(back.parcel) and every sku, count in back.items {
      order.lines.get(sku) is some(line) and count <= line.shipped
    }
    :refund => order.paid and owes_refund(order)
    :confirm_shipment(_) | :confirm_return(_) | :confirm_refund(_) => false
  }
}

// An accepted event moves just the units that it names, and adds just its own label.
pub spec fn leads_to(before: Order, event: Event, after: Order) -> Bool {
  after.paid == (before.paid or event is :pay)
    and (every sku, was in before.lines {
      after.lines.get(sku) is some(now) and moves_units(was, event, sku, now)
    })
    and every label: Name {
      after.shipments.has(label) == (before.shipments.has(label) or sends(event, label))
        and after.returns.has(label) == (before.returns.has(label) or brings_back(event, label))
    }
}

spec fn moves_units(was: Line, event: Event, sku: Name, now: Line) -> Bool {
  shipped = match event {
    :ship(sent) => sent.items.get(sku) else 0
    :ship_rest(_) => was.waiting
    else => 0
  }

  canceled = if event is :cancel { was.waiting } else { 0 }
  returned = if event is :take_back(back) { back.items.get(sku) else 0 } else { 0 }
  now.waiting == was.waiting - shipped - canceled
    and now.shipped == was.shipped + shipped - returned
    and now.canceled == was.canceled + canceled
    and now.returned == was.returned + returned
    and now.refunded == if event is :refund { was.canceled + was.returned } else { was.refunded }
}

spec fn sends(event: Event, label: Name) -> Bool {
  match event {
    :ship(sent) => sent.parcel == label
    :ship_rest(rest) => rest.parcel == label
    else => false
  }
}

spec fn brings_back(event: Event, label: Name) -> Bool {
  event is :take_back(back) and back.parcel == label
}

pub fn Order.apply(edit self, event: Event) -> Instruction? {
  claim succeeds == is_possible(old self, event)
  claim if fails { identical(self, old self) }
  claim if succeeds { leads_to(old self, event, self) }
  claim if succeeds { accounts_for(old self, self, result) }
  claim if succeeds { repeats_no_parcel(old self, event, self, result) }

  match event {
    :pay => @pay()
    :ship(sent) => {
      @ship(sent)
      return :ship(sent)
    }
    :ship_rest(label) => return :ship(@ship_rest(label.parcel))
    :cancel => @cancel()
    :take_back(back) => @take_back(back)
    :refund => return :refund(@refund())
    :confirm_shipment(_) | :confirm_return(_) | :confirm_refund(_) => fail Refusal.already_crossed
  }

  none
}
