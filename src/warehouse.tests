// Runs made-up histories through both workflows, beside a model that tracks every single unit.
// The model is the truth that the old flags only hint at, and calls none of the program's code.
import json
import ./book { Book }
import ./entry { Entry }
import ./events { Counts, Event, Items, PaidBack, Parcel }
import ./old_workflow { OldWorkflow, Record }
import ./questions { Question }
import ./samples { items }

type State = waiting | shipped | canceled | returned
data Unit { sku: Text, state: State = :waiting, is_refunded: Bool = false }
data Warehouse { units: List<Unit>, is_paid: Bool = false, parcels: Set<Text> = Set() }

fn Warehouse.count(self, sku: Str, state: State) -> Int {
  @units.count(unit => unit.sku == sku and unit.state == state)
}

fn Warehouse.move_items(edit self, contents: Items, from: State, to: State) -> Bool {
  if contents.any((sku, count) => @count(sku, from) < count) { return false }
  for sku, count in contents {
    for _ in 0..count {
      at = @units.find_where(unit => unit.sku == sku and unit.state == from) else panic("counted")
      @units[at].state = to
    }
  }

  true
}

fn Warehouse.move_waiting(edit self, to: State) -> Bool {
  had_any = @units.any(unit => unit.state == :waiting)
  for edit unit in @units {
    if unit.state == :waiting { unit.state = to }
  }

  had_any
}

// Returns the warehouse after the event, or none if the event is impossible or changes nothing.
fn Warehouse.after(self, event: Event) -> Warehouse? {
  var next = copy self
  is_possible = match event {
    :pay => {
      next.is_paid = true
      not @is_paid and @units.any(unit => unit.state == :waiting)
    }
    :ship(sent) =>
      @is_paid and next.use_label(sent.parcel) and next.move_items(sent.items, :waiting, :shipped)
    :ship_rest(label) => @is_paid and next.use_label(label.parcel) and next.move_waiting(:shipped)
    :cancel => next.move_waiting(:canceled)
    :take_back(back) =>
      next.use_label(back.parcel) and next.move_items(back.items, :shipped, :returned)
    :refund => {
      for edit unit in next.units { unit.is_refunded = unit.state is :canceled | :returned }
      @is_paid and next.units != @units
    }
    :confirm_shipment(_) | :confirm_return(_) | :confirm_refund(_) => false
  }

  if is_possible { next } else { none }
}

fn Warehouse.use_label(edit self, label: Str) -> Bool {
  is_new = not @parcels.has(label)
  @parcels.add(label)
  is_new
}

table Contents | counts: Str   | uncounted: Str | untidy: Str {
  mug          | "MUG=1"       | "MUG"          | "1 X Mug"
  mugs         | "MUG=2"       | "MUG"          | "2x mug"
  tee          | "TEE=1"       | "TEE"          | "1 TEE"
  both         | "MUG=1 TEE=1" | "MUG, TEE"     | "mug, 1X tee"
}

// How well the packer notes a parcel's contents, before the handover.
type Care = counted | uncounted | untidy | blank

type Step =
  | pay
  | ship(Contents, Care)
  | ship_rest
  | cancel
  | take_back(Contents, Care)
  | refund
  | repeat(u8)

fn event_for(step: Step, earlier: [Event]) -> Event {
  parcel = "P{earlier.size}"
  match step {
    :pay => :pay
    :ship(contents, _) => :ship(Parcel { parcel, items: items(contents.counts) })
    :ship_rest => samples.ship_rest(parcel)
    :cancel => :cancel
    :take_back(contents, _) => :take_back(Parcel { parcel, items: items(contents.counts) })
    :refund => :refund
    :repeat(pick) => if earlier.is_empty() { :pay } else { earlier[Int(pick) % earlier.size] }
  }
}

fn blur_last_note(edit record: Record, step: Step) {
  (:ship(contents, care) | :take_back(contents, care)) = step else return
  edit note = record.notes[record.notes.size - 1]
  heading = "{note.cut(':').0}"
  match care {
    :counted => {}
    :uncounted => note = "{heading}: {contents.uncounted}"
    :untidy => note = "{heading}: {contents.untidy}"
    :blank => note = heading
  }
}

// Whether a book would be refused, if it had this entry with this record.
fn is_refused_with(entry: Entry, record: Record) -> Bool {
  changed = json.encode(entry).replace(json.encode(entry.record), json.encode(record))
  json.decode_strict<Book>(`{"orders": {"A": ` + changed + "}}").find_mismatch() is not none
}

// If the old system handles the event behind a crossed order's back, the command has to notice.
fn expect_noticed(entry: Entry, warehouse: Warehouse, event: Event) {
  record = OldWorkflow.apply(entry.record, event) catch _ { return }
  canceled_nothing = record.canceled and warehouse.units.all(unit => unit.state != :canceled)
  expect is_refused_with(entry, record) == not (event is :refund and canceled_nothing)
}

fn expect_truth(entry: Entry, warehouse: Warehouse) {
  expect not is_refused_with(entry, entry.record)
  expect json.decode_strict<Entry>(json.pretty(json.encode(entry))) == entry
  expect entry.standing is not :held(_)
  :crossed(order) = entry.standing else return
  expect order.paid == warehouse.is_paid and order.lines.size == 2
  for sku, line in order.lines {
    expect [line.waiting, line.shipped, line.canceled, line.returned]
      == State.all.map(state => warehouse.count(sku, state))
    expect line.refunded == warehouse.units.count(unit => unit.sku == sku and unit.is_refunded)
  }
}

// Looks the answer up, in the events that really happened.
fn true_answer(question: Question, warehouse: Warehouse, history: [Event]) -> Event {
  if question is :contents(_, label) {
    for event in history {
      if event is :ship(sent) and sent.parcel == label { return :confirm_shipment(sent) }
      if event is :take_back(back) and back.parcel == label { return :confirm_return(back) }
    }

    panic("it asked about a parcel that never moved")
  }

  var refunded: Counts = Map()
  for unit in warehouse.units {
    if unit.is_refunded { refunded[unit.sku] = (refunded.get(unit.sku) else 0) + 1 }
  }

  :confirm_refund(PaidBack { items: refunded })
}

test "an order that crosses has its true quantities, then and ever after" (
  is_prepaid: Bool,
  before: List<Step>,
  after: List<(Step, u8?)>,  // The number picks a question to answer before the step.
) {
  units = ["MUG", "MUG", "MUG", "TEE"].map(sku => Unit { sku })
  var warehouse = Warehouse { units, is_paid: is_prepaid }
  var record = Record { lines: items("MUG=3 TEE=1"), paid: is_prepaid }
  var history = List<Event>()

  for step in before {
    event = event_for(step, history)
    next = warehouse.after(event) else continue
    record = OldWorkflow.apply(record, event) catch _ { continue }
    blur_last_note(edit record, step)
    warehouse = next
    history.push(event)
  }

  var entry = Entry.new(record)
  entry.hand_over()
  expect_truth(entry, warehouse)

  for (step, pick) in after {
    questions = entry.questions()
    if pick is some(number) and not questions.is_empty() {
      question = questions[Int(number) % questions.size]
      answer = true_answer(question, warehouse, history)
      is_too_early = question is :refund and questions.size > 1
      expect (entry.follow(answer).decision == :accepted(none)) == not is_too_early
      history.push(answer)
      expect_truth(entry, warehouse)
    }

    event = event_for(step, history)
    next = warehouse.after(event)
    has_crossed = entry.standing is :crossed(_)
    if has_crossed and next is not none { expect_noticed(entry, warehouse, event) }

    // The old module can't count, so it relies on packers not to ask for the impossible.
    if next is none and not has_crossed and step is not :repeat(_) { continue }

    is_accepted = entry.follow(event).decision is :accepted(_)
    if has_crossed { expect is_accepted == (next is not none) }
    if is_accepted {
      warehouse = next else panic("an event was handled twice")
      history.push(event)
    }

    expect_truth(entry, warehouse)
  }

  for question in entry.questions() { _ = entry.follow(true_answer(question, warehouse, history)) }
  expect entry.standing is :crossed(_)
  expect_truth(entry, warehouse)
}
