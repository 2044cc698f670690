// Words what the command prints.
import printf
import ./book { Book }
import ./events { Event, Instruction, Items, Name, Notice }
import ./new_workflow { Line, Order }
import ./outcome { Decision, Outcome }
import ./questions { Question }

fn describe_line(line: Line) -> Text {
  states = [
    (line.waiting, "waiting"),
    (line.shipped, "shipped"),
    (line.canceled, "canceled"),
    (line.returned, "returned"),
  ]
  counts = states.filter(((units, _)) => units > 0).map(((units, state)) => "{units} {state}")
  refunds = if line.refunded > 0 { " ({line.refunded} refunded)" } else { "" }
  "{counts.join(", ")}{refunds}"
}

fn describe_order(order: Order) -> Text {
  lines = order.lines.map((sku, line) => "{sku} {describe_line(line)}")
  "{if order.paid { "paid" } else { "unpaid" }}; {lines.join("; ")}"
}

// Notes are other people's text, so each row is made safe for a terminal.
pub fn section(title: Str, rows: [Text]) -> Text {
  var text = "{title} ({rows.size})\n"
  for row in rows { text.add("  {printf.replace_control_chars(row)}\n") }
  text
}

// Lists those of these orders that have crossed, and explains the others.
pub fn standings(book: Book, ids: [Name], when: Str = "") -> Text {
  var crossed = List<Text>(), left = List<Text>()
  for id in ids {
    match book.orders[id].standing {
      :crossed(order) => crossed.push("{id}: {describe_order(order)}")
      :ambiguous(readings) =>
        left.push("{id}: two readings: {readings.first}, or {readings.second}")
      :held(reason) => left.push("{id}: held for review: {reason}")
      :unexamined => left.push("{id}: not examined yet")
    }
  }

  section("Crossed over{when}", crossed) + "\n" + section("Left behind{when}", left)
}

fn describe_question(question: Question) -> Text {
  match question {
    :contents(direction, label) => "what was in {direction.noun} {label}?"
    :refund => "which units have been refunded?"
  }
}

pub fn to_look_up(book: Book) -> Text {
  var rows = List<Text>()
  for id, entry in book.orders {
    for question in entry.questions() { rows.push("{id}: {describe_question(question)}") }
  }

  section("To look up", rows)
}

fn describe_items(items: Items) -> Text { items.map((sku, count) => "{count} x {sku}").join(", ") }

fn describe_event(event: Event) -> Text {
  match event {
    :pay => "pay"
    :ship(sent) => "ship {sent.parcel}"
    :ship_rest(label) => "ship_rest {label.parcel}"
    :cancel => "cancel"
    :take_back(back) => "return {back.parcel}"
    :refund => "refund"
    :confirm_shipment(sent) => "confirm_shipment {sent.parcel}"
    :confirm_return(back) => "confirm_return {back.parcel}"
    :confirm_refund(_) => "confirm_refund"
  }
}

fn describe_instruction(instruction: Instruction) -> Text {
  match instruction {
    :ship(sent) => "SHIP {describe_items(sent.items)}"
    :refund(items) => "REFUND {describe_items(items)}"
    :ship_rest(_) => "SHIP whatever is left"
    :refund_by_hand => "REFUND whatever is canceled or returned"
  }
}

fn describe_decision(decision: Decision) -> Text {
  match decision {
    :accepted(some(instruction)) => describe_instruction(instruction)
    :accepted(none) => "recorded"
    :refused(reason) => "refused, {reason}"
  }
}

// The outcome is none if the book has no such order.
pub fn event_row(notice: Notice, outcome: Outcome?) -> Text {
  heading = "{notice.order} {describe_event(notice.event.value)}"
  Outcome { decided_by, decision, dissent, has_just_crossed } =
    outcome else return "{heading}: refused, there's no such order"

  remark = match dissent {
    some(:accepted(_)) => " (the old module would have allowed it)"
    some(:refused(reason)) => " (the old module would have refused: {reason})"
    none => if has_just_crossed { " (the order now crosses over)" } else { "" }
  }

  "{heading} [{decided_by.name}]: {describe_decision(decision)}{remark}"
}
