// Words what the command prints.
import printf
import ./book { Book }
import ./new_workflow { Line, Order }

fn describe_line(line: Line) -> Text {
  states = [
    (line.waiting, "waiting"),
    (line.shipped, "shipped"),
    (line.canceled, "canceled"),
    (line.returned, "returned"),
  ]
  counts = states.filter(((units, _)) => units > 0).map(((units, state)) => "{units} {state}")
  refunds = if line.refunded > 0 { " ({line.refunded} refunded)" } else { "" }
  "{counts.join(", ")}{refunds}"
}

fn describe_order(order: Order) -> Text {
  lines = order.lines.map((sku, line) => "{sku} {describe_line(line)}")
  "{if order.paid { "paid" } else { "unpaid" }}; {lines.join("; ")}"
}

// Notes are other people's text, so each row is made safe for a terminal.
fn section(title: Str, rows: [Text]) -> Text {
  var text = "{title} ({rows.size})\n"
  for row in rows { text.add("  {printf.replace_control_chars(row)}\n") }
  text
}

// Lists the orders that have crossed, and explains the others.
pub fn standings(book: Book) -> Text {
  var crossed = List<Text>(), left = List<Text>()
  for id, entry in book.orders {
    match entry.standing {
      :crossed(order) => crossed.push("{id}: {describe_order(order)}")
      :ambiguous(readings) =>
        left.push("{id}: two readings: {readings.first}, or {readings.second}")
      :held(reason) => left.push("{id}: held for review: {reason}")
      :unexamined => left.push("{id}: not examined yet")
    }
  }

  section("Crossed over", crossed) + "\n" + section("Left behind", left)
}
