// Writes books and events on the simulated machine, and reads back what the command did.
//
// Every book is written by `write_book`, from the text that `order` gives. All but an order's
// record is given as JSON, and not by the program's types, so that the tests pin down the saved
// format.
import format
import json
import server/scenarios { CommandResult, read_file, run_command, write_file }
import ../book { Book }
import ../entry { Entry }
import ../events { Confirmation, Event, Notice }
import ../old_workflow { Record }
import ../samples { items, packed, ship_rest }

pub const rehearsal =
  "\nThis was a rehearsal, so ship and refund nothing. Add --save to make it count.\n"

pub fn write_book(orders: [Text]) {
  write_file("book", `{"orders": {` + orders.join(", ") + "}}")
}

// An empty field is left out.
pub fn order(
  id: Str,
  record: Record,
  standing: Str = "",
  issued: Str = "",
  recorded: Str = "",
  confirmed: Str = "",
  covered: Str = "",
) -> Text {
  fields = [
    ("standing", standing),
    ("issued", issued),
    ("recorded", recorded),
    ("confirmed", confirmed),
    ("covered", covered),
  ]
  var entry = "\"record\": {json.encode(record)}"
  for (name, value) in fields {
    if value != "" { entry.add(", \"{name}\": {value}") }
  }

  "\"{id}\": \{{entry}}"
}

pub fn held(reason: Str) -> Text { json.object().put("held", reason).finish() }

pub fn ambiguous(first: Str, second: Str) -> Text {
  `{"ambiguous": ` + json.object().put("first", first).put("second", second).finish() + "}"
}

// `units` has the counts that aren't 0, as in "MUG: waiting=1 shipped=2; TEE: returned=1".
pub fn crossed(units: Str, shipments: Str = "", returns: Str = "", is_paid: Bool = true) -> Text {
  var lines = Map<Text, Map<Text, Int>>()
  for part in units.split(';') {
    (sku, some(counts)) = part.cut(':') else panic("a line is SKU: COUNTS")
    lines[sku.trim()] = crossed_line(counts)
  }

  fields = json.object()
    .put("paid", is_paid)
    .put("lines", lines)
    .put("shipments", shipments.words().map(label => "{label}"))
    .put("returns", returns.words().map(label => "{label}"))
    .finish()
  `{"crossed": ` + fields + "}"
}

fn crossed_line(text: Str) -> Map<Text, Int> {
  counts = items(text)
  var line = Map<Text, Int>()
  for state in ["waiting", "shipped", "canceled", "returned", "refunded"] {
    line[state] = counts.get(state) else 0
  }

  line["ordered"] = line["waiting"] + line["shipped"] + line["canceled"] + line["returned"]
  line
}

// A `confirmed` list which says that shipment P1 held these items.
pub fn confirmed_as(contents: Str) -> Text {
  "[{json.encode(Confirmation.shipment(packed("P1", contents)))}]"
}

fn saved_book() -> Text { read_file("book") else panic("the book is gone") }

pub fn saved_entry() -> Entry { json.decode_strict<Book>(saved_book()).orders["A"] }

// Replaces order A's record and deletes its standing, as a person does to release it.
pub fn mend(record: Record) {
  write_book([
    order(
      "A",
      record,
      issued: saved_field("issued"),
      recorded: saved_field("recorded"),
      confirmed: saved_field("confirmed"),
      covered: saved_field("covered"),
    ),
  ])
}

fn saved_field(name: Str) -> Text {
  text = saved_book()
  saved = json.parse(text)
  for field in saved.at("orders").at("A").entries() {
    if field.name == name { return field.value.json() }
  }

  ""
}

pub fn notices_for(id: Str, events: [Event]) -> Text {
  events
    .map(event => json.encode(Notice { order: id, event: format.Flat { value: event } }) + "\n")
    .join("")
}

pub fn write_events(events: [Event]) { write_file("events", notices_for("A", events)) }

// Follows order A through the events and saves, and returns the report.
pub fn report_of(events: [Event]) -> Text {
  write_events(events)
  outcome = run_command("book events --save")
  expect outcome.exit_code == 0 and outcome.stderr == ""
  outcome.stdout
}

pub fn count_instructions(report: Str) -> Int { report.count("SHIP") + report.count("REFUND") }

// Neither a rehearsal nor a save ships or refunds order A, or changes the book.
pub fn expect_refused_book(problem: Str) {
  write_events([ship_rest("P2"), :refund])
  before = read_file("book")
  for command in ["book events", "book events --save"] {
    expect run_command(command)
      == CommandResult { exit_code: 1, stderr: "handover: book: order A: {problem}\n" }
    expect read_file("book") == before
  }
}
