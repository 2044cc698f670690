// Command lines, books and events that are wrong.
import server/scenarios { CommandResult, read_file, run_command, write_file }
import ../main { example_book, with_example, with_machine }
import ../samples { old_record }
import ./helpers { order, write_book }

test "a wrong command line does nothing" with scenarios {
  with_example(() => {
    outcome = run_command(each("", "book events --save --fast", "book events more --save"))
    expect outcome.exit_code == 2 and outcome.stdout == ""
    expect (read_file("book") else "").bytes == example_book
  })
}

test "a missing book" with scenarios {
  with_example(() => {
    expect run_command(each("x", "x --save", "book x", "book x --save"))
      == CommandResult { exit_code: 2, stderr: "handover: \"x\": no such file or folder\n" }
  })
}

test "a book that can't be trusted is refused whole" with scenarios {
  contents = each(
    "",
    `{"orders": {"A": {"record": {"lines": {"MUG": 1}}}, "A": {"record": {"lines": {"MUG": 1}}}}}`,
    `{"orders": {"A": {"record": {"lines": {"MUG": 1, "MUG": 2}}}}}`,
    `{"orders": {"A": {"record": {"lines": {"MUG": 1}, "refundd": true}}}}`,
    `{"orders": {"A": {"record": {"lines": {"MUG": 0}}}}}`,
    `{"orders": {"A": {"record": {"lines": {"BIG MUG": 1}}}}}`,
    `{"orders": {"A": {"record": {"lines": {}}}}}`,
  )
  with_machine(() => {
    write_file("book", contents)
    outcome = run_command("book")
    expect outcome.exit_code == 1
      and outcome.stdout == ""
      and outcome.stderr.starts_with("handover: book: ")
  })
}

test "a saved order whose units don't add up is refused" with scenarios {
  with_example(() => {
    _ = run_command("book --save")
    saved = read_file("book") else panic("the book is gone")
    write_file("book", saved.replace(`"waiting": 2`, `"waiting": 3`))
    expect run_command("book events --save").exit_code == 1
  })
}

test "a note can't forge a row of the report" with scenarios {
  with_machine(() => {
    write_book([order("A", old_record("MUG=1", "", ["x\n  B: paid"]))])
    expect run_command("book --save").stdout.lines().size == 4
  })
}

test "an event for an unknown order is refused, and the rest go on" with scenarios {
  with_example(() => {
    write_file(
      "events",
      [`{"order": "B", "type": "pay"}`, `{"order": "A-1", "type": "pay"}`].join("\r\n"),
    )
    expect run_command("book events").stdout
      .contains("  B pay: refused, there's no such order\n  A-1 pay [new]: recorded\n")
  })
}

test "one malformed event stops the run before any is followed" with scenarios {
  line = each(
    "pay",
    `{"order": "A-2", "type": "fly"}`,
    `{"order": "A-2", "type": "ship", "parcel": "P4"}`,
    `{"order": "A-2", "type": "ship", "parcel": "P4: MUG", "items": {"MUG": 1}}`,
    `{"order": "A-2", "type": "ship", "parcel": "P4", "items": {"MUG": -1}}`,
    `{"order": "A-2", "type": "ship_rest", "parcel": "P4", "items": {"MUG": 1}}`,
    `{"order": "A-2", "type": "cancel", "items": {"MUG": 1}}`,
    `{"order": "A-4", "type": "confirm_shipment", "parcel": "P2", "items": {}}`,
    `{"order": "A-5", "type": "confirm_return", "parcel": "R2", "items": {}}`,
    `{"order": "A-5", "type": "confirm_refund"}`,
    `{"order": "A-5", "type": "confirm_refund", "items": {"TEE": 0}}`,
    `{"ordr": "A-2", "type": "pay"}`,
    `{"order": "A-2", "order": "A-3", "type": "pay"}`,
    `{"order": "A-2", "type": "pay"`,
    `{"order": "A-2",` + "\r" + `"type": "pay", "tip": 1}`,
  )
  with_example(() => {
    write_file("events", `{"order": "A-1", "type": "pay"}` + "\n\n{line}\n")
    outcome = run_command("book events")
    expect outcome.exit_code == 1 and outcome.stdout == ""
    expect outcome.stderr.starts_with("handover: events: line 3: ")
    expect outcome.stderr.count("line ") == 1
  })
}

test "an unknown field is reported on its own line of the file" with scenarios {
  lines = [`{"order": "A-1", "type": "pay"}`, `{"order": "A-1", "type": "pay", "tip": 1}`]
  message = "handover: events: line 2: the name at column 33 isn't allowed here\n"
  with_example(() => {
    write_file("events", lines.join("\n"))
    expect run_command("book events") == CommandResult { exit_code: 1, stderr: message }
  })
}
