// These tests run the real main, and the real Python module, on a simulated machine.
import server/scenarios { CommandResult, run_command, write_file }

const example_book: [u8] = embed "../example/book.json"

const example_standings = """
  Crossed over (3)
    A-1: unpaid; MUG 2 waiting
    A-2: paid; MUG 2 waiting, 1 shipped; TEE 1 shipped
    A-3: paid; LAMP 1 shipped, 1 returned (1 refunded)

  Left behind (3)
    A-4: two readings: 3 of 3 MUG went out, or 2 of 3 MUG went out
    A-5: two readings: the refund covered everything, or the refund came before the last cancellation or return
    A-6: held for review: it's marked partial, with no note of a shipment

  """

fn with_example(scene: fn()) {
  scenarios.run(main, autostart: false, () => {
    write_file("book", example_book)
    scene()
  })
}

fn with_record(record: Str) -> Text { `{"orders": {"A": {"record": ` + record + "}}}" }

test "it lists the orders that cross, and explains the others" with scenarios {
  with_example(() => {
    expect run_command("book") == CommandResult { stdout: example_standings }
  })
}

test "a book that can't be trusted is refused whole" with scenarios {
  entry = `{"record": {"lines": {"MUG": 1}}}`
  contents = each(
    "",
    `{"orders": {"A": ` + entry + `, "A": ` + entry + "}}",
    with_record(`{"lines": {"MUG": 1, "MUG": 2}}`),
    with_record(`{"lines": {"MUG": 1}, "refundd": true}`),
    with_record(`{"lines": {"MUG": 0}}`),
    with_record(`{"lines": {"BIG MUG": 1}}`),
    with_record(`{"lines": {}}`),
  )
  with_example(() => {
    write_file("book", contents)
    outcome = run_command("book")
    expect outcome.exit_code == 1
      and outcome.stdout == ""
      and outcome.stderr.starts_with("handover: book: ")
  })
}

test "a note can't forge a row of the report" with scenarios {
  with_example(() => {
    write_file("book", with_record(`{"lines": {"MUG": 1}, "notes": ["x\n  B: paid"]}`))
    expect run_command("book").stdout.lines().size == 4
  })
}

test "a missing book" with scenarios {
  with_example(() => {
    expect run_command("x")
      == CommandResult { exit_code: 2, stderr: "handover: \"x\": no such file or folder\n" }
  })
}
