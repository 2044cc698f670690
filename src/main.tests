// These tests run the real main, and the real Python module, on a simulated machine. This file has
// the example. Each file in scenes/ has the tests of one subject.
import server/scenarios { CommandResult, run_command, write_file }
import ./scenes/helpers { rehearsal }

pub const example_book: [u8] = embed "../example/book.json"
pub const example_events: [u8] = embed "../example/events.jsonl"
pub const example_answers: [u8] = embed "../example/answers.jsonl"

const example_standings = """
  Crossed over (3)
    A-1: unpaid; MUG 2 waiting
    A-2: paid; MUG 2 waiting, 1 shipped; TEE 1 shipped
    A-3: paid; LAMP 1 shipped, 1 returned (1 refunded)

  Left behind (3)
    A-4: two readings: 3 of 3 MUG went out, or 2 of 3 MUG went out
    A-5: two readings: the refund covered everything, or the refund came before the last cancellation or return
    A-6: held for review: it's marked partial, with no note of a shipment

  """

// Only this file can name main, so the other scenes start from here.
pub fn with_machine(scene: fn()) { scenarios.run(main, autostart: false, scene) }

pub fn with_example(scene: fn()) {
  with_machine(() => {
    write_file("book", example_book)
    write_file("events", example_events)
    scene()
  })
}

test "it lists the orders that cross, and explains the others" with scenarios {
  with_example(() => {
    expect run_command("book") == CommandResult { stdout: example_standings + rehearsal }
  })
}

test "it follows the orders of both workflows through their events" with scenarios {
  expected = """
    {example_standings}
    Events (8)
      A-2 ship P1 [new]: refused, that parcel has already been shipped
      A-2 ship P4 [new]: refused, the parcel has more than is waiting (the old module would have allowed it)
      A-2 ship_rest P5 [new]: SHIP 2 x MUG
      A-3 refund [new]: refused, nothing is owed
      A-3 return R3 [new]: recorded
      A-3 refund [new]: REFUND 1 x LAMP (the old module would have refused: it's already marked refunded)
      A-4 ship_rest P6 [old]: SHIP whatever is left (the order now crosses over)
      A-6 cancel [old]: recorded

    Crossed over, after their events (3)
      A-2: paid; MUG 3 shipped; TEE 1 shipped
      A-3: paid; LAMP 2 returned (2 refunded)
      A-4: paid; MUG 3 shipped

    Left behind, after their events (1)
      A-6: held for review: it's marked partial, with no note of a shipment

    """
  with_example(() => {
    expect run_command("book events --save") == CommandResult { stdout: expected }
  })
}

test "the questions are those left after the events, even of an order that had none"
    with scenarios {
  with_example(() => {
    expect run_command("book events --questions").stdout
      .ends_with("\n\nTo look up (1)\n  A-5: which units have been refunded?\n{rehearsal}")
  })
}

test "the example's answer takes its order across" with scenarios {
  with_example(() => {
    write_file("answers", example_answers)
    expect run_command("book --questions").stdout.contains("  A-4: what was in shipment P2?\n")
    expect run_command("book answers --save").stdout
      .contains("  A-4: paid; MUG 1 waiting, 2 shipped\n")
  })
}
