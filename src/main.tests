// These tests run the real main, and the real Python module, on a simulated machine.
import server/scenarios {
  CommandResult, check_all_or_nothing, check_concurrent, main_host, read_file, run_command,
  write_file,
}
import ./events { Event }
import ./old_workflow { Record }
import ./samples {
  confirm_refund, confirm_return, confirm_shipment, old_record, partly_shipped, ship, ship_rest,
  take_back,
}
import ./scenes/helpers {
  ambiguous, confirmed_as, count_instructions, crossed, expect_refused_book, held, mend,
  notices_for, order, rehearsal, report_of, saved_entry, write_book, write_events,
}

const example_book: [u8] = embed "../example/book.json"
const example_events: [u8] = embed "../example/events.jsonl"
const example_answers: [u8] = embed "../example/answers.jsonl"

const example_standings = """
  Crossed over (3)
    A-1: unpaid; MUG 2 waiting
    A-2: paid; MUG 2 waiting, 1 shipped; TEE 1 shipped
    A-3: paid; LAMP 1 shipped, 1 returned (1 refunded)

  Left behind (3)
    A-4: two readings: 3 of 3 MUG went out, or 2 of 3 MUG went out
    A-5: two readings: the refund covered everything, or the refund came before the last cancellation or return
    A-6: held for review: it's marked partial, with no note of a shipment

  """

// Only this file can name main, so the other scenes start from here.
pub fn with_machine(scene: fn()) { scenarios.run(main, autostart: false, scene) }

fn with_example(scene: fn()) {
  with_machine(() => {
    write_file("book", example_book)
    write_file("events", example_events)
    scene()
  })
}

test "it lists the orders that cross, and explains the others" with scenarios {
  with_example(() => {
    expect run_command("book") == CommandResult { stdout: example_standings + rehearsal }
  })
}

test "a book that can't be trusted is refused whole" with scenarios {
  contents = each(
    "",
    `{"orders": {"A": {"record": {"lines": {"MUG": 1}}}, "A": {"record": {"lines": {"MUG": 1}}}}}`,
    `{"orders": {"A": {"record": {"lines": {"MUG": 1, "MUG": 2}}}}}`,
    `{"orders": {"A": {"record": {"lines": {"MUG": 1}, "refundd": true}}}}`,
    `{"orders": {"A": {"record": {"lines": {"MUG": 0}}}}}`,
    `{"orders": {"A": {"record": {"lines": {"BIG MUG": 1}}}}}`,
    `{"orders": {"A": {"record": {"lines": {}}}}}`,
  )
  with_machine(() => {
    write_file("book", contents)
    outcome = run_command("book")
    expect outcome.exit_code == 1
      and outcome.stdout == ""
      and outcome.stderr.starts_with("handover: book: ")
  })
}

test "a note can't forge a row of the report" with scenarios {
  with_machine(() => {
    write_book([order("A", old_record("MUG=1", "", ["x\n  B: paid"]))])
    expect run_command("book --save").stdout.lines().size == 4
  })
}

test "a missing book" with scenarios {
  with_example(() => {
    expect run_command(each("x", "x --save", "book x"))
      == CommandResult { exit_code: 2, stderr: "handover: \"x\": no such file or folder\n" }
  })
}

test "it follows the orders of both workflows through their events" with scenarios {
  expected = """
    {example_standings}
    Events (8)
      A-2 ship P1 [new]: refused, that parcel has already been shipped
      A-2 ship P4 [new]: refused, the parcel has more than is waiting (the old module would have allowed it)
      A-2 ship_rest P5 [new]: SHIP 2 x MUG
      A-3 refund [new]: refused, nothing is owed
      A-3 return R3 [new]: recorded
      A-3 refund [new]: REFUND 1 x LAMP (the old module would have refused: it's already marked refunded)
      A-4 ship_rest P6 [old]: SHIP whatever is left (the order now crosses over)
      A-6 cancel [old]: recorded

    Crossed over, after their events (3)
      A-2: paid; MUG 3 shipped; TEE 1 shipped
      A-3: paid; LAMP 2 returned (2 refunded)
      A-4: paid; MUG 3 shipped

    Left behind, after their events (1)
      A-6: held for review: it's marked partial, with no note of a shipment

    """
  with_example(() => {
    expect run_command("book events --save") == CommandResult { stdout: expected }
  })
}

test "an event for an unknown order is refused, and the rest go on" with scenarios {
  with_example(() => {
    write_file(
      "events",
      [`{"order": "B", "type": "pay"}`, `{"order": "A-1", "type": "pay"}`].join("\r\n"),
    )
    expect run_command("book events").stdout
      .contains("  B pay: refused, there's no such order\n  A-1 pay [new]: recorded\n")
  })
}

test "one malformed event stops the run before any is followed" with scenarios {
  line = each(
    "pay",
    `{"order": "A-2", "type": "fly"}`,
    `{"order": "A-2", "type": "ship", "parcel": "P4"}`,
    `{"order": "A-2", "type": "ship", "parcel": "P4: MUG", "items": {"MUG": 1}}`,
    `{"order": "A-2", "type": "ship", "parcel": "P4", "items": {"MUG": -1}}`,
    `{"order": "A-2", "type": "ship_rest", "parcel": "P4", "items": {"MUG": 1}}`,
    `{"order": "A-2", "type": "cancel", "items": {"MUG": 1}}`,
    `{"order": "A-4", "type": "confirm_shipment", "parcel": "P2", "items": {}}`,
    `{"order": "A-5", "type": "confirm_return", "parcel": "R2", "items": {}}`,
    `{"order": "A-5", "type": "confirm_refund"}`,
    `{"order": "A-5", "type": "confirm_refund", "items": {"TEE": 0}}`,
    `{"ordr": "A-2", "type": "pay"}`,
    `{"order": "A-2", "order": "A-3", "type": "pay"}`,
    `{"order": "A-2", "type": "pay"`,
    `{"order": "A-2",` + "\r" + `"type": "pay", "tip": 1}`,
  )
  with_example(() => {
    write_file("events", `{"order": "A-1", "type": "pay"}` + "\n\n{line}\n")
    outcome = run_command("book events")
    expect outcome.exit_code == 1 and outcome.stdout == ""
    expect outcome.stderr.starts_with("handover: events: line 3: ")
    expect outcome.stderr.count("line ") == 1
  })
}

test "an unknown field is reported on its own line of the file" with scenarios {
  lines = [`{"order": "A-1", "type": "pay"}`, `{"order": "A-1", "type": "pay", "tip": 1}`]
  message = "handover: events: line 2: the name at column 33 isn't allowed here\n"
  with_example(() => {
    write_file("events", lines.join("\n"))
    expect run_command("book events") == CommandResult { exit_code: 1, stderr: message }
  })
}

test "a rehearsal leaves the book alone" with scenarios {
  with_example(() => {
    expect run_command("book events").stdout.ends_with(rehearsal)
    expect (read_file("book") else "").bytes == example_book
  })
}

test "the same events a second time ship and refund nothing" with scenarios {
  with_example(() => {
    expect count_instructions(run_command("book events --save").stdout) == 3
    saved = read_file("book") else panic("the book is gone")
    again = run_command("book events --save")
    expect again.exit_code == 0 and count_instructions(again.stdout) == 0
    expect read_file("book") == saved

    book = json.decode_strict<Book>(saved)
    expect book.orders.values().sum(entry => entry.issued.size) == 3
  })
}

test "a saved order whose units don't add up is refused" with scenarios {
  with_example(() => {
    _ = run_command("book --save")
    saved = read_file("book") else panic("the book is gone")
    write_file("book", saved.replace(`"waiting": 2`, `"waiting": 3`))
    expect run_command("book events --save").exit_code == 1
  })
}

test "events give the same book, however they're split between runs" with scenarios {
  lines = (example_events.utf8() else panic("the example is text")).lines()
  at = each(0..=8)
  with_example(() => {
    write_file("whole", example_book)
    expect run_command("whole events --save").exit_code == 0

    for part in [lines[..at], lines[at..]] {
      write_file("events", part.join("\n"))
      expect run_command("book events --save").exit_code == 0
    }

    expect read_file("book") == read_file("whole")
  })
}

test "a hold outlasts a run, until a person deletes it" with scenarios {
  sound = partly_shipped("MUG=2", "1 x MUG")
  with_machine(() => {
    write_book([order("A", sound, held("it was odd"))])
    for _ in 0..2 {
      expect run_command("book --save").stdout.contains("  A: held for review: it was odd\n")
    }

    write_book([order("A", sound)])
    expect run_command("book --save").stdout.contains("  A: paid; MUG 1 waiting, 1 shipped\n")
  })
}

test "an order with two readings refuses a parcel that neither allows" with scenarios {
  expected = """
    Crossed over (0)

    Left behind (1)
      A: two readings: 3 of 3 MUG went out, or 2 of 3 MUG went out

    Events (5)
      A ship P1 [old]: refused, that parcel has already been shipped
      A ship P2 [old]: refused, no reading of its records allows that
      A ship P3 [old]: refused, no reading of its records allows that
      A return R1 [old]: refused, no reading of its records allows that
      A return R1 [old]: recorded (the order now crosses over)

    Crossed over, after their events (1)
      A: paid; MUG 3 returned

    Left behind, after their events (0)

    """
  with_machine(() => {
    write_book([order("A", old_record("MUG=3", "paid partial", ["shipped P1: MUG"]))])
    shipments = [ship("P1", "MUG=3"), ship("P2", "MUG=3"), ship("P3", "HAT=9")]
    expect report_of(shipments + [take_back("R1", "MUG=4"), take_back("R1", "MUG=3")]) == expected
  })
}

test "units that came back had gone out, so they can't be waiting" with scenarios {
  expected = """
    Crossed over (0)

    Left behind (1)
      A: two readings: 3 of 3 MUG went out, or 2 of 3 MUG went out

    Events (3)
      A ship P2 [old]: refused, no reading of its records allows that
      A ship P2 [old]: refused, its parcels need looking up first
      A ship_rest P3 [old]: SHIP whatever is left (the order now crosses over)

    Crossed over, after their events (1)
      A: paid; MUG 1 shipped, 2 returned

    Left behind, after their events (0)

    """
  with_machine(() => {
    write_book([
      order("A", old_record("MUG=3", "paid partial returned", [
        "shipped P1: MUG",
        "returned R1: 2 x MUG",
      ])),
    ])
    expect report_of([ship("P2", "MUG=2"), ship("P2", "MUG=1"), ship_rest("P3")]) == expected
  })
}

test "a held order records what happens, but ships and refunds nothing" with scenarios {
  expected = """
    Crossed over (0)

    Left behind (1)
      A: held for review: it's marked partial, with no note of a shipment

    Events (6)
      A ship P1 [old]: refused, it's held for review
      A ship_rest P2 [old]: refused, it's held for review
      A refund [old]: refused, nothing is canceled or returned
      A return R1 [old]: recorded
      A cancel [old]: recorded
      A refund [old]: refused, it's held for review

    Crossed over, after their events (0)

    Left behind, after their events (1)
      A: held for review: it's marked partial, with no note of a shipment

    """
  with_machine(() => {
    write_book([order("A", old_record("RUG=2", "paid partial"))])
    expect report_of([
      ship("P1", "RUG=1"),
      ship_rest("P2"),
      :refund,
      take_back("R1", "RUG=1"),
      :cancel,
      :refund,
    ]) == expected

    write_book([order("A", old_record("RUG=2", "partial"))])
    expect report_of([:pay]).contains("  A pay [old]: recorded\n")
  })
}

test "a mended record can't make the command ship or refund again" with scenarios {
  (event, flags, notes): (Event, Str, List<Str>) = each(
    (ship("P2", "RUG=2"), "paid partial", ["shipped P1: 1 x HAT"]),
    (ship("P2", "RUG=2"), "paid partial", ["shipped P1: HAT"]),
    (ship("P2", "RUG=2"), "paid partial", ["shipped P1: 1 x HAT", "shipped P2: 1 x RUG"]),
    (ship("P2", "RUG=2"), "paid partial", ["shipped P1: 1 x HAT", "shipped P2: 1x rug"]),
    (ship("P2", "RUG=2"), "paid partial", ["shipped P1: 1 x HAT", "shipped P2: 1 rug, rug"]),
    (ship_rest("P2"), "paid partial", ["shipped P1: 1 x HAT"]),
    (:refund, "paid canceled", []),
  )
  first_flags = if event is :refund { "paid partial canceled" } else { "paid partial" }
  with_machine(() => {
    write_book([order("A", old_record("RUG=4 HAT=2", first_flags, ["shipped P1: HAT"]))])
    write_events([event])
    expect count_instructions(run_command("book events --save").stdout) == 1

    mend(old_record("RUG=4 HAT=2", flags, notes))
    mended = read_file("book")
    outcome = run_command(each("book events --save", "book events"))
    expect outcome.stdout == "" and outcome.exit_code == 1
    expect outcome.stderr.starts_with("handover: book: order A: ")
    expect read_file("book") == mended
  })
}

test "a mended record that shows what was issued crosses, and sends just the rest" with scenarios {
  known = "that parcel has already been shipped"
  too_much = "the parcel has more than is waiting"
  (flags, note, refusal, rest) = each(
    ("paid partial", "shipped P2: 2 x RUG, 1 x MAT", known, "SHIP 1 x RUG"),
    ("paid partial", "shipped P2:1 x RUG,1 x MAT,  1 x RUG", known, "SHIP 1 x RUG"),
    ("paid partial", "shipped P2: 1x rug, 1 Mat, 1 X RUG", known, "SHIP 1 x RUG"),
    ("paid partial shipped", "comment: P2 had the rest", too_much, "refused, nothing is waiting"),
  )
  with_machine(() => {
    write_book([order("A", old_record("RUG=3 MAT=1 HAT=2", "paid partial", ["shipped P1: HAT"]))])
    write_events([ship("P2", "RUG=2 MAT=1")])
    expect count_instructions(run_command("book events --save").stdout) == 1

    mend(old_record("RUG=3 MAT=1 HAT=2", flags, ["shipped P1: 2 x HAT", note]))
    write_events([ship("P2", "RUG=1"), ship_rest("P3")])
    expect run_command("book events --save").stdout
      .contains("  A ship P2 [new]: refused, {refusal}\n  A ship_rest P3 [new]: {rest}\n")
  })
}

test "a book is refused if the old system has acted on a crossed order" with scenarios {
  (flags, note, units, problem) = each(
    (
      "paid partial",
      "shipped P1: 4 x MUG",
      "waiting=4",
      `notes "shipped P1: 4 x MUG", a new parcel`,
    ),
    ("paid", "shipped by van", "waiting=4", `notes "shipped by van", a new parcel`),
    ("paid shipped returned", "returned P0", "shipped=4", `notes "returned P0", a new parcel`),
    (
      "paid shipped",
      "comment",
      "waiting=1 shipped=3",
      "is marked shipped, while units are waiting",
    ),
    ("paid canceled", "comment", "waiting=4", "is marked canceled, while units are waiting"),
    ("paid canceled refunded", "comment", "canceled=4", "is marked refunded, while no unit is"),
    ("paid shipped refunded", "comment", "returned=4", "is marked refunded, while no unit is"),
  )
  with_machine(() => {
    write_book([order("A", old_record("MUG=4", flags, [note]), crossed("MUG: {units}", "P0"))])
    expect_refused_book("it has crossed, but its record {problem}")
  })
}

test "a book is refused if the old system took a crossed order's payment" with scenarios {
  with_machine(() => {
    write_book([order("A", old_record("MUG=4", "paid"), crossed("MUG: waiting=4", is_paid: false))])
    expect_refused_book("it has crossed, but its record is marked paid, while the order isn't")
  })
}

test "a book is refused if a crossed order's notes were corrected to more than it counts"
    with scenarios {
  with_machine(() => {
    standing = crossed("MUG: waiting=2 shipped=1", "P1")
    write_book([order("A", partly_shipped("MUG=3", "3 x MUG"), standing)])
    expect_refused_book("it has crossed, but its record notes more MUG in shipments than it counts")

    notes = ["returned R1: 2 x MUG", "returned R2: 1 x MUG"]
    record = old_record("MUG=4", "paid shipped returned", notes)
    write_book([order("A", record, crossed("MUG: shipped=2 returned=2", returns: "R1 R2"))])
    expect_refused_book("it has crossed, but its record notes more MUG in returns than it counts")
  })
}

test "a crossed order that an earlier version may have saved still opens" with scenarios {
  flags = "paid partial returned"
  (record, units, answer, row): (Record, Str, Str, Str) = each(
    (
      old_record("MUG=3", flags, ["shipped P1: 2 x MUG", "returned R1: 1 x MUG"]),
      "MUG: waiting=1 shipped=1 returned=1",
      "",
      "MUG 1 waiting, 1 shipped, 1 returned",
    ),
    (
      partly_shipped("MUG=3", "2x MUG"),
      "MUG: waiting=2 shipped=1",
      "MUG=1",
      "MUG 2 waiting, 1 shipped",
    ),
    (
      partly_shipped("MUG=3", "3 x MUG, one short"),
      "MUG: waiting=1 shipped=2",
      "MUG=2",
      "MUG 1 waiting, 2 shipped",
    ),
    (
      old_record("MUG=1 TEE=1", flags, ["shipped P1: 1 x MUG", "returned R1: 1 x TEE, damaged"]),
      "MUG: returned=1; TEE: waiting=1",
      "",
      "MUG 1 returned; TEE 1 waiting",
    ),
  )
  confirmed = if answer == "" { "[]" } else { confirmed_as(answer) }
  standing = crossed(units, "P1", if record.returned { "R1" } else { "" })
  expected = "Crossed over (1)\n  A: paid; {row}\n\nLeft behind (0)\n{rehearsal}"
  with_machine(() => {
    write_book([order("A", record, standing, confirmed: confirmed)])
    expect run_command("book") == CommandResult { stdout: expected }
  })
}

test "an order that crossed with a refund of nothing is still followed" with scenarios {
  notes = ["shipped P1: 4 x MUG", "comment: customer rang"]
  with_machine(() => {
    record = old_record("MUG=4", "paid partial canceled refunded", notes)
    write_book([order("A", record, crossed("MUG: shipped=4", "P1"))])
    expect report_of([:refund]).contains("  A refund [new]: refused, nothing is owed\n")
  })
}

test "a crossed order that's brought up to date sends and pays just what's still due"
    with scenarios {
  with_machine(() => {
    shipped = old_record("MUG=4", "paid partial", ["shipped P1: 3 x MUG"])
    write_book([order("A", shipped, crossed("MUG: waiting=1 shipped=3", "P1"))])
    report = report_of([ship("P1", "MUG=1"), ship_rest("P2")])
    expect count_instructions(report) == 1 and report.contains("P2 [new]: SHIP 1 x MUG\n")

    refunded = old_record("MUG=4", "paid canceled refunded")
    write_book([order("A", refunded, crossed("MUG: canceled=4 refunded=4"))])
    expect count_instructions(report_of([:cancel, :refund])) == 0
  })
}

test "a mend that drops a return can't get it refunded again" with scenarios {
  notes: List<Str> = each(
    ["returned R1: 1 x MUG"],
    ["returned R1: 1 x MUG", "returned R2: MUG"],
    ["returned R1: 1 x MUG", "returned R2: 2 x MUG"],
    ["returned R1: 1 x MUG", "shipped R2: 1 x MUG"],
  )
  entry = `{"return":{"parcel":"R2","items":{"MUG":1}}}`
  with_machine(() => {
    write_book([order("A", old_record("MUG=3", "paid shipped returned", ["returned R1: MUG"]))])
    expect count_instructions(report_of([take_back("R2", "MUG=1"), :refund])) == 1

    mend(old_record("MUG=3", "paid shipped returned refunded", notes))
    expect_refused_book("its record doesn't show {entry}, which was recorded")

    sound = ["returned R1: 1 x MUG", "returned R2: 1 x MUG"]
    mend(old_record("MUG=3", "paid shipped returned refunded", sound))
    expect count_instructions(report_of([take_back("R2", "MUG=1"), :refund])) == 0
  })
}

test "a mend that drops a cancellation can't get it refunded again" with scenarios {
  with_machine(() => {
    write_book([
      order("A", old_record("MUG=3", "paid partial returned", [
        "shipped P1: MUG",
        "returned R1: 1 x MUG",
      ])),
    ])
    expect count_instructions(report_of([:cancel, :refund])) == 1

    notes = ["shipped P1: 1 x MUG", "returned R1: 1 x MUG"]
    mend(old_record("MUG=3", "paid partial returned refunded", notes))
    expect_refused_book(`its record doesn't show "cancel", which was recorded`)
  })
}

test "a save lists the returns and cancellations that were accepted before crossing"
    with scenarios {
  notes: List<Str> = each(["shipped P1: MUG"], [])
  with_machine(() => {
    // The order with a note crosses as R1 comes back, and the other is held.
    write_book([order("A", old_record("MUG=3", "paid partial", notes))])
    _ = report_of([:cancel, :cancel, take_back("R1", "MUG=3"), take_back("R1", "MUG=1")])
    expect json.encode(saved_entry().recorded)
      == `["cancel",{"return":{"parcel":"R1","items":{"MUG":3}}}]`
    expect run_command("book").exit_code == 0

    write_book([order("A", old_record("MUG=3", "paid partial", ["shipped P1: 2 x MUG"]))])
    expect report_of([:cancel, take_back("R1", "MUG=1")]).count("[new]: recorded") == 2
    expect json.encode(saved_entry().recorded) == "[]"
  })
}

test "a record that shows all that's recorded crosses, and is refunded once" with scenarios {
  notes = ["shipped P1: 2 x MUG", each("returned R2: 1 x MUG", "returned R2: 1x mug")]
  record = old_record("MUG=3", "paid partial canceled returned", notes)
  recorded = `[{"return": {"parcel": "R2", "items": {"MUG": 1}}}, "cancel"]`
  rows = """
    Events (2)
      A return R2 [new]: refused, that parcel has already come back
      A refund [new]: REFUND 2 x MUG

    Crossed over, after their events (1)
      A: paid; MUG 1 shipped, 1 canceled, 1 returned (2 refunded)
    """
  with_machine(() => {
    write_book([order("A", record, recorded: recorded)])
    expect report_of([take_back("R2", "MUG=1"), :refund]).contains(rows)
  })
}

test "a book still opens if an earlier version shipped and refunded a held order" with scenarios {
  notes = ["shipped P2: 9 x HAT", "returned R1: 5 x MUG"]
  record = old_record("MUG=3", "paid partial canceled returned refunded", notes)
  issued = `[{"ship": {"parcel": "P2", "items": {"HAT": 9}}}, "refund_by_hand"]`
  with_machine(() => {
    write_book([order("A", record, held("it was odd"), issued: issued)])
    expect report_of([]).contains("  A: held for review: it was odd\n")
    expect json.encode(saved_entry().recorded) == "[]"
  })
}

test "a note doesn't show a parcel of a SKU that its word may not mean" with scenarios {
  notes = ["shipped P1: 2{each("x", " x")} {each("mug", "Mug")}"]
  record = old_record("MUG=3 Mug=3", "paid partial", notes)
  entry = `{"ship":{"parcel":"P1","items":{"MUG":2}}}`
  with_machine(() => {
    write_book([order("A", record, issued: "[{entry}]")])
    expect_refused_book("its record doesn't show {entry}, which was issued")
  })
}

test "a book still opens after a held order's return had a SKU in the wrong case" with scenarios {
  contents = each("mug=1", "mug=1 MUG=1")
  with_machine(() => {
    write_book([order("A", old_record("MUG=3", "paid partial"))])
    history = [take_back("R1", contents)]
    expect report_of(history).contains("  A return R1 [old]: recorded\n")
    expect report_of(history).contains("refused, that parcel has already come back\n")
  })
}

test "a book still opens if an earlier version shipped a SKU in the wrong case" with scenarios {
  record = old_record("MUG=3", "paid partial", ["shipped P1: 2 x mug"])
  issued = `[{"ship": {"parcel": "P1", "items": {"mug": 2}}}]`
  with_machine(() => {
    write_book([order("A", record, held("it was odd"), issued: issued)])
    expect report_of([]).contains("  A: held for review: it was odd\n")

    mend(saved_entry().record)
    expect report_of([ship_rest("P2")]).contains("  A ship_rest P2 [new]: SHIP 1 x MUG\n")
  })
}

test "it lists what to look up for each order with two readings" with scenarios {
  expected = """
    Crossed over (1)
      D-1: paid; MUG 2 waiting

    Left behind (4)
      D-2: two readings: 4 of 4 MUG came back, or 3 of 4 MUG came back
      D-3: two readings: 3 of 3 MUG came back, or 2 of 3 MUG came back
      D-4: held for review: it's marked partial, with no note of a shipment
      D-5: two readings: the refund covered everything, or the refund came before the last cancellation or return

    To look up (6)
      D-2: what was in shipment P2?
      D-2: what was in shipment P1?
      D-2: what was in return R1?
      D-2: which units have been refunded?
      D-3: what was in return R1?
      D-5: which units have been refunded?

    """
  refunded = "paid partial canceled returned refunded"
  untidy = ["shipped P2: MUG", "returned R1", "shipped P3: 1 x TEE", "shipped P1: 1 x MUG, fragile"]
  with_machine(() => {
    write_book([
      order("D-1", old_record("MUG=2", "paid")),
      order("D-2", old_record("MUG=4 TEE=2", refunded, untidy)),
      order("D-3", old_record("MUG=3", "paid partial shipped returned", [
        "shipped P1: MUG", "returned R1: MUG",
      ])),
      order("D-4", old_record("RUG=2", "paid partial")),
      order("D-5", old_record("MUG=1 TEE=1", refunded, ["shipped P1: MUG", "returned R1"])),
    ])
    expect run_command("book --questions") == CommandResult { stdout: expected + rehearsal }
    expect run_command("book --questions --save") == CommandResult { stdout: expected }
  })
}

test "the questions are those left after the events, even of an order that had none"
    with scenarios {
  with_example(() => {
    expect run_command("book events --questions").stdout
      .ends_with("\n\nTo look up (1)\n  A-5: which units have been refunded?\n{rehearsal}")
  })
}

fn five_mugs(shipment_note: Str) -> Record {
  old_record("MUG=5", "paid partial returned", [shipment_note, "returned R1: MUG"])
}

const two_mugs_sent = `{"shipment": {"parcel": "P1", "items": {"MUG": 2}}}`

test "a book's confirmations count as its records" with scenarios {
  with_machine(() => {
    write_book([order("A", five_mugs("shipped P1"), confirmed: "[{two_mugs_sent}]")])
    expect run_command("book --questions").stdout
      .contains("To look up (1)\n  A: what was in return R1?\n")

    one_back = `{"return": {"parcel": "R1", "items": {"MUG": 1}}}`
    write_book([order("A", five_mugs("shipped P1"), confirmed: "[{two_mugs_sent}, {one_back}]")])
    expect run_command("book").stdout.contains("  A: paid; MUG 3 waiting, 1 shipped, 1 returned\n")
  })
}

test "a book is refused if a record doesn't bear out what's confirmed" with scenarios {
  no_note = "its record has no note that fits what's confirmed of"
  (note, confirmed, problem): (Str, Text, Text) = each(
    ("shipped P1: 1 x MUG", two_mugs_sent, "{no_note} shipment P1"),
    ("shipped P1: 9 x MUG", two_mugs_sent, "{no_note} shipment P1"),
    ("shipped P1: 1x mug", two_mugs_sent, "{no_note} shipment P1"),
    ("shipped P1: mug", two_mugs_sent.replace("MUG", "mug"), "{no_note} shipment P1"),
    ("shipped P2: MUG", two_mugs_sent, "{no_note} shipment P1"),
    ("shipped P1", two_mugs_sent.replace("shipment", "return"), "{no_note} return P1"),
    ("shipped P1", "{two_mugs_sent}, {two_mugs_sent}", "shipment P1 is confirmed twice"),
    ("shipped P1", `{"refund": {"MUG": 1}}`, "a refund is confirmed, but it hasn't crossed"),
  )
  with_machine(() => {
    write_book([order("A", five_mugs(note), confirmed: "[{confirmed}]")])
    expect_refused_book(problem)
  })
}

test "an order is held if its confirmations fit their notes, but leave no reading" with scenarios {
  (note, contents, reason) = each(
    ("shipped P1: MUG", "MUG=6", "its notes need more units shipped than were ordered"),
    ("shipped P1: 6 x MUG", "MUG=6", `parcel P1 can't have held "6 x MUG"`),
    ("shipped P1", "HAT=1", "parcel P1 can't have held what's confirmed of it"),
  )
  with_machine(() => {
    write_book([order("A", five_mugs(note), confirmed: confirmed_as(contents))])
    for _ in 0..2 {
      expect report_of([]).contains("  A: held for review: {reason}\n")
    }
  })
}

// Order A as an earlier version left it, after a `confirm_shipment` of P1 with these items.
fn answered_earlier(contents: Str, answer: Str) -> Text {
  notes = ["shipped P1: {contents}", "returned R1: MUG"]
  record = old_record("MUG=5 TEE=1", "paid partial returned", notes)
  doubt = ambiguous("3 of 3 MUG came back", "2 of 3 MUG came back")
  order("A", record, doubt, confirmed: confirmed_as(answer))
}

test "a saved answer that contradicts an untidy note holds its order, and the book opens"
    with scenarios {
  misfit = "parcel P1 can't have held what's confirmed of it"
  (contents, reason): (Str, Str) = each(
    ("2x MUG", misfit),
    ("3 mug", misfit),
    ("3 x MUG, tee, mug", misfit),
    ("mug", misfit),
    ("9x mug", `parcel P1 can't have held "9x mug"`),
    ("9x mug, fragile", `parcel P1 can't have held "9x mug"`),
  )
  with_machine(() => {
    write_book([answered_earlier(contents, "MUG=3 TEE=1")])
    for _ in 0..2 {
      report = report_of([ship_rest("P2"), :refund])
      expect report.contains("  A: held for review: {reason}\n") and count_instructions(report) == 0
    }
  })
}

test "a saved answer still counts if it fits its untidy note" with scenarios {
  with_machine(() => {
    write_book([answered_earlier(each("3x MUG", "mug", "3 x mug", "2 Mug, mug"), "MUG=3")])
    expect report_of([confirm_return("R1", "MUG=1")])
      .contains("  A: paid; MUG 2 waiting, 2 shipped, 1 returned; TEE 1 waiting\n")
  })
}

test "a saved answer that no version would have taken still gets its book refused" with scenarios {
  with_machine(() => {
    write_book([answered_earlier(each("2 x MUG", "2 x mug", "TEE"), "MUG=3")])
    expect_refused_book("its record has no note that fits what's confirmed of shipment P1")
  })
}

test "each confirmed shipment narrows the readings, over several runs" with scenarios {
  first = """
    Crossed over (0)

    Left behind (1)
      A: two readings: 5 of 5 MUG went out, or 4 of 5 MUG went out

    Events (7)
      A ship P3 [old]: refused, its parcels need looking up first
      A confirm_shipment P1 [old]: refused, no reading of its records allows that
      A confirm_shipment P2 [old]: refused, no reading of its records allows that
      A confirm_shipment P2 [old]: recorded
      A ship P3 [old]: SHIP 1 x TEE
      A ship P4 [old]: refused, its parcels need looking up first
      A ship P4 [old]: refused, no reading of its records allows that

    Crossed over, after their events (0)

    Left behind, after their events (1)
      A: two readings: 5 of 5 MUG went out, or 4 of 5 MUG went out

    To look up (1)
      A: what was in shipment P1?

    """
  second = """
    Crossed over (0)

    Left behind (1)
      A: two readings: 5 of 5 MUG went out, or 4 of 5 MUG went out

    Events (6)
      A confirm_shipment P2 [old]: refused, that isn't in question
      A confirm_shipment P3 [old]: refused, that isn't in question
      A confirm_shipment P1 [old]: recorded (the order now crosses over)
      A confirm_shipment P1 [new]: refused, it has already crossed over
      A ship P2 [new]: refused, that parcel has already been shipped
      A ship_rest P4 [new]: SHIP 1 x MUG, 1 x TEE

    Crossed over, after their events (1)
      A: paid; MUG 5 shipped; TEE 2 shipped

    Left behind, after their events (0)

    To look up (0)

    """
  with_machine(() => {
    write_book([
      order("A", old_record("MUG=5 TEE=2", "paid partial", [
        "shipped P1: MUG", "shipped P2: 2xMUG",
      ])),
    ])
    write_events([
      ship("P3", "TEE=1"),
      confirm_shipment("P1", "MUG=1 TEE=1"),
      confirm_shipment("P2", "MUG=5"),
      confirm_shipment("P2", "MUG=2"),
      ship("P3", "TEE=1"),
      ship("P4", "MUG=1"),
      ship("P4", "MUG=3"),
    ])
    expect run_command("book events --save --questions") == CommandResult { stdout: first }

    write_events([
      confirm_shipment("P2", "MUG=1"),
      confirm_shipment("P3", "TEE=1"),
      confirm_shipment("P1", "MUG=2"),
      confirm_shipment("P1", "MUG=1"),
      ship("P2", "MUG=1"),
      ship_rest("P4"),
    ])
    expect run_command("book events --save --questions") == CommandResult { stdout: second }
  })
}

test "a save lists the accepted confirmations, and leaves the record as it was typed"
    with scenarios {
  notes = ["shipped P1: mugs", "returned R1"]
  with_machine(() => {
    write_book([order("A", old_record("MUG=3", "paid partial returned", notes))])
    _ = report_of([
      confirm_return("R1", "MUG=2"),
      confirm_shipment("P1", "MUG=1"),
      confirm_shipment("P1", "MUG=3"),
    ])
    entry = saved_entry()
    expect entry.record == old_record("MUG=3", "paid partial returned", notes)
    expect entry.issued.is_empty() and entry.recorded.is_empty()
    expect entry.confirmed.map(answer => json.encode(answer)) == [
      `{"return":{"parcel":"R1","items":{"MUG":2}}}`,
      `{"shipment":{"parcel":"P1","items":{"MUG":3}}}`,
    ]
  })
}

test "a confirmed refund takes its order across, and just the rest is paid" with scenarios {
  expected = """
    Crossed over (0)

    Left behind (1)
      A: two readings: 4 of 4 MUG came back, or 3 of 4 MUG came back

    Events (8)
      A confirm_refund [old]: refused, its parcels need looking up first
      A confirm_return R1 [old]: recorded
      A confirm_refund [old]: refused, no reading of its records allows that
      A confirm_refund [old]: refused, no reading of its records allows that
      A confirm_refund [old]: recorded (the order now crosses over)
      A refund [new]: REFUND 1 x MUG (the old module would have refused: it's already marked refunded)
      A confirm_refund [new]: refused, it has already crossed over
      A refund [new]: refused, nothing is owed

    Crossed over, after their events (1)
      A: paid; MUG 1 shipped, 3 returned (3 refunded)

    Left behind, after their events (0)

    """
  history = [
    confirm_refund("MUG=2"),
    confirm_return("R1", "MUG=2"),
    confirm_refund("MUG=4"),
    confirm_refund(""),
    confirm_refund("MUG=2"),
    :refund,
    confirm_refund("MUG=2"),
    :refund,
  ]
  with_machine(() => {
    notes = ["returned R1: MUG", "returned R2: 1 x MUG"]
    write_book([order("A", old_record("MUG=4", "paid shipped returned refunded", notes))])
    expect report_of(history) == expected
    expect json.encode(saved_entry().confirmed[1]) == `{"refund":{"MUG":2}}`
    expect count_instructions(report_of(history)) == 0
  })
}

test "a refund of nothing can be confirmed, and a later run pays what's owed" with scenarios {
  first = """
    Crossed over (0)

    Left behind (3)
      G-1: two readings: the refund covered everything, or the refund came before the last cancellation or return
      G-2: two readings: 2 of 2 MUG came back, or 1 of 2 MUG came back
      G-3: held for review: it's marked partial, with no note of a shipment

    Events (6)
      G-1 confirm_refund [old]: recorded (the order now crosses over)
      G-2 ship_rest P2 [old]: refused, no reading of its records allows that
      G-2 confirm_shipment R1 [old]: refused, that isn't in question
      G-2 confirm_refund [old]: refused, that isn't in question
      G-3 confirm_shipment P1 [old]: refused, it's held for review
      G-9 confirm_return R1: refused, there's no such order

    Crossed over, after their events (1)
      G-1: paid; MUG 1 shipped, 1 returned

    Left behind, after their events (2)
      G-2: two readings: 2 of 2 MUG came back, or 1 of 2 MUG came back
      G-3: held for review: it's marked partial, with no note of a shipment

    """
  second = """
    Crossed over (1)
      G-1: paid; MUG 1 shipped, 1 returned

    Left behind (2)
      G-2: two readings: 2 of 2 MUG came back, or 1 of 2 MUG came back
      G-3: held for review: it's marked partial, with no note of a shipment

    Events (1)
      G-1 refund [new]: REFUND 1 x MUG (the old module would have refused: it's already marked refunded)

    Crossed over, after their events (1)
      G-1: paid; MUG 1 shipped, 1 returned (1 refunded)

    Left behind, after their events (0)

    To look up (1)
      G-2: what was in return R1?

    """
  lines = [
    `{"order": "G-1", "type": "confirm_refund", "items": {}}`,
    `{"order": "G-2", "type": "ship_rest", "parcel": "P2"}`,
    `{"order": "G-2", "type": "confirm_shipment", "parcel": "R1", "items": {"MUG": 1}}`,
    `{"order": "G-2", "type": "confirm_refund", "items": {"MUG": 1}}`,
    `{"order": "G-3", "type": "confirm_shipment", "parcel": "P1", "items": {"RUG": 1}}`,
    `{"order": "G-9", "type": "confirm_return", "parcel": "R1", "items": {"MUG": 1}}`,
  ]
  sent = "shipped P1: 2 x MUG"
  with_machine(() => {
    write_book([
      order("G-1", old_record("MUG=2", "paid partial canceled returned refunded", [
        sent,
        "returned R1: 1 x MUG",
      ])),
      order("G-2", old_record("MUG=2", "paid partial returned", [sent, "returned R1: MUG"])),
      order("G-3", old_record("RUG=2", "paid partial")),
    ])
    write_file("events", lines.join("\n"))
    expect run_command("book events --save") == CommandResult { stdout: first }

    write_file("events", `{"order": "G-1", "type": "refund"}`)
    expect run_command("book events --questions") == CommandResult { stdout: second + rehearsal }
  })
}

test "a second run refuses a confirm_refund that the first run's refund made stale" with scenarios {
  first = """
    Crossed over (0)

    Left behind (2)
      K-1: two readings: 3 of 3 MUG went out, or 2 of 3 MUG went out
      K-2: two readings: 3 of 3 MUG came back, or 2 of 3 MUG came back

    Events (6)
      K-1 confirm_refund [old]: refused, that isn't in question
      K-1 refund [old]: REFUND whatever is canceled or returned
      K-1 confirm_shipment P1 [old]: recorded
      K-2 confirm_refund [old]: refused, that isn't in question
      K-2 refund [old]: REFUND whatever is canceled or returned
      K-2 confirm_return R1 [old]: recorded

    Crossed over, after their events (0)

    Left behind, after their events (2)
      K-1: two readings: the refund covered everything, or the refund came before the last cancellation or return
      K-2: two readings: the refund covered everything, or the refund came before the last cancellation or return

    """
  second = """
    Crossed over (0)

    Left behind (2)
      K-1: two readings: the refund covered everything, or the refund came before the last cancellation or return
      K-2: two readings: the refund covered everything, or the refund came before the last cancellation or return

    Events (6)
      K-1 confirm_refund [old]: refused, no reading of its records allows that
      K-1 refund [old]: refused, it's already marked refunded
      K-1 confirm_shipment P1 [old]: refused, that isn't in question
      K-2 confirm_refund [old]: refused, no reading of its records allows that
      K-2 refund [old]: refused, it's already marked refunded
      K-2 confirm_return R1 [old]: refused, that isn't in question

    Crossed over, after their events (0)

    Left behind, after their events (2)
      K-1: two readings: the refund covered everything, or the refund came before the last cancellation or return
      K-2: two readings: the refund covered everything, or the refund came before the last cancellation or return

    To look up (2)
      K-1: which units have been refunded?
      K-2: which units have been refunded?

    """
  canceled = ["shipped P1: MUG", "returned R1: 1 x MUG"]
  returned = ["returned R1: MUG", "returned R2: 1 x MUG"]
  with_machine(() => {
    write_book([
      order("K-1", old_record("MUG=3", "paid partial canceled returned", canceled)),
      order("K-2", old_record("MUG=3", "paid shipped returned", returned)),
    ])
    write_file(
      "events",
      notices_for("K-1", [confirm_refund(""), :refund, confirm_shipment("P1", "MUG=3")])
        + notices_for("K-2", [confirm_refund("MUG=1"), :refund, confirm_return("R1", "MUG=1")]),
    )
    expect run_command("book events --save") == CommandResult { stdout: first }
    expect run_command("book events --save --questions") == CommandResult { stdout: second }
  })
}

test "what came after the command's refund stays owed, and an earlier version's isn't judged"
    with scenarios {
  expected = """
    Crossed over (0)

    Left behind (3)
      L-1: two readings: 4 of 4 MUG came back, or 3 of 4 MUG came back
      L-2: two readings: 4 of 4 MUG went out, or 3 of 4 MUG went out
      L-3: two readings: the refund covered everything, or the refund came before the last cancellation or return

    Events (13)
      L-1 refund [old]: REFUND whatever is canceled or returned
      L-1 return R2 [old]: recorded
      L-1 confirm_return R1 [old]: recorded
      L-1 confirm_refund [old]: refused, no reading of its records allows that
      L-1 confirm_refund [old]: recorded (the order now crosses over)
      L-1 refund [new]: REFUND 1 x MUG (the old module would have refused: it's already marked refunded)
      L-2 refund [old]: REFUND whatever is canceled or returned
      L-2 cancel [old]: recorded
      L-2 confirm_shipment P1 [old]: recorded
      L-2 confirm_refund [old]: recorded (the order now crosses over)
      L-2 refund [new]: REFUND 2 x MUG (the old module would have refused: it's already marked refunded)
      L-3 confirm_refund [old]: recorded (the order now crosses over)
      L-3 refund [new]: REFUND 1 x MUG (the old module would have refused: it's already marked refunded)

    Crossed over, after their events (3)
      L-1: paid; MUG 1 shipped, 3 returned (3 refunded)
      L-2: paid; MUG 1 shipped, 2 canceled, 1 returned (3 refunded)
      L-3: paid; MUG 1 shipped, 2 returned (2 refunded)

    Left behind, after their events (0)

    """
  sent_and_back = ["shipped P1: MUG", "returned R1: 1 x MUG"]
  two_returns = ["returned R1: MUG", "returned R2: 1 x MUG"]
  orders = [
    order("L-1", old_record("MUG=4", "paid shipped returned", ["returned R1: MUG"])),
    order("L-2", old_record("MUG=4", "paid partial returned", sent_and_back)),
    order(
      "L-3",
      old_record("MUG=3", "paid shipped returned refunded", two_returns),
      ambiguous("it covered everything", "it didn't"),
      issued: `["refund_by_hand"]`,
      confirmed: `[{"return": {"parcel": "R1", "items": {"MUG": 1}}}]`,
    ),
  ]
  later_return = notices_for("L-1", [
    :refund,
    take_back("R2", "MUG=1"),
    confirm_return("R1", "MUG=2"),
    confirm_refund("MUG=1"),
    confirm_refund("MUG=2"),
    :refund,
  ])
  later_cancel = notices_for("L-2", [
    :refund,
    :cancel,
    confirm_shipment("P1", "MUG=2"),
    confirm_refund("MUG=1"),
    :refund,
  ])
  with_machine(() => {
    write_book(orders)
    write_file(
      "events",
      later_return + later_cancel + notices_for("L-3", [confirm_refund("MUG=1"), :refund]),
    )
    expect run_command("book events --save") == CommandResult { stdout: expected }
  })
}

test "what a refund covered is saved, and counts for as long as the refund is under issued"
    with scenarios {
  notes = ["returned R1: MUG", "returned R2: 1 x MUG"]
  answers = [confirm_return("R1", "MUG=1"), confirm_refund("MUG=1")]
  with_machine(() => {
    write_book([order("A", old_record("MUG=3", "paid shipped returned", notes))])
    _ = report_of([:refund])
    expect json.encode(saved_entry().covered) == `{"returns":["R1","R2"],"canceled":false}`

    mend(saved_entry().record)
    expect report_of(answers).contains("  A confirm_refund [old]: refused, no reading of its")

    write_file("book", (read_file("book") else "").replace(`"refund_by_hand"`, ""))
    expect report_of(answers).contains("  A: paid; MUG 1 shipped, 2 returned (1 refunded)\n")
  })
}

test "the example's answer takes its order across" with scenarios {
  with_example(() => {
    write_file("answers", example_answers)
    expect run_command("book --questions").stdout.contains("  A-4: what was in shipment P2?\n")
    expect run_command("book answers --save").stdout
      .contains("  A-4: paid; MUG 1 waiting, 2 shipped\n")
  })
}

test "counts and SKUs are read as packers type them" with scenarios {
  expected = """
    Crossed over (5)
      F-1: paid; MUG 1 waiting, 2 shipped; TEE 2 waiting
      F-2: paid; MUG 1 waiting, 2 shipped; TEE 2 waiting
      F-3: paid; MUG 1 waiting, 2 shipped; TEE 1 waiting, 1 shipped
      F-4: paid; MUG 1 waiting, 2 shipped; TEE 1 waiting, 1 shipped
      F-5: paid; MUG 1 waiting, 2 shipped; TEE 2 waiting

    Left behind (0)

    To look up (0)

    """
  with_machine(() => {
    write_book([
      order("F-1", partly_shipped("MUG=3 TEE=2", "2x MUG")),
      order("F-2", partly_shipped("MUG=3 TEE=2", "2 MUG")),
      order("F-3", partly_shipped("MUG=3 TEE=2", "2X mug, 1 Tee")),
      order("F-4", partly_shipped("MUG=3 TEE=2", "1 X tee, 2 x mug")),
      order("F-5", partly_shipped("MUG=3 TEE=2", "1x MUG, 1 mug")),
    ])
    expect run_command("book --questions") == CommandResult { stdout: expected + rehearsal }
  })
}

test "an untidy item that names no SKU leaves a doubt, and one with a wrong count holds its order"
    with scenarios {
  expected = """
    Crossed over (0)

    Left behind (9)
      G-1: two readings: 3 of 3 MUG went out, or 2 of 3 MUG went out
      G-2: two readings: 3 of 3 MUG went out, or 2 of 3 MUG went out
      G-3: two readings: 3 of 3 MUG went out, or 2 of 3 MUG went out
      G-4: two readings: 3 of 3 MUG went out, or 2 of 3 MUG went out
      G-5: two readings: 3 of 3 MUG went out, or 2 of 3 MUG went out
      G-6: two readings: 3 of 3 MUG went out, or 2 of 3 MUG went out
      G-7: held for review: parcel P1 can't have held "2 x HAT"
      G-8: held for review: parcel P1 can't have held "4x mug"
      G-9: held for review: parcel P1 can't have held "0 MUG"

    To look up (6)
      G-1: what was in shipment P1?
      G-2: what was in shipment P1?
      G-3: what was in shipment P1?
      G-4: what was in shipment P1?
      G-5: what was in shipment P1?
      G-6: what was in shipment P1?

    """
  with_machine(() => {
    write_book([
      order("G-1", partly_shipped("MUG=3", "2x HAT")),
      order("G-2", partly_shipped("MUG=3", "2 boxes")),
      order("G-3", partly_shipped("MUG=3", "2xMUG")),
      order("G-4", partly_shipped("MUG=3", "MUG x 2")),
      order("G-5", partly_shipped("MUG=3", "2x MUG, fragile")),
      order("G-6", partly_shipped("MUG=3", "+2 MUG")),
      order("G-7", partly_shipped("MUG=3", "2 x HAT")),
      order("G-8", partly_shipped("MUG=3", "4x mug")),
      order("G-9", partly_shipped("MUG=3", "0 MUG")),
    ])
    expect run_command("book --questions") == CommandResult { stdout: expected + rehearsal }
  })
}

test "a word is only counted as the one SKU that it can mean" with scenarios {
  expected = """
    Crossed over (3)
      H-1: paid; MUG 2 waiting; Mug 1 waiting, 1 shipped
      H-4: paid; CAFÉ 1 waiting, 1 shipped
      H-6: paid; MUG 2 waiting; TEE 1 shipped

    Left behind (3)
      H-2: two readings: 2 of 2 MUG went out, or 1 of 2 MUG went out
      H-3: held for review: parcel P1 can't have held "1 x mug"
      H-5: two readings: 2 of 2 CAFÉ went out, or 1 of 2 CAFÉ went out

    To look up (2)
      H-2: what was in shipment P1?
      H-5: what was in shipment P1?

    """
  with_machine(() => {
    write_book([
      order("H-1", partly_shipped("MUG=2 Mug=2", "1x Mug")),
      order("H-2", partly_shipped("MUG=2 Mug=2", "1x mug")),
      order("H-3", partly_shipped("MUG=2 Mug=2", "1 x mug")),
      order("H-4", partly_shipped("CAFÉ=2", "1 cafÉ")),
      order("H-5", partly_shipped("CAFÉ=2", "1 café")),
      order("H-6", partly_shipped("MUG=2 TEE=1", "tee")),
    ])
    expect run_command("book --questions") == CommandResult { stdout: expected + rehearsal }
  })
}

test "an event has to spell a SKU as its order does, and notes are saved as typed" with scenarios {
  expected = """
    Crossed over (1)
      A: paid; MUG 1 waiting, 1 shipped, 2 returned; TEE 1 waiting

    Left behind (0)

    Events (5)
      A ship P2 [new]: refused, the parcel has something that wasn't ordered (the old module would have allowed it)
      A ship P1 [new]: refused, that parcel has already been shipped
      A refund [new]: REFUND 2 x MUG
      A ship_rest P2 [new]: SHIP 1 x MUG, 1 x TEE
      A refund [new]: refused, nothing is owed

    Crossed over, after their events (1)
      A: paid; MUG 2 shipped, 2 returned (2 refunded); TEE 1 shipped

    Left behind, after their events (0)

    """
  notes = ["shipped P1: 3x mug", "returned R1: 2 Mug"]
  with_machine(() => {
    write_book([order("A", old_record("MUG=4 TEE=1", "paid partial returned", notes))])
    history = [ship("P2", "mug=1"), ship("P1", "MUG=1"), :refund, ship_rest("P2"), :refund]
    expect report_of(history) == expected
    expect saved_entry().record.notes == notes.map(note => "{note}")
  })
}

test "an untidy note is asked about and answered as a tidy one is" with scenarios {
  first = """
    Crossed over (0)

    Left behind (1)
      A: two readings: 5 of 5 MUG went out, or 4 of 5 MUG went out

    To look up (1)
      A: what was in shipment P1?

    """
  second = """
    Crossed over (0)

    Left behind (1)
      A: two readings: 5 of 5 MUG went out, or 4 of 5 MUG went out

    Events (5)
      A confirm_shipment P2 [old]: refused, that isn't in question
      A confirm_shipment P1 [old]: refused, no reading of its records allows that
      A confirm_shipment P1 [old]: refused, no reading of its records allows that
      A confirm_shipment P1 [old]: recorded (the order now crosses over)
      A ship_rest P3 [new]: SHIP 1 x MUG, 1 x TEE

    Crossed over, after their events (1)
      A: paid; MUG 5 shipped; TEE 1 shipped

    Left behind, after their events (0)

    To look up (0)

    """
  with_machine(() => {
    write_book([
      order("A", old_record("MUG=5 TEE=1", "paid partial", [
        "shipped P1: mug", "shipped P2: 2 mug",
      ])),
    ])
    expect run_command("book --save --questions") == CommandResult { stdout: first }

    write_events([
      confirm_shipment("P2", "MUG=2"),
      confirm_shipment("P1", "TEE=1"),
      confirm_shipment("P1", "mug=1"),
      confirm_shipment("P1", "MUG=2"),
      ship_rest("P3"),
    ])
    expect run_command("book events --save --questions") == CommandResult { stdout: second }
  })
}

test "an untidy count narrows the readings of an order that stays behind" with scenarios {
  expected = """
    Crossed over (0)

    Left behind (1)
      A: two readings: 5 of 5 MUG went out, or 4 of 5 MUG went out

    Events (7)
      A ship P3 [old]: SHIP 1 x TEE
      A confirm_shipment P1 [old]: refused, no reading of its records allows that
      A confirm_shipment P2 [old]: refused, that isn't in question
      A confirm_shipment P2 [old]: refused, that isn't in question
      A ship P3 [old]: refused, that parcel has already been shipped
      A ship P4 [old]: refused, its parcels need looking up first
      A ship P4 [old]: refused, no reading of its records allows that

    Crossed over, after their events (0)

    Left behind, after their events (1)
      A: two readings: 5 of 5 MUG went out, or 4 of 5 MUG went out

    To look up (1)
      A: what was in shipment P1?

    """
  with_machine(() => {
    write_book([
      order("A", old_record("MUG=5 TEE=2", "paid partial", [
        "shipped P1: MUG", "shipped P2: 2x MUG",
      ])),
    ])
    write_events([
      ship("P3", "TEE=1"),
      confirm_shipment("P1", "MUG=1 TEE=1"),
      confirm_shipment("P2", "MUG=5"),
      confirm_shipment("P2", "MUG=2"),
      ship("P3", "TEE=1"),
      ship("P4", "MUG=1"),
      ship("P4", "MUG=3"),
    ])
    expect run_command("book events --save --questions") == CommandResult { stdout: expected }
  })
}

test "a saved order with two readings is read afresh, but a held one still waits" with scenarios {
  expected = """
    Crossed over (1)
      L-1: paid; MUG 1 waiting, 2 shipped

    Left behind (1)
      L-2: held for review: parcel P1 can't have held "2 x mug"

    Events (2)
      L-1 ship_rest P2 [new]: SHIP 1 x MUG
      L-2 ship_rest P2 [old]: refused, it's held for review

    Crossed over, after their events (1)
      L-1: paid; MUG 3 shipped

    Left behind, after their events (1)
      L-2: held for review: parcel P1 can't have held "2 x mug"

    """
  doubt = ambiguous("3 of 3 MUG went out", "2 of 3 MUG went out")
  hold = held(`parcel P1 can't have held "2 x mug"`)
  lines = [
    `{"order": "L-1", "type": "ship_rest", "parcel": "P2"}`,
    `{"order": "L-2", "type": "ship_rest", "parcel": "P2"}`,
  ]
  with_machine(() => {
    write_book([
      order("L-1", partly_shipped("MUG=3", "2x MUG"), doubt),
      order("L-2", partly_shipped("MUG=3", "2 x mug"), hold),
    ])
    write_file("events", lines.join("\n"))
    expect run_command("book events --save") == CommandResult { stdout: expected }
  })
}

test "a crossed order keeps its quantities, whatever its note now says" with scenarios {
  with_machine(() => {
    standing = crossed("MUG: waiting=1 shipped=3", "P1")
    write_book([order("A", partly_shipped("MUG=4", "2x mug"), standing)])
    expect report_of([ship_rest("P2")]).contains("  A ship_rest P2 [new]: SHIP 1 x MUG\n")
  })
}

test "an order is held if the items beside unclear ones come to more than any reading has"
    with scenarios {
  expected = """
    Crossed over (2)
      M-6: paid; MUG 1 returned; TEE 1 waiting
      M-7: paid; MUG 3 shipped

    Left behind (5)
      M-1: held for review: its notes need more units returned than were shipped
      M-2: held for review: its notes need more units shipped than were ordered
      M-3: held for review: its notes need more units shipped than were ordered
      M-4: held for review: its notes need more units returned than were shipped
      M-5: two readings: 3 of 3 MUG went out, or 2 of 3 MUG went out

    To look up (1)
      M-5: what was in shipment P1?

    """
  mugs = old_record("MUG=3", "paid partial")
  pair = old_record("MUG=1 TEE=1", "paid partial returned")
  with_machine(() => {
    write_book([
      order("M-1", Record {
        ..pair,
        notes: ["shipped P1: 1 x MUG", "returned R1: 1 x TEE, damaged"],
      }),
      order("M-2", Record {
        ..mugs,
        notes: ["shipped P1: 2 x MUG, fragile", "shipped P2: 2 x MUG"],
      }),
      order("M-3", Record {
        ..mugs,
        notes: ["shipped P1: 2x mug, fragile", "shipped P2: gift wrap, 2 MUG"],
      }),
      order("M-4", Record {
        ..pair,
        notes: ["shipped P1: 1 x MUG", "returned R1: tee, too small"],
      }),
      order("M-5", Record { ..mugs, notes: ["shipped P1: 3 x MUG, one short"] }),
      order("M-6", Record {
        ..pair,
        notes: ["shipped P1: 1 x MUG", "returned R1: 1 x MUG, damaged"],
      }),
      order("M-7", Record {
        ..mugs,
        notes: ["shipped P1: 1 x MUG, fragile", "shipped P2: 2 x MUG"],
      }),
    ])
    expect run_command("book --questions") == CommandResult { stdout: expected + rehearsal }
  })
}

test "an event or an answer that leaves a note naming too much is accepted, and holds the order"
    with scenarios {
  expected = """
    Crossed over (0)

    Left behind (3)
      N-1: two readings: 1 of 1 MUG came back, or 0 of 1 MUG came back
      N-2: two readings: 3 of 3 MUG came back, or 2 of 3 MUG came back
      N-3: two readings: 3 of 3 MUG went out, or 2 of 3 MUG went out

    Events (6)
      N-1 confirm_shipment P1 [old]: recorded
      N-1 refund [old]: refused, it's held for review
      N-2 return R2 [old]: recorded
      N-2 refund [old]: refused, it's held for review
      N-3 confirm_shipment P1 [old]: recorded (the order now crosses over)
      N-3 ship_rest P2 [new]: SHIP 1 x MUG

    Crossed over, after their events (1)
      N-3: paid; MUG 3 shipped

    Left behind, after their events (2)
      N-1: held for review: its notes need more units returned than were shipped
      N-2: held for review: its notes need more units returned than were shipped

    """
  damaged_tee = ["shipped P1", "returned R1: 1 x TEE, damaged"]
  with_machine(() => {
    write_book([
      order("N-1", old_record("MUG=1 TEE=1", "paid partial returned", damaged_tee)),
      order("N-2", old_record("MUG=3", "paid shipped returned", ["returned R1: 2 x MUG, damaged"])),
      order("N-3", partly_shipped("MUG=3", "3 x MUG, one short")),
    ])
    write_file(
      "events",
      notices_for("N-1", [confirm_shipment("P1", "MUG=1"), :refund])
        + notices_for("N-2", [take_back("R2", "MUG=2"), :refund])
        + notices_for("N-3", [confirm_shipment("P1", "MUG=2"), ship_rest("P2")]),
    )
    expect run_command("book events --save") == CommandResult { stdout: expected }
  })
}

test "each kind of contradiction is explained" with scenarios {
  (notes, reason): (List<Str>, Str) = each(
    (["shipped P1", "sent"], `the old module can't have written the note "sent"`),
    (["shipped P1", "shipped P1"], "parcel P1 is noted twice"),
    (["shipped P1: 1 x HAT"], `parcel P1 can't have held "1 x HAT"`),
    (["shipped P1: MUG, MUG"], "its notes need more units shipped than were ordered"),
    (["shipped P1", "returned R1"], "it's not marked returned, though a return is noted"),
  )
  with_machine(() => {
    write_book([order("A", old_record("MUG=1 TEE=1", "paid partial", notes))])
    expect run_command("book").stdout.contains("  A: held for review: {reason}\n")
  })
}

test "a wrong command line does nothing" with scenarios {
  with_example(() => {
    outcome = run_command(each("", "book events --save --fast", "book events more --save"))
    expect outcome.exit_code == 2 and outcome.stdout == ""
    expect (read_file("book") else "").bytes == example_book
  })
}

test "two runs at once act as if one ran after the other" with scenarios {
  second = each("book events --save", "book --save", "book events", "book answers --save")
  with_example(() => {
    write_file("answers", example_answers)
    check_concurrent("book events --save", second)
  })
}

test "whatever fails, the book is the old one or the new one" with scenarios {
  with_example(() => check_all_or_nothing("book events --save"))
}

test "a save that fails after the book is replaced says that the report was lost" with scenarios {
  with_example(() => {
    // The new file is synced and renamed, and then the sync of its folder fails.
    main_host().edit_disk(disk => disk.syncs_before_failure = 1)
    outcome = run_command("book events --save")
    expect (read_file("book") else "").bytes != example_book
    expect outcome.exit_code == 3 and outcome.stdout == ""
    expect outcome.stderr.contains("the book may have been saved")
  })
}

test "whatever the disk does, the exit code says whether the events counted" with scenarios {
  with_example(() => {
    outcome = simulate(only: [:error], () => run_command("book events --save"))
    is_unchanged = (read_file("book") else "").bytes == example_book
    match outcome.exit_code {
      0 => expect not is_unchanged and count_instructions(outcome.stdout) == 3
      2 => expect is_unchanged and outcome.stdout == ""
      else => {
        expect outcome.exit_code == 3
        expect not is_unchanged or outcome.stderr.contains("it can't be read back")
      }
    }
  })
}
