// Books that an earlier version saved still open.
import json
import server/scenarios { CommandResult, run_command, write_file }
import ../main { with_machine }
import ../old_workflow { Record }
import ../samples { confirm_return, old_record, partly_shipped, ship_rest }
import ./helpers {
  ambiguous, confirmed_as, count_instructions, crossed, expect_refused_book, held, mend,
  notices_for, order, rehearsal, report_of, saved_entry, write_book,
}

test "a crossed order that an earlier version may have saved still opens" with scenarios {
  flags = "paid partial returned"
  (record, units, answer, row): (Record, Str, Str, Str) = each(
    (
      old_record("MUG=3", flags, ["shipped P1: 2 x MUG", "returned R1: 1 x MUG"]),
      "MUG: waiting=1 shipped=1 returned=1",
      "",
      "MUG 1 waiting, 1 shipped, 1 returned",
    ),
    (
      partly_shipped("MUG=3", "2x MUG"),
      "MUG: waiting=2 shipped=1",
      "MUG=1",
      "MUG 2 waiting, 1 shipped",
    ),
    (
      partly_shipped("MUG=3", "3 x MUG, one short"),
      "MUG: waiting=1 shipped=2",
      "MUG=2",
      "MUG 1 waiting, 2 shipped",
    ),
    (
      old_record("MUG=1 TEE=1", flags, ["shipped P1: 1 x MUG", "returned R1: 1 x TEE, damaged"]),
      "MUG: returned=1; TEE: waiting=1",
      "",
      "MUG 1 returned; TEE 1 waiting",
    ),
  )
  confirmed = if answer == "" { "[]" } else { confirmed_as(answer) }
  standing = crossed(units, "P1", if record.returned { "R1" } else { "" })
  expected = "Crossed over (1)\n  A: paid; {row}\n\nLeft behind (0)\n{rehearsal}"
  with_machine(() => {
    write_book([order("A", record, standing, confirmed: confirmed)])
    expect run_command("book") == CommandResult { stdout: expected }
  })
}

test "a book still opens if an earlier version shipped and refunded a held order" with scenarios {
  notes = ["shipped P2: 9 x HAT", "returned R1: 5 x MUG"]
  record = old_record("MUG=3", "paid partial canceled returned refunded", notes)
  issued = `[{"ship": {"parcel": "P2", "items": {"HAT": 9}}}, "refund_by_hand"]`
  with_machine(() => {
    write_book([order("A", record, held("it was odd"), issued: issued)])
    expect report_of([]).contains("  A: held for review: it was odd\n")
    expect json.encode(saved_entry().recorded) == "[]"
  })
}

test "a book still opens if an earlier version shipped a SKU in the wrong case" with scenarios {
  record = old_record("MUG=3", "paid partial", ["shipped P1: 2 x mug"])
  issued = `[{"ship": {"parcel": "P1", "items": {"mug": 2}}}]`
  with_machine(() => {
    write_book([order("A", record, held("it was odd"), issued: issued)])
    expect report_of([]).contains("  A: held for review: it was odd\n")

    mend(saved_entry().record)
    expect report_of([ship_rest("P2")]).contains("  A ship_rest P2 [new]: SHIP 1 x MUG\n")
  })
}

test "a saved order with two readings is read afresh, but a held one still waits" with scenarios {
  expected = """
    Crossed over (1)
      L-1: paid; MUG 1 waiting, 2 shipped

    Left behind (1)
      L-2: held for review: parcel P1 can't have held "2 x mug"

    Events (2)
      L-1 ship_rest P2 [new]: SHIP 1 x MUG
      L-2 ship_rest P2 [old]: refused, it's held for review

    Crossed over, after their events (1)
      L-1: paid; MUG 3 shipped

    Left behind, after their events (1)
      L-2: held for review: parcel P1 can't have held "2 x mug"

    """
  doubt = ambiguous("3 of 3 MUG went out", "2 of 3 MUG went out")
  hold = held(`parcel P1 can't have held "2 x mug"`)
  lines = [
    `{"order": "L-1", "type": "ship_rest", "parcel": "P2"}`,
    `{"order": "L-2", "type": "ship_rest", "parcel": "P2"}`,
  ]
  with_machine(() => {
    write_book([
      order("L-1", partly_shipped("MUG=3", "2x MUG"), doubt),
      order("L-2", partly_shipped("MUG=3", "2 x mug"), hold),
    ])
    write_file("events", lines.join("\n"))
    expect run_command("book events --save") == CommandResult { stdout: expected }
  })
}

// Order A as an earlier version left it, after a `confirm_shipment` of P1 with these items.
fn answered_earlier(contents: Str, answer: Str) -> Text {
  notes = ["shipped P1: {contents}", "returned R1: MUG"]
  record = old_record("MUG=5 TEE=1", "paid partial returned", notes)
  doubt = ambiguous("3 of 3 MUG came back", "2 of 3 MUG came back")
  order("A", record, doubt, confirmed: confirmed_as(answer))
}

test "a saved answer that contradicts an untidy note holds its order, and the book opens"
    with scenarios {
  misfit = "parcel P1 can't have held what's confirmed of it"
  (contents, reason): (Str, Str) = each(
    ("2x MUG", misfit),
    ("3 mug", misfit),
    ("3 x MUG, tee, mug", misfit),
    ("mug", misfit),
    ("9x mug", `parcel P1 can't have held "9x mug"`),
    ("9x mug, fragile", `parcel P1 can't have held "9x mug"`),
  )
  with_machine(() => {
    write_book([answered_earlier(contents, "MUG=3 TEE=1")])
    for _ in 0..2 {
      report = report_of([ship_rest("P2"), :refund])
      expect report.contains("  A: held for review: {reason}\n") and count_instructions(report) == 0
    }
  })
}

test "a saved answer still counts if it fits its untidy note" with scenarios {
  with_machine(() => {
    write_book([answered_earlier(each("3x MUG", "mug", "3 x mug", "2 Mug, mug"), "MUG=3")])
    expect report_of([confirm_return("R1", "MUG=1")])
      .contains("  A: paid; MUG 2 waiting, 2 shipped, 1 returned; TEE 1 waiting\n")
  })
}

test "a saved answer that no version would have taken still gets its book refused" with scenarios {
  with_machine(() => {
    write_book([answered_earlier(each("2 x MUG", "2 x mug", "TEE"), "MUG=3")])
    expect_refused_book("its record has no note that fits what's confirmed of shipment P1")
  })
}

test "saved answers and returns are checked in either dialect" with scenarios {
  expected = """
    Crossed over (1)
      V-3: paid; MUG 1 waiting, 1 shipped, 1 returned

    Left behind (2)
      V-1: held for review: parcel P1 can't have held what's confirmed of it
      V-2: two readings: 3 of 3 MUG came back, or 2 of 3 MUG came back

    Events (3)
      V-1 ship_rest P2 [old]: refused, it's held for review
      V-2 confirm_return R1 [old]: recorded (the order now crosses over)
      V-3 refund [new]: REFUND 1 x MUG

    Crossed over, after their events (2)
      V-2: paid; MUG 2 waiting, 2 shipped, 1 returned
      V-3: paid; MUG 1 waiting, 1 shipped, 1 returned (1 refunded)

    Left behind, after their events (1)
      V-1: held for review: parcel P1 can't have held what's confirmed of it

    """
  flags = "paid partial returned"
  doubt = ambiguous("3 of 3 MUG came back", "2 of 3 MUG came back")
  three_sent = confirmed_as("MUG=3")
  counted = old_record("MUG=5", flags, ["shipped P1: 2x MUG", "returned R1: MUG"])
  bare = old_record("MUG=5", flags, ["shipped P1: mug", "returned R1: MUG"])
  returned = old_record("MUG=3", flags, ["shipped P1: 2 x MUG", "returned R1: 1 x mug"])
  with_machine(() => {
    write_book([
      order("V-1", counted, doubt, confirmed: three_sent),
      order("V-2", bare, doubt, confirmed: three_sent),
      order("V-3", returned, recorded: `[{"return": {"parcel": "R1", "items": {"mug": 1}}}]`),
    ])
    write_file(
      "events",
      notices_for("V-1", [ship_rest("P2")])
        + notices_for("V-2", [confirm_return("R1", "MUG=1")])
        + notices_for("V-3", [:refund]),
    )
    expect run_command("book events --save") == CommandResult { stdout: expected }

    // With no standing, it can't have been an earlier version that took the answer.
    write_book([order("A", counted, confirmed: three_sent)])
    expect_refused_book("its record has no note that fits what's confirmed of shipment P1")
  })
}
