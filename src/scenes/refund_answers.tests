// The answers that say what has been refunded.
import json
import server/scenarios { CommandResult, read_file, run_command, write_file }
import ../main { with_machine }
import ../samples { confirm_refund, confirm_return, confirm_shipment, old_record, take_back }
import ./helpers {
  ambiguous, count_instructions, mend, notices_for, order, rehearsal, report_of, saved_entry,
  write_book,
}

test "a confirmed refund takes its order across, and just the rest is paid" with scenarios {
  expected = """
    Crossed over (0)

    Left behind (1)
      A: two readings: 4 of 4 MUG came back, or 3 of 4 MUG came back

    Events (8)
      A confirm_refund [old]: refused, its parcels need looking up first
      A confirm_return R1 [old]: recorded
      A confirm_refund [old]: refused, no reading of its records allows that
      A confirm_refund [old]: refused, no reading of its records allows that
      A confirm_refund [old]: recorded (the order now crosses over)
      A refund [new]: REFUND 1 x MUG (the old module would have refused: it's already marked refunded)
      A confirm_refund [new]: refused, it has already crossed over
      A refund [new]: refused, nothing is owed

    Crossed over, after their events (1)
      A: paid; MUG 1 shipped, 3 returned (3 refunded)

    Left behind, after their events (0)

    """
  history = [
    confirm_refund("MUG=2"),
    confirm_return("R1", "MUG=2"),
    confirm_refund("MUG=4"),
    confirm_refund(""),
    confirm_refund("MUG=2"),
    :refund,
    confirm_refund("MUG=2"),
    :refund,
  ]
  with_machine(() => {
    notes = ["returned R1: MUG", "returned R2: 1 x MUG"]
    write_book([order("A", old_record("MUG=4", "paid shipped returned refunded", notes))])
    expect report_of(history) == expected
    expect json.encode(saved_entry().confirmed[1]) == `{"refund":{"MUG":2}}`
    expect count_instructions(report_of(history)) == 0
  })
}

test "a refund of nothing can be confirmed, and a later run pays what's owed" with scenarios {
  first = """
    Crossed over (0)

    Left behind (3)
      G-1: two readings: the refund covered everything, or the refund came before the last cancellation or return
      G-2: two readings: 2 of 2 MUG came back, or 1 of 2 MUG came back
      G-3: held for review: it's marked partial, with no note of a shipment

    Events (6)
      G-1 confirm_refund [old]: recorded (the order now crosses over)
      G-2 ship_rest P2 [old]: refused, no reading of its records allows that
      G-2 confirm_shipment R1 [old]: refused, that isn't in question
      G-2 confirm_refund [old]: refused, that isn't in question
      G-3 confirm_shipment P1 [old]: refused, it's held for review
      G-9 confirm_return R1: refused, there's no such order

    Crossed over, after their events (1)
      G-1: paid; MUG 1 shipped, 1 returned

    Left behind, after their events (2)
      G-2: two readings: 2 of 2 MUG came back, or 1 of 2 MUG came back
      G-3: held for review: it's marked partial, with no note of a shipment

    """
  second = """
    Crossed over (1)
      G-1: paid; MUG 1 shipped, 1 returned

    Left behind (2)
      G-2: two readings: 2 of 2 MUG came back, or 1 of 2 MUG came back
      G-3: held for review: it's marked partial, with no note of a shipment

    Events (1)
      G-1 refund [new]: REFUND 1 x MUG (the old module would have refused: it's already marked refunded)

    Crossed over, after their events (1)
      G-1: paid; MUG 1 shipped, 1 returned (1 refunded)

    Left behind, after their events (0)

    To look up (1)
      G-2: what was in return R1?

    """
  lines = [
    `{"order": "G-1", "type": "confirm_refund", "items": {}}`,
    `{"order": "G-2", "type": "ship_rest", "parcel": "P2"}`,
    `{"order": "G-2", "type": "confirm_shipment", "parcel": "R1", "items": {"MUG": 1}}`,
    `{"order": "G-2", "type": "confirm_refund", "items": {"MUG": 1}}`,
    `{"order": "G-3", "type": "confirm_shipment", "parcel": "P1", "items": {"RUG": 1}}`,
    `{"order": "G-9", "type": "confirm_return", "parcel": "R1", "items": {"MUG": 1}}`,
  ]
  sent = "shipped P1: 2 x MUG"
  with_machine(() => {
    write_book([
      order("G-1", old_record("MUG=2", "paid partial canceled returned refunded", [
        sent,
        "returned R1: 1 x MUG",
      ])),
      order("G-2", old_record("MUG=2", "paid partial returned", [sent, "returned R1: MUG"])),
      order("G-3", old_record("RUG=2", "paid partial")),
    ])
    write_file("events", lines.join("\n"))
    expect run_command("book events --save") == CommandResult { stdout: first }

    write_file("events", `{"order": "G-1", "type": "refund"}`)
    expect run_command("book events --questions") == CommandResult { stdout: second + rehearsal }
  })
}

test "a second run refuses a confirm_refund that the first run's refund made stale" with scenarios {
  first = """
    Crossed over (0)

    Left behind (2)
      K-1: two readings: 3 of 3 MUG went out, or 2 of 3 MUG went out
      K-2: two readings: 3 of 3 MUG came back, or 2 of 3 MUG came back

    Events (6)
      K-1 confirm_refund [old]: refused, that isn't in question
      K-1 refund [old]: REFUND whatever is canceled or returned
      K-1 confirm_shipment P1 [old]: recorded
      K-2 confirm_refund [old]: refused, that isn't in question
      K-2 refund [old]: REFUND whatever is canceled or returned
      K-2 confirm_return R1 [old]: recorded

    Crossed over, after their events (0)

    Left behind, after their events (2)
      K-1: two readings: the refund covered everything, or the refund came before the last cancellation or return
      K-2: two readings: the refund covered everything, or the refund came before the last cancellation or return

    """
  second = """
    Crossed over (0)

    Left behind (2)
      K-1: two readings: the refund covered everything, or the refund came before the last cancellation or return
      K-2: two readings: the refund covered everything, or the refund came before the last cancellation or return

    Events (6)
      K-1 confirm_refund [old]: refused, no reading of its records allows that
      K-1 refund [old]: refused, it's already marked refunded
      K-1 confirm_shipment P1 [old]: refused, that isn't in question
      K-2 confirm_refund [old]: refused, no reading of its records allows that
      K-2 refund [old]: refused, it's already marked refunded
      K-2 confirm_return R1 [old]: refused, that isn't in question

    Crossed over, after their events (0)

    Left behind, after their events (2)
      K-1: two readings: the refund covered everything, or the refund came before the last cancellation or return
      K-2: two readings: the refund covered everything, or the refund came before the last cancellation or return

    To look up (2)
      K-1: which units have been refunded?
      K-2: which units have been refunded?

    """
  canceled = ["shipped P1: MUG", "returned R1: 1 x MUG"]
  returned = ["returned R1: MUG", "returned R2: 1 x MUG"]
  with_machine(() => {
    write_book([
      order("K-1", old_record("MUG=3", "paid partial canceled returned", canceled)),
      order("K-2", old_record("MUG=3", "paid shipped returned", returned)),
    ])
    write_file(
      "events",
      notices_for("K-1", [confirm_refund(""), :refund, confirm_shipment("P1", "MUG=3")])
        + notices_for("K-2", [confirm_refund("MUG=1"), :refund, confirm_return("R1", "MUG=1")]),
    )
    expect run_command("book events --save") == CommandResult { stdout: first }
    expect run_command("book events --save --questions") == CommandResult { stdout: second }
  })
}

test "what came after the command's refund stays owed, and an earlier version's isn't judged"
    with scenarios {
  expected = """
    Crossed over (0)

    Left behind (3)
      L-1: two readings: 4 of 4 MUG came back, or 3 of 4 MUG came back
      L-2: two readings: 4 of 4 MUG went out, or 3 of 4 MUG went out
      L-3: two readings: the refund covered everything, or the refund came before the last cancellation or return

    Events (13)
      L-1 refund [old]: REFUND whatever is canceled or returned
      L-1 return R2 [old]: recorded
      L-1 confirm_return R1 [old]: recorded
      L-1 confirm_refund [old]: refused, no reading of its records allows that
      L-1 confirm_refund [old]: recorded (the order now crosses over)
      L-1 refund [new]: REFUND 1 x MUG (the old module would have refused: it's already marked refunded)
      L-2 refund [old]: REFUND whatever is canceled or returned
      L-2 cancel [old]: recorded
      L-2 confirm_shipment P1 [old]: recorded
      L-2 confirm_refund [old]: recorded (the order now crosses over)
      L-2 refund [new]: REFUND 2 x MUG (the old module would have refused: it's already marked refunded)
      L-3 confirm_refund [old]: recorded (the order now crosses over)
      L-3 refund [new]: REFUND 1 x MUG (the old module would have refused: it's already marked refunded)

    Crossed over, after their events (3)
      L-1: paid; MUG 1 shipped, 3 returned (3 refunded)
      L-2: paid; MUG 1 shipped, 2 canceled, 1 returned (3 refunded)
      L-3: paid; MUG 1 shipped, 2 returned (2 refunded)

    Left behind, after their events (0)

    """
  sent_and_back = ["shipped P1: MUG", "returned R1: 1 x MUG"]
  two_returns = ["returned R1: MUG", "returned R2: 1 x MUG"]
  orders = [
    order("L-1", old_record("MUG=4", "paid shipped returned", ["returned R1: MUG"])),
    order("L-2", old_record("MUG=4", "paid partial returned", sent_and_back)),
    order(
      "L-3",
      old_record("MUG=3", "paid shipped returned refunded", two_returns),
      ambiguous("it covered everything", "it didn't"),
      issued: `["refund_by_hand"]`,
      confirmed: `[{"return": {"parcel": "R1", "items": {"MUG": 1}}}]`,
    ),
  ]
  later_return = notices_for("L-1", [
    :refund,
    take_back("R2", "MUG=1"),
    confirm_return("R1", "MUG=2"),
    confirm_refund("MUG=1"),
    confirm_refund("MUG=2"),
    :refund,
  ])
  later_cancel = notices_for("L-2", [
    :refund,
    :cancel,
    confirm_shipment("P1", "MUG=2"),
    confirm_refund("MUG=1"),
    :refund,
  ])
  with_machine(() => {
    write_book(orders)
    write_file(
      "events",
      later_return + later_cancel + notices_for("L-3", [confirm_refund("MUG=1"), :refund]),
    )
    expect run_command("book events --save") == CommandResult { stdout: expected }
  })
}

test "what a refund covered is saved, and counts for as long as the refund is under issued"
    with scenarios {
  notes = ["returned R1: MUG", "returned R2: 1 x MUG"]
  answers = [confirm_return("R1", "MUG=1"), confirm_refund("MUG=1")]
  with_machine(() => {
    write_book([order("A", old_record("MUG=3", "paid shipped returned", notes))])
    _ = report_of([:refund])
    expect json.encode(saved_entry().covered) == `{"returns":["R1","R2"],"canceled":false}`

    mend(saved_entry().record)
    expect report_of(answers).contains("  A confirm_refund [old]: refused, no reading of its")

    write_file("book", (read_file("book") else "").replace(`"refund_by_hand"`, ""))
    expect report_of(answers).contains("  A: paid; MUG 1 shipped, 2 returned (1 refunded)\n")
  })
}

test "a covered return with unknown contents held a unit that no other note places" with scenarios {
  expected = """
    Crossed over (0)

    Left behind (2)
      Y-1: two readings: the refund covered everything, or the refund came before the last cancellation or return
      Y-2: two readings: the refund covered everything, or the refund came before the last cancellation or return

    Events (5)
      Y-1 confirm_refund [old]: refused, no reading of its records allows that
      Y-1 confirm_refund [old]: recorded (the order now crosses over)
      Y-1 refund [new]: REFUND 2 x MUG (the old module would have refused: it's already marked refunded)
      Y-2 confirm_refund [old]: recorded (the order now crosses over)
      Y-2 refund [new]: REFUND 1 x TEE (the old module would have refused: it's already marked refunded)

    Crossed over, after their events (2)
      Y-1: paid; MUG 2 returned (2 refunded); TEE 1 returned (1 refunded)
      Y-2: paid; MUG 2 returned (2 refunded); TEE 1 returned (1 refunded)

    Left behind, after their events (0)

    """
  notes = ["returned R1", "returned R2: 2 x MUG"]
  record = old_record("MUG=2 TEE=1", "paid shipped returned refunded", notes)
  covered = `{"returns": ["R1"], "canceled": false}`
  with_machine(() => {
    write_book([
      order("Y-1", record, issued: `["refund_by_hand"]`, covered: covered),
      order("Y-2", record, covered: covered),
    ])
    write_file(
      "events",
      notices_for("Y-1", [confirm_refund("MUG=2"), confirm_refund("TEE=1"), :refund])
        + notices_for("Y-2", [confirm_refund("MUG=2"), :refund]),
    )
    expect run_command("book events --save") == CommandResult { stdout: expected }
  })
}
