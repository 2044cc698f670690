// Questions, and the answers that say what was in a parcel.
import json
import server/scenarios { CommandResult, run_command }
import ../main { with_machine }
import ../old_workflow { Record }
import ../samples { confirm_return, confirm_shipment, old_record, ship, ship_rest }
import ./helpers {
  confirmed_as, expect_refused_book, order, rehearsal, report_of, saved_entry, write_book,
  write_events,
}

test "it lists what to look up for each order with two readings" with scenarios {
  expected = """
    Crossed over (1)
      D-1: paid; MUG 2 waiting

    Left behind (4)
      D-2: two readings: 4 of 4 MUG came back, or 3 of 4 MUG came back
      D-3: two readings: 3 of 3 MUG came back, or 2 of 3 MUG came back
      D-4: held for review: it's marked partial, with no note of a shipment
      D-5: two readings: the refund covered everything, or the refund came before the last cancellation or return

    To look up (6)
      D-2: what was in shipment P2?
      D-2: what was in shipment P1?
      D-2: what was in return R1?
      D-2: which units have been refunded?
      D-3: what was in return R1?
      D-5: which units have been refunded?

    """
  refunded = "paid partial canceled returned refunded"
  untidy = ["shipped P2: MUG", "returned R1", "shipped P3: 1 x TEE", "shipped P1: 1 x MUG, fragile"]
  with_machine(() => {
    write_book([
      order("D-1", old_record("MUG=2", "paid")),
      order("D-2", old_record("MUG=4 TEE=2", refunded, untidy)),
      order("D-3", old_record("MUG=3", "paid partial shipped returned", [
        "shipped P1: MUG", "returned R1: MUG",
      ])),
      order("D-4", old_record("RUG=2", "paid partial")),
      order("D-5", old_record("MUG=1 TEE=1", refunded, ["shipped P1: MUG", "returned R1"])),
    ])
    expect run_command("book --questions") == CommandResult { stdout: expected + rehearsal }
    expect run_command("book --questions --save") == CommandResult { stdout: expected }
  })
}

test "each confirmed shipment narrows the readings, over several runs" with scenarios {
  first = """
    Crossed over (0)

    Left behind (1)
      A: two readings: 5 of 5 MUG went out, or 4 of 5 MUG went out

    Events (7)
      A ship P3 [old]: refused, its parcels need looking up first
      A confirm_shipment P1 [old]: refused, no reading of its records allows that
      A confirm_shipment P2 [old]: refused, no reading of its records allows that
      A confirm_shipment P2 [old]: recorded
      A ship P3 [old]: SHIP 1 x TEE
      A ship P4 [old]: refused, its parcels need looking up first
      A ship P4 [old]: refused, no reading of its records allows that

    Crossed over, after their events (0)

    Left behind, after their events (1)
      A: two readings: 5 of 5 MUG went out, or 4 of 5 MUG went out

    To look up (1)
      A: what was in shipment P1?

    """
  second = """
    Crossed over (0)

    Left behind (1)
      A: two readings: 5 of 5 MUG went out, or 4 of 5 MUG went out

    Events (6)
      A confirm_shipment P2 [old]: refused, that isn't in question
      A confirm_shipment P3 [old]: refused, that isn't in question
      A confirm_shipment P1 [old]: recorded (the order now crosses over)
      A confirm_shipment P1 [new]: refused, it has already crossed over
      A ship P2 [new]: refused, that parcel has already been shipped
      A ship_rest P4 [new]: SHIP 1 x MUG, 1 x TEE

    Crossed over, after their events (1)
      A: paid; MUG 5 shipped; TEE 2 shipped

    Left behind, after their events (0)

    To look up (0)

    """
  with_machine(() => {
    write_book([
      order("A", old_record("MUG=5 TEE=2", "paid partial", [
        "shipped P1: MUG", "shipped P2: 2xMUG",
      ])),
    ])
    write_events([
      ship("P3", "TEE=1"),
      confirm_shipment("P1", "MUG=1 TEE=1"),
      confirm_shipment("P2", "MUG=5"),
      confirm_shipment("P2", "MUG=2"),
      ship("P3", "TEE=1"),
      ship("P4", "MUG=1"),
      ship("P4", "MUG=3"),
    ])
    expect run_command("book events --save --questions") == CommandResult { stdout: first }

    write_events([
      confirm_shipment("P2", "MUG=1"),
      confirm_shipment("P3", "TEE=1"),
      confirm_shipment("P1", "MUG=2"),
      confirm_shipment("P1", "MUG=1"),
      ship("P2", "MUG=1"),
      ship_rest("P4"),
    ])
    expect run_command("book events --save --questions") == CommandResult { stdout: second }
  })
}

test "a save lists the accepted confirmations, and leaves the record as it was typed"
    with scenarios {
  notes = ["shipped P1: mugs", "returned R1"]
  with_machine(() => {
    write_book([order("A", old_record("MUG=3", "paid partial returned", notes))])
    _ = report_of([
      confirm_return("R1", "MUG=2"),
      confirm_shipment("P1", "MUG=1"),
      confirm_shipment("P1", "MUG=3"),
    ])
    entry = saved_entry()
    expect entry.record == old_record("MUG=3", "paid partial returned", notes)
    expect entry.issued.is_empty() and entry.recorded.is_empty()
    expect entry.confirmed.map(answer => json.encode(answer)) == [
      `{"return":{"parcel":"R1","items":{"MUG":2}}}`,
      `{"shipment":{"parcel":"P1","items":{"MUG":3}}}`,
    ]
  })
}

fn five_mugs(shipment_note: Str) -> Record {
  old_record("MUG=5", "paid partial returned", [shipment_note, "returned R1: MUG"])
}

const two_mugs_sent = `{"shipment": {"parcel": "P1", "items": {"MUG": 2}}}`

test "a book's confirmations count as its records" with scenarios {
  with_machine(() => {
    write_book([order("A", five_mugs("shipped P1"), confirmed: "[{two_mugs_sent}]")])
    expect run_command("book --questions").stdout
      .contains("To look up (1)\n  A: what was in return R1?\n")

    one_back = `{"return": {"parcel": "R1", "items": {"MUG": 1}}}`
    write_book([order("A", five_mugs("shipped P1"), confirmed: "[{two_mugs_sent}, {one_back}]")])
    expect run_command("book").stdout.contains("  A: paid; MUG 3 waiting, 1 shipped, 1 returned\n")
  })
}

test "a book is refused if a record doesn't bear out what's confirmed" with scenarios {
  no_note = "its record has no note that fits what's confirmed of"
  (note, confirmed, problem): (Str, Text, Text) = each(
    ("shipped P1: 1 x MUG", two_mugs_sent, "{no_note} shipment P1"),
    ("shipped P1: 9 x MUG", two_mugs_sent, "{no_note} shipment P1"),
    ("shipped P1: 1x mug", two_mugs_sent, "{no_note} shipment P1"),
    ("shipped P1: mug", two_mugs_sent.replace("MUG", "mug"), "{no_note} shipment P1"),
    ("shipped P2: MUG", two_mugs_sent, "{no_note} shipment P1"),
    ("shipped P1", two_mugs_sent.replace("shipment", "return"), "{no_note} return P1"),
    ("shipped P1", "{two_mugs_sent}, {two_mugs_sent}", "shipment P1 is confirmed twice"),
    ("shipped P1", `{"refund": {"MUG": 1}}`, "a refund is confirmed, but it hasn't crossed"),
  )
  with_machine(() => {
    write_book([order("A", five_mugs(note), confirmed: "[{confirmed}]")])
    expect_refused_book(problem)
  })
}

test "an order is held if its confirmations fit their notes, but leave no reading" with scenarios {
  (note, contents, reason) = each(
    ("shipped P1: MUG", "MUG=6", "its notes need more units shipped than were ordered"),
    ("shipped P1: 6 x MUG", "MUG=6", `parcel P1 can't have held "6 x MUG"`),
    ("shipped P1", "HAT=1", "parcel P1 can't have held what's confirmed of it"),
  )
  with_machine(() => {
    write_book([order("A", five_mugs(note), confirmed: confirmed_as(contents))])
    for _ in 0..2 {
      expect report_of([]).contains("  A: held for review: {reason}\n")
    }
  })
}
