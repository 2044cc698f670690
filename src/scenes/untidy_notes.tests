// Notes as packers type them, such as "2x mug".
import server/scenarios { CommandResult, run_command }
import ../main { with_machine }
import ../samples { confirm_shipment, old_record, partly_shipped, ship, ship_rest }
import ./helpers { order, rehearsal, report_of, saved_entry, write_book, write_events }

test "counts and SKUs are read as packers type them" with scenarios {
  expected = """
    Crossed over (5)
      F-1: paid; MUG 1 waiting, 2 shipped; TEE 2 waiting
      F-2: paid; MUG 1 waiting, 2 shipped; TEE 2 waiting
      F-3: paid; MUG 1 waiting, 2 shipped; TEE 1 waiting, 1 shipped
      F-4: paid; MUG 1 waiting, 2 shipped; TEE 1 waiting, 1 shipped
      F-5: paid; MUG 1 waiting, 2 shipped; TEE 2 waiting

    Left behind (0)

    To look up (0)

    """
  with_machine(() => {
    write_book([
      order("F-1", partly_shipped("MUG=3 TEE=2", "2x MUG")),
      order("F-2", partly_shipped("MUG=3 TEE=2", "2 MUG")),
      order("F-3", partly_shipped("MUG=3 TEE=2", "2X mug, 1 Tee")),
      order("F-4", partly_shipped("MUG=3 TEE=2", "1 X tee, 2 x mug")),
      order("F-5", partly_shipped("MUG=3 TEE=2", "1x MUG, 1 mug")),
    ])
    expect run_command("book --questions") == CommandResult { stdout: expected + rehearsal }
  })
}

test "an untidy item that names no SKU leaves a doubt, and one with a wrong count holds its order"
    with scenarios {
  expected = """
    Crossed over (0)

    Left behind (9)
      G-1: two readings: 3 of 3 MUG went out, or 2 of 3 MUG went out
      G-2: two readings: 3 of 3 MUG went out, or 2 of 3 MUG went out
      G-3: two readings: 3 of 3 MUG went out, or 2 of 3 MUG went out
      G-4: two readings: 3 of 3 MUG went out, or 2 of 3 MUG went out
      G-5: two readings: 3 of 3 MUG went out, or 2 of 3 MUG went out
      G-6: two readings: 3 of 3 MUG went out, or 2 of 3 MUG went out
      G-7: held for review: parcel P1 can't have held "2 x HAT"
      G-8: held for review: parcel P1 can't have held "4x mug"
      G-9: held for review: parcel P1 can't have held "0 MUG"

    To look up (6)
      G-1: what was in shipment P1?
      G-2: what was in shipment P1?
      G-3: what was in shipment P1?
      G-4: what was in shipment P1?
      G-5: what was in shipment P1?
      G-6: what was in shipment P1?

    """
  with_machine(() => {
    write_book([
      order("G-1", partly_shipped("MUG=3", "2x HAT")),
      order("G-2", partly_shipped("MUG=3", "2 boxes")),
      order("G-3", partly_shipped("MUG=3", "2xMUG")),
      order("G-4", partly_shipped("MUG=3", "MUG x 2")),
      order("G-5", partly_shipped("MUG=3", "2x MUG, fragile")),
      order("G-6", partly_shipped("MUG=3", "+2 MUG")),
      order("G-7", partly_shipped("MUG=3", "2 x HAT")),
      order("G-8", partly_shipped("MUG=3", "4x mug")),
      order("G-9", partly_shipped("MUG=3", "0 MUG")),
    ])
    expect run_command("book --questions") == CommandResult { stdout: expected + rehearsal }
  })
}

test "a word is only counted as the one SKU that it can mean" with scenarios {
  expected = """
    Crossed over (3)
      H-1: paid; MUG 2 waiting; Mug 1 waiting, 1 shipped
      H-4: paid; CAFÉ 1 waiting, 1 shipped
      H-6: paid; MUG 2 waiting; TEE 1 shipped

    Left behind (3)
      H-2: two readings: 2 of 2 MUG went out, or 1 of 2 MUG went out
      H-3: held for review: parcel P1 can't have held "1 x mug"
      H-5: two readings: 2 of 2 CAFÉ went out, or 1 of 2 CAFÉ went out

    To look up (2)
      H-2: what was in shipment P1?
      H-5: what was in shipment P1?

    """
  with_machine(() => {
    write_book([
      order("H-1", partly_shipped("MUG=2 Mug=2", "1x Mug")),
      order("H-2", partly_shipped("MUG=2 Mug=2", "1x mug")),
      order("H-3", partly_shipped("MUG=2 Mug=2", "1 x mug")),
      order("H-4", partly_shipped("CAFÉ=2", "1 cafÉ")),
      order("H-5", partly_shipped("CAFÉ=2", "1 café")),
      order("H-6", partly_shipped("MUG=2 TEE=1", "tee")),
    ])
    expect run_command("book --questions") == CommandResult { stdout: expected + rehearsal }
  })
}

test "an event has to spell a SKU as its order does, and notes are saved as typed" with scenarios {
  expected = """
    Crossed over (1)
      A: paid; MUG 1 waiting, 1 shipped, 2 returned; TEE 1 waiting

    Left behind (0)

    Events (5)
      A ship P2 [new]: refused, the parcel has something that wasn't ordered (the old module would have allowed it)
      A ship P1 [new]: refused, that parcel has already been shipped
      A refund [new]: REFUND 2 x MUG
      A ship_rest P2 [new]: SHIP 1 x MUG, 1 x TEE
      A refund [new]: refused, nothing is owed

    Crossed over, after their events (1)
      A: paid; MUG 2 shipped, 2 returned (2 refunded); TEE 1 shipped

    Left behind, after their events (0)

    """
  notes = ["shipped P1: 3x mug", "returned R1: 2 Mug"]
  with_machine(() => {
    write_book([order("A", old_record("MUG=4 TEE=1", "paid partial returned", notes))])
    history = [ship("P2", "mug=1"), ship("P1", "MUG=1"), :refund, ship_rest("P2"), :refund]
    expect report_of(history) == expected
    expect saved_entry().record.notes == notes.map(note => "{note}")
  })
}

test "an untidy note is asked about and answered as a tidy one is" with scenarios {
  first = """
    Crossed over (0)

    Left behind (1)
      A: two readings: 5 of 5 MUG went out, or 4 of 5 MUG went out

    To look up (1)
      A: what was in shipment P1?

    """
  second = """
    Crossed over (0)

    Left behind (1)
      A: two readings: 5 of 5 MUG went out, or 4 of 5 MUG went out

    Events (5)
      A confirm_shipment P2 [old]: refused, that isn't in question
      A confirm_shipment P1 [old]: refused, no reading of its records allows that
      A confirm_shipment P1 [old]: refused, no reading of its records allows that
      A confirm_shipment P1 [old]: recorded (the order now crosses over)
      A ship_rest P3 [new]: SHIP 1 x MUG, 1 x TEE

    Crossed over, after their events (1)
      A: paid; MUG 5 shipped; TEE 1 shipped

    Left behind, after their events (0)

    To look up (0)

    """
  with_machine(() => {
    write_book([
      order("A", old_record("MUG=5 TEE=1", "paid partial", [
        "shipped P1: mug", "shipped P2: 2 mug",
      ])),
    ])
    expect run_command("book --save --questions") == CommandResult { stdout: first }

    write_events([
      confirm_shipment("P2", "MUG=2"),
      confirm_shipment("P1", "TEE=1"),
      confirm_shipment("P1", "mug=1"),
      confirm_shipment("P1", "MUG=2"),
      ship_rest("P3"),
    ])
    expect run_command("book events --save --questions") == CommandResult { stdout: second }
  })
}

test "an untidy count narrows the readings of an order that stays behind" with scenarios {
  expected = """
    Crossed over (0)

    Left behind (1)
      A: two readings: 5 of 5 MUG went out, or 4 of 5 MUG went out

    Events (7)
      A ship P3 [old]: SHIP 1 x TEE
      A confirm_shipment P1 [old]: refused, no reading of its records allows that
      A confirm_shipment P2 [old]: refused, that isn't in question
      A confirm_shipment P2 [old]: refused, that isn't in question
      A ship P3 [old]: refused, that parcel has already been shipped
      A ship P4 [old]: refused, its parcels need looking up first
      A ship P4 [old]: refused, no reading of its records allows that

    Crossed over, after their events (0)

    Left behind, after their events (1)
      A: two readings: 5 of 5 MUG went out, or 4 of 5 MUG went out

    To look up (1)
      A: what was in shipment P1?

    """
  with_machine(() => {
    write_book([
      order("A", old_record("MUG=5 TEE=2", "paid partial", [
        "shipped P1: MUG", "shipped P2: 2x MUG",
      ])),
    ])
    write_events([
      ship("P3", "TEE=1"),
      confirm_shipment("P1", "MUG=1 TEE=1"),
      confirm_shipment("P2", "MUG=5"),
      confirm_shipment("P2", "MUG=2"),
      ship("P3", "TEE=1"),
      ship("P4", "MUG=1"),
      ship("P4", "MUG=3"),
    ])
    expect run_command("book events --save --questions") == CommandResult { stdout: expected }
  })
}

test "a note is cut at its first colon, and a record's first fault is the reason" with scenarios {
  expected = """
    Crossed over (2)
      T-1: paid; MUG 1 waiting, 1 shipped, 1 returned
      T-2: paid; MUG 1 waiting, 2 shipped

    Left behind (6)
      T-3: two readings: 3 of 3 MUG went out, or 2 of 3 MUG went out
      T-4: two readings: 3 of 3 MUG went out, or 2 of 3 MUG went out
      T-5: held for review: the old module can't have written the note "shipped UPS 12: 1 x MUG"
      T-6: held for review: parcel P1 is noted twice
      T-7: held for review: parcel R1 can't have held "1 x HAT"
      T-8: held for review: the old module can't have written the note "Shipped P1"

    To look up (2)
      T-3: what was in shipment P1?
      T-4: what was in shipment P1?

    """
  with_machine(() => {
    write_book([
      order("T-1", old_record("MUG=3", "paid partial returned", [
        "shipped P1: 2 x MUG",
        "comment: 3 x MUG",
        "returned P1: 1 x MUG",
      ])),
      order("T-2", old_record("MUG=3", "paid partial", ["shipped P1:02  x MUG"])),
      order("T-3", old_record("MUG=3", "paid partial", ["shipped P1: 1 x MUG: fragile"])),
      order("T-4", old_record("MUG=3", "paid partial", ["shipped P1: 1 x MUG,"])),
      order("T-5", old_record("MUG=3", "paid partial", ["shipped UPS 12: 1 x MUG"])),
      order("T-6", old_record("MUG=3", "paid partial", [
        "shipped P1: 1 x MUG",
        "shipped P1: 1 x HAT",
      ])),
      order("T-7", old_record("MUG=3", "paid partial returned", [
        "returned R1: 1 x HAT",
        "shipped P1",
        "shipped P1",
      ])),
      order("T-8", old_record("MUG=3", "partial", ["Shipped P1"])),
    ])
    expect run_command("book --save --questions") == CommandResult { stdout: expected }
  })
}
