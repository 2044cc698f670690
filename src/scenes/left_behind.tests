// What an order accepts while it has two readings, or is held.
import server/scenarios { CommandResult, run_command }
import ../main { with_machine }
import ../samples { old_record, partly_shipped, ship, ship_rest, take_back }
import ./helpers { held, order, rehearsal, report_of, write_book }

test "an order with two readings refuses a parcel that neither allows" with scenarios {
  expected = """
    Crossed over (0)

    Left behind (1)
      A: two readings: 3 of 3 MUG went out, or 2 of 3 MUG went out

    Events (5)
      A ship P1 [old]: refused, that parcel has already been shipped
      A ship P2 [old]: refused, no reading of its records allows that
      A ship P3 [old]: refused, no reading of its records allows that
      A return R1 [old]: refused, no reading of its records allows that
      A return R1 [old]: recorded (the order now crosses over)

    Crossed over, after their events (1)
      A: paid; MUG 3 returned

    Left behind, after their events (0)

    """
  with_machine(() => {
    write_book([order("A", old_record("MUG=3", "paid partial", ["shipped P1: MUG"]))])
    shipments = [ship("P1", "MUG=3"), ship("P2", "MUG=3"), ship("P3", "HAT=9")]
    expect report_of(shipments + [take_back("R1", "MUG=4"), take_back("R1", "MUG=3")]) == expected
  })
}

test "units that came back had gone out, so they can't be waiting" with scenarios {
  expected = """
    Crossed over (0)

    Left behind (1)
      A: two readings: 3 of 3 MUG went out, or 2 of 3 MUG went out

    Events (3)
      A ship P2 [old]: refused, no reading of its records allows that
      A ship P2 [old]: refused, its parcels need looking up first
      A ship_rest P3 [old]: SHIP whatever is left (the order now crosses over)

    Crossed over, after their events (1)
      A: paid; MUG 1 shipped, 2 returned

    Left behind, after their events (0)

    """
  with_machine(() => {
    write_book([
      order("A", old_record("MUG=3", "paid partial returned", [
        "shipped P1: MUG",
        "returned R1: 2 x MUG",
      ])),
    ])
    expect report_of([ship("P2", "MUG=2"), ship("P2", "MUG=1"), ship_rest("P3")]) == expected
  })
}

test "each kind of contradiction is explained" with scenarios {
  (notes, reason): (List<Str>, Str) = each(
    (["shipped P1", "sent"], `the old module can't have written the note "sent"`),
    (["shipped P1", "shipped P1"], "parcel P1 is noted twice"),
    (["shipped P1: 1 x HAT"], `parcel P1 can't have held "1 x HAT"`),
    (["shipped P1: MUG, MUG"], "its notes need more units shipped than were ordered"),
    (["shipped P1", "returned R1"], "it's not marked returned, though a return is noted"),
  )
  with_machine(() => {
    write_book([order("A", old_record("MUG=1 TEE=1", "paid partial", notes))])
    expect run_command("book").stdout.contains("  A: held for review: {reason}\n")
  })
}

test "a held order records what happens, but ships and refunds nothing" with scenarios {
  expected = """
    Crossed over (0)

    Left behind (1)
      A: held for review: it's marked partial, with no note of a shipment

    Events (6)
      A ship P1 [old]: refused, it's held for review
      A ship_rest P2 [old]: refused, it's held for review
      A refund [old]: refused, nothing is canceled or returned
      A return R1 [old]: recorded
      A cancel [old]: recorded
      A refund [old]: refused, it's held for review

    Crossed over, after their events (0)

    Left behind, after their events (1)
      A: held for review: it's marked partial, with no note of a shipment

    """
  with_machine(() => {
    write_book([order("A", old_record("RUG=2", "paid partial"))])
    expect report_of([
      ship("P1", "RUG=1"),
      ship_rest("P2"),
      :refund,
      take_back("R1", "RUG=1"),
      :cancel,
      :refund,
    ]) == expected

    write_book([order("A", old_record("RUG=2", "partial"))])
    expect report_of([:pay]).contains("  A pay [old]: recorded\n")
  })
}

test "a hold outlasts a run, until a person deletes it" with scenarios {
  sound = partly_shipped("MUG=2", "1 x MUG")
  with_machine(() => {
    write_book([order("A", sound, held("it was odd"))])
    for _ in 0..2 {
      expect run_command("book --save").stdout.contains("  A: held for review: it was odd\n")
    }

    write_book([order("A", sound)])
    expect run_command("book --save").stdout.contains("  A: paid; MUG 1 waiting, 1 shipped\n")
  })
}

test "each mix of flags that the old module never leaves is explained" with scenarios {
  expected = """
    Crossed over (0)

    Left behind (9)
      S-1: held for review: it's marked both shipped and canceled
      S-2: held for review: it's marked as sent but not as paid
      S-3: held for review: it's marked refunded but not paid
      S-4: held for review: it's marked returned, though nothing was sent
      S-5: held for review: it's marked refunded, though nothing was canceled or returned
      S-6: held for review: it's not marked partial, though a shipment is noted
      S-7: held for review: it's marked returned, with no note of a return
      S-8: held for review: it's not marked returned, though a return is noted
      S-9: held for review: it's marked both shipped and canceled

    """
  with_machine(() => {
    write_book([
      order("S-1", old_record("MUG=2", "paid shipped canceled")),
      order("S-2", old_record("MUG=2", "shipped")),
      order("S-3", old_record("MUG=2", "canceled refunded")),
      order("S-4", old_record("MUG=2", "paid returned", ["returned R1: 1 x MUG"])),
      order("S-5", old_record("MUG=2", "paid refunded")),
      order("S-6", old_record("MUG=2", "paid", ["shipped P1: 1 x MUG"])),
      order("S-7", old_record("MUG=2", "paid shipped returned")),
      order("S-8", old_record("MUG=2", "paid shipped", ["returned R1: 1 x MUG"])),
      order("S-9", old_record("MUG=2", "shipped canceled refunded")),
    ])
    expect run_command("book") == CommandResult { stdout: expected + rehearsal }
  })
}
