// Notes with an unclear item beside readable ones, such as "1 x TEE, damaged".
import server/scenarios { CommandResult, run_command, write_file }
import ../main { with_machine }
import ../old_workflow { Record }
import ../samples { confirm_shipment, old_record, partly_shipped, ship_rest, take_back }
import ./helpers { notices_for, order, rehearsal, write_book }

test "an order is held if the items beside unclear ones come to more than any reading has"
    with scenarios {
  expected = """
    Crossed over (2)
      M-6: paid; MUG 1 returned; TEE 1 waiting
      M-7: paid; MUG 3 shipped

    Left behind (5)
      M-1: held for review: its notes need more units returned than were shipped
      M-2: held for review: its notes need more units shipped than were ordered
      M-3: held for review: its notes need more units shipped than were ordered
      M-4: held for review: its notes need more units returned than were shipped
      M-5: two readings: 3 of 3 MUG went out, or 2 of 3 MUG went out

    To look up (1)
      M-5: what was in shipment P1?

    """
  mugs = old_record("MUG=3", "paid partial")
  pair = old_record("MUG=1 TEE=1", "paid partial returned")
  with_machine(() => {
    write_book([
      order("M-1", Record {
        ..pair,
        notes: ["shipped P1: 1 x MUG", "returned R1: 1 x TEE, damaged"],
      }),
      order("M-2", Record {
        ..mugs,
        notes: ["shipped P1: 2 x MUG, fragile", "shipped P2: 2 x MUG"],
      }),
      order("M-3", Record {
        ..mugs,
        notes: ["shipped P1: 2x mug, fragile", "shipped P2: gift wrap, 2 MUG"],
      }),
      order("M-4", Record {
        ..pair,
        notes: ["shipped P1: 1 x MUG", "returned R1: tee, too small"],
      }),
      order("M-5", Record { ..mugs, notes: ["shipped P1: 3 x MUG, one short"] }),
      order("M-6", Record {
        ..pair,
        notes: ["shipped P1: 1 x MUG", "returned R1: 1 x MUG, damaged"],
      }),
      order("M-7", Record {
        ..mugs,
        notes: ["shipped P1: 1 x MUG, fragile", "shipped P2: 2 x MUG"],
      }),
    ])
    expect run_command("book --questions") == CommandResult { stdout: expected + rehearsal }
  })
}

test "an event or an answer that leaves a note naming too much is accepted, and holds the order"
    with scenarios {
  expected = """
    Crossed over (0)

    Left behind (3)
      N-1: two readings: 1 of 1 MUG came back, or 0 of 1 MUG came back
      N-2: two readings: 3 of 3 MUG came back, or 2 of 3 MUG came back
      N-3: two readings: 3 of 3 MUG went out, or 2 of 3 MUG went out

    Events (6)
      N-1 confirm_shipment P1 [old]: recorded
      N-1 refund [old]: refused, it's held for review
      N-2 return R2 [old]: recorded
      N-2 refund [old]: refused, it's held for review
      N-3 confirm_shipment P1 [old]: recorded (the order now crosses over)
      N-3 ship_rest P2 [new]: SHIP 1 x MUG

    Crossed over, after their events (1)
      N-3: paid; MUG 3 shipped

    Left behind, after their events (2)
      N-1: held for review: its notes need more units returned than were shipped
      N-2: held for review: its notes need more units returned than were shipped

    """
  damaged_tee = ["shipped P1", "returned R1: 1 x TEE, damaged"]
  with_machine(() => {
    write_book([
      order("N-1", old_record("MUG=1 TEE=1", "paid partial returned", damaged_tee)),
      order("N-2", old_record("MUG=3", "paid shipped returned", ["returned R1: 2 x MUG, damaged"])),
      order("N-3", partly_shipped("MUG=3", "3 x MUG, one short")),
    ])
    write_file(
      "events",
      notices_for("N-1", [confirm_shipment("P1", "MUG=1"), :refund])
        + notices_for("N-2", [take_back("R2", "MUG=2"), :refund])
        + notices_for("N-3", [confirm_shipment("P1", "MUG=2"), ship_rest("P2")]),
    )
    expect run_command("book events --save") == CommandResult { stdout: expected }
  })
}
