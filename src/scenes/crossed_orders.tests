// A crossed order's record is changed by the old system, or by a person.
import server/scenarios { CommandResult, run_command, write_file }
import ../main { with_machine }
import ../samples { old_record, partly_shipped, ship, ship_rest, take_back }
import ./helpers {
  count_instructions, crossed, expect_refused_book, notices_for, order, report_of, write_book,
}

test "a book is refused if the old system has acted on a crossed order" with scenarios {
  (flags, note, units, problem) = each(
    (
      "paid partial",
      "shipped P1: 4 x MUG",
      "waiting=4",
      `notes "shipped P1: 4 x MUG", a new parcel`,
    ),
    ("paid", "shipped by van", "waiting=4", `notes "shipped by van", a new parcel`),
    ("paid shipped returned", "returned P0", "shipped=4", `notes "returned P0", a new parcel`),
    (
      "paid shipped",
      "comment",
      "waiting=1 shipped=3",
      "is marked shipped, while units are waiting",
    ),
    ("paid canceled", "comment", "waiting=4", "is marked canceled, while units are waiting"),
    ("paid canceled refunded", "comment", "canceled=4", "is marked refunded, while no unit is"),
    ("paid shipped refunded", "comment", "returned=4", "is marked refunded, while no unit is"),
  )
  with_machine(() => {
    write_book([order("A", old_record("MUG=4", flags, [note]), crossed("MUG: {units}", "P0"))])
    expect_refused_book("it has crossed, but its record {problem}")
  })
}

test "a book is refused if the old system took a crossed order's payment" with scenarios {
  with_machine(() => {
    write_book([order("A", old_record("MUG=4", "paid"), crossed("MUG: waiting=4", is_paid: false))])
    expect_refused_book("it has crossed, but its record is marked paid, while the order isn't")
  })
}

test "a book is refused if a crossed order's notes were corrected to more than it counts"
    with scenarios {
  with_machine(() => {
    standing = crossed("MUG: waiting=2 shipped=1", "P1")
    write_book([order("A", partly_shipped("MUG=3", "3 x MUG"), standing)])
    expect_refused_book("it has crossed, but its record notes more MUG in shipments than it counts")

    notes = ["returned R1: 2 x MUG", "returned R2: 1 x MUG"]
    record = old_record("MUG=4", "paid shipped returned", notes)
    write_book([order("A", record, crossed("MUG: shipped=2 returned=2", returns: "R1 R2"))])
    expect_refused_book("it has crossed, but its record notes more MUG in returns than it counts")
  })
}

test "an order that crossed with a refund of nothing is still followed" with scenarios {
  notes = ["shipped P1: 4 x MUG", "comment: customer rang"]
  with_machine(() => {
    record = old_record("MUG=4", "paid partial canceled refunded", notes)
    write_book([order("A", record, crossed("MUG: shipped=4", "P1"))])
    expect report_of([:refund]).contains("  A refund [new]: refused, nothing is owed\n")
  })
}

test "a crossed order that's brought up to date sends and pays just what's still due"
    with scenarios {
  with_machine(() => {
    shipped = old_record("MUG=4", "paid partial", ["shipped P1: 3 x MUG"])
    write_book([order("A", shipped, crossed("MUG: waiting=1 shipped=3", "P1"))])
    report = report_of([ship("P1", "MUG=1"), ship_rest("P2")])
    expect count_instructions(report) == 1 and report.contains("P2 [new]: SHIP 1 x MUG\n")

    refunded = old_record("MUG=4", "paid canceled refunded")
    write_book([order("A", refunded, crossed("MUG: canceled=4 refunded=4"))])
    expect count_instructions(report_of([:cancel, :refund])) == 0
  })
}

test "a crossed order keeps its quantities, whatever its note now says" with scenarios {
  with_machine(() => {
    standing = crossed("MUG: waiting=1 shipped=3", "P1")
    write_book([order("A", partly_shipped("MUG=4", "2x mug"), standing)])
    expect report_of([ship_rest("P2")]).contains("  A ship_rest P2 [new]: SHIP 1 x MUG\n")
  })
}

test "a crossed order says why it refuses an event" with scenarios {
  expected = """
    Crossed over (2)
      U-1: unpaid; MUG 2 waiting
      U-2: unpaid; TEE 1 waiting

    Left behind (0)

    Events (11)
      U-1 ship P1 [new]: refused, it isn't paid
      U-1 refund [new]: refused, it isn't paid
      U-1 pay [new]: recorded
      U-1 pay [new]: refused, it's already paid
      U-1 return R1 [new]: refused, the parcel has more than the customer does
      U-1 ship P1 [new]: refused, the parcel has more than is waiting (the old module would have allowed it)
      U-1 ship P1 [new]: SHIP 2 x MUG
      U-1 cancel [new]: refused, nothing is waiting (the old module would have allowed it)
      U-1 return R1 [new]: refused, the parcel has more than the customer does (the old module would have allowed it)
      U-2 cancel [new]: recorded
      U-2 pay [new]: refused, nothing is waiting

    Crossed over, after their events (2)
      U-1: paid; MUG 2 shipped
      U-2: unpaid; TEE 1 canceled

    Left behind, after their events (0)

    """
  first = notices_for("U-1", [
    ship("P1", "MUG=1"),
    :refund,
    :pay,
    :pay,
    take_back("R1", "MUG=1"),
    ship("P1", "MUG=3"),
    ship("P1", "MUG=2"),
    :cancel,
    take_back("R1", "MUG=3"),
  ])
  second = notices_for("U-2", [:cancel, :pay])
  with_machine(() => {
    write_book([order("U-1", old_record("MUG=2", "")), order("U-2", old_record("TEE=1", ""))])
    write_file("events", "{first}\n{second}".replace("\n", "\r\n"))
    expect run_command("book events --save") == CommandResult { stdout: expected }
  })
}

test "a book is refused if a crossed order's record notes a label with a space" with scenarios {
  record = old_record("MUG=3", "paid partial", ["shipped UPS 12: MUG"])
  with_machine(() => {
    write_book([order("A", record, crossed("MUG: waiting=3"))])
    expect_refused_book(`it has crossed, but its record notes "shipped UPS 12: MUG", a new parcel`)
  })
}
