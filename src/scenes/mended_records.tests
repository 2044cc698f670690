// A record has to show all that's under `issued` and `recorded`, however a person mends it.
import json
import server/scenarios { read_file, run_command }
import ../events { Event }
import ../main { with_machine }
import ../samples { old_record, ship, ship_rest, take_back }
import ./helpers {
  count_instructions, expect_refused_book, mend, order, report_of, saved_entry, write_book,
  write_events,
}

test "a mended record can't make the command ship or refund again" with scenarios {
  (event, flags, notes): (Event, Str, List<Str>) = each(
    (ship("P2", "RUG=2"), "paid partial", ["shipped P1: 1 x HAT"]),
    (ship("P2", "RUG=2"), "paid partial", ["shipped P1: HAT"]),
    (ship("P2", "RUG=2"), "paid partial", ["shipped P1: 1 x HAT", "shipped P2: 1 x RUG"]),
    (ship("P2", "RUG=2"), "paid partial", ["shipped P1: 1 x HAT", "shipped P2: 1x rug"]),
    (ship("P2", "RUG=2"), "paid partial", ["shipped P1: 1 x HAT", "shipped P2: 1 rug, rug"]),
    (ship_rest("P2"), "paid partial", ["shipped P1: 1 x HAT"]),
    (:refund, "paid canceled", []),
  )
  first_flags = if event is :refund { "paid partial canceled" } else { "paid partial" }
  with_machine(() => {
    write_book([order("A", old_record("RUG=4 HAT=2", first_flags, ["shipped P1: HAT"]))])
    write_events([event])
    expect count_instructions(run_command("book events --save").stdout) == 1

    mend(old_record("RUG=4 HAT=2", flags, notes))
    mended = read_file("book")
    outcome = run_command(each("book events --save", "book events"))
    expect outcome.stdout == "" and outcome.exit_code == 1
    expect outcome.stderr.starts_with("handover: book: order A: ")
    expect read_file("book") == mended
  })
}

test "a mended record that shows what was issued crosses, and sends just the rest" with scenarios {
  known = "that parcel has already been shipped"
  too_much = "the parcel has more than is waiting"
  (flags, note, refusal, rest) = each(
    ("paid partial", "shipped P2: 2 x RUG, 1 x MAT", known, "SHIP 1 x RUG"),
    ("paid partial", "shipped P2:1 x RUG,1 x MAT,  1 x RUG", known, "SHIP 1 x RUG"),
    ("paid partial", "shipped P2: 1x rug, 1 Mat, 1 X RUG", known, "SHIP 1 x RUG"),
    ("paid partial shipped", "comment: P2 had the rest", too_much, "refused, nothing is waiting"),
  )
  with_machine(() => {
    write_book([order("A", old_record("RUG=3 MAT=1 HAT=2", "paid partial", ["shipped P1: HAT"]))])
    write_events([ship("P2", "RUG=2 MAT=1")])
    expect count_instructions(run_command("book events --save").stdout) == 1

    mend(old_record("RUG=3 MAT=1 HAT=2", flags, ["shipped P1: 2 x HAT", note]))
    write_events([ship("P2", "RUG=1"), ship_rest("P3")])
    expect run_command("book events --save").stdout
      .contains("  A ship P2 [new]: refused, {refusal}\n  A ship_rest P3 [new]: {rest}\n")
  })
}

test "a note doesn't show a parcel of a SKU that its word may not mean" with scenarios {
  notes = ["shipped P1: 2{each("x", " x")} {each("mug", "Mug")}"]
  record = old_record("MUG=3 Mug=3", "paid partial", notes)
  entry = `{"ship":{"parcel":"P1","items":{"MUG":2}}}`
  with_machine(() => {
    write_book([order("A", record, issued: "[{entry}]")])
    expect_refused_book("its record doesn't show {entry}, which was issued")
  })
}

test "a save lists the returns and cancellations that were accepted before crossing"
    with scenarios {
  notes: List<Str> = each(["shipped P1: MUG"], [])
  with_machine(() => {
    // The order with a note crosses as R1 comes back, and the other is held.
    write_book([order("A", old_record("MUG=3", "paid partial", notes))])
    _ = report_of([:cancel, :cancel, take_back("R1", "MUG=3"), take_back("R1", "MUG=1")])
    expect json.encode(saved_entry().recorded)
      == `["cancel",{"return":{"parcel":"R1","items":{"MUG":3}}}]`
    expect run_command("book").exit_code == 0

    write_book([order("A", old_record("MUG=3", "paid partial", ["shipped P1: 2 x MUG"]))])
    expect report_of([:cancel, take_back("R1", "MUG=1")]).count("[new]: recorded") == 2
    expect json.encode(saved_entry().recorded) == "[]"
  })
}

test "a mend that drops a return can't get it refunded again" with scenarios {
  notes: List<Str> = each(
    ["returned R1: 1 x MUG"],
    ["returned R1: 1 x MUG", "returned R2: MUG"],
    ["returned R1: 1 x MUG", "returned R2: 2 x MUG"],
    ["returned R1: 1 x MUG", "shipped R2: 1 x MUG"],
  )
  entry = `{"return":{"parcel":"R2","items":{"MUG":1}}}`
  with_machine(() => {
    write_book([order("A", old_record("MUG=3", "paid shipped returned", ["returned R1: MUG"]))])
    expect count_instructions(report_of([take_back("R2", "MUG=1"), :refund])) == 1

    mend(old_record("MUG=3", "paid shipped returned refunded", notes))
    expect_refused_book("its record doesn't show {entry}, which was recorded")

    sound = ["returned R1: 1 x MUG", "returned R2: 1 x MUG"]
    mend(old_record("MUG=3", "paid shipped returned refunded", sound))
    expect count_instructions(report_of([take_back("R2", "MUG=1"), :refund])) == 0
  })
}

test "a mend that drops a cancellation can't get it refunded again" with scenarios {
  with_machine(() => {
    write_book([
      order("A", old_record("MUG=3", "paid partial returned", [
        "shipped P1: MUG",
        "returned R1: 1 x MUG",
      ])),
    ])
    expect count_instructions(report_of([:cancel, :refund])) == 1

    notes = ["shipped P1: 1 x MUG", "returned R1: 1 x MUG"]
    mend(old_record("MUG=3", "paid partial returned refunded", notes))
    expect_refused_book(`its record doesn't show "cancel", which was recorded`)
  })
}

test "a record that shows all that's recorded crosses, and is refunded once" with scenarios {
  notes = ["shipped P1: 2 x MUG", each("returned R2: 1 x MUG", "returned R2: 1x mug")]
  record = old_record("MUG=3", "paid partial canceled returned", notes)
  recorded = `[{"return": {"parcel": "R2", "items": {"MUG": 1}}}, "cancel"]`
  rows = """
    Events (2)
      A return R2 [new]: refused, that parcel has already come back
      A refund [new]: REFUND 2 x MUG

    Crossed over, after their events (1)
      A: paid; MUG 1 shipped, 1 canceled, 1 returned (2 refunded)
    """
  with_machine(() => {
    write_book([order("A", record, recorded: recorded)])
    expect report_of([take_back("R2", "MUG=1"), :refund]).contains(rows)
  })
}

test "a book still opens after a held order's return had a SKU in the wrong case" with scenarios {
  contents = each("mug=1", "mug=1 MUG=1")
  with_machine(() => {
    write_book([order("A", old_record("MUG=3", "paid partial"))])
    history = [take_back("R1", contents)]
    expect report_of(history).contains("  A return R1 [old]: recorded\n")
    expect report_of(history).contains("refused, that parcel has already come back\n")
  })
}
