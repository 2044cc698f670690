import ./events { Parcel }
import ./samples {
  confirm_refund, confirm_return, confirm_shipment, items, old_record, ship, ship_rest, take_back,
}

fn examined(lines: Str, flags: Str, notes: [Str] = []) -> Entry {
  var entry = Entry.new(old_record(lines, flags, notes))
  entry.hand_over()
  entry
}

test "the old module keeps an ambiguous order until an event settles it" {
  var entry = examined("MUG=4 TEE=1", "paid partial", ["shipped P1: MUG"])
  expect entry.follow(ship("P2", "TEE=1")) == Outcome {
    decided_by: :old,
    decision: :accepted(:ship(Parcel { parcel: "P2", items: items("TEE=1") })),
  }

  expect entry.standing is :ambiguous(_)
  expect entry.follow(ship_rest("P3")).has_just_crossed
  expect entry.follow(ship_rest("P3"))
    == Outcome { decided_by: :new, decision: :refused("nothing is waiting") }
}

test "the old module's flags follow a crossed order" {
  var entry = examined("MUG=2", "")
  for event in [:pay, ship("P1", "MUG=1"), :cancel] { expect entry.follow(event).dissent is none }
  expect entry.record == old_record("MUG=2", "paid partial canceled", ["shipped P1: 1 x MUG"])
}

test "a second shipment that the old module would allow is refused" {
  var entry = examined("MUG=2", "paid partial", ["shipped P1: 2 x MUG"])
  outcome = entry.follow(ship("P2", "MUG=2"))
  expect outcome.decision is :refused(_) and outcome.dissent is some(:accepted(_))
  expect entry.record.notes.size == 1
}

test "a refund that's owed is paid, though the old module would refuse it" {
  var entry = examined("MUG=2", "paid shipped returned refunded", ["returned R1: 1 x MUG"])
  _ = entry.follow(take_back("R2", "MUG=1"))
  expect entry.follow(:refund) == Outcome {
    decided_by: :new,
    decision: :accepted(:refund(items("MUG=1"))),
    dissent: :refused("it's already marked refunded"),
  }
}

test "a hold lasts even when a later event hides the contradiction" {
  // Something came back with no note. Once R2 is noted, it would look like the only parcel.
  var entry = examined("MUG=2", "paid shipped returned")
  expect entry.follow(take_back("R2", "MUG=1")).decided_by == :old
  expect examine(entry.record, []) is :crossed(_) and entry.standing is :held(_)
}

test "what the old module ships before an order crosses isn't shipped again" {
  // The note leaves up to 2 mugs waiting, until all 3 come back.
  var entry = examined("MUG=3 TEE=3", "paid partial", ["shipped P1: MUG"])
  expect entry.follow(ship("P2", "TEE=2")).decision is :accepted(_)
  expect entry.follow(take_back("R1", "MUG=3")).has_just_crossed
  expect entry.follow(ship("P2", "TEE=1")).decision
    == :refused("that parcel has already been shipped")
  expect entry.follow(ship("P3", "TEE=2")).decision
    == :refused("the parcel has more than is waiting")
  expect entry.follow(ship_rest("P3")).decision
    == :accepted(:ship(Parcel { parcel: "P3", items: items("TEE=1") }))
}

test "a parcel that only some readings have waiting is refused, and changes nothing" {
  before = examined("MUG=3 TEE=1", "paid partial", ["shipped P1: MUG"])
  var entry = copy before
  expect entry.follow(ship("P2", each("MUG=1", "MUG=2", "MUG=1 TEE=1")))
    == Outcome { decided_by: :old, decision: :refused("its parcels need looking up first") }
  expect entry == before
}

test "the rest is only shipped if a reading has something waiting" {
  notes = ["shipped P1: 2 x MUG", "returned R1: MUG"]
  var all_gone = examined("MUG=2", "paid partial returned", notes)
  expect all_gone.follow(ship_rest("P2")).decision
    == :refused("no reading of its records allows that")

  var one_left = examined("MUG=3", "paid partial returned", notes)
  expect one_left.follow(ship_rest("P2")).decision is :accepted(some(:ship_rest(_)))

  var maybe_one = examined("MUG=2", "paid partial returned", ["shipped P1", "returned R1"])
  expect maybe_one.follow(ship_rest("P2")).decision is :accepted(some(:ship_rest(_)))
}

test "what the old module refunds before an order crosses isn't refunded again" {
  var entry =
    examined("MUG=3", "paid partial returned", ["shipped P1: MUG", "returned R1: 1 x MUG"])
  expect entry.follow(:refund) == Outcome { decided_by: :old, decision: :accepted(:refund_by_hand) }
  expect entry.follow(ship_rest("P2")).has_just_crossed
  expect entry.follow(:refund).decision == :refused("nothing is owed")
  expect entry.follow(take_back("R1", "MUG=1")).decision
    == :refused("that parcel has already come back")
  expect entry.follow(take_back("R2", "MUG=2")).decision == :accepted(none)
  expect entry.follow(:refund).decision == :accepted(:refund(items("MUG=2")))
}

test "a parcel that no reading allows is refused, and changes nothing" {
  // P1 held the mug, the tee or both. So either may be waiting, but not both.
  before = examined("MUG=1 TEE=1", "paid partial", ["shipped P1"])
  most = Int.max_value()
  event = each(
    ship("P2", "MUG=1 TEE=1"),
    ship("P2", "MUG=1 HAT=1"),
    ship("P2", "MUG={most}"),
    take_back("R1", "MUG=1 HAT=1"),
    take_back("R1", "MUG={most}"),
  )
  var entry = copy before
  expect entry.follow(event)
    == Outcome { decided_by: :old, decision: :refused("no reading of its records allows that") }
  expect entry == before
}

test "a refused confirmation changes nothing" {
  (flags, event, reason) = each(
    ("paid partial shipped", confirm_shipment("P1", "MUG=1"), "it has already crossed over"),
    ("paid", confirm_shipment("P9", "MUG=1"), "it's held for review"),
    ("paid partial", confirm_shipment("P9", "HAT=1"), "that isn't in question"),
    ("paid partial", confirm_return("P1", "MUG=1"), "that isn't in question"),
    ("paid partial", confirm_shipment("P1", "HAT=1"), Objection.no_reading.reason),
    ("paid partial", confirm_shipment("P1", "MUG=3"), Objection.no_reading.reason),
    ("paid partial", confirm_shipment("P1", "MUG={Int.max_value()}"), Objection.no_reading.reason),
  )
  before = examined("MUG=3", flags, ["shipped P1", "shipped P2: MUG"])
  var entry = copy before
  outcome = entry.follow(event)
  expect outcome.decision == :refused(reason) and outcome.dissent is none and entry == before
}

test "a confirmed refund has to be of units that were canceled or returned" {
  notes = ["shipped P1: 2 x MUG, 1 x TEE", "returned R1: 1 x MUG"]
  before = examined("MUG=3 TEE=1", "paid partial canceled returned refunded", notes)
  var entry = copy before
  for units in ["", "MUG=3", "TEE=1", "MUG=1 HAT=1"] {
    expect entry.follow(confirm_refund(units)).decision == :refused(Objection.no_reading.reason)
    expect entry == before
  }

  expect entry.follow(confirm_refund("MUG=2")).has_just_crossed
  expect entry.follow(:refund).decision == :refused("nothing is owed")
}

test "too many shipped is the reason, even if an earlier line has too many returned" {
  notes = ["returned R1: 2 x MUG, MUG, torn", "shipped P1: TEE, TEE, boxed"]
  expect examined("MUG=2 TEE=1", "paid partial returned", notes).standing
    == :held("its notes need more units shipped than were ordered")
}

test "readable items that are too large to add up hold their order" {
  most = Int.max_value()
  notes = ["shipped P1: {most} x MUG, {most} x MUG, {most} x MUG, boxed"]
  expect examined("MUG={most}", "paid partial", notes.map(note => note[..])).standing
    == :held("its notes need more units shipped than were ordered")
}

test "a confirmed parcel's readable items no longer count" {
  var entry = examined("MUG=3", "paid partial returned", [
    "shipped P1: 3 x MUG, one short",
    "returned R1: MUG",
  ])
  expect entry.follow(confirm_shipment("P1", "MUG=2")).decision == :accepted(none)
  expect entry.follow(ship("P2", "MUG=1")).decision is :accepted(_)
  expect entry.standing is :ambiguous(_)
}

test "a confirmed refund can't take across an order whose notes name too much" {
  notes = ["returned R1: 2 x MUG, damaged", "returned R2: 1 x MUG"]
  var entry = Entry.new(old_record("MUG=2", "paid shipped returned refunded", notes))
  expect entry.follow(confirm_refund("MUG=1")).decision == :refused("it's held for review")
  expect entry.standing is :held(_)
}
