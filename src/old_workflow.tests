// These tests call the real Python module.
import ./samples { items, old_record, ship, ship_rest, take_back }

fn after(history: [Event]) -> Record {
  var record = Record { lines: items("MUG=2 TEE=1") }
  for event in history { record = OldWorkflow.apply(record, event) }
  record
}

test "flags pile up, and only partial shipments and returns leave notes" {
  record =
    after([:pay, ship("P1", "MUG=1 TEE=1"), ship_rest("P2"), take_back("R1", "MUG=2"), :refund])
  expect record == Record {
    lines: items("MUG=2 TEE=1"),
    paid: true,
    partial: true,
    shipped: true,
    returned: true,
    refunded: true,
    notes: ["shipped P1: 1 x MUG, 1 x TEE", "returned R1: 2 x MUG"],
  }
}

test "it never counts units" {
  record = after([:pay, ship("P1", "MUG=2 TEE=1"), ship("P2", "MUG=2"), :cancel])
  expect record.partial and record.canceled and not record.shipped
}

test "it refuses what the flags rule out" {
  expect after([:pay, :pay]) fails Refused { reason: "it's already paid" }
  expect after([:cancel, :pay]) fails Refused { reason: "it's marked canceled" }
  expect after([ship("P1", "MUG=1")]) fails Refused { reason: "it isn't paid" }
  expect after([:pay, :cancel, ship_rest("P1")]) fails Refused { reason: "it's marked canceled" }
  expect after([:pay, ship_rest("P1"), :cancel]) fails Refused { reason: "it's marked shipped" }
  expect after([:pay, take_back("R1", "MUG=1")]) fails Refused {
    reason: "nothing has been shipped",
  }

  expect after([:cancel, :refund]) fails Refused { reason: "it isn't paid" }
  expect after([:pay, :refund]) fails Refused { reason: "nothing is canceled or returned" }
  expect after([:pay, :cancel, :refund, :refund]) fails Refused {
    reason: "it's already marked refunded",
  }
}

test "it knows a parcel by its whole label" {
  expect after([:pay, ship("P10", "MUG=1"), ship("P1", "MUG=1")]).notes.size == 2
  expect after([:pay, ship("P1", "MUG=1"), ship("P1", "TEE=1")]) fails Refused {
    reason: "that parcel has already been shipped",
  }

  expect after([
    :pay,
    ship_rest("P1"),
    take_back("P1", "MUG=1"),
    take_back("P1", "MUG=1"),
  ]) fails Refused { reason: "that parcel has already come back" }
}

// The guard stops a run, so it must never object to the real module, however odd the record is.
test "its answers pass the guard, for any record and any events" (
  start: Record,
  history: List<Event>,
) {
  var record = copy start
  for event in history {
    if event.confirmation() is not none { continue }
    next = OldWorkflow.apply(record, event) catch _ { continue }
    expect is_sound_answer(record, event, next)
    record = next
  }
}

test "its answers pass the guard, for names that look like a note's own words" {
  name = each("x", "2", "comment", "shipped", "mug", "X", "2x", "é", "\"", "\\")
  contents = "{name}={Int.max_value()} MUG=1"
  expect after([:pay, ship(name, contents), take_back(name, contents)]).notes.size == 2
}

test "the guard objects to a shipment that's noted wrongly" {
  before = old_record("MUG=5 TEE=1", "paid partial", ["shipped P1"])
  event = ship("P2", "MUG=2 TEE=1")
  right = "shipped P2: 2 x MUG, 1 x TEE"
  expect is_sound_answer(before, event, Record { ..before, notes: ["shipped P1", right] })

  notes: List<Text> = each(
    ["shipped P1"],
    [right],
    ["comment", right],
    ["shipped P1", right, right],
    ["shipped P1", "shipped P2"],
    ["shipped P1", "shipped P3: 2 x MUG, 1 x TEE"],
    ["shipped P1", "returned P2: 2 x MUG, 1 x TEE"],
    ["shipped P1", "shipped P2: 2 x MUG"],
    ["shipped P1", "shipped P2: 1 x MUG, 1 x TEE"],
    ["shipped P1", "shipped P2: 2 x MUG, TEE"],
    ["shipped P1", "{right}, 2 x MUG"],
    ["shipped P1", "shipped P2: 2 x mug, 1 x TEE"],
  )
  expect not is_sound_answer(before, event, Record { ..before, notes })
}

test "the guard objects to an answer that forgets, invents or repeats something" {
  (before, event, answer) = each(
    ("paid canceled", Event.refund, "paid canceled"),
    ("paid canceled refunded", :refund, "paid canceled refunded"),
    ("canceled", :refund, "canceled refunded"),
    ("paid", ship_rest("P1"), "paid"),
    ("paid shipped", ship_rest("P1"), "paid shipped"),
    ("paid canceled", ship_rest("P1"), "paid canceled shipped"),
    ("", ship_rest("P1"), "shipped"),
    ("paid refunded", :cancel, "paid canceled"),
    ("", :cancel, "paid canceled"),
  )
  expect not is_sound_answer(old_record("MUG=1", before), event, old_record("MUG=1", answer))
}

expect not is_sound_answer(old_record("MUG=1", ""), :pay, old_record("MUG=2", "paid"))
