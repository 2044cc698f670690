// These tests call the real Python module.
import ./samples { items, ship, ship_rest, take_back }

fn after(history: [Event]) -> Record {
  var record = Record { lines: items("MUG=2 TEE=1") }
  for event in history { record = OldWorkflow.apply(record, event) }
  record
}

test "flags pile up, and only partial shipments and returns leave notes" {
  record =
    after([:pay, ship("P1", "MUG=1 TEE=1"), ship_rest("P2"), take_back("R1", "MUG=2"), :refund])
  expect record == Record {
    lines: items("MUG=2 TEE=1"),
    paid: true,
    partial: true,
    shipped: true,
    returned: true,
    refunded: true,
    notes: ["shipped P1: 1 x MUG, 1 x TEE", "returned R1: 2 x MUG"],
  }
}

test "it never counts units" {
  record = after([:pay, ship("P1", "MUG=2 TEE=1"), ship("P2", "MUG=2"), :cancel])
  expect record.partial and record.canceled and not record.shipped
}

test "it refuses what the flags rule out" {
  expect after([:pay, :pay]) fails Refused { reason: "it's already paid" }
  expect after([:cancel, :pay]) fails Refused { reason: "it's marked canceled" }
  expect after([ship("P1", "MUG=1")]) fails Refused { reason: "it isn't paid" }
  expect after([:pay, :cancel, ship_rest("P1")]) fails Refused { reason: "it's marked canceled" }
  expect after([:pay, ship_rest("P1"), :cancel]) fails Refused { reason: "it's marked shipped" }
  expect after([:pay, take_back("R1", "MUG=1")]) fails Refused {
    reason: "nothing has been shipped",
  }

  expect after([:cancel, :refund]) fails Refused { reason: "it isn't paid" }
  expect after([:pay, :refund]) fails Refused { reason: "nothing is canceled or returned" }
  expect after([:pay, :cancel, :refund, :refund]) fails Refused {
    reason: "it's already marked refunded",
  }
}

test "it knows a parcel by its whole label" {
  expect after([:pay, ship("P10", "MUG=1"), ship("P1", "MUG=1")]).notes.size == 2
  expect after([:pay, ship("P1", "MUG=1"), ship("P1", "TEE=1")]) fails Refused {
    reason: "that parcel has already been shipped",
  }

  expect after([
    :pay,
    ship_rest("P1"),
    take_back("P1", "MUG=1"),
    take_back("P1", "MUG=1"),
  ]) fails Refused { reason: "that parcel has already come back" }
}
