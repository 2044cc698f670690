import ./events { Parcel }
import ./samples { items, old_record, ship, ship_rest, take_back }

fn crossed(lines: Str, flags: Str, notes: [Str] = []) -> Order {
  cross(Evidence.of(old_record(lines, flags, notes)))
}

test "only what the old module didn't ship can be shipped" {
  var order = crossed("MUG=3 TEE=1", "paid partial", ["shipped P1: 1 x MUG, TEE"])
  expect order.apply(ship("P1", "MUG=1")) fails :already_shipped
  expect order.apply(ship("P2", "TEE=1")) fails :not_waiting
  expect order.apply(ship_rest("P2")) == :ship(Parcel { parcel: "P2", items: items("MUG=2") })
}

test "only what the old module didn't refund can be refunded" {
  var order = crossed("MUG=3", "paid shipped returned refunded", ["returned R1: 1 x MUG"])
  expect order.apply(take_back("R1", "MUG=1")) fails :already_returned
  expect order.apply(:refund) fails :nothing_owed
  expect order.apply(take_back("R2", "MUG=2")) is none
  expect order.apply(:refund) == :refund(items("MUG=2"))
}

test "a refund that's owed survives the handover, if the order was paid" {
  var paid = crossed("MUG=3", "paid partial canceled", ["shipped P1: 1 x MUG"])
  expect paid.apply(:refund) == :refund(items("MUG=2"))

  var unpaid = crossed("MUG=3", "canceled")
  expect unpaid.apply(:refund) fails :not_paid
}

test "an ambiguous order is explained by two of its readings" {
  expect crossed("TEE=1 MUG=3", "paid partial", ["shipped P1: TEE, MUG"]) fails Ambiguous {
    first: "3 of 3 MUG went out",
    second: "2 of 3 MUG went out",
  }

  expect crossed("MUG=2", "paid shipped returned", ["returned R1"]) fails Ambiguous {
    first: "2 of 2 MUG came back",
    second: "1 of 2 MUG came back",
  }

  expect crossed("MUG=2", "paid shipped returned refunded", [
    "returned R1", "returned R2",
  ]) fails Ambiguous {
    first: "the refund covered everything",
    second: "the refund came before the last cancellation or return",
  }
}
