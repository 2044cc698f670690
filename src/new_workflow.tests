import ./samples { items, ship, ship_rest, take_back }

fn waiting_line(ordered: Count) -> Line {
  Line.resume(ordered, sent: 0, back: 0, is_canceled: false, refunded: 0)
}

fn after(history: [Event]) -> Order {
  lines: Map<Name, Line> = Map.of_pairs([("MUG", waiting_line(3)), ("TEE", waiting_line(1))])
  var order = Order { paid: false, lines, shipments: Set(), returns: Set() }
  for event in history { _ = order.apply(event) }
  order
}

test "units move from state to state" {
  order = after([:pay, ship("P1", "MUG=2"), take_back("R1", "MUG=1"), :refund, :cancel])
  expect order.lines["MUG"]
    == Line { ordered: 3, waiting: 0, shipped: 1, canceled: 1, returned: 1, refunded: 1 }
  expect order.lines["TEE"]
    == Line { ordered: 1, waiting: 0, shipped: 0, canceled: 1, returned: 0, refunded: 0 }
}

test "the last parcel holds what's waiting, and not what came back" {
  var order = after([:pay, ship("P1", "MUG=1 TEE=1"), take_back("R1", "TEE=1")])
  expect order.apply(ship_rest("P2")) == :ship(Parcel { parcel: "P2", items: items("MUG=2") })
}

test "each refund pays only for what the last one didn't" {
  var order = after([:pay, ship("P1", "MUG=2"), :cancel])
  expect order.apply(:refund) == :refund(items("MUG=1 TEE=1"))
  expect order.apply(take_back("R1", "MUG=2")) is none
  expect order.apply(:refund) == :refund(items("MUG=2"))
  expect order.apply(:refund) fails :nothing_owed
}

test "each refusal" {
  expect after([:pay, :pay]) fails :already_paid
  expect after([:cancel, :pay]) fails :nothing_waiting
  expect after([ship("P1", "MUG=1")]) fails :not_paid
  expect after([ship_rest("P1")]) fails :not_paid
  expect after([:cancel, :refund]) fails :not_paid
  expect after([:pay, ship("P1", "MUG=1"), ship("P1", "MUG=1")]) fails :already_shipped
  expect after([:pay, ship("P1", "MUG=1"), ship_rest("P1")]) fails :already_shipped
  expect after([:pay, ship("P1", "MUG=1 HAT=1")]) fails :not_ordered
  expect after([:pay, ship("P1", "MUG=1 TEE=2")]) fails :not_waiting
  expect after([:pay, :cancel, ship_rest("P1")]) fails :nothing_waiting
  expect after([:pay, ship_rest("P1"), :cancel]) fails :nothing_waiting
  expect after([:pay, ship("P1", "MUG=1"), take_back("R1", "MUG=2")]) fails :not_shipped
  expect after([:pay, ship_rest("P1"), take_back("R1", "HAT=1")]) fails :not_ordered
  expect after([
    :pay,
    ship_rest("P1"),
    take_back("R1", "MUG=1"),
    take_back("R1", "MUG=1"),
  ]) fails :already_returned
  expect after([:pay, :refund]) fails :nothing_owed
}
