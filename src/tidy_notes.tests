import ./crossing { cross }
import ./evidence { Evidence }
import ./samples { old_record }

// The order has one mug with the customer and one that came back, and its tee is waiting.
fn uncounted(direction: Direction, notes: [Text]) -> Text? {
  noted = ["shipped P1: 2 x MUG", "returned R1: 1 x MUG"]
  order = cross(Evidence.of(old_record("MUG=3 TEE=1", "paid partial returned", noted)))
  find_uncounted(order, notes, direction)
}

test "tidy notes add up, over their items and their parcels" {
  expect uncounted(:sent, ["shipped P1: 1 x MUG", "shipped P2: 1 x MUG"]) is none
  expect uncounted(:sent, ["shipped P1: 1 x MUG, 1 x MUG", "shipped P2: 1 x MUG"]) == "MUG"
  expect uncounted(:sent, ["shipped P1: 2 x MUG, 1 x TEE"]) == "TEE"
  expect uncounted(:back, ["shipped P1: 9 x MUG", "returned R1: 1 x MUG"]) is none
  expect uncounted(:back, ["returned R1: 2 x MUG"]) == "MUG"
}

test "a count that's too large to add up is too many" {
  count = each("{Int.max_value()}", "99999999999999999999")
  expect uncounted(:sent, ["shipped P1: 1 x MUG, {count} x MUG"]) == "MUG"
}

test "a note with any other item isn't counted" {
  item = each("3x MUG", "3 X MUG", "3 MUG", "3 x mug", "MUG", "1 x HAT", "fragile", "")
  notes = ["shipped P1: 3 x MUG, {item}", "shipped P2: 2 x MUG", "comment: 3 x MUG"]
  expect uncounted(:sent, notes) is none
}
