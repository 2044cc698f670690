import ./samples { old_record }

fn verdict(lines: Str, flags: Str, notes: [Str] = []) -> Verdict {
  judge(Evidence.of(old_record(lines, flags, notes)))
}

// Each pair is a line's units that were sent, and those that came back.
fn reading(lines: [(Units, Units)], refund: Refund = :not_made) -> Reading {
  Reading { lines: lines.map(((sent, back)) => Moved { sent, back }), refund }
}

test "flags alone can settle an order" {
  expect verdict("MUG=2", "") == :one(reading([(0, 0)]))
  expect verdict("MUG=2", "paid shipped") == :one(reading([(2, 0)]))
  expect verdict("MUG=2", "paid canceled refunded") == :one(reading([(0, 0)], :complete))
}

test "counted notes settle a partial shipment" {
  expect verdict("MUG=3 TEE=1", "paid partial", ["shipped P1: 2 x MUG"])
    == :one(reading([(2, 0), (0, 0)]))
}

test "a note with no count allows two readings" {
  expect verdict("MUG=3", "paid partial", ["shipped P1: MUG"])
    == :two(reading([(3, 0)]), reading([(2, 0)]))
  expect verdict("MUG=1 TEE=1", "paid partial", ["shipped P1"]) is :two(_, _)
  expect verdict("MUG=2", "paid shipped returned", ["returned R1"])
    == :two(reading([(2, 2)]), reading([(2, 1)]))
}

test "a vague note is settled by the rest of the record" {
  expect verdict("MUG=1 TEE=4", "paid partial", ["shipped P1: MUG"])
    == :one(reading([(1, 0), (0, 0)]))
  expect verdict("MUG=3", "paid partial shipped", ["shipped P1"]) == :one(reading([(3, 0)]))
  expect verdict("MUG=1 TEE=1", "paid partial", ["shipped P1", "shipped P2"])
    == :one(reading([(1, 0), (1, 0)]))
  expect verdict("MUG=2", "paid partial returned", ["shipped P1", "returned R1: 2 x MUG"])
    == :one(reading([(2, 2)]))
  expect verdict("MUG=2 TEE=2", "paid partial returned", ["shipped P1: 1 x TEE", "returned R1"])
    == :one(reading([(0, 0), (1, 1)]))
}

test "one refund with two reasons may have covered only the first" {
  notes = ["shipped P1: 1 x MUG", "returned R1: 1 x MUG"]
  expect verdict("MUG=2", "paid partial returned refunded", notes)
    == :one(reading([(1, 1)], :complete))
  expect verdict("MUG=2", "paid partial canceled returned refunded", notes)
    == :two(reading([(1, 1)], :complete), reading([(1, 1)], :partial))
  expect verdict("MUG=2", "paid shipped returned refunded", [
    "returned R1: MUG", "returned R2: MUG",
  ]) == :two(reading([(2, 2)], :complete), reading([(2, 2)], :partial))
}

test "notes that need too many units allow no reading" {
  expect verdict("MUG=2 TEE=5", "paid partial", [
    "shipped P1: 2 x MUG",
    "shipped P2: MUG",
  ]) fails :too_many_shipped
  expect verdict("MUG=1", "paid partial", ["shipped P1", "shipped P2"]) fails :too_many_shipped
  expect verdict("MUG=2", "paid partial returned", [
    "shipped P1: 1 x MUG",
    "returned R1: 2 x MUG",
  ]) fails :too_many_returned
  expect verdict("MUG=1", "paid shipped returned", [
    "returned R1", "returned R2",
  ]) fails :too_many_returned
}

test "the largest quantities don't overflow" {
  most = Int.max_value()
  expect verdict("MUG={most} TEE={most}", "paid shipped") == :one(reading([(most, 0), (most, 0)]))
}
