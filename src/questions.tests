import ./samples { old_record }

fn asked(lines: Str, flags: Str, notes: [Str]) -> List<Question> {
  questions_about(Evidence.of(old_record(lines, flags, notes)))
}

test "an order with one reading, or none, has no questions" {
  expect asked("MUG=2", "paid partial", ["shipped P1", "shipped P2: MUG"]).is_empty()
  expect asked("MUG=1", "paid partial", ["shipped P1", "shipped P2: MUG"]).is_empty()
}

test "a note is exact only if every item has a count" {
  notes = ["shipped P1: 1 x MUG, TEE", "shipped P2: 1 x MUG, 1 x MUG", "shipped P3: MUG"]
  expect asked("MUG=9 TEE=1", "paid partial", notes)
    == [:contents(:sent, "P1"), :contents(:sent, "P3")]
}

test "what went out is in doubt, even if all of it may have come back" {
  expect asked("MUG=2", "paid partial returned", ["returned P1: MUG", "shipped P1: MUG"])
    == [:contents(:sent, "P1"), :contents(:back, "P1")]
}

test "vague parcels aren't asked about if the readings agree on their total" {
  flags = "paid partial returned"
  expect asked("MUG=2 TEE=1", flags, ["shipped P1: MUG, TEE", "returned R1: TEE"])
    == [:contents(:sent, "P1")]
  expect asked("MUG=2 TEE=2", flags, ["shipped P1: MUG, 2 x TEE", "returned R1: 2 x MUG, TEE"])
    == [:contents(:back, "R1")]
}

test "a refund with one cause isn't in question, whatever came back" {
  expect asked("MUG=2", "paid shipped returned refunded", ["returned R1"])
    == [:contents(:back, "R1")]
}
