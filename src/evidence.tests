import ./samples { old_record }

fn after_notes(notes: [Str]) -> Evidence {
  Evidence.of(old_record("MUG=5 TEE=1", "paid partial", notes))
}

test "counts add up over parcels, and a bare SKU is at least one more" {
  evidence = after_notes(["shipped P1: 2 x MUG, 1 x TEE", "comment: 3 x MUG", "shipped P2:MUG"])
  expect evidence.lines.map(line => line.sent)
    == [Noted { at_least: 3, is_uncounted: true }, Noted { at_least: 1 }]
  expect evidence.shipments
    == Parcels { labels: Set.of(["P1", "P2"]), unlisted: 0, inexact: ["P2"] }
}

test "returns are kept apart from shipments, even under the same label" {
  notes = ["shipped P1: 2 x MUG", "returned P1: 1 x MUG", "returned R2"]
  evidence = Evidence.of(old_record("MUG=5", "paid partial returned", notes))
  expect evidence.lines[0].sent.at_least == 2 and evidence.lines[0].back.at_least == 1
  expect evidence.shipments.unlisted == 0 and evidence.returns.unlisted == 1
}

test "contents that aren't wholly understood say nothing about any line" {
  contents = each("", ":", ": blue ones", ": 2 x MUG, one broken", ": mug", ": 2 MUG", ": 1 x MUG,")
  evidence = after_notes(["shipped P1{contents}"])
  expect evidence.shipments.unlisted == 1 and evidence.lines.all(line => line.sent == Noted {})
}

test "a counted item has to fit the order" {
  item = each("1 x HAT", "0 x MUG", "6 x MUG", "99999999999999999999 x MUG")
  expect after_notes(["shipped P1: box, {item}"]) fails :impossible_item("P1", _)
}

test "counts too large to add up are a contradiction" {
  most = Int.max_value()
  notes = ["shipped P1: {most} x MUG, MUG"]
  expect Evidence.of(
    old_record("MUG={most}", "paid partial", notes.map(note => note[..]))
  ) fails :too_many_shipped
}

test "a note that the old module can't have written is never skipped" {
  note =
    each("", "sent the other mug by hand", "shipped", "shipped : MUG", "Shipped P2", "shipped P 2")
  expect after_notes(["shipped P1", note]) fails :unknown_note(_)
}

expect after_notes(["shipped P1: MUG", "shipped P1: MUG"]) fails :repeated_parcel("P1")

test "flags that the old module never sets together" {
  flags = each(
    "paid shipped canceled",
    "shipped",
    "canceled refunded",
    "paid refunded",
    "paid partial",
    "paid shipped returned",
  )
  expect Evidence.of(old_record("MUG=1", flags)) fails :flags(_)
}

test "notes that the flags don't bear out" {
  expect Evidence.of(old_record("MUG=1", "paid", ["shipped P1"])) fails :flags(_)
  expect Evidence.of(old_record("MUG=1", "partial", ["shipped P1"])) fails :flags(_)
  expect Evidence.of(old_record("MUG=1", "paid shipped", ["returned R1"])) fails :flags(_)
  expect Evidence.of(old_record("MUG=1", "paid returned", ["returned R1"])) fails :flags(_)
}
