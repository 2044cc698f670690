import ./samples { old_record, packed }

fn after_notes(notes: [Str]) -> Evidence {
  Evidence.of(old_record("MUG=5 TEE=1", "paid partial", notes))
}

test "counts add up over parcels, and a bare SKU is at least one more" {
  evidence = after_notes(["shipped P1: 2 x MUG, 1 x TEE", "comment: 3 x MUG", "shipped P2:MUG"])
  expect evidence.lines.map(line => line.sent)
    == [Noted { at_least: 3, is_uncounted: true }, Noted { at_least: 1 }]
  expect evidence.shipments
    == Parcels { labels: Set.of(["P1", "P2"]), unlisted: 0, inexact: ["P2"] }
}

test "returns are kept apart from shipments, even under the same label" {
  notes = ["shipped P1: 2 x MUG", "returned P1: 1 x MUG", "returned R2"]
  evidence = Evidence.of(old_record("MUG=5", "paid partial returned", notes))
  expect evidence.lines[0].sent.at_least == 2 and evidence.lines[0].back.at_least == 1
  expect evidence.shipments.unlisted == 0 and evidence.returns.unlisted == 1
}

test "contents that aren't wholly understood say nothing about any line" {
  contents =
    each("", ":", ": blue ones", ": 2 x MUG, one broken", ": mugs", ": 2 HAT", ": 1 x MUG,")
  evidence = after_notes(["shipped P1{contents}"])
  expect evidence.shipments.unlisted == 1 and evidence.lines.all(line => line.sent == Noted {})
}

test "a counted item has to fit the order" {
  item = each(
    "1 x HAT",
    "0 x MUG",
    "6 x MUG",
    "99999999999999999999 x MUG",
    "6x mug",
    "0 MUG",
    "99999999999999999999 MUG",
  )
  expect after_notes(["shipped P1: box, {item}"]) fails :impossible_item("P1", _)
}

test "counts too large to add up are a contradiction" {
  most = Int.max_value()
  notes = ["shipped P1: {most} x MUG, MUG"]
  expect Evidence.of(
    old_record("MUG={most}", "paid partial", notes.map(note => note[..]))
  ) fails :too_many_shipped
}

test "a note that the old module can't have written is never skipped" {
  note =
    each("", "sent the other mug by hand", "shipped", "shipped : MUG", "Shipped P2", "shipped P 2")
  expect after_notes(["shipped P1", note]) fails :unknown_note(_)
}

expect after_notes(["shipped P1: MUG", "shipped P1: MUG"]) fails :repeated_parcel("P1")

test "flags that the old module never sets together" {
  flags = each(
    "paid shipped canceled",
    "shipped",
    "canceled refunded",
    "paid refunded",
    "paid partial",
    "paid shipped returned",
  )
  expect Evidence.of(old_record("MUG=1", flags)) fails :flags(_)
}

test "notes that the flags don't bear out" {
  expect Evidence.of(old_record("MUG=1", "paid", ["shipped P1"])) fails :flags(_)
  expect Evidence.of(old_record("MUG=1", "partial", ["shipped P1"])) fails :flags(_)
  expect Evidence.of(old_record("MUG=1", "paid shipped", ["returned R1"])) fails :flags(_)
  expect Evidence.of(old_record("MUG=1", "paid returned", ["returned R1"])) fails :flags(_)
}

fn confirming(note: Str, contents: Str) -> Evidence {
  Evidence.of(old_record("MUG=5 TEE=1", "paid partial", [note]), [
    :shipment(packed("P1", contents)),
  ])
}

test "a confirmed parcel's items are counted in place of its note's" {
  contents = each(
    "",
    ": MUG",
    ": 1 x MUG, MUG",
    ": 3 x MUG",
    ": 1 x TEE, fragile",
    ": HAT",
    ": mug",
    ": 2x Mug, mug",
  )
  evidence = confirming("shipped P1{contents}", "MUG=3")
  expect evidence.lines.map(line => line.sent) == [Noted { at_least: 3 }, Noted {}]
  expect evidence.shipments == Parcels { labels: Set.of(["P1"]) }
}

test "confirmed items have to fit their note, and have been ordered" {
  (noted, contents) = each(
    ("MUG", "TEE=1"),
    ("MUG", "MUG=1 TEE=1"),
    ("MUG, TEE", "MUG=1"),
    ("MUG, 1 x TEE", "MUG=1"),
    ("MUG, MUG", "MUG=1"),
    ("2 x MUG, TEE", "MUG=1 TEE=1"),
    ("2 x MUG, TEE", "MUG=3 TEE=1"),
    ("HAT", "HAT=1"),
    ("mug", "TEE=1"),
    ("mug", "mug=1"),
    ("2x mug, tee", "MUG=2"),
    ("2x mug, tee", "MUG=3 TEE=1"),
  )
  expect confirming("shipped P1: {noted}", contents) fails :impossible_answer("P1")
}

expect confirming("shipped P1: box, 1 x HAT", "MUG=1") fails :impossible_item("P1", _)

test "a confirmed shipment says nothing of a return with the same label" {
  record = old_record("MUG=5", "paid partial returned", ["shipped P1", "returned P1"])
  evidence = Evidence.of(record, [:shipment(packed("P1", "MUG=2"))])
  expect evidence.returns.inexact == ["P1"] and evidence.lines[0].back == Noted {}
}
