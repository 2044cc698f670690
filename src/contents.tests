import ./samples { items }

test "items add up, and stop at the first SKU that goes over its limit" {
  catalog = Catalog.of(:strict)
  limits = items("MUG=3 TEE=3")
  var totals: Totals = Map()
  expect Contents.read(catalog, "2 x MUG, TEE, 1 x MUG").add_to(edit totals, :held_by(limits))
    is none
  expect total_of(totals, "MUG") == Noted { at_least: 3 }
  expect total_of(totals, "TEE") == Noted { at_least: 1, is_uncounted: true }
  expect Contents.read(catalog, "0 x MUG, 3 x TEE, MUG").add_to(edit totals, :held_by(limits))
    == "TEE"
}

test "a list is of just some items if every count is there, and right" {
  catalog = Catalog.of(:strict)
  parcel = items("MUG=2 TEE=1")
  expect Contents.read(catalog, "1 x MUG, 1 x TEE, 1 x MUG").lists_just(parcel)

  text = each("2 x MUG", "2 x MUG, TEE", "2 x MUG, 2 x TEE", "2 x MUG, 1 x TEE, 0 x TEE", "1 x A:B")
  expect not Contents.read(catalog, text).lists_just(parcel)
}
