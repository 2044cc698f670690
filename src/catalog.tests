import ./samples { items }

test "a count comes first, with or without an x" {
  ordered = items("MUG=3 TEE=1")
  item = " {each("2", "02")}{each(" x ", " X ", "x ", "X ", " ", "\t x  ")}{each("MUG", "mUg")} "
  expect Catalog.of(:lenient(ordered)).read(item) == :counted(2, "MUG")
}

test "anything else isn't a count" {
  ordered = items("MUG=3")
  item = each(
    "",
    "2xMUG x",
    "2 xMUG",
    "MUG x 2",
    "MUG 2",
    "x MUG",
    "x2 MUG",
    "+2 MUG",
    "-2x MUG",
    "2.0 MUG",
    "two MUG",
    "2xx MUG",
    "2xX MUG",
    "2x x MUG",
    "2 × MUG",
    "２ MUG",
    "2 big MUG",
    "2 x MUG MUG",
  )
  expect Catalog.of(:lenient(ordered)).read(item) == :unclear
}

test "a word means the SKU that it's exactly, or else the only one that differs just in case" {
  ordered = items("MUG=1 Mug=1 mUg=1 tee=1 CAFÉ=1 K[1]=1")
  catalog = Catalog.of(:lenient(ordered))
  (word, sku) =
    each(("MUG", "MUG"), ("Mug", "Mug"), ("TEE", "tee"), ("cafÉ", "CAFÉ"), ("k[1]", "K[1]"))
  expect catalog.read(word) == :bare(sku) and catalog.read("1x {word}") == :counted(1, sku)
}

test "a word that matches no SKU, or several, only has a count in the tidy form" {
  ordered = items("MUG=1 Mug=1 mUg=1 CAFÉ=1 K[1]=1")
  catalog = Catalog.of(:lenient(ordered))
  word = each("HAT", "mug", "MUGS", "café", `k{1}`, "\u{212A}[1]")
  expect catalog.read(word) == :bare(word) and catalog.read("2 x {word}") == :counted(2, word)
  expect catalog.read("2{each("x", "X", " X", "")} {word}") == :unclear
}

test "SKUs may look like counts" {
  ordered = items("X=1 2=1 2XL=1")
  (item, expected): (Str, Item) = each(
    ("2", :bare("2")),
    ("2xl", :bare("2XL")),
    ("3 x", :counted(3, "X")),
    ("3x x", :counted(3, "X")),
    ("3 2", :counted(3, "2")),
    ("3 x 2", :counted(3, "2")),
    ("x 2", :unclear),
  )
  expect Catalog.of(:lenient(ordered)).read(item) == expected
}

test "read strictly, each word stands for itself and only the tidy form has a count" {
  catalog = Catalog.of(:strict)
  expect catalog.read("mug") == :bare("mug") and catalog.read("2 x mug") == :counted(2, "mug")
  expect catalog.read(each("2x MUG", "2 X MUG", "2 MUG")) == :unclear
}
