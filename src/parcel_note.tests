test "a note is cut at its first colon" {
  expect read_any_parcel("shipped P1: 1 x MUG: fragile")
    == ParcelNote { direction: :sent, label: "P1", contents: " 1 x MUG: fragile" }
  expect read_any_parcel("returned by van")
    == ParcelNote { direction: :back, label: "by van", contents: "" }
}

test "other notes are of no parcel" {
  expect read_any_parcel(each("", "shipped", "Shipped P1", "comment: shipped P1")) is none
  expect read_parcel("shipped P1", :back) is none
}

expect is_comment("comment") and is_comment("comment: rang") and not is_comment("comment by Al")
