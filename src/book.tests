import ./old_workflow { Record }

test "a saved book reads back the same" (records: Map<Name, Record>, history: List<Event>) {
  var book = Book { orders: Map() }
  for id, record in records { book.orders[id] = Entry.new(record) }
  book.hand_over()
  for id, _ in records {
    for event in history { _ = book.follow(id, event) }
  }

  expect json.decode_strict<Book>(json.pretty(json.encode(book))) == book
  expect book.find_mismatch() is none
}
