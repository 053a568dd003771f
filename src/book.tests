import ./samples { close, sale }

fn book_with(prints: [Sale]) -> Book {
  var book = Book.new(Map.of_pairs([("ACME", close(10))]))
  for print in prints { book.add_print("ACME", print) }
  book
}

test "the last sale is the latest print, whatever order they come in" {
  book = book_with([sale(1, "15:00:00"), sale(2, "15:59:00"), sale(3, "09:30:00")])
  expect book.last_sales.get("ACME") == sale(2, "15:59:00")
}

test "of two prints with the same time, the later row is the last sale" {
  book = book_with([sale(2, "15:59:00"), sale(1, "15:59:00")])
  expect book.last_sales.get("ACME") == sale(1, "15:59:00")
}

test "a print at the auction, or a nanosecond after it, changes neither the close nor the last sale" {
  late = sale(99, each("16:00:00", "16:00:00.000000001"))
  book = book_with([sale(9, "15:59:59.999999999"), late])
  expect book.closes.get("ACME") == close(10)
  expect book.last_sales.get("ACME") == sale(9, "15:59:59.999999999")
  expect book.printed_late.has("ACME")
}

test "a print for an instrument with no close doesn't become its close" {
  var book = book_with([])
  book.add_print("NEW", sale(5, "18:00:00"))
  expect book.closes.get("NEW") is none
  expect book.last_sales.get("NEW") == sale(5, "18:00:00")
}
