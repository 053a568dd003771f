import ./samples { close, excluded, regular, sale }

fn book_with(prints: [Print]) -> Book {
  var book = Book.new(Map.of_pairs([("ACME", close(10))]))
  for print in prints { book.add_print("ACME", print) }
  book
}

test "the last sale is the latest print, whatever order they come in" {
  book = book_with([regular(1, "15:00:00"), regular(2, "15:59:00"), regular(3, "09:30:00")])
  expect book.last_sales.get("ACME") == sale(2, "15:59:00")
}

test "of two prints with the same time, the later row is the last sale" {
  book = book_with([regular(2, "15:59:00"), regular(1, "15:59:00")])
  expect book.last_sales.get("ACME") == sale(1, "15:59:00")
}

test "a print at the auction, or a nanosecond after it, changes neither the close nor the last sale" {
  late = regular(99, each("16:00:00", "16:00:00.000000001"))
  book = book_with([regular(9, "15:59:59.999999999"), late])
  expect book.closes.get("ACME") == close(10)
  expect book.last_sales.get("ACME") == sale(9, "15:59:59.999999999")
  expect book.printed_ineligible.has("ACME")
}

test "a print for an instrument with no close doesn't become its close" {
  var book = book_with([])
  book.add_print("NEW", regular(5, "18:00:00"))
  expect book.closes.get("NEW") is none
  expect book.last_sales.get("NEW") == sale(5, "18:00:00")
}

test "an excluded print is never the last sale, even of an instrument with no auction" {
  var book = book_with([])
  instrument = each("ACME", "NEW")
  book.add_print(instrument, excluded(1, "15:59:00"))
  expect book.last_sales.is_empty() and book.printed_ineligible.has(instrument)

  book.add_print(instrument, regular(2, "15:00:00"))
  book.add_print(instrument, excluded(3, "15:00:00"))
  expect book.last_sales.get(instrument) == sale(2, "15:00:00")
}
