import ./book { Close, Print }
import ./samples { at, close, excluded, regular }

// Returns the kinds of finding for one instrument, when a sale is stale after 15 minutes.
fn kinds(row: Close?, prints: [Print]) -> List<Kind> {
  var closes = Map<Text, Close>()
  if row is some(listed) { closes["ACME"] = listed }
  var book = Book.new(closes)
  for print in prints { book.add_print("ACME", print) }
  find(book, 900).map(finding => finding.kind)
}

test "a fresh last sale at the close is no finding, whatever prints later" {
  expect kinds(close(10), [regular(10, "15:59:00"), regular(20, "16:05:00")]) == []
}

test "any difference is a finding, and a later print at the close doesn't hide it" {
  expect kinds(close(10), [regular(10.01, "15:59:00"), regular(10, "16:05:00")])
    == [:far_from_close]
}

test "a last sale is stale once it's more than the limit before the auction" {
  expect kinds(close(10), [regular(10, "15:45:00")]) == []
  expect kinds(close(10), [regular(10, "15:44:59.999999999")]) == [:stale_print]
  expect kinds(close(10), [regular(11, "09:30:00")]) == [:far_from_close, :stale_print]
}

test "no print fills in a missing close" {
  missing = Close { official: none, auction: at("16:00:00") }
  expect kinds(missing, [regular(10, "15:59:00")]) == [:missing_close]
  expect kinds(missing, [regular(10, "09:30:00")]) == [:missing_close, :stale_print]
  expect kinds(missing, [regular(10, "16:05:00")]) == [:missing_close, :no_last_sale]
  expect kinds(Close { official: none, auction: none }, [regular(10, "09:30:00")])
    == [:missing_close]
}

test "an instrument may be in only one file, or print only after its auction" {
  expect kinds(close(10), []) == [:only_in_closes]
  expect kinds(none, [regular(10, "15:59:00")]) == [:only_in_prints]
  expect kinds(close(10), [regular(10, "16:05:00")]) == [:no_last_sale]
}

test "an excluded print still shows that its instrument traded" {
  odd_lot = excluded(11, "15:59:00")
  expect kinds(close(10), [odd_lot]) == [:no_last_sale]
  expect kinds(Close { official: none, auction: none }, [odd_lot])
    == [:missing_close, :no_last_sale]
  expect kinds(none, [odd_lot]) == [:only_in_prints]
  expect kinds(none, [odd_lot, regular(10, "15:00:00")]) == [:only_in_prints]
}

test "findings are in order of instrument" {
  var book = Book.new(Map.of_pairs([("C", close(1)), ("A", close(1))]))
  book.add_print("B", regular(1, "12:00:00"))
  expect find(book, 900).map(finding => finding.instrument) == ["A", "B", "C"]
}
