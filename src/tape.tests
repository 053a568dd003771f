import ./samples { at, close, excluded, regular, sale }

// These are all ACME's.
type Row = trade(id: Text?, Print) | amend(id: Text, Amendment)

fn cancel(id: Str, time_of_day: Str = "16:30:00") -> Row {
  :amend(id, Amendment { change: :cancel, reported: at(time_of_day) })
}

fn correct(id: Str, price: Price, time_of_day: Str, is_excluded: Bool = false) -> Row {
  :amend(id, Amendment { change: :correct(price, is_excluded), reported: at(time_of_day) })
}

fn tape_of(rows: [Row]) -> Tape {
  var tape = Tape.new()
  for row in rows {
    match row {
      :trade(id, print) => { expect tape.add_trade("ACME", id, print) }
      :amend(id, amendment) => tape.add_amendment("ACME", id, amendment)
    }
  }

  tape
}

fn last_sale(rows: [Row]) -> Sale? {
  tape_of(rows).to_book(Map.of_pairs([("ACME", close(10))])).last_sales.get("ACME")
}

test "a cancel outranks any correction, wherever its row is" {
  var rows: List<Row> = [
    :trade("1", regular(1, "15:00:00")),
    :trade("2", regular(2, "15:59:00")),
    correct("2", 3, "16:10:00", is_excluded: true),
    correct("2", 4, "16:20:00"),
  ]
  rows.insert(each(0..5), cancel("2", each("16:05:00", "16:15:00", "16:25:00")))
  expect last_sale(rows) == sale(1, "15:00:00")
  expect tape_of(rows).counts() == Counts { trades: 2, cancelled: 1 }
}

test "the latest correction wins, and then the later row" {
  trade: Row = :trade("1", regular(1, "15:00:00"))
  latest = correct("1", 2, "16:20:00")
  expect last_sale([latest, trade, correct("1", 3, "16:10:00")]) == sale(2, "15:00:00")
  expect last_sale([latest, trade, correct("1", 3, "16:20:00")]) == sale(3, "15:00:00")
}

test "a corrected trade keeps its own time and its own row" {
  first: Row = :trade("1", regular(1, "15:59:00"))
  for second in [regular(2, "15:59:00"), regular(2, "15:59:01")] {
    expect last_sale([first, :trade(none, second), correct("1", 3, "15:59:30")]) == second.sale
  }

  expect last_sale([:trade("1", regular(1, "16:00:00")), correct("1", 2, "15:59:00")]) is none
}

test "exclusion is judged after correction" {
  restored: List<Row> = [:trade("1", excluded(1, "15:00:00")), correct("1", 2, "16:10:00")]
  expect last_sale(restored) == sale(2, "15:00:00")
  expect tape_of(restored).counts() == Counts { trades: 1, corrected: 1 }

  struck = restored + [correct("1", 2, "16:20:00", is_excluded: true)]
  expect last_sale(struck) is none
  expect tape_of(struck).counts() == Counts { trades: 1, corrected: 1, excluded: 1 }
}

test "an ID is an instrument's own, and only a blank one may be repeated" {
  print = regular(1, "15:00:00")
  var tape = tape_of([:trade(none, print), :trade(none, print), :trade("1", print), cancel("0")])
  expect not tape.add_trade("ACME", "1", print)
  expect tape.add_trade("BOLT", "1", print) and tape.add_trade("BOLT", "0", print)
  expect tape.counts() == Counts { trades: 5 }
}
