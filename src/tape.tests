import ./samples { at, close, excluded, regular, sale }

// These are all ACME's.
type Row = trade(id: Text?, Print) | amend(id: Text, Amendment)

fn cancel(id: Str, time_of_day: Str = "16:30:00") -> Row {
  :amend(id, Amendment { change: :cancel, reported: at(time_of_day) })
}

fn correct(id: Str, price: Price, time_of_day: Str, is_excluded: Bool = false) -> Row {
  :amend(id, Amendment { change: :correct(price, is_excluded, none), reported: at(time_of_day) })
}

fn retime(id: Str, to: Print, time_of_day: Str = "16:30:00") -> Row {
  change: Change = :correct(to.sale.price, to.is_excluded, to.sale.at)
  :amend(id, Amendment { change, reported: at(time_of_day) })
}

fn tape_of(rows: [Row]) -> Tape {
  var tape = Tape.new()
  for row in rows {
    match row {
      :trade(id, print) => { expect tape.add_trade("ACME", id, print) }
      :amend(id, amendment) => tape.add_amendment("ACME", id, amendment)
    }
  }

  tape
}

fn last_sale(rows: [Row]) -> Sale? {
  tape_of(rows).to_book(Map.of_pairs([("ACME", close(10))])).last_sales.get("ACME")
}

test "a cancel outranks any correction, wherever its row is" {
  var rows: List<Row> = [
    :trade("1", regular(1, "15:00:00")),
    :trade("2", regular(2, "15:59:00")),
    correct("2", 3, "16:10:00", is_excluded: true),
    correct("2", 4, "16:20:00"),
  ]
  rows.insert(each(0..5), cancel("2", each("16:05:00", "16:15:00", "16:25:00")))
  expect last_sale(rows) == sale(1, "15:00:00")
  expect tape_of(rows).counts() == Counts { trades: 2, cancelled: 1 }
}

test "the latest correction wins, and then the later row" {
  trade: Row = :trade("1", regular(1, "15:00:00"))
  latest = correct("1", 2, "16:20:00")
  expect last_sale([latest, trade, correct("1", 3, "16:10:00")]) == sale(2, "15:00:00")
  expect last_sale([latest, trade, correct("1", 3, "16:20:00")]) == sale(3, "15:00:00")
}

test "a corrected trade keeps its own time and its own row" {
  first: Row = :trade("1", regular(1, "15:59:00"))
  for second in [regular(2, "15:59:00"), regular(2, "15:59:01")] {
    expect last_sale([first, :trade(none, second), correct("1", 3, "15:59:30")]) == second.sale
  }

  expect last_sale([:trade("1", regular(1, "16:00:00")), correct("1", 2, "15:59:00")]) is none
}

test "a trade takes its corrected time, earlier or later, and keeps its own row for ties" {
  trades: List<Row> = [:trade("1", regular(1, "15:00:00")), :trade("2", regular(2, "15:59:00"))]
  expect last_sale(trades + [retime("1", regular(3, "15:59:01"))]) == sale(3, "15:59:01")
  expect last_sale(trades + [retime("2", regular(3, "14:59:59"))]) == sale(1, "15:00:00")
  expect last_sale(trades + [retime("1", regular(3, "15:59:00"))]) == sale(2, "15:59:00")
  expect last_sale([retime("2", regular(3, "15:00:00"))] + trades) == sale(3, "15:00:00")
}

test "only the winning correction's time counts, even if it gives none" {
  rows: List<Row> = [
    :trade("1", regular(1, "15:00:00")),
    retime("1", regular(2, "15:58:00"), "16:10:00"),
  ]
  expect last_sale(rows + [retime("1", regular(3, "15:52:00"), "16:20:00")]) == sale(3, "15:52:00")
  expect last_sale(rows + [retime("1", regular(3, "15:59:00"), "16:05:00")]) == sale(2, "15:58:00")
  expect last_sale(rows + [correct("1", 3, "16:20:00")]) == sale(3, "15:00:00")
}

test "no corrected time makes a last sale of a cancelled or excluded trade" {
  trades: List<Row> = [:trade("1", regular(1, "15:00:00")), :trade("2", regular(2, "14:00:00"))]
  expect last_sale(trades + [retime("2", excluded(3, "15:59:00"))]) == sale(1, "15:00:00")
  expect last_sale(trades + [cancel("2", "16:05:00"), retime("2", regular(3, "15:59:00"))])
    == sale(1, "15:00:00")
}

test "a trade that's printed at or after the auction, or is moved there, is never the last sale" {
  late = each("16:00:00", "16:00:00.000000001")
  (printed, corrected) = each((late, "15:59:00"), ("15:59:00", late), ("16:05:00", late))
  rows: List<Row> = [:trade("1", regular(1, printed)), retime("1", regular(2, corrected))]
  expect last_sale(rows) is none
  expect last_sale(rows + [:trade("2", regular(3, "15:00:00"))]) == sale(3, "15:00:00")
  expect tape_of(rows).counts() == Counts { trades: 1, corrected: 1 }
}

test "with no auction, a trade may be moved from any time to any other" {
  (printed, corrected) = each(("16:05:00", "15:59:00"), ("15:59:00", "16:05:00"))
  tape = tape_of([:trade("1", regular(1, printed)), retime("1", regular(2, corrected))])
  expect tape.to_book(Map()).last_sales.get("ACME") == sale(2, corrected)
}

test "exclusion is judged after correction" {
  restored: List<Row> = [:trade("1", excluded(1, "15:00:00")), correct("1", 2, "16:10:00")]
  expect last_sale(restored) == sale(2, "15:00:00")
  expect tape_of(restored).counts() == Counts { trades: 1, corrected: 1 }

  struck = restored + [correct("1", 2, "16:20:00", is_excluded: true)]
  expect last_sale(struck) is none
  expect tape_of(struck).counts() == Counts { trades: 1, corrected: 1, excluded: 1 }
}

test "an ID is an instrument's own, and only a blank one may be repeated" {
  print = regular(1, "15:00:00")
  var tape = tape_of([:trade(none, print), :trade(none, print), :trade("1", print), cancel("0")])
  expect not tape.add_trade("ACME", "1", print)
  expect tape.add_trade("BOLT", "1", print) and tape.add_trade("BOLT", "0", print)
  expect tape.counts() == Counts { trades: 5 }
}
