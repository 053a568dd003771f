// The day's trades and their amendments. An amendment may be anywhere in the file, so no trade's
// fate is known until every row has been read.
import time { Timestamp }
import ./book { Book, Close, Print, Sale }
import ./prices { Price }

// A trade with a blank ID is known by its position, so that no amendment can name it.
type TradeId = given(Text) | blank(position: Int)
data TradeKey { instrument: Text, id: TradeId }

// A correction with no `corrected_time` leaves the trade its own time.
pub type Change = cancel | correct(price: Price, is_excluded: Bool, corrected_time: Timestamp?)
pub data Amendment { change: Change, reported: Timestamp }

// These count trades, before or after the auction. A cancelled one is neither corrected nor
// excluded.
pub data Counts { trades: Int = 0, cancelled: Int = 0, corrected: Int = 0, excluded: Int = 0 }

// Counts a trade in a file that has no amendments.
pub fn Counts.add(edit self, print: Print) {
  @trades += 1
  if print.is_excluded { @excluded += 1 }
}

data AmendmentRow { key: TradeKey, amendment: Amendment }

// `trades` are as they were printed, in the order of their rows. `history` has every amendment, in
// the same order, and `amendments` has the one that counts for each trade.
pub type Tape {
  trades: Map<TradeKey, Print> = Map(),
  amendments: Map<TradeKey, Amendment> = Map(),
  history: ProofOnly<List<AmendmentRow>> = proof_only([]),
}
  claim every row in @history { @amendments.has(row.key) }
  claim every key, amendment in @amendments {
    any at, row in @history {
      row.key == key and row.amendment == amendment and wins(@history, at)
    }
  }

  // No amendment is of a trade with a blank ID, and no two of those trades are taken for one.
  claim every row in @history { row.key.id is :given(_) }
  claim every key, _ in @trades {
    if key.id is :blank(position) { position < @trades.size }
  }

// Any cancel wins. A correction wins if its trade has no cancel, and no later correction.
spec fn wins(history: [AmendmentRow], at: Int) -> Bool {
  row = history.get(at) else return false
  row.amendment.change is :cancel or every other_at, other in history {
    if other.key == row.key {
      other.amendment.change is not :cancel
        and other.amendment.reported <= row.amendment.reported
        and (other.amendment.reported < row.amendment.reported or other_at <= at)
    }
  }
}

spec fn Tape.is_cancelled(self, key: TradeKey) -> Bool {
  any row in @history { row.key == key and row.amendment.change is :cancel }
}

// Whether this trade ends up with this price and time, and is neither cancelled nor excluded.
spec fn Tape.stands_at(self, key: TradeKey, print: Print, sale: Sale) -> Bool {
  if every row in @history { row.key != key } {
    print.sale == sale and not print.is_excluded
  } else {
    not @is_cancelled(key) and any at, row in @history {
      row.key == key
        and wins(@history, at)
        and row.amendment.change is :correct(price, false, corrected_time)
        and sale.price == price
        and sale.at == (corrected_time else print.sale.at)
    }
  }
}

pub fn Tape.new() -> Tape {
  claim result.trades.is_empty() and result.history.is_empty()

  Tape {}
}

// Returns false, and adds nothing, if the instrument already has a trade with this ID.
pub fn Tape.add_trade(edit self, instrument: Str, id: Text?, print: Print) -> Bool {
  spec added = TradeKey {
    instrument,
    id: if id is some(text) { :given(text) } else { :blank((old @trades).size) },
  }

  claim result == (id is none or not (old @trades).has(added))
  claim every other: TradeKey {
    @trades.get(other) == if result and other == added { print } else { (old @trades).get(other) }
  }

  claim @history == old @history

  key = TradeKey {
    instrument,
    id: if id is some(text) { :given(text) } else { :blank(@trades.size) },
  }

  if @trades.has(key) { return false }
  @trades.put(key, print)
  true
}

pub fn Tape.add_amendment(edit self, instrument: Str, id: Str, amendment: Amendment) {
  claim @history
    == old @history + [AmendmentRow { key: TradeKey { instrument, id: :given(id) }, amendment }]
  claim identical(@trades, old @trades)

  key = TradeKey { instrument, id: :given(id) }
  @history = proof_only(@history + [AmendmentRow { key, amendment }])
  edit standing = @amendments.get_or_insert(key, amendment)
  if amendment.overrides(standing) { standing = amendment }
}

// A cancel is final. Of two corrections the latest wins, and then the later row.
fn Amendment.overrides(self, earlier_row: Amendment) -> Bool {
  earlier_row.change is not :cancel and (@change is :cancel or @reported >= earlier_row.reported)
}

// Returns the trade as it stands, or none if it's cancelled.
fn Tape.amended(self, key: TradeKey, print: Print) -> Print? {
  claim (result is none) == @is_cancelled(key)
  claim every sale: Sale {
    @stands_at(key, print, sale)
      == (result is some(standing) and not standing.is_excluded and standing.sale == sale)
  }

  match @amendments.get(key)?.change {
    none => print
    some(:cancel) => none
    some(:correct(price, is_excluded, corrected_time)) => Print {
      sale: Sale { price, at: corrected_time else print.sale.at },
      is_excluded,
    }
  }
}

// What becomes of a trade once its amendments are known.
type Fate =
  // It counts as never printed.
  | cancelled

  // It was printed at or after its auction, so no correction can make it the last sale. But its
  // corrected time is before the auction, and it isn't excluded, so a desk may need to hear of it.
  | moved_before_auction(Sale)

  // It counts as if it had been printed so. If it was printed late, it's still late or it's
  // excluded, and either keeps it from being the last sale.
  | stands(Print)

fn Tape.fate_of(self, key: TradeKey, printed: Print, book: Book) -> Fate {
  standing = @amended(key, printed) else return :cancelled

  // Few trades are given an earlier time, so that's asked before the auction is looked up.
  is_moved = standing.sale.at < printed.sale.at
    and book.is_at_or_after_auction(key.instrument, printed.sale.at)
    and not book.is_at_or_after_auction(key.instrument, standing.sale.at)
  if is_moved and not standing.is_excluded {
    :moved_before_auction(standing.sale)
  } else {
    :stands(standing)
  }
}

pub fn Tape.to_book(self, take closes: Map<Text, Close>) -> Book {
  // No amendment changes a close.
  claim identical(result.closes, old closes)

  // A last sale is a trade that was printed before the auction and still stands, at no price or
  // time that was corrected away. Book's own claim says that its new time is before the auction
  // too.
  claim every instrument, sale in result.last_sales {
    any key, print in @trades {
      key.instrument == instrument
        and not is_late(result, instrument, print.sale)
        and @stands_at(key, print, sale)
    }
  }

  // No trade that stands, with both of its times before the auction, is later than the last sale.
  claim every key, print in @trades {
    every sale: Sale {
      if @stands_at(key, print, sale)
          and not is_late(result, key.instrument, print.sale)
          and not is_late(result, key.instrument, sale) {
        result.last_sales.get(key.instrument) is some(last) and last.at >= sale.at
      }
    }
  }

  // A moved trade is one that stands before the auction, though it was printed at or after it. The
  // book has each instrument's latest.
  claim every instrument, sale in result.last_moved {
    any key, print in @trades {
      key.instrument == instrument
        and is_late(result, instrument, print.sale)
        and not is_late(result, instrument, sale)
        and @stands_at(key, print, sale)
    }
  }

  claim every key, print in @trades {
    every sale: Sale {
      if @stands_at(key, print, sale)
          and is_late(result, key.instrument, print.sale)
          and not is_late(result, key.instrument, sale) {
        result.last_moved.get(key.instrument) is some(last) and last.at >= sale.at
      }
    }
  }

  // An instrument has traded exactly if it has a trade that wasn't cancelled.
  claim every instrument: Text {
    (result.last_sales.has(instrument) or result.printed_ineligible.has(instrument))
      == any key, _ in @trades { key.instrument == instrument and not @is_cancelled(key) }
  }

  claim every instrument: Text {
    result.unmatched.has(instrument) == any row in @history {
      row.key.instrument == instrument and not @trades.has(row.key)
    }
  }

  var book = Book.new(closes)
  for key, print in @trades {
    match @fate_of(key, print, book) {
      :cancelled => {}
      :moved_before_auction(sale) => book.add_moved_trade(key.instrument, sale)
      :stands(standing) => book.add_print(key.instrument, standing)
    }
  }

  prove book.unmatched.is_empty()
  for key, _ in @amendments {
    invariant every instrument: Text {
      book.unmatched.has(instrument) == any done, _ in @amendments {
        not _rest.has(done) and done.instrument == instrument and not @trades.has(done)
      }
    }

    if not @trades.has(key) { book.add_unmatched_amendment(key.instrument) }
  }

  book
}

spec fn is_late(book: Book, instrument: Str, sale: Sale) -> Bool {
  book.closes.get(instrument)?.auction is some(auction) and sale.at >= auction
}

pub fn Tape.counts(self) -> Counts {
  var counts = Counts { trades: @trades.size }
  for key, print in @trades {
    if @amended(key, print) is some(standing) {
      if @amendments.has(key) { counts.corrected += 1 }
      if standing.is_excluded { counts.excluded += 1 }
    } else {
      counts.cancelled += 1
    }
  }

  counts
}
