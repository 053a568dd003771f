// The day's trades and their amendments. An amendment may be anywhere in the file, so no trade's
// fate is known until every row has been read.
import time { Timestamp }
import ./book { Book, Close, Print, Sale }
import ./prices { Price }

// A trade with a blank ID is known by its position, so that no amendment can name it.
type TradeId = given(Text) | blank(position: Int)
data TradeKey { instrument: Text, id: TradeId }

pub type Change = cancel | correct(price: Price, is_excluded: Bool)
pub data Amendment { change: Change, reported: Timestamp }

// These count trades, before or after the auction. A cancelled one is neither corrected nor
// excluded.
pub data Counts { trades: Int = 0, cancelled: Int = 0, corrected: Int = 0, excluded: Int = 0 }

// Counts a trade in a file that has no amendments.
pub fn Counts.add(edit self, print: Print) {
  @trades += 1
  if print.is_excluded { @excluded += 1 }
}

// `trades` are as they were printed, in the order of their rows. Of each trade's amendments,
// `amendments` has the one that counts.
pub type Tape { trades: Map<TradeKey, Print> = Map(), amendments: Map<TradeKey, Amendment> = Map() }

pub fn Tape.new() -> Tape { Tape {} }

// Returns false, and adds nothing, if the instrument already has a trade with this ID.
pub fn Tape.add_trade(edit self, instrument: Str, id: Text?, print: Print) -> Bool {
  key = TradeKey {
    instrument,
    id: if id is some(text) { :given(text) } else { :blank(@trades.size) },
  }

  if @trades.has(key) { return false }
  @trades.put(key, print)
  true
}

pub fn Tape.add_amendment(edit self, instrument: Str, id: Str, amendment: Amendment) {
  edit standing = @amendments.get_or_insert(TradeKey { instrument, id: :given(id) }, amendment)
  if amendment.overrides(standing) { standing = amendment }
}

// A cancel is final. Of two corrections the latest wins, and then the later row.
fn Amendment.overrides(self, earlier_row: Amendment) -> Bool {
  earlier_row.change is not :cancel and (@change is :cancel or @reported >= earlier_row.reported)
}

// Returns the trade as it stands, or none if it's cancelled. A correction leaves its time alone.
fn amended(print: Print, amendment: Amendment?) -> Print? {
  match amendment?.change {
    none => print
    some(:cancel) => none
    some(:correct(price, is_excluded)) => Print { sale: Sale { ..print.sale, price }, is_excluded }
  }
}

pub fn Tape.to_book(self, take closes: Map<Text, Close>) -> Book {
  var book = Book.new(closes)
  for key, print in @trades {
    if amended(print, @amendments.get(key)) is some(standing) {
      book.add_print(key.instrument, standing)
    }
  }

  for key, _ in @amendments {
    if not @trades.has(key) { book.add_unmatched_amendment(key.instrument) }
  }

  book
}

pub fn Tape.counts(self) -> Counts {
  var counts = Counts { trades: @trades.size }
  for key, print in @trades {
    amendment = @amendments.get(key)
    if amended(print, amendment) is some(standing) {
      if amendment is not none { counts.corrected += 1 }
      if standing.is_excluded { counts.excluded += 1 }
    } else {
      counts.cancelled += 1
    }
  }

  counts
}
