// The day's official closes, and each instrument's last sale before its closing auction.
import time { Timestamp }
import ./prices { Price, TickSize }

pub data Official { price: Price, tick_size: TickSize }

// A row of the closes file. If the close is missing, there may have been no auction either.
pub data Close { official: Official?, auction: Timestamp? }
  where official is none or auction is not none

pub data Sale { price: Price, at: Timestamp }

// Each of these is by instrument. `printed_late` has those with a print at or after their auction.
pub type Book {
  pub readonly closes: Map<Text, Close>,
  pub readonly last_sales: Map<Text, Sale> = Map(),
  pub readonly printed_late: Set<Text> = Set(),
}
  // No print ever replaces or changes a close.
  claim every method { identical(@closes, old @closes) }

  // A last sale is from strictly before the auction, so it's never the auction's own trade.
  claim every instrument, sale in @last_sales {
    if @closes.get(instrument)?.auction is some(auction) { sale.at < auction }
  }

  // Only a listed instrument has an auction to be late for.
  claim every instrument in @printed_late { @closes.has(instrument) }

pub fn Book.new(take closes: Map<Text, Close>) -> Book {
  claim identical(result.closes, old closes) and result.last_sales.is_empty()
  claim result.printed_late.is_empty()

  Book { closes }
}

// Prints may come in any order. Of two with the same time, the one that's added later is the last.
pub fn Book.add_print(edit self, instrument: Str, sale: Sale) {
  spec is_late = (old @closes).get(instrument)?.auction is some(auction) and sale.at >= auction
  spec was = (old @last_sales).get(instrument)
  spec is_earlier = was is some(last) and sale.at < last.at
  claim @last_sales.get(instrument) == if is_late or is_earlier { was } else { sale }
  claim every other: Text {
    if other != instrument { @last_sales.get(other) == (old @last_sales).get(other) }
  }

  // A late print still shows that its instrument traded.
  claim every other: Text {
    @printed_late.has(other)
      == ((old @printed_late).has(other) or (is_late and other == instrument))
  }

  if @is_at_or_after_auction(instrument, sale.at) {
    @printed_late.add(instrument)
    return
  }

  edit last = @last_sales.get_or_insert(instrument, sale)
  if sale.at >= last.at { last = sale }
}

fn Book.is_at_or_after_auction(self, instrument: Str, at: Timestamp) -> Bool {
  @closes.get(instrument)?.auction is some(auction) and at >= auction
}
