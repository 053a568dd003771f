// The day's official closes, and each instrument's last sale before its closing auction.
import time { Timestamp }
import ./prices { Price, TickSize }

pub data Official { price: Price, tick_size: TickSize }

// A row of the closes file. If the close is missing, there may have been no auction either.
pub data Close { official: Official?, auction: Timestamp? }
  where official is none or auction is not none

pub data Sale { price: Price, at: Timestamp }

// A trade is excluded if its condition has a code that the firm lists.
pub data Print { sale: Sale, is_excluded: Bool }

// Each of these is by instrument. `printed_ineligible` has those with a print that can't be a last
// sale, because it's excluded, or is at or after their auction. `unmatched` has those with an
// amendment of a trade that isn't in the file. `last_moved` has the latest trade that was printed
// at or after its auction and corrected to before it, which can't be a last sale.
pub type Book {
  pub readonly closes: Map<Text, Close>,
  pub readonly last_sales: Map<Text, Sale> = Map(),
  pub readonly printed_ineligible: Set<Text> = Set(),
  pub readonly unmatched: Set<Text> = Set(),
  pub readonly last_moved: Map<Text, Sale> = Map(),
}
  // No print ever replaces or changes a close.
  claim every method { identical(@closes, old @closes) }

  // A last sale is from strictly before the auction, so it's never the auction's own trade.
  claim every instrument, sale in @last_sales {
    if @closes.get(instrument)?.auction is some(auction) { sale.at < auction }
  }

pub fn Book.new(take closes: Map<Text, Close>) -> Book {
  claim identical(result.closes, old closes) and result.last_sales.is_empty()
  claim result.printed_ineligible.is_empty() and result.unmatched.is_empty()
  claim result.last_moved.is_empty()

  Book { closes }
}

// Prints may come in any order. Of two with the same time, the one that's added later is the last.
pub fn Book.add_print(edit self, instrument: Str, print: Print) {
  spec sale = print.sale
  spec is_late = (old @closes).get(instrument)?.auction is some(auction) and sale.at >= auction
  spec is_ineligible = is_late or print.is_excluded
  spec was = (old @last_sales).get(instrument)
  spec is_earlier = was is some(last) and sale.at < last.at
  claim @last_sales.get(instrument) == if is_ineligible or is_earlier { was } else { sale }
  claim every other: Text {
    if other != instrument { @last_sales.get(other) == (old @last_sales).get(other) }
  }

  // A late or excluded print still shows that its instrument traded.
  claim every other: Text {
    @printed_ineligible.has(other)
      == ((old @printed_ineligible).has(other) or (is_ineligible and other == instrument))
  }

  claim @unmatched == old @unmatched and identical(@last_moved, old @last_moved)

  if print.is_excluded or @is_at_or_after_auction(instrument, print.sale.at) {
    @printed_ineligible.add(instrument)
    return
  }

  edit last = @last_sales.get_or_insert(instrument, print.sale)
  if print.sale.at >= last.at { last = print.sale }
}

// Moved trades may come in any order too. Like any late print, one shows that its instrument
// traded, and never changes the last sale.
pub fn Book.add_moved_trade(edit self, instrument: Str, sale: Sale) {
  spec was = (old @last_moved).get(instrument)
  claim @last_moved.get(instrument)
    == if was is some(last) and sale.at < last.at { was } else { sale }
  claim every other: Text {
    if other != instrument { @last_moved.get(other) == (old @last_moved).get(other) }
  }

  claim every other: Text {
    @printed_ineligible.has(other) == ((old @printed_ineligible).has(other) or other == instrument)
  }

  claim identical(self, Book {
    ..old self,
    last_moved: @last_moved,
    printed_ineligible: @printed_ineligible,
  })

  @printed_ineligible.add(instrument)
  edit last = @last_moved.get_or_insert(instrument, sale)
  if sale.at >= last.at { last = sale }
}

// An amendment isn't a print, so this doesn't show that its instrument traded.
pub fn Book.add_unmatched_amendment(edit self, instrument: Str) {
  claim identical(self, Book { ..old self, unmatched: @unmatched })
  claim every other: Text {
    @unmatched.has(other) == ((old @unmatched).has(other) or other == instrument)
  }

  @unmatched.add(instrument)
}

pub fn Book.is_at_or_after_auction(self, instrument: Str, at: Timestamp) -> Bool {
  @closes.get(instrument)?.auction is some(auction) and at >= auction
}
