// What's amiss in the day's book. Every finding is an exception, except that a difference from the
// close is only one if it's over the tolerance of whoever would be told.
import time { Timestamp }
import ./book { Book, Official, Sale }
import ./prices { Tolerance }

pub table Kind   | title: Str {
  far_from_close | "Last sale far from the close"
  missing_close  | "Missing close"
  stale_print    | "Stale last sale"
  no_last_sale   | "Printed only after the auction"
  only_in_closes | "Only in the closes file"
  only_in_prints | "Only in the prints file"
}

pub data Finding {
  instrument: Text,
  kind: Kind,
  official: Official?,
  auction: Timestamp?,
  last_sale: Sale?,
}

// A last sale is stale if it's more than this many seconds before the auction.
pub type StaleAfter = Int where it >= 0

// Returns how far the last sale is above the close, if there are both.
pub fn Finding.ticks(self) -> Int? {
  official = try @official
  sale = try @last_sale
  prices.ticks_between(official.price, sale.price, official.tick_size)
}

pub fn Finding.is_exception(self, tolerance: Tolerance) -> Bool {
  claim if @kind is not :far_from_close { result }
  claim if @kind is :far_from_close and @official is some(close) and @last_sale is some(sale) {
    result == prices.is_farther_than(close.price, sale.price, tolerance, close.tick_size)
  }

  @kind is not :far_from_close or (@ticks() is some(ticks) and prices.is_over(ticks, tolerance))
}

pub const column_names: List<Text> = [
  "instrument", "kind", "close", "last_sale", "ticks", "last_sale_time",
]

// Returns a cell for each of `column_names`, which is blank if the finding has no such value.
pub fn Finding.cells(self) -> List<Text> {
  [
    @instrument,
    @kind.name,
    @official.map(official => prices.format(official.price)) else "",
    @last_sale.map(sale => prices.format(sale.price)) else "",
    @ticks().map(ticks => "{ticks}") else "",
    @last_sale.map(sale => "{sale.at}") else "",
  ]
}

// Returns the findings in order of instrument, and then of kind.
pub fn find(book: Book, stale_after: StaleAfter) -> List<Finding> {
  // A finding's close is the one in the closes file, and its last sale isn't from after the
  // auction.
  claim every finding in result {
    finding.official == book.closes.get(finding.instrument)?.official
      and finding.last_sale == book.last_sales.get(finding.instrument)
  }

  // No difference is overlooked.
  claim every instrument, _ in book.last_sales {
    if differs(book, instrument) { has_difference(result, instrument) }
  }

  unlisted = book.last_sales.keys().filter(instrument => not book.closes.has(instrument))
  instruments = (book.closes.keys() + unlisted).sorted()
  prove every instrument, _ in book.closes { instruments.has(instrument) }
  instruments.flat_map(instrument => findings_for(book, instrument, stale_after))
}

spec fn differs(book: Book, instrument: Str) -> Bool {
  book.closes.get(instrument)?.official is some(official)
    and book.last_sales.get(instrument) is some(sale)
    and sale.price != official.price
}

spec fn has_difference(findings: [Finding], instrument: Str) -> Bool {
  any finding in findings {
    finding.instrument == instrument and finding.kind is :far_from_close
  }
}

fn findings_for(book: Book, instrument: Str, stale_after: StaleAfter) -> List<Finding> {
  claim differs(book, instrument) == has_difference(result, instrument)

  close = book.closes.get(instrument)
  Kind.all.filter(kind => applies(kind, book, instrument, stale_after)).map(kind => Finding {
    instrument,
    kind,
    official: close?.official,
    auction: close?.auction,
    last_sale: book.last_sales.get(instrument),
  })
}

fn applies(kind: Kind, book: Book, instrument: Str, stale_after: StaleAfter) -> Bool {
  close = book.closes.get(instrument) else return kind is :only_in_prints
  last_sale = book.last_sales.get(instrument)
  match kind {
    :far_from_close =>
      close.official is some(official) and last_sale is some(sale) and sale.price != official.price
    :missing_close => close.official is none
    :stale_print => close.auction is some(auction)
      and last_sale is some(sale)
      and is_stale(sale.at, auction, stale_after)
    :no_last_sale => last_sale is none and book.printed_late.has(instrument)
    :only_in_closes => last_sale is none and not book.printed_late.has(instrument)
    :only_in_prints => false
  }
}

fn is_stale(printed: Timestamp, auction: Timestamp, stale_after: StaleAfter) -> Bool {
  claim result == (nanoseconds(auction) - nanoseconds(printed) > stale_after * 1_000_000_000)

  (printed_seconds, printed_nanos) = printed.to_parts()
  (auction_seconds, auction_nanos) = auction.to_parts()
  (auction_seconds - printed_seconds, auction_nanos) > (stale_after, printed_nanos)
}

spec fn nanoseconds(at: Timestamp) -> Int { at.to_parts().0 * 1_000_000_000 + at.to_parts().1 }
