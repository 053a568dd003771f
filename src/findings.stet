// What's amiss in the day's book. Every finding is an exception, except that a difference from the
// close is only one if it's over the tolerance of whoever would be told.
import time { Timestamp }
import ./book { Book, Official, Sale }
import ./prices { Tolerance }

pub table Kind         | title: Str {
  far_from_close       | "Last sale far from the close"
  missing_close        | "Missing close"
  stale_print          | "Stale last sale"
  no_last_sale         | "No eligible print before the auction"
  only_in_closes       | "Only in the closes file"
  only_in_prints       | "Only in the prints file"
  unmatched_amendment  | "Amendment of an unknown trade"
  moved_before_auction | "Trade moved to before the auction"
}

pub data Finding {
  instrument: Text,
  kind: Kind,
  official: Official?,
  auction: Timestamp?,
  last_sale: Sale?,
}

// A last sale is stale if it's more than this many seconds before the auction.
pub type StaleAfter = Int where it >= 0

// Returns how far the last sale is above the close, if there are both.
pub fn Finding.ticks(self) -> Int? {
  official = try @official
  sale = try @last_sale
  prices.ticks_between(official.price, sale.price, official.tick_size)
}

pub fn Finding.is_exception(self, tolerance: Tolerance) -> Bool {
  claim if @kind is not :far_from_close { result }
  claim if @kind is :far_from_close and @official is some(close) and @last_sale is some(sale) {
    result == prices.is_farther_than(close.price, sale.price, tolerance, close.tick_size)
  }

  @kind is not :far_from_close or (@ticks() is some(ticks) and prices.is_over(ticks, tolerance))
}

pub const column_names: List<Text> = [
  "instrument", "kind", "close", "last_sale", "ticks", "last_sale_time",
]

// Returns a cell for each of `column_names`, which is blank if the finding has no such value.
pub fn Finding.cells(self) -> List<Text> {
  claim result.size == column_names.size
  claim result[0] == @instrument and result[1] == @kind.name

  // The close that's shown is the official one, and no sale stands in for one that's missing.
  claim result[2] == if @official is some(official) { prices.format(official.price) } else { "" }

  [
    @instrument,
    @kind.name,
    @official.map(official => prices.format(official.price)) else "",
    @last_sale.map(sale => prices.format(sale.price)) else "",
    @ticks().map(ticks => "{ticks}") else "",
    @last_sale.map(sale => "{sale.at}") else "",
  ]
}

// Returns the findings in order of instrument, and then of kind.
pub fn find(book: Book, stale_after: StaleAfter) -> List<Finding> {
  // A finding's close is the one in the closes file, and its last sale is from before the
  // auction.
  claim every finding in result { carries_prices(finding, book) }

  // Each kind is found exactly when it's due.
  claim every finding in result { is_due(finding.kind, book, finding.instrument, stale_after) }
  claim every instrument: Text, kind: Kind {
    if is_due(kind, book, instrument, stale_after) { has_finding(result, instrument, kind) }
  }

  instruments_in(book).flat_map(instrument => findings_for(book, instrument, stale_after))
}

fn instruments_in(book: Book) -> List<Text> {
  claim every instrument: Text { result.has(instrument) == is_in_a_file(book, instrument) }

  in_prints = book.last_sales.keys() + book.printed_ineligible.keys() + book.unmatched.keys()
  prove every instrument in in_prints { is_in_a_file(book, instrument) }
  unlisted = Set.of(in_prints.filter(instrument => not book.closes.has(instrument)))
  prove every instrument in unlisted { in_prints.has(instrument) }
  (book.closes.keys() + unlisted.keys()).sorted()
}

spec fn is_in_a_file(book: Book, instrument: Str) -> Bool {
  book.closes.has(instrument)
    or book.last_sales.has(instrument)
    or book.printed_ineligible.has(instrument)
    or book.unmatched.has(instrument)
}

spec fn carries_prices(finding: Finding, book: Book) -> Bool {
  finding.official == book.closes.get(finding.instrument)?.official
    and finding.auction == book.closes.get(finding.instrument)?.auction
    and finding.last_sale == book.last_sales.get(finding.instrument)
}

// README.md's table of when each kind is raised.
spec fn is_due(kind: Kind, book: Book, instrument: Str, stale_after: StaleAfter) -> Bool {
  is_listed = book.closes.has(instrument)
  has_last_sale = book.last_sales.has(instrument)
  has_prints = has_last_sale or book.printed_ineligible.has(instrument)
  match kind {
    :far_from_close => book.closes.get(instrument)?.official is some(official)
      and book.last_sales.get(instrument) is some(sale)
      and sale.price != official.price
    :missing_close => is_listed and book.closes.get(instrument)?.official is none
    :stale_print => book.closes.get(instrument)?.auction is some(auction)
      and book.last_sales.get(instrument) is some(sale)
      and nanoseconds(auction) - nanoseconds(sale.at) > stale_after * 1_000_000_000
    :no_last_sale => is_listed and has_prints and not has_last_sale
    :only_in_closes => is_listed and not has_prints
    :only_in_prints => has_prints and not is_listed
    :unmatched_amendment => book.unmatched.has(instrument)
    :moved_before_auction => is_listed
      and book.last_moved.get(instrument) is some(moved)
      and not (book.last_sales.get(instrument) is some(sale) and moved.at < sale.at)
  }
}

spec fn has_finding(findings: [Finding], instrument: Str, kind: Kind) -> Bool {
  any finding in findings { finding.instrument == instrument and finding.kind == kind }
}

fn findings_for(book: Book, instrument: Str, stale_after: StaleAfter) -> List<Finding> {
  claim every finding in result {
    finding.instrument == instrument and carries_prices(finding, book)
  }

  claim if is_in_a_file(book, instrument) {
    every finding in result { is_due(finding.kind, book, instrument, stale_after) }
  }

  claim every kind: Kind {
    if is_due(kind, book, instrument, stale_after) { has_finding(result, instrument, kind) }
  }

  close = book.closes.get(instrument)
  Kind.all.filter(kind => applies(kind, book, instrument, stale_after)).map(kind => Finding {
    instrument,
    kind,
    official: close?.official,
    auction: close?.auction,
    last_sale: book.last_sales.get(instrument),
  })
}

fn applies(kind: Kind, book: Book, instrument: Str, stale_after: StaleAfter) -> Bool {
  claim if is_in_a_file(book, instrument) { result == is_due(kind, book, instrument, stale_after) }

  close = book.closes.get(instrument)
  last_sale = book.last_sales.get(instrument)
  has_prints = last_sale is not none or book.printed_ineligible.has(instrument)
  match kind {
    :far_from_close =>
      close?.official is some(official) and last_sale is some(sale) and sale.price != official.price
    :missing_close => close is some(listed) and listed.official is none
    :stale_print => close?.auction is some(auction)
      and last_sale is some(sale)
      and is_stale(sale.at, auction, stale_after)
    :no_last_sale => close is not none and has_prints and last_sale is none
    :only_in_closes => close is not none and not has_prints
    :only_in_prints => close is none and has_prints
    :unmatched_amendment => book.unmatched.has(instrument)
    :moved_before_auction => close is not none
      and book.last_moved.get(instrument) is some(moved)
      and moved.at >= (last_sale?.at else moved.at)
  }
}

fn is_stale(printed: Timestamp, auction: Timestamp, stale_after: StaleAfter) -> Bool {
  claim result == (nanoseconds(auction) - nanoseconds(printed) > stale_after * 1_000_000_000)

  (printed_seconds, printed_nanos) = printed.to_parts()
  (auction_seconds, auction_nanos) = auction.to_parts()
  (auction_seconds - printed_seconds, auction_nanos) > (stale_after, printed_nanos)
}

spec fn nanoseconds(at: Timestamp) -> Int { at.to_parts().0 * 1_000_000_000 + at.to_parts().1 }
