// Exact prices, and the differences between them in ticks.

pub type Amount = Decimal(8)

// A future or a spread can trade below zero. The range keeps every difference inside an Int.
pub type Price = Amount where -10_000_000_000 <= it <= 10_000_000_000
pub type TickSize = Amount where 0 < it <= 10_000_000_000

// The most ticks that a last sale may be from the close without being an exception.
pub type Tolerance = Int where it >= 0

// Returns how many ticks `sale` is above `close`, which is negative if it's below. A part of a tick
// counts as a whole one.
pub fn ticks_between(close: Price, sale: Price, tick_size: TickSize) -> Int {
  claim (result > 0) == (sale > close) and (result < 0) == (sale < close)

  // Counting in ticks never hides a difference that's over a tolerance, and never makes one up.
  claim every tolerance: Tolerance {
    is_over(result, tolerance) == is_farther_than(close, sale, tolerance, tick_size)
  }

  difference = sale.units - close.units
  ticks = difference.abs().ceil_div(tick_size.units)
  if difference < 0 { -ticks } else { ticks }
}

pub fn is_over(ticks: Int, tolerance: Tolerance) -> Bool {
  claim result == (ticks.abs() > tolerance)

  ticks > tolerance or ticks < -tolerance
}

// The spec's test of a difference, with no division to round.
pub spec fn is_farther_than(close: Price, sale: Price, ticks: Int, tick_size: TickSize) -> Bool {
  allowed = ticks * tick_size.units
  sale.units > close.units + allowed or sale.units < close.units - allowed
}

// Writes an amount with all the places that it needs, and at least two.
pub fn format(amount: Amount) -> Text {
  (whole, places) = amount.text().without_trailing_zeros().cut('.')
  "{whole}.{(places else "").pad_end(2, '0')}"
}
