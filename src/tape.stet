// The day's trades, taken as a whole.
import ./book { Print }

// These count trades, whether they're before or after the auction.
pub data Counts { trades: Int = 0, cancelled: Int = 0, corrected: Int = 0, excluded: Int = 0 }

// Counts a trade that wasn't cancelled.
pub fn Counts.add(edit self, print: Print) {
  @trades += 1
  if print.is_excluded { @excluded += 1 }
}
