// Values for the other tests to build on. The trading day is 2027-01-07, with an auction at 16:00.
import time { Timestamp }
import ./book { Close, Official, Sale }
import ./findings { Finding, Kind }
import ./prices { Price }

pub fn at(time_of_day: Str) -> Timestamp {
  Timestamp.parse("2027-01-07T{time_of_day}Z") catch _ { panic("that's a time of day") }
}

pub fn close(price: Price) -> Close {
  Close { official: Official { price, tick_size: 0.01 }, auction: at("16:00:00") }
}

pub fn sale(price: Price, time_of_day: Str) -> Sale { Sale { price, at: at(time_of_day) } }

// A finding with no prices, which is all that a rule looks at.
pub fn finding(instrument: Str, kind: Kind) -> Finding {
  Finding { instrument, kind, official: none, auction: none, last_sale: none }
}
