// Values for the other tests to build on. The trading day is 2027-01-07, with an auction at 16:00.
import io
import smtp { Address }
import time { Date, Timestamp }
import ./book { Close, Official, Print, Sale }
import ./desks { Desk }
import ./findings { Finding, Kind }
import ./prices { Price, Tolerance }
import ./record { Entry, Record }
import ./rule { Rule }

pub fn january(day: Int) -> Date { Date.of(2027, 1, day) else panic("that's a date") }

pub fn at(time_of_day: Str) -> Timestamp {
  Timestamp.parse("2027-01-07T{time_of_day}Z") catch _ { panic("that's a time of day") }
}

pub fn close(price: Price) -> Close {
  Close { official: Official { price, tick_size: 0.01 }, auction: at("16:00:00") }
}

pub fn sale(price: Price, time_of_day: Str) -> Sale { Sale { price, at: at(time_of_day) } }

pub fn regular(price: Price, time_of_day: Str) -> Print {
  Print { sale: sale(price, time_of_day), is_excluded: false }
}

pub fn excluded(price: Price, time_of_day: Str) -> Print {
  Print { sale: sale(price, time_of_day), is_excluded: true }
}

// A finding with no prices, which is all that a rule looks at.
pub fn finding(instrument: Str, kind: Kind) -> Finding {
  Finding { instrument, kind, official: none, auction: none, last_sale: none }
}

// A last sale of `price` against a close of 10.00.
pub fn difference(instrument: Str, price: Price) -> Finding {
  Finding {
    instrument,
    kind: :far_from_close,
    official: close(10).official,
    auction: close(10).auction,
    last_sale: sale(price, "15:59:00"),
  }
}

pub fn address(name: Str) -> Address {
  Address.parse("{name}@firm.example") else panic("that's an address")
}

pub fn desk(name: Str, rule: Str, tolerance: Tolerance = 0) -> Desk {
  parsed = Rule.parse(rule) catch _ { panic("that's a rule") }
  Desk { name, address: address(name), tolerance, rule: parsed }
}

pub fn oil() -> Desk { desk("oil", "true") }
pub fn oil_entry() -> Entry { Entry(oil(), Moment.epoch(), [difference("A", 11)]) }

// The test has to provide a disk.
pub fn open_record(day: Date = january(7)) -> Record {
  io.make_folders("record")
  Record.open("record", day)
}
