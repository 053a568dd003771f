// Reads the evening's two CSV files. A mail can't be taken back, so one bad row refuses the file.
import csv { Csv }
import io
import time { Date, Timestamp }
import ./book { Book, Close, Official, Sale }
import ./prices { Price, TickSize }

type Instrument = Text where not it.is_empty(), "can't be blank"

// `auction_time` is text because its date is checked as it's written, in the exchange's own zone.
data CloseRow is Csv {
  instrument: Instrument,
  close: Price?,
  tick_size: TickSize?,
  auction_time: Text?,
}

data PrintRow is Csv { instrument: Instrument, time: Timestamp, price: Price }

// `message` begins with the line's number, if it's about one.
pub data Invalid { message: Text }

data InvalidRow { reason: Text }

pub fn read_closes(file: Path, day: Date) -> Map<Text, Close> {
  claim if succeeds { each_row returned _ and CloseRow.to_close never failed }

  var closes = Map<Text, Close>()
  each_row<CloseRow>(file, row => {
    if closes.has(row.instrument) {
      fail InvalidRow { reason: "{row.instrument} is listed twice" }
    }

    closes[row.instrument] = row.to_close(day)
  })

  closes
}

// The prints aren't kept, so the file can be of any size.
pub fn read_prints(file: Path, edit book: Book) {
  claim identical(book.closes, old book.closes)
  claim if succeeds { each_row returned _ }

  each_row<PrintRow>(file, row => {
    book.add_print(row.instrument, Sale { price: row.price, at: row.time })
  })
}

fn CloseRow.to_close(self, day: Date) -> Close {
  claim if succeeds { result.official?.price == @close }
  claim if succeeds and result.official is some(official) { official.tick_size == @tick_size }

  auction = if @auction_time is some(text) { parse_auction_time(text, day) } else { none }
  price = @close else return Close { official: none, auction }
  tick_size = @tick_size else fail InvalidRow { reason: "a close needs a tick_size" }
  if auction is none { fail InvalidRow { reason: "a close needs an auction_time" } }
  Close { official: Official { price, tick_size }, auction }
}

fn parse_auction_time(text: Str, day: Date) -> Timestamp? {
  auction = Timestamp.parse(text) catch _ {
    fail InvalidRow { reason: "auction_time must be a time such as {day}T16:00:00-05:00" }
  }

  if not text.starts_with("{day}") {
    fail InvalidRow { reason: "the auction at {text} isn't on the trading day, {day}" }
  }

  auction
}

fn each_row<T: Csv + Owned>(file: Path, handle: fn(T) fails InvalidRow) {
  // The file is read to its end, and no row that can't be read is passed over.
  claim if succeeds {
    io.Reader.each_line returned _
      and csv.LineReader.add_line never returned :invalid(_)
      and csv.LineReader.decode never failed
      and last csv.LineReader.is_mid_row returned false
  }

  var rows = csv.named_line_reader(','), has_header = false
  io.reader(file).each_line(line => {
    match rows.add_line(line) {
      :row => handle(rows.decode<T>(csv.RecordOptions { trim_cells: true })) catch e {
        fail match e {
          csv.RecordError(cell) => Invalid {
            message: "line {cell.line}: {cell.column}: {cell.message}",
          }
          InvalidRow(row) => Invalid { message: "line {rows.line}: {row.reason}" }
        }
      }
      :need_input => if not has_header and not rows.names.is_empty() {
        require_columns(rows.names, csv.column_names<T>())
        has_header = true
      }
      :invalid(kind) => fail Invalid { message: "line {rows.error_line()}: {kind.message()}" }
    }
  })

  if rows.is_mid_row() {
    fail Invalid { message: "line {rows.line}: a quote is never closed" }
  }

  if not has_header { fail Invalid { message: "the file is empty" } }
}

fn require_columns(header: [Text], columns: [Text]) {
  for column in columns {
    if not header.any(name => name.trim() == column) {
      fail Invalid { message: "the header has no column named {column}" }
    }
  }
}
