// What the rows of the two CSV files mean: closes, trades and amendments.
import csv { Csv }
import time { Date, Timestamp }
import ./book { Book, Close, Official, Print, Sale }
import ./conditions { Code }
import ./csv_file { CsvFile, InvalidRow, decode }
import ./invalid { Invalid }
import ./prices { Price, TickSize }
import ./tape { Amendment, Change, Counts, Tape }

type Instrument = Text where not it.is_empty(), "can't be blank"

// `auction_time` is text because its date is checked as it's written, in the exchange's own zone.
data CloseRow is Csv {
  instrument: Instrument,
  close: Price?,
  tick_size: TickSize?,
  auction_time: Text?,
}

data PrintRow is Csv { instrument: Instrument, time: PrintTime, price: Price }

// Which of these are read depends on the header, the desks file and the row's action.
data ActionCells is Csv { action: Text?, trade_id: Text? }
data AmendmentCells is Csv { instrument: Instrument, time: Timestamp }
data PriceCell is Csv { price: Price? }
data CorrectedTimeCell is Csv { corrected_time: Timestamp? }
data ConditionCell is Csv { condition: Text }

// A print's date also counts as it's written, so its text is kept beside its instant.
type PrintTime { at: Timestamp, written: Text }

PrintTime is Shown {
  fn text(self) -> Text { @written }
}

PrintTime is FromText {
  misfit = Timestamp.misfit
  fn read(text: Str) -> PrintTime? { PrintTime { at: try Timestamp.read(text), written: text } }
}

pub fn read_closes(path: Path, day: Date, accept_incomplete: Bool) -> Map<Text, Close> {
  claim if succeeds {
    csv_file.was_read_whole(path, accept_incomplete)
      and csv.LineReader.decode never failed
      and CloseRow.to_close never failed
  }

  var file = CsvFile.open(path, accept_incomplete), closes = Map<Text, Close>()
  file.require_columns(csv.column_names<CloseRow>())
  file.each_row(cells => {
    row = decode<CloseRow>(cells)
    if closes.has(row.instrument) {
      fail InvalidRow { reason: "{row.instrument} is listed twice" }
    }

    closes[row.instrument] = row.to_close(day)
  })

  closes
}

// Returns the day's book, and the counts if a code is listed or there's an `action` column.
pub fn read_prints(
  path: Path,
  day: Date,
  excluded_codes: [Code],
  accept_incomplete: Bool,
  take closes: Map<Text, Close>,
) -> (Book, Counts?) {
  claim if succeeds { identical(result.0.closes, old closes) }
  claim if succeeds {
    csv_file.was_read_whole(path, accept_incomplete) and csv.LineReader.decode never failed
  }

  claim if succeeds and not accept_incomplete { has_read_print_on(day) }

  var file = CsvFile.open(path, accept_incomplete)
  check_prints_header(file, excluded_codes)
  if file.has_column("action") {
    tape = read_tape(edit file, day, excluded_codes)
    (tape.to_book(closes), tape.counts())
  } else {
    (book, counts) = read_unamended(edit file, day, excluded_codes, closes)
    (book, if excluded_codes.is_empty() { none } else { counts })
  }
}

spec fn has_read_print_on(day: Date) -> Bool {
  any csv.LineReader.decode<PrintRow> returned row { row.time.written.starts_with("{day}") }
}

fn check_prints_header(file: CsvFile, excluded_codes: [Code]) {
  file.require_columns(csv.column_names<PrintRow>())
  if not excluded_codes.is_empty() and not file.has_column("condition") {
    fail Invalid {
      message: "the header has no column named condition, which excluded_conditions needs",
    }
  }

  if file.has_column("action") and not file.has_column("trade_id") {
    fail Invalid {
      message: "the header has no column named trade_id, which an action column needs",
    }
  }
}

// With no `action` column, every row is a trade and is final. So none is kept, and the file can be
// of any size.
fn read_unamended(
  edit file: CsvFile,
  day: Date,
  excluded_codes: [Code],
  take closes: Map<Text, Close>,
) -> (Book, Counts) {
  claim if succeeds and not file.accept_incomplete { has_read_print_on(day) }

  var book = Book.new(closes), counts = Counts {}, has_print_on_day = false
  file.each_row(cells => {
    row = decode<PrintRow>(cells)
    has_print_on_day = has_print_on_day or is_written_on(row.time.written, day)
    print = row.to_print(has_excluded_code(cells, excluded_codes))
    book.add_print(row.instrument, print)
    counts.add(print)
  })

  prove if has_print_on_day { has_read_print_on(day) }
  if not has_print_on_day { refuse_as_another_days(file, day) }
  (book, counts)
}

// With an `action` column, any row may amend any trade, so every trade is kept.
fn read_tape(edit file: CsvFile, day: Date, excluded_codes: [Code]) -> Tape {
  claim if succeeds and not file.accept_incomplete { has_read_print_on(day) }

  has_corrected_times = file.has_column("corrected_time")
  var tape = Tape.new(), has_print_on_day = false
  file.each_row(cells => {
    tag = decode<ActionCells>(cells)
    if tag.action is some(action) {
      change = read_change(cells, action, has_corrected_times, excluded_codes)
      id = tag.trade_id else fail InvalidRow { reason: "an amendment needs a trade_id" }
      row = decode<AmendmentCells>(cells)
      tape.add_amendment(row.instrument, id, Amendment { change, reported: row.time })
    } else {
      row = decode<PrintRow>(cells)
      has_print_on_day = has_print_on_day or is_written_on(row.time.written, day)
      print = row.to_print(has_excluded_code(cells, excluded_codes))
      if not tape.add_trade(row.instrument, tag.trade_id, print) {
        fail InvalidRow { reason: "{row.instrument} has an earlier trade with the same trade_id" }
      }
    }
  })

  prove if has_print_on_day { has_read_print_on(day) }
  if not has_print_on_day { refuse_as_another_days(file, day) }
  tape
}

fn refuse_as_another_days(file: CsvFile, day: Date) {
  file.refuse_as_incomplete("no print is dated on the trading day, {day}")
}

fn PrintRow.to_print(self, is_excluded: Bool) -> Print {
  Print { sale: Sale { price: @price, at: @time.at }, is_excluded }
}

// A cancel's price, condition and corrected time aren't read.
fn read_change(
  cells: csv.LineReader,
  action: Str,
  has_corrected_times: Bool,
  excluded_codes: [Code],
) -> Change {
  match action {
    "cancel" => :cancel
    "correct" => {
      price = decode<PriceCell>(cells).price
        else fail InvalidRow { reason: "a correction needs a price" }
      corrected_time = if has_corrected_times {
        decode<CorrectedTimeCell>(cells).corrected_time
      } else {
        none
      }

      :correct(price, has_excluded_code(cells, excluded_codes), corrected_time)
    }
    else => fail InvalidRow { reason: "action: must be blank, cancel or correct" }
  }
}

// With no code listed, the column isn't read, and needn't be there.
fn has_excluded_code(cells: csv.LineReader, excluded_codes: [Code]) -> Bool {
  not excluded_codes.is_empty()
    and conditions.is_excluded(decode<ConditionCell>(cells).condition, excluded_codes)
}

fn CloseRow.to_close(self, day: Date) -> Close {
  claim if succeeds { result.official?.price == @close }
  claim if succeeds and result.official is some(official) { official.tick_size == @tick_size }

  auction = if @auction_time is some(text) { parse_auction_time(text, day) } else { none }
  price = @close else return Close { official: none, auction }
  tick_size = @tick_size else fail InvalidRow { reason: "a close needs a tick_size" }
  if auction is none { fail InvalidRow { reason: "a close needs an auction_time" } }
  Close { official: Official { price, tick_size }, auction }
}

fn parse_auction_time(text: Str, day: Date) -> Timestamp? {
  auction = Timestamp.parse(text) catch _ {
    fail InvalidRow { reason: "auction_time must be a time such as {day}T16:00:00-05:00" }
  }

  if not is_written_on(text, day) {
    fail InvalidRow { reason: "the auction at {text} isn't on the trading day, {day}" }
  }

  auction
}

fn is_written_on(time: Str, day: Date) -> Bool { time.starts_with("{day}") }
