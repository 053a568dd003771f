// What the rows of the two CSV files mean: closes, trades and amendments.
import csv { Csv }
import time { Date, Timestamp }
import ./book { Book, Close, Official, Print, Sale }
import ./conditions { Code }
import ./csv_file { InvalidRow, decode, each_row, has_column, incomplete, require_columns }
import ./invalid { Invalid }
import ./prices { Price, TickSize }
import ./tape { Amendment, Change, Counts, Tape }

type Instrument = Text where not it.is_empty(), "can't be blank"

// `auction_time` is text because its date is checked as it's written, in the exchange's own zone.
data CloseRow is Csv {
  instrument: Instrument,
  close: Price?,
  tick_size: TickSize?,
  auction_time: Text?,
}

data PrintRow is Csv { instrument: Instrument, time: PrintTime, price: Price }

// Which of these are read depends on the header, the desks file and the row's action.
data ActionCells is Csv { action: Text?, trade_id: Text? }
data AmendmentCells is Csv { instrument: Instrument, time: Timestamp }
data PriceCell is Csv { price: Price? }
data CorrectedTimeCell is Csv { corrected_time: Timestamp? }
data ConditionCell is Csv { condition: Text }

// Which of its optional columns a prints file has.
data PrintsLayout { has_actions: Bool, has_corrected_times: Bool }

// A print's date also counts as it's written, so its text is kept beside its instant.
type PrintTime { at: Timestamp, written: Text }

PrintTime is Shown {
  fn text(self) -> Text { @written }
}

PrintTime is FromText {
  misfit = Timestamp.misfit
  fn read(text: Str) -> PrintTime? { PrintTime { at: try Timestamp.read(text), written: text } }
}

pub fn read_closes(file: Path, day: Date, accept_incomplete: Bool) -> Map<Text, Close> {
  claim if succeeds {
    each_row(file: file, accept_incomplete: accept_incomplete) returned _
      and csv.LineReader.decode never failed
      and CloseRow.to_close never failed
  }

  var closes = Map<Text, Close>()
  each_row(
    file,
    accept_incomplete,
    header => require_columns<CloseRow>(header),
    (_, cells) => {
      row = decode<CloseRow>(cells)
      if closes.has(row.instrument) {
        fail InvalidRow { reason: "{row.instrument} is listed twice" }
      }

      closes[row.instrument] = row.to_close(day)
    },
  )

  closes
}

// Returns the counts if a code is listed or there's an `action` column. Without that column the
// prints aren't kept, so the file can be of any size.
pub fn read_prints(
  file: Path,
  day: Date,
  excluded_codes: [Code],
  accept_incomplete: Bool,
  edit book: Book,
) -> Counts? {
  claim identical(book.closes, old book.closes)
  claim if succeeds {
    each_row(file: file, accept_incomplete: accept_incomplete) returned _
      and csv.LineReader.decode never failed
  }

  claim if succeeds and not accept_incomplete {
    any csv.LineReader.decode<PrintRow> returned row { row.time.written.starts_with("{day}") }
  }

  var has_print_on_day = false, counts = Counts {}, tape = Tape.new()
  file_layout = each_row(
    file,
    accept_incomplete,
    header => read_prints_header(header, excluded_codes),
    (layout, cells) => {
      tag = if layout.has_actions { decode<ActionCells>(cells) } else { none }
      if tag?.action is some(action) {
        add_amendment(edit tape, layout, cells, action, tag?.trade_id, excluded_codes)
        return
      }

      row = decode<PrintRow>(cells)
      has_print_on_day = has_print_on_day or is_written_on(row.time.written, day)
      sale = Sale { price: row.price, at: row.time.at }
      print = Print { sale, is_excluded: has_excluded_code(cells, excluded_codes) }
      if not layout.has_actions {
        book.add_print(row.instrument, print)
        counts.add(print)
      } else if not tape.add_trade(row.instrument, tag?.trade_id, print) {
        fail InvalidRow { reason: "{row.instrument} has an earlier trade with the same trade_id" }
      }
    },
  )

  prove if has_print_on_day {
    any csv.LineReader.decode<PrintRow> returned row { row.time.written.starts_with("{day}") }
  }

  if not has_print_on_day and not accept_incomplete {
    fail incomplete("no print is dated on the trading day, {day}")
  }

  if file_layout.has_actions {
    book = tape.to_book(book.closes)
    return tape.counts()
  }

  if excluded_codes.is_empty() { none } else { counts }
}

fn read_prints_header(header: [Text], excluded_codes: [Code]) -> PrintsLayout {
  require_columns<PrintRow>(header)
  if not excluded_codes.is_empty() and not has_column(header, "condition") {
    fail Invalid {
      message: "the header has no column named condition, which excluded_conditions needs",
    }
  }

  has_actions = has_column(header, "action")
  if has_actions and not has_column(header, "trade_id") {
    fail Invalid {
      message: "the header has no column named trade_id, which an action column needs",
    }
  }

  PrintsLayout { has_actions, has_corrected_times: has_column(header, "corrected_time") }
}

// A cancel's price, condition and corrected time aren't read.
fn add_amendment(
  edit tape: Tape,
  layout: PrintsLayout,
  cells: csv.LineReader,
  action: Str,
  trade_id: Text?,
  excluded_codes: [Code],
) {
  change: Change = match action {
    "cancel" => :cancel
    "correct" => {
      price = decode<PriceCell>(cells).price
        else fail InvalidRow { reason: "a correction needs a price" }
      corrected_time = if layout.has_corrected_times {
        decode<CorrectedTimeCell>(cells).corrected_time
      } else {
        none
      }

      :correct(price, has_excluded_code(cells, excluded_codes), corrected_time)
    }
    else => fail InvalidRow { reason: "action: must be blank, cancel or correct" }
  }

  id = trade_id else fail InvalidRow { reason: "an amendment needs a trade_id" }
  row = decode<AmendmentCells>(cells)
  tape.add_amendment(row.instrument, id, Amendment { change, reported: row.time })
}

// With no code listed, the column isn't read, and needn't be there.
fn has_excluded_code(cells: csv.LineReader, excluded_codes: [Code]) -> Bool {
  not excluded_codes.is_empty()
    and conditions.is_excluded(decode<ConditionCell>(cells).condition, excluded_codes)
}

fn CloseRow.to_close(self, day: Date) -> Close {
  claim if succeeds { result.official?.price == @close }
  claim if succeeds and result.official is some(official) { official.tick_size == @tick_size }

  auction = if @auction_time is some(text) { parse_auction_time(text, day) } else { none }
  price = @close else return Close { official: none, auction }
  tick_size = @tick_size else fail InvalidRow { reason: "a close needs a tick_size" }
  if auction is none { fail InvalidRow { reason: "a close needs an auction_time" } }
  Close { official: Official { price, tick_size }, auction }
}

fn parse_auction_time(text: Str, day: Date) -> Timestamp? {
  auction = Timestamp.parse(text) catch _ {
    fail InvalidRow { reason: "auction_time must be a time such as {day}T16:00:00-05:00" }
  }

  if not is_written_on(text, day) {
    fail InvalidRow { reason: "the auction at {text} isn't on the trading day, {day}" }
  }

  auction
}

fn is_written_on(time: Str, day: Date) -> Bool { time.starts_with("{day}") }
