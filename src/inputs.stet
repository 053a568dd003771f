// Reads the evening's two CSV files. A mail can't be taken back, so one bad row refuses the file.
// So does a sign that the file is incomplete, unless the analyst accepts that.
import csv { Csv }
import io
import system
import time { Date, Timestamp }
import ./book { Book, Close, Official, Print, Sale }
import ./conditions { Code }
import ./prices { Price, TickSize }
import ./tape { Amendment, Change, Counts, Tape }

type Instrument = Text where not it.is_empty(), "can't be blank"

// `auction_time` is text because its date is checked as it's written, in the exchange's own zone.
data CloseRow is Csv {
  instrument: Instrument,
  close: Price?,
  tick_size: TickSize?,
  auction_time: Text?,
}

data PrintRow is Csv { instrument: Instrument, time: PrintTime, price: Price }

// Which of these are read depends on the header, the desks file and the row's action.
data ActionCells is Csv { action: Text?, trade_id: Text? }
data AmendmentCells is Csv { instrument: Instrument, time: Timestamp }
data PriceCell is Csv { price: Price? }
data CorrectedTimeCell is Csv { corrected_time: Timestamp? }
data ConditionCell is Csv { condition: Text }

// Which of its optional columns a prints file has.
data PrintsLayout { has_actions: Bool, has_corrected_times: Bool }

// A print's date also counts as it's written, so its text is kept beside its instant.
type PrintTime { at: Timestamp, written: Text }

PrintTime is Shown {
  fn text(self) -> Text { @written }
}

PrintTime is FromText {
  misfit = Timestamp.misfit
  fn read(text: Str) -> PrintTime? { PrintTime { at: try Timestamp.read(text), written: text } }
}

// `message` begins with the line's number, if it's about one.
pub data Invalid { message: Text }

data InvalidRow { reason: Text }

fn incomplete(reason: Str) -> Invalid {
  Invalid { message: "{reason}. If you know that the file is right, pass --accept-incomplete" }
}

pub fn read_closes(file: Path, day: Date, accept_incomplete: Bool) -> Map<Text, Close> {
  claim if succeeds {
    each_row(file: file, accept_incomplete: accept_incomplete) returned _
      and csv.LineReader.decode never failed
      and CloseRow.to_close never failed
  }

  var closes = Map<Text, Close>()
  each_row(
    file,
    accept_incomplete,
    header => require_columns<CloseRow>(header),
    (_, cells) => {
      row = decode<CloseRow>(cells)
      if closes.has(row.instrument) {
        fail InvalidRow { reason: "{row.instrument} is listed twice" }
      }

      closes[row.instrument] = row.to_close(day)
    },
  )

  closes
}

// Returns the counts if a code is listed or there's an `action` column. Without that column the
// prints aren't kept, so the file can be of any size.
pub fn read_prints(
  file: Path,
  day: Date,
  excluded_codes: [Code],
  accept_incomplete: Bool,
  edit book: Book,
) -> Counts? {
  claim identical(book.closes, old book.closes)
  claim if succeeds {
    each_row(file: file, accept_incomplete: accept_incomplete) returned _
      and csv.LineReader.decode never failed
  }

  claim if succeeds and not accept_incomplete {
    any csv.LineReader.decode<PrintRow> returned row { row.time.written.starts_with("{day}") }
  }

  var has_print_on_day = false, counts = Counts {}, tape = Tape.new()
  file_layout = each_row(
    file,
    accept_incomplete,
    header => read_prints_header(header, excluded_codes),
    (layout, cells) => {
      tag = if layout.has_actions { decode<ActionCells>(cells) } else { none }
      if tag?.action is some(action) {
        add_amendment(edit tape, layout, cells, action, tag?.trade_id, excluded_codes)
        return
      }

      row = decode<PrintRow>(cells)
      has_print_on_day = has_print_on_day or is_written_on(row.time.written, day)
      sale = Sale { price: row.price, at: row.time.at }
      print = Print { sale, is_excluded: has_excluded_code(cells, excluded_codes) }
      if not layout.has_actions {
        book.add_print(row.instrument, print)
        counts.add(print)
      } else if not tape.add_trade(row.instrument, tag?.trade_id, print) {
        fail InvalidRow { reason: "{row.instrument} has an earlier trade with the same trade_id" }
      }
    },
  )

  prove if has_print_on_day {
    any csv.LineReader.decode<PrintRow> returned row { row.time.written.starts_with("{day}") }
  }

  if not has_print_on_day and not accept_incomplete {
    fail incomplete("no print is dated on the trading day, {day}")
  }

  if file_layout.has_actions {
    book = tape.to_book(book.closes)
    return tape.counts()
  }

  if excluded_codes.is_empty() { none } else { counts }
}

fn read_prints_header(header: [Text], excluded_codes: [Code]) -> PrintsLayout {
  require_columns<PrintRow>(header)
  if not excluded_codes.is_empty() and not has_column(header, "condition") {
    fail Invalid {
      message: "the header has no column named condition, which excluded_conditions needs",
    }
  }

  has_actions = has_column(header, "action")
  if has_actions and not has_column(header, "trade_id") {
    fail Invalid {
      message: "the header has no column named trade_id, which an action column needs",
    }
  }

  PrintsLayout { has_actions, has_corrected_times: has_column(header, "corrected_time") }
}

// A cancel's price, condition and corrected time aren't read.
fn add_amendment(
  edit tape: Tape,
  layout: PrintsLayout,
  cells: csv.LineReader,
  action: Str,
  trade_id: Text?,
  excluded_codes: [Code],
) {
  change: Change = match action {
    "cancel" => :cancel
    "correct" => {
      price = decode<PriceCell>(cells).price
        else fail InvalidRow { reason: "a correction needs a price" }
      corrected_time = if layout.has_corrected_times {
        decode<CorrectedTimeCell>(cells).corrected_time
      } else {
        none
      }

      :correct(price, has_excluded_code(cells, excluded_codes), corrected_time)
    }
    else => fail InvalidRow { reason: "action: must be blank, cancel or correct" }
  }

  id = trade_id else fail InvalidRow { reason: "an amendment needs a trade_id" }
  row = decode<AmendmentCells>(cells)
  tape.add_amendment(row.instrument, id, Amendment { change, reported: row.time })
}

// With no code listed, the column isn't read, and needn't be there.
fn has_excluded_code(cells: csv.LineReader, excluded_codes: [Code]) -> Bool {
  not excluded_codes.is_empty()
    and conditions.is_excluded(decode<ConditionCell>(cells).condition, excluded_codes)
}

fn CloseRow.to_close(self, day: Date) -> Close {
  claim if succeeds { result.official?.price == @close }
  claim if succeeds and result.official is some(official) { official.tick_size == @tick_size }

  auction = if @auction_time is some(text) { parse_auction_time(text, day) } else { none }
  price = @close else return Close { official: none, auction }
  tick_size = @tick_size else fail InvalidRow { reason: "a close needs a tick_size" }
  if auction is none { fail InvalidRow { reason: "a close needs an auction_time" } }
  Close { official: Official { price, tick_size }, auction }
}

fn parse_auction_time(text: Str, day: Date) -> Timestamp? {
  auction = Timestamp.parse(text) catch _ {
    fail InvalidRow { reason: "auction_time must be a time such as {day}T16:00:00-05:00" }
  }

  if not is_written_on(text, day) {
    fail InvalidRow { reason: "the auction at {text} isn't on the trading day, {day}" }
  }

  auction
}

fn is_written_on(time: Str, day: Date) -> Bool { time.starts_with("{day}") }

fn decode<T: Csv + Owned>(cells: csv.LineReader) -> T {
  cells.decode<T>(csv.RecordOptions { trim_cells: true })
}

// What `read_header` returns is passed to `handle` with each row, and is then returned.
fn each_row<Layout: Plain>(
  file: Path,
  accept_incomplete: Bool,
  read_header: fn([Text]) -> Layout fails Invalid,
  handle: fn(Layout, csv.LineReader) fails csv.RecordError | InvalidRow,
) -> Layout {
  // The file is read to its very end: the lines, put together, are all that it holds.
  claim never uses files except [files.read]
  claim every contents: List<u8> {
    if succeeds and io.holds(file.display(), contents) { has_added(contents) }
  }

  // No row that can't be read is passed over.
  claim if succeeds { csv.LineReader.add_line never returned :invalid(_) }

  // No line is taken for the rest of the one above it.
  claim if succeeds {
    every add_line(rows) returned _ { not rows.is_mid_row() }
  }

  claim before add_line(_, _, _, _, accepts) { accepts == accept_incomplete }
  claim if succeeds and not accept_incomplete { csv.LineReader.add_line returned :row }

  var input = io.reader(file), number = 0, added: ProofOnly<List<u8>> = proof_only([])
  var rows = csv.named_line_reader(','), layout: Layout? = none, has_rows = false
  loop {
    invariant if has_rows { csv.LineReader.add_line returned :row }
    invariant csv.LineReader.add_line never returned :invalid(_)
    invariant layout is none or has_added(added)
    invariant input.name == file.display() and input.end == system.no_limit
    invariant every contents: List<u8> {
      if io.holds(file.display(), contents) {
        is_reading(input, contents) and added == contents[..input.position()]
      }
    }

    size = buffer_line(edit input)
    if size == 0 { break }
    number += 1
    step = add_line(edit rows, edit added, input.buffered()[..size], number, accept_incomplete)
    input.skip(size)
    match step {
      :row => {
        has_rows = true
        handle(layout else panic("the header comes first"), rows) catch e {
          fail match e {
            csv.RecordError(cell) => Invalid {
              message: "line {cell.line}: {cell.column}: {cell.message}",
            }
            InvalidRow(row) => Invalid { message: "line {rows.line}: {row.reason}" }
          }
        }
      }
      :need_input => if layout is none and not rows.names.is_empty() {
        layout = read_header(rows.names)
      }
      :invalid(kind) => fail Invalid { message: "line {rows.error_line()}: {kind.message()}" }
    }

    // CSV allows a line break in quotes, but then two stray quotes would swallow the rows between.
    if rows.is_mid_row() {
      fail Invalid {
        message: "line {number}: a quote is never closed on its line, and a row can't run over several",
      }
    }
  }

  if not has_rows and not accept_incomplete { fail incomplete("the file has no rows") }
  layout else fail Invalid { message: "the file is empty" }
}

// Whether the lines that `add_line` has been given, put together, make up `contents`.
spec fn has_added(contents: [u8]) -> Bool {
  any add_line(_, added) returned _ { added == contents }
}

// Whether what's buffered is the part of `contents` that comes next.
spec fn is_reading(input: io.Reader, contents: [u8]) -> Bool {
  input.position() <= contents.size and input.buffered().is_prefix_of(contents[input.position()..])
}

// Reads until a whole line is buffered, and returns its size with its ending. That's 0 at the end
// of the file. The library's line readers would do, but a proof can't see what they've read.
fn buffer_line(edit input: io.Reader) -> Size {
  claim input.name == old input.name and input.end == old input.end
  claim input.position() == (old input).position()
  claim if succeeds {
    io.Reader.fill never failed and result <= input.buffered().size
  }

  claim every contents: List<u8> {
    if succeeds
        and io.holds(input.name, contents)
        and input.end == system.no_limit
        and is_reading(old input, contents) {
      is_reading(input, contents) and (result == 0) == (input.position() == contents.size)
    }
  }

  var searched = 0
  loop {
    if input.buffered()[searched..].find('\n') is some(at) { return searched + at + 1 }
    searched = input.buffered().size
    if input.fill(searched + 1) == searched { return searched }
  }
}

// A line that may be cut off is refused before it's read as a row, since the cut is the real
// mistake.
fn add_line(
  edit rows: csv.LineReader,
  edit added: ProofOnly<List<u8>>,
  line: [u8],
  number: Int,
  accept_incomplete: Bool,
) -> csv.LineResult {
  claim if succeeds and not accept_incomplete { line.ends_with("\n") }
  claim added == old added + line
  claim every csv.LineReader.add_line returned step { succeeds and step == result }

  // The CSV reader gets the whole line, apart from its ending and a byte-order mark. Only the
  // header is put in lower case.
  spec cased = if (old rows).names.is_empty() { line.lower_ascii() } else { line }
  claim if succeeds {
    any csv.LineReader.add_line(_, text) returned step {
      step == result and (is_line_of(text, cased) or is_line_of("\u{feff}".bytes + text, cased))
    }
  }

  added = proof_only(added + line)
  without_ending = line.strip_suffix("\r\n") else line.strip_suffix("\n")
  if without_ending is none and not accept_incomplete {
    fail incomplete("line {number} doesn't end with a line break, so the file may be cut off")
  }

  // `rows` drops one byte-order mark, but a file that's been saved again may begin with two.
  marked = without_ending else line
  text = if number == 1 { marked.strip_prefix("\u{feff}") else marked } else { marked }

  // `rows` matches the columns' names exactly, both to find one and to refuse one that's repeated.
  if rows.names.is_empty() { rows.add_line(text.lower_ascii()) } else { rows.add_line(text) }
}

spec fn is_line_of(text: [u8], line: [u8]) -> Bool {
  line == text or line == text + "\n" or line == text + "\r\n"
}

fn require_columns<T: Csv>(header: [Text]) {
  for column in csv.column_names<T>() {
    if not has_column(header, column) {
      fail Invalid { message: "the header has no column named {column}" }
    }
  }
}

fn has_column(header: [Text], column: Str) -> Bool { header.any(name => name.trim() == column) }
