// Reads a CSV file line by line. A mail can't be taken back, so one bad row refuses the file. So
// does a sign that the file is incomplete, unless the analyst accepts that.
import csv { Csv }
import io
import system
import ./invalid { Invalid }

pub data InvalidRow { reason: Text }

pub fn incomplete(reason: Str) -> Invalid {
  Invalid { message: "{reason}. If you know that the file is right, pass --accept-incomplete" }
}

pub fn decode<T: Csv + Owned>(cells: csv.LineReader) -> T {
  cells.decode<T>(csv.RecordOptions { trim_cells: true })
}

// What `read_header` returns is passed to `handle` with each row, and is then returned.
pub fn each_row<Layout: Plain>(
  file: Path,
  accept_incomplete: Bool,
  read_header: fn([Text]) -> Layout fails Invalid,
  handle: fn(Layout, csv.LineReader) fails csv.RecordError | InvalidRow,
) -> Layout {
  // The file is read to its very end: the lines, put together, are all that it holds.
  claim never uses files except [files.read]
  claim every contents: List<u8> {
    if succeeds and io.holds(file.display(), contents) { has_added(contents) }
  }

  // No row that can't be read is passed over.
  claim if succeeds { csv.LineReader.add_line never returned :invalid(_) }

  // No line is taken for the rest of the one above it.
  claim if succeeds {
    every add_line(rows) returned _ { not rows.is_mid_row() }
  }

  claim before add_line(_, _, _, _, accepts) { accepts == accept_incomplete }
  claim if succeeds and not accept_incomplete { csv.LineReader.add_line returned :row }

  var input = io.reader(file), number = 0, added: ProofOnly<List<u8>> = proof_only([])
  var rows = csv.named_line_reader(','), layout: Layout? = none, has_rows = false
  loop {
    invariant if has_rows { csv.LineReader.add_line returned :row }
    invariant csv.LineReader.add_line never returned :invalid(_)
    invariant layout is none or has_added(added)
    invariant input.name == file.display() and input.end == system.no_limit
    invariant every contents: List<u8> {
      if io.holds(file.display(), contents) {
        is_reading(input, contents) and added == contents[..input.position()]
      }
    }

    size = buffer_line(edit input)
    if size == 0 { break }
    number += 1
    step = add_line(edit rows, edit added, input.buffered()[..size], number, accept_incomplete)
    input.skip(size)
    match step {
      :row => {
        has_rows = true
        handle(layout else panic("the header comes first"), rows) catch e {
          fail match e {
            csv.RecordError(cell) => Invalid {
              message: "line {cell.line}: {cell.column}: {cell.message}",
            }
            InvalidRow(row) => Invalid { message: "line {rows.line}: {row.reason}" }
          }
        }
      }
      :need_input => if layout is none and not rows.names.is_empty() {
        layout = read_header(rows.names)
      }
      :invalid(kind) => fail Invalid { message: "line {rows.error_line()}: {kind.message()}" }
    }

    // CSV allows a line break in quotes, but then two stray quotes would swallow the rows between.
    if rows.is_mid_row() {
      fail Invalid {
        message: "line {number}: a quote is never closed on its line, and a row can't run over several",
      }
    }
  }

  if not has_rows and not accept_incomplete { fail incomplete("the file has no rows") }
  layout else fail Invalid { message: "the file is empty" }
}

// Whether the lines that `add_line` has been given, put together, make up `contents`.
spec fn has_added(contents: [u8]) -> Bool {
  any add_line(_, added) returned _ { added == contents }
}

// Whether what's buffered is the part of `contents` that comes next.
spec fn is_reading(input: io.Reader, contents: [u8]) -> Bool {
  input.position() <= contents.size and input.buffered().is_prefix_of(contents[input.position()..])
}

// Reads until a whole line is buffered, and returns its size with its ending. That's 0 at the end
// of the file. The library's line readers would do, but a proof can't see what they've read.
fn buffer_line(edit input: io.Reader) -> Size {
  claim input.name == old input.name and input.end == old input.end
  claim input.position() == (old input).position()
  claim if succeeds {
    io.Reader.fill never failed and result <= input.buffered().size
  }

  claim every contents: List<u8> {
    if succeeds
        and io.holds(input.name, contents)
        and input.end == system.no_limit
        and is_reading(old input, contents) {
      is_reading(input, contents) and (result == 0) == (input.position() == contents.size)
    }
  }

  var searched = 0
  loop {
    if input.buffered()[searched..].find('\n') is some(at) { return searched + at + 1 }
    searched = input.buffered().size
    if input.fill(searched + 1) == searched { return searched }
  }
}

// A line that may be cut off is refused before it's read as a row, since the cut is the real
// mistake.
fn add_line(
  edit rows: csv.LineReader,
  edit added: ProofOnly<List<u8>>,
  line: [u8],
  number: Int,
  accept_incomplete: Bool,
) -> csv.LineResult {
  claim if succeeds and not accept_incomplete { line.ends_with("\n") }
  claim added == old added + line
  claim every csv.LineReader.add_line returned step { succeeds and step == result }

  // The CSV reader gets the whole line, apart from its ending and a byte-order mark. Only the
  // header is put in lower case.
  spec cased = if (old rows).names.is_empty() { line.lower_ascii() } else { line }
  claim if succeeds {
    any csv.LineReader.add_line(_, text) returned step {
      step == result and (is_line_of(text, cased) or is_line_of("\u{feff}".bytes + text, cased))
    }
  }

  added = proof_only(added + line)
  without_ending = line.strip_suffix("\r\n") else line.strip_suffix("\n")
  if without_ending is none and not accept_incomplete {
    fail incomplete("line {number} doesn't end with a line break, so the file may be cut off")
  }

  // `rows` drops one byte-order mark, but a file that's been saved again may begin with two.
  marked = without_ending else line
  text = if number == 1 { marked.strip_prefix("\u{feff}") else marked } else { marked }

  // `rows` matches the columns' names exactly, both to find one and to refuse one that's repeated.
  if rows.names.is_empty() { rows.add_line(text.lower_ascii()) } else { rows.add_line(text) }
}

spec fn is_line_of(text: [u8], line: [u8]) -> Bool {
  line == text or line == text + "\n" or line == text + "\r\n"
}

pub fn require_columns<T: Csv>(header: [Text]) {
  for column in csv.column_names<T>() {
    if not has_column(header, column) {
      fail Invalid { message: "the header has no column named {column}" }
    }
  }
}

pub fn has_column(header: [Text], column: Str) -> Bool { header.any(name => name.trim() == column) }
