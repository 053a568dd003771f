// Reads a CSV file line by line. A mail can't be taken back, so one bad row refuses the file. So
// does a sign that the file is incomplete, unless the analyst accepts that.
import csv { Csv }
import io
import system
import ./invalid { Invalid }

const no_rows = "the file has no rows"

// A file whose header has been read. `parsed` is the lines that `parser` has had, put together.
pub unique type CsvFile {
  input: io.Reader,
  parser: csv.LineReader,
  pub readonly accept_incomplete: Bool,
  line_number: Int = 0,
  parsed: ProofOnly<List<u8>> = proof_only([]),
}

// A mistake in the row that's being handled.
pub data InvalidRow { reason: Text }

// What opening a file and then going through its rows comes to, if both succeed.
pub spec fn was_read_whole(path: Path, accept_incomplete: Bool) -> Bool {
  // The file is read to its very end: the lines, put together, are all that it holds.
  (every contents: List<u8> {
    if io.holds(path.display(), contents) { has_parsed(contents) }
  })
    and were_lines_whole(accept_incomplete)
    and (accept_incomplete or csv.LineReader.add_line returned :row)
}

// No line was invalid, was taken for the start of a longer row, or was cut off, unless
// that's accepted.
spec fn were_lines_whole(accept_incomplete: Bool) -> Bool {
  csv.LineReader.add_line never returned :invalid(_)
    and every parse_line(parser, _, line) returned _ {
      not parser.is_mid_row() and (accept_incomplete or line.ends_with("\n"))
    }
}

// Whether the lines that `parse_line` has been given, put together, make up `contents`.
spec fn has_parsed(contents: [u8]) -> Bool {
  any parse_line(_, parsed) returned _ { parsed == contents }
}

// Whether what's been parsed, and then what's buffered, is how `contents` begins.
spec fn CsvFile.is_in_step_with(self, contents: [u8]) -> Bool {
  @input.end == system.no_limit
    and is_reading(@input, contents)
    and @parsed == contents[..@input.position()]
}

pub fn CsvFile.open(path: Path, accept_incomplete: Bool) -> CsvFile {
  claim never uses files except [files.read]
  claim if succeeds {
    result.input.name == path.display() and result.accept_incomplete == accept_incomplete
  }

  claim if succeeds {
    were_lines_whole(accept_incomplete) and has_parsed(result.parsed)
  }

  claim every contents: List<u8> {
    if succeeds and io.holds(path.display(), contents) { result.is_in_step_with(contents) }
  }

  var file = CsvFile {
    input: io.reader(path),
    parser: csv.named_line_reader(','),
    accept_incomplete,
  }

  loop {
    invariant every contents: List<u8> {
      if io.holds(path.display(), contents) { file.is_in_step_with(contents) }
    }

    if file.read_line() is :end_of_file {
      file.refuse_as_incomplete(no_rows)
      fail Invalid { message: "the file is empty" }
    }

    if not file.parser.names.is_empty() { return file }
  }
}

// `name` has to be in lower case.
pub fn CsvFile.has_column(self, name: Str) -> Bool {
  @parser.names.any(column => column.trim() == name)
}

pub fn CsvFile.require_columns(self, names: [Text]) {
  for name in names {
    if not @has_column(name) {
      fail Invalid { message: "the header has no column named {name}" }
    }
  }
}

// Passes on each row's cells, which `decode` reads, and adds the line's number to any failure.
pub fn CsvFile.each_row(edit self, handle: fn(csv.LineReader) fails csv.RecordError | InvalidRow) {
  claim never uses files except [files.read]
  claim @accept_incomplete == old @accept_incomplete
  claim if succeeds { were_lines_whole(@accept_incomplete) }
  claim if succeeds and not @accept_incomplete { csv.LineReader.add_line returned :row }
  claim every contents: List<u8> {
    if succeeds and io.holds(old @input.name, contents) and (old self).is_in_step_with(contents) {
      old @parsed == contents or has_parsed(contents)
    }
  }

  var has_rows = false
  loop {
    invariant @input.name == old @input.name and @accept_incomplete == old @accept_incomplete
    invariant were_lines_whole(@accept_incomplete)
    invariant if has_rows { csv.LineReader.add_line returned :row }
    invariant @parsed == old @parsed or has_parsed(@parsed)
    invariant every contents: List<u8> {
      if io.holds(@input.name, contents) and (old self).is_in_step_with(contents) {
        @is_in_step_with(contents)
      }
    }

    match @read_line() {
      :row => has_rows = true
      :header_or_blank => continue
      :end_of_file => break
    }

    handle(@parser) catch e {
      fail match e {
        csv.RecordError(cell) => Invalid {
          message: "line {cell.line}: {cell.column}: {cell.message}",
        }
        InvalidRow(row) => Invalid { message: "line {@parser.line}: {row.reason}" }
      }
    }
  }

  if not has_rows { @refuse_as_incomplete(no_rows) }
}

pub fn decode<T: Csv + Owned>(cells: csv.LineReader) -> T {
  cells.decode<T>(csv.RecordOptions { trim_cells: true })
}

// This does nothing if the analyst accepts incomplete files.
pub fn CsvFile.refuse_as_incomplete(self, reason: Str) {
  if @accept_incomplete { return }
  fail Invalid { message: "{reason}. If you know that the file is right, pass --accept-incomplete" }
}

type LineKind = row | header_or_blank | end_of_file

// This is inline because a call that may wait costs some 60 instructions, for every line.
inline fn CsvFile.read_line(edit self) -> LineKind {
  claim @input.name == old @input.name and @accept_incomplete == old @accept_incomplete
  claim if succeeds { were_lines_whole(@accept_incomplete) }
  claim if succeeds and result is :row { csv.LineReader.add_line returned :row }
  claim if succeeds {
    if result is :end_of_file { @parsed == old @parsed } else { has_parsed(@parsed) }
  }

  claim every contents: List<u8> {
    if succeeds and io.holds(@input.name, contents) and (old self).is_in_step_with(contents) {
      @is_in_step_with(contents) and (result is not :end_of_file or @parsed == contents)
    }
  }

  size = buffer_line(edit @input)
  if size == 0 { return :end_of_file }
  @line_number += 1
  line = @input.buffered()[..size]

  // This comes before any mistake in the line is looked for, since the cut is the real one.
  if not line.ends_with("\n") {
    @refuse_as_incomplete(
      "line {@line_number} doesn't end with a line break, so the file may be cut off"
    )
  }

  is_row = parse_line(edit @parser, edit @parsed, line, @line_number)
  @input.skip(size)
  if is_row { :row } else { :header_or_blank }
}

// Returns whether the line is a row. It has to be valid CSV all by itself.
fn parse_line(
  edit parser: csv.LineReader,
  edit parsed: ProofOnly<List<u8>>,
  line: [u8],
  number: Int,
) -> Bool {
  claim parsed == old parsed + line
  claim if succeeds { not parser.is_mid_row() }
  claim if succeeds {
    every csv.LineReader.add_line returned step {
      step is not :invalid(_) and result == (step is :row)
    }
  }

  // The parser gets the whole line, apart from its ending and a byte-order mark. Only the header is
  // put in lower case.
  spec cased = if (old parser).names.is_empty() { line.lower_ascii() } else { line }
  claim if succeeds {
    any csv.LineReader.add_line(_, given) returned _ {
      is_line_of(given, cased) or is_line_of("\u{feff}".bytes + given, cased)
    }
  }

  parsed = proof_only(parsed + line)
  text = text_of(line, number)

  // The parser matches the columns' names exactly, both to find one and to refuse one that's
  // repeated, so it gets the header in lower case.
  is_header = parser.names.is_empty()
  step = if is_header { parser.add_line(text.lower_ascii()) } else { parser.add_line(text) }
  if step is :invalid(kind) {
    fail Invalid { message: "line {parser.error_line()}: {kind.message()}" }
  }

  // CSV allows a line break in quotes, but then two stray quotes would swallow the rows between.
  if parser.is_mid_row() {
    fail Invalid {
      message: "line {number}: a quote is never closed on its line, and a row can't run over several",
    }
  }

  step is :row
}

spec fn is_line_of(text: [u8], line: [u8]) -> Bool {
  line == text or line == text + "\n" or line == text + "\r\n"
}

// Leaves off the line's ending, and a byte-order mark at the start of the file. The parser drops
// one too, but a file that's been saved again may begin with two.
fn text_of(line: [u8], number: Int) -> [u8] {
  text = line.strip_suffix("\r\n") else line.strip_suffix("\n") else line
  if number == 1 { text.strip_prefix("\u{feff}") else text } else { text }
}

// Whether what's buffered is the part of `contents` that comes next.
spec fn is_reading(input: io.Reader, contents: [u8]) -> Bool {
  input.position() <= contents.size and input.buffered().is_prefix_of(contents[input.position()..])
}

// Reads until a whole line is buffered, and returns its size with its ending. That's 0 at the end
// of the file. The library's line readers would do, but a proof can't see what they've read.
fn buffer_line(edit input: io.Reader) -> Size {
  claim input.name == old input.name and input.end == old input.end
  claim input.position() == (old input).position()
  claim if succeeds {
    io.Reader.fill never failed and result <= input.buffered().size
  }

  claim every contents: List<u8> {
    if succeeds
        and io.holds(input.name, contents)
        and input.end == system.no_limit
        and is_reading(old input, contents) {
      is_reading(input, contents) and (result == 0) == (input.position() == contents.size)
    }
  }

  var searched = 0
  loop {
    if input.buffered()[searched..].find('\n') is some(at) { return searched + at + 1 }
    searched = input.buffered().size
    if input.fill(searched + 1) == searched { return searched }
  }
}
