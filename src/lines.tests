// Each line of a CSV file that has anything on it is its own row, or the run is refused.
import server/scenarios
import ./harness { desks_json, reconcile, with_tool, write_closes, write_desks, write_prints }

// What a line may have in its last column, which the program doesn't read.
table Note      | text: Str      | is_whole: Bool {
  plain         | "X"            | true
  empty_quotes  | `""`           | true
  quoted_comma  | `"X, east"`    | true
  quoted_quotes | `"""X"", ""Y"` | true
  ditto         | `"`            | false
  opening       | `"X`           | false
  closing       | `X"`           | false
  escaped_end   | `"X""`         | false
}

data Line { follows_blank: Bool, note: Note, has_cr: Bool }
type Lines = List<Line> where it.size <= 6

// Each row is of an instrument that the other file lacks, so the report has to name it.
table File | header: Str                               | cells: Str {
  closes   | "instrument,close,tick_size,auction_time" | "1,0.01,2027-01-07T16:00:00Z"
  prints   | "instrument,time,price"                   | "2027-01-07T15:00:00Z,1"
}

with scenarios

test "each line is its own row, or the run is refused at the first that isn't" (
  file: File,
  header: Line,
  rows: Lines,
) {
  var text = "", first_broken: Int? = none
  for at, line in [header] + rows {
    if line.follows_blank { text.add("\n") }
    cells = if at == 0 { "{file.header}" } else { "row{at},{file.cells}" }
    text.add("{cells},{line.note.text}{if line.has_cr { "\r\n" } else { "\n" }}")
    if not line.note.is_whole and first_broken is none { first_broken = text.count("\n") }
  }

  with_tool(() => {
    write_closes(if file is :closes { text } else { File.closes.header })
    write_prints(if file is :prints { text } else { File.prints.header })
    write_desks(desks_json(desks: ""))
    run = reconcile(:dry_run, "--accept-incomplete")
    if first_broken is some(number) {
      expect run.exit_code == 2
        and run.stderr.starts_with("reconcile: {file.name}.csv: line {number}: ")
    } else {
      expect run.exit_code == 0
      for at in 1..=rows.size { expect run.stdout.count("\nrow{at} ") == 1 }
    }
  })
}
