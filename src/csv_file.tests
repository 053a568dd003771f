// How the whole command reads a CSV file: its header, its lines and its quotes.
import server/scenarios { CommandResult, remove_file }
import ./harness {
  closes_csv, desks_json, example_closes, example_desk_names, example_prints, expect_refused,
  reconcile, with_example, with_tool, write_closes, write_desks, write_prints,
}

with scenarios

test "a spreadsheet's file reads the same" {
  with_example(() => {
    expected = reconcile(:real_run)
    for desk in example_desk_names { remove_file("record/2027-01-07.{desk}.json") }
    with_note =
      example_prints.replace(",", " , ").replace("\n", ",\"a \"\"note\"\", quoted\"\r\n\r\n")
    write_prints("\u{feff}".repeat(each(1, 2)) + with_note)
    expect reconcile(:real_run) == expected
  })
}

test "columns may be in any order, and a quoted cell may hold commas and quotes" {
  with_tool(() => {
    write_closes(
      "\u{feff}auction_time,\"Instrument\",tick_size,close\r\n\r\n"
        + "2027-01-07T16:00:00-05:00,\"BRK,B\", 0.01 ,100.00\r\n"
    )
    write_prints(
      "\u{feff}\u{feff} Price ,note,time,instrument\r\n"
        + "100.00,,2027-01-07T15:59:00-05:00,\"BRK,B\"\r\n\r\n"
        + " 100.03 ,\"a \"\"late\"\", odd one\",2027-01-07T20:59:00Z,\" BRK,B \"\r\n"
    )
    expect reconcile(:dry_run) == CommandResult {
      stdout: """
        Closing prices for 2027-01-07: 1 exception

        desk      exceptions  missed  mail
        equities           1       0  would be sent, but this is a dry run

        Assigned: 1
        instrument  kind             close  last_sale  ticks  last_sale_time        desks
        BRK,B       far_from_close  100.00     100.03      3  2027-01-07T20:59:00Z  equities

        Unassigned: none

        """,
    }
  })
}

test "a column headed Action cancels trades" {
  with_tool(() => {
    write_closes(closes_csv("ACME"))
    prints = """
      instrument,time,price,trade_id,Action
      ACME,2027-01-07T15:58:00-05:00,101.00,1,
      ACME,2027-01-07T15:59:00-05:00,100.00,2,
      ACME,2027-01-07T16:10:00-05:00,100.00,2,cancel

      """
    write_prints(prints)
    expect reconcile(:dry_run) == CommandResult {
      stdout: """
        Closing prices for 2027-01-07: 1 exception
        Trades: 2, cancelled: 1, corrected: 0, excluded: 0

        desk      exceptions  missed  mail
        equities           1       0  would be sent, but this is a dry run

        Assigned: 1
        instrument  kind             close  last_sale  ticks  last_sale_time        desks
        ACME        far_from_close  100.00     101.00    100  2027-01-07T20:58:00Z  equities

        Unassigned: none

        """,
    }

    expect_refused(
      "prints.csv",
      prints.replace("cancel", "Cancel"),
      "line 4: action: must be blank, cancel or correct",
    )
  })
}

test "any column of either file may have capitals, even below blank lines" {
  with_tool(() => {
    start = each("", "\u{feff}", "\n\r\n")
    write_closes(
      "{start}Instrument,CLOSE,Tick_Size,Auction_Time\nACME,100.00,0.01,2027-01-07T16:00:00-05:00\n"
    )
    write_desks(desks_json(`["I"]`))
    prints = """
      {start}INSTRUMENT,Time,Price,Condition,Trade_ID,action,Corrected_Time,Venue
      ACME,2027-01-07T15:58:00-05:00,101.00,@,1,,,"X ""1"", east"
      ACME,2027-01-07T15:59:00-05:00,100.00,@,2,,,X
      ACME,2027-01-07T15:59:30-05:00,100.01,I,3,,,X
      ACME,2027-01-07T16:10:00-05:00,100.00,@,2,correct,2027-01-07T10:59:00-05:00,X

      """
    write_prints(prints)
    expect reconcile(:dry_run) == CommandResult {
      stdout: """
        Closing prices for 2027-01-07: 1 exception
        Trades: 3, cancelled: 0, corrected: 1, excluded: 1

        desk      exceptions  missed  mail
        equities           1       0  would be sent, but this is a dry run

        Assigned: 1
        instrument  kind             close  last_sale  ticks  last_sale_time        desks
        ACME        far_from_close  100.00     101.00    100  2027-01-07T20:58:00Z  equities

        Unassigned: none

        """,
    }
  })
}

test "two columns whose names differ only in their capitals stop the run" {
  with_tool(() => {
    write_closes(closes_csv("ACME"))
    columns = each("action,Action", "venue,VENUE")
    expect_refused(
      "prints.csv",
      "instrument,time,price,trade_id,{columns}\nACME,2027-01-07T15:59:00-05:00,101.00,1,,buy\n",
      "line 1: two columns have the same name",
    )
  })
}

const unclosed = "a quote is never closed on its line, and a row can't run over several"

test "a quote that's open at the end of the file stops the run" {
  with_example(() => {
    (ending, option) = each(("\n", ""), ("", "--accept-incomplete"))
    row = "\"ACME,2027-01-07T15:00:00Z,1"
    expect_refused("prints.csv", example_prints + row + ending, "line 8: {unclosed}", [option])
  })
}

test "two ditto marks don't swallow the rows between them" {
  with_example(() => {
    ditto_prints = """
      instrument,time,price,venue
      ACME,2027-01-07T15:56:00-05:00,100.00,X
      ACME,2027-01-07T15:57:00-05:00,100.00,"
      ACME,2027-01-07T15:58:00-05:00,100.50,X
      ACME,2027-01-07T15:59:00-05:00,101.00,"

      """
    expect_refused("prints.csv", ditto_prints, "line 3: {unclosed}")

    ditto_closes = """
      instrument,close,tick_size,auction_time,note
      ACME,100.00,0.01,2027-01-07T16:00:00-05:00,"
      BOLT,,,,"

      """
    expect_refused("closes.csv", ditto_closes, "line 2: {unclosed}")
  })
}

test "a header that runs over two lines stops the run" {
  with_example(() => {
    (file, text) = each(("closes.csv", example_closes), ("prints.csv", example_prints))
    (header, rows) = text.cut('\n')
    wrapped = "\n{header},\"a\nnote\"\n{(rows else "").replace("\n", ",\n")}"
    expect_refused(file, wrapped, "line 2: {unclosed}")
  })
}

// What a line may have in its last column, which the program doesn't read.
table Note      | text: Str      | is_whole: Bool {
  plain         | "X"            | true
  empty_quotes  | `""`           | true
  quoted_comma  | `"X, east"`    | true
  quoted_quotes | `"""X"", ""Y"` | true
  ditto         | `"`            | false
  opening       | `"X`           | false
  closing       | `X"`           | false
  escaped_end   | `"X""`         | false
}

data Line { follows_blank: Bool, note: Note, has_cr: Bool }
type Lines = List<Line> where it.size <= 6

// Each row is of an instrument that the other file lacks, so the report has to name it.
table File | header: Str                               | cells: Str {
  closes   | "instrument,close,tick_size,auction_time" | "1,0.01,2027-01-07T16:00:00Z"
  prints   | "instrument,time,price"                   | "2027-01-07T15:00:00Z,1"
}

test "each line is its own row, or the run is refused at the first that isn't" (
  file: File,
  header: Line,
  rows: Lines,
) {
  var text = "", first_broken: Int? = none
  for at, line in [header] + rows {
    if line.follows_blank { text.add("\n") }
    cells = if at == 0 { "{file.header}" } else { "row{at},{file.cells}" }
    text.add("{cells},{line.note.text}{if line.has_cr { "\r\n" } else { "\n" }}")
    if not line.note.is_whole and first_broken is none { first_broken = text.count("\n") }
  }

  with_tool(() => {
    write_closes(if file is :closes { text } else { File.closes.header })
    write_prints(if file is :prints { text } else { File.prints.header })
    write_desks(desks_json(desks: ""))
    run = reconcile(:dry_run, "--accept-incomplete")
    if first_broken is some(number) {
      expect run.exit_code == 2
        and run.stderr.starts_with("reconcile: {file.name}.csv: line {number}: ")
    } else {
      expect run.exit_code == 0
      for at in 1..=rows.size { expect run.stdout.count("\nrow{at} ") == 1 }
    }
  })
}
