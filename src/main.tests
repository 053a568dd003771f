// These tests run the real main on a simulated machine.
import server/scenarios { CommandResult, run_command, write_file }

const closes: Str = embed "../example/closes.csv"
const prints: Str = embed "../example/prints.csv"
const desks_file: [u8] = embed "../example/desks.json"

const command = "--day 2027-01-07 --closes closes.csv --prints prints.csv --desks desks.json"

fn with_tool(scene: fn()) {
  files: [(Str, [u8])] = [
    ("closes.csv", closes),
    ("prints.csv", prints),
    ("desks.json", desks_file),
  ]
  scenarios.run(main, autostart: false, files: files, scene)
}

test "an evening's report" with scenarios {
  with_tool(() => {
    expect run_command(command) == CommandResult {
      stdout: """
        Closing prices for 2027-01-07: 5 exceptions

        desk      exceptions
        equities           2
        oil                2
        control            1

        Assigned: 4
        instrument  kind             close  last_sale  ticks  last_sale_time        desks
        ACME        far_from_close  100.00     100.03      3  2027-01-07T20:59:58Z  equities
        OIL.A       missing_close               60.00         2027-01-07T19:29:00Z  oil, control
        OIL.B       stale_print      61.20      61.20      0  2027-01-07T16:00:00Z  oil
        QUIET       only_in_closes    7.00                                          equities

        Unassigned: 1
        instrument  kind            close  last_sale  ticks  last_sale_time        why
        ZED         only_in_prints             3.125         2027-01-07T20:00:00Z  no rule picks it

        """,
    }
  })
}

test "a spreadsheet's file reads the same" with scenarios {
  with_tool(() => {
    expected = run_command(command)
    with_note = prints.replace(",", " , ").replace("\n", ",\"a\nnote\"\r\n\r\n")
    write_file("prints.csv", "\u{feff}{with_note}")
    expect run_command(command) == expected
  })
}

// Expects the command to stop with this message when the file has this text.
fn expect_refused(file: Str, text: Str, message: Str) {
  write_file(file, text)
  expect run_command(command)
    == CommandResult { exit_code: 2, stderr: "reconcile: {file}: {message}\n" }
}

test "a mistake in the closes file stops the run" with scenarios {
  with_tool(() => {
    for (row, message) in [
      ("ACME,,,", "line 7: ACME is listed twice"),
      ("NEW,1,,2027-01-07T16:00:00Z", "line 7: a close needs a tick_size"),
      ("NEW,1,0.01,", "line 7: a close needs an auction_time"),
      (
        "NEW,1,0,2027-01-07T16:00:00Z",
        "line 7: tick_size: must be more than 0 and at most 10000000000",
      ),
      ("NEW,1,0.01,16:00", "line 7: auction_time must be a time such as 2027-01-07T16:00:00-05:00"),
      (
        "NEW,1,0.01,2027-01-06T16:00:00Z",
        "line 7: the auction at 2027-01-06T16:00:00Z isn't on the trading day, 2027-01-07",
      ),
    ] {
      expect_refused("closes.csv", closes + row, message)
    }
  })
}

test "a mistake in the prints file stops the run" with scenarios {
  with_tool(() => {
    expect_refused("prints.csv", "", "the file is empty")
    expect_refused("prints.csv", "instrument,price\n", "the header has no column named time")
    for (row, message) in [
      ("\"ACME,2027-01-07T15:00:00Z,1", "line 8: a quote is never closed"),
      ("ACME,2027-01-07T15:", "line 8: a row has a different number of cells than the header"),
      (",2027-01-07T15:00:00Z,1", "line 8: instrument: can't be blank"),
      (
        "ACME,2027-01-07T15:00:00,1",
        "line 8: time: must be a date and time, such as 2026-01-02T03:04:05Z",
      ),
      (
        "ACME,2027-01-07T15:00:00Z,",
        "line 8: price: is empty, but must be a number with at most 8 decimal places",
      ),
      (
        "ACME,2027-01-07T15:00:00Z,1.000000001",
        "line 8: price: must be a number with at most 8 decimal places",
      ),
      (
        "ACME,2027-01-07T15:00:00Z,10000000001",
        "line 8: price: must be -10000000000 to 10000000000",
      ),
    ] {
      expect_refused("prints.csv", prints + row, message)
    }
  })
}
