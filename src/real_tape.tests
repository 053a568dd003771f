// The whole command, on prints that have conditions and amendments.
import server/scenarios { Checkpoint, CommandResult, mail_relay_address, run_command, write_file }
import ./main

const one_desk =
  `{"name": "equities", "address": "equities@firm.example", "tolerance_ticks": 2, "rule": "true"}`

with scenarios

fn with_tool(scene: fn()) {
  scenarios.run(main.main, autostart: false, files: [("r/README", "")], scene)
}

// Each of these instruments closes at 100.00, at 16:00 in New York.
fn write_closes(instruments: Str) {
  rows = instruments.words().map(name => "{name},100.00,0.01,2027-01-07T16:00:00-05:00\n")
  write_file("closes.csv", "instrument,close,tick_size,auction_time\n{rows.join("")}")
}

// `codes` is the list as JSON, if the file has one.
fn write_desks(codes: Str? = none, desks: Str = one_desk) {
  listed = codes.map(list => "\"excluded_conditions\": {list},") else ""
  write_file(
    "desks.json",
    """
      \{"sender": "closes@firm.example", "stale_after_seconds": 900, {listed} "desks": [{desks}]}
      """,
  )
}

fn reconcile(prints: Str, options: Str = "--dry-run") -> CommandResult {
  write_file("prints.csv", prints)
  files = "--closes closes.csv --prints prints.csv --desks desks.json --record r"
  run_command("--day 2027-01-07 {files} --relay {mail_relay_address("relay")} {options}")
}

fn mails() -> List<scenarios.OutgoingCall> { Checkpoint {}.outgoing_calls("MAIL") }

// Expects no option to get these prints through.
fn expect_refused(prints: Str, message: Str) {
  for options in ["", "--accept-incomplete", "--dry-run", "--dry-run --accept-incomplete"] {
    expect reconcile(prints, options)
      == CommandResult { exit_code: 2, stderr: "reconcile: {message}\n" }
  }

  expect mails().is_empty()
}

test "an excluded trade is never the last sale, but shows that its instrument traded" {
  with_tool(() => {
    write_closes("ACME BOLT CORE DYNE EDGE FLUX")
    write_desks(`["I", "Z", "6"]`)
    prints = """
      instrument,time,price,condition
      ACME,2027-01-07T15:59:50-05:00,100.01,@
      ACME,2027-01-07T15:59:58-05:00,104.00,@ I
      BOLT,2027-01-07T15:30:00-05:00,100.00,
      BOLT,2027-01-07T15:59:00-05:00,100.00,Z F
      CORE,2027-01-07T15:59:00-05:00,100.00,I
      DYNE,2027-01-07T15:59:00-05:00,100.05,i II
      EDGE,2027-01-07T15:59:30-05:00,99.96,@
      EDGE,2027-01-07T15:59:59-05:00,100.00,6
      FLUX,2027-01-07T15:59:00-05:00,100.00,
      FLUX,2027-01-07T16:10:00-05:00,120.00,Z
      ZED,2027-01-07T15:00:00-05:00,3.10,I

      """
    expect reconcile(prints) == CommandResult {
      stdout: """
        Closing prices for 2027-01-07: 5 exceptions
        Trades: 11, cancelled: 0, corrected: 0, excluded: 6

        desk      exceptions  missed  mail
        equities           5       0  would be sent, but this is a dry run

        Assigned: 5
        instrument  kind             close  last_sale  ticks  last_sale_time        desks
        BOLT        stale_print     100.00     100.00      0  2027-01-07T20:30:00Z  equities
        CORE        no_last_sale    100.00                                          equities
        DYNE        far_from_close  100.00     100.05      5  2027-01-07T20:59:00Z  equities
        EDGE        far_from_close  100.00      99.96     -4  2027-01-07T20:59:30Z  equities
        ZED         only_in_prints                                                  equities

        Unassigned: none

        """,
    }
  })
}

test "with no code listed, conditions change nothing" {
  with_tool(() => {
    write_closes("ACME")
    write_desks(each(none, "[]"))
    row = "ACME,2027-01-07T15:59:00-05:00,100.03"
    plain = reconcile("instrument,time,price\n{row}\n")
    expect plain.exit_code == 0 and plain.stdout.lines()[1] == ""
    expect reconcile("instrument,time,price,condition\n{row},I\n") == plain
  })
}

test "listed codes need a condition column, and can't be blank" {
  with_tool(() => {
    write_closes("ACME")
    write_desks(`["I"]`)
    prints = "instrument,time,price\n{each("ACME,2027-01-07T15:59:00-05:00,100.03\n", "")}"
    expect_refused(
      prints,
      "prints.csv: the header has no column named condition, which excluded_conditions needs",
    )

    write_desks(`[""]`)
    expect_refused(prints, `desks.json: "excluded_conditions[0]": can't be blank or hold a space`)
  })
}
