// These tests run the real main on a simulated machine.
import tasks
import server/scenarios {
  Checkpoint, CommandResult, OutgoingCall, mail_relay_address, remove_file, run_command,
  set_disk_fault, set_peer, wait, write_file,
}

const closes: Str = embed "../example/closes.csv"
const prints: Str = embed "../example/prints.csv"
const desks_file: [u8] = embed "../example/desks.json"

const inputs_options = "--closes closes.csv --prints prints.csv --desks desks.json --record record"

const desk_names: List<Text> = ["equities", "oil", "control"]
const instruments_owed: List<List<Text>> = [["ACME", "QUIET"], ["OIL.A", "OIL.B"], ["OIL.A"]]

with scenarios

// Returns the mails that the relay has taken for a desk.
fn mails_to(desk: Str) -> List<OutgoingCall> {
  Checkpoint {}.outgoing_calls("MAIL {desk}@firm.example")
}

fn mail_counts() -> List<Int> { desk_names.map(desk => mails_to(desk).size) }

fn instruments_in(call: OutgoingCall) -> List<Text> {
  instruments: List<Text> = ["ACME", "BOLT", "OIL.A", "OIL.B", "QUIET", "ZED"]
  instruments.filter(name => call.contains("\n{name},"))
}

fn unassigned_section(run: CommandResult) -> Text {
  run.stdout.cut_text("\nUnassigned: ").1 else panic("every report has that section")
}

fn reconcile(day: Str = "2027-01-07", options: Str = "") -> CommandResult {
  run_command("--day {day} {inputs_options} --relay {mail_relay_address("relay")} {options}")
}

fn with_tool(scene: fn()) {
  files: [(Str, [u8])] = [
    ("closes.csv", closes),
    ("prints.csv", prints),
    ("desks.json", desks_file),
    ("record/README", ""),
  ]
  scenarios.run(main, autostart: false, files: files, () => {
    _ = mail_relay_address("relay")
    scene()
  })
}

test "an evening's report" {
  with_tool(() => {
    expect reconcile() == CommandResult {
      stdout: """
        Closing prices for 2027-01-07: 5 exceptions

        desk      exceptions  missed  mail
        equities           2       0  sent
        oil                2       0  sent
        control            1       0  sent

        Assigned: 4
        instrument  kind             close  last_sale  ticks  last_sale_time        desks
        ACME        far_from_close  100.00     100.03      3  2027-01-07T20:59:58Z  equities
        OIL.A       missing_close               60.00         2027-01-07T19:29:00Z  oil, control
        OIL.B       stale_print      61.20      61.20      0  2027-01-07T16:00:00Z  oil
        QUIET       only_in_closes    7.00                                          equities

        Unassigned: 1
        instrument  kind            close  last_sale  ticks  last_sale_time        why
        ZED         only_in_prints             3.125         2027-01-07T20:00:00Z  no rule picks it

        """,
    }
  })
}

test "the auction's own trade hides no exception" {
  with_tool(() => {
    write_file(
      "desks.json",
      """
        \{"sender": "closes@firm.example", "stale_after_seconds": 900, "desks": [
          \{"name": "equities", "address": "equities@firm.example", "tolerance_ticks": 2, "rule": "true"}]}
        """,
    )
    write_file(
      "closes.csv",
      """
        instrument,close,tick_size,auction_time
        ACME,100.00,0.01,2027-01-07T16:00:00-05:00
        BOLT,25.50,0.05,2027-01-07T16:00:00-05:00
        CORE,7.00,0.01,2027-01-07T16:00:00-05:00
        DYNE,40.00,0.01,2027-01-07T16:00:00-05:00

        """,
    )
    write_file(
      "prints.csv",
      """
        instrument,time,price
        ACME,2027-01-07T15:59:58-05:00,100.03
        ACME,2027-01-07T21:00:00Z,100.00
        BOLT,2027-01-07T16:00:00-05:00,25.50
        CORE,2027-01-07T11:00:00-05:00,7.01
        CORE,2027-01-07T16:00:00-05:00,7.00
        DYNE,2027-01-07T12:00:00-05:00,41.00
        DYNE,2027-01-07T15:59:59.999999999-05:00,40.02
        DYNE,2027-01-07T16:00:00-05:00,45.00

        """,
    )
    expect reconcile(options: "--dry-run") == CommandResult {
      stdout: """
        Closing prices for 2027-01-07: 3 exceptions

        desk      exceptions  missed  mail
        equities           3       0  would be sent, but this is a dry run

        Assigned: 3
        instrument  kind             close  last_sale  ticks  last_sale_time        desks
        ACME        far_from_close  100.00     100.03      3  2027-01-07T20:59:58Z  equities
        BOLT        no_last_sale     25.50                                          equities
        CORE        stale_print       7.00       7.01      1  2027-01-07T16:00:00Z  equities

        Unassigned: none

        """,
    }

    expect reconcile().exit_code == 0
    expect mails_to("equities") is [mail] and mail.contains("No eligible print before the auction")
  })
}

test "each desk gets one mail, with only its own exceptions" {
  with_tool(() => {
    _ = reconcile()
    expect mail_counts() == [1, 1, 1]
    expect desk_names.map(desk => instruments_in(mails_to(desk)[0])) == instruments_owed
  })
}

test "a rerun mails nobody, and the next day's run mails everybody" {
  with_tool(() => {
    first = reconcile()
    again = reconcile()
    expect again.exit_code == 0 and again.stdout.count("already sent at") == 3
    expect unassigned_section(again) == unassigned_section(first)
    expect mail_counts() == [1, 1, 1]

    write_file("closes.csv", closes.replace("-01-07", "-01-08"))
    write_file("prints.csv", prints.replace("-01-07", "-01-08"))
    expect reconcile("2027-01-08").exit_code == 0
    expect mail_counts() == [2, 2, 2]
  })
}

test "an exception that comes up after its desk was mailed is unassigned" {
  with_tool(() => {
    _ = reconcile()
    write_file("closes.csv", closes.replace("25.50", "26.50"))
    again = reconcile()
    expect again.exit_code == 1 and again.stdout.contains("equities           3       1  already")
    expect unassigned_section(again).lines()[2]
      == "BOLT        far_from_close  26.50      25.40    -22  2027-01-07T20:59:00Z  hasn't reached equities"
    expect mail_counts() == [1, 1, 1]
  })
}

test "a desk whose address is corrected hasn't got the mail that went to the wrong one" {
  with_tool(() => {
    write_file("desks.json", desks_file.replace("oil@", "oli@"))
    _ = reconcile()
    write_file("desks.json", desks_file)
    again = reconcile()
    expect again.exit_code == 1
    expect unassigned_section(again).lines()[2].words().list().join(" ")
      == "OIL.B stale_print 61.20 61.20 0 2027-01-07T16:00:00Z hasn't reached oil"
    expect again.stdout.contains(
      "READDRESSED, and won't be sent again: its mail was for oli@firm.example\n"
    )
    expect mail_counts() == [1, 0, 1]

    // README.md says that a new name gets it its mail.
    write_file("desks.json", desks_file.replace(`"oil"`, `"oil-2"`))
    expect reconcile().exit_code == 0 and mail_counts() == [1, 1, 1]
  })
}

test "a desk that takes another's name hasn't got that desk's mail" {
  with_tool(() => {
    _ = reconcile()
    renamed = desks_file.replace(`"oil"`, `"energy"`)
    write_file("desks.json", renamed.replace(`"control"`, `"oil"`).replace("control@", "gas@"))
    again = reconcile()
    expect again.exit_code == 1
    expect again.stdout.lines()
      .any(line => line.starts_with("OIL.A ") and line.ends_with("  energy"))
    expect mail_counts() == [1, 1, 1] and mails_to("gas").is_empty()
  })
}

test "two desks that were mailed at each other's address haven't got their exceptions" {
  with_tool(() => {
    write_file(
      "closes.csv",
      """
        instrument,close,tick_size,auction_time
        ACME,100.00,0.01,2027-01-07T16:00:00-05:00
        OIL,50.00,0.01,2027-01-07T16:00:00-05:00

        """,
    )
    write_file(
      "prints.csv",
      """
        instrument,time,price
        ACME,2027-01-07T15:59:00-05:00,101.00
        OIL,2027-01-07T15:59:00-05:00,51.00

        """,
    )
    write_file(
      "record/2027-01-07.eq.json",
      `{"desk":"eq","address":"oil@firm.example","at":"2027-01-07T22:00:00Z","is_confirmed":true,`
        + `"rows":[["ACME","far_from_close","100.00","101.00","100","2027-01-07T20:59:00Z"]]}`,
    )
    write_file(
      "record/2027-01-07.oil.json",
      `{"desk":"oil","address":"eq@firm.example","at":"2027-01-07T22:00:01Z","is_confirmed":true,`
        + `"rows":[["OIL","far_from_close","50.00","51.00","100","2027-01-07T20:59:00Z"]]}`,
    )
    write_file(
      "desks.json",
      """
        \{"sender": "closes@firm.example", "stale_after_seconds": 900, "desks": [
          \{"name": "eq2", "address": "eq@firm.example", "tolerance_ticks": 2,
            "rule": "instrument = 'ACME'"},
          \{"name": "oil2", "address": "oil@firm.example", "tolerance_ticks": 2,
            "rule": "instrument = 'OIL'"}]}
        """,
    )
    run = reconcile(options: each("", "--dry-run"))
    expect run.exit_code == 1 and Checkpoint {}.outgoing_calls("MAIL").is_empty()
    expect run.stdout == """
      Closing prices for 2027-01-07: 2 exceptions

      desk  exceptions  missed  mail
      eq2            1       1  already sent at 2027-01-07T22:00:01.000Z
      oil2           1       1  already sent at 2027-01-07T22:00:00.000Z

      Assigned: none

      Unassigned: 2
      instrument  kind             close  last_sale  ticks  last_sale_time        why
      ACME        far_from_close  100.00     101.00    100  2027-01-07T20:59:00Z  hasn't reached eq2
      OIL         far_from_close   50.00      51.00    100  2027-01-07T20:59:00Z  hasn't reached oil2

      """
  })
}

test "a desk isn't credited with a difference that's now within its tolerance" {
  with_tool(() => {
    _ = reconcile()
    strict = `{"name": "strict", "address": "strict@firm.example", "tolerance_ticks": 2,`
      + `"rule": "instrument = 'ACME'"},`
    loosened = desks_file.replace(`"tolerance_ticks": 2`, `"tolerance_ticks": 3`)
    write_file("desks.json", loosened.replace(`"desks": [`, `"desks": [` + strict))
    set_peer("relay", :down)
    expect unassigned_section(reconcile()).lines()[2].words().list().join(" ")
      == "ACME far_from_close 100.00 100.03 3 2027-01-07T20:59:58Z hasn't reached strict"
  })
}

test "a mail that the relay didn't take is sent by the next run" {
  with_tool(() => {
    set_peer("relay", each(:down, :status(451), :status(550)))
    failed = reconcile()
    expect failed.exit_code == 1 and failed.stdout.count("NOT SENT") == 3
    expect unassigned_section(failed).starts_with("5\n")

    set_peer("relay", :ok)
    expect reconcile().exit_code == 0
    expect mail_counts() == [1, 1, 1]
  })
}

test "a mail that the relay may have taken is never sent again" {
  with_tool(() => {
    set_peer("relay", each(:drop, :stall))
    first = reconcile()
    set_peer("relay", :ok)
    for run in [first, reconcile()] {
      expect run.exit_code == 1 and run.stdout.count("UNCONFIRMED") == 3
      expect unassigned_section(run).starts_with("5\n")
    }

    expect mail_counts() == [1, 1, 1]
  })
}

test "nobody is mailed while the record can't be written" {
  with_tool(() => {
    set_disk_fault(:full)
    expect reconcile().stdout.count("NOT SENT") == 3
    expect mail_counts() == [0, 0, 0]

    set_disk_fault(:ok)
    expect reconcile().exit_code == 0
    expect mail_counts() == [1, 1, 1]
  })
}

test "nobody is mailed if the record's folder isn't there" {
  files: [(Str, [u8])] = [
    ("closes.csv", closes),
    ("prints.csv", prints),
    ("desks.json", desks_file),
  ]
  scenarios.run(main, autostart: false, files: files, () => {
    expect reconcile()
      == CommandResult { exit_code: 2, stderr: "reconcile: record/: no such file or folder\n" }
    expect mail_counts() == [0, 0, 0]
  })
}

test "a dry run mails nobody, and doesn't keep the real run from mailing" {
  with_tool(() => {
    relay = each("", "--relay {mail_relay_address("relay")}")
    dry = run_command("--day 2027-01-07 {inputs_options} {relay} --dry-run")
    expect dry.exit_code == 0 and mail_counts() == [0, 0, 0]
    expect reconcile().stdout == dry.stdout.replace("would be sent, but this is a dry run", "sent")
    expect mail_counts() == [1, 1, 1]
  })
}

test "a real run needs a relay" {
  with_tool(() => {
    run = run_command("--day 2027-01-07 {inputs_options}")
    expect run.exit_code == 2 and run.stderr.contains("--relay is needed")
  })
}

test "a login is used only for the host that it names" {
  with_tool(() => {
    relay = mail_relay_address("relay")
    options = "--day 2027-01-07 {inputs_options} --relay {relay}"
    wrong = run_command("SMTP_LOGIN=ann:hunter2@other.example {options}")
    expect wrong.exit_code == 2 and not wrong.stderr.contains("hunter2")
    expect mail_counts() == [0, 0, 0]

    expect run_command("SMTP_LOGIN=ann:hunter2@{relay.cut(':').0} {options}").exit_code == 0
    expect mail_counts() == [1, 1, 1]
  })
}

test "analysts who run it at once mail each desk once between them" {
  with_tool(() => {
    runs = simulate(only: [], () => tasks.map_index(3, _ => reconcile()))
    expect runs.all(run => run.exit_code == 0)
    expect mail_counts() == [1, 1, 1]
  })
}

test "whatever fails, no desk is mailed twice and no exception is lost" {
  set_time_limit(120s)
  with_tool(() => {
    _ = simulate(() => reconcile())
    last = reconcile()
    wait(1m)  // In case the relay is still at work on a mail.
    for at, desk in desk_names {
      // A mail from a file that was read only in part would have other rows.
      expect mails_to(desk).all(call => instruments_in(call) == instruments_owed[at])
      count = mails_to(desk).size
      row = last.stdout.lines().first_where(line => line.starts_with(desk)) else ""
      expect if row.contains("UNCONFIRMED") { count <= 1 } else { count == 1 }
    }

    for instrument in ["ACME", "OIL.A", "OIL.B", "QUIET", "ZED"] {
      expect unassigned_section(last).contains("\n{instrument} ")
        or Checkpoint {}.outgoing_calls("MAIL").any(call => call.contains("\n{instrument},"))
    }
  })
}

test "a spreadsheet's file reads the same" {
  with_tool(() => {
    expected = reconcile()
    for desk in desk_names { remove_file("record/2027-01-07.{desk}.json") }
    with_note = prints.replace(",", " , ").replace("\n", ",\"a \"\"note\"\", quoted\"\r\n\r\n")
    write_file("prints.csv", "\u{feff}".repeat(each(1, 2)) + with_note)
    expect reconcile() == expected
  })
}

const unclosed = "a quote is never closed on its line, and a row can't run over several"

// Expects the command to stop with this message when the file has this text.
fn expect_refused(file: Str, text: Str, message: Str, options: Str) {
  write_file(file, text)
  expect reconcile(options: options)
    == CommandResult { exit_code: 2, stderr: "reconcile: {file}: {message}\n" }
  expect mail_counts() == [0, 0, 0]
}

test "a mistake in the closes file stops the run" {
  with_tool(() => {
    (ending, options) = each(("\n", ""), ("", "--accept-incomplete"))
    for (row, message) in [
      ("ACME,,,", "line 7: ACME is listed twice"),
      ("NEW,1,,2027-01-07T16:00:00Z", "line 7: a close needs a tick_size"),
      ("NEW,1,0.01,", "line 7: a close needs an auction_time"),
      (
        "NEW,1,0,2027-01-07T16:00:00Z",
        "line 7: tick_size: must be more than 0 and at most 10000000000",
      ),
      ("NEW,1,0.01,16:00", "line 7: auction_time must be a time such as 2027-01-07T16:00:00-05:00"),
      (
        "NEW,1,0.01,2027-01-06T16:00:00Z",
        "line 7: the auction at 2027-01-06T16:00:00Z isn't on the trading day, 2027-01-07",
      ),
    ] {
      expect_refused("closes.csv", closes + row + ending, message, options)
    }
  })
}

test "a mistake in the prints file stops the run" {
  with_tool(() => {
    (ending, options) = each(("\n", ""), ("", "--accept-incomplete"))
    expect_refused("prints.csv", "", "the file is empty", "--accept-incomplete")
    expect_refused(
      "prints.csv",
      "instrument,price\n",
      "the header has no column named time",
      options,
    )
    for (row, message) in [
      ("\"ACME,2027-01-07T15:00:00Z,1", "line 8: {unclosed}"),
      ("ACME,2027-01-07T15:", "line 8: a row has a different number of cells than the header"),
      (",2027-01-07T15:00:00Z,1", "line 8: instrument: can't be blank"),
      (
        "ACME,2027-01-07T15:00:00,1",
        "line 8: time: must be a date and time, such as 2026-01-02T03:04:05Z",
      ),
      (
        "ACME,2027-01-07T15:00:00Z,",
        "line 8: price: is empty, but must be a number with at most 8 decimal places",
      ),
      (
        "ACME,2027-01-07T15:00:00Z,1.000000001",
        "line 8: price: must be a number with at most 8 decimal places",
      ),
      (
        "ACME,2027-01-07T15:00:00Z,10000000001",
        "line 8: price: must be -10000000000 to 10000000000",
      ),
    ] {
      expect_refused("prints.csv", prints + row + ending, message, options)
    }
  })
}

test "two ditto marks don't swallow the rows between them" {
  with_tool(() => {
    options = each("", "--accept-incomplete", "--dry-run")
    ditto_prints = """
      instrument,time,price,venue
      ACME,2027-01-07T15:56:00-05:00,100.00,X
      ACME,2027-01-07T15:57:00-05:00,100.00,"
      ACME,2027-01-07T15:58:00-05:00,100.50,X
      ACME,2027-01-07T15:59:00-05:00,101.00,"

      """
    expect_refused("prints.csv", ditto_prints, "line 3: {unclosed}", options)

    ditto_closes = """
      instrument,close,tick_size,auction_time,note
      ACME,100.00,0.01,2027-01-07T16:00:00-05:00,"
      BOLT,,,,"

      """
    expect_refused("closes.csv", ditto_closes, "line 2: {unclosed}", options)
  })
}

test "a header that runs over two lines stops the run" {
  with_tool(() => {
    (file, text) = each(("closes.csv", closes), ("prints.csv", prints))
    (header, rows) = text.cut('\n')
    wrapped = "\n{header},\"a\nnote\"\n{(rows else "").replace("\n", ",\n")}"
    expect_refused(file, wrapped, "line 2: {unclosed}", each("", "--accept-incomplete"))
  })
}
