// Files that may be cut off, or be another day's, mustn't use up a desk's one mail.
import server/scenarios {
  Checkpoint, CommandResult, mail_relay_address, read_file, run_command, write_file,
}
import ./main

const closes_header = "instrument,close,tick_size,auction_time\n"
const closes = "{closes_header}ACME,100.00,0.01,2027-01-07T16:00:00-05:00\n"
const prints_header = "instrument,time,price\n"
const prints = "{prints_header}ACME,2027-01-07T15:59:58-05:00,100.03\n"
const yesterdays_prints = "{prints_header}ACME,2027-01-06T15:59:58-05:00,100.03\n"

const desks_file = """
  \{"sender": "closes@firm.example", "stale_after_seconds": 900, "desks": [
    \{"name": "equities", "address": "equities@firm.example", "tolerance_ticks": 2, "rule": "true"}]}
  """

with scenarios

fn with_tool(scene: fn()) {
  scenarios.run(main.main, autostart: false, files: [("d", desks_file), ("r/README", "")], scene)
}

fn reconcile(closes_file: Str, prints_file: Str, options: Str = "") -> CommandResult {
  write_file("c", closes_file)
  write_file("p", prints_file)
  relay = mail_relay_address("relay")
  run_command(
    "--day 2027-01-07 --closes c --prints p --desks d --record r --relay {relay} {options}"
  )
}

fn mails() -> List<scenarios.OutgoingCall> { Checkpoint {}.outgoing_calls("MAIL") }

fn refusal(reason: Str) -> CommandResult {
  CommandResult {
    exit_code: 2,
    stderr: "reconcile: {reason}. If you know that the file is right, pass --accept-incomplete\n",
  }
}

test "an incomplete file is refused, and the desk's one mail is left for the whole one" {
  with_tool(() => {
    options = each("", "--dry-run")
    cut_off = "line 2 doesn't end with a line break, so the file may be cut off"
    expect reconcile(closes, prints.trim_suffix("0.03\n"), options) == refusal("p: {cut_off}")
    expect reconcile(closes.trim_end(), prints, options) == refusal("c: {cut_off}")
    expect reconcile(closes_header, prints, options) == refusal("c: the file has no rows")
    expect reconcile(closes, prints_header, options) == refusal("p: the file has no rows")
    expect reconcile(closes, yesterdays_prints, options)
      == refusal("p: no print is dated on the trading day, 2027-01-07")
    expect mails().is_empty() and read_file("r/2027-01-07.equities.json") is none

    expect reconcile(closes, prints).exit_code == 0
    expect mails() is [mail] and mail.contains("\nACME,far_from_close,100.00,100.03,3,")
  })
}

test "--accept-incomplete waives the checks" {
  with_tool(() => {
    options = "--dry-run --accept-incomplete"
    expect reconcile(closes.trim_end(), yesterdays_prints.trim_end(), options) == CommandResult {
      stdout: """
        Closing prices for 2027-01-07: 2 exceptions

        desk      exceptions  missed  mail
        equities           2       0  would be sent, but this is a dry run

        Assigned: 2
        instrument  kind             close  last_sale  ticks  last_sale_time        desks
        ACME        far_from_close  100.00     100.03      3  2027-01-06T20:59:58Z  equities
        ACME        stale_print     100.00     100.03      3  2027-01-06T20:59:58Z  equities

        Unassigned: none

        """,
    }
  })
}

test "--accept-incomplete lets no bad row through" {
  with_tool(() => {
    options = "--accept-incomplete {each("", "--dry-run")}"
    expect reconcile(closes, "{prints}ACME,2027-01-07T15:5", options) == CommandResult {
      exit_code: 2,
      stderr: "reconcile: p: line 3: a row has a different number of cells than the header\n",
    }

    expect mails().is_empty()
  })
}

test "one print dated on the trading day is enough, even if it's late and the next day in UTC" {
  with_tool(() => {
    rows = "ACME,2027-01-06T15:59:58-05:00,100.01\nACME,2027-01-07T19:30:00-05:00,120.00\n"
    run = reconcile(
      closes.replace("\n", "\r\n"),
      "{prints_header}{rows}".replace("\n", "\r\n"),
      "--dry-run",
    )
    expect run == CommandResult {
      stdout: """
        Closing prices for 2027-01-07: 1 exception

        desk      exceptions  missed  mail
        equities           1       0  would be sent, but this is a dry run

        Assigned: 1
        instrument  kind          close  last_sale  ticks  last_sale_time        desks
        ACME        stale_print  100.00     100.01      1  2027-01-06T20:59:58Z  equities

        Unassigned: none

        """,
    }
  })
}

test "a file that's cut anywhere but between two rows is refused" {
  with_tool(() => {
    ending = each("\n", "\r\n")
    whole_closes = "{closes}BOLT,,,\n".replace("\n", ending)
    whole_prints = "{prints}\"BOLT\",2027-01-07T15:59:00Z,25.40\n".replace("\n", ending)
    for (file, whole) in [("c", whole_closes), ("p", whole_prints)] {
      for size in 0..whole.size {
        part = whole.first_bytes(size)
        if part.ends_with("\n") and part.count("\n") > 1 { continue }
        run = if file == "c" {
          reconcile(part, whole_prints)
        } else {
          reconcile(whole_closes, part)
        }

        expect run.exit_code == 2 and run.stdout == "" and mails().is_empty()
        expect run.stderr.starts_with("reconcile: {file}: ")
          and run.stderr.contains("--accept-incomplete")
      }
    }
  })
}
