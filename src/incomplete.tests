// Files that may be cut off, or be another day's, mustn't use up a desk's one mail.
import server/scenarios { CommandResult, write_file }
import ./harness {
  closes_csv, desks_json, expect_incomplete, expect_refused, mails, reconcile, with_tool,
  write_closes, write_desks, write_prints,
}

const closes = closes_csv("ACME")
const prints_header = "instrument,time,price\n"
const prints = "{prints_header}ACME,2027-01-07T15:59:58-05:00,100.03\n"
const yesterdays_prints = "{prints_header}ACME,2027-01-06T15:59:58-05:00,100.03\n"
const wrong_day = "no print is dated on the trading day, 2027-01-07"

with scenarios

test "an incomplete file is refused, and the desk's one mail is left for the whole one" {
  with_tool(() => {
    cut_off = "line 2 doesn't end with a line break, so the file may be cut off"
    write_prints(prints)
    expect_incomplete("closes.csv", closes.trim_end(), cut_off)
    expect_incomplete("closes.csv", closes_csv(""), "the file has no rows")

    write_closes(closes)
    expect_incomplete("prints.csv", prints.trim_suffix("0.03\n"), cut_off)
    expect_incomplete("prints.csv", prints_header, "the file has no rows")
    expect_incomplete("prints.csv", yesterdays_prints, wrong_day)

    write_prints(prints)
    expect reconcile(:real_run).exit_code == 0
    expect mails() is [mail] and mail.contains("\nACME,far_from_close,100.00,100.03,3,")
  })
}

test "a last line with no line break is called cut off, whatever else is wrong with it" {
  with_tool(() => {
    write_closes(closes)
    expect_incomplete(
      "prints.csv",
      "{prints}\"ACME,2027-01-07T15:59:30-05:00",
      "line 3 doesn't end with a line break, so the file may be cut off",
    )
  })
}

test "a file with no header is refused, even with --accept-incomplete" {
  with_tool(() => {
    blank = each("", "\n\r\n")
    expect_incomplete("closes.csv", blank, "the file has no rows")
    expect_refused("closes.csv", blank, "the file is empty", ["--accept-incomplete"])
  })
}

test "--accept-incomplete waives the checks" {
  with_tool(() => {
    write_closes(closes.trim_end())
    write_prints(yesterdays_prints.trim_end())
    expect reconcile(:dry_run, "--accept-incomplete") == CommandResult {
      stdout: """
        Closing prices for 2027-01-07: 2 exceptions

        desk      exceptions  missed  mail
        equities           2       0  would be sent, but this is a dry run

        Assigned: 2
        instrument  kind             close  last_sale  ticks  last_sale_time        desks
        ACME        far_from_close  100.00     100.03      3  2027-01-06T20:59:58Z  equities
        ACME        stale_print     100.00     100.03      3  2027-01-06T20:59:58Z  equities

        Unassigned: none

        """,
    }
  })
}

test "--accept-incomplete lets no bad row through" {
  with_tool(() => {
    write_closes(closes)
    expect_refused(
      "prints.csv",
      "{prints}ACME,2027-01-07T15:5",
      "line 3: a row has a different number of cells than the header",
      ["--accept-incomplete"],
    )
  })
}

test "one print dated on the trading day is enough, even if it's late and the next day in UTC" {
  with_tool(() => {
    rows = "ACME,2027-01-06T15:59:58-05:00,100.01\nACME,2027-01-07T19:30:00-05:00,120.00\n"
    write_closes(closes.replace("\n", "\r\n"))
    write_prints("{prints_header}{rows}".replace("\n", "\r\n"))
    expect reconcile(:dry_run) == CommandResult {
      stdout: """
        Closing prices for 2027-01-07: 1 exception

        desk      exceptions  missed  mail
        equities           1       0  would be sent, but this is a dry run

        Assigned: 1
        instrument  kind          close  last_sale  ticks  last_sale_time        desks
        ACME        stale_print  100.00     100.01      1  2027-01-06T20:59:58Z  equities

        Unassigned: none

        """,
    }
  })
}

test "any trade shows that the file is the trading day's, and no amendment does" {
  with_tool(() => {
    write_closes(closes)
    write_desks(desks_json(`["I"]`))
    yesterdays = """
      instrument,time,price,trade_id,action,condition
      ACME,2027-01-06T15:59:00-05:00,100.03,1,,
      ACME,2027-01-07T00:10:00-05:00,100.00,1,correct,
      ACME,2027-01-07T00:10:00-05:00,100.00,2,cancel,

      """
    expect_incomplete("prints.csv", yesterdays, wrong_day)

    cancelled_or_excluded = each("2,,", "3,,I")
    write_prints("{yesterdays}ACME,2027-01-07T00:05:00-05:00,1,{cancelled_or_excluded}\n")
    expect reconcile(:dry_run).exit_code == 0
  })
}

test "only a trade's own time shows that the file is the trading day's" {
  with_tool(() => {
    write_closes(closes)
    header = "instrument,time,price,condition,trade_id,action,corrected_time\n"
    moved_to_today = """
      ACME,2027-01-06T15:59:00-05:00,100.00,@,1,,
      ACME,2027-01-07T09:00:00-05:00,100.00,@,1,correct,2027-01-07T08:59:00-05:00

      """
    expect_incomplete("prints.csv", header + moved_to_today, wrong_day)

    moved_to_yesterday = """
      ACME,2027-01-07T08:59:00-05:00,100.00,@,1,,
      ACME,2027-01-07T09:00:00-05:00,100.00,@,1,correct,2027-01-06T15:59:00-05:00

      """
    write_prints(header + moved_to_yesterday)
    expect reconcile(:dry_run).exit_code == 0
  })
}

test "a file that's cut anywhere but between two rows is refused" {
  with_tool(() => {
    ending = each("\n", "\r\n")
    whole_closes = "{closes}BOLT,,,\n".replace("\n", ending)
    whole_prints = "{prints}\"BOLT\",2027-01-07T15:59:00Z,25.40\n".replace("\n", ending)
    for (file, whole) in [("closes.csv", whole_closes), ("prints.csv", whole_prints)] {
      write_closes(whole_closes)
      write_prints(whole_prints)
      for size in 0..whole.size {
        part = whole.first_bytes(size)
        if part.ends_with("\n") and part.count("\n") > 1 { continue }
        write_file(file, part)
        run = reconcile(:real_run)
        expect run.exit_code == 2 and run.stdout == "" and mails().is_empty()
        expect run.stderr.starts_with("reconcile: {file}: ")
          and run.stderr.contains("--accept-incomplete")
      }
    }
  })
}
