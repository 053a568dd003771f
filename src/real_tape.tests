// The whole command, on prints that have conditions and amendments.
import server/scenarios { CommandResult }
import ./harness {
  Mode, closes_csv, desks_json, expect_incomplete, expect_refused, mails, one_desk, reconcile,
  with_tool, write_closes, write_desks, write_prints,
}

with scenarios

test "an excluded trade is never the last sale, but shows that its instrument traded" {
  with_tool(() => {
    write_closes(closes_csv("ACME BOLT CORE DYNE EDGE FLUX"))
    write_desks(desks_json(`["I", "Z", "6"]`))
    prints = """
      instrument,time,price,condition
      ACME,2027-01-07T15:59:50-05:00,100.01,@
      ACME,2027-01-07T15:59:58-05:00,104.00,@ I
      BOLT,2027-01-07T15:30:00-05:00,100.00,
      BOLT,2027-01-07T15:59:00-05:00,100.00,Z F
      CORE,2027-01-07T15:59:00-05:00,100.00,I
      DYNE,2027-01-07T15:59:00-05:00,100.05,i II
      EDGE,2027-01-07T15:59:30-05:00,99.96,@
      EDGE,2027-01-07T15:59:59-05:00,100.00,6
      FLUX,2027-01-07T15:59:00-05:00,100.00,
      FLUX,2027-01-07T16:10:00-05:00,120.00,Z
      ZED,2027-01-07T15:00:00-05:00,3.10,I

      """
    write_prints(prints)
    expect reconcile(:dry_run) == CommandResult {
      stdout: """
        Closing prices for 2027-01-07: 5 exceptions
        Trades: 11, cancelled: 0, corrected: 0, excluded: 6

        desk      exceptions  missed  mail
        equities           5       0  would be sent, but this is a dry run

        Assigned: 5
        instrument  kind             close  last_sale  ticks  last_sale_time        desks
        BOLT        stale_print     100.00     100.00      0  2027-01-07T20:30:00Z  equities
        CORE        no_last_sale    100.00                                          equities
        DYNE        far_from_close  100.00     100.05      5  2027-01-07T20:59:00Z  equities
        EDGE        far_from_close  100.00      99.96     -4  2027-01-07T20:59:30Z  equities
        ZED         only_in_prints                                                  equities

        Unassigned: none

        """,
    }
  })
}

test "with no code listed, conditions change nothing" {
  with_tool(() => {
    write_closes(closes_csv("ACME"))
    write_desks(desks_json(each(none, "[]")))
    row = "ACME,2027-01-07T15:59:00-05:00,100.03"
    write_prints("instrument,time,price\n{row}\n")
    plain = reconcile(:dry_run)
    expect plain.exit_code == 0 and plain.stdout.lines()[1] == ""
    write_prints("instrument,time,price,condition\n{row},I\n")
    expect reconcile(:dry_run) == plain
  })
}

test "listed codes need a condition column, and can't be blank" {
  with_tool(() => {
    write_closes(closes_csv("ACME"))
    write_desks(desks_json(`["I"]`))
    prints = "instrument,time,price\n{each("ACME,2027-01-07T15:59:00-05:00,100.03\n", "")}"
    expect_refused(
      "prints.csv",
      prints,
      "the header has no column named condition, which excluded_conditions needs",
    )

    expect_refused(
      "desks.json",
      desks_json(`[""]`),
      `"excluded_conditions[0]": can't be blank or hold a space`,
    )
  })
}

test "a cancelled trade counts as never printed" {
  with_tool(() => {
    write_closes(closes_csv("ACME BOLT CORE DYNE"))
    prints = """
      instrument,time,price,trade_id,action
      ACME,2027-01-07T16:20:00-05:00,,3,cancel
      ACME,2027-01-07T15:59:00-05:00,100.03,1,
      ACME,2027-01-07T15:59:30-05:00,100.00,2,
      ACME,2027-01-07T15:59:58-05:00,100.00,3,
      ACME,2027-01-07T15:59:40-05:00,100.00,2,cancel
      ACME,2027-01-07T16:30:00-05:00,,2,cancel
      BOLT,2027-01-07T15:59:00-05:00,100.04,3,
      BOLT,2027-01-07T15:58:00-05:00,100.00,,
      BOLT,2027-01-07T15:57:00-05:00,100.00,,
      CORE,2027-01-07T15:59:00-05:00,100.00,1,
      CORE,2027-01-07T15:59:10-05:00,,1,cancel
      DYNE,2027-01-07T15:59:00-05:00,100.00,1,
      DYNE,2027-01-07T16:05:00-05:00,100.00,2,
      DYNE,2027-01-07T16:06:00-05:00,,1,cancel
      ZED,2027-01-07T15:00:00-05:00,3.10,1,
      ZED,2027-01-07T15:01:00-05:00,,1,cancel

      """
    write_prints(prints)
    expect reconcile(:dry_run) == CommandResult {
      stdout: """
        Closing prices for 2027-01-07: 4 exceptions
        Trades: 10, cancelled: 5, corrected: 0, excluded: 0

        desk      exceptions  missed  mail
        equities           4       0  would be sent, but this is a dry run

        Assigned: 4
        instrument  kind             close  last_sale  ticks  last_sale_time        desks
        ACME        far_from_close  100.00     100.03      3  2027-01-07T20:59:00Z  equities
        BOLT        far_from_close  100.00     100.04      4  2027-01-07T20:59:00Z  equities
        CORE        only_in_closes  100.00                                          equities
        DYNE        no_last_sale    100.00                                          equities

        Unassigned: none

        """,
    }
  })
}

test "a correction with no corrected time replaces a trade's price, and not its time or its row" {
  with_tool(() => {
    write_closes(closes_csv("ACME BOLT CORE DYNE EDGE"))
    prints = """
      instrument,time,price,trade_id,action
      ACME,2027-01-07T16:30:00-05:00,100.05,1,correct
      ACME,2027-01-07T15:59:00-05:00,110.00,1,
      ACME,2027-01-07T21:10:00Z,100.07,1,correct
      BOLT,2027-01-07T15:30:00-05:00,100.00,1,
      BOLT,2027-01-07T15:59:00-05:00,100.01,1,correct
      BOLT,2027-01-07T20:59:00Z,100.02,1,correct
      CORE,2027-01-07T15:59:00-05:00,100.00,1,
      CORE,2027-01-07T15:59:00-05:00,100.03,2,
      CORE,2027-01-07T15:59:30-05:00,100.09,1,correct
      DYNE,2027-01-07T15:59:00-05:00,99.97,1,
      DYNE,2027-01-07T16:00:00-05:00,100.00,2,
      DYNE,2027-01-07T15:59:59-05:00,100.01,2,correct
      EDGE,2027-01-07T15:58:00-05:00,100.04,1,
      EDGE,2027-01-07T15:59:00-05:00,100.00,2,
      EDGE,2027-01-07T15:59:10-05:00,,2,cancel
      EDGE,2027-01-07T15:59:20-05:00,100.01,2,correct

      """
    write_prints(prints)
    expect reconcile(:dry_run) == CommandResult {
      stdout: """
        Closing prices for 2027-01-07: 5 exceptions
        Trades: 8, cancelled: 1, corrected: 4, excluded: 0

        desk      exceptions  missed  mail
        equities           5       0  would be sent, but this is a dry run

        Assigned: 5
        instrument  kind             close  last_sale  ticks  last_sale_time        desks
        ACME        far_from_close  100.00     100.05      5  2027-01-07T20:59:00Z  equities
        BOLT        stale_print     100.00     100.02      2  2027-01-07T20:30:00Z  equities
        CORE        far_from_close  100.00     100.03      3  2027-01-07T20:59:00Z  equities
        DYNE        far_from_close  100.00      99.97     -3  2027-01-07T20:59:00Z  equities
        EDGE        far_from_close  100.00     100.04      4  2027-01-07T20:58:00Z  equities

        Unassigned: none

        """,
    }
  })
}

test "a correction replaces a trade's whole condition" {
  with_tool(() => {
    write_closes(closes_csv("ACME BOLT CORE"))
    write_desks(desks_json(`["I", "Z"]`))
    prints = """
      instrument,time,price,condition,trade_id,action
      ACME,2027-01-07T15:58:00-05:00,100.00,@,1,
      ACME,2027-01-07T15:59:00-05:00,100.06,@ I,2,
      ACME,2027-01-07T16:15:00-05:00,100.06,,2,correct
      BOLT,2027-01-07T15:58:00-05:00,99.95,@,1,
      BOLT,2027-01-07T15:59:00-05:00,100.00,@,2,
      BOLT,2027-01-07T16:15:00-05:00,100.00,@ Z,2,correct
      CORE,2027-01-07T15:59:00-05:00,100.00,I,1,
      CORE,2027-01-07T16:15:00-05:00,,,1,cancel

      """
    write_prints(prints)
    expect reconcile(:dry_run) == CommandResult {
      stdout: """
        Closing prices for 2027-01-07: 3 exceptions
        Trades: 5, cancelled: 1, corrected: 2, excluded: 1

        desk      exceptions  missed  mail
        equities           3       0  would be sent, but this is a dry run

        Assigned: 3
        instrument  kind             close  last_sale  ticks  last_sale_time        desks
        ACME        far_from_close  100.00     100.06      6  2027-01-07T20:59:00Z  equities
        BOLT        far_from_close  100.00      99.95     -5  2027-01-07T20:58:00Z  equities
        CORE        only_in_closes  100.00                                          equities

        Unassigned: none

        """,
    }
  })
}

const header = "instrument,time,price,trade_id,action\n"
const first_trade = "ACME,2027-01-07T15:58:00-05:00,100.00,T1,\n"

test "a cancel's price isn't read, and spaces around an ID, an action or a column don't count" {
  with_tool(() => {
    write_closes(closes_csv("ACME"))
    cancel = "ACME,2027-01-08T09:00:00Z,n/a, T1 , cancel \n"
    write_prints(header.replace(",", " , ") + first_trade + cancel)
    run = reconcile(:dry_run)
    expect run.stdout.contains("\nTrades: 1, cancelled: 1, corrected: 0, excluded: 0\n")
    expect run.stdout.contains("\nACME        only_in_closes")
  })
}

test "a mistake in an amendment, or an ID that's used twice, stops the run" {
  with_tool(() => {
    write_closes(closes_csv("ACME"))
    for (cells, message) in [
      ("100.03,T1,", "ACME has an earlier trade with the same trade_id"),
      ("100.03,T1,bust", "action: must be blank, cancel or correct"),
      ("100.03,T1,Cancel", "action: must be blank, cancel or correct"),
      (", ,cancel", "an amendment needs a trade_id"),
      (`,"",cancel`, "an amendment needs a trade_id"),
      ("100.03,,correct", "an amendment needs a trade_id"),
      (" ,T1,correct", "a correction needs a price"),
      (",T9,correct", "a correction needs a price"),
      ("n/a,T1,correct", "price: must be a number with at most 8 decimal places"),
      (",T2,", "price: is empty, but must be a number with at most 8 decimal places"),
    ] {
      row = "ACME,2027-01-07T15:59:00-05:00,{cells}\n"
      expect_refused("prints.csv", header + first_trade + row, "line 3: {message}")
    }

    expect_refused(
      "prints.csv",
      "{header}{first_trade}ACME,16:10,,T1,cancel\n",
      "line 3: time: must be a date and time, such as 2026-01-02T03:04:05Z",
    )
  })
}

test "an action column needs a trade_id column, which isn't read without one" {
  with_tool(() => {
    write_closes(closes_csv("ACME"))
    expect_refused(
      "prints.csv",
      "instrument,time,price,action\n",
      "the header has no column named trade_id, which an action column needs",
    )

    write_prints(header.replace("action", "note") + first_trade + first_trade)
    run = reconcile(:dry_run)
    expect run.exit_code == 0 and run.stdout.lines()[1] == ""
  })
}

test "any trade shows that the file is the trading day's, and no amendment does" {
  with_tool(() => {
    write_closes(closes_csv("ACME"))
    write_desks(desks_json(`["I"]`))
    yesterdays = """
      instrument,time,price,trade_id,action,condition
      ACME,2027-01-06T15:59:00-05:00,100.03,1,,
      ACME,2027-01-07T00:10:00-05:00,100.00,1,correct,
      ACME,2027-01-07T00:10:00-05:00,100.00,2,cancel,

      """
    expect_incomplete("prints.csv", yesterdays, "no print is dated on the trading day, 2027-01-07")

    cancelled_or_excluded = each("2,,", "3,,I")
    write_prints("{yesterdays}ACME,2027-01-07T00:05:00-05:00,1,{cancelled_or_excluded}\n")
    expect reconcile(:dry_run).exit_code == 0
  })
}

test "an action column is counted even if there are no rows" {
  with_tool(() => {
    write_closes(closes_csv("ACME"))
    write_prints(header)
    expect reconcile(:dry_run, "--accept-incomplete").stdout.lines()[1]
      == "Trades: 0, cancelled: 0, corrected: 0, excluded: 0"
  })
}

test "an instrument with amendments of unknown trades gets one exception for them" {
  with_tool(() => {
    write_closes(closes_csv("ACME BOLT CORE"))
    desks = """
      \{"name": "equities", "address": "equities@firm.example", "tolerance_ticks": 2,
        "rule": "instrument in ('ACME', 'BOLT')"},
      \{"name": "control", "address": "control@firm.example", "tolerance_ticks": 5,
        "rule": "kind = 'unmatched_amendment' and instrument != 'ZED'"}
      """
    write_desks(desks_json(desks: desks))
    prints = """
      instrument,time,price,trade_id,action
      ACME,2027-01-07T15:59:00-05:00,100.03,A1,
      ACME,2027-01-07T15:59:30-05:00,,a1,cancel
      ACME,2027-01-07T15:59:40-05:00,100.00,A2,correct
      BOLT,2027-01-07T15:59:00-05:00,100.00,A1,correct
      CORE,2027-01-07T15:59:00-05:00,100.00,7,
      CORE,2027-01-07T15:59:10-05:00,,07,cancel
      ZED,2027-01-07T15:00:00-05:00,,9,cancel

      """
    write_prints(prints)
    expect reconcile(:dry_run) == CommandResult {
      stdout: """
        Closing prices for 2027-01-07: 6 exceptions
        Trades: 2, cancelled: 0, corrected: 0, excluded: 0

        desk      exceptions  missed  mail
        equities           4       0  would be sent, but this is a dry run
        control            3       0  would be sent, but this is a dry run

        Assigned: 5
        instrument  kind                  close  last_sale  ticks  last_sale_time        desks
        ACME        far_from_close       100.00     100.03      3  2027-01-07T20:59:00Z  equities
        ACME        unmatched_amendment  100.00     100.03      3  2027-01-07T20:59:00Z  equities, control
        BOLT        only_in_closes       100.00                                          equities
        BOLT        unmatched_amendment  100.00                                          equities, control
        CORE        unmatched_amendment  100.00     100.00      0  2027-01-07T20:59:00Z  control

        Unassigned: 1
        instrument  kind                 close  last_sale  ticks  last_sale_time  why
        ZED         unmatched_amendment                                           no rule picks it

        """,
    }

    // The mail names the new kind, and a rerun finds its rows in the record.
    expect reconcile(:real_run).exit_code == 0 and reconcile(:real_run).exit_code == 0
    expect mails() is [_, control] and control.contains("Amendment of an unknown trade")
    expect mails()[1].contains("\nCORE,unmatched_amendment,100.00,100.00,0,")
  })
}

const three_closes = closes_csv("ACME,100.00 BOLT,25.50 CORE,40.00")

test "a corrected time decides which trade is the last sale" {
  with_tool(() => {
    write_closes(three_closes)
    prints = """
      instrument,time,price,condition,trade_id,action,corrected_time
      ACME,2027-01-07T15:58:00-05:00,100.01,@,1,,
      ACME,2027-01-07T15:59:00-05:00,101.50,@,2,,
      ACME,2027-01-07T16:10:00-05:00,101.50,@,2,correct,2027-01-07T10:59:00-05:00
      BOLT,2027-01-07T14:59:00-05:00,25.50,@,1,,
      BOLT,2027-01-07T16:11:00-05:00,25.50,@,1,correct,2027-01-07T15:59:00-05:00
      CORE,2027-01-07T16:12:00-05:00,40.10,@,1,correct,2027-01-07T15:59:30-05:00
      CORE,2027-01-07T11:00:00-05:00,40.30,@,1,,
      CORE,2027-01-07T15:59:00-05:00,40.00,@,2,,

      """
    write_prints(prints)
    expect reconcile(:dry_run) == CommandResult {
      stdout: """
        Closing prices for 2027-01-07: 1 exception
        Trades: 5, cancelled: 0, corrected: 3, excluded: 0

        desk      exceptions  missed  mail
        equities           1       0  would be sent, but this is a dry run

        Assigned: 1
        instrument  kind            close  last_sale  ticks  last_sale_time        desks
        CORE        far_from_close  40.00      40.10     10  2027-01-07T20:59:30Z  equities

        Unassigned: none

        """,
    }
  })
}

test "a corrected time, at any offset and on any day, decides whether a last sale is stale" {
  with_tool(() => {
    write_closes(three_closes)
    prints = """
      instrument,time,price,condition,trade_id,action,corrected_time
      ACME,2027-01-07T15:59:00-05:00,100.00,@,1,,
      ACME,2027-01-07T16:10:00-05:00,100.00,@,1,correct,2027-01-07T20:45:00Z
      BOLT,2027-01-07T15:59:00-05:00,25.50,@,1,,
      BOLT,2027-01-07T16:10:00-05:00,25.50,@,1,correct,2027-01-07T21:44:59+01:00
      CORE,2027-01-07T15:59:00-05:00,40.00,@,1,,
      CORE,2027-01-07T16:10:00-05:00,40.00,@,1,correct,2027-01-06T15:59:00-05:00

      """
    write_prints(prints)
    expect reconcile(:dry_run) == CommandResult {
      stdout: """
        Closing prices for 2027-01-07: 2 exceptions
        Trades: 3, cancelled: 0, corrected: 3, excluded: 0

        desk      exceptions  missed  mail
        equities           2       0  would be sent, but this is a dry run

        Assigned: 2
        instrument  kind         close  last_sale  ticks  last_sale_time        desks
        BOLT        stale_print  25.50      25.50      0  2027-01-07T20:44:59Z  equities
        CORE        stale_print  40.00      40.00      0  2027-01-06T20:59:00Z  equities

        Unassigned: none

        """,
    }
  })
}

test "the winning correction goes by time and then by row, and only its corrected time counts" {
  with_tool(() => {
    write_closes(three_closes)
    prints = """
      instrument,time,price,condition,trade_id,action,corrected_time
      ACME,2027-01-07T15:50:00-05:00,100.00,@,1,,
      ACME,2027-01-07T16:20:00-05:00,100.10,@,1,correct,2027-01-07T15:52:00-05:00
      ACME,2027-01-07T16:10:00-05:00,100.20,@,1,correct,2027-01-07T15:58:00-05:00
      BOLT,2027-01-07T15:50:00-05:00,25.50,@,1,,
      BOLT,2027-01-07T16:10:00-05:00,25.50,@,1,correct,2027-01-07T15:58:00-05:00
      BOLT,2027-01-07T16:20:00-05:00,25.60,@,1,correct,
      CORE,2027-01-07T15:50:00-05:00,40.00,@,1,,
      CORE,2027-01-07T16:10:00-05:00,40.20,@,1,correct,2027-01-07T15:58:00-05:00
      CORE,2027-01-07T16:10:00-05:00,40.10,@,1,correct,2027-01-07T15:53:00-05:00

      """
    write_prints(prints)
    expect reconcile(:dry_run) == CommandResult {
      stdout: """
        Closing prices for 2027-01-07: 3 exceptions
        Trades: 3, cancelled: 0, corrected: 3, excluded: 0

        desk      exceptions  missed  mail
        equities           3       0  would be sent, but this is a dry run

        Assigned: 3
        instrument  kind             close  last_sale  ticks  last_sale_time        desks
        ACME        far_from_close  100.00     100.10     10  2027-01-07T20:52:00Z  equities
        BOLT        far_from_close   25.50      25.60     10  2027-01-07T20:50:00Z  equities
        CORE        far_from_close   40.00      40.10     10  2027-01-07T20:53:00Z  equities

        Unassigned: none

        """,
    }
  })
}

test "a trade that's given another time keeps its row for ties, and may be moved to the auction" {
  with_tool(() => {
    write_closes(three_closes)
    prints = """
      instrument,time,price,condition,trade_id,action,corrected_time
      ACME,2027-01-07T15:00:00-05:00,100.50,@,1,,
      ACME,2027-01-07T15:59:00-05:00,100.10,@,2,,
      ACME,2027-01-07T16:10:00-05:00,100.50,@,1,correct,2027-01-07T15:59:00-05:00
      BOLT,2027-01-07T16:10:00-05:00,25.90,@,2,correct,2027-01-07T15:59:00-05:00
      BOLT,2027-01-07T15:59:00-05:00,25.60,@,1,,
      BOLT,2027-01-07T15:00:00-05:00,25.90,@,2,,
      CORE,2027-01-07T15:59:00-05:00,40.00,@,1,,
      CORE,2027-01-07T16:10:00-05:00,40.00,@,1,correct,2027-01-07T16:00:00-05:00

      """
    write_prints(prints)
    expect reconcile(:dry_run) == CommandResult {
      stdout: """
        Closing prices for 2027-01-07: 3 exceptions
        Trades: 5, cancelled: 0, corrected: 3, excluded: 0

        desk      exceptions  missed  mail
        equities           3       0  would be sent, but this is a dry run

        Assigned: 3
        instrument  kind             close  last_sale  ticks  last_sale_time        desks
        ACME        far_from_close  100.00     100.10     10  2027-01-07T20:59:00Z  equities
        BOLT        far_from_close   25.50      25.90     40  2027-01-07T20:59:00Z  equities
        CORE        no_last_sale     40.00                                          equities

        Unassigned: none

        """,
    }
  })
}

test "a corrected time isn't read on a trade or a cancel, and revives no trade" {
  with_tool(() => {
    write_closes(three_closes)
    write_desks(desks_json(`["I"]`))
    prints = """
      instrument,time,price,condition,trade_id,action,corrected_time
      ACME,2027-01-07T15:55:00-05:00,100.10,@,1,,n/a
      ACME,2027-01-07T15:00:00-05:00,101.00,@,2,,
      ACME,2027-01-07T16:05:00-05:00,,,2,cancel,n/a
      ACME,2027-01-07T16:10:00-05:00,101.00,@,2,correct,2027-01-07T15:59:00-05:00
      BOLT,2027-01-07T15:55:00-05:00,25.60,@,1,,2027-01-07T09:30:00-05:00
      BOLT,2027-01-07T15:00:00-05:00,26.00,@,2,,
      BOLT,2027-01-07T16:10:00-05:00,26.00,@ I,2,correct,2027-01-07T15:59:00-05:00
      CORE,2027-01-07T15:55:00-05:00,40.00,@,1,,
      CORE,2027-01-07T16:10:00-05:00,41.00,@,9,correct,2027-01-07T15:59:00-05:00

      """
    write_prints(prints)
    expect reconcile(:dry_run) == CommandResult {
      stdout: """
        Closing prices for 2027-01-07: 3 exceptions
        Trades: 5, cancelled: 1, corrected: 1, excluded: 1

        desk      exceptions  missed  mail
        equities           3       0  would be sent, but this is a dry run

        Assigned: 3
        instrument  kind                  close  last_sale  ticks  last_sale_time        desks
        ACME        far_from_close       100.00     100.10     10  2027-01-07T20:55:00Z  equities
        BOLT        far_from_close        25.50      25.60     10  2027-01-07T20:55:00Z  equities
        CORE        unmatched_amendment   40.00      40.00      0  2027-01-07T20:55:00Z  equities

        Unassigned: none

        """,
    }
  })
}

const timed_header = "instrument,time,price,condition,trade_id,action,corrected_time\n"

test "a trade that was printed at or after the auction isn't the last sale, whatever time it's given" {
  with_tool(() => {
    write_closes(closes_csv("ACME BOLT"))
    late = each("16:00:00", "16:01:00")
    rows = """
      ACME,2027-01-07T15:58:00-05:00,100.03,@,1,,
      ACME,2027-01-07T{late}-05:00,100.00,@,2,,
      ACME,2027-01-07T16:10:00-05:00,100.00,@,2,correct,2027-01-07T15:59:00-05:00
      BOLT,2027-01-07T{late}-05:00,100.00,@,1,,
      BOLT,2027-01-07T16:10:00-05:00,100.00,@,1,correct,2027-01-07T15:59:00-05:00

      """
    write_prints(timed_header + rows)
    expect reconcile(:dry_run) == CommandResult {
      stdout: """
        Closing prices for 2027-01-07: 4 exceptions
        Trades: 3, cancelled: 0, corrected: 2, excluded: 0

        desk      exceptions  missed  mail
        equities           4       0  would be sent, but this is a dry run

        Assigned: 4
        instrument  kind                   close  last_sale  ticks  last_sale_time        desks
        ACME        far_from_close        100.00     100.03      3  2027-01-07T20:58:00Z  equities
        ACME        moved_before_auction  100.00     100.03      3  2027-01-07T20:58:00Z  equities
        BOLT        no_last_sale          100.00                                          equities
        BOLT        moved_before_auction  100.00                                          equities

        Unassigned: none

        """,
    }
  })
}

test "the mail shows the corrected time, and spaces around it or its column's name don't count" {
  with_tool(() => {
    write_closes(closes_csv("ACME BOLT"))
    rows = """
      ACME,2027-01-07T14:59:00-05:00,100.00,@,1,,
      ACME,2027-01-07T16:10:00-05:00,100.03,@,1,correct, 2027-01-07T15:59:00.25-05:00\t
      BOLT,2027-01-07T15:58:00-05:00,100.00,@,1,,
      BOLT,2027-01-07T16:10:00-05:00,100.04,@,1,correct,{each(" ", `""`)}

      """
    write_prints(timed_header.replace(",", " , ") + rows)
    expect reconcile(:real_run).exit_code == 0
    expect mails() is [mail]
      and mail.contains("\nACME,far_from_close,100.00,100.03,3,2027-01-07T20:59:00.25Z,")
      and mail.contains("\nBOLT,far_from_close,100.00,100.04,4,2027-01-07T20:58:00Z,")
  })
}

test "with no action column, corrected times aren't read" {
  with_tool(() => {
    write_closes(closes_csv("ACME"))
    prints = """
      instrument,time,price,corrected_time
      ACME,2027-01-07T15:59:00-05:00,100.10,2027-01-07T10:00:00-05:00
      ACME,2027-01-07T15:58:00-05:00,100.00,n/a

      """
    write_prints(prints)
    expect reconcile(:dry_run) == CommandResult {
      stdout: """
        Closing prices for 2027-01-07: 1 exception

        desk      exceptions  missed  mail
        equities           1       0  would be sent, but this is a dry run

        Assigned: 1
        instrument  kind             close  last_sale  ticks  last_sale_time        desks
        ACME        far_from_close  100.00     100.10     10  2027-01-07T20:59:00Z  equities

        Unassigned: none

        """,
    }
  })
}

test "an unreadable corrected time stops the run, even if its correction loses or has no trade" {
  with_tool(() => {
    write_closes(closes_csv("ACME"))
    unreadable_time = "corrected_time: must be a date and time, such as 2026-01-02T03:04:05Z"
    for (cells, message) in [
      ("100.00,@,1,correct,15:58", unreadable_time),
      ("100.00,@,9,correct,15:58", unreadable_time),
      ("100.00,@,1,correct,2027-01-07T15:58:00", unreadable_time),
      (",@,1,correct,2027-01-07T15:58:00-05:00", "a correction needs a price"),
    ] {
      rows = """
        ACME,2027-01-07T15:59:00-05:00,100.00,@,1,,
        ACME,2027-01-07T16:10:00-05:00,{cells}
        ACME,2027-01-07T16:20:00-05:00,100.00,@,1,correct,2027-01-07T15:58:00-05:00

        """
      expect_refused("prints.csv", timed_header + rows, "line 3: {message}")
    }
  })
}

test "only a trade's own time shows that the file is the trading day's" {
  with_tool(() => {
    write_closes(closes_csv("ACME"))
    moved_to_today = """
      ACME,2027-01-06T15:59:00-05:00,100.00,@,1,,
      ACME,2027-01-07T09:00:00-05:00,100.00,@,1,correct,2027-01-07T08:59:00-05:00

      """
    expect_incomplete(
      "prints.csv",
      timed_header + moved_to_today,
      "no print is dated on the trading day, 2027-01-07",
    )

    moved_to_yesterday = """
      ACME,2027-01-07T08:59:00-05:00,100.00,@,1,,
      ACME,2027-01-07T09:00:00-05:00,100.00,@,1,correct,2027-01-06T15:59:00-05:00

      """
    write_prints(timed_header + moved_to_yesterday)
    expect reconcile(:dry_run).exit_code == 0
  })
}

test "a trade that's corrected to before its auction doesn't vanish" {
  with_tool(() => {
    write_closes(closes_csv("ACME"))
    rows = """
      ACME,2027-01-07T15:58:00-05:00,100.00,@,1,,
      ACME,2027-01-07T16:05:00-05:00,101.00,@,2,,
      ACME,2027-01-07T16:10:00-05:00,101.00,@,2,correct,2027-01-07T15:59:00-05:00

      """
    write_prints(timed_header + rows)
    expect reconcile(:dry_run).stdout.contains(
      "\nACME        moved_before_auction  100.00     100.00      0  2027-01-07T20:58:00Z  equities\n"
    )
  })
}

test "an instrument with a trade that's moved to before its auction gets one exception for that" {
  with_tool(() => {
    write_closes(closes_csv("ACME,100.00 BOLT,25.50 CORE,40.00 DUNE,10.00 ECHO,60.00"))
    desks = """
      \{"name": "equities", "address": "equities@firm.example", "tolerance_ticks": 2,
        "rule": "kind != 'moved_before_auction'"},
      \{"name": "control", "address": "control@firm.example", "tolerance_ticks": 500,
        "rule": "kind = 'moved_before_auction' and instrument != 'ECHO'"}
      """
    write_desks(desks_json(`["I"]`, desks))
    prints = """
      instrument,time,price,condition,trade_id,action,corrected_time
      ACME,2027-01-07T15:58:00-05:00,100.00,@,1,,
      ACME,2027-01-07T16:05:00-05:00,101.00,@,2,,
      ACME,2027-01-07T16:10:00-05:00,101.00,@,2,correct,2027-01-07T15:59:00-05:00
      BOLT,2027-01-07T15:58:00-05:00,25.50,@,1,,
      BOLT,2027-01-07T16:05:00-05:00,26.00,@,2,,
      BOLT,2027-01-07T16:10:00-05:00,26.00,@,2,correct,2027-01-07T15:57:59-05:00
      BOLT,2027-01-07T16:06:00-05:00,26.00,@,3,,
      BOLT,2027-01-07T16:11:00-05:00,26.00,@,3,correct,2027-01-07T16:00:00-05:00
      CORE,2027-01-07T16:00:00-05:00,40.00,@,1,,
      CORE,2027-01-07T16:10:00-05:00,40.00,@,1,correct,2027-01-07T11:00:00-05:00
      CORE,2027-01-07T16:01:00-05:00,40.20,@,2,,
      CORE,2027-01-07T16:11:00-05:00,40.20,@,2,correct,2027-01-07T15:59:00-05:00
      DUNE,2027-01-07T15:58:00-05:00,10.00,@,1,,
      DUNE,2027-01-07T16:05:00-05:00,11.00,@,2,,
      DUNE,2027-01-07T16:10:00-05:00,11.00,I,2,correct,2027-01-07T15:59:00-05:00
      DUNE,2027-01-07T16:06:00-05:00,11.00,@,3,,
      DUNE,2027-01-07T16:11:00-05:00,11.00,@,3,correct,2027-01-07T15:59:00-05:00
      DUNE,2027-01-07T16:12:00-05:00,,,3,cancel,
      ECHO,2027-01-07T16:10:00-05:00,60.00,@,2,correct,2027-01-07T15:58:00-05:00
      ECHO,2027-01-07T16:05:00-05:00,60.00,@,2,,
      ECHO,2027-01-07T15:58:00-05:00,60.05,@,1,,

      """
    write_prints(prints)
    expect reconcile(:dry_run) == CommandResult {
      stdout: """
        Closing prices for 2027-01-07: 5 exceptions
        Trades: 12, cancelled: 1, corrected: 7, excluded: 1

        desk      exceptions  missed  mail
        equities           2       0  would be sent, but this is a dry run
        control            2       0  would be sent, but this is a dry run

        Assigned: 4
        instrument  kind                   close  last_sale  ticks  last_sale_time        desks
        ACME        moved_before_auction  100.00     100.00      0  2027-01-07T20:58:00Z  control
        CORE        no_last_sale           40.00                                          equities
        CORE        moved_before_auction   40.00                                          control
        ECHO        far_from_close         60.00      60.05      5  2027-01-07T20:58:00Z  equities

        Unassigned: 1
        instrument  kind                  close  last_sale  ticks  last_sale_time        why
        ECHO        moved_before_auction  60.00      60.05      5  2027-01-07T20:58:00Z  no rule picks it

        """,
    }

    // The mail counts the new kind, and a rerun finds its rows in the record.
    expect reconcile(:real_run).exit_code == 0 and reconcile(:real_run).exit_code == 0
    expect mails() is [_, control] and control.contains("Trade moved to before the auction      2")
    expect mails()[1].contains("\nACME,moved_before_auction,100.00,100.00,0,2027-01-07T20:58:00Z,")
  })
}

test "a rule with an empty list of kinds stops the run, and one of instruments doesn't" {
  with_tool(() => {
    write_closes(closes_csv("ACME"))
    write_prints("instrument,time,price\nACME,2027-01-07T15:59:00-05:00,101.00\n")
    rule = each("kind in ()", "instrument = 'ACME' and kind in ()")
    write_desks(desks_json(desks: one_desk.replace("true", rule)))
    run = reconcile(each(Mode.all))
    expect run.exit_code == 2 and run.stdout == "" and mails().is_empty()
    expect run.stderr.starts_with("reconcile: desks.json: the rule of equities: ")

    write_desks(desks_json(desks: one_desk.replace("true", "instrument in ()")))
    expect reconcile(:dry_run).exit_code == 0
  })
}
