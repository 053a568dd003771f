// The whole command, on prints that are cancelled or corrected.
import server/scenarios { CommandResult }
import ./harness {
  closes_csv, desks_json, expect_refused, mails, reconcile, with_tool, write_closes, write_desks,
  write_prints,
}

const header = "instrument,time,price,trade_id,action\n"
const first_trade = "ACME,2027-01-07T15:58:00-05:00,100.00,T1,\n"

with scenarios

test "a cancelled trade counts as never printed" {
  with_tool(() => {
    write_closes(closes_csv("ACME BOLT CORE DYNE"))
    prints = """
      instrument,time,price,trade_id,action
      ACME,2027-01-07T16:20:00-05:00,,3,cancel
      ACME,2027-01-07T15:59:00-05:00,100.03,1,
      ACME,2027-01-07T15:59:30-05:00,100.00,2,
      ACME,2027-01-07T15:59:58-05:00,100.00,3,
      ACME,2027-01-07T15:59:40-05:00,100.00,2,cancel
      ACME,2027-01-07T16:30:00-05:00,,2,cancel
      BOLT,2027-01-07T15:59:00-05:00,100.04,3,
      BOLT,2027-01-07T15:58:00-05:00,100.00,,
      BOLT,2027-01-07T15:57:00-05:00,100.00,,
      CORE,2027-01-07T15:59:00-05:00,100.00,1,
      CORE,2027-01-07T15:59:10-05:00,,1,cancel
      DYNE,2027-01-07T15:59:00-05:00,100.00,1,
      DYNE,2027-01-07T16:05:00-05:00,100.00,2,
      DYNE,2027-01-07T16:06:00-05:00,,1,cancel
      ZED,2027-01-07T15:00:00-05:00,3.10,1,
      ZED,2027-01-07T15:01:00-05:00,,1,cancel

      """
    write_prints(prints)
    expect reconcile(:dry_run) == CommandResult {
      stdout: """
        Closing prices for 2027-01-07: 4 exceptions
        Trades: 10, cancelled: 5, corrected: 0, excluded: 0

        desk      exceptions  missed  mail
        equities           4       0  would be sent, but this is a dry run

        Assigned: 4
        instrument  kind             close  last_sale  ticks  last_sale_time        desks
        ACME        far_from_close  100.00     100.03      3  2027-01-07T20:59:00Z  equities
        BOLT        far_from_close  100.00     100.04      4  2027-01-07T20:59:00Z  equities
        CORE        only_in_closes  100.00                                          equities
        DYNE        no_last_sale    100.00                                          equities

        Unassigned: none

        """,
    }
  })
}

test "a correction with no corrected time replaces a trade's price, and not its time or its row" {
  with_tool(() => {
    write_closes(closes_csv("ACME BOLT CORE DYNE EDGE"))
    prints = """
      instrument,time,price,trade_id,action
      ACME,2027-01-07T16:30:00-05:00,100.05,1,correct
      ACME,2027-01-07T15:59:00-05:00,110.00,1,
      ACME,2027-01-07T21:10:00Z,100.07,1,correct
      BOLT,2027-01-07T15:30:00-05:00,100.00,1,
      BOLT,2027-01-07T15:59:00-05:00,100.01,1,correct
      BOLT,2027-01-07T20:59:00Z,100.02,1,correct
      CORE,2027-01-07T15:59:00-05:00,100.00,1,
      CORE,2027-01-07T15:59:00-05:00,100.03,2,
      CORE,2027-01-07T15:59:30-05:00,100.09,1,correct
      DYNE,2027-01-07T15:59:00-05:00,99.97,1,
      DYNE,2027-01-07T16:00:00-05:00,100.00,2,
      DYNE,2027-01-07T15:59:59-05:00,100.01,2,correct
      EDGE,2027-01-07T15:58:00-05:00,100.04,1,
      EDGE,2027-01-07T15:59:00-05:00,100.00,2,
      EDGE,2027-01-07T15:59:10-05:00,,2,cancel
      EDGE,2027-01-07T15:59:20-05:00,100.01,2,correct

      """
    write_prints(prints)
    expect reconcile(:dry_run) == CommandResult {
      stdout: """
        Closing prices for 2027-01-07: 5 exceptions
        Trades: 8, cancelled: 1, corrected: 4, excluded: 0

        desk      exceptions  missed  mail
        equities           5       0  would be sent, but this is a dry run

        Assigned: 5
        instrument  kind             close  last_sale  ticks  last_sale_time        desks
        ACME        far_from_close  100.00     100.05      5  2027-01-07T20:59:00Z  equities
        BOLT        stale_print     100.00     100.02      2  2027-01-07T20:30:00Z  equities
        CORE        far_from_close  100.00     100.03      3  2027-01-07T20:59:00Z  equities
        DYNE        far_from_close  100.00      99.97     -3  2027-01-07T20:59:00Z  equities
        EDGE        far_from_close  100.00     100.04      4  2027-01-07T20:58:00Z  equities

        Unassigned: none

        """,
    }
  })
}

test "a correction replaces a trade's whole condition" {
  with_tool(() => {
    write_closes(closes_csv("ACME BOLT CORE"))
    write_desks(desks_json(`["I", "Z"]`))
    prints = """
      instrument,time,price,condition,trade_id,action
      ACME,2027-01-07T15:58:00-05:00,100.00,@,1,
      ACME,2027-01-07T15:59:00-05:00,100.06,@ I,2,
      ACME,2027-01-07T16:15:00-05:00,100.06,,2,correct
      BOLT,2027-01-07T15:58:00-05:00,99.95,@,1,
      BOLT,2027-01-07T15:59:00-05:00,100.00,@,2,
      BOLT,2027-01-07T16:15:00-05:00,100.00,@ Z,2,correct
      CORE,2027-01-07T15:59:00-05:00,100.00,I,1,
      CORE,2027-01-07T16:15:00-05:00,,,1,cancel

      """
    write_prints(prints)
    expect reconcile(:dry_run) == CommandResult {
      stdout: """
        Closing prices for 2027-01-07: 3 exceptions
        Trades: 5, cancelled: 1, corrected: 2, excluded: 1

        desk      exceptions  missed  mail
        equities           3       0  would be sent, but this is a dry run

        Assigned: 3
        instrument  kind             close  last_sale  ticks  last_sale_time        desks
        ACME        far_from_close  100.00     100.06      6  2027-01-07T20:59:00Z  equities
        BOLT        far_from_close  100.00      99.95     -5  2027-01-07T20:58:00Z  equities
        CORE        only_in_closes  100.00                                          equities

        Unassigned: none

        """,
    }
  })
}

test "a cancel's price isn't read, and spaces around an ID, an action or a column don't count" {
  with_tool(() => {
    write_closes(closes_csv("ACME"))
    cancel = "ACME,2027-01-08T09:00:00Z,n/a, T1 , cancel \n"
    write_prints(header.replace(",", " , ") + first_trade + cancel)
    run = reconcile(:dry_run)
    expect run.stdout.contains("\nTrades: 1, cancelled: 1, corrected: 0, excluded: 0\n")
    expect run.stdout.contains("\nACME        only_in_closes")
  })
}

test "a mistake in an amendment, or an ID that's used twice, stops the run" {
  with_tool(() => {
    write_closes(closes_csv("ACME"))
    for (cells, message) in [
      ("100.03,T1,", "ACME has an earlier trade with the same trade_id"),
      ("100.03,T1,bust", "action: must be blank, cancel or correct"),
      ("100.03,T1,Cancel", "action: must be blank, cancel or correct"),
      (", ,cancel", "an amendment needs a trade_id"),
      (`,"",cancel`, "an amendment needs a trade_id"),
      ("100.03,,correct", "an amendment needs a trade_id"),
      (" ,T1,correct", "a correction needs a price"),
      (",T9,correct", "a correction needs a price"),
      ("n/a,T1,correct", "price: must be a number with at most 8 decimal places"),
      (",T2,", "price: is empty, but must be a number with at most 8 decimal places"),
    ] {
      row = "ACME,2027-01-07T15:59:00-05:00,{cells}\n"
      expect_refused("prints.csv", header + first_trade + row, "line 3: {message}")
    }

    expect_refused(
      "prints.csv",
      "{header}{first_trade}ACME,16:10,,T1,cancel\n",
      "line 3: time: must be a date and time, such as 2026-01-02T03:04:05Z",
    )
  })
}

test "an action column needs a trade_id column, which isn't read without one" {
  with_tool(() => {
    write_closes(closes_csv("ACME"))
    expect_refused(
      "prints.csv",
      "instrument,time,price,action\n",
      "the header has no column named trade_id, which an action column needs",
    )

    write_prints(header.replace("action", "note") + first_trade + first_trade)
    run = reconcile(:dry_run)
    expect run.exit_code == 0 and run.stdout.lines()[1] == ""
  })
}

test "an action column is counted even if there are no rows" {
  with_tool(() => {
    write_closes(closes_csv("ACME"))
    write_prints(header)
    expect reconcile(:dry_run, "--accept-incomplete").stdout.lines()[1]
      == "Trades: 0, cancelled: 0, corrected: 0, excluded: 0"
  })
}

test "an instrument with amendments of unknown trades gets one exception for them" {
  with_tool(() => {
    write_closes(closes_csv("ACME BOLT CORE"))
    desks = """
      \{"name": "equities", "address": "equities@firm.example", "tolerance_ticks": 2,
        "rule": "instrument in ('ACME', 'BOLT')"},
      \{"name": "control", "address": "control@firm.example", "tolerance_ticks": 5,
        "rule": "kind = 'unmatched_amendment' and instrument != 'ZED'"}
      """
    write_desks(desks_json(desks: desks))
    prints = """
      instrument,time,price,trade_id,action
      ACME,2027-01-07T15:59:00-05:00,100.03,A1,
      ACME,2027-01-07T15:59:30-05:00,,a1,cancel
      ACME,2027-01-07T15:59:40-05:00,100.00,A2,correct
      BOLT,2027-01-07T15:59:00-05:00,100.00,A1,correct
      CORE,2027-01-07T15:59:00-05:00,100.00,7,
      CORE,2027-01-07T15:59:10-05:00,,07,cancel
      ZED,2027-01-07T15:00:00-05:00,,9,cancel

      """
    write_prints(prints)
    expect reconcile(:dry_run) == CommandResult {
      stdout: """
        Closing prices for 2027-01-07: 6 exceptions
        Trades: 2, cancelled: 0, corrected: 0, excluded: 0

        desk      exceptions  missed  mail
        equities           4       0  would be sent, but this is a dry run
        control            3       0  would be sent, but this is a dry run

        Assigned: 5
        instrument  kind                  close  last_sale  ticks  last_sale_time        desks
        ACME        far_from_close       100.00     100.03      3  2027-01-07T20:59:00Z  equities
        ACME        unmatched_amendment  100.00     100.03      3  2027-01-07T20:59:00Z  equities, control
        BOLT        only_in_closes       100.00                                          equities
        BOLT        unmatched_amendment  100.00                                          equities, control
        CORE        unmatched_amendment  100.00     100.00      0  2027-01-07T20:59:00Z  control

        Unassigned: 1
        instrument  kind                 close  last_sale  ticks  last_sale_time  why
        ZED         unmatched_amendment                                           no rule picks it

        """,
    }

    // The mail counts the unmatched amendments, and a rerun finds their rows in the record.
    expect reconcile(:real_run).exit_code == 0 and reconcile(:real_run).exit_code == 0
    expect mails() is [_, control] and control.contains("Amendment of an unknown trade")
    expect mails()[1].contains("\nCORE,unmatched_amendment,100.00,100.00,0,")
  })
}
