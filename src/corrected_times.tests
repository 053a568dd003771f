// The whole command, on corrections that give a trade another time.
import server/scenarios { CommandResult }
import ./harness {
  closes_csv, desks_json, expect_refused, mails, reconcile, with_tool, write_closes, write_desks,
  write_prints,
}

const three_closes = closes_csv("ACME,100.00 BOLT,25.50 CORE,40.00")
const header = "instrument,time,price,condition,trade_id,action,corrected_time\n"

with scenarios

test "a corrected time decides which trade is the last sale" {
  with_tool(() => {
    write_closes(three_closes)
    prints = """
      instrument,time,price,condition,trade_id,action,corrected_time
      ACME,2027-01-07T15:58:00-05:00,100.01,@,1,,
      ACME,2027-01-07T15:59:00-05:00,101.50,@,2,,
      ACME,2027-01-07T16:10:00-05:00,101.50,@,2,correct,2027-01-07T10:59:00-05:00
      BOLT,2027-01-07T14:59:00-05:00,25.50,@,1,,
      BOLT,2027-01-07T16:11:00-05:00,25.50,@,1,correct,2027-01-07T15:59:00-05:00
      CORE,2027-01-07T16:12:00-05:00,40.10,@,1,correct,2027-01-07T15:59:30-05:00
      CORE,2027-01-07T11:00:00-05:00,40.30,@,1,,
      CORE,2027-01-07T15:59:00-05:00,40.00,@,2,,

      """
    write_prints(prints)
    expect reconcile(:dry_run) == CommandResult {
      stdout: """
        Closing prices for 2027-01-07: 1 exception
        Trades: 5, cancelled: 0, corrected: 3, excluded: 0

        desk      exceptions  missed  mail
        equities           1       0  would be sent, but this is a dry run

        Assigned: 1
        instrument  kind            close  last_sale  ticks  last_sale_time        desks
        CORE        far_from_close  40.00      40.10     10  2027-01-07T20:59:30Z  equities

        Unassigned: none

        """,
    }
  })
}

test "a corrected time, at any offset and on any day, decides whether a last sale is stale" {
  with_tool(() => {
    write_closes(three_closes)
    prints = """
      instrument,time,price,condition,trade_id,action,corrected_time
      ACME,2027-01-07T15:59:00-05:00,100.00,@,1,,
      ACME,2027-01-07T16:10:00-05:00,100.00,@,1,correct,2027-01-07T20:45:00Z
      BOLT,2027-01-07T15:59:00-05:00,25.50,@,1,,
      BOLT,2027-01-07T16:10:00-05:00,25.50,@,1,correct,2027-01-07T21:44:59+01:00
      CORE,2027-01-07T15:59:00-05:00,40.00,@,1,,
      CORE,2027-01-07T16:10:00-05:00,40.00,@,1,correct,2027-01-06T15:59:00-05:00

      """
    write_prints(prints)
    expect reconcile(:dry_run) == CommandResult {
      stdout: """
        Closing prices for 2027-01-07: 2 exceptions
        Trades: 3, cancelled: 0, corrected: 3, excluded: 0

        desk      exceptions  missed  mail
        equities           2       0  would be sent, but this is a dry run

        Assigned: 2
        instrument  kind         close  last_sale  ticks  last_sale_time        desks
        BOLT        stale_print  25.50      25.50      0  2027-01-07T20:44:59Z  equities
        CORE        stale_print  40.00      40.00      0  2027-01-06T20:59:00Z  equities

        Unassigned: none

        """,
    }
  })
}

test "the winning correction goes by time and then by row, and only its corrected time counts" {
  with_tool(() => {
    write_closes(three_closes)
    prints = """
      instrument,time,price,condition,trade_id,action,corrected_time
      ACME,2027-01-07T15:50:00-05:00,100.00,@,1,,
      ACME,2027-01-07T16:20:00-05:00,100.10,@,1,correct,2027-01-07T15:52:00-05:00
      ACME,2027-01-07T16:10:00-05:00,100.20,@,1,correct,2027-01-07T15:58:00-05:00
      BOLT,2027-01-07T15:50:00-05:00,25.50,@,1,,
      BOLT,2027-01-07T16:10:00-05:00,25.50,@,1,correct,2027-01-07T15:58:00-05:00
      BOLT,2027-01-07T16:20:00-05:00,25.60,@,1,correct,
      CORE,2027-01-07T15:50:00-05:00,40.00,@,1,,
      CORE,2027-01-07T16:10:00-05:00,40.20,@,1,correct,2027-01-07T15:58:00-05:00
      CORE,2027-01-07T16:10:00-05:00,40.10,@,1,correct,2027-01-07T15:53:00-05:00

      """
    write_prints(prints)
    expect reconcile(:dry_run) == CommandResult {
      stdout: """
        Closing prices for 2027-01-07: 3 exceptions
        Trades: 3, cancelled: 0, corrected: 3, excluded: 0

        desk      exceptions  missed  mail
        equities           3       0  would be sent, but this is a dry run

        Assigned: 3
        instrument  kind             close  last_sale  ticks  last_sale_time        desks
        ACME        far_from_close  100.00     100.10     10  2027-01-07T20:52:00Z  equities
        BOLT        far_from_close   25.50      25.60     10  2027-01-07T20:50:00Z  equities
        CORE        far_from_close   40.00      40.10     10  2027-01-07T20:53:00Z  equities

        Unassigned: none

        """,
    }
  })
}

test "a trade that's given another time keeps its row for ties, and may be moved to the auction" {
  with_tool(() => {
    write_closes(three_closes)
    prints = """
      instrument,time,price,condition,trade_id,action,corrected_time
      ACME,2027-01-07T15:00:00-05:00,100.50,@,1,,
      ACME,2027-01-07T15:59:00-05:00,100.10,@,2,,
      ACME,2027-01-07T16:10:00-05:00,100.50,@,1,correct,2027-01-07T15:59:00-05:00
      BOLT,2027-01-07T16:10:00-05:00,25.90,@,2,correct,2027-01-07T15:59:00-05:00
      BOLT,2027-01-07T15:59:00-05:00,25.60,@,1,,
      BOLT,2027-01-07T15:00:00-05:00,25.90,@,2,,
      CORE,2027-01-07T15:59:00-05:00,40.00,@,1,,
      CORE,2027-01-07T16:10:00-05:00,40.00,@,1,correct,2027-01-07T16:00:00-05:00

      """
    write_prints(prints)
    expect reconcile(:dry_run) == CommandResult {
      stdout: """
        Closing prices for 2027-01-07: 3 exceptions
        Trades: 5, cancelled: 0, corrected: 3, excluded: 0

        desk      exceptions  missed  mail
        equities           3       0  would be sent, but this is a dry run

        Assigned: 3
        instrument  kind             close  last_sale  ticks  last_sale_time        desks
        ACME        far_from_close  100.00     100.10     10  2027-01-07T20:59:00Z  equities
        BOLT        far_from_close   25.50      25.90     40  2027-01-07T20:59:00Z  equities
        CORE        no_last_sale     40.00                                          equities

        Unassigned: none

        """,
    }
  })
}

test "a corrected time isn't read on a trade or a cancel, and revives no trade" {
  with_tool(() => {
    write_closes(three_closes)
    write_desks(desks_json(`["I"]`))
    prints = """
      instrument,time,price,condition,trade_id,action,corrected_time
      ACME,2027-01-07T15:55:00-05:00,100.10,@,1,,n/a
      ACME,2027-01-07T15:00:00-05:00,101.00,@,2,,
      ACME,2027-01-07T16:05:00-05:00,,,2,cancel,n/a
      ACME,2027-01-07T16:10:00-05:00,101.00,@,2,correct,2027-01-07T15:59:00-05:00
      BOLT,2027-01-07T15:55:00-05:00,25.60,@,1,,2027-01-07T09:30:00-05:00
      BOLT,2027-01-07T15:00:00-05:00,26.00,@,2,,
      BOLT,2027-01-07T16:10:00-05:00,26.00,@ I,2,correct,2027-01-07T15:59:00-05:00
      CORE,2027-01-07T15:55:00-05:00,40.00,@,1,,
      CORE,2027-01-07T16:10:00-05:00,41.00,@,9,correct,2027-01-07T15:59:00-05:00

      """
    write_prints(prints)
    expect reconcile(:dry_run) == CommandResult {
      stdout: """
        Closing prices for 2027-01-07: 3 exceptions
        Trades: 5, cancelled: 1, corrected: 1, excluded: 1

        desk      exceptions  missed  mail
        equities           3       0  would be sent, but this is a dry run

        Assigned: 3
        instrument  kind                  close  last_sale  ticks  last_sale_time        desks
        ACME        far_from_close       100.00     100.10     10  2027-01-07T20:55:00Z  equities
        BOLT        far_from_close        25.50      25.60     10  2027-01-07T20:55:00Z  equities
        CORE        unmatched_amendment   40.00      40.00      0  2027-01-07T20:55:00Z  equities

        Unassigned: none

        """,
    }
  })
}

test "a trade that was printed at or after the auction isn't the last sale, whatever time it's given" {
  with_tool(() => {
    write_closes(closes_csv("ACME BOLT"))
    late = each("16:00:00", "16:01:00")
    rows = """
      ACME,2027-01-07T15:58:00-05:00,100.03,@,1,,
      ACME,2027-01-07T{late}-05:00,100.00,@,2,,
      ACME,2027-01-07T16:10:00-05:00,100.00,@,2,correct,2027-01-07T15:59:00-05:00
      BOLT,2027-01-07T{late}-05:00,100.00,@,1,,
      BOLT,2027-01-07T16:10:00-05:00,100.00,@,1,correct,2027-01-07T15:59:00-05:00

      """
    write_prints(header + rows)
    expect reconcile(:dry_run) == CommandResult {
      stdout: """
        Closing prices for 2027-01-07: 4 exceptions
        Trades: 3, cancelled: 0, corrected: 2, excluded: 0

        desk      exceptions  missed  mail
        equities           4       0  would be sent, but this is a dry run

        Assigned: 4
        instrument  kind                   close  last_sale  ticks  last_sale_time        desks
        ACME        far_from_close        100.00     100.03      3  2027-01-07T20:58:00Z  equities
        ACME        moved_before_auction  100.00     100.03      3  2027-01-07T20:58:00Z  equities
        BOLT        no_last_sale          100.00                                          equities
        BOLT        moved_before_auction  100.00                                          equities

        Unassigned: none

        """,
    }
  })
}

test "the mail shows the corrected time, and spaces around it or its column's name don't count" {
  with_tool(() => {
    write_closes(closes_csv("ACME BOLT"))
    rows = """
      ACME,2027-01-07T14:59:00-05:00,100.00,@,1,,
      ACME,2027-01-07T16:10:00-05:00,100.03,@,1,correct, 2027-01-07T15:59:00.25-05:00\t
      BOLT,2027-01-07T15:58:00-05:00,100.00,@,1,,
      BOLT,2027-01-07T16:10:00-05:00,100.04,@,1,correct,{each(" ", `""`)}

      """
    write_prints(header.replace(",", " , ") + rows)
    expect reconcile(:real_run).exit_code == 0
    expect mails() is [mail]
      and mail.contains("\nACME,far_from_close,100.00,100.03,3,2027-01-07T20:59:00.25Z,")
      and mail.contains("\nBOLT,far_from_close,100.00,100.04,4,2027-01-07T20:58:00Z,")
  })
}

test "with no action column, corrected times aren't read" {
  with_tool(() => {
    write_closes(closes_csv("ACME"))
    prints = """
      instrument,time,price,corrected_time
      ACME,2027-01-07T15:59:00-05:00,100.10,2027-01-07T10:00:00-05:00
      ACME,2027-01-07T15:58:00-05:00,100.00,n/a

      """
    write_prints(prints)
    expect reconcile(:dry_run) == CommandResult {
      stdout: """
        Closing prices for 2027-01-07: 1 exception

        desk      exceptions  missed  mail
        equities           1       0  would be sent, but this is a dry run

        Assigned: 1
        instrument  kind             close  last_sale  ticks  last_sale_time        desks
        ACME        far_from_close  100.00     100.10     10  2027-01-07T20:59:00Z  equities

        Unassigned: none

        """,
    }
  })
}

test "an unreadable corrected time stops the run, even if its correction loses or has no trade" {
  with_tool(() => {
    write_closes(closes_csv("ACME"))
    unreadable_time = "corrected_time: must be a date and time, such as 2026-01-02T03:04:05Z"
    for (cells, message) in [
      ("100.00,@,1,correct,15:58", unreadable_time),
      ("100.00,@,9,correct,15:58", unreadable_time),
      ("100.00,@,1,correct,2027-01-07T15:58:00", unreadable_time),
      (",@,1,correct,2027-01-07T15:58:00-05:00", "a correction needs a price"),
    ] {
      rows = """
        ACME,2027-01-07T15:59:00-05:00,100.00,@,1,,
        ACME,2027-01-07T16:10:00-05:00,{cells}
        ACME,2027-01-07T16:20:00-05:00,100.00,@,1,correct,2027-01-07T15:58:00-05:00

        """
      expect_refused("prints.csv", header + rows, "line 3: {message}")
    }
  })
}

test "a trade that's corrected to before its auction doesn't vanish" {
  with_tool(() => {
    write_closes(closes_csv("ACME"))
    rows = """
      ACME,2027-01-07T15:58:00-05:00,100.00,@,1,,
      ACME,2027-01-07T16:05:00-05:00,101.00,@,2,,
      ACME,2027-01-07T16:10:00-05:00,101.00,@,2,correct,2027-01-07T15:59:00-05:00

      """
    write_prints(header + rows)
    expect reconcile(:dry_run).stdout.contains(
      "\nACME        moved_before_auction  100.00     100.00      0  2027-01-07T20:58:00Z  equities\n"
    )
  })
}

test "an instrument with a trade that's moved to before its auction gets one exception for that" {
  with_tool(() => {
    write_closes(closes_csv("ACME,100.00 BOLT,25.50 CORE,40.00 DUNE,10.00 ECHO,60.00"))
    desks = """
      \{"name": "equities", "address": "equities@firm.example", "tolerance_ticks": 2,
        "rule": "kind != 'moved_before_auction'"},
      \{"name": "control", "address": "control@firm.example", "tolerance_ticks": 500,
        "rule": "kind = 'moved_before_auction' and instrument != 'ECHO'"}
      """
    write_desks(desks_json(`["I"]`, desks))
    prints = """
      instrument,time,price,condition,trade_id,action,corrected_time
      ACME,2027-01-07T15:58:00-05:00,100.00,@,1,,
      ACME,2027-01-07T16:05:00-05:00,101.00,@,2,,
      ACME,2027-01-07T16:10:00-05:00,101.00,@,2,correct,2027-01-07T15:59:00-05:00
      BOLT,2027-01-07T15:58:00-05:00,25.50,@,1,,
      BOLT,2027-01-07T16:05:00-05:00,26.00,@,2,,
      BOLT,2027-01-07T16:10:00-05:00,26.00,@,2,correct,2027-01-07T15:57:59-05:00
      BOLT,2027-01-07T16:06:00-05:00,26.00,@,3,,
      BOLT,2027-01-07T16:11:00-05:00,26.00,@,3,correct,2027-01-07T16:00:00-05:00
      CORE,2027-01-07T16:00:00-05:00,40.00,@,1,,
      CORE,2027-01-07T16:10:00-05:00,40.00,@,1,correct,2027-01-07T11:00:00-05:00
      CORE,2027-01-07T16:01:00-05:00,40.20,@,2,,
      CORE,2027-01-07T16:11:00-05:00,40.20,@,2,correct,2027-01-07T15:59:00-05:00
      DUNE,2027-01-07T15:58:00-05:00,10.00,@,1,,
      DUNE,2027-01-07T16:05:00-05:00,11.00,@,2,,
      DUNE,2027-01-07T16:10:00-05:00,11.00,I,2,correct,2027-01-07T15:59:00-05:00
      DUNE,2027-01-07T16:06:00-05:00,11.00,@,3,,
      DUNE,2027-01-07T16:11:00-05:00,11.00,@,3,correct,2027-01-07T15:59:00-05:00
      DUNE,2027-01-07T16:12:00-05:00,,,3,cancel,
      ECHO,2027-01-07T16:10:00-05:00,60.00,@,2,correct,2027-01-07T15:58:00-05:00
      ECHO,2027-01-07T16:05:00-05:00,60.00,@,2,,
      ECHO,2027-01-07T15:58:00-05:00,60.05,@,1,,

      """
    write_prints(prints)
    expect reconcile(:dry_run) == CommandResult {
      stdout: """
        Closing prices for 2027-01-07: 5 exceptions
        Trades: 12, cancelled: 1, corrected: 7, excluded: 1

        desk      exceptions  missed  mail
        equities           2       0  would be sent, but this is a dry run
        control            2       0  would be sent, but this is a dry run

        Assigned: 4
        instrument  kind                   close  last_sale  ticks  last_sale_time        desks
        ACME        moved_before_auction  100.00     100.00      0  2027-01-07T20:58:00Z  control
        CORE        no_last_sale           40.00                                          equities
        CORE        moved_before_auction   40.00                                          control
        ECHO        far_from_close         60.00      60.05      5  2027-01-07T20:58:00Z  equities

        Unassigned: 1
        instrument  kind                  close  last_sale  ticks  last_sale_time        why
        ECHO        moved_before_auction  60.00      60.05      5  2027-01-07T20:58:00Z  no rule picks it

        """,
    }

    // The mail counts the moved trades, and a rerun finds their rows in the record.
    expect reconcile(:real_run).exit_code == 0 and reconcile(:real_run).exit_code == 0
    expect mails() is [_, control] and control.contains("Trade moved to before the auction      2")
    expect mails()[1].contains("\nACME,moved_before_auction,100.00,100.00,0,2027-01-07T20:58:00Z,")
  })
}
