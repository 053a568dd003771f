// The whole command's report and its options.
import server/scenarios { CommandResult, run_command }
import ./harness {
  desks_json, mail_counts, mails_to, reconcile, relay_address, required_options, with_example,
  with_tool, write_closes, write_desks, write_prints,
}

const readme: Str = embed "../README.md"

with scenarios

test "an evening's report" {
  with_example(() => {
    expect reconcile(:real_run) == CommandResult {
      stdout: """
        Closing prices for 2027-01-07: 5 exceptions

        desk      exceptions  missed  mail
        equities           2       0  sent
        oil                2       0  sent
        control            1       0  sent

        Assigned: 4
        instrument  kind             close  last_sale  ticks  last_sale_time        desks
        ACME        far_from_close  100.00     100.03      3  2027-01-07T20:59:58Z  equities
        OIL.A       missing_close               60.00         2027-01-07T19:29:00Z  oil, control
        OIL.B       stale_print      61.20      61.20      0  2027-01-07T16:00:00Z  oil
        QUIET       only_in_closes    7.00                                          equities

        Unassigned: 1
        instrument  kind            close  last_sale  ticks  last_sale_time        why
        ZED         only_in_prints             3.125         2027-01-07T20:00:00Z  no rule picks it

        """,
    }
  })
}

test "README.md shows the report that its example prints" {
  with_example(() => {
    expect readme.contains("```text\n{reconcile(:dry_run).stdout}```")
  })
}

test "the auction's own trade hides no exception" {
  with_tool(() => {
    write_closes("""
      instrument,close,tick_size,auction_time
      ACME,100.00,0.01,2027-01-07T16:00:00-05:00
      BOLT,25.50,0.05,2027-01-07T16:00:00-05:00
      CORE,7.00,0.01,2027-01-07T16:00:00-05:00
      DYNE,40.00,0.01,2027-01-07T16:00:00-05:00

      """)
    write_prints("""
      instrument,time,price
      ACME,2027-01-07T15:59:58-05:00,100.03
      ACME,2027-01-07T21:00:00Z,100.00
      BOLT,2027-01-07T16:00:00-05:00,25.50
      CORE,2027-01-07T11:00:00-05:00,7.01
      CORE,2027-01-07T16:00:00-05:00,7.00
      DYNE,2027-01-07T12:00:00-05:00,41.00
      DYNE,2027-01-07T15:59:59.999999999-05:00,40.02
      DYNE,2027-01-07T16:00:00-05:00,45.00

      """)
    expect reconcile(:dry_run) == CommandResult {
      stdout: """
        Closing prices for 2027-01-07: 3 exceptions

        desk      exceptions  missed  mail
        equities           3       0  would be sent, but this is a dry run

        Assigned: 3
        instrument  kind             close  last_sale  ticks  last_sale_time        desks
        ACME        far_from_close  100.00     100.03      3  2027-01-07T20:59:58Z  equities
        BOLT        no_last_sale     25.50                                          equities
        CORE        stale_print       7.00       7.01      1  2027-01-07T16:00:00Z  equities

        Unassigned: none

        """,
    }

    expect reconcile(:real_run).exit_code == 0
    expect mails_to("equities") is [mail] and mail.contains("No eligible print before the auction")
  })
}

test "a missing close hides none of its instrument's other exceptions" {
  with_tool(() => {
    write_closes("""
      instrument,close,tick_size,auction_time
      ACME,,0.01,2027-01-07T16:00:00-05:00
      BOLT,,,
      CORE,,,2027-01-07T16:00:00-05:00
      DUNE,,,

      """)
    write_prints("""
      instrument,time,price
      ACME,2027-01-07T15:00:00-05:00,100.00
      BOLT,2027-01-07T09:31:00-05:00,25.50
      BOLT,2027-01-07T09:30:00-05:00,25.00
      CORE,2027-01-07T16:05:00-05:00,40.00

      """)
    expect reconcile(:dry_run) == CommandResult {
      stdout: """
        Closing prices for 2027-01-07: 7 exceptions

        desk      exceptions  missed  mail
        equities           7       0  would be sent, but this is a dry run

        Assigned: 7
        instrument  kind            close  last_sale  ticks  last_sale_time        desks
        ACME        missing_close             100.00         2027-01-07T20:00:00Z  equities
        ACME        stale_print               100.00         2027-01-07T20:00:00Z  equities
        BOLT        missing_close              25.50         2027-01-07T14:31:00Z  equities
        CORE        missing_close                                                  equities
        CORE        no_last_sale                                                   equities
        DUNE        missing_close                                                  equities
        DUNE        only_in_closes                                                 equities

        Unassigned: none

        """,
    }
  })
}

test "a difference is judged by the desks that pick it, or else by the firm's tolerance" {
  with_tool(() => {
    write_closes("""
      instrument,close,tick_size,auction_time
      ACME,100.00,0.01,2027-01-07T16:00:00-05:00
      BOLT,100.00,0.01,2027-01-07T16:00:00-05:00
      OIL.A,100.00,0.01,2027-01-07T16:00:00-05:00
      OIL.B,100.00,0.01,2027-01-07T16:00:00-05:00
      OIL.C,100.00,0.01,2027-01-07T16:00:00-05:00

      """)
    write_prints("""
      instrument,time,price
      ACME,2027-01-07T15:59:00-05:00,100.05
      BOLT,2027-01-07T15:59:00-05:00,99.94
      OIL.A,2027-01-07T15:59:00-05:00,100.02
      OIL.B,2027-01-07T15:59:00-05:00,100.03
      OIL.C,2027-01-07T15:59:00-05:00,99.89

      """)
    desks = """
      \{"name": "oil", "address": "oil@firm.example", "tolerance_ticks": 2,
        "rule": "instrument starts_with 'oil.'"},
      \{"name": "risk", "address": "risk@firm.example", "tolerance_ticks": 10,
        "rule": "instrument like 'OIL%'"},
      \{"name": "idle", "address": "idle@firm.example", "tolerance_ticks": 0,
        "rule": "instrument = 'acme' or instrument in ()"}
      """
    write_desks(desks_json(desks: desks).replace("900,", `900, "unassigned_tolerance_ticks": 5,`))
    expect reconcile(:dry_run) == CommandResult {
      stdout: """
        Closing prices for 2027-01-07: 3 exceptions

        desk  exceptions  missed  mail
        oil            2       0  would be sent, but this is a dry run
        risk           1       0  would be sent, but this is a dry run
        idle           0       0  would be sent, but this is a dry run

        Assigned: 2
        instrument  kind             close  last_sale  ticks  last_sale_time        desks
        OIL.B       far_from_close  100.00     100.03      3  2027-01-07T20:59:00Z  oil
        OIL.C       far_from_close  100.00      99.89    -11  2027-01-07T20:59:00Z  oil, risk

        Unassigned: 1
        instrument  kind             close  last_sale  ticks  last_sale_time        why
        BOLT        far_from_close  100.00      99.94     -6  2027-01-07T20:59:00Z  no rule picks it

        """,
    }
  })
}

test "a part of a tick counts as a whole one, whatever the tick's size or the price's sign" {
  with_tool(() => {
    write_closes("""
      instrument,close,tick_size,auction_time
      ACME,100,0.01,2027-01-07T16:00:00-05:00
      BOLT,100,0.01,2027-01-07T16:00:00-05:00
      BOND,110.5,0.015625,2027-01-07T16:00:00-05:00
      OIL,-37.63,0.01,2027-01-07T16:00:00-05:00

      """)
    write_prints("""
      instrument,time,price
      ACME,2027-01-07T15:59:00.25-05:00,100.02000001
      BOLT,2027-01-07T15:59:00-05:00,100.015
      BOND,2027-01-07T15:59:00-05:00,110.453125
      OIL,2027-01-07T15:59:00-05:00,0.01

      """)
    expect reconcile(:dry_run) == CommandResult {
      stdout: """
        Closing prices for 2027-01-07: 3 exceptions

        desk      exceptions  missed  mail
        equities           3       0  would be sent, but this is a dry run

        Assigned: 3
        instrument  kind             close     last_sale  ticks  last_sale_time           desks
        ACME        far_from_close  100.00  100.02000001      3  2027-01-07T20:59:00.25Z  equities
        BOND        far_from_close  110.50    110.453125     -3  2027-01-07T20:59:00Z     equities
        OIL         far_from_close  -37.63          0.01   3764  2027-01-07T20:59:00Z     equities

        Unassigned: none

        """,
    }
  })
}

test "a dry run mails nobody, and doesn't keep the real run from mailing" {
  with_example(() => {
    relay = each("", "--relay {relay_address()}")
    dry = run_command("{required_options()} {relay} --dry-run")
    expect dry.exit_code == 0 and mail_counts() == [0, 0, 0]
    expect reconcile(:real_run).stdout
      == dry.stdout.replace("would be sent, but this is a dry run", "sent")
    expect mail_counts() == [1, 1, 1]
  })
}

test "a real run needs a relay" {
  with_example(() => {
    run = run_command(required_options())
    expect run.exit_code == 2 and run.stderr.contains("--relay is needed")
  })
}

test "a login is used only for the host that it names" {
  with_example(() => {
    relay = relay_address()
    options = "{required_options()} --relay {relay}"
    wrong = run_command("SMTP_LOGIN=ann:hunter2@other.example {options}")
    expect wrong.exit_code == 2 and not wrong.stderr.contains("hunter2")
    expect mail_counts() == [0, 0, 0]

    expect run_command("SMTP_LOGIN=ann:hunter2@{relay.cut(':').0} {options}").exit_code == 0
    expect mail_counts() == [1, 1, 1]
  })
}
