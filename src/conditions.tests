import server/scenarios { CommandResult }
import ./harness {
  closes_csv, desks_json, expect_refused, reconcile, with_tool, write_closes, write_desks,
  write_prints,
}

with scenarios

test "a listed code excludes a print, wherever it is among the others" {
  expect is_excluded(each("I", "@ I", "Z F", "@  I  F", "@\tI"), ["I", "Z"])
}

test "codes match whole and exactly" {
  expect not is_excluded(each("", "@", "i", "II", "IZ", "@I", "I,Z", "Q"), ["I", "Z", "QQ"])
}

test "an excluded trade is never the last sale, but shows that its instrument traded" {
  with_tool(() => {
    write_closes(closes_csv("ACME BOLT CORE DYNE EDGE FLUX"))
    write_desks(desks_json(`["I", "Z", "6"]`))
    prints = """
      instrument,time,price,condition
      ACME,2027-01-07T15:59:50-05:00,100.01,@
      ACME,2027-01-07T15:59:58-05:00,104.00,@ I
      BOLT,2027-01-07T15:30:00-05:00,100.00,
      BOLT,2027-01-07T15:59:00-05:00,100.00,Z F
      CORE,2027-01-07T15:59:00-05:00,100.00,I
      DYNE,2027-01-07T15:59:00-05:00,100.05,i II
      EDGE,2027-01-07T15:59:30-05:00,99.96,@
      EDGE,2027-01-07T15:59:59-05:00,100.00,6
      FLUX,2027-01-07T15:59:00-05:00,100.00,
      FLUX,2027-01-07T16:10:00-05:00,120.00,Z
      ZED,2027-01-07T15:00:00-05:00,3.10,I

      """
    write_prints(prints)
    expect reconcile(:dry_run) == CommandResult {
      stdout: """
        Closing prices for 2027-01-07: 5 exceptions
        Trades: 11, cancelled: 0, corrected: 0, excluded: 6

        desk      exceptions  missed  mail
        equities           5       0  would be sent, but this is a dry run

        Assigned: 5
        instrument  kind             close  last_sale  ticks  last_sale_time        desks
        BOLT        stale_print     100.00     100.00      0  2027-01-07T20:30:00Z  equities
        CORE        no_last_sale    100.00                                          equities
        DYNE        far_from_close  100.00     100.05      5  2027-01-07T20:59:00Z  equities
        EDGE        far_from_close  100.00      99.96     -4  2027-01-07T20:59:30Z  equities
        ZED         only_in_prints                                                  equities

        Unassigned: none

        """,
    }
  })
}

test "with no code listed, conditions change nothing" {
  with_tool(() => {
    write_closes(closes_csv("ACME"))
    write_desks(desks_json(each(none, "[]")))
    row = "ACME,2027-01-07T15:59:00-05:00,100.03"
    write_prints("instrument,time,price\n{row}\n")
    plain = reconcile(:dry_run)
    expect plain.exit_code == 0 and plain.stdout.lines()[1] == ""
    write_prints("instrument,time,price,condition\n{row},I\n")
    expect reconcile(:dry_run) == plain
  })
}

test "listed codes need a condition column, and can't be blank" {
  with_tool(() => {
    write_closes(closes_csv("ACME"))
    write_desks(desks_json(`["I"]`))
    prints = "instrument,time,price\n{each("ACME,2027-01-07T15:59:00-05:00,100.03\n", "")}"
    expect_refused(
      "prints.csv",
      prints,
      "the header has no column named condition, which excluded_conditions needs",
    )

    expect_refused(
      "desks.json",
      desks_json(`[""]`),
      `"excluded_conditions[0]": can't be blank or hold a space`,
    )
  })
}
