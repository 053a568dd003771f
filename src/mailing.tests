// Each desk gets its one mail, and no exception is lost, whatever changes or fails between runs.
import tasks
import server/scenarios { CommandResult, OutgoingCall, set_disk_fault, set_peer, wait, write_file }
import ./harness {
  Mode, closes_csv, desks_json, example_closes, example_desk_names, example_desks, example_prints,
  mail_counts, mails, mails_to, reconcile, with_example, with_files, with_tool, write_closes,
  write_desks, write_prints,
}

const instruments_owed: List<List<Text>> = [["ACME", "QUIET"], ["OIL.A", "OIL.B"], ["OIL.A"]]

with scenarios

fn instruments_in(call: OutgoingCall) -> List<Text> {
  instruments: List<Text> = ["ACME", "BOLT", "OIL.A", "OIL.B", "QUIET", "ZED"]
  instruments.filter(name => call.contains("\n{name},"))
}

fn unassigned_section(run: CommandResult) -> Text {
  run.stdout.cut_text("\nUnassigned: ").1 else panic("every report has that section")
}

test "each desk gets one mail, with only its own exceptions" {
  with_example(() => {
    _ = reconcile(:real_run)
    expect mail_counts() == [1, 1, 1]
    expect example_desk_names.map(desk => instruments_in(mails_to(desk)[0])) == instruments_owed
  })
}

test "a rerun mails nobody, and the next day's run mails everybody" {
  with_example(() => {
    first = reconcile(:real_run)
    again = reconcile(:real_run)
    expect again.exit_code == 0 and again.stdout.count("already sent at") == 3
    expect unassigned_section(again) == unassigned_section(first)
    expect mail_counts() == [1, 1, 1]

    write_closes(example_closes.replace("-01-07", "-01-08"))
    write_prints(example_prints.replace("-01-07", "-01-08"))
    expect reconcile(:real_run, day: "2027-01-08").exit_code == 0
    expect mail_counts() == [2, 2, 2]
  })
}

test "an exception that comes up after its desk was mailed is unassigned" {
  with_example(() => {
    _ = reconcile(:real_run)
    write_closes(example_closes.replace("25.50", "26.50"))
    again = reconcile(:real_run)
    expect again.exit_code == 1 and again.stdout.contains("equities           3       1  already")
    expect unassigned_section(again).lines()[2]
      == "BOLT        far_from_close  26.50      25.40    -22  2027-01-07T20:59:00Z  hasn't reached equities"
    expect mail_counts() == [1, 1, 1]
  })
}

test "a desk whose address is corrected hasn't got the mail that went to the wrong one" {
  with_example(() => {
    write_desks(example_desks.replace("oil@", "oli@"))
    _ = reconcile(:real_run)
    write_desks(example_desks)
    again = reconcile(:real_run)
    expect again.exit_code == 1
    expect unassigned_section(again).lines()[2].words().list().join(" ")
      == "OIL.B stale_print 61.20 61.20 0 2027-01-07T16:00:00Z hasn't reached oil"
    expect again.stdout.contains(
      "READDRESSED, and won't be sent again: its mail was for oli@firm.example\n"
    )
    expect mail_counts() == [1, 0, 1]

    // README.md says that a new name gets it its mail.
    write_desks(example_desks.replace(`"oil"`, `"oil-2"`))
    expect reconcile(:real_run).exit_code == 0 and mail_counts() == [1, 1, 1]
  })
}

test "a desk that takes another's name hasn't got that desk's mail" {
  with_example(() => {
    _ = reconcile(:real_run)
    renamed = example_desks.replace(`"oil"`, `"energy"`)
    write_desks(renamed.replace(`"control"`, `"oil"`).replace("control@", "gas@"))
    again = reconcile(:real_run)
    expect again.exit_code == 1
    expect again.stdout.lines()
      .any(line => line.starts_with("OIL.A ") and line.ends_with("  energy"))
    expect mail_counts() == [1, 1, 1] and mails_to("gas").is_empty()
  })
}

test "two desks that were mailed at each other's address haven't got their exceptions" {
  with_example(() => {
    write_closes("""
      instrument,close,tick_size,auction_time
      ACME,100.00,0.01,2027-01-07T16:00:00-05:00
      OIL,50.00,0.01,2027-01-07T16:00:00-05:00

      """)
    write_prints("""
      instrument,time,price
      ACME,2027-01-07T15:59:00-05:00,101.00
      OIL,2027-01-07T15:59:00-05:00,51.00

      """)
    write_file(
      "record/2027-01-07.eq.json",
      `{"desk":"eq","address":"oil@firm.example","at":"2027-01-07T22:00:00Z","is_confirmed":true,`
        + `"rows":[["ACME","far_from_close","100.00","101.00","100","2027-01-07T20:59:00Z"]]}`,
    )
    write_file(
      "record/2027-01-07.oil.json",
      `{"desk":"oil","address":"eq@firm.example","at":"2027-01-07T22:00:01Z","is_confirmed":true,`
        + `"rows":[["OIL","far_from_close","50.00","51.00","100","2027-01-07T20:59:00Z"]]}`,
    )
    desks = """
      \{"name": "eq2", "address": "eq@firm.example", "tolerance_ticks": 2,
        "rule": "instrument = 'ACME'"},
      \{"name": "oil2", "address": "oil@firm.example", "tolerance_ticks": 2,
        "rule": "instrument = 'OIL'"}
      """
    write_desks(desks_json(desks: desks))
    run = reconcile(each(Mode.all))
    expect run.exit_code == 1 and mails().is_empty()
    expect run.stdout == """
      Closing prices for 2027-01-07: 2 exceptions

      desk  exceptions  missed  mail
      eq2            1       1  already sent at 2027-01-07T22:00:01.000Z
      oil2           1       1  already sent at 2027-01-07T22:00:00.000Z

      Assigned: none

      Unassigned: 2
      instrument  kind             close  last_sale  ticks  last_sale_time        why
      ACME        far_from_close  100.00     101.00    100  2027-01-07T20:59:00Z  hasn't reached eq2
      OIL         far_from_close   50.00      51.00    100  2027-01-07T20:59:00Z  hasn't reached oil2

      """
  })
}

test "the report says what each of the day's entries means for its desk" {
  with_tool(() => {
    write_closes(closes_csv("ACME BOLT CORE DUNE ECHO"))
    write_prints("""
      instrument,time,price
      ACME,2027-01-07T15:59:00-05:00,101.00
      BOLT,2027-01-07T15:59:00-05:00,101.00
      CORE,2027-01-07T15:59:00-05:00,101.00
      DUNE,2027-01-07T15:59:00-05:00,101.00
      ECHO,2027-01-07T15:59:00-05:00,101.00

      """)
    desks = """
      \{"name": "eq", "address": "eq@firm.example", "tolerance_ticks": 2,
        "rule": "instrument in ('ACME', 'BOLT')"},
      \{"name": "oil", "address": "oil@firm.example", "tolerance_ticks": 2,
        "rule": "instrument = 'CORE'"},
      \{"name": "gas", "address": "gas@firm.example", "tolerance_ticks": 2,
        "rule": "instrument = 'DUNE'"},
      \{"name": "metals", "address": "metals@firm.example", "tolerance_ticks": 2,
        "rule": "instrument = 'ECHO'"}
      """
    write_desks(desks_json(desks: desks))
    write_file(
      "record/2027-01-07.eq.json",
      `{"desk":"eq","address":"eq@firm.example","at":"2027-01-07T22:00:00Z","is_confirmed":true,`
        + `"rows":[["ACME","far_from_close","100.00","101.00","100","2027-01-07T20:59:00Z"],`
        + `["BOLT","far_from_close","100.00","102.00","200","2027-01-07T20:59:00Z"]]}`,
    )
    write_file(
      "record/2027-01-07.oil.json",
      `{"desk":"oil","address":"oil@firm.example","at":"2027-01-07T22:00:00Z",`
        + `"is_confirmed":false,`
        + `"rows":[["CORE","far_from_close","100.00","101.00","100","2027-01-07T20:59:00Z"]]}`,
    )
    write_file(
      "record/2027-01-07.gas.json",
      `{"desk":"gas","address":"gsa@firm.example","at":"2027-01-07T22:00:00Z",`
        + `"is_confirmed":true,`
        + `"rows":[["DUNE","far_from_close","100.00","101.00","100","2027-01-07T20:59:00Z"]]}`,
    )
    write_file(
      "record/2027-01-06.metals.json",
      `{"desk":"metals","address":"metals@firm.example","at":"2027-01-06T22:00:00Z",`
        + `"is_confirmed":true,"rows":[]}`,
    )
    run = reconcile(:dry_run)
    expect run.exit_code == 1
    expect run.stdout == """
      Closing prices for 2027-01-07: 5 exceptions

      desk    exceptions  missed  mail
      eq               2       1  already sent at 2027-01-07T22:00:00.000Z
      oil              1       1  UNCONFIRMED, and won't be sent again: a run at 2027-01-07T22:00:00.000Z may have sent it
      gas              1       1  READDRESSED, and won't be sent again: its mail was for gsa@firm.example
      metals           1       0  would be sent, but this is a dry run

      Assigned: 2
      instrument  kind             close  last_sale  ticks  last_sale_time        desks
      ACME        far_from_close  100.00     101.00    100  2027-01-07T20:59:00Z  eq
      ECHO        far_from_close  100.00     101.00    100  2027-01-07T20:59:00Z  metals

      Unassigned: 3
      instrument  kind             close  last_sale  ticks  last_sale_time        why
      BOLT        far_from_close  100.00     101.00    100  2027-01-07T20:59:00Z  hasn't reached eq
      CORE        far_from_close  100.00     101.00    100  2027-01-07T20:59:00Z  hasn't reached oil
      DUNE        far_from_close  100.00     101.00    100  2027-01-07T20:59:00Z  hasn't reached gas

      """
  })
}

test "a desk isn't credited with a difference that's now within its tolerance" {
  with_example(() => {
    _ = reconcile(:real_run)
    strict = `{"name": "strict", "address": "strict@firm.example", "tolerance_ticks": 2,`
      + `"rule": "instrument = 'ACME'"},`
    loosened = example_desks.replace(`"tolerance_ticks": 2`, `"tolerance_ticks": 3`)
    write_desks(loosened.replace(`"desks": [`, `"desks": [` + strict))
    set_peer("relay", :down)
    expect unassigned_section(reconcile(:real_run)).lines()[2].words().list().join(" ")
      == "ACME far_from_close 100.00 100.03 3 2027-01-07T20:59:58Z hasn't reached strict"
  })
}

test "a mail that the relay didn't take is sent by the next run" {
  with_example(() => {
    set_peer("relay", each(:down, :status(451), :status(550)))
    failed = reconcile(:real_run)
    expect failed.exit_code == 1 and failed.stdout.count("NOT SENT") == 3
    expect unassigned_section(failed).starts_with("5\n")

    set_peer("relay", :ok)
    expect reconcile(:real_run).exit_code == 0
    expect mail_counts() == [1, 1, 1]
  })
}

test "a mail that the relay may have taken is never sent again" {
  with_example(() => {
    set_peer("relay", each(:drop, :stall))
    first = reconcile(:real_run)
    set_peer("relay", :ok)
    for run in [first, reconcile(:real_run)] {
      expect run.exit_code == 1 and run.stdout.count("UNCONFIRMED") == 3
      expect unassigned_section(run).starts_with("5\n")
    }

    expect mail_counts() == [1, 1, 1]
  })
}

test "nobody is mailed while the record can't be written" {
  with_example(() => {
    set_disk_fault(:full)
    expect reconcile(:real_run).stdout.count("NOT SENT") == 3
    expect mail_counts() == [0, 0, 0]

    set_disk_fault(:ok)
    expect reconcile(:real_run).exit_code == 0
    expect mail_counts() == [1, 1, 1]
  })
}

test "nobody is mailed if one of the day's entries is damaged" {
  with_example(() => {
    write_file("record/2027-01-07.equities.json", `{"desk":"equities"`)
    run = reconcile(each(Mode.all))
    expect run.exit_code == 2 and run.stdout == "" and mails().is_empty()
    expect run.stderr.starts_with("reconcile: record: 2027-01-07.equities.json is damaged: ")
  })
}

test "nobody is mailed if the record's folder isn't there" {
  files: [(Str, [u8])] = [
    ("closes.csv", example_closes),
    ("prints.csv", example_prints),
    ("desks.json", example_desks),
  ]
  with_files(files, () => {
    expect reconcile(:real_run)
      == CommandResult { exit_code: 2, stderr: "reconcile: record/: no such file or folder\n" }
    expect mail_counts() == [0, 0, 0]
  })
}

test "analysts who run it at once mail each desk once between them" {
  with_example(() => {
    runs = simulate(only: [], () => tasks.map_index(3, _ => reconcile(:real_run)))
    expect runs.all(run => run.exit_code == 0)
    expect mail_counts() == [1, 1, 1]
  })
}

test "whatever fails, no desk is mailed twice and no exception is lost" {
  set_time_limit(120s)
  with_example(() => {
    _ = simulate(() => reconcile(:real_run))
    last = reconcile(:real_run)
    wait(1m)  // In case the relay is still at work on a mail.
    for at, desk in example_desk_names {
      // A mail from a file that was read only in part would have other rows.
      expect mails_to(desk).all(call => instruments_in(call) == instruments_owed[at])
      count = mails_to(desk).size
      row = last.stdout.lines().first_where(line => line.starts_with(desk)) else ""
      expect if row.contains("UNCONFIRMED") { count <= 1 } else { count == 1 }
    }

    for instrument in ["ACME", "OIL.A", "OIL.B", "QUIET", "ZED"] {
      expect unassigned_section(last).contains("\n{instrument} ")
        or mails().any(call => call.contains("\n{instrument},"))
    }
  })
}
