// What the tests of the whole command share. They run the real main on a simulated machine, where
// the files are closes.csv, prints.csv and desks.json, and the record's folder is record.
import server/scenarios {
  Checkpoint, CommandResult, OutgoingCall, mail_relay_address, read_file, run_command, write_file,
}
import ./main

pub const example_closes: Str = embed "../example/closes.csv"
pub const example_prints: Str = embed "../example/prints.csv"
pub const example_desks: Str = embed "../example/desks.json"
pub const example_desk_names: List<Text> = ["equities", "oil", "control"]

pub const one_desk =
  `{"name": "equities", "address": "equities@firm.example", "tolerance_ticks": 2, "rule": "true"}`

// Runs `scene` on a machine that has a relay, and only these files.
pub fn with_files(files: [(Str, [u8])], scene: fn()) {
  scenarios.run(main.main, autostart: false, files: files, () => {
    _ = relay_address()
    scene()
  })
}

// The machine starts with an empty record, and a desks file that has `one_desk`.
pub fn with_tool(scene: fn()) {
  with_files([("desks.json", desks_json()), ("record/README", "")], scene)
}

// The machine starts with an empty record, and the files in example/.
pub fn with_example(scene: fn()) {
  files: [(Str, [u8])] = [
    ("closes.csv", example_closes),
    ("prints.csv", example_prints),
    ("desks.json", example_desks),
    ("record/README", ""),
  ]
  with_files(files, scene)
}

// Each word is an instrument and its close, as in "BOLT,25.50", or just an instrument that closes
// at 100.00. The auction is at 16:00 in New York.
pub fn closes_csv(closes: Str) -> Text {
  rows = closes.words().map(word => {
    (instrument, close) = word.cut(',')
    "{instrument},{close else "100.00"},0.01,2027-01-07T16:00:00-05:00\n"
  })

  "instrument,close,tick_size,auction_time\n{rows.join("")}"
}

// `codes` is the list of excluded conditions as JSON, if the file has one.
pub fn desks_json(codes: Str? = none, desks: Str = one_desk) -> Text {
  listed = codes.map(list => "\"excluded_conditions\": {list},") else ""
  """
    \{"sender": "closes@firm.example", "stale_after_seconds": 900, {listed} "desks": [{desks}]}
    """
}

pub fn write_closes(text: Str) { write_file("closes.csv", text) }
pub fn write_prints(text: Str) { write_file("prints.csv", text) }
pub fn write_desks(text: Str) { write_file("desks.json", text) }

pub fn relay_address() -> Text { mail_relay_address("relay") }

// The options that every run needs.
pub fn required_options(day: Str = "2027-01-07") -> Text {
  "--day {day} --closes closes.csv --prints prints.csv --desks desks.json --record record"
}

pub table Mode | option: Str {
  real_run     | ""
  dry_run      | "--dry-run"
}

// A dry run is given the relay too, so that a mail that it sent would be seen.
pub fn reconcile(mode: Mode, options: Str = "", day: Str = "2027-01-07") -> CommandResult {
  run_command("{required_options(day)} --relay {relay_address()} {mode.option} {options}")
}

// Returns the mails that the relay has taken.
pub fn mails() -> List<OutgoingCall> { Checkpoint {}.outgoing_calls("MAIL") }

pub fn mails_to(desk: Str) -> List<OutgoingCall> {
  Checkpoint {}.outgoing_calls("MAIL {desk}@firm.example")
}

// Counts the mails to each of the example's desks.
pub fn mail_counts() -> List<Int> { example_desk_names.map(desk => mails_to(desk).size) }

// Writes the file, and expects a run, dry or real, to stop with this message about it. That's tried
// with each of `options`.
pub fn expect_refused(
  file: Str,
  text: Str,
  message: Str,
  options: [Str] = ["", "--accept-incomplete"],
) {
  write_file(file, text)
  for mode in Mode.all {
    for option in options {
      expect reconcile(mode, option)
        == CommandResult { exit_code: 2, stderr: "reconcile: {file}: {message}\n" }
    }
  }

  expect mails().is_empty() and read_file("record/2027-01-07.equities.json") is none
}

// The same, for a refusal that --accept-incomplete waives.
pub fn expect_incomplete(file: Str, text: Str, reason: Str) {
  message = "{reason}. If you know that the file is right, pass --accept-incomplete"
  expect_refused(file, text, message, [""])
}
