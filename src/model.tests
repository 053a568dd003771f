// Compares the whole command with a plain model of the spec, on generated evenings. The model
// counts prices in cents and times in minutes from the auction, and calls none of the program.
import server/scenarios { Checkpoint, mail_relay_address, run_command }
import ./main

type Name = a | b | c
type Cents = Int where 100 <= it <= 120
type Minutes = Int where -4 <= it <= 2
type Ticks = Int where 0 <= it <= 3

const tick_cents = 5
const stale_minutes = 2

type Listing = absent | blank | closed_at(Cents)
data Print { name: Name, minutes: Minutes, cents: Cents }
data Desk { wish: Wish, tolerance: Ticks }
data Evening { listings: [Listing; 3], prints: List<Print>, desks: [Desk; 2], fallback: Ticks }

table Wish    | rule: Str {
  everything  | "true"
  only_a      | "instrument = 'a'"
  differences | "kind = 'far_from_close' and instrument != 'c'"
  the_rest    | "kind != 'far_from_close'"
}

// `close` and `gap`, the cents between it and the last sale, are as the spec defines them.
data Flag { name: Name, kind: Text, close: Text, gap: Int }

fn wants(wish: Wish, flag: Flag) -> Bool {
  match wish {
    :everything => true
    :only_a => flag.name is :a
    :differences => flag.kind == "far_from_close" and flag.name is not :c
    :the_rest => flag.kind != "far_from_close"
  }
}

fn exceeds(flag: Flag, tolerance: Int) -> Bool {
  flag.kind != "far_from_close" or flag.gap > tolerance * tick_cents
}

fn price(cents: Cents) -> Text { "1.{(cents - 100).zero_pad(2)}" }

fn flags_of(name: Name, listing: Listing, all_prints: [Print]) -> List<Flag> {
  prints = all_prints.filter(print => print.name == name)
  intraday = prints.filter(print => print.minutes <= 0).sorted_by(print => print.minutes)
  var kinds = List<Text>(), close = "", gap = 0
  if listing is :closed_at(cents) {
    close = price(cents)
    if intraday.last() is some(last) { gap = (Int(last.cents) - cents).abs() }
  }

  if listing is :absent {
    if prints.size > 0 { kinds.push("only_in_prints") }
  } else {
    if gap > 0 { kinds.push("far_from_close") }
    if listing is :blank { kinds.push("missing_close") }
    if intraday.last() is some(last) and last.minutes < -stale_minutes { kinds.push("stale_print") }
    if prints.size > 0 and intraday.size == 0 { kinds.push("no_last_sale") }
    if prints.size == 0 { kinds.push("only_in_closes") }
  }

  kinds.map(kind => Flag { name, kind, close, gap })
}

fn is_unassigned(evening: Evening, flag: Flag) -> Bool {
  not evening.desks.any(desk => wants(desk.wish, flag)) and exceeds(flag, evening.fallback)
}

fn closes_file(evening: Evening) -> Text {
  var text = "instrument,close,tick_size,auction_time\n"
  for name in Name.all {
    close = match evening.listings[Int(name)] {
      :absent => continue
      :blank => ""
      :closed_at(cents) => price(cents)
    }

    text.add("{name.name},{close},0.05,2027-01-07T16:30:00+01:00\n")
  }

  text
}

fn prints_file(evening: Evening) -> Text {
  rows = evening.prints.map(print => {
    "{print.name.name},2027-01-07T15:{30 + print.minutes}:00Z,{price(print.cents)}\n"
  })

  "instrument,time,price\n{rows.join("")}"
}

fn desks_file(evening: Evening) -> Text {
  var entries = List<Text>()
  for at, desk in evening.desks {
    entries.push("""
      \{"name": "d{at}", "address": "d{at}@firm.example",
        "tolerance_ticks": {desk.tolerance}, "rule": "{desk.wish.rule}"}
      """)
  }

  """
    \{"sender": "closes@firm.example", "stale_after_seconds": {stale_minutes * 60},
      "unassigned_tolerance_ticks": {evening.fallback}, "desks": [{entries.join(",")}]}
    """
}

// Returns the first cells of each row of the table whose header starts with "instrument".
fn first_cells(text: Str, count: Int) -> List<Text> {
  rows = (text.cut_text("instrument").1 else return []).replace("\"", "").lines()
  rows[1..].filter(row => not row.is_blank()).map(row => {
    cells = if row.has(',') { row.split(',').list() } else { row.words().list() }
    cells[..count].join(" ")
  })
}

test "the mails and the unassigned section match the model" (evening: Evening) with scenarios {
  flags = Name.all.flat_map(name => flags_of(name, evening.listings[Int(name)], evening.prints))
  files: [(Str, [u8])] = [
    ("c", closes_file(evening)),
    ("p", prints_file(evening)),
    ("d", desks_file(evening)),
    ("r/README", ""),
  ]

  scenarios.run(main.main, autostart: false, files: files, () => {
    relay = mail_relay_address("relay")
    run = run_command("--day 2027-01-07 --closes c --prints p --desks d --record r --relay {relay}")
    expect run.exit_code == 0
    for at, desk in evening.desks {
      owed = flags.filter(flag => wants(desk.wish, flag) and exceeds(flag, desk.tolerance))
      expect Checkpoint {}.outgoing_calls("MAIL d{at}@firm.example")
          .map(mail => first_cells(mail.body, 3))
        == [owed.map(flag => "{flag.name.name} {flag.kind} {flag.close}")]
    }

    unassigned = flags.filter(flag => is_unassigned(evening, flag))
    expect run.stdout.cut_text("Unassigned").1.map(section => first_cells(section, 2))
      == unassigned.map(flag => "{flag.name.name} {flag.kind}")
  })
}
