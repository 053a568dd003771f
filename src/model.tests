// Compares the whole command with a plain model of the spec, on generated evenings. The model
// counts prices in cents and times in minutes past 15:00 UTC, and calls none of the program.
import server/scenarios { Checkpoint, mail_relay_address, run_command }
import ./main

type Name = a | b | c
type Cents = Int where -10 <= it <= 10
type TickCents = Int where 1 <= it <= 5
type Minute = Int where 0 <= it <= 6
type Ticks = Int where 0 <= it <= 3

type Listing = closed_at(Cents, tick: TickCents, auction: Minute) | blank(auction: Minute?) | absent
data Print { name: Name, minute: Minute, cents: Cents }
data Desk { wish: Wish, tolerance: Ticks }

data Evening {
  listings: [Listing; 3],
  prints: List<Print>,
  desks: [Desk; 2],
  fallback: Ticks,
  stale_minutes: Minute,
}

table Wish    | rule: Str {
  everything  | "true"
  only_a      | "instrument = 'a'"
  differences | "kind = 'far_from_close' and instrument not in ('c')"
  the_rest    | "kind != 'far_from_close'"
}

// `row` has the cells that aren't blank. `gap` is the cents between the close and the last sale.
data Flag { name: Name, kind: Text, gap: Int, tick: Int, row: Text }

fn wants(wish: Wish, flag: Flag) -> Bool {
  match wish {
    :everything => true
    :only_a => flag.name is :a
    :differences => flag.kind == "far_from_close" and flag.name is not :c
    :the_rest => flag.kind != "far_from_close"
  }
}

fn exceeds(flag: Flag, tolerance: Int) -> Bool {
  flag.kind != "far_from_close" or flag.gap > tolerance * flag.tick
}

fn price(cents: Int) -> Text {
  "{if cents < 0 { "-" } else { "" }}0.{cents.abs().zero_pad(2)}"
}

fn utc_time(minute: Minute) -> Text { "2027-01-07T15:0{minute}:00Z" }

fn auction_of(listing: Listing) -> Minute? {
  match listing {
    :closed_at(_, _, auction) => auction
    :blank(auction) => auction
    :absent => none
  }
}

fn flags_of(evening: Evening, name: Name) -> List<Flag> {
  listing = evening.listings[Int(name)]
  auction = auction_of(listing)
  prints = evening.prints.filter(print => print.name == name).sorted_by(print => print.minute)
  last_sale = prints.last_where(print => print.minute <= (auction else 60))
  var cells = List<Text>(), gap = 0, tick = 1
  if listing is :closed_at(cents, _, _) { cells.push(price(cents)) }
  if last_sale is some(sale) {
    cells.push(price(sale.cents))
    if listing is :closed_at(cents, tick_cents, _) {
      (gap, tick) = ((Int(sale.cents) - cents).abs(), tick_cents)
      var ticks = 0
      while ticks * tick < gap { ticks += 1 }
      cells.push(if sale.cents < cents { "-{ticks}" } else { "{ticks}" })
    }

    cells.push(utc_time(sale.minute))
  }

  var kinds = List<Text>()
  if listing is :absent {
    if prints.size > 0 { kinds.push("only_in_prints") }
  } else {
    if gap > 0 { kinds.push("far_from_close") }
    if listing is :blank(_) { kinds.push("missing_close") }
    if last_sale is some(sale)
        and auction is some(at)
        and at - sale.minute > evening.stale_minutes {
      kinds.push("stale_print")
    }

    if prints.size > 0 and last_sale is none { kinds.push("no_last_sale") }
    if prints.size == 0 { kinds.push("only_in_closes") }
  }

  kinds.map(kind => Flag {
    name,
    kind,
    gap,
    tick,
    row: "{name.name} {kind} {cells.join(" ")}".trim(),
  })
}

fn all_flags(evening: Evening) -> List<Flag> { Name.all.flat_map(name => flags_of(evening, name)) }

fn owed_rows(evening: Evening, desk: Desk) -> List<Text> {
  all_flags(evening)
    .filter(flag => wants(desk.wish, flag) and exceeds(flag, desk.tolerance))
    .map(flag => flag.row)
}

fn is_unassigned(evening: Evening, flag: Flag) -> Bool {
  not evening.desks.any(desk => wants(desk.wish, flag)) and exceeds(flag, evening.fallback)
}

fn closes_file(evening: Evening) -> Text {
  var text = "instrument,close,tick_size,auction_time\n"
  for name in Name.all {
    listing = evening.listings[Int(name)]
    prices = match listing {
      :absent => continue
      :blank(_) => ","
      :closed_at(cents, tick, _) => "{price(cents)},{price(tick)}"
    }

    auction = auction_of(listing).map(minute => "2027-01-07T16:0{minute}:00+01:00") else ""
    text.add("{name.name},{prices},{auction}\n")
  }

  text
}

fn prints_file(evening: Evening) -> Text {
  rows =
    evening.prints.map(print => "{print.name.name},{utc_time(print.minute)},{price(print.cents)}\n")
  "instrument,time,price\n{rows.join("")}"
}

fn desks_file(evening: Evening) -> Text {
  var entries = List<Text>()
  for at, desk in evening.desks {
    entries.push("""
      \{"name": "d{at}", "address": "d{at}@firm.example",
        "tolerance_ticks": {desk.tolerance}, "rule": "{desk.wish.rule}"}
      """)
  }

  """
    \{"sender": "closes@firm.example", "stale_after_seconds": {evening.stale_minutes * 60},
      "unassigned_tolerance_ticks": {evening.fallback}, "desks": [{entries.join(",")}]}
    """
}

// Returns the lines under the first header in `text` that starts with "instrument".
fn table_lines(text: Str) -> List<Text> {
  lines = (text.cut_text("instrument").1 else return []).replace("\"", "").lines()
  lines[1..].filter(line => not line.is_blank()).map(line => "{line}")
}

fn attached_rows(body: Str) -> List<Text> {
  table_lines(body).map(line => line.split(',').list()[..6].filter(cell => cell != "").join(" "))
}

// Returns a section's rows, with one space between their words.
fn report_rows(section: Str) -> List<Text> {
  table_lines(section).map(line => line.words().list().join(" "))
}

test "the mails and the unassigned section match the model" (evening: Evening) with scenarios {
  files: [(Str, [u8])] = [
    ("c", closes_file(evening)),
    ("p", prints_file(evening)),
    ("d", desks_file(evening)),
    ("r/README", ""),
  ]

  scenarios.run(main.main, autostart: false, files: files, () => {
    relay = mail_relay_address("relay")
    run = run_command("--day 2027-01-07 --closes c --prints p --desks d --record r --relay {relay}")
    expect run.exit_code == 0
    for at, desk in evening.desks {
      expect Checkpoint {}.outgoing_calls("MAIL d{at}@firm.example")
          .map(mail => attached_rows(mail.body))
        == [owed_rows(evening, desk)]
    }

    unassigned = all_flags(evening).filter(flag => is_unassigned(evening, flag))
    expect run.stdout.cut_text("Unassigned").1.map(section => report_rows(section))
      == unassigned.map(flag => "{flag.row} no rule picks it")
  })
}
