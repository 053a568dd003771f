// Compares the whole command with a plain model of the spec, on generated evenings. The model
// counts prices in cents and times in minutes past 15:00 UTC, and calls none of the program.
import server/scenarios {
  CommandResult, checkpoint, power_loss, read_file, set_disk_fault, set_peer,
}
import ./harness { Mode, mails, reconcile, with_tool, write_closes, write_desks, write_prints }

type Name = a | b | c
type Cents = Int where -10 <= it <= 10
type TickCents = Int where 1 <= it <= 5
type Minute = Int where 0 <= it <= 6
type Ticks = Int where 0 <= it <= 3

type Listing = closed_at(Cents, tick: TickCents, auction: Minute) | blank(auction: Minute?) | absent

data Print {
  name: Name,
  minute: Minute,
  cents: Cents,
  stamp: Stamp,
  condition: Condition,
  role: Role,
  corrected_time: (Stamp, Minute)?,
}

type Mailbox = x | y | z
data Desk { mailbox: Mailbox, has_capital: Bool, wish: Wish, tolerance: Ticks }

// A print's day, and how its time is written around the last digit of the minutes.
table Stamp          | is_yesterday: Bool | start: Str        | end: Str {
  utc                | false              | "2027-01-07T15:0" | ":00Z"
  new_york           | false              | "2027-01-07T10:0" | ":00-05:00"
  tokyo              | false              | "2027-01-08T00:0" | ":00+09:00"
  yesterday          | true               | "2027-01-06T15:0" | ":00Z"
  yesterday_in_tokyo | true               | "2027-01-07T00:0" | ":00+09:00"
}

// A trade's ID is the number of its instrument's trades above it, so no ID is used twice.
type Id = Int where 0 <= it <= 2
type Role = trade | trade_with_no_id | cancel(Id) | correct(Id)

// The firm lists I and Z, if it lists any code.
table Condition | text: Str | is_listed: Bool {
  blank         | ""        | false
  look_alike    | "i IZ"    | false
  odd_lot       | "@ I"     | true
  late_report   | "Z"       | true
}

// What's left of a file's last line break.
table Ending | text: Str {
  lf         | "\n"
  cr_lf      | "\r\n"
  cut_off    | ""
}

// The desk in slot n is named dn.
type Slot = Int where 0 <= it <= 2

data Evening {
  listings: [Listing; 3],
  prints: List<Print>,
  desks: [Desk?; 3],
  fallback: Ticks,
  stale_minutes: Minute,
  closes_ending: Ending,
  prints_ending: Ending,
  lists_codes: Bool,
  has_actions: Bool,
  has_corrected_times: Bool,
}

// In a file with no `action` column, every row is a trade.
fn Evening.is_trade(self, print: Print) -> Bool {
  not @has_actions or print.role is :trade | :trade_with_no_id
}

fn Evening.id_at(self, row: Int) -> Int? {
  print = @prints[row]
  match print.role {
    :trade => @prints[..row].count(above => above.name == print.name and @is_trade(above))
    :trade_with_no_id => none
    :cancel(id) | :correct(id) => Int(id)
  }
}

// `print` has the price, the condition and the time that the trade ends up with.
data Trade {
  row: Int,
  printed: Print,
  print: Print,
  id: Int?,
  is_cancelled: Bool,
  is_corrected: Bool,
  is_excluded: Bool,
}

fn trades_of(evening: Evening) -> List<Trade> {
  var trades = List<Trade>()
  for row, printed in evening.prints {
    if not evening.is_trade(printed) { continue }
    id = evening.id_at(row)
    amendments = amendments_of(evening, printed.name).filter(other => other.amends(id))
    is_cancelled = amendments.any(other => other.role is :cancel(_))
    latest = amendments.sorted_by(other => other.instant()).last() else printed
    is_given_time = evening.has_corrected_times and not amendments.is_empty()
    given_time = if is_given_time { latest.corrected_time } else { none }
    (stamp, minute) = given_time else (printed.stamp, printed.minute)
    trades.push(Trade {
      row,
      printed,
      print: Print { ..printed, stamp, minute, cents: latest.cents, condition: latest.condition },
      id,
      is_cancelled,
      is_corrected: not is_cancelled and not amendments.is_empty(),
      is_excluded: not is_cancelled and evening.lists_codes and latest.condition.is_listed,
    })
  }

  trades
}

fn amendments_of(evening: Evening, name: Name) -> List<Print> {
  evening.prints.filter(print => print.name == name and not evening.is_trade(print))
}

fn Print.amends(self, id: Int?) -> Bool {
  @role is :cancel(named) | :correct(named) and id == Int(named)
}

fn counts_lines(evening: Evening) -> List<Text> {
  if not evening.lists_codes and not evening.has_actions { return [] }
  trades = trades_of(evening)
  cancelled = trades.count(trade => trade.is_cancelled)
  corrected = trades.count(trade => trade.is_corrected)
  excluded = trades.count(trade => trade.is_excluded)
  ["Trades: {trades.size}, cancelled: {cancelled}, corrected: {corrected}, excluded: {excluded}"]
}

table Wish    | rule: Str {
  everything  | "true"
  only_a      | "instrument = 'a'"
  differences | "kind = 'far_from_close' and instrument not in ('c')"
  the_rest    | "kind != 'far_from_close'"
}

// `row` has the cells that aren't blank. `gap` is the cents between the close and the last sale.
data Flag { name: Name, kind: Text, gap: Int, tick: Int, row: Text }

fn wants(wish: Wish, flag: Flag) -> Bool {
  match wish {
    :everything => true
    :only_a => flag.name is :a
    :differences => flag.kind == "far_from_close" and flag.name is not :c
    :the_rest => flag.kind != "far_from_close"
  }
}

fn exceeds(flag: Flag, tolerance: Int) -> Bool {
  flag.kind != "far_from_close" or flag.gap > tolerance * flag.tick
}

fn price(cents: Int) -> Text {
  "{if cents < 0 { "-" } else { "" }}0.{cents.abs().zero_pad(2)}"
}

fn Print.instant(self) -> Int {
  if @stamp.is_yesterday { @minute - 24 * 60 } else { @minute }
}

fn Print.utc_time(self) -> Text {
  "2027-01-0{if @stamp.is_yesterday { 6 } else { 7 }}T15:0{@minute}:00Z"
}

// Returns the files that need --accept-incomplete.
fn incomplete_files(evening: Evening) -> List<Text> {
  var files = List<Text>()
  if evening.closes_ending is :cut_off or evening.listings.all(listing => listing is :absent) {
    files.push("closes.csv")
  }

  if evening.prints_ending is :cut_off
      or not trades_of(evening)
        .any(trade => trade.printed.stamp is :utc | :new_york | :yesterday_in_tokyo) {
    files.push("prints.csv")
  }

  files
}

fn auction_of(listing: Listing) -> Minute? {
  match listing {
    :closed_at(_, _, auction) => auction
    :blank(auction) => auction
    :absent => none
  }
}

fn flags_of(evening: Evening, name: Name) -> List<Flag> {
  listing = evening.listings[Int(name)]
  auction = auction_of(listing)
  trades = trades_of(evening).filter(trade => trade.print.name == name)
  prints = trades.filter(trade => not trade.is_cancelled)
  eligible = prints
    .filter(trade => not trade.is_excluded and trade.printed.instant() < (auction else 60))
    .map(trade => trade.print)
    .sorted_by(print => print.instant())
  last_sale = eligible.last_where(print => print.instant() < (auction else 60))
  var cells = List<Text>(), gap = 0, tick = 1
  if listing is :closed_at(cents, _, _) { cells.push(price(cents)) }
  if last_sale is some(sale) {
    cells.push(price(sale.cents))
    if listing is :closed_at(cents, tick_cents, _) {
      (gap, tick) = ((Int(sale.cents) - cents).abs(), tick_cents)
      var ticks = 0
      while ticks * tick < gap { ticks += 1 }
      cells.push(if sale.cents < cents { "-{ticks}" } else { "{ticks}" })
    }

    cells.push(sale.utc_time())
  }

  var kinds = List<Text>()
  if listing is :absent {
    if prints.size > 0 { kinds.push("only_in_prints") }
  } else {
    if gap > 0 { kinds.push("far_from_close") }
    if listing is :blank(_) { kinds.push("missing_close") }
    if last_sale is some(sale)
        and auction is some(at)
        and at - sale.instant() > evening.stale_minutes {
      kinds.push("stale_print")
    }

    if prints.size > 0 and last_sale is none { kinds.push("no_last_sale") }
    if prints.size == 0 { kinds.push("only_in_closes") }
  }

  if amendments_of(evening, name).any(other => not trades.any(trade => other.amends(trade.id))) {
    kinds.push("unmatched_amendment")
  }

  if auction is some(at) {
    moved = prints
      .filter(trade => not trade.is_excluded and trade.printed.instant() >= at)
      .map(trade => trade.print.instant())
    if moved.any(time => time < at and time >= (last_sale?.instant() else time)) {
      kinds.push("moved_before_auction")
    }
  }

  kinds.map(kind => Flag {
    name,
    kind,
    gap,
    tick,
    row: "{name.name} {kind} {cells.join(" ")}".trim(),
  })
}

fn all_flags(evening: Evening) -> List<Flag> { Name.all.flat_map(name => flags_of(evening, name)) }

fn owed_rows(evening: Evening, desk: Desk) -> List<Text> {
  all_flags(evening)
    .filter(flag => wants(desk.wish, flag) and exceeds(flag, desk.tolerance))
    .map(flag => flag.row)
}

type Change =
  | add_print(Print)
  | relist(Name, Listing)
  | replace_desk(Slot, Desk?)
  | readdress(Slot, Mailbox, has_capital: Bool)
  | set_tolerance(Slot, Ticks)
  | swap_names(Slot, Slot)
  | shift_names

fn Evening.apply(edit self, change: Change) {
  match change {
    :add_print(print) => @prints.push(print)
    :relist(name, listing) => @listings[Int(name)] = listing
    :replace_desk(slot, desk) => @desks[slot] = desk
    :readdress(slot, mailbox, has_capital) =>
      @desks[slot] = @desks[slot].map(desk => Desk { ..desk, mailbox, has_capital })
    :set_tolerance(slot, tolerance) =>
      @desks[slot] = @desks[slot].map(desk => Desk { ..desk, tolerance })
    :swap_names(one, other) => @desks.swap(one, other)
    :shift_names => @desks = [@desks[2], @desks[0], @desks[1]]
  }
}

// `status` is how the report describes a desk that no earlier run has mailed.
table Conditions | status: Str   | relay: scenarios.PeerResponse {
  all_is_well    | "sent"        | :ok
  reply_is_lost  | "UNCONFIRMED" | :drop
  dry_run        | "would"       | :ok
  relay_is_down  | "NOT"         | :down
  relay_defers   | "NOT"         | :status(451)
  relay_refuses  | "NOT"         | :status(550)
  disk_is_full   | "NOT"         | :ok
}

// The power is cut, and the files are changed, before the run starts.
data Run { cuts_power: Bool, changes: List<Change>, conditions: Conditions } where changes.size <= 3
type Runs = List<Run> where it.size <= 4

// A mail that has reached the relay. The model keeps one for each desk's name.
data Mailed { mailbox: Mailbox, rows: List<Text>, is_confirmed: Bool }

// A mail is a desk's if it has its name, or if it went to its mailbox for a desk that has changed.
fn earlier_mail(mailed: [Mailed?], evening: Evening, slot: Int, desk: Desk) -> Mailed? {
  if mailed[slot] is some(mail) { return mail }
  for other in 0..3 {
    mail = mailed[other] else continue
    if mail.mailbox == desk.mailbox and evening.desks[other]?.mailbox != mail.mailbox {
      return mail
    }
  }

  none
}

// What a run is seen to do. `desks` has the first four words of each row of the report's first
// table.
data Seen {
  mails: List<(Text, List<Text>)> = [],
  counts: List<Text> = [],
  desks: List<Text> = [],
  assigned: List<Text> = [],
  unassigned: List<Text> = [],
  exit_code: Int = 0,
}

fn predict(evening: Evening, conditions: Conditions, edit mailed: [Mailed?; 3]) -> Seen {
  before = copy mailed
  var seen = Seen { counts: counts_lines(evening) }, received = List<(Text, List<Text>)>()
  for slot, occupant in evening.desks {
    desk = occupant else continue
    owed = owed_rows(evening, desk)
    var status = conditions.status, got = List<Text>()
    if earlier_mail(before, evening, slot, desk) is some(mail) {
      if mail.mailbox != desk.mailbox {
        status = "READDRESSED"
      } else if mail.is_confirmed {
        status = "already"
        got = mail.rows.filter(row => owed.has(row))
      } else {
        status = "UNCONFIRMED"
      }
    } else {
      if conditions is :all_is_well | :dry_run { got = owed }
      if conditions is :all_is_well | :reply_is_lost {
        seen.mails.push((address(desk), owed))
        mailed[slot] = Mailed {
          mailbox: desk.mailbox,
          rows: owed,
          is_confirmed: conditions is :all_is_well,
        }
      }
    }

    missed = owed.count(row => not got.has(row))
    if missed > 0 or status is "NOT" | "UNCONFIRMED" | "READDRESSED" { seen.exit_code = 1 }
    seen.desks.push("d{slot} {owed.size} {missed} {status}")
    received.push(("d{slot}", got))
  }

  for flag in all_flags(evening) {
    if not is_exception(evening, flag) { continue }
    got_it = received.filter(((_, rows)) => rows.has(flag.row)).map(((name, _)) => name)
    if got_it.is_empty() {
      seen.unassigned.push("{flag.row} {why_unassigned(evening, flag)}")
    } else {
      seen.assigned.push("{flag.row} {got_it.join(", ")}")
    }
  }

  seen
}

fn is_exception(evening: Evening, flag: Flag) -> Bool {
  judges = evening.desks.filter_map(desk => desk).filter(desk => wants(desk.wish, flag))
  exceeds(flag, judges.map(desk => Int(desk.tolerance)).min() else evening.fallback)
}

fn why_unassigned(evening: Evening, flag: Flag) -> Text {
  var names = List<Text>()
  for slot, occupant in evening.desks {
    if occupant is some(desk) and owed_rows(evening, desk).has(flag.row) { names.push("d{slot}") }
  }

  if names.is_empty() { "no rule picks it" } else { "hasn't reached {names.join(", ")}" }
}

fn address(desk: Desk) -> Text {
  "{desk.mailbox.name}@{if desk.has_capital { "Firm" } else { "firm" }}.example"
}

fn closes_file(evening: Evening) -> Text {
  var text = "instrument,close,tick_size,auction_time"
  for name in Name.all {
    listing = evening.listings[Int(name)]
    prices = match listing {
      :absent => continue
      :blank(_) => ","
      :closed_at(cents, tick, _) => "{price(cents)},{price(tick)}"
    }

    auction = auction_of(listing).map(minute => "2027-01-07T16:0{minute}:00+01:00") else ""
    text.add("\n{name.name},{prices},{auction}")
  }

  text + evening.closes_ending.text
}

fn written(stamp: Stamp, minute: Minute) -> Text { "{stamp.start}{minute}{stamp.end}" }

// `order` has the numbers of the rows, in the order that they're written.
fn prints_file(evening: Evening, order: [Int]) -> Text {
  var text = "instrument,time,price"
  if evening.lists_codes { text.add(",condition") }
  if evening.has_corrected_times { text.add(",corrected_time") }
  if evening.has_actions { text.add(",trade_id,action") }
  for row in order {
    print = evening.prints[row]
    text.add("\n{print.name.name},{written(print.stamp, print.minute)},{price(print.cents)}")
    if evening.lists_codes { text.add(",{print.condition.text}") }
    if evening.has_corrected_times {
      text.add(",{print.corrected_time.map(((stamp, minute)) => written(stamp, minute)) else ""}")
    }

    if evening.has_actions {
      action = match print.role {
        :trade | :trade_with_no_id => ""
        :cancel(_) => "cancel"
        :correct(_) => "correct"
      }

      text.add(",{evening.id_at(row).map(id => "T{id}") else ""},{action}")
    }
  }

  text + evening.prints_ending.text
}

fn Evening.rows(self) -> List<Int> { List.filled_by(@prints.size, row => row) }

fn desks_file(evening: Evening) -> Text {
  var entries = List<Text>()
  for slot, occupant in evening.desks {
    desk = occupant else continue
    entries.push("""
      \{"name": "d{slot}", "address": "{address(desk)}",
        "tolerance_ticks": {desk.tolerance}, "rule": "{desk.wish.rule}"}
      """)
  }

  codes = if evening.lists_codes { `"excluded_conditions": ["I", "Z"],` } else { "" }
  """
    \{{codes} "sender": "closes@firm.example", "stale_after_seconds": {evening.stale_minutes * 60},
      "unassigned_tolerance_ticks": {evening.fallback}, "desks": [{entries.join(",")}]}
    """
}

// Returns the lines under the first header in `text` that starts with "instrument".
fn table_lines(text: Str) -> List<Text> {
  lines = (text.cut_text("instrument").1 else return []).replace("\"", "").lines()
  lines[1..].filter(line => not line.is_blank()).map(line => "{line}")
}

fn attached_rows(body: Str) -> List<Text> {
  table_lines(body).map(line => line.split(',').list()[..6].filter(cell => cell != "").join(" "))
}

// Returns a section's rows, with one space between their words.
fn report_rows(section: Str) -> List<Text> {
  table_lines(section).map(line => line.words().list().join(" "))
}

fn record_entries() -> List<Text?> {
  [0, 1, 2].map(slot => read_file("record/2027-01-07.d{slot}.json"))
}

// Expects the command to name one of these files, and to mail and record nothing.
fn expect_one_called_incomplete(mode: Mode, files: [Text]) {
  (since, entries) = (checkpoint(), record_entries())
  run = reconcile(mode)
  expect run.exit_code == 2 and run.stdout == "" and run.stderr.contains("--accept-incomplete")
  expect files.any(file => run.stderr.starts_with("reconcile: {file}: "))
  expect since.outgoing_calls("MAIL").is_empty() and record_entries() == entries
}

// An evening that's incomplete has to be refused, and is then run again with --accept-incomplete.
fn observe(evening: Evening, conditions: Conditions) -> Seen {
  write_closes(closes_file(evening))
  write_prints(prints_file(evening, evening.rows()))
  write_desks(desks_file(evening))
  mode: Mode = if conditions is :dry_run { :dry_run } else { :real_run }
  set_peer("relay", conditions.relay, optional: true)
  if conditions is :disk_is_full { set_disk_fault(:full, optional: true) }
  incomplete = incomplete_files(evening)
  if not incomplete.is_empty() { expect_one_called_incomplete(mode, incomplete) }

  since = checkpoint()
  run = reconcile(mode, if incomplete.is_empty() { "" } else { "--accept-incomplete" })
  set_disk_fault(:ok)

  [title, desks, assigned, unassigned] =
    run.stdout.split_text("\n\n").list() else panic("no report: {run}")
  Seen {
    mails: since.outgoing_calls("MAIL").map(mail => (recipient(mail), attached_rows(mail.body))),
    counts: title.lines()[1..].map(line => "{line}"),
    desks: desks.lines()[1..].map(line => line.words().list()[..4].join(" ").trim_chars(",")),
    assigned: report_rows(assigned),
    unassigned: report_rows(unassigned),
    exit_code: run.exit_code,
  }
}

fn recipient(mail: scenarios.OutgoingCall) -> Text { mail.text.words().get(1) else "" }

fn shares_a_mailbox(evening: Evening) -> Bool {
  Mailbox.all.any(mailbox => evening.desks.count(desk => desk?.mailbox == mailbox) > 1)
}

fn in_mailbox_of(desk: Desk) -> List<scenarios.OutgoingCall> {
  mails().filter(mail => recipient(mail).equals_no_case_ascii(address(desk)))
}

// Checks the report against what the relay has taken for each desk's mailbox, without relying on
// the model's idea of which desk is which.
fn expect_credit_only_for_real_mail(evening: Evening, seen: Seen) {
  for slot, occupant in evening.desks {
    desk = occupant else continue
    mailbox = in_mailbox_of(desk)
    got = mailbox.flat_map(mail => attached_rows(mail.body))
    for line in seen.assigned.filter(line => line.contains(" d{slot}")) {
      expect got.any(row => line.starts_with("{row} "))
    }

    if seen.exit_code == 0 {
      expect not mailbox.is_empty() and owed_rows(evening, desk).all(row => got.has(row))
    }
  }
}

// An exception that hasn't reached the mailbox of any desk that should have it has to be listed.
fn expect_the_rest_unassigned(evening: Evening, seen: Seen) {
  desks = evening.desks.filter_map(desk => desk)
  reached = desks.flat_map(desk => {
    owed = owed_rows(evening, desk)
    in_mailbox_of(desk).flat_map(mail => attached_rows(mail.body)).filter(row => owed.has(row))
  })

  for row in desks.flat_map(desk => owed_rows(evening, desk)) {
    expect reached.has(row) or seen.unassigned.any(line => line.starts_with("{row} hasn't reached"))
  }
}

fn compare_runs(first: Evening, runs: [Run]) {
  with_tool(() => {
    var evening = first, mailed: [Mailed?; 3] = [none, none, none], has_shared = false
    for run in runs {
      if run.cuts_power { power_loss() }
      for change in run.changes { evening.apply(change) }
      has_shared = has_shared or shares_a_mailbox(evening)
      seen = observe(evening, run.conditions)
      expect seen == predict(evening, run.conditions, edit mailed)
      if run.conditions is not :dry_run {
        expect_credit_only_for_real_mail(evening, seen)
        expect_the_rest_unassigned(evening, seen)
      }
    }

    // These don't rely on the model's idea of which desk is which.
    sent = mails()
    for slot in 0..3 {
      expect sent.count(mail => mail.header("subject").contains("d{slot}:")) <= 1
    }

    expect has_shared or Set.of(sent.map(mail => recipient(mail).lower_ascii())).size == sent.size
  })
}

const plain_run = Run { cuts_power: false, changes: [], conditions: :all_is_well }

with scenarios

test "the mails and the report match the model" (evening: Evening) {
  compare_runs(evening, [plain_run])
}

test "so do reruns, whatever has failed or been changed" (
  evening: Evening,
  first: Conditions,
  reruns: Runs,
) {
  compare_runs(evening, [Run { ..plain_run, conditions: first }] + reruns + [plain_run])
}

// The other evenings are too thin for a trade to have several amendments, or for two to tie.
test "so does one instrument's busy tape" (
  evening: Evening,
  trades: [Print; 3],
  amendments: [(Print, Id); 8],
) {
  corrections = amendments.map(((print, id)) => Print { ..print, role: :correct(id) })
  prints = (
    corrections + trades.map(print => Print { ..print, role: :trade }) + evening.prints
  ).map(print => Print { ..print, name: :a, minute: print.minute % 2, stamp: :utc })
  compare_runs(Evening { ..evening, prints, has_actions: true }, [plain_run])
}

// Puts three trades of one instrument first, and gives each a correction that may move it.
fn with_moved_trades(evening: Evening, moves: [(Print, Print); 3]) -> Evening {
  var prints = List<Print>()
  for id, (trade, correction) in moves {
    prints.push(Print { ..trade, name: :a, role: :trade })
    prints.push(Print { ..correction, name: :a, role: :correct(id) })
  }

  Evening {
    ..evening,
    prints: prints + evening.prints,
    has_actions: true,
    has_corrected_times: true,
  }
}

test "so do trades that are moved past each other and their auction" (
  evening: Evening,
  moves: [(Print, Print); 3],
) {
  compare_runs(with_moved_trades(evening, moves), [plain_run])
}

// This doesn't rely on the model's idea of a last sale, or of which kinds are due.
test "the last trade before the auction, by the venue's times, is the last sale or is reported" (
  evening: Evening,
  moves: [(Print, Print); 3],
  auction: Minute,
) {
  // With the close missing, the report has a row that shows the last sale.
  listings: [Listing; 3] = [:blank(auction), :absent, :absent]
  moved = Evening { ..with_moved_trades(evening, moves), listings, desks: [none, none, none] }
  latest = trades_of(moved)
      .filter(trade => trade.print.name is :a and not trade.is_cancelled and not trade.is_excluded)
      .map(trade => trade.print)
      .filter(print => print.instant() < auction)
      .sorted_by(print => print.instant())
      .last()
    else return
  with_tool(() => {
    rows = observe(moved, :dry_run).unassigned
    expect rows.any(row => row.starts_with("a moved_before_auction "))
      or rows.any(
        row => row.starts_with("a missing_close {price(latest.cents)} {latest.utc_time()}")
      )
  })
}

// Rows with the same minute stay in order, and the minutes are put in order of rank. A trade ties
// by the time that it ends up with.
fn shuffled_rows(evening: Evening, ranks: [u8; 7]) -> List<Int> {
  var minutes = evening.prints.map(print => print.minute)
  for trade in trades_of(evening) { minutes[trade.row] = trade.print.minute }
  evening.rows().sorted_by(row => (ranks[minutes[row]], minutes[row]))
}

// Expects two dry runs to end alike, though the second has other CSV files, and returns how.
fn same_ending(evening: Evening, closes: (Text, Text), prints: (Text, Text)) -> CommandResult {
  var first = CommandResult {}
  with_tool(() => {
    write_desks(desks_file(evening))
    write_closes(closes.0)
    write_prints(prints.0)
    first = reconcile(:dry_run, "--accept-incomplete")
    write_closes(closes.1)
    write_prints(prints.1)
    expect reconcile(:dry_run, "--accept-incomplete") == first
  })

  first
}

test "apart from ties in time, the order of the rows never changes the report" (
  plain: Evening,
  moves: [(Print, Print); 3],
  ranks: [u8; 7],
) {
  evening = each(plain, with_moved_trades(plain, moves))
  closes = closes_file(evening)
  prints = prints_file(evening, evening.rows())
  shuffled = prints_file(evening, shuffled_rows(evening, ranks))
  expect same_ending(evening, (closes, closes), (prints, shuffled)).exit_code == 0
}

// Adds a last column, whose cells are blank.
fn with_column(file: Str, name: Str) -> Text {
  lines = file.lines()
  "{lines[0]},{name}\n{lines[1..].map(line => "{line},\n").join("")}"
}

// Each column has a mask, with a bit for each of its letters that's to be a capital.
fn with_capitals(file: Str, masks: [u16; 8]) -> Text {
  (header, rows) = file.cut('\n')
  var names = List<Text>()
  for column, name in header.split(',').list() {
    names.push(
      List
        .filled_by(name.size, at => {
          letter = name[at..at + 1]
          if ((masks[column] >> at) & 1) == 1 { letter.upper_ascii() } else { "{letter}" }
        })
        .join("")
    )
  }

  "{names.join(",")}\n{rows else ""}"
}

// A last column for either file, which may repeat one that it has.
type Extra = venue | close | price | action | corrected_time

test "the capitals of a column's name never change the report, or whether there is one" (
  plain: Evening,
  moves: [(Print, Print); 3],
  extra: Extra,
  masks: [u16; 8],
) {
  evening = each(plain, with_moved_trades(plain, moves))
  closes = with_column(closes_file(evening), extra.name)
  prints = with_column(prints_file(evening, evening.rows()), extra.name)
  run = same_ending(
    evening,
    (closes, with_capitals(closes, masks)),
    (prints, with_capitals(prints, masks)),
  )
  if extra is :venue { expect run.exit_code == 0 }
  if extra is :close | :price { expect run.exit_code == 2 }
}
