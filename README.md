# Closing Price Reconciler

Matches a day's official closes with its last sales, mails each desk its exceptions, and prints a
report for the analyst. It keeps a record of who was mailed, so it's safe to run again.

## Running it
`stet release -o out/reconcile` builds it. Keep the folder out/ together. To try it on the example
files, without mailing anyone:

    mkdir -p tmp/record
    out/reconcile --day 2027-01-07 --closes example/closes.csv --prints example/prints.csv \
      --desks example/desks.json --record tmp/record --dry-run

To send the mail, put `--relay HOST:PORT` in place of `--dry-run`. **Every real run has to use the
same record folder,** which has to exist, and should be somewhere that lasts. A desk gets only one
mail a day, so use a dry run first to see that the files are complete, and are the right day's.

A run, dry or real, is refused if its files look incomplete:
- the closes or the prints don't end with a line break (LF or CRLF);
- the closes file has no rows; or
- no print's date, as it's written, is the trading day. A cancelled or excluded trade counts here,
  and an amendment or its `corrected_time` doesn't.

If you know that the files are right, `--accept-incomplete` waives these three checks, and nothing
else. **They're only a guess.** A file that's cut between two rows still passes, and so does a wrong
day's file with one print dated on the trading day.

The relay has to offer TLS, unless you pass `--no-tls`. If it needs a login, set `SMTP_LOGIN` to
`user:password@HOST`. If the firm issues its own certificates, name its root in `SSL_CERT_FILE`.

| Exit code | Meaning |
|-|-|
| 0 | Every desk has its mail, with all of its exceptions. Some others may be unassigned |
| 1 | A desk may be missing its mail, or some of its exceptions. The report says which |
| 2 | An option, a file or the record is wrong, or a file looks incomplete, and nobody was mailed |
| 3 | The report couldn't be printed. Run it again to see it |

## The files
The two CSV files have a header, and may have other columns too. Column names match whatever their
ASCII capitals, so `Action` is `action`, and a header with both repeats a name, which stops the run.
**Each row, and the header, has to fit on one line.** A quoted cell may hold commas and doubled quotes,
but no line break. A quote that's still open at the end of its line stops the run, even with
`--accept-incomplete`. Times are written as in `2027-01-07T16:00:00-05:00`.
- **[Closes](example/closes.csv):** `instrument,close,tick_size,auction_time`. A blank `close` is a
  missing close, and then the other two may be blank as well.
- **[Prints](example/prints.csv):** `instrument,time,price`, in any order, and optionally
  `condition`, `trade_id`, `action` and `corrected_time`. An instrument's *last sale* is its latest
  trade from strictly before its auction, whatever offsets the two are written in, that's neither
  cancelled nor excluded. So the auction's own trade doesn't count, **unless it's stamped earlier than
  `auction_time`.** Then it's still a last sale, and hides the true one, unless its condition is
  excluded or its time is corrected.
- **[Desks](example/desks.json):** each desk's `name`, `address`, `tolerance_ticks` and `rule`, and
  the firm's `sender`, `stale_after_seconds`, `unassigned_tolerance_ticks` and, optionally,
  `excluded_conditions`.

A rule tests `instrument` and `kind` against texts in quotes, with `=`, `!=`, `<`, `>`, `in`,
`starts_with`, `contains`, `like`, `and`, `or` and `not`. The rule `true` picks everything. List many
instruments with `in`, since hundreds of `or`s are slow.

    instrument starts_with 'OIL.' and kind in ('far_from_close', 'missing_close')

| Kind | When it's raised |
|-|-|
| `far_from_close` | The last sale is more ticks from the close than the desk's tolerance |
| `missing_close` | The instrument's close is blank |
| `stale_print` | The last sale is more than `stale_after_seconds` before the auction |
| `no_last_sale` | The instrument is in the closes file, and each of its prints is excluded, or is at or after its auction, as stamped or as corrected |
| `only_in_closes` | The instrument has no prints |
| `only_in_prints` | The instrument has prints, but isn't in the closes file |
| `unmatched_amendment` | One or more of the instrument's amendments name a trade that isn't in the file |
| `moved_before_auction` | A trade that's neither cancelled nor excluded was stamped at or after its auction, and takes a corrected time that's before it, and no earlier than any last sale's |

Neither a cancelled trade nor an amendment counts as a print in this table. An instrument's exceptions
are listed in this order, each kind once, and a tolerance applies only to the first.

### Conditions
`excluded_conditions` is a list of codes, such as `["I", "Z"]`. A code can't be blank or hold a space.
If any is listed, the prints need a `condition` column, which holds any number of codes, separated by
spaces. Codes match whole and exactly. A trade with a listed code is *excluded*: it's never the last
sale, but still shows that its instrument traded.

### Cancels and corrections
A row's `action` is blank for a trade, or else `cancel` or `correct`. Those two *amend* the trade with
the same instrument and `trade_id`. An amendment's `time` is when it was reported, and its row may be
anywhere.

    instrument,time,price,condition,trade_id,action
    ACME,2027-01-07T15:59:00-05:00,110.00,@ I,1,
    ACME,2027-01-07T15:59:30-05:00,100.00,@,2,
    ACME,2027-01-07T16:15:00-05:00,100.05,@,1,correct
    ACME,2027-01-07T16:20:00-05:00,,,2,cancel

- A cancelled trade counts as never printed, whatever corrections it has. A cancel's price and
  condition aren't read.
- A correction replaces the trade's price and its whole condition, and its time only if it gives a
  `corrected_time`. Of several, the latest by `time` wins, and then the later row. So the last sale
  above is 100.05, at 15:59:00.
- A file with an `action` column needs a `trade_id` column. A trade's ID may be blank, but two trades
  of one instrument can't share one. An amendment needs an ID, and a correction a price. Any of these
  mistakes, or another action, stops the run, even with `--accept-incomplete`.

### Corrected times
If a correction fills in `corrected_time`, its trade takes that time. It may be earlier or later, and
on any day. It decides which trade is the last sale and whether that's stale, and it's the time that
the report and the mail show. Here the last sale is 100.01, at 15:58:00:

    instrument,time,price,trade_id,action,corrected_time
    ACME,2027-01-07T15:58:00-05:00,100.01,1,,
    ACME,2027-01-07T15:59:00-05:00,101.50,2,,
    ACME,2027-01-07T16:10:00-05:00,101.50,2,correct,2027-01-07T10:59:00-05:00

- **A trade that was stamped at or after its auction is never the last sale,** even if its corrected
  time is before the auction. If that time is no earlier than the last sale's, or there's no last sale,
  `moved_before_auction` is raised. Its row shows the last sale, and not the moved trade. To make the
  trade count, edit its own `time`.
- Nor is a trade the last sale if it's moved to the auction's time or later, or is cancelled or
  excluded.
- Only the winning correction counts. If its `corrected_time` is blank, the trade has its own time. For
  ties, the trade keeps its own row.
- The column isn't read on a trade's row or a cancel's, or in a file with no `action` column. A
  correction's that can't be read stops the run, even if that correction doesn't win or has no trade,
  and even with `--accept-incomplete`.

**Memory.** With an `action` column, every trade is kept until the file ends. That takes about 130
bytes for each trade, and as much again for each one that's amended. So 2 million trades need about
260 MB with IDs of 12 characters, or 320 MB with IDs of 36, and 20 million need 2.6 GB. Without that
column no print is kept, even if codes are listed.

## The report
It shows what became of each desk's mail, and then each exception, under **Assigned** if a desk got
it, or else under **Unassigned** with the reason. Those are for the analyst to follow up. A desk only
counts as having got an exception that its rule and tolerance, as they are now, call for.
- With a listed code or an `action` column, its second line counts the trades, before or after the
  auction, as in `Trades: 9, cancelled: 1, corrected: 2, excluded: 3`. The first is all of them. A
  cancelled trade is neither corrected nor excluded, and exclusion is judged after correction.
- `NOT SENT`: the relay didn't take the mail. Mend the cause and run it again. A refused address
  holds up no other desk, unless the relay says that it's closing down.
- `UNCONFIRMED`: the relay may have taken the mail, so it won't be sent again. If you find that it
  never arrived, delete `DAY.DESK.json` from the record folder, and run it again. DESK is the name
  of the desk that the mail was written for, as it was then.
- `READDRESSED`: the day's mail for a desk of this name was for another address, so it doesn't count
  as received, and no second one is sent. If the desk needs one at its new address, give it a name
  that no desk has had that day, and run it again. **That sends nothing if the new address has had the
  day's mail of a desk that's since been renamed, readdressed or removed,** as when two addresses were
  swapped. The desk is then taken for that one, and the report says `already sent`, or `UNCONFIRMED`.
  Pass on what it missed by hand: that's under Unassigned, unless another desk that should have it got
  it. Don't delete the entry, which may be another desk's.
- `missed` counts the desk's exceptions that it isn't known to have got, as when a file was
  corrected after the desk was mailed.

## What's proved, and what's tested
The proofs about prices and exceptions start from the values that were read. **Getting those values
from the files is only tested:** that each row is used, that its cells are read rightly, and that the
result is passed on to the next step. So are the desks' settings, and what a rule picks.

Proved, with where each proof stops:
- **Closes.** No print or amendment changes an official close, and no print from the auction's time or
  later becomes a last sale. An exception's row shows its instrument's official close. Writing a price
  as text, and the row's other prices, ticks and times, are only tested.
- **Conditions and amendments.** A last sale is never a cancelled or excluded trade, whatever time
  it's given, or a price that was corrected away. Its time is the winning correction's
  `corrected_time`, or else its own. Both times are before the auction, and it's the latest trade
  that meets these rules. An instrument has traded exactly when it has a trade that isn't cancelled.
  It has an unmatched amendment exactly when one names a trade that isn't there. Its latest trade that
  was moved to before the auction, and is neither cancelled nor excluded, is found. Only tested:
  matching the codes, ties between trades in a file with actions, the report's counts, and that the
  rows' order doesn't change the report.
- **Kinds.** Given the closes, the last sales and the moved trades, each of the eight kinds is found
  exactly when the table above says. A desk is owed a difference that its rule picks exactly when it's
  greater than the desk's tolerance. That no exception is listed twice, and their order, are only
  tested.
- **Mails.** A desk's mail is addressed to it alone. Its attachment has a row for each exception that
  the desk is owed, and for no other. Only tested: the subject, the summary table, and that the mail
  arrives when the relay works, whichever other addresses it refuses.
- **Nothing is lost.** The report has a row for every exception: under Assigned if a desk got it, and
  otherwise under Unassigned. A desk counts as having got it only if it's owed it now, and the relay
  took a mail with it, in this run or, by the record, in an earlier one to the desk's present address.
  A dry run counts the mails that it would send. Exit code 0, after a report, means that every desk got
  all that it's owed. The report's layout, its table of desks, and the desks or reason beside each row
  are only tested.
- **Never twice.** That no desk is mailed twice, from one run to the next, is only tested. So are
  reading the record, and the mail library's own work. These steps toward it are proved:
  - A mail is finished only after its entry has been saved in the record, as a new file.
  - An entry is confirmed only if the relay took the mail. It's removed only by the run that saved it,
    and only if the relay is known not to have the mail.
  - A desk isn't mailed if the day's record has its name. Nor is it if the record has its address,
    whatever the capitals, unless two desks share that address.
- **Bad input.** Nobody is mailed until all three files have been read. Each CSV file is read to its
  very end, so long as it doesn't change meanwhile. A line that isn't valid CSV stops the run, and so
  does one that ends inside quotes, or a value that's found to be unreadable. Exit code 2 means that
  nobody was mailed. A dry run sends nothing and writes no entry. The other refusals, such as an
  instrument that's listed twice, a repeated column or an unknown action, are only tested. So is that
  the capitals of a column's name never change the report.
- **Incomplete files.** Without `--accept-incomplete`, nobody is mailed unless both CSV files end with
  a line break and have a row, and some print is dated on the trading day. Only tested: that an
  amendment's date doesn't count, and that a complete file is accepted.

The proofs don't show that a run finishes, or never panics. That a rule has an answer for each
exception is checked at run time, as are the limits on the values in the files.

How the rest is tested:
- The whole command is compared with a plain model, on generated evenings of up to six runs. Between
  runs the prices change, desks are added, renamed, readdressed and removed, and the power is cut.
  During them the relay may be down, defer, refuse or lose its reply, or the disk may be full. The
  files may be cut off, empty or yesterday's, and may have conditions, amendments and corrected times.
- Simulations kill a run, cut the power, fail the disk and lose replies partway through, and have
  runs overlap.
- Scripts run the built program against a relay on a real socket. They try STARTTLS with a login and
  a private root, impostors, a wrong password, every refusal of an address, and a relay that keeps a
  mail without saying so. They need `python3` and `openssl`.
- Size: 2 million prints for 20,000 instruments take a second or two, and about 30 MB. With
  conditions and amendments they take two or three, also through a pipe. A script checks that the time
  grows in step with the prints, the exceptions and the desks.
