# Closing Price Reconciler

Every evening a back-office analyst gets one file of official closing prices and another of the
day's trades. This command matches the two by instrument, mails each desk what looks wrong, and
prints a report for the analyst. It keeps a record of who was mailed, so it's safe to run again.

- A **close** is an instrument's official price from its closing auction. No trade ever changes it.
- A **last sale** is the instrument's latest trade from before that auction. A trade as it's
  reported in the file is also called a *print*.
- An **exception** is something that a person should look at, such as a last sale that's far from
  the close, or a close that's missing. Distances are counted in *ticks*, which are the steps that
  the instrument's price moves in.
- A **desk** is a team that gets one mail for each trading day. Its *rule* picks the instruments and
  the kinds of exception that it wants, and its *tolerance* is the most ticks that it lets pass.

## Running an evening
Start with a dry run, which prints the report but mails nobody and records nothing. From the top of
this project, these commands build the program and try it on the files in example/:

```sh
stet release -o out/reconcile
mkdir -p tmp/record
out/reconcile --day 2027-01-07 --closes example/closes.csv --prints example/prints.csv \
  --desks example/desks.json --record tmp/record --dry-run
```

The last command prints this report, whose times are in UTC:

```text
Closing prices for 2027-01-07: 5 exceptions

desk      exceptions  missed  mail
equities           2       0  would be sent, but this is a dry run
oil                2       0  would be sent, but this is a dry run
control            1       0  would be sent, but this is a dry run

Assigned: 4
instrument  kind             close  last_sale  ticks  last_sale_time        desks
ACME        far_from_close  100.00     100.03      3  2027-01-07T20:59:58Z  equities
OIL.A       missing_close               60.00         2027-01-07T19:29:00Z  oil, control
OIL.B       stale_print      61.20      61.20      0  2027-01-07T16:00:00Z  oil
QUIET       only_in_closes    7.00                                          equities

Unassigned: 1
instrument  kind            close  last_sale  ticks  last_sale_time        why
ZED         only_in_prints             3.125         2027-01-07T20:00:00Z  no rule picks it
```

A desk gets only one mail a day, so check that the files are complete and are the right day's. Then
run the command again with `--relay HOST:PORT` in place of `--dry-run`. Each desk is mailed a summary
table, with its exceptions attached as CSV. A desk that has none is mailed too, and is told so.

- **Every real run has to use the same record folder.** It has to exist already, and should be
  somewhere that lasts.
- The relay has to offer TLS, unless you pass `--no-tls`. If it needs a login, set `SMTP_LOGIN` to
  `user:password@HOST`. If the firm issues its own certificates, name its root in `SSL_CERT_FILE`.
- **The relay gets 20 seconds to answer a command, and no option waits longer.** If it's slower than
  that, the mail is `NOT SENT`.
- To install the program elsewhere, copy the whole of out/.

| Exit code | Meaning |
|-|-|
| 0 | Every desk has its mail, with all of its exceptions. Some others may be unassigned. |
| 1 | A desk may be missing its mail or some of its exceptions, or its mail couldn't be recorded. The report says which. |
| 2 | An option, a file or the record is wrong, or a file looks incomplete. The message says what to mend, and nobody was mailed. |
| 3 | The report couldn't be printed. Run the command again to see it. |

## The files
The closes and the prints are CSV files with a header, and may have other columns too. Column names
match whatever their ASCII capitals, so a header with both `Action` and `action` repeats a name, which
stops the run. Times are written as in `2027-01-07T16:00:00-05:00`, with any offset.

One bad row stops the run. **Each row, and the header, has to fit on one line,** so a quoted cell may
hold commas and doubled quotes, but no line break.

### The closes
The [closes file](example/closes.csv) has the columns `instrument`, `close`, `tick_size` and
`auction_time`. It lists each instrument once, and each auction's date, as it's written, has to be the
trading day. A blank `close` is a missing close, and then the last two may be blank as well.

### The prints
The [prints file](example/prints.csv) has the columns `instrument`, `time` and `price`, and its rows
may be in any order. The last sale is the latest trade from strictly before the auction that's neither
cancelled nor excluded. Of two with the same time, it's the one on the later row.

So the auction's own trade doesn't count, **unless it's stamped earlier than `auction_time`.** Then it
becomes the last sale and hides the true one, unless you exclude its condition or correct its time.

**Conditions.** If the desks file lists any `excluded_conditions`, the prints need a `condition`
column, which holds any number of codes, separated by spaces. Codes match whole and exactly. A trade
with a listed code is *excluded*: it's never the last sale, but still shows that its instrument traded.

**Cancels and corrections.** A file may have an `action` column, and then it needs a `trade_id` column
too. The action is blank for a trade, or else is `cancel` or `correct`, in lower case. Those two *amend*
the trade with the same instrument and ID, and their `time` is when they were reported.

    instrument,time,price,condition,trade_id,action
    ACME,2027-01-07T15:59:00-05:00,110.00,@ I,1,
    ACME,2027-01-07T15:59:30-05:00,100.00,@,2,
    ACME,2027-01-07T16:15:00-05:00,100.05,@,1,correct
    ACME,2027-01-07T16:20:00-05:00,,,2,cancel

- A cancelled trade counts as never printed, whatever corrections it has. A cancel's price and
  condition aren't read.
- A correction replaces the trade's price and its whole condition, even with a blank one. Of several
  corrections, the latest by `time` wins, and then the later row. So the last sale above is 100.05, at
  15:59:00.
- A trade's ID may be blank. If it isn't, no other trade of that instrument can have it. An amendment
  needs an ID, and a correction needs a price.

**Corrected times.** If the winning correction fills in a `corrected_time` column, its trade takes
that time, and otherwise the trade keeps its own. The new time may be earlier or later, and on any day.
It decides which trade is the last sale and whether that's stale, and it's the time that the report and
the mail show. Here the last sale is 100.01, at 15:58:00:

    instrument,time,price,trade_id,action,corrected_time
    ACME,2027-01-07T15:58:00-05:00,100.01,1,,
    ACME,2027-01-07T15:59:00-05:00,101.50,2,,
    ACME,2027-01-07T16:10:00-05:00,101.50,2,correct,2027-01-07T10:59:00-05:00

A trade can only be the last sale if both of its times are before the auction. **So one that was
stamped at or after its auction never counts, whatever time it's given,** though it may be reported as
`moved_before_auction`.

**Size.** Without an `action` column no print is kept, so 2 million prints for 20,000 instruments take
a second or two, and about 30 MB. With that column they take two or three seconds, and every trade is
kept until the file ends. That's about 130 bytes for each trade, and as much again for each one that's
amended. So 2 million trades need about 260 MB with IDs of 12 characters, or 320 MB with IDs of 36, and
20 million need 2.6 GB.

### The desks
The [desks file](example/desks.json) is JSON, with these settings for the whole firm:
- `sender` is the address that the mails come from.
- `stale_after_seconds` is how long before its auction a last sale may be without being stale.
- `unassigned_tolerance_ticks` is the tolerance for a difference that no desk's rule picks. If it's
  left out, it's 0, so that any such difference is reported.
- `excluded_conditions` is an optional list of codes, such as `["I", "Z"]`. A code can't be blank or
  hold a space.

Each of its `desks` has a `name`, an `address`, a `tolerance_ticks` and a `rule`. A name is made of
lower-case letters, digits, `-` and `_`. A desk has one address, so use a mailing list for several
people.

A rule tests `instrument` and `kind` against texts in quotes, with `=`, `!=`, `<`, `>`, `in`,
`starts_with`, `contains`, `like`, `and`, `or` and `not`. The rule `true` picks everything. List many
instruments with `in`, since hundreds of `or`s are slow.

    instrument starts_with 'OIL.' and kind in ('far_from_close', 'missing_close')

### Files that look incomplete
A run, dry or real, is refused in each of these cases:
- The closes or the prints don't end with a line break (LF or CRLF).
- The closes file has no rows.
- No trade's own `time`, as it's written, is dated on the trading day. Any trade will do, even a late,
  cancelled or excluded one, but an amendment or its `corrected_time` won't.

If you know that the files are right, `--accept-incomplete` waives these three checks, and nothing
else. **They're only a guess.** A file that's cut between two rows still passes, and so does a wrong
day's file with one print dated on the trading day.

## What the report can say
If a code is excluded or the prints have an `action` column, the report's second line counts the
trades, as in `Trades: 9, cancelled: 1, corrected: 2, excluded: 3`. The first number is all of them,
before or after the auction. A cancelled trade is neither corrected nor excluded, and exclusion is
judged after correction.

### About a desk's mail
`exceptions` counts what the desk is *owed*, which is what its rule and tolerance call for now. `missed`
counts those that it isn't known to have got. A desk isn't mailed again when a file, its rule or its
tolerance changes. What it missed is under Unassigned, unless another desk that's owed it got it. The
report doesn't say if something that a desk was sent has since stopped being an exception.

| The report says | What it means | What to do |
|-|-|-|
| `sent` | The relay took the mail. | There's nothing to do. |
| `already sent` | An earlier run mailed the desk. | If `missed` isn't 0, pass those exceptions on by hand. |
| `would be sent` | This is a dry run. | Run it again with `--relay` in place of `--dry-run`. |
| `sent, but a rerun may call it unconfirmed` | The relay took the mail, but the record couldn't be told so. | Mend the record's folder, and keep the desk's entry, since the mail did go. |
| `NOT SENT` | The relay didn't take the mail, or the record couldn't be written. | Mend the cause, and run it again. |
| `UNCONFIRMED` | The relay may have taken the mail, so it won't be sent again. | Ask the desk. If the mail never arrived, delete its entry, and run it again. |
| `READDRESSED` | The day's mail for a desk of this name went to another address. It doesn't count as received, and no second one is sent. | If the desk needs a mail at its new address, give it a name that no desk has had that day, and run it again. |

A desk's *entry* is the file `DAY.DESK.json` in the record folder, where DESK is the name that the desk
had when its mail was written.

**A new name sends nothing if the new address has had the day's mail of a desk that's since been
renamed, readdressed or removed,** as when two addresses were swapped. The desk is then taken for that
one, and the report says `already sent` or `UNCONFIRMED`. Pass on by hand what it missed, and don't
delete the entry, which may be another desk's.

### About an exception
An exception is under **Assigned** if a desk that's owed it has got it, and then it's for that desk to
follow up. Otherwise it's under **Unassigned**, and it's for you, for one of two reasons:
- `no rule picks it` means that no desk wants it. Look into it, and widen a desk's rule if one should.
- `hasn't reached` names the desks that are owed it. Do what the table above says for their mail.

An instrument may have several exceptions. They're listed in the order of this table, each kind once,
and a tolerance applies only to the first. Neither a cancelled trade nor an amendment counts as a print
here.

| Kind | When it's raised | What to do |
|-|-|-|
| `far_from_close` | The last sale is more ticks from the close than the tolerance. | Check both prices. |
| `missing_close` | The instrument's close is blank. | Get the official close. |
| `stale_print` | The last sale is more than `stale_after_seconds` before the auction. | Check whether later trades are missing. |
| `no_last_sale` | The instrument is in the closes file and has prints, but each is excluded, or is at or after its auction, as stamped or as corrected. | Check the prints' times and conditions. |
| `only_in_closes` | The instrument is in the closes file, but has no prints. | Check its spelling, and whether it traded. |
| `only_in_prints` | The instrument has prints, but isn't in the closes file. | Check its spelling, and whether it should have a close. |
| `unmatched_amendment` | One or more of the instrument's amendments name a trade that isn't in the file. | Find that trade, or mend the ID. |
| `moved_before_auction` | A trade that's neither cancelled nor excluded was stamped at or after its auction, and takes a corrected time that's before it, and no earlier than any last sale's. | The row shows the last sale, and not the moved trade. To make that trade count, edit its own `time`. |

## What is proved
The compiler proves these rules for every input. Those about prices and exceptions start from the
values that were read from the files, and none shows that a run finishes, or never panics.

**Closes and last sales**
- No print or amendment changes an official close, and an exception's row shows its instrument's.
- A last sale is never a cancelled or excluded trade, or a price that was corrected away. Its time is
  the winning correction's `corrected_time`, or else its own. Both times are before the auction, and
  no later trade meets these rules.
- An instrument has traded exactly when it has a trade that isn't cancelled. It has an unmatched
  amendment exactly when one names a trade that isn't there.
- Its latest trade that was moved to before the auction, and is neither cancelled nor excluded, is found.

**Exceptions**
- Given the closes, the last sales and the moved trades, each of the eight kinds is found exactly when
  the table above says.
- A desk is owed a difference that its rule picks exactly when that's greater than its tolerance.
- The report has a row for every exception, under Assigned if a desk got it, and otherwise under
  Unassigned.
- A desk counts as having got an exception only if it's owed it now, and the relay took a mail with it.
  That was in this run or, by the record, in an earlier one to the desk's present address. A dry run
  counts the mails that it would send.
- Exit code 0, after a report, means that every desk got all that it's owed.

**Mails and the record**
- A desk's mail is addressed to it alone. Its attachment has a row for each exception that the desk is
  owed, and for no other.
- The mail library is told to finish a mail only after its entry has been saved, as a new file.
- An entry is confirmed only if the relay took the mail. It's removed only by the run that saved it,
  and only if the relay is known not to have the mail.
- A desk isn't mailed if the entries that were read for the day have its name. Nor is it if they have
  its address, whatever the capitals, unless two desks share that address.
- A dry run sends nothing and writes no entry, and exit code 2 means that nobody was mailed.

**Bad and incomplete files**
- Nobody is mailed until all three files have been read. Each CSV file is read to its very end, so long
  as it doesn't change meanwhile.
- A line that isn't valid CSV stops the run. So does one that ends inside quotes, and so does a cell
  that's found to be unreadable.
- Without `--accept-incomplete`, nobody is mailed unless both CSV files end with a line break and have
  a row, and some row of the prints is dated on the trading day.

## What is only tested
**No desk is mailed twice, from one run to the next.** The proofs above cover steps toward that rule,
but the rule itself is only tested. So is each of these:
- Each row of a file is used, its cells are read rightly, and the result is passed on to the next step.
- The desks' settings and the record are read rightly, and a rule picks what it says.
- The other mistakes are refused, such as an instrument that's listed twice, a repeated column, an
  unknown action or a slip in a rule.
- A complete file is accepted, and an amendment's date doesn't make one look complete.
- Condition codes are matched rightly, and in a file with actions the later row wins a tie between trades.
- Neither the order of the rows, apart from ties, nor the capitals of a column's name change the report.
- No exception is listed twice, and the exceptions are in order.
- A price is written rightly as text, and a row shows the right last sale, ticks and time.
- The report has the right layout, counts and table of desks, and the right desks or reason beside each row.
- A mail has the right subject and summary table. It arrives when the relay works, whichever other
  addresses the relay refuses, and the mail library tells the truth about what the relay took.

Two more things are checked as the program runs: that the files' values are within their limits, and
that a rule has an answer for each exception.

`stet prove` checks the proofs, and `stet test --scripts` runs the tests. Besides the worked examples,
there are three sorts:
- The whole command is compared with a plain model, in src/model.tests, on generated evenings of up to
  six runs. Between runs the prices and the desks change, and the power is cut. During them the relay
  may be down, defer, refuse or lose its reply, or the disk may be full. The files may be cut off,
  empty or yesterday's, and may have conditions, amendments and corrected times.
- Simulations kill a run, cut the power, fail the disk and lose replies partway through, and have runs
  overlap.
- The scripts in test/, which need `python3` and `openssl`, run the built program against a relay on a
  real socket. They try TLS with a login and a private root, impostors, a wrong password, every refusal
  of an address, and a relay that keeps a mail without saying so. They also run 2 million prints, and
  check that the time grows in step with the prints, the exceptions and the desks.
