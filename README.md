# Closing Price Reconciler

Matches a day's official closes with its last sales, mails each desk its exceptions, and prints a
report for the analyst. It keeps a record of who was mailed, so it's safe to run again.

## Running it
`stet release -o out/reconcile` builds it. Keep the folder out/ together. To try it on the example
files, without mailing anyone:

    mkdir -p tmp/record
    out/reconcile --day 2027-01-07 --closes example/closes.csv --prints example/prints.csv \
      --desks example/desks.json --record tmp/record --dry-run

To send the mail, put `--relay HOST:PORT` in place of `--dry-run`. **Every real run has to use the
same record folder,** which has to exist, and should be somewhere that lasts.

The relay has to offer TLS, unless you pass `--no-tls`. If it needs a login, set `SMTP_LOGIN` to
`user:password@HOST`. If the firm issues its own certificates, name its root in `SSL_CERT_FILE`.

| Exit code | Meaning |
|-|-|
| 0 | Every desk has its mail, with all of its exceptions. Some others may be unassigned |
| 1 | A desk may be missing its mail, or some of its exceptions. The report says which |
| 2 | An option, a file or the record is wrong, and nobody was mailed |
| 3 | The report couldn't be printed. Run it again to see it |

## The files
The two CSV files have a header, and may have other columns too. Times are written as in
`2027-01-07T16:00:00-05:00`.
- **[Closes](example/closes.csv):** `instrument,close,tick_size,auction_time`. A blank `close` is a
  missing close, and then the other two may be blank as well.
- **[Prints](example/prints.csv):** `instrument,time,price`, in any order. An instrument's *last
  sale* is its latest print that isn't after its auction.
- **[Desks](example/desks.json):** each desk's `name`, `address`, `tolerance_ticks` and `rule`, and
  the firm's `sender`, `stale_after_seconds` and `unassigned_tolerance_ticks`.

A rule tests `instrument` and `kind` against texts in quotes, with `=`, `!=`, `<`, `>`, `in`,
`starts_with`, `contains`, `like`, `and`, `or` and `not`. The rule `true` picks everything.

    instrument starts_with 'OIL.' and kind in ('far_from_close', 'missing_close')

| Kind | When it's raised |
|-|-|
| `far_from_close` | The last sale is more ticks from the close than the desk's tolerance |
| `missing_close` | The instrument's close is blank |
| `stale_print` | The last sale is more than `stale_after_seconds` before the auction |
| `no_last_sale` | All of the instrument's prints are after its auction |
| `only_in_closes` | The instrument has no prints |
| `only_in_prints` | The instrument isn't in the closes file |

## The report
It shows what became of each desk's mail, and then each exception, under **Assigned** if a desk got
it, or else under **Unassigned** with the reason. Those are for the analyst to follow up.
- `NOT SENT`: the relay didn't take the mail. Mend the cause and run it again.
- `UNCONFIRMED`: the relay may have taken the mail, so it won't be sent again. If you find that it
  never arrived, delete `DAY.DESK.json` from the record folder, and run it again.
- `missed` counts the desk's exceptions that it isn't known to have got, as when a file was
  corrected after the desk was mailed.

## What's proved, and what's tested
Proved:
- No print changes an official close, and none from after the auction becomes a last sale. Each
  exception carries the close that was read from the closes file.
- A desk is owed a difference that its rule picks exactly when it's greater than the desk's
  tolerance, and no difference between a close and a last sale is overlooked.
- A desk's mail is written from just the exceptions that it's owed, and addressed to it alone.
- Every exception is in a mail that's counted as received, or in the unassigned list.
- No mail is written for a desk that was in the record when the run opened it. A dry run sends
  nothing and writes no entry.

Only tested:
- That no desk is mailed twice, and that a mail counts as received only if the relay took it. The
  tests simulate kills, power cuts, a failing disk, lost replies and runs that overlap.
- Reading the files, what a rule picks, finding the other five kinds, and the text of the mails and
  the report. The whole command is compared with a plain model, on generated evenings.
- Size: 2 million prints for 20,000 instruments take a second or two, and about 30 MB.
