# Notes

## Open questions about the spec
None.

## Rules that must always hold
1. No trade or amendment replaces or changes an official close.
2. The last sale is never a trade that was printed at or after its auction, or is cancelled or excluded, whatever time it's given. Nor is it a price that was corrected away.
3. A desk gets only the exceptions that its rule picks. It's told of a difference that its rule picks exactly when the difference, in whole ticks and in either direction, is greater than that desk's tolerance.
4. An exception that hasn't reached any desk that should have it appears in the unassigned section. It has only reached a desk if its mail went to the address that the desk has now, and the desk's rule and tolerance, as they are now, call for it.
5. No desk is mailed twice for a trading day, whatever failed and however many runs there are.
6. A desk that the relay would take gets its one mail, whichever other addresses the relay refuses.
7. Nobody is mailed on the strength of a file that couldn't be read in full. Each line of a CSV file that has anything on it is its own row, or the run is refused.
8. Nobody is mailed from files that fail one of README.md's three checks for being incomplete, unless the analyst passes `--accept-incomplete`.
9. Neither the order of the rows, apart from ties in time, nor the capitals of a column's name ever change the report.

## Other rules
These are the ones that neither SPEC.md nor README.md gives.

### The record and the relay
- The record takes a desk for one that it has for the day if they have the same name. Failing that, it goes by the address, whatever its capitals, unless the desk that was mailed there is still in the desks file with the same name and address. A desk that's taken for another gets no mail, and rule 4 says what it counts as having got. So a desk whose name and address have both changed, even in separate runs, is mailed as a new one if the record knows neither. And if two desks share an address, and the one that was mailed is renamed or removed, the other is taken for it unless it has an entry of its own.
- A run waits while another is using the record folder. A damaged entry for the day stops the run.
- The run tries no more desks once the relay is down, refuses the login, asks for one before any address is named, or answers an address with 421 (closing down). Any other refusal is one desk's trouble alone. That includes a login that's wanted for its address or for its mail, a 421 for the sender or for the mail itself, and a relay that stops answering once the sender is named.

### Reading the files
- A CR with no LF after it doesn't end a line. Inside quotes it's part of its cell, and elsewhere it stops the run.
- A last line with no line break is reported as cut off, whatever else is wrong with it. A file with no header stops the run, even with `--accept-incomplete`.
- Instruments and trade IDs match exactly, apart from spaces around them.
- A price has up to 8 decimal places, and is within 10 billion of zero on either side.
- Times are compared to the nanosecond, and any further digits are dropped. A print may be from any day, and so may an amendment, even one that's earlier than its trade.
- With no listed code the `condition` column isn't read, and with no `action` column the `trade_id` and `corrected_time` columns aren't.
- A tab or a CR counts as a space, both between a print's codes and in a listed code. So does an LF in a listed code.
- A mistake stops the run even in a row that ends up not counting. So a trade or a correction needs a readable price even if it's cancelled, excluded or corrected again, a cancel needs a readable time, and two trades can't share an ID even if it's cancelled.
- A `corrected_time` is only read on a correction's row. There it has to be blank or readable, even if the correction doesn't win or has no trade, and it may be after the correction's own `time`. The trade that takes it keeps its own row for ties with other trades.

### Desks' rules
- In a rule, `starts_with`, `contains` and `like` ignore the case of ASCII letters, and the other tests don't.
- A rule with an unknown field or kind, or with a value that isn't a text, stops the run. So does a test that no kind passes, such as `kind like 'stale'`, `kind < kind` or `kind in ()`, wherever it stands. That includes under a `not`, as in `kind not in ()`. A test that no instrument passes, such as `instrument in ()`, just picks nothing.

### Exceptions, and how they're shown
- A part of a tick counts as a whole one, so 2.5 ticks is 3, and is over a tolerance of 2. Ticks are negative when the last sale is below the close.
- If an instrument has no auction time, its last sale is its latest trade that's neither cancelled nor excluded. That's never stale, and `moved_before_auction` is never raised for it.
- The report's counts of trades have no commas between their thousands.
- Mails show times in UTC. In the attachment, a `'` goes before an instrument only if a spreadsheet would run it as a formula or change it as a number, so Excel may show one such as `MAR27` as a date.
