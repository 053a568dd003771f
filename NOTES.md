# Notes

## Open questions about the spec
None.

## Rules that must always hold
1. A trade printed at or after its instrument's closing auction never replaces or changes the official close, and is never the last sale that's compared with it.
2. A desk is told of a difference that its rule picks exactly when the difference, in whole ticks and in either direction, is greater than that desk's tolerance.
3. An exception that hasn't reached any desk that should have it appears in the unassigned section. It has only reached a desk if its mail went to the address that the desk has now, and the desk's rule and tolerance, as they are now, call for it.
4. No desk is mailed twice for a trading day, whatever failed and however many runs there are.
5. A desk gets only the exceptions that its rule picks.
6. Nobody is mailed on the strength of a file that couldn't be read in full.
7. Nobody is mailed from files that fail one of README.md's three checks for being incomplete, unless the analyst passes `--accept-incomplete`.
8. A desk that the relay would take gets its one mail, whichever other addresses the relay refuses.
9. The last sale is never a cancelled or excluded trade, whatever time it's given, or a price that was corrected away.
10. Apart from ties in time, the order of the rows never changes the report.
11. No amendment changes a close, or makes a last sale of a trade printed at or after the auction.
12. The capitals of a column's name never change the report.
13. Each line of a CSV file that has anything on it is its own row, or the run is refused.

## Other rules
- A desk with no exceptions is mailed too, and told so.
- A desk has one address. Use a mailing list for several people.
- A desk's name is lower-case letters, digits, `-` and `_`. The record knows a desk by its name, or by its address, whatever its capitals, unless the desk that was mailed there is still in the desks file with the same name and address.
- A desk whose address is changed after it was mailed isn't mailed again that day. It counts as having got nothing, since the old address may have been wrong.
- If a mailed desk's name and its address now belong to two different desks, neither is mailed again that day. Only the one with the address counts as having that mail, and only for the exceptions that it's owed.
- A desk whose name and address have both changed, even in separate runs, is mailed again, at its new address, only if the record knows neither of them. If it knows the address, as when two desks' addresses were swapped, the desk is taken for the one that was mailed there, and nothing is sent.
- If two desks share an address, and the one that was mailed is renamed or removed, the other is taken for it, and gets no mail that day if it has none yet. What it's owed and wasn't in that mail is counted as missed.
- If a run can't tell whether the relay took a mail, the desk isn't mailed again. Its exceptions that no other desk got are listed as unassigned.
- If a desk's rule or tolerance is changed after it was mailed, it isn't mailed again. What it was sent and is no longer owed is treated as if it had never been sent.
- If the files are corrected after a desk was mailed, it isn't mailed again. The new or changed exceptions that reach no other desk are listed as unassigned.
- The run tries no more desks once the relay is down, refuses the login, asks for one before any address is named, or answers an address with 421 (closing down). Any other refusal is one desk's trouble alone. That includes a login that's wanted for its address or for its mail, and a 421 for the sender or for the mail itself.
- A run waits while another is using the record folder. A damaged entry for the day stops the run.
- One bad row stops the run, and so does an instrument that's listed twice in the closes file. So does a file with no header, even with `--accept-incomplete`.
- A CR with no LF after it doesn't end a line. Inside quotes it's part of its cell, and elsewhere it stops the run.
- A last line with no line break is reported as cut off, whatever else is wrong with it.
- Each auction's date, as it's written, has to be the trading day. A print may be from any day, so long as one is dated on the trading day. That one may be for any instrument, before or after its auction, and even cancelled or excluded. A trade counts by its own `time`, and not by a `corrected_time`. An amendment doesn't count.
- Instruments and trade IDs match exactly, apart from spaces around them. In a rule, `starts_with`, `contains` and `like` ignore the case of ASCII letters, and the other tests don't.
- A rule with an unknown field or kind, or with a value that isn't a text, stops the run. So does a test that no kind passes, such as `kind like 'stale'` or `kind in ()`, wherever it stands. That includes under a `not`, as in `kind not in ()`. `instrument in ()` is allowed, and picks nothing.
- Times are compared to the nanosecond, and any further digits are dropped.
- Of two prints with the same time, the later row is the last sale. A corrected trade keeps its own row, even if it's given another time.
- A trade takes the `corrected_time` of its winning correction, which is the latest by `time`, and then the later row. If that one's is blank, the trade has its own time, whatever another correction gave.
- A trade can only be the last sale if both its own time and any `corrected_time` that it takes are before its auction.
- A moved trade that ties in time with the last sale raises `moved_before_auction`, whichever row is later, and whatever its price.
- If an instrument has no auction time, its last sale is its latest eligible print, and is never stale. Nor is `moved_before_auction` raised for it.
- A tab or a CR counts as a space, both between a print's codes and in a listed code. So does an LF in a listed code.
- An empty `excluded_conditions` lists no code. With no listed code the `condition` column isn't read, and with no `action` column the `trade_id` and `corrected_time` columns aren't.
- Actions are in lower case, so an action of `Cancel` stops the run.
- Every amendment needs a time that can be read, even a cancel. It may be on any day, and even before its trade's time.
- A `corrected_time` is only read on a correction's row. There it has to be blank or readable, even if the correction doesn't win or has no trade. It may be on any day, and even after the correction's own `time`.
- Two trades with the same instrument and ID stop the run even if that ID is cancelled. Any number of trades may have a blank ID.
- A trade's or a correction's price has to be readable even if the trade is cancelled, excluded or corrected again.
- One instrument can have several exceptions, such as a last sale that's both far and stale. One that's absent from the closes file is `only_in_prints`, and not `missing_close` or `no_last_sale`, so long as it has a trade that isn't cancelled.
- A price has up to 8 decimal places, and is within 10 billion of zero on either side. Ticks are negative when the last sale is below the close.
- A part of a tick counts as a whole one, so 2.5 ticks is 3, and is over a tolerance of 2.
- A difference that no desk's rule picks is judged by `unassigned_tolerance_ticks`. That's 0 unless the desks file gives it, so that any such difference is listed as unassigned.
- The report's counts of trades have no commas between their thousands.
- Mails and the report show times in UTC. In the attachment, a `'` goes before an instrument that a spreadsheet would run as a formula or change as a number. No other instrument is marked, so Excel may show one such as `MAR27` as a date.
