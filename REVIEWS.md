# Reviews

## 2027-01-07, of 4b97d3a
**No bug was found.** All of this was tried on the built program:
- **Answers.** The 24 given cases, and 400 random tapes against a separate model, with many ties,
  mixed offsets, conditions, cancels, corrections and corrected times. All agreed.
- **Odd input.** Prices, times and tolerances at their limits, padded and repeated headers, odd rules
  and addresses, and instruments with quotes, line breaks or formulas. Files that were cut off,
  doubled, linked, or piped slowly.
- **The relay.** 16 replies, at each of the address, `DATA` and the mail's end, each with a rerun. A
  relay that's down or slow, hangs up, or keeps a mail without saying so. 12 runs at once, half of
  them through a link to the record, and a damaged entry. Nobody was mailed twice. TLS wasn't tried.
- **Size.** A million instruments with 2 million exceptions, 200 desks, a rule that lists 90,000
  instruments, and 2 million corrections of one trade. The slowest run took 13 s.

### For the owner to decide
README.md or NOTES.md allows each of these, but each could hurt. The worst is first. ACME closed at
100.00 at 16:00, its tick is 0.01, and the desk's tolerance is 2.

1. **A late stamp that's corrected to before the auction is ignored, with no sign.** Trade 1 is 100.00
   at 15:58. Trade 2 is 101.00, stamped 16:01 and corrected to 15:59. By the ticket's words, that's
   `far_from_close` by 100 ticks. The program reports no exceptions, says `corrected: 1`, and exits
   with 0. This is NOTES.md's open question. If the rule stays, should such a trade be reported?
2. **A column named `Action` turns amendments into trades.** Trade 1 is 101.00 at 15:58, trade 2 is
   100.00 at 15:59, and a row at 16:10 cancels trade 2 and repeats its price. With `action`, that's
   100 ticks. With `Action` there are no exceptions, and the only sign is that the line of counts is
   missing. A `Corrected_Time` column is ignored with no sign at all. Should a header that differs
   only in its capitals be refused?
3. **A file that's cut between two rows uses up the day's mail.** With that same tape cut before its
   cancel, the desk is mailed "0 exceptions", with exit 0. A rerun on the whole file lists the
   exception as unassigned, but can't send it. Amendments tend to come last, so they're lost first.
   Yesterday's prints pass too, if one of them is written as `2027-01-07T00:10:00Z`.
4. **An auction's trade that's stamped a little early hides the exception.** With 100.03 at 15:59:58
   and the auction's 100.00 at 15:59:59.9, there are no exceptions.
5. **Nothing says that a desk holds an exception that was false.** Mail a last sale of 100.10, mend
   the file to 100.00, and run again. The report has no exceptions and says `already sent`, with exit
   0. Should it list what was mailed and no longer holds?
6. **Changing a desk's name and then its address mails it again.** After `eq` is mailed, rename it
   `eq2`, and a run says `already sent`. Then change its address, and the next run sends a second mail.
7. **Renaming two desks that share an address raises a false alarm.** Both were mailed, but the rerun
   credits both with the first one's mail. It lists the second's exception as unassigned, and exits
   with 1. Nobody is mailed again.

### What's called proved
Three slips, made together in a scratch copy, left all 122 claims proved, though tests failed: skipping
a file's third line, not using the amended trades, and finding each listed instrument's exceptions
twice. README.md now says that those jobs are only tested.

## 2027-01-07, of 9387528
**No bug was found.** This second review looked where the first didn't, on the built program:
- **The relay.** STARTTLS with TLS 1.2 and 1.3, `AUTH PLAIN` and `AUTH LOGIN`, six refusals of a login,
  no `EHLO`, and size limits. Stalls and hang-ups from the greeting to the mail's end, each with a
  rerun. One mail's headers and parts were read by hand. TLS on port 465 wasn't tried.
- **The record.** 450 runs sent a signal at a random moment, in threes, each three followed by a whole
  run. Nobody was mailed twice, and every desk had its mail or was `UNCONFIRMED`. Also an entry that
  can't be written, a folder that's moved during a run, and a closed or full output.
- **Input.** 38 odd rules, odd encodings, line ends and prices, rows inside quotes, a mail's attachment
  given as input, and prints that are replaced or emptied while they're read.
- **Size.** 2,000 desks, a million rows of 67 columns, and 2 million blank IDs or unmatched cancels.
  The slowest took 11 s, apart from gap 15.

### For the owner to decide
These follow the seven above, with the same ACME, worst first. In 8 to 11 a last sale of 101.00 is 100
ticks out, but the report has no exceptions and the exit code is 0.

8. **A desk with a wide tolerance hides a slip in another's rule.** `eq` has `instrument in ('Acme')`,
   and `risk` has `true` and a tolerance of 500. Since `risk` picks the difference, it isn't listed as
   unassigned. Should the report name a listed instrument that's in neither file?
9. **A correction that only means to mend a time can make an odd lot the last sale.** Trade 1 is 101.00
   at 15:58. Trade 2 is 100.00 at 15:59, with the excluded code `I`. A correction gives trade 2 its
   same price and a `corrected_time` of 15:59:01, and leaves `condition` blank. That clears the code,
   as the ticket says. Do the venues repeat the condition on such a row?
10. **A slip in a `corrected_time` removes the last sale.** Trade 1 is 100.00 at 15:58, and trade 2 is
    101.00 at 15:59. Correct trade 2 to a time in 2026, and the only sign is `corrected: 1`. The ticket
    allows any day. Should a trade that's moved off the trading day be reported?
11. **Two stray quotes swallow the rows between them.** In an extra `venue` column, the row for 100.00
    at 15:57 has just `"`, and so has a later row for 101.00 at 15:59. That's valid CSV for one row, so
    every row after the first, up to the second, is lost. Should a cell with a line break be refused?
12. **Two desks whose addresses were swapped by mistake can't be mended as README.md says.** `eq` was
    mailed at oil's address, and `oil` at eq's. With the addresses put right, both are `READDRESSED`,
    and README.md says to give them new names. Then nothing is sent, both are `already sent`, and each
    one's exception moves from Unassigned to Assigned, under the other desk. `missed` is 1 for each,
    and the exit code is 1. NOTES.md says both that such a desk is new and is mailed again, and that
    the record knows it by its address. Which should win?
13. **A relay that drops each mail at its end uses up every desk's try.** It reads the last line,
    keeps nothing, and hangs up. The run goes on, so all three desks are `UNCONFIRMED`, and each entry
    has to be deleted by hand. Should the run stop after the first?
14. **The relay has only 20 s to answer a command,** which neither README.md nor NOTES.md says. If it
    takes 25 s to greet, or to accept an address, the mail is `NOT SENT`, and no option waits longer.
    If it stalls at the sender, it isn't taken to be down, so each desk waits its own 20 s.
15. **Rules with many `or`s are slow,** as README.md warns. 40 desks with 500 each take 67 s over 40,000
    exceptions, even in a dry run.
