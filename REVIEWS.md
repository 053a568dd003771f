# Reviews

## 2027-01-07, of 4b97d3a
**No bug was found.** All of this was tried on the built program:
- **Answers.** The 24 given cases, and 400 random tapes against a separate model, with many ties,
  mixed offsets, conditions, cancels, corrections and corrected times. All agreed.
- **Odd input.** Prices, times and tolerances at their limits, padded and repeated headers, odd rules
  and addresses, and instruments with quotes, line breaks or formulas. Files that were cut off,
  doubled, linked, or piped slowly.
- **The relay.** 16 replies, at each of the address, `DATA` and the mail's end, each with a rerun. A
  relay that's down or slow, hangs up, or keeps a mail without saying so. 12 runs at once, half of
  them through a link to the record, and a damaged entry. Nobody was mailed twice. TLS wasn't tried.
- **Size.** A million instruments with 2 million exceptions, 200 desks, a rule that lists 90,000
  instruments, and 2 million corrections of one trade. The slowest run took 13 s.

### For the owner to decide
README.md or NOTES.md allows each of these, but each could hurt. The worst is first. ACME closed at
100.00 at 16:00, its tick is 0.01, and the desk's tolerance is 2.

1. **A late stamp that's corrected to before the auction is ignored, with no sign.** Trade 1 is 100.00
   at 15:58. Trade 2 is 101.00, stamped 16:01 and corrected to 15:59. By the ticket's words, that's
   `far_from_close` by 100 ticks. The program reports no exceptions, says `corrected: 1`, and exits
   with 0. This is NOTES.md's open question. If the rule stays, should such a trade be reported?
2. **A column named `Action` turns amendments into trades.** Trade 1 is 101.00 at 15:58, trade 2 is
   100.00 at 15:59, and a row at 16:10 cancels trade 2 and repeats its price. With `action`, that's
   100 ticks. With `Action` there are no exceptions, and the only sign is that the line of counts is
   missing. A `Corrected_Time` column is ignored with no sign at all. Should a header that differs
   only in its capitals be refused?
3. **A file that's cut between two rows uses up the day's mail.** With that same tape cut before its
   cancel, the desk is mailed "0 exceptions", with exit 0. A rerun on the whole file lists the
   exception as unassigned, but can't send it. Amendments tend to come last, so they're lost first.
   Yesterday's prints pass too, if one of them is written as `2027-01-07T00:10:00Z`.
4. **An auction's trade that's stamped a little early hides the exception.** With 100.03 at 15:59:58
   and the auction's 100.00 at 15:59:59.9, there are no exceptions.
5. **Nothing says that a desk holds an exception that was false.** Mail a last sale of 100.10, mend
   the file to 100.00, and run again. The report has no exceptions and says `already sent`, with exit
   0. Should it list what was mailed and no longer holds?
6. **Changing a desk's name and then its address mails it again.** After `eq` is mailed, rename it
   `eq2`, and a run says `already sent`. Then change its address, and the next run sends a second mail.
7. **Renaming two desks that share an address raises a false alarm.** Both were mailed, but the rerun
   credits both with the first one's mail. It lists the second's exception as unassigned, and exits
   with 1. Nobody is mailed again.

### What's called proved
Three slips, made together in a scratch copy, left all 122 claims proved, though tests failed: skipping
a file's third line, not using the amended trades, and finding each listed instrument's exceptions
twice. README.md now says that those jobs are only tested.
