# Notes

## Open questions about the spec
- **Does a part of a tick count?** A trade can print between ticks. Here a part counts as a whole tick, so 2.5 ticks is 3, and is over a tolerance of 2. Rounding down would hide a difference that is greater than the tolerance.
- **Is a print at the very time of the auction a last sale?** Here it is, since it isn't after the auction. If the prints file has the auction's own trade at that time, it will always match the close, and should be left out of the file.
- **Whose tolerance applies when no desk wants an instrument's differences?** Here the desks file can give one. It's 0 otherwise, so that any such difference is listed as unassigned.
- **What if a run can't tell whether the relay took a mail?** "Never twice" wins. The desk isn't mailed again, and the exceptions that no other desk got are listed as unassigned.
- **What if the files are corrected after a desk was mailed?** Again "never twice" wins, and the new or changed exceptions that reach no other desk are listed as unassigned.

## Rules that must always hold
1. A trade printed after the closing auction never replaces or changes the official close, and is never the last sale that's compared with it.
2. A desk is told of a difference that its rule picks exactly when the difference, in whole ticks and in either direction, is greater than that desk's tolerance.
3. Every exception reaches at least one desk, or appears in the unassigned section.
4. No desk is mailed twice for a trading day, whatever failed and however many runs there are.
5. A desk gets only the exceptions that its rule picks.
6. Nobody is mailed on the strength of a file that couldn't be read in full.
