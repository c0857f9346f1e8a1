# Reviews

## 7 January 2027, after worn inscriptions and wall labels (a641650)
**No bug found.**

### What I tried
- 30,000 random rows under 100 pairs of calendars, against a model written for this review. They had lost digits, zeros left out, choices in every cell, margins from 0 to 28, gaps in the solar table, and years at the edges of the working years. Every status, catalog date, `earliest`, `latest` and label agreed, and `--labels` changed no byte of the other columns. The dropped and unchecked lines were only sampled by eye.
- The 24 given cases, which all match.
- Odd text: Persian, Arabic and full-width digits, direction marks, near misses of months' names, a loose `or`, and ids with formulas, quotes or line breaks.
- Odd files: a byte-order mark, CR and CRLF, UTF-16, repeated headings and JSON keys, a file pasted twice, files cut short, a link, a pipe, the catalog fed back in, and a full disk.
- Large input: 100,000 worn rows, 2,000 rows with no year, the row with the most choices, and a leap cycle of 9,000 years. Each took under a second.

### For the owner to decide
These follow the written rules, but could mislead a user. The worst is first. They use the files in example/, unless a change is given.

1. **Should `Jumada 1 or 2` and `Rabi 1 or 2` be mistakes?** Each choice is read alone, so the `2` is Safar or Ordibehesht, though a cataloger almost surely means the second Jumada. `A,Reza Abbasi,1040,Jumada 1 or 2,12,Friday,` is "dated" to 12 Safar, 20 September 1630, with the label `1040 AH / 1630`. With `Jumada` alone, it's 12 Jumada II, 17 January 1631, and `1040 AH / 1631`. `Jumada I or II` is refused.
2. **Should the label of a year alone be cut at the working years?** This is the open question in NOTES.md. The ticket makes no exception for a year alone, and the program does. Two cases go further than the one given there:
   - For a painter working from 1640 to 1682, lunar `1093` is cataloged as 10 January to 30 December 1682 (±2 days), but labeled `1093 AH / 1682–1683`. Only the margin adds the year after he stopped.
   - With no painter, `1449` is labeled `1449 AH / 2027–2028` in January 2027.
3. **Should the catalog carry the report's remarks?** Reza Abbasi's `139` is "dated" and labeled `1039 AH / 1629–1630`, and nothing in the row says that a zero was supplied. For a painter who began in 1683, 1 Muharram 1094 is cataloged as 31 December 1682 (±2 days) and labeled `1094 AH / 1683`, with no word on why the years differ.
4. **Should a cell that runs over several lines be pointed out?** With a bare `"` typed as a ditto mark in a last column of notes, on two rows running, the second row becomes part of the first one's note. Its painting is missing from the catalog, and the exit code is 0. That's valid CSV, and only a file edited by hand would have it.
5. **Should a last row with no line ending be pointed out?** If `year` is the last column, a file cut short from `1039` to `10` dates Reza Abbasi's lunar inscription to 1010 AH. A cut before the last column is refused.
6. **Are the limits on the calendars tight enough?** README.md warns of both of these slips, and both come back "dated". With 1310 beginning on 21 March 1931, a day early, 1 Mordad 1310 is 23 July and not 24 July. With the leap years 1 to 11, 12 Ramadan 1039 is 29 April 1630 (±2 days) and not 25 April.
