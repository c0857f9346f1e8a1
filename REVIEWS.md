# Reviews
The owner has settled all the questions of these two reviews. README.md and NOTES.md have the rules as they are now.

## 7 January 2027, after worn inscriptions and wall labels (a641650)
**No bug found.**

### What I tried
- 30,000 random rows under 100 pairs of calendars, against a model written for this review. They had lost digits, zeros left out, choices in every cell, margins from 0 to 28, gaps in the solar table, and years at the edges of the working years. Every status, catalog date, `earliest`, `latest` and label agreed, and `--labels` changed no byte of the other columns. The dropped and unchecked lines were only sampled by eye.
- The 24 given cases, which all match.
- Odd text: Persian, Arabic and full-width digits, direction marks, near misses of months' names, a loose `or`, and ids with formulas, quotes or line breaks.
- Odd files: a byte-order mark, CR and CRLF, UTF-16, repeated headings and JSON keys, a file pasted twice, files cut short, a link, a pipe, the catalog fed back in, and a full disk.
- Large input: 100,000 worn rows, 2,000 rows with no year, the row with the most choices, and a leap cycle of 9,000 years. Each took under a second.

### For the owner to decide
These follow the written rules, but could mislead a user. The worst is first. They use the files in example/, unless a change is given.

1. **Should `Jumada 1 or 2` and `Rabi 1 or 2` be mistakes?** Each choice is read alone, so the `2` is Safar or Ordibehesht, though a cataloger almost surely means the second Jumada. `A,Reza Abbasi,1040,Jumada 1 or 2,12,Friday,` is "dated" to 12 Safar, 20 September 1630, with the label `1040 AH / 1630`. With `Jumada` alone, it's 12 Jumada II, 17 January 1631, and `1040 AH / 1631`. `Jumada I or II` is refused.
2. **Should the label of a year alone be cut at the working years?** This is the open question in NOTES.md. The ticket makes no exception for a year alone, and the program does. Two cases go further than the one given there:
   - For a painter working from 1640 to 1682, lunar `1093` is cataloged as 10 January to 30 December 1682 (±2 days), but labeled `1093 AH / 1682–1683`. Only the margin adds the year after he stopped.
   - With no painter, `1449` is labeled `1449 AH / 2027–2028` in January 2027.
3. **Should the catalog carry the report's remarks?** Reza Abbasi's `139` is "dated" and labeled `1039 AH / 1629–1630`, and nothing in the row says that a zero was supplied. For a painter who began in 1683, 1 Muharram 1094 is cataloged as 31 December 1682 (±2 days) and labeled `1094 AH / 1683`, with no word on why the years differ.
4. **Should a cell that runs over several lines be pointed out?** With a bare `"` typed as a ditto mark in a last column of notes, on two rows running, the second row becomes part of the first one's note. Its painting is missing from the catalog, and the exit code is 0. That's valid CSV, and only a file edited by hand would have it.
5. **Should a last row with no line ending be pointed out?** If `year` is the last column, a file cut short from `1039` to `10` dates Reza Abbasi's lunar inscription to 1010 AH. A cut before the last column is refused.
6. **Are the limits on the calendars tight enough?** README.md warns of both of these slips, and both come back "dated". With 1310 beginning on 21 March 1931, a day early, 1 Mordad 1310 is 23 July and not 24 July. With the leap years 1 to 11, 12 Ramadan 1039 is 29 April 1630 (±2 days) and not 25 April.

## 7 January 2027, a second look, where the first didn't go (6c20aed)
**No bug found.**

### What I tried
- The whole report, word for word, for 18,000 random rows under 120 pairs of calendars, against a new model. That takes in the dropped and unchecked lines, their order and counts, and the remarks, which the last review only sampled. The calendars had both epochs, cycles of 8 to 100 years, shuffled months, solar months of 29 to 32 days, and tables out of order, from the year 1 to 9000. Many rows were aimed at the first or last working day. Every line agreed, as did the catalog's `unchecked` and `dropped`.
- Each of 139,000 Unicode characters in a year, a day, a month and a weekday. Only digits, `x`, spaces, accents, apostrophes, invisible marks, a final period and forms of the numeral I got through. I also read the tables of names for one in the wrong place.
- 22 slips in the calendars' JSON and 10 in the working years. All were refused but two that keep the limits: a painter who works until 6135, and a `cycle_years` of 29, which moves 12 Ramadan 1039 by twelve days. The second belongs with question 6 above.
- Painters' names in other spellings, short and shifted rows, semicolons, the Windows Arabic encoding, the line numbers of mistakes after blank lines and cells of several lines, wrong command lines, and a closed output.
- 100,000 painters, 200,000 mistakes, 16,000 columns, and a cell with a million choices, each in under a second. 1,000 rows with no year and 16 combinations each took 2.5 seconds.

### For the owner to decide
The worst is first. They use the files in example/, unless a change is given. The six questions above are still open.

1. **Should a 29-day month, with its day left blank, reach as far as its 30th does?** You settled that such a 30th gets all of the margin. The month and the year don't get that extra day, so leaving a worn day blank can lose the date that the program gives when the day is read. If that date could be the true one, this goes against rule 1. README.md's "More doubt loses nothing" holds for lost digits and choices, and not for a blank day.
   - `A,Reza Abbasi,1040,Dhu al-Hijja,30,Friday,` is "dated" to 1 August 1631. With the day blank, it's "a Friday from 4 to 25 July 1631", and the year 1040 alone ends on 31 July, margin included.
   - For a painter working from 1645 to 1690, 30 Shawwal 1054 is "dated" and labeled `1054 AH / 1645`, but Shawwal 1054 is "no fit".
2. **Is the catalog meant to be opened in a spreadsheet?** It guards against formulas, so it seems to be. I had no spreadsheet to try, but three things in its output are known to go wrong in Excel:
   - It has no byte-order mark, so a double click would garble `±`, Persian names and the en dash in a label. Your given cases have none either.
   - An id such as the accession number `1931.10`, or `007`, is written bare, so it would become `1931.1` or `7`.
   - A cell holds 32,767 characters at most. With no painter and no year, `A,,,Ramadan,,,` gets a `catalog_date` of 83,567 characters, and a wall label of 25,173.
3. **Should a painter's name ignore the Arabic and Persian forms of a letter, as a month's name does?** `حسین` and `حسين` differ only in the form of one letter, and look the same. If the painters' file has both, from 1587 to 1635 and from 1690 to 1740, neither is called "listed twice". Lunar `45` is then "dated" to 1045 AH or to 1145 AH, by the keyboard that typed the row. If the file has only one form, the other "isn't among the painters", as happens with `Mu’in` for `Mu'in`.
