# Notes

## Open questions
None.

## Rules that must always hold
1. A reading that could be the painting's true date is never dropped, and its range holds that date. So a lunar weekday is only called wrong if no day within the margin has it.
2. A reading is only kept if it can fall on the inscribed weekday, within the painter's working years. A solar date gets no margin.
3. Every year that the cell could stand for is accounted for: it's kept, or the cataloger is told why not.
4. A row with lost digits or choices keeps exactly the readings that come from entering everything that it could be as rows of their own, each once and with the same dates. If any of those rows would leave a reading unchecked, so does this one.
5. A year alone becomes its full range, from its first day to its last, even across two Western years or past the end of the working years. That holds on its label too.
6. A lunar day's dates lie within its month's, and a month's within its year's, margin included.
7. A solar date that the table doesn't settle is never given a Western date. So a gap in the table is never filled, even when its neighbors leave only one choice.
8. A mistake in the cataloger's files is pointed out, and never turned into a date. That includes a leap pattern, a working year or a solar new year day outside the limits in README.md. It also includes a ditto mark, which never silently loses a row, or gives it another's cells.
9. A label names every Hijri year that fits, each once, and no other.
10. `--labels` changes no other column.

## Other rules
### The CSV files
- Columns may come in any order, and their headings may be in any case. A row with nothing in it is skipped, and the last row needs no line ending.
- A painter may be listed only once. An id may repeat, since a painting may have two inscriptions.
- A ditto mark is looked for in the header too. Any white space or invisible mark may follow it, and its row gets no other complaint. One that leaves the CSV broken, as a single one does, is reported as broken CSV.

### An inscription's row
- An inscription with no year is tried in every year. One with no year, month or weekday is a mistake.
- A repeated choice counts toward the four, so `1 or 2 or 3 or 4 or 4` is a mistake.
- Any white space will do on each side of `or`, and `یا` may be typed with the Arabic `ي`, but not with `ى`.
- A month's name that contradicts the `calendar` column is a mistake, even as one of several choices.
- Names of months and weekdays ignore case, accents, spaces, apostrophes, a hyphen between two words and a final period. But a Roman numeral has to follow a space or a hyphen. Any other sign is a mistake, since it may mark a gap or a doubt, as in `[...]shanbeh`, `[Rajab]` or `Rajab?`.

### The calendars' file
- A leap year is listed only once, and lies within the cycle.
- Lunar months have 29 or 30 days and add up to 354. Solar months have 29 to 32 and add up to 365. The last month has to stay within those lengths when it gets the leap day.
- A solar year has to begin 365 to 366 days a year after any earlier year that's listed, even across a gap. A day outside 19 to 23 March is pointed out before that.

### Dating
- The margin counts at the edges of the working years, as well as for weekdays. A reading that overlaps those years by even one day is kept whole, and the report remarks on it.
- The 30th of a 29-day lunar month gets all of the margin from that month's last day. It's a separate reading from the 29th, with no remark of its own. With no margin, it's dropped.
- A weekday without a day of the month trims a range. It can only drop a reading at the edge of the working years.
- A solar day that no year has, such as 31 Esfand, is dropped whether or not its year is in the table. Only its year rules out any other solar reading that the table doesn't settle. One of the year Y is unchecked if the working years include Y + 621 or Y + 622, whatever its month or weekday.

### The answers
- Without a weekday, a lunar catalog date is the reckoned range with the margin beside it. With one, it's the first and last such weekday within the margin.
- Remarks are in the report only, and not in the catalog or a label. The one on a supplied zero comes first, and is left out if any choice reaches that year without a zero.
- Neighboring readings that are all too early, all too late or all missing from the solar table share one line, within one calendar, month, day and weekday. The neighbors are all the years that the cell stands for, in order, and "7 years not in the solar table" counts only those.
- A line that's too early or too late names no weekday. So with two weekdays, at the edge of the working years, one Hijri date may be both kept (for one weekday) and dropped (for the other).
- The unchecked lines, and the dropped ones, go lunar before solar, and then by the first year that each covers, the month, the day and the weekday (from Monday). The line that drops a whole calendar comes last.
- In the catalog, a cell that a spreadsheet would run as a formula gets a leading apostrophe.
- For its label, a year with no month or weekday is alone even if it's shortened or worn, or has choices, and it keeps all of its margin. Any other label of an unknown painter is cut at the end of this year.
