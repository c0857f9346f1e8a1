# Notes

## Open questions
None.

## Rules that must always hold
1. A reading that could be the painting's true date is never dropped, and its range holds that date.
2. A reading is only kept if it can fall on the inscribed weekday, within the painter's working years.
3. A year alone becomes its full range, from its first day to its last, even across two Western years or past the end of the working years. That holds on its label too.
4. A lunar weekday is only called wrong if no day within the margin has it. A solar date gets no margin.
5. A solar date that the table doesn't settle is never given a Western date.
6. Every year that the cell could stand for is accounted for: it's kept, or I'm told why not.
7. A mistake in my files is pointed out, and never turned into a date. That includes a leap pattern, a working year or a solar new year day outside the limits in README.md.
8. A row with lost digits or choices keeps exactly the readings that I'd get by entering everything that it could be as rows of their own, each once and with the same dates. If any of those rows would leave a reading unchecked, so does this one.
9. Allowing lost digits, a zero to supply and choices changes no word of the answer for a row that has none of them.
10. A label names every Hijri year that fits, each once, and no other.
11. `--labels` changes no other column, and without it labels have no effect on any answer.
12. A ditto mark never silently loses a row, or gives it another's cells.
13. A lunar day's dates lie within its month's, and a month's within its year's, margin included.

## Other rules
- A ditto mark is looked for in the header too. Any white space or invisible mark may follow it, and its row gets no other complaint. One that leaves the CSV broken, as a single one does, is reported as broken CSV.
- Western dates are Gregorian throughout, in the solar table too.
- An unknown painter's limit is 31 December of this year, so that a catalog doesn't change from day to day.
- A shortened year gives the last digits, so 45 may be 1045 or 1145. A lost digit counts as a place.
- A year of three places that begins with 1, or with a lost digit, may also be a whole year with one zero left out after that 1. So 145 may be 1045, but 245 is never 2045, and 15 is never 1005.
- A kept year that no choice reaches without a zero has "a zero is supplied in the year" as its first remark.
- A reading is one calendar, year, month, day and weekday. It counts once, however it's reached, and the order of the choices makes no difference.
- A repeated choice counts toward the four, so `1 or 2 or 3 or 4 or 4` is a mistake.
- Any white space will do on each side of `or`, and `یا` may be typed with the Arabic `ي`.
- The margin counts at the edges of the working years, as well as for weekdays. It also lets a 29-day lunar month have a 30th, which is reckoned as that month's last day, and gets all of the margin from there. It's a separate reading from the 29th, with no remark of its own. With no margin, it's dropped.
- A gap in the solar table is never filled, even when its neighbors leave only one choice.
- Without a weekday, a lunar catalog date is the reckoned range with the margin beside it. With one, it's the first and last such weekday within the margin.
- A weekday without a day of the month trims a range. It can only drop a reading at the edge of the working years.
- A reading that overlaps the working years by one day is kept whole, and the report remarks on it.
- An inscription with no year is tried in every year. One with no year, month or weekday is a mistake.
- A month's name that contradicts the `calendar` column is a mistake, even as one of several choices.
- Names of months and weekdays ignore case, accents, spaces, apostrophes, a hyphen between two words and a final period. Any other sign is a mistake, since it may mark a gap or a doubt, as in `[...]shanbeh`, `[Rajab]` or `Rajab?`.
- A Roman numeral in a month's name has to follow a space or a hyphen.
- A painter may be listed only once. An id may repeat, since a painting may have two inscriptions.
- A leap year is listed only once, and lies within the cycle.
- Lunar months have 29 or 30 days and add up to 354. Solar months have 29 to 32 and add up to 365. The last month has to stay within those lengths when it gets the leap day.
- A solar year has to begin 365 to 366 days a year after any earlier year that's listed, even across a gap. A day outside 19 to 23 March is pointed out before that.
- A solar day that no year has, such as 31 Esfand, is dropped whether or not its year is in the table.
- Only its year rules out any other solar reading that the table doesn't settle. One of the year Y is unchecked if the working years include Y + 621 or Y + 622, whatever its month or weekday.
- Neighboring readings that are all too early, all too late or all missing from the solar table share one line, within one calendar, month, day and weekday. The neighbors are all the years that the cell stands for, in order, and "7 years not in the solar table" counts only those.
- A line that's too early or too late names no weekday. So with two weekdays, at the edge of the working years, one Hijri date may be both kept (for one weekday) and dropped (for the other).
- The readings that fit are listed from the earliest, whatever their calendar. On a tie, lunar comes first, and then the earlier Hijri date.
- The unchecked lines, and the dropped ones, go lunar before solar, and then by the first year that each covers, the month, the day and the weekday (from Monday). A line that repeats an earlier one word for word is left out.
- The line that drops a whole calendar comes last, and only if no choice allows that calendar.
- Remarks are in the report only, and not in the catalog or a label.
- A file's last row needs no line ending.
- In the catalog, a cell that a spreadsheet would run as a formula gets a leading apostrophe.
- A label leaves out any Western year that's outside the working years, unless it's for a year alone. An unknown painter's working years end with this year, here too.
- A year is alone if it has no month and no weekday, even if it's shortened or worn, or has choices. Its label keeps all of its margin.
