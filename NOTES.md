# Notes

## Open questions
- **Should Western dates before 15 October 1582 be Julian?** They are Gregorian throughout, so that ranges sort and compare. A catalog that uses Julian dates would show the 1500s ten days earlier. Weekdays are the same either way.
- **Which digits does a shortened year leave out?** It's taken to leave out the leading ones, so 45 may be 1045 or 1145. A scribe who dropped a zero from the middle, writing 145 for 1045, isn't covered: enter that as a second row.
- **Does the margin count for more than weekdays?** The spec names only weekdays. It also counts against the working years, and lets a 29-day lunar month have a 30th, since dropping the true date is worse than keeping a doubtful one.

## Rules that must always hold
1. A reading that could be the painting's true date is never dropped, and its range holds that date.
2. A reading is only kept if it can fall on the inscribed weekday, within the painter's working years.
3. A year alone becomes its full range, from its first day to its last, even across two Western years or past the end of the working years.
4. A lunar weekday is only called wrong if no day within the margin has it. A solar date gets no margin.
5. A solar date that the table doesn't settle is never given a Western date.
6. Every year that the inscribed digits could stand for is accounted for: it's kept, or I'm told why not.
7. A mistake in my files is pointed out, and never turned into a date.
