# tarikh

Dates inscribed paintings. For each inscription, it tries every year that the digits could stand for, even worn ones, in both the lunar (AH) and the solar (SH) Hijri calendar. It lists the readings that fit the weekday and the painter's working years, with their Western dates, and says why the others were dropped.

    stet build -o tmp/tarikh
    tmp/tarikh --calendars example/calendars.json --painters example/painters.csv example/inscriptions.csv

The report begins:

    M-1 (Reza Abbasi, working 1587 to 1635): dated
      fits       1045 AH / 17 June 1635 to 4 June 1636 (±2 days)
                 partly outside the working years
      dropped    945 AH (9 June 1538 to 28 May 1539) and earlier: before the working years
      dropped    1145 AH (24 June 1732 to 13 June 1733) and later: after the working years

Add `--catalog` for one CSV row per inscription. Its `earliest` and `latest` enclose every reading that fits, margin included, but not those that are unchecked. All Western dates are Gregorian, even before 1582.

The catalog is plain UTF-8, with no byte-order mark. To use it in a spreadsheet, import it as UTF-8, with its columns as text. Otherwise `±` and Persian names may be garbled, and an id such as `1931.10` may become `1931.1`.

A reading is one calendar, year, month, day and weekday.

| Status | Meaning |
|-|-|
| dated | One reading fits. |
| ambiguous | Several fit. |
| provisional | At least one fits, but a solar reading that's beyond the table couldn't be ruled out. |
| unchecked | None fits so far, and a solar reading that's beyond the table couldn't be ruled out. |
| no fit | Every reading was dropped. |

The exit code is 0 whatever the statuses, 1 for mistakes in a file, 2 for a wrong command line or an unreadable file, and 3 if output was lost. After a mistake, nothing is dated.

## Wall labels
`--labels` prints the catalog with one more column at the end, `label`, as in `1039 AH / 1630` or `1040 AH / 1630–1631`. Adding `--catalog` changes nothing.

- The Western years are those of the first and last days that could be meant. The margin and the weekday count as they do for `earliest` and `latest`.
- A Western year outside the painter's working years is left out, so Reza Abbasi's Rajab 1045 is `1045 AH / 1635`. The other columns keep their dates.
- A year alone, with no month or weekday, is the exception, since it always keeps its full range. His 1045 is `1045 AH / 1635–1636`.
- Readings of one Hijri year and calendar share a part, from the first Western year of any of them to the last. The parts are in the order of their first readings, as in `1310 AH / 1892 or 1310 SH / 1931`.
- If the status is provisional, the label ends in ` (provisional)`. If nothing fits, it's blank.

## The files
The files in example/ are samples, so check their tables before you rely on them. The CSV files are UTF-8, need all of their columns, and may have others. Their digits may be Western, Persian or Arabic.

Don't type `"` as a ditto mark, since CSV takes all that lies between two of them for one cell. In any column of either file, a cell that runs over several lines is a mistake if, spaces aside, it begins with a comma or a line break. Other notes of several lines are allowed. So a note can't begin in that way, and a `"` with other text after it, as in `" same`, isn't caught, and can still swallow the rows up to the next one.

**Inscriptions** (CSV). Leave blank what isn't inscribed, or can't be read at all. A `?` is a mistake.

| Column | Holds |
|-|-|
| id | Your name for the painting. |
| painter | A name from the painters' file. If it's blank, any date from 622 to the end of this year will do. |
| year | The digits as written. Four are a whole year, up to 9000. Fewer are its last digits, so `045` may be 45 or 1045. An `x` or `X` is one digit that can't be read, as in `10x5` or `4x`, but at least one has to be legible. |
| month | 1 to 12, or a name such as `Ramadan`, `Rabi II`, `Mehr` or `رمضان`, which also settles the calendar. `Rabi` or `ربیع` alone is one choice that means Rabi I or Rabi II, and `Jumada`, `Jamadi` and `جمادی` do the same for the two Jumadas. |
| day | The day of the month. It needs a month. |
| weekday | A name such as `Friday`, `Jomeh` or `جمعه`. |
| calendar | `lunar` or `solar`, if the inscription says which. |

The year, month, day and weekday may each hold two to four choices, joined by `or` (in any case) or `یا`, with a space on each side, as in `Rajab or Shaban`. Each has to be valid alone. A repeated one adds nothing, and their order makes no difference. A month's name holds for its own calendar only, and a number for both, so `Rajab or Mehr` is never read as Mehr AH. Every combination is a reading, and the row still gets one answer from all of them together.

The number 1 or 2 is a mistake in a month cell that also names a Rabi or a Jumada, since it could be that name's numeral. So in place of `Jumada 1 or 2`, write each name in full, as in `Jumada 1 or Jumada 2` or `Jumada 1 or Safar`.

Scribes leave out the dot that is zero. So a year of three places that begins with 1 may also be a whole year with one zero left out, anywhere after that 1: `139` stands for 1039, 1309 and 1390, as well as 139, 1139 and so on. A lost first digit may be that 1, so `x39` may be 1309. The report remarks on a year that's only reached in this way. No other year gets a zero, and none gets two, so `239` is never 2039, and `15` is never 105 or 1005.

**Painters** (CSV) has `painter`, `from` and `to`. These are Western years from 622 on, and both are included. A year below 1450 could be a Hijri one, so it has to be followed by a space and `CE`, in any case, as in `1380 CE`. Any year may have `CE`, and none may have another word.

In both files, a painter's name ignores case, and `ي` and `ى` count as `ی`, `ك` as `ک`, and `‘` and `’` as `'`. Any other difference counts. The answer shows the name as the inscription's row spells it.

**Calendars** (JSON) has two parts. In each, `month_lengths` gives the twelve months of a common year, and a leap day goes at the end of the last, so the lunar list has to end in 29.
- `lunar` has `leap_years`, which are positions in a cycle of `cycle_years` (30 by default), and `margin_days`, from 0 to 28, for moon sighting. `epoch` is `"friday"` (16 July 622, Julian) unless you give `"thursday"`. The leap years must be from 36% to 38% of the cycle's years, both included, with no rounding. So 11 in 30 and 3 in 8 pass, and 10 or 12 in 30 don't.
- `solar` has `new_years`, the first day of each year, in Gregorian dates. The solar year Y must begin from 19 to 23 March of Y + 621, both included. The table may have gaps. To know where a year ends, the next year has to be listed too.

These limits catch slips, and can't show that a table is right. A pattern that passes may still be days out: 3 in 8 is eight days later than 11 in 30 by 1630.

## What's proved, and what's only tested
The proofs begin once the files have been read and a row's working years have been found. They end before the answers are put into words.

Proved, for all inputs:
- **Lunar dates.** Each year, month and day gets the days that the epoch, the leap pattern and the month lengths give it. Years follow one another with no gap or overlap, and every month has 29 or 30 days. Over any whole cycle of a pattern that's accepted, the average year has from 354.36 to 354.38 days. With a margin, any month may have a 30th, which is reckoned as its last day. If a day fits then so does its month, and if a month fits then so does its year, with a range that holds all of the narrower one, margin included.
- **Solar dates.** A table is only used if each of its years begins from 19 to 23 March. Each date is counted from its year's new year day, and is right for any length that the table allows that year. A year that isn't in the table gets no dates, and adding to the table never changes a date that it gave. A date needs only its own year in the table, and the next one too if it depends on where the year ends.
- **What's tried.** Every year up to 9000 that the digits could stand for is tried, with its lost digits or a supplied zero, and no other is. Each is tried with every month, day and weekday among the choices, in each calendar that may be meant.
- **What's kept.** A reading is kept exactly when its calendar can date it, and some day within the margin has the inscribed weekday and lies in the working years. Solar dates get no margin. Its range runs from the first day that could be meant to the last. The working years never cut that range, so a year alone stays whole. The readings are listed from the earliest, and none twice.
- **More doubt loses nothing.** If one row covers all that another could be, it keeps all of that row's readings, with the same dates, and leaves unchecked what that row does.
- **What isn't kept.** Every other reading that's tried is covered by a dropped or an unchecked line, whose reason holds for each year that it covers. A whole calendar is dropped exactly when no choice allows it. Lines with the same words are given once.
- **The reasons.** A weekday is only called wrong if no day within the margin has it, and a day is only said not to exist if its month is too short. A reading is only called too early if every day that it could mean is, and then the same date in every earlier year is too. The same goes for too late. A reading that the solar table doesn't settle is only dropped if no table that the program accepts could put it in the working years.
- **The summary.** The status follows from the number of readings kept and unchecked, as in the table above. The catalog's `earliest` and `latest` are the first and last days of all the kept ranges, or blank if there are none.
- **Labels.** A label is made from one part for each Hijri year and calendar that fits, and no other, in the order of their first readings. It's blank exactly when nothing fits. A part runs from the first day of its readings to the last, cut at the working years unless it's for a year alone. Those days are proved, and the Western years printed for them are only tested.
- **Crashes.** No index or arithmetic in the program's own code can crash it. That leaves out the libraries that it uses, such as those that read CSV and JSON. It stops on purpose in five places, for a bug of its own or a clock set before 622.

Checked on every run, as the calendars are read:
- The leap pattern, the month lengths, the margin and the solar table keep the limits above and the rules in NOTES.md.
- They aren't compared with the real moon or sun, so a mistake that keeps those rules gives wrong dates without warning. A new year day may be off by one, and the leap years are counted but may be in the wrong places.

Only tested:
- The two lunar epochs, the Western year in which a solar year begins, and the weekday from which the others are counted. These are compared with known dates.
- Reading the files, splitting a cell into choices, recognizing names, telling whether two names are one painter, and refusing mistakes in the CSV files (such as a ditto mark, `Jumada 1 or 2`, or an early working year with no `CE`).
- That a row is dated, and its label cut, by its own painter's working years, or by those allowed for an unknown painter.
- The order of the unchecked and dropped lines, and of two kept readings that begin on the same day.
- The words, dates and counts of years in each line, the remarks (such as the one on a supplied zero), and the printing of the report and the catalog.
- The text of a label, with its years and its `(provisional)`, and that `--labels` changes no other column.
- That a solar reading beyond the table is dropped when its whole year is outside the working years. The proofs would also allow it to be left unchecked.

The main test runs the program on made-up files, and compares all of the report, the catalog and the labels with a model that counts off days (src/model.tests). It varies the epoch, the leap pattern, the month lengths, the margin, the gaps in the solar table and every column of an inscription, with lost digits, zeros left out and choices. The model follows the same reading of the spec, so it can't show that the rules in NOTES.md are the right ones. Another test enters everything that a worn row could be as rows of their own, and compares the catalogs.
