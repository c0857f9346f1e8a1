# tarikh

`tarikh` is a command that helps a cataloger date a painting from its inscription. An inscription may give only the last digits of a year, or be partly worn away, and it may not say whether it uses the lunar Hijri calendar (AH) or the solar one (SH). The command tries every date that the inscription could mean. It lists those that fit the weekday and the painter's working years, with their Western dates, and says why it dropped the others.

## An example
You give the command three files. The first describes the two calendars, and example/calendars.json will do for now. The second, example/painters.csv, gives the Western years in which each painter worked:

    painter,from,to
    Reza Abbasi,1587,1635
    Mu'in Musavvir,1635,1697
    Workshop of the bazaar,1885,1945

The third, example/first.csv, has a row for each inscription. A cell is left blank if the inscription doesn't give it, so all that's known of painting B is its painter and a year that ends in 45.

    id,painter,year,month,day,weekday,calendar
    A,Mu'in Musavvir,1082,Shawwal,15,Sunday,
    B,Reza Abbasi,45,,,,
    C,Workshop of the bazaar,1320,,,,

Build the command and run it from the top of this project:

    stet build -o tmp/tarikh
    tmp/tarikh --calendars example/calendars.json --painters example/painters.csv example/first.csv

It prints this report:

    A (Mu'in Musavvir, working 1635 to 1697): dated
      fits       15 Shawwal 1082 AH / Sunday 14 February 1672
      dropped    solar readings: the inscription names a lunar month or year

    B (Reza Abbasi, working 1587 to 1635): dated
      fits       1045 AH / 17 June 1635 to 4 June 1636 (±2 days)
                 partly outside the working years
      dropped    945 AH (9 June 1538 to 28 May 1539) and earlier: before the working years
      dropped    1145 AH (24 June 1732 to 13 June 1733) and later: after the working years
      dropped    945 SH (not dated by the solar table) and earlier: before the working years in any case
      dropped    1045 SH (not dated by the solar table) and later: after the working years in any case

    C (Workshop of the bazaar, working 1885 to 1945): ambiguous
      fits       1320 AH / 10 April 1902 to 29 March 1903 (±2 days)
      fits       1320 SH / 21 March 1941 to 20 March 1942

For harder rows, with Persian script, a wrong weekday and an unknown painter, run it on example/inscriptions.csv.

## The answers
### The report
A *reading* is one way to understand an inscription, with one calendar, year, month, day and weekday. A lunar month began when the new moon was sighted, so a lunar date has a *margin*, which is the `±2 days` above. All Western dates are Gregorian, even before 1582.

Each painting's first line ends with its status.

| Status | Meaning |
|-|-|
| dated | One reading fits. |
| ambiguous | Several readings fit. |
| provisional | At least one fits, but a solar reading that's beyond the table couldn't be ruled out. |
| unchecked | None fits so far, and a solar reading that's beyond the table couldn't be ruled out. |
| no fit | Every reading was dropped. |

### The catalog
Add `--catalog` to get one CSV row for each inscription, in place of the report. Its `earliest` and `latest` enclose every reading that fits, margin included, but not those that are unchecked.

The catalog is plain UTF-8, with no byte-order mark. To use it in a spreadsheet, import it as UTF-8, with its columns as text. Otherwise `±` and Persian names may be garbled, and an id such as `1931.10` may become `1931.1`.

### Wall labels
`--labels` prints the catalog with one more column at the end, `label`, as in `1039 AH / 1630` or `1040 AH / 1630–1631`. Adding `--catalog` changes nothing.

- The Western years are those of the first and last days that could be meant. The margin and the weekday count as they do for `earliest` and `latest`.
- A Western year outside the painter's working years is left out, so Reza Abbasi's Rajab 1045 is `1045 AH / 1635`. The other columns keep their dates.
- A year alone, with no month or weekday, is the exception, since it always keeps its full range. His 1045 is `1045 AH / 1635–1636`.
- Readings of one Hijri year and calendar share one piece of the label, from the first Western year of any of them to the last. The pieces are in the order of their first readings, as in `1310 AH / 1892 or 1310 SH / 1931`.
- If the status is provisional, the label ends in ` (provisional)`. If nothing fits, it's blank.

### Mistakes
A mistake in a file is pointed out, and then nothing is dated. The exit code is 0 whatever the statuses, 1 for mistakes in a file, 2 for a wrong command line or an unreadable file, and 3 if output was lost.

## The files
The files in example/ are samples, so check their tables before you rely on them. The CSV files are UTF-8, need all of their columns, and may have others. Their digits may be Western, Persian or Arabic.

### Inscriptions
The inscriptions' file is CSV, with the columns below. Leave blank what isn't inscribed, or can't be read at all. A `?` is a mistake.

| Column | Holds |
|-|-|
| id | Your name for the painting. |
| painter | A name from the painters' file. If it's blank, any date from 622 to the end of this year will do. |
| year | The digits as written. Four are a whole year, up to 9000. Fewer are its last digits, so `045` may be 45 or 1045. An `x` or `X` is one digit that can't be read, as in `10x5` or `4x`, but at least one has to be legible. |
| month | 1 to 12, or a name such as `Ramadan`, `Rabi II`, `Mehr` or `رمضان`, which also settles the calendar. `Rabi` or `ربیع` alone is one choice that means Rabi I or Rabi II, and `Jumada`, `Jamadi` and `جمادی` do the same for the two Jumadas. |
| day | The day of the month. It needs a month. |
| weekday | A name such as `Friday`, `Jomeh` or `جمعه`. |
| calendar | `lunar` or `solar`, if the inscription says which. |

The year, month, day and weekday may each hold two to four choices, joined by `or` (in any case) or `یا`, with a space on each side, as in `Rajab or Shaban`. Each has to be valid alone. A repeated one adds nothing, and their order makes no difference. A month's name holds for its own calendar only, and a number for both, so `Rajab or Mehr` is never read as Mehr AH. Every combination is a reading, which counts once however it's reached, and the row still gets one answer from all of them together.

The number 1 or 2 is a mistake in a month cell that also names a Rabi or a Jumada, since it could be that name's numeral. So in place of `Jumada 1 or 2`, write each name in full, as in `Jumada 1 or Jumada 2` or `Jumada 1 or Safar`.

Scribes leave out the dot that is zero. So a year of three digits, counting any that are lost, that begins with 1 may also be a whole year with one zero left out, anywhere after that 1: `139` stands for 1039, 1309 and 1390, as well as 139, 1139 and so on. A lost first digit may be that 1, so `x39` may be 1309. The report remarks on a year that's only reached in this way. No other year gets a zero, and none gets two, so `239` is never 2039, and `15` is never 105 or 1005.

### Painters
The painters' file is CSV, and you can leave out `--painters` if no row names a painter. Its columns are `painter`, `from` and `to`. The last two are Western years from 622 on, and both are included. A year below 1450 could be a Hijri one, so it has to be followed by a space and `CE`, in any case, as in `1380 CE`. Any year may have `CE`, and none may have another word.

In both files, a painter's name ignores case, and `ي` and `ى` count as `ی`, `ك` as `ک`, and `‘` and `’` as `'`. Any other difference counts. The answer shows the name as the inscription's row spells it.

### Calendars
The calendars' file is JSON, and has two sections. In each, `month_lengths` gives the twelve months of a common year, and a leap day goes at the end of the last, so the lunar list has to end in 29.
- `lunar` has `leap_years`, which are positions in a cycle of `cycle_years` (30 by default), and `margin_days`, from 0 to 28, for moon sighting. `epoch` is `"friday"` (16 July 622, Julian) unless you give `"thursday"`. The leap years must be from 36% to 38% of the cycle's years, both included, with no rounding. So 11 in 30 and 3 in 8 pass, and 10 or 12 in 30 don't.
- `solar` has `new_years`, the first day of each year, in Gregorian dates. The solar year Y must begin from 19 to 23 March of Y + 621, both included. The table may have gaps. To know where a year ends, the next year has to be listed too.

These limits catch slips, and can't show that a table is right. A pattern that passes may still be days out: 3 in 8 is eight days later than 11 in 30 by 1630.

### Ditto marks
Don't type `"` as a ditto mark, since CSV takes all that lies between two of them for one cell. In any column of either file, a cell that runs over several lines is a mistake if, spaces aside, it begins with a comma or a line break. Other notes of several lines are allowed. So a note can't begin in that way, and a `"` with other text after it, as in `" same`, isn't caught, and can still swallow the rows up to the next one.

## What's proved, and what's only tested
What's proved holds for every input, while what's tested has only been tried on some. The proofs begin once the files have been read and a row's working years have been found. They end before the answers are put into words.

### Proved
- **Lunar dates.** Each year, month and day gets the days that the epoch, the leap pattern and the month lengths give it. Years follow one another with no gap or overlap, and every month has 29 or 30 days. Over any whole cycle of a pattern that's accepted, the average year has from 354.36 to 354.38 days. With a margin, any month may have a 30th, which is reckoned as its last day. If a day fits then so does its month, and if a month fits then so does its year, with a range that holds all of the narrower one, margin included.
- **Solar dates.** A table is only used if each of its years begins from 19 to 23 March. Each date is counted from its year's new year day, and is right for any length that the table allows that year. A year that isn't in the table gets no dates, and adding to the table never changes a date that it gave. A date needs only its own year in the table, and the next one too if it depends on where the year ends.
- **What's tried.** Every year up to 9000 that the digits could stand for is tried, with its lost digits or a supplied zero, and no other is. Each is tried with every month, day and weekday among the choices, in each calendar that may be meant.
- **What's kept.** A reading is kept exactly when its calendar can date it, and some day within the margin has the inscribed weekday and lies in the working years. Solar dates get no margin. Its range runs from the first day that could be meant to the last. The working years never cut that range, so a year alone stays whole. The readings are listed from the earliest, and none twice. Of two that begin on the same day, the lunar one comes first, and within one calendar the earlier Hijri date does.
- **More doubt loses nothing.** If one row's lost digits and choices cover all that another could be, it keeps all of that row's readings, with the same dates, and leaves unchecked what that row does.
- **What isn't kept.** Every other reading that's tried is covered by a dropped or an unchecked line, whose reason holds for each year that it covers. A whole calendar is dropped exactly when no choice allows it. Lines with the same words are given once.
- **The reasons.** A weekday is only called wrong if no day within the margin has it, and a day is only said not to exist if its month is too short. A reading is only called too early if every day that it could mean is, and then the same date in every earlier year is too. The same goes for too late. A reading that the solar table doesn't settle is only dropped if no table that the program accepts could put it in the working years.
- **The summary.** The status follows from the number of readings kept and unchecked, as in the table above. The catalog's `earliest` and `latest` are the first and last days of all the kept ranges, or blank if there are none.
- **Labels.** One piece is worked out for each Hijri year and calendar that fits, and no other, in the order of their first readings. The label is blank exactly when nothing fits. A piece runs from the first day of its readings to the last, cut at the working years unless it's for a year alone. Writing the pieces out as years is only tested.
- **Crashes.** No index or arithmetic in the program's own code can crash it. That leaves out the libraries that it uses, such as those that read CSV and JSON. It stops on purpose in five places, for a bug of its own or a clock set before 622.

### Checked on every run
As the calendars are read, the program checks that the leap pattern, the month lengths, the margin and the solar table keep the limits above and the rules in NOTES.md. They aren't compared with the real moon or sun, so a mistake that keeps those rules gives wrong dates without warning. A new year day may be off by one, and the leap years are counted but may be in the wrong places.

### Only tested
- The proofs take as given the two lunar epochs, that the solar year Y begins in Y + 621, and the weekday from which the others are counted. Tests compare these with known dates.
- Tests cover reading the files, splitting a cell into choices, recognizing names, telling whether two names are one painter, and refusing mistakes in the CSV files (such as a ditto mark, `Jumada 1 or 2`, or an early working year with no `CE`). They also cover the complaints and the exit codes.
- Tests check that a row is dated, and its label cut, by its own painter's working years, or by those allowed for an unknown painter.
- Tests check the order of the unchecked and dropped lines, the words, dates and counts of years in each line, the remarks (such as the one on a supplied zero), and the printing of the report and the catalog.
- Tests check the text of a label, with its years and its `(provisional)`, and that `--labels` changes no other column.
- Tests check that a solar reading beyond the table is dropped when its whole year is outside the working years. The proofs would also allow it to be left unchecked.

A test in src/main_generated.tests runs the program on made-up files, and compares all of the report, the catalog and the labels with a model that counts off days (src/model.tests). It varies the epoch, the leap pattern, the month lengths, the margin, the gaps in the solar table and every column of an inscription, with lost digits, zeros left out and choices. The model follows the same reading of the spec, so it can't show that the rules in NOTES.md are the right ones. Another test enters everything that a worn row could be as rows of their own, and compares the catalogs.
