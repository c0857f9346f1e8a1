# tarikh

Dates inscribed paintings. For each inscription, it tries every year that the digits could stand for, in both the lunar (AH) and the solar (SH) Hijri calendar. It lists the readings that fit the weekday and the painter's working years, with their Western dates, and says why the others were dropped.

    stet build -o tmp/tarikh
    tmp/tarikh --calendars example/calendars.json --painters example/painters.csv example/inscriptions.csv

The report begins:

    M-1 (Reza Abbasi, working 1587 to 1635): dated
      fits       1045 AH / 17 June 1635 to 4 June 1636 (±2 days)
                 partly outside the working years
      dropped    945 AH (9 June 1538 to 28 May 1539) and earlier: before the working years
      dropped    1145 AH (24 June 1732 to 13 June 1733) and later: after the working years

Add `--catalog` for one CSV row per inscription. Its `earliest` and `latest` enclose every reading that fits, margin included. All Western dates are Gregorian, even before 1582.

| Status | Meaning |
|-|-|
| dated | One reading fits. |
| ambiguous | Several fit. |
| provisional | At least one fits, but a solar reading that might also fit is beyond the table. |
| unchecked | None fits so far, and a solar reading that might is beyond the table. |
| no fit | Every reading was dropped. |

The exit code is 0 whatever the statuses, 1 for mistakes in a file, 2 for a wrong command line or an unreadable file, and 3 if output was lost. After a mistake, nothing is dated.

## The files
The files in example/ are samples, so check their tables before you rely on them. The CSV files are UTF-8, need all of their columns, and may have others. Their digits may be Western, Persian or Arabic.

**Inscriptions** (CSV). Leave blank what isn't inscribed.

| Column | Holds |
|-|-|
| id | Your name for the painting. |
| painter | A name from the painters' file. If it's blank, any year from 622 to the present will do. |
| year | The digits as written. Four are a whole year, up to 9000. Fewer are its last digits, so `045` may be 45 or 1045. |
| month | 1 to 12, or a name such as `Ramadan`, `Rabi II`, `Mehr` or `رمضان`, which also settles the calendar. |
| day | The day of the month. It needs a month. |
| weekday | A name such as `Friday`, `Jomeh` or `جمعه`. |
| calendar | `lunar` or `solar`, if the inscription says which. |

**Painters** (CSV) has `painter`, `from` and `to`. These are Western years, and both are included.

**Calendars** (JSON) has two parts. In each, `month_lengths` gives the twelve months of a common year, and a leap day goes at the end of the last.
- `lunar` has `leap_years`, which are positions in a cycle of `cycle_years` (30 by default), and `margin_days`, from 0 to 28, for moon sighting. `epoch` is `"friday"` (16 July 622, Julian) unless you give `"thursday"`.
- `solar` has `new_years`, the first day of each year. It may have gaps. To know where a year ends, the next year has to be listed too.

## What's proved, and what's only tested
Proved, for all inputs:
- Every year up to 9000 that ends in the inscribed digits is judged, in each calendar that may be meant.
- Given the days that a calendar reckons for a reading, it's kept exactly when some day within the margin has the inscribed weekday and lies in the working years. Its range of possible days holds every such day. A weekday is only called wrong if no day within the margin has it, and solar dates get no margin.
- A year alone is reckoned in full, and the working years never cut it. Lunar years follow one another from the epoch with no gap or overlap, and a solar year runs from its new year day to the eve of the next.
- A solar year that isn't in the table gets no dates, and adding to the table never changes the dates reckoned from it. A reading that the table doesn't settle is only dropped if no table that the program accepts could put it in the working years.
- No index or arithmetic can crash the program. It stops on purpose in five places, for a bug of its own or a clock set before 622.

Only tested:
- Which lunar years are leap years, and where months and days fall in a year. These are compared with known dates, and with a model that counts off days.
- Reading the files, recognizing names and refusing mistakes.
- Turning verdicts into the report and the catalog, including their ranges, reasons and statuses.
