// Reads the inscriptions, as the cataloger transcribed them.
import csv
import time
import unicode
import ./calendars { Calendar }
import ./choices
import ./days { Weekday }
import ./inscriptions { Inscription, MonthChoice }
import ./months { DayOfMonth, Month, max_year }
import ./names
import ./painters { Painters }
import ./readings { WorkingYears }
import ./sheet { BadRow, bad_cell, cell }
import ./years { WrittenDigit, YearDigits }

pub data Painter { name: Text, working: WorkingYears }
pub data Entry { id: Text, painter: Painter?, inscription: Inscription }

// All that's known of an unknown painter is that the painting already exists. The limit is the end
// of this year, and not today, so that a catalog doesn't change from day to day.
pub fn Entry.working_years(self, this_year: time.Year) -> WorkingYears {
  if @painter is some(painter) { return painter.working }
  if this_year < readings.hijra_year { panic("the clock can't be before the Hijra") }
  WorkingYears { from: readings.hijra_year, to: this_year }
}

pub fn parse(text: Str, known: Painters) -> List<Entry> {
  var entries = List<Entry>()
  columns: List<Str> = ["id", "painter", "year", "month", "day", "weekday", "calendar"]
  sheet.each_row(text, columns, row => entries.push(read_entry(row, known)))
  entries
}

fn read_entry(row: csv.Reader, known: Painters) -> Entry {
  id = cell(row, "id")
  if id.is_empty() { fail BadRow { message: "the id is blank" } }
  Entry {
    id,
    painter: read_painter(cell(row, "painter"), known),
    inscription: read_inscription(row),
  }
}

fn read_painter(name: Str, known: Painters) -> Painter? {
  if name.is_empty() { return none }
  working = known.working_years(name) else fail bad_cell(name, "isn't among the painters")
  Painter { name, working }
}

// A row is only told of its first mistake, so the order in which the cells are read matters.
fn read_inscription(row: csv.Reader) -> Inscription {
  year_choices = choices.split(cell(row, "year")).map(read_year)
  written_months = read_months(cell(row, "month"))
  day_choices = read_days(cell(row, "day"), written_months)
  weekdays = choices.split(cell(row, "weekday")).map(read_weekday)
  calendar = read_calendar(cell(row, "calendar"), written_months)

  if year_choices.is_empty() and written_months.is_empty() and weekdays.is_empty() {
    fail BadRow { message: "there's no year, month or weekday" }
  }

  Inscription {
    years: if year_choices.is_empty() { [YearDigits { written: [] }] } else { year_choices },
    months: written_months.flat_map(written => written.meanings()),
    days: day_choices,
    weekdays,
    calendar,
  }
}

fn read_year(text: Str) -> YearDigits {
  written = digits_in(text) else fail bad_cell(text, "isn't a year of one to four digits")
  if written.all(digit => digit is none) { fail bad_cell(text, "has no digit that can be read") }

  year = YearDigits { written }
  if written.size == 4 and years.full_years([year]).is_empty() {
    fail bad_cell(text, "isn't a year from 1 to {max_year}")
  }

  year
}

// Reads up to four digits, of which any may be an x for one that's lost.
fn digits_in(text: Str) -> List<WrittenDigit>? {
  var written = List<WrittenDigit>()
  for c in text.chars {
    if written.size == 4 { return none }
    written.push(if c is 'x' | 'X' { none } else { try unicode.digit_value(c) })
  }

  written
}

// One choice in the month cell. A number has no calendar, and a name such as Rabi is two months.
data WrittenMonth { text: Str, calendar: Calendar?, months: List<Month> }

fn WrittenMonth.meanings(self) -> List<MonthChoice> {
  @months.map(month => MonthChoice { month, calendar: @calendar })
}

fn WrittenMonth.takes_a_numeral(self) -> Bool {
  @calendar is some(calendar) and @months.any(month => names.shares_its_name(calendar, month))
}

fn WrittenMonth.could_be_a_numeral(self) -> Bool { @calendar is none and @months is [1] | [2] }

fn read_months(text: Str) -> List<WrittenMonth> {
  all = choices.split(text).map(read_month)

  // In "Jumada 1 or 2", the 2 could be the second Jumada or the second month.
  if all.any(each => each.could_be_a_numeral()) and all.any(each => each.takes_a_numeral()) {
    fail bad_cell(text, "is unclear: write each month's name in full")
  }

  all
}

fn read_month(text: Str) -> WrittenMonth {
  if sheet.number(text) is some(month) and 1 <= month <= 12 {
    return WrittenMonth { text, calendar: none, months: [month] }
  }

  if names.month_named(text) is some((calendar, month)) {
    return WrittenMonth { text, calendar, months: [month] }
  }

  pair = names.lunar_months_sharing(text) else fail bad_cell(text, "isn't a month")
  WrittenMonth { text, calendar: :lunar, months: pair }
}

fn read_days(text: Str, written_months: [WrittenMonth]) -> List<DayOfMonth> {
  all = choices.split(text).map(read_day)
  if written_months.is_empty() and not all.is_empty() {
    fail BadRow { message: "a day needs a month" }
  }

  all
}

fn read_day(text: Str) -> DayOfMonth {
  if sheet.number(text) is some(number) and 1 <= number <= 32 { return number }
  fail bad_cell(text, "isn't a day of a month")
}

fn read_weekday(text: Str) -> Weekday {
  names.weekday_named(text) else fail bad_cell(text, "isn't a weekday")
}

fn read_calendar(text: Str, written_months: [WrittenMonth]) -> Calendar? {
  if text.is_empty() { return none }
  stated = Calendar.from_name(text.lower_ascii()) else fail bad_cell(text, "isn't lunar or solar")
  for written in written_months {
    if written.calendar is some(named) and named != stated {
      fail bad_cell(written.text, "isn't a {stated.name} month")
    }
  }

  stated
}
