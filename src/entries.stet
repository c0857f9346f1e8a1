// Reads the inscriptions, as the cataloger transcribed them.
import csv
import time
import unicode
import ./calendars { Calendar }
import ./choices
import ./days { Weekday }
import ./inscriptions { Inscription, MonthChoice }
import ./months { DayOfMonth, max_year }
import ./names
import ./painters { Painters }
import ./readings { WorkingYears }
import ./sheet { BadRow, bad_cell, cell }
import ./years { Place, YearDigits }

pub data Painter { name: Text, working: WorkingYears }
pub data Entry { id: Text, painter: Painter?, inscription: Inscription }

// All that's known of an unknown painter is that the painting already exists.
pub fn Entry.working_years(self, this_year: time.Year) -> WorkingYears {
  if @painter is some(painter) { return painter.working }
  if this_year < readings.hijra_year { panic("the clock can't be before the Hijra") }
  WorkingYears { from: readings.hijra_year, to: this_year }
}

pub fn parse(text: Str, known: Painters) -> List<Entry> {
  var entries = List<Entry>()
  columns: List<Str> = ["id", "painter", "year", "month", "day", "weekday", "calendar"]
  sheet.each_row(text, columns, row => entries.push(read_entry(row, known)))
  entries
}

fn read_entry(row: csv.Reader, known: Painters) -> Entry {
  id = cell(row, "id")
  if id.is_empty() { fail BadRow { message: "the id is blank" } }
  Entry {
    id,
    painter: read_painter(cell(row, "painter"), known),
    inscription: read_inscription(row),
  }
}

fn read_painter(name: Str, known: Painters) -> Painter? {
  if name.is_empty() { return none }
  working = known.working_years(name) else fail bad_cell(name, "isn't among the painters")
  Painter { name, working }
}

fn read_inscription(row: csv.Reader) -> Inscription {
  year_choices = choices.split(cell(row, "year")).map(read_year)
  month_texts = choices.split(cell(row, "month"))
  month_choices = month_texts.flat_map(read_month)
  if has_loose_numeral(month_choices) {
    fail bad_cell(cell(row, "month"), "is unclear: write each month's name in full")
  }

  day_choices = choices.split(cell(row, "day")).map(read_day)
  if month_choices.is_empty() and not day_choices.is_empty() {
    fail BadRow { message: "a day needs a month" }
  }

  weekdays = choices.split(cell(row, "weekday")).map(read_weekday)
  calendar = read_calendar(cell(row, "calendar"))
  if calendar is some(stated) {
    for text in month_texts {
      if not read_month(text).all(choice => choice.holds_for(stated)) {
        fail bad_cell(text, "isn't a {stated.name} month")
      }
    }
  }

  if year_choices.is_empty() and month_choices.is_empty() and weekdays.is_empty() {
    fail BadRow { message: "there's no year, month or weekday" }
  }

  Inscription {
    years: if year_choices.is_empty() { [YearDigits { places: [] }] } else { year_choices },
    months: month_choices,
    days: day_choices,
    weekdays,
    calendar,
  }
}

fn read_year(text: Str) -> YearDigits {
  places = places_in(text) else fail bad_cell(text, "isn't a year of one to four digits")
  if places.all(place => place is none) { fail bad_cell(text, "has no digit that can be read") }

  year = YearDigits { places }
  if places.size == 4 and years.full_years([year]).is_empty() {
    fail bad_cell(text, "isn't a year from 1 to {max_year}")
  }

  year
}

// Reads up to four places, each of which is a digit, or an x for one that's lost.
fn places_in(text: Str) -> List<Place>? {
  var places = List<Place>()
  for c in text.chars {
    if places.size == 4 { return none }
    places.push(if c is 'x' | 'X' { none } else { try unicode.digit_value(c) })
  }

  places
}

// One choice may be two months, as Rabi is.
fn read_month(text: Str) -> List<MonthChoice> {
  if sheet.number(text) is some(month) and 1 <= month <= 12 { return [MonthChoice { month }] }
  if names.month_named(text) is some((calendar, month)) { return [MonthChoice { month, calendar }] }
  pair = names.lunar_months_sharing(text) else fail bad_cell(text, "isn't a month")
  pair.map(month => MonthChoice { month, calendar: :lunar })
}

// In "Jumada 1 or 2", the 2 could be the second Jumada or the second month.
fn has_loose_numeral(month_choices: [MonthChoice]) -> Bool {
  month_choices.any(choice => choice.calendar is none and choice.month <= 2)
    and month_choices.any(
      choice => choice.calendar is some(named) and names.shares_its_name(named, choice.month)
    )
}

fn read_day(text: Str) -> DayOfMonth {
  if sheet.number(text) is some(number) and 1 <= number <= 32 { return number }
  fail bad_cell(text, "isn't a day of a month")
}

fn read_weekday(text: Str) -> Weekday {
  names.weekday_named(text) else fail bad_cell(text, "isn't a weekday")
}

fn read_calendar(text: Str) -> Calendar? {
  if text.is_empty() { return none }
  Calendar.from_name(text.lower_ascii()) else fail bad_cell(text, "isn't lunar or solar")
}
