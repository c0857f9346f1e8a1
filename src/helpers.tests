// What the tests of several modules share.
import time
import ./calendars { Calendars }
import ./days { Day, Span }
import ./inscriptions { Inscription, MonthChoice }
import ./lunar { Lunar, Margin, Rules }
import ./months { DayOfMonth, Month }
import ./sheet { Mistakes }
import ./solar { Solar, SolarMonths }
import ./years { YearDigits }

pub fn day(date: Str) -> Day {
  (time.Date.parse(date) else panic("a test has a bad date")).day_number()
}

pub fn span(first: Str, last: Str) -> Span { Span { first: day(first), last: day(last) } }

pub fn one_day(date: Str) -> Span { span(date, date) }

// Any character but a digit is a lost one.
pub fn digits(text: Str) -> YearDigits {
  YearDigits { written: text.bytes.map(c => if c.is_digit() { Int(c - '0') } else { none }) }
}

pub fn inscribed_day(year: Str, month: Month, day_of_month: DayOfMonth) -> Inscription {
  Inscription { years: [digits(year)], months: [MonthChoice { month }], days: [day_of_month] }
}

// The commonest leap pattern.
pub fn lunar_rules(margin_days: Margin) -> Rules {
  Rules {
    leap_years: [2, 5, 7, 10, 13, 16, 18, 21, 24, 26, 29],
    month_lengths: [30, 29, 30, 29, 30, 29, 30, 29, 30, 29, 30, 29],
    margin_days,
  }
}

pub fn solar_table(new_years: [(Int, Str)]) -> Solar {
  lengths: SolarMonths = [31, 31, 31, 31, 31, 31, 30, 30, 30, 30, 30, 29]
  Solar(lengths, Map.of(new_years, ((year, date)) => (year, day(date))))
}

// 1309 is a leap year, and the table doesn't say whether 1311 is.
pub fn short_solar_table() -> Solar {
  solar_table([(1310, "1931-03-22"), (1309, "1930-03-21"), (1311, "1932-03-21")]) catch _ {
    panic("the table is sound")
  }
}

pub fn calendars_with_margin(margin_days: Margin) -> Calendars {
  Calendars { lunar: Lunar(lunar_rules(margin_days)), solar: short_solar_table() }
}

// Each mistake that `parse` finds in the sheet, after its line.
pub fn complaints<T: Owned>(parse: fn(Str) -> T fails Mistakes, text: Str) -> List<Text> {
  _ = parse(text) catch e { return e.found.map(each => "{each.line}: {each.message}") }
  []
}
