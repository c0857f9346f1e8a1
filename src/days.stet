// Days, weekdays and ranges of days, which all three calendars share.
import time

// A day is counted from 1 January 1970, which was a Thursday.
pub type Day = time.DayNumber

// These are 1 January 0 and 31 December 9999.
const earliest_day = -719_528
const latest_day = 2_932_896

pub table Weekday | title: Str {
  monday          | "Monday"
  tuesday         | "Tuesday"
  wednesday       | "Wednesday"
  thursday        | "Thursday"
  friday          | "Friday"
  saturday        | "Saturday"
  sunday          | "Sunday"
}

pub spec fn falls_on(day: Int, weekday: Weekday) -> Bool {
  (day - (Int(weekday) - Int(Weekday.thursday))).floor_mod(7) == 0
}

pub fn weekday_of(day: Day) -> Weekday {
  claim falls_on(day, result)

  Weekday.all[(day + 3).floor_mod(7)]
}

// A range of days that includes both of its ends.
pub data Span { first: Day, last: Day } where first <= last

pub fn only(day: Day) -> Span { Span { first: day, last: day } }

pub spec fn Span.has(self, day: Int) -> Bool { @first <= day <= @last }

pub fn Span.is_one_day(self) -> Bool { @first == @last }

pub fn Span.can_widen_by(self, days: Size) -> Bool {
  days <= @first - earliest_day and days <= latest_day - @last
}

pub fn Span.widened(self, days: Size) -> Span {
  require @can_widen_by(days)

  Span { first: @first - days, last: @last + days }
}

pub type Side = before | after

// Returns none if the two spans share a day.
pub fn Span.side_of(self, other: Span) -> Side? {
  claim (result is none) == (max(@first, other.first) <= min(@last, other.last))

  if @last < other.first { :before } else if @first > other.last { :after } else { none }
}

// Trims the span to its first and last days that fall on the weekday, if any does.
pub fn Span.narrowed_to(self, weekday: Weekday) -> Span? {
  claim every day: Int {
    if @has(day) and falls_on(day, weekday) { result is some(narrow) and narrow.has(day) }
  }

  claim if result is some(narrow) {
    @has(narrow.first)
      and falls_on(narrow.first, weekday)
      and @has(narrow.last)
      and falls_on(narrow.last, weekday)
  }

  first = @first + (Int(weekday) - Int(weekday_of(@first))).floor_mod(7)
  last = @last - (Int(weekday_of(@last)) - Int(weekday)).floor_mod(7)
  if first > last { return none }
  Span { first, last }
}

// Writes the span in Gregorian dates, and gives a year or a month once if both ends share it.
pub fn Span.in_words(self) -> Text {
  first = time.Date.from_day_number(@first)
  last = time.Date.from_day_number(@last)
  end = "{day_and_month(last)} {last.year}"
  if first.year != last.year { return "{day_and_month(first)} {first.year} to {end}" }
  if first.month != last.month { return "{day_and_month(first)} to {end}" }
  if first.day != last.day { return "{first.day} to {end}" }
  end
}

fn day_and_month(date: time.Date) -> Text { "{date.day} {time.month_names[date.month - 1]}" }
