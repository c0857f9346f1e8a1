// How a Hijri year is divided into months, which works the same way in both calendars.
import ./days { Day, Span }

// Western dates stop at the year 9999, which the solar calendar reaches soon after this one.
pub const max_year = 9000

pub type Year = Int where 1 <= it <= max_year
pub type Month = Int where 1 <= it <= 12

// Some early solar calendars had months of 32 days.
pub type DayOfMonth = Int where 1 <= it <= 32
pub type MonthLength = Int where 29 <= it <= 32

// The lengths in a common year. A leap day is added to the last month.
pub type MonthLengths = [MonthLength; 12]

// A day on which some `Year` of either calendar might begin.
pub type NewYear = Day where -492_300 <= it <= 2_800_000

// As much of a year as an inscription names.
pub type Part = whole_year | month(Month) | day(Month, DayOfMonth)

// How long a month is, as far as that's known. The last one's length depends on the leap day.
pub type KnownLength = exactly(Int) | at_most(Int)

// Where a calendar puts a part of a year.
pub type Placement =
  | on(Span)
  | no_such_day(KnownLength)
  | needs_new_year(year: Int)  // The solar table lacks this year, and the answer depends on it.

// One year of one calendar.
pub data YearLayout { new_year: NewYear, lengths: MonthLengths, is_leap: Bool }

pub fn YearLayout.month_length(self, month: Month) -> Int {
  @lengths[month - 1] + if @is_leap and month == 12 { 1 } else { 0 }
}

pub fn YearLayout.month(self, month: Month) -> Span {
  claim result.first == @new_year + @lengths[..month - 1].sum()
  claim result.last == result.first + @month_length(month) - 1

  first = @new_year + @lengths[..month - 1].sum()
  Span { first, last: first + @month_length(month) - 1 }
}

pub fn YearLayout.whole(self) -> Span { Span { first: @new_year, last: @month(12).last } }

// The first day of a month, or for the month 13, of the next year.
pub spec fn month_start(new_year: Int, lengths: MonthLengths, is_leap: Bool, month: Int) -> Int {
  require 1 <= month <= 13

  new_year + lengths[..month - 1].sum() + if is_leap and month == 13 { 1 } else { 0 }
}

// Whether this is where the part belongs in such a year. A month ends on the eve of the next, and
// a day exists if it comes before the next month does.
pub spec fn is_placed(
  placement: Placement,
  part: Part,
  new_year: Int,
  lengths: MonthLengths,
  is_leap: Bool,
) -> Bool {
  (from_month, until_month) = match part {
    :whole_year => (1, 13)
    :month(month) | :day(month, _) => (month, month + 1)
  }

  start = month_start(new_year, lengths, is_leap, from_month)
  end = month_start(new_year, lengths, is_leap, until_month)
  match (part, placement) {
    (:whole_year | :month(_), :on(span)) => span.first == start and span.last == end - 1
    (:day(_, day), :on(span)) => span.first == span.last == start + day - 1 and span.last < end
    (:day(_, day), :no_such_day(:exactly(length))) => length == end - start and day > length
    else => false
  }
}

pub fn YearLayout.place(self, part: Part) -> Placement {
  claim is_placed(result, part, @new_year, @lengths, @is_leap)

  match part {
    :whole_year => :on(@whole())
    :month(month) => :on(@month(month))
    :day(month, day) if day > @month_length(month) => :no_such_day(:exactly(@month_length(month)))
    :day(month, day) => :on(days.only(@month(month).first + day - 1))
  }
}

// Saying more of a date never moves it: a day lies in its month, and a month in its year.
pub proof fn parts_nest(layout: YearLayout, month: Month, day: DayOfMonth) {
  claim layout.place(:whole_year) is :on(year)
    and layout.place(:month(month)) is :on(span)
    and year.has(span.first)
    and year.has(span.last)
    and if layout.place(:day(month, day)) is :on(date) { span.has(date.first) } else { day > 29 }
}

// No two dates of a year share a Western day, and the later date gets the later day.
pub proof fn days_keep_their_order(
  layout: YearLayout,
  month: Month,
  day: DayOfMonth,
  later_month: Month,
  later_day: DayOfMonth,
) {
  require month < later_month or (month == later_month and day < later_day)
  claim if layout.place(:day(month, day)) is :on(date)
      and layout.place(:day(later_month, later_day)) is :on(later) {
    date.last < later.first
  }
}
