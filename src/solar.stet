// The solar Hijri calendar, which is known only as far as the cataloger's table goes.
import time
import ./days { Day, Span }
import ./months { KnownLength, Month, MonthLengths, Part, Placement, Year, YearLayout, month_start }

const common_year_days = 365

// The solar year 1 began in the Western year 622.
const era_offset = 621

// The days of March on which a year may begin. A table in Julian dates falls before them.
const first_march_day = 19
const last_march_day = 23

pub type SolarMonths = MonthLengths
  where it.sum() == common_year_days, "the months of a common year must add up to 365 days",
    it[11] < 32, "the last month can't have 32 days, since a leap day is added to it"

pub type TableMistake =
  | not_at_equinox(year: Year)
  | wrong_length(year: Year, length: Int)
  | wrong_gap(year: Year, next_listed: Year, length: Int)

pub fn TableMistake.explain(self) -> Text {
  match self {
    :not_at_equinox(year) => {
      "solar {year} must begin from {first_march_day} to {last_march_day} March {year + era_offset}"
    }
    :wrong_length(year, length) => "solar {year} would last {length} days, and not 365 or 366"
    :wrong_gap(year, next_listed, length) => {
      count = next_listed - year
      "solar {year} and {next_listed} would begin {length} days apart, and not {365 * count} to {366 * count}"
    }
  }
}

// The table may have gaps.
pub type Solar { pub readonly lengths: SolarMonths, pub readonly new_years: Map<Int, Day> }
  claim every year, day in @new_years { is_sound(@new_years, year, day) }
  claim are_years_apart(@new_years, months.max_year + 1)

// The year begins at the spring equinox, give or take a day or two, and ends in time for the next.
spec fn is_sound(new_years: Map<Int, Day>, year: Int, day: Day) -> Bool {
  1 <= year <= months.max_year
    and time.Date { year: year + 621, month: 3, day: 19 }.day_number() <= day
    and day <= time.Date { year: year + 621, month: 3, day: 23 }.day_number()
    and if new_years.get(year + 1) is some(next) { 365 <= next - day <= 366 } else { true }
}

// Whether years of 365 or 366 days can fill the time between any two listed before `end`.
spec fn are_years_apart(new_years: Map<Int, Day>, end: Int) -> Bool {
  every year, day in new_years {
    every later, later_day in new_years {
      if year < later < end {
        365 * (later - year) <= later_day - day <= 366 * (later - year)
      }
    }
  }
}

pub fn Solar.new(lengths: SolarMonths, take new_years: Map<Int, Day>) -> Solar {
  require every year, _ in new_years { 1 <= year <= months.max_year }
  claim succeeds
    == (are_years_apart(old new_years, months.max_year + 1)
      and every year, day in old new_years { is_sound(old new_years, year, day) })
  claim if succeeds {
    result.lengths == lengths and result.new_years == old new_years
  }

  // This comes first, so that a day that's far out is named, and not the year that it lengthens.
  for year, day in new_years {
    allowed = allowed_new_years(year)
    if not (allowed.first <= day <= allowed.last) { fail TableMistake.not_at_equinox(year) }
  }

  for year, day in new_years {
    if new_years.get(year + 1) is some(next) and not (365 <= next - day <= 366) {
      fail TableMistake.wrong_length(year, next - day)
    }
  }

  check_gaps(new_years)
  Solar { lengths, new_years }
}

// A mistyped day beside a gap has no neighbor to contradict it, but the years across the gap may.
fn check_gaps(new_years: Map<Int, Day>) {
  require every year, _ in new_years { 1 <= year <= months.max_year }
  claim succeeds == are_years_apart(new_years, months.max_year + 1)

  var previous: (Year, Day)? = none
  for year in 1..months.max_year + 1 {
    // Each year is only compared with the last one listed, and the steps add up for any two.
    invariant are_years_apart(new_years, year)
    invariant if previous is some((listed, day)) { listed < year and new_years.get(listed) == day }
    invariant every listed, _ in new_years {
      if listed < year { previous is some((latest, _)) and listed <= latest }
    }

    day = new_years.get(year) else continue
    if previous is some((listed, listed_day)) {
      length = day - listed_day
      if not (365 * (year - listed) <= length <= 366 * (year - listed)) {
        fail TableMistake.wrong_gap(listed, year, length)
      }
    }

    previous = (year, day)
  }
}

fn allowed_new_years(year: Year) -> Span {
  Span {
    first: time.Date { year: year + era_offset, month: 3, day: first_march_day }.day_number(),
    last: time.Date { year: year + era_offset, month: 3, day: last_march_day }.day_number(),
  }
}

// All the days that any acceptable table could give this year. It can rule a year out, and is never
// shown as a date.
pub fn outer_bounds(year: Year) -> Span {
  allowed = allowed_new_years(year)
  Span { first: allowed.first, last: allowed.last + common_year_days }
}

spec fn days_in(month: Month, lengths: MonthLengths, is_leap: Bool) -> Int {
  month_start(0, lengths, is_leap, month + 1) - month_start(0, lengths, is_leap, month)
}

// Whether what's said to be known is true of a month of this length, and rules the day out.
spec fn is_too_short(known: KnownLength, day: Int, length: Int) -> Bool {
  match known {
    :exactly(stated) => length == stated < day
    :at_most(stated) => length <= stated < day
  }
}

// Whether the part is a day that even a leap year lacks.
spec fn is_in_no_year(part: Part, lengths: MonthLengths) -> Bool {
  part is :day(month, day) and day > days_in(month, lengths, true)
}

// Whether the part ends with the leap day, if the year has one.
spec fn needs_year_end(part: Part, lengths: MonthLengths) -> Bool {
  match part {
    :whole_year => true
    :month(month) => month == 12
    :day(month, day) => month == 12 and day == lengths[11] + 1
  }
}

// Whether the table leaves it possible that the year is a leap year, or that it's a common one.
spec fn Solar.allows(self, year: Int, is_leap: Bool) -> Bool {
  if @new_years.get(year) is some(day) and @new_years.get(year + 1) is some(next) {
    next - day == if is_leap { 366 } else { 365 }
  } else {
    true
  }
}

pub fn Solar.place(self, year: Year, part: Part) -> Placement {
  // The table is asked for a new year day just when it lacks one that the answer is counted from,
  // and the year's own comes first. A day that no year has needs none.
  claim if is_in_no_year(part, @lengths) {
    result is :no_such_day(_)
  } else if not @new_years.has(year) {
    result == :needs_new_year(year)
  } else if needs_year_end(part, @lengths) and not @new_years.has(year + 1) {
    result == :needs_new_year(year + 1)
  } else {
    result is not :needs_new_year(_)
  }

  // Days are counted from the new year day, and are right for any length that the year may have.
  claim every is_leap: Bool {
    if result is :on(_) and @allows(year, is_leap) {
      @new_years.get(year) is some(day) and months.is_placed(result, part, day, @lengths, is_leap)
    }
  }

  // So is the length of a month that's too short for the day.
  claim every is_leap: Bool {
    if result is :no_such_day(known) and @allows(year, is_leap) {
      part is :day(month, day) and is_too_short(known, day, days_in(month, @lengths, is_leap))
    }
  }

  // No table gives a date beyond the outer bounds, by which `judge` rules out a year with no dates.
  claim if result is :on(span) {
    outer_bounds(year).has(span.first) and outer_bounds(year).has(span.last)
  }

  // A whole year ends on the eve of the next, so no day is left out or counted twice.
  claim if part is :whole_year and result is :on(span) {
    @new_years.get(year) == span.first
      and @new_years.get(year + 1) is some(next)
      and next == span.last + 1
  }

  // Whatever the table says, no year has this day.
  if part is :day(month, day) {
    longest = @lengths[month - 1] + if month == 12 { 1 } else { 0 }
    if day > longest {
      return :no_such_day(if month == 12 { :at_most(longest) } else { :exactly(longest) })
    }
  }

  new_year = @new_years.get(year) else return :needs_new_year(year)
  common = YearLayout { new_year, lengths: @lengths, is_leap: false }.place(part)
  leap = YearLayout { new_year, lengths: @lengths, is_leap: true }.place(part)
  if common == leap { return common }

  // Only the next new year day says whether this year has a leap day.
  next = @new_years.get(year + 1) else return :needs_new_year(year + 1)
  if next - new_year == common_year_days { common } else { leap }
}

// Nothing is guessed: whatever is later added to the table, an answer that was given stands.
pub proof fn is_never_guessed(table: Solar, longer: Solar, year: Year, part: Part) {
  require longer.lengths == table.lengths
  require every listed, day in table.new_years { longer.new_years.get(listed) == day }
  claim table.place(year, part) is :needs_new_year(_)
    or table.place(year, part) == longer.place(year, part)
}

// The outer bounds of two years overlap, but only in March, and so never across 1 January.
pub proof fn years_move_on(earlier: Year, later: Year, from: time.Year, to: time.Year) {
  require earlier < later

  spec first_day = time.Date { year: from, month: 1, day: 1 }.day_number()
  spec last_day = time.Date { year: to, month: 12, day: 31 }.day_number()
  claim if outer_bounds(later).first < first_day { outer_bounds(earlier).last < first_day }
  claim if outer_bounds(earlier).last > last_day { outer_bounds(later).first > last_day }
}
