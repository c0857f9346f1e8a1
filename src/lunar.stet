// The lunar Hijri calendar, reckoned from a leap pattern.
import json { Json }
import ./days
import ./months { Month, MonthLengths, NewYear, Part, Placement, Year, YearLayout, max_year }

const common_year_days = 354

// The day of 1 Muharram 1. Tables in use count from either of these, in the Julian year 622.
pub table Epoch | day: NewYear {
  thursday      | -492_149  // 15 July
  friday        | -492_148  // 16 July
}

// How many days a sighted new moon may be from the reckoned one. It's always less than a month.
pub type Margin = Int where 0 <= it <= 28

// What the cataloger supplies.
pub data Rules {
  epoch: Epoch = :friday,
  cycle_years: Year = 30,
  leap_years: List<Year>,
  month_lengths: MonthLengths,
  margin_days: Margin,
}
  where every year in leap_years { year <= cycle_years },
    "a leap year is past the end of the cycle",
    every year in leap_years { leap_years.count(each => each == year) == 1 },
    "a leap year is listed twice",
    36 * cycle_years <= 100 * leap_years.size <= 38 * cycle_years,
    "the leap pattern doesn't keep pace with the moon: the leap years must be from 36% to 38% of the cycle's years",
    every length in month_lengths { length <= 30 }, "a lunar month has 29 or 30 days",
    month_lengths.sum() == common_year_days, "the months of a common year must add up to 354 days",
    month_lengths[11] == 29, "the last month must have 29 days, since a leap day is added to it"

Rules is Json

fn Rules.is_leap(self, year: Year) -> Bool {
  claim result == @has_leap_day(year)

  @leap_years.has((year - 1) % @cycle_years + 1)
}

fn Rules.year_length(self, year: Year) -> Int {
  common_year_days + if @is_leap(year) { 1 } else { 0 }
}

// A leap year is a whole number of cycles after one of those that are listed.
spec fn Rules.has_leap_day(self, year: Int) -> Bool {
  any listed in @leap_years { (year - listed).floor_mod(@cycle_years) == 0 }
}

spec fn Rules.new_year(self, year: Int) -> Int {
  @epoch.day + 354 * (year - 1) + range_list(1, year).count(past => @has_leap_day(past))
}

// `new_years[0]` is the first day of the year 1.
pub type Lunar { pub readonly rules: Rules, new_years: List<NewYear> }
  claim @new_years.size == max_year and @new_years[0] == @rules.epoch.day
  claim every year in 1..max_year {
    @new_years[year] == @new_years[year - 1] + @rules.year_length(year)
  }

pub fn Lunar.new(take rules: Rules) -> Lunar {
  claim result.rules == old rules

  var new_years: List<NewYear> = [rules.epoch.day]
  for year in 1..max_year {
    invariant new_years.size == year and new_years[0] == rules.epoch.day
    invariant new_years[year - 1] <= rules.epoch.day + 355 * (year - 1)
    invariant every past in 1..year {
      new_years[past] == new_years[past - 1] + rules.year_length(past)
    }

    new_years.push(new_years[year - 1] + rules.year_length(year))
  }

  Lunar { rules, new_years }
}

pub fn Lunar.layout(self, year: Year) -> YearLayout {
  claim result.new_year == @rules.new_year(year)

  YearLayout {
    new_year: @new_years[year - 1],
    lengths: @rules.month_lengths,
    is_leap: @rules.is_leap(year),
  }
}

pub fn Lunar.place(self, year: Year, part: Part) -> Placement {
  spec new_year = @rules.new_year(year)
  spec is_leap = @rules.has_leap_day(year)

  // Every part is where the rules put it, except that with a margin each month has a 30th, which
  // is the eve of the next month.
  claim if part is :day(month, 30) and @rules.margin_days > 0 {
    result is :on(span)
      and span.first == span.last
      and span.first == months.month_start(new_year, @rules.month_lengths, is_leap, month + 1) - 1
  } else {
    months.is_placed(result, part, new_year, @rules.month_lengths, is_leap)
  }

  layout = @layout(year)

  // By sighting, any month may have had a 30th, even one that the pattern makes 29 days long.
  // It's reckoned as the last day, so that its margin reaches no further than the month's.
  if part is :day(month, 30) and @rules.margin_days > 0 {
    return :on(days.only(layout.month(month).last))
  }

  layout.place(part)
}

// No accepted rules give a month that the moon couldn't: each has 29 or 30 days, leap day included.
pub proof fn months_follow_the_moon(lunar: Lunar, year: Year, month: Month) {
  claim lunar.place(year, :month(month)) is :on(span) and 29 <= span.last - span.first + 1 <= 30
}

// Nor do they run much ahead of the moon or behind it. Twelve moons take about 354.367 days, and
// the years of a cycle, wherever it's begun, last from 354.36 to 354.38 on average.
pub proof fn years_keep_pace_with_the_moon(lunar: Lunar, first: Year, last: Year) {
  require last - first + 1 == lunar.rules.cycle_years

  spec elapsed = lunar.layout(last).whole().last - lunar.layout(first).new_year + 1
  claim 35_436 * lunar.rules.cycle_years <= 100 * elapsed <= 35_438 * lunar.rules.cycle_years

  cycles_are_alike(lunar.rules, first)
}

proof fn cycles_are_alike(rules: Rules, year: Year) {
  claim rules.new_year(year + rules.cycle_years) - rules.new_year(year)
    == 354 * rules.cycle_years + rules.leap_years.size

  if year == 1 {
    first_leap_days(rules, rules.cycle_years)
  } else {
    cycles_are_alike(rules, year - 1)
  }
}

// In the first cycle, each year that's listed adds one day.
proof fn first_leap_days(rules: Rules, years: Int) {
  require 0 <= years <= rules.cycle_years
  claim rules.new_year(years + 1) - rules.new_year(1)
    == 354 * years + rules.leap_years.count(listed => listed <= years)

  if years > 0 { first_leap_days(rules, years - 1) }
}

// Whole years follow one another from the epoch, with no day left out or counted twice.
pub proof fn years_are_whole(lunar: Lunar, year: Year) {
  require year < max_year
  claim lunar.place(1, :whole_year) is :on(first) and first.first == lunar.rules.epoch.day
  claim lunar.place(year, :whole_year) is :on(this)
    and lunar.place(year + 1, :whole_year) is :on(next)
    and next.first == this.last + 1
}

// A later year begins after an earlier one has ended, and any part of it is at least a year on.
pub proof fn years_move_on(lunar: Lunar, earlier: Year, later: Year, part: Part) {
  require earlier < later
  claim lunar.layout(earlier).whole().last < lunar.layout(later).new_year
  claim if lunar.place(earlier, part) is :on(span) and lunar.place(later, part) is :on(next) {
    next.first >= span.first + 354 and next.last >= span.last + 353
  }

  claim if lunar.rules.margin_days > 0 {
    (lunar.place(earlier, part) is :on(_)) == (lunar.place(later, part) is :on(_))
  }
}
