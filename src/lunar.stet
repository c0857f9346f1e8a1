// The lunar Hijri calendar, reckoned from a leap pattern.
import json { Json }
import ./days
import ./months { MonthLengths, NewYear, Part, Placement, Year, YearLayout, max_year }

const common_year_days = 354

// The day of 1 Muharram 1. Tables in use count from either of these, in the Julian year 622.
pub table Epoch | day: NewYear {
  thursday      | -492_149  // 15 July
  friday        | -492_148  // 16 July
}

// How many days a sighted new moon may be from the reckoned one. It's always less than a month.
pub type Margin = Int where 0 <= it <= 28

// What the cataloger supplies.
pub data Rules {
  epoch: Epoch = :friday,
  cycle_years: Year = 30,
  leap_years: List<Year>,
  month_lengths: MonthLengths,
  margin_days: Margin,
}
  where every year in leap_years { year <= cycle_years },
    "a leap year is past the end of the cycle",
    every year in leap_years { leap_years.count(each => each == year) == 1 },
    "a leap year is listed twice",
    every length in month_lengths { length <= 30 }, "a lunar month has 29 or 30 days",
    month_lengths.sum() == common_year_days, "the months of a common year must add up to 354 days"

Rules is Json

fn Rules.is_leap(self, year: Year) -> Bool { @leap_years.has((year - 1) % @cycle_years + 1) }

fn Rules.year_length(self, year: Year) -> Int {
  common_year_days + if @is_leap(year) { 1 } else { 0 }
}

// `new_years[0]` is the first day of the year 1.
pub type Lunar { pub readonly rules: Rules, new_years: List<NewYear> }
  claim @new_years.size == max_year and @new_years[0] == @rules.epoch.day
  claim every year in 1..max_year {
    @new_years[year] == @new_years[year - 1] + @rules.year_length(year)
  }

pub fn Lunar.new(take rules: Rules) -> Lunar {
  claim result.rules == old rules

  var new_years: List<NewYear> = [rules.epoch.day]
  for year in 1..max_year {
    invariant new_years.size == year and new_years[0] == rules.epoch.day
    invariant new_years[year - 1] <= rules.epoch.day + 355 * (year - 1)
    invariant every past in 1..year {
      new_years[past] == new_years[past - 1] + rules.year_length(past)
    }

    new_years.push(new_years[year - 1] + rules.year_length(year))
  }

  Lunar { rules, new_years }
}

pub fn Lunar.layout(self, year: Year) -> YearLayout {
  YearLayout {
    new_year: @new_years[year - 1],
    lengths: @rules.month_lengths,
    is_leap: @rules.is_leap(year),
  }
}

pub fn Lunar.place(self, year: Year, part: Part) -> Placement {
  claim result is not :needs_new_year(_)

  layout = @layout(year)

  // By sighting, any month may have had a 30th, even one that the pattern makes 29 days long.
  if part is :day(month, 30) and @rules.margin_days > 0 {
    return :on(days.only(layout.month(month).first + 29))
  }

  layout.place(part)
}

// Whole years follow one another from the epoch, with no day left out or counted twice.
pub proof fn years_are_whole(lunar: Lunar, year: Year) {
  require year < max_year
  claim lunar.place(1, :whole_year) is :on(first) and first.first == lunar.rules.epoch.day
  claim lunar.place(year, :whole_year) is :on(this)
    and lunar.place(year + 1, :whole_year) is :on(next)
    and next.first == this.last + 1
}
