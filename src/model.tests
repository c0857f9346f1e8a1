// Compares the program, from a CSV row to the readings that it keeps, with a model that counts off
// the days one at a time. The model shares no code with the program.
import sim
import time
import ./calendars { Calendars }
import ./dating
import ./days { Weekday }
import ./entries
import ./helpers { day, lunar_rules, solar_table }
import ./lunar { Lunar, Rules }
import ./months { Year }
import ./painters

// The ranges overlap in both calendars, so that most cases have readings to weigh.
data Case {
  is_leap: [Bool; 8],
  margin: Int,
  from: Int,
  years_worked: Int,
  year: Int,
  digit_count: Int,
  month: Int,  // 0 if it isn't inscribed
  day: Int?,
  weekday: Weekday?,
}

data Labeled { day: Int, year: Int, month: Int, day_of_month: Int }

fn some_case(is_leap: [Bool; 8], weekday: Weekday?) -> Case {
  month = [0, 1, 12, 1 + Sim.below(12)][Sim.below(4)]
  has_day = month != 0 and Sim.below(4) > 0
  Case {
    is_leap,
    margin: Sim.below(5),
    from: 1928 + Sim.below(12),
    years_worked: 1 + Sim.below(12),
    year: 1305 + Sim.below(70),
    digit_count: 1 + Sim.below(4),
    month,
    day: if has_day { [1, 29, 30, 1 + Sim.below(32)][Sim.below(4)] } else { none },
    weekday,
  }
}

// A made-up table for 1300 to 1340, in which every fourth year is a leap year.
fn solar_days() -> List<Labeled> {
  var all = List<Labeled>(), today = Int(day("1921-03-21"))
  for year in 1300..=1340 {
    for month in 1..=12 {
      length = if month <= 6 { 31 } else if month < 12 or year % 4 == 0 { 30 } else { 29 }
      for day_of_month in 1..=length {
        all.push(Labeled { day: today, year, month, day_of_month })
        today += 1
      }
    }
  }

  all
}

fn lunar_days(case: Case) -> List<Labeled> {
  var all = List<Labeled>(), today = Int(day("0622-07-19"))
  for year in 1..=1385 {
    for month in 1..=12 {
      length = if month % 2 == 1 or (month == 12 and case.is_leap[(year - 1) % 8]) {
        30
      } else {
        29
      }

      has_sighted_30th = case.margin > 0 and case.day == 30
      if year >= 1335 {
        for day_of_month in 1..=if has_sighted_30th { 30 } else { length } {
          all.push(Labeled { day: today + day_of_month - 1, year, month, day_of_month })
        }
      }

      today += length
    }
  }

  all
}

fn digits(case: Case) -> Text { "{case.year}".last_bytes(case.digit_count) }

// Gives each reading that fits as its year, its era, and its first and last possible days.
fn expected(case: Case, labeled: [Labeled], era: Str, margin: Int) -> List<Text> {
  var possible = Map<Int, List<Int>>()
  inscribed = digits(case)
  for each_day in labeled {
    if case.month != 0 and each_day.month != case.month { continue }
    if case.day is some(number) and each_day.day_of_month != number { continue }
    if not "{each_day.year}".ends_with(inscribed) { continue }
    for meant in each_day.day - margin..=each_day.day + margin {
      weekday = Weekday.all[time.Date.from_day_number(meant).weekday() - 1]
      if case.weekday is none or case.weekday == weekday {
        possible.get_or_insert(each_day.year, []).push(meant)
      }
    }
  }

  possible
    .filter((_, meant) => meant.any(number => {
      case.from <= time.Date.from_day_number(number).year < case.from + case.years_worked
    }))
    .map((year, meant) => "{year} {era} {meant.sorted()[0]} {meant.sorted()[meant.size - 1]}")
}

fn actual(case: Case, solar: [Labeled]) -> List<Text> {
  var leap_years = List<Year>()
  for index, is_leap in case.is_leap {
    if is_leap { leap_years.push(index + 1) }
  }

  new_years = solar
    .filter(first => first.month == 1 and first.day_of_month == 1)
    .map(first => (first.year, "{time.Date.from_day_number(first.day)}"))
  calendars = Calendars {
    lunar: Lunar(Rules { ..lunar_rules(case.margin), cycle_years: 8, leap_years }),
    solar: solar_table(new_years.map(((year, date)) => (year, date[..]))),
  }

  month = if case.month == 0 { "" } else { "{case.month}" }
  day_cell = if case.day is some(number) { "{number}" } else { "" }
  entry = entries.parse(
    "id,painter,year,month,day,weekday,calendar\n"
      + "A,P,{digits(case)},{month},{day_cell},{case.weekday?.title else ""},\n",
    painters.parse("painter,from,to\nP,{case.from},{case.from + case.years_worked - 1}\n"),
  )[0]

  dating.date(entry.inscription, entry.working_years(2000), calendars).kept.map(kept => {
    year_and_era = kept.catalog_date.cut('/').0.words().list().last_items(2).join(" ")
    "{year_and_era} {kept.fit.possible.first} {kept.fit.possible.last}"
  })
}

test "the readings kept are those found by counting days" (is_leap: [Bool; 8], weekday: Weekday?) {
  case = some_case(is_leap, weekday)
  solar = solar_days()
  all = expected(case, lunar_days(case), "AH", case.margin) + expected(case, solar, "SH", 0)
  expect actual(case, solar).sorted() == all.sorted()
}
