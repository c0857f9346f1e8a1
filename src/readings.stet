// Lists every reading of an inscription, each with its verdict.
import time
import ./calendars { Calendar, Calendars }
import ./days { Span, Weekday }
import ./lunar
import ./months { Part, Year }
import ./solar
import ./verdicts { Clues, Verdict, judge }
import ./years { YearDigits }

pub data Inscription {
  years: List<YearDigits>,  // The choices. A blank cell is one choice, with no places.
  part: Part = :whole_year,
  weekday: Weekday? = none,
  calendar: Calendar? = none,  // The inscription names it, or one of its months.
}

// The Western year in which both calendars begin.
pub const hijra_year = 622

// Western years, which include both ends.
pub data WorkingYears { from: time.Year, to: time.Year } where from <= to

pub fn WorkingYears.days(self) -> Span {
  claim result.first == time.Date { year: @from, month: 1, day: 1 }.day_number()
  claim result.last == time.Date { year: @to, month: 12, day: 31 }.day_number()

  Span {
    first: time.Date { year: @from, month: 1, day: 1 }.day_number(),
    last: time.Date { year: @to, month: 12, day: 31 }.day_number(),
  }
}

pub data Reading { calendar: Calendar, year: Year, verdict: Verdict }

// The lunar readings come first and then the solar ones, each from the earliest and none twice.
pub spec fn are_in_order(readings: [Reading]) -> Bool {
  every later in 0..readings.size, earlier in 0..later {
    precedes(readings[earlier], readings[later])
  }
}

pub spec fn precedes(a: Reading, b: Reading) -> Bool {
  if a.calendar == b.calendar { a.year < b.year } else { a.calendar is :lunar }
}

pub fn readings_of(
  inscription: Inscription,
  working: WorkingYears,
  calendars: Calendars,
) -> List<Reading> {
  // Every year that the digits could stand for is listed, in each calendar that may be meant.
  claim every calendar: Calendar, year: Year {
    if could_be(inscription, calendar, year) {
      any reading in result { reading.calendar == calendar and reading.year == year }
    }
  }

  // Nothing else is, and each is judged by this inscription and these working years.
  claim every reading in result {
    could_be(inscription, reading.calendar, reading.year)
      and reading.verdict == judge(calendars, reading.calendar, reading.year, Clues {
        part: inscription.part,
        weekday: inscription.weekday,
        working: working.days(),
      })
  }

  claim are_in_order(result)

  clues = Clues { part: inscription.part, weekday: inscription.weekday, working: working.days() }
  full_years = years.full_years(inscription.years)
  lunar_readings = if inscription.calendar == :solar {
    []
  } else {
    judge_each(calendars, :lunar, full_years, clues)
  }

  solar_readings = if inscription.calendar == :lunar {
    []
  } else {
    judge_each(calendars, :solar, full_years, clues)
  }

  lunar_readings + solar_readings
}

pub spec fn could_be(inscription: Inscription, calendar: Calendar, year: Year) -> Bool {
  years.could_stand_for(inscription.years, year)
    and (inscription.calendar is none or inscription.calendar == calendar)
}

fn judge_each(
  calendars: Calendars,
  calendar: Calendar,
  full_years: [Year],
  clues: Clues,
) -> List<Reading> {
  full_years.map(year => Reading {
    calendar,
    year,
    verdict: judge(calendars, calendar, year, clues),
  })
}

// The report says "and earlier" or "and later" without saying how far. That's true all the way: if
// a year is too early, so is every year before it, and likewise for one that's too late.
pub proof fn sides_keep_their_order(
  calendars: Calendars,
  calendar: Calendar,
  earlier: Year,
  later: Year,
  clues: Clues,
  working: WorkingYears,
) {
  require earlier < later, clues.working == working.days()
  claim if judge(calendars, calendar, later, clues) is :outside_working_years(:before, _) {
    judge(calendars, calendar, earlier, clues) is :outside_working_years(:before, _)
  }

  claim if judge(calendars, calendar, earlier, clues) is :outside_working_years(:after, _) {
    judge(calendars, calendar, later, clues) is :outside_working_years(:after, _)
  }

  match calendar {
    :lunar => lunar.years_move_on(calendars.lunar, earlier, later, clues.part)
    :solar => solar.years_move_on(earlier, later, working.from, working.to)
  }
}
