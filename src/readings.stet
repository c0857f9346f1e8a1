// Lists every reading of an inscription, each with its verdict.
import time
import ./calendars { Calendar, Calendars }
import ./days { Span }
import ./inscriptions { Inscription, Version }
import ./lunar
import ./months { Year }
import ./solar
import ./verdicts { Clues, Verdict, judge }
import ./years

// The Western year in which both calendars begin.
pub const hijra_year = 622

// Western years, which include both ends.
pub data WorkingYears { from: time.Year, to: time.Year } where from <= to

pub fn WorkingYears.days(self) -> Span {
  claim result.first == time.Date { year: @from, month: 1, day: 1 }.day_number()
  claim result.last == time.Date { year: @to, month: 12, day: 31 }.day_number()

  Span {
    first: time.Date { year: @from, month: 1, day: 1 }.day_number(),
    last: time.Date { year: @to, month: 12, day: 31 }.day_number(),
  }
}

pub data Reading { version: Version, year: Year, verdict: Verdict }

// Lunar comes before solar, then the earlier Hijri date, and then the weekday, from Monday.
pub fn rank(version: Version, year: Year) -> (Int, Int, Int, Int, Int) {
  (month, day) = match version.part {
    :whole_year => (0, 0)
    :month(named) => (named, 0)
    :day(named, number) => (named, number)
  }

  (Int(version.calendar), year, month, day, Int(version.weekday else :monday))
}

// The readings of each version are listed from the earliest, and none twice.
pub spec fn are_in_order(readings: [Reading]) -> Bool {
  every later in 0..readings.size, earlier in 0..later {
    readings[earlier].version != readings[later].version
      or readings[earlier].year < readings[later].year
  }
}

pub fn readings_of(
  inscription: Inscription,
  working: WorkingYears,
  calendars: Calendars,
) -> List<Reading> {
  // Every year that the digits could stand for is listed, in each version that may be meant.
  claim every version: Version, year: Year {
    if could_be(inscription, version, year) {
      any reading in result { reading.version == version and reading.year == year }
    }
  }

  // Nothing else is, and each is judged by its own version and these working years.
  claim every reading in result {
    could_be(inscription, reading.version, reading.year)
      and reading.verdict == verdict_on(reading.version, reading.year, working.days(), calendars)
  }

  claim are_in_order(result)

  full_years = years.full_years(inscription.years)
  working_days = working.days()
  versions = inscription.versions()
  var readings = List<Reading>()
  readings.reserve(2 * full_years.size)  // Most rows have one version in each calendar.
  for version_at, version in versions {
    invariant every done in versions[..version_at], year in full_years {
      any reading in readings { reading.version == done and reading.year == year }
    }

    invariant every reading in readings {
      versions[..version_at].has(reading.version)
        and full_years.has(reading.year)
        and reading.verdict == verdict_on(reading.version, reading.year, working_days, calendars)
    }

    add_readings(edit readings, version, full_years, working_days, calendars)
  }

  readings
}

fn add_readings(
  edit readings: List<Reading>,
  version: Version,
  full_years: [Year],
  working: Span,
  calendars: Calendars,
) {
  require working.last - working.first >= 6
  claim readings
    == old readings + full_years.map(year => Reading {
      version,
      year,
      verdict: verdict_on(version, year, working, calendars),
    })

  clues = Clues { part: version.part, weekday: version.weekday, working }
  for year in full_years {
    verdict = judge(calendars, version.calendar, year, clues)
    readings.push(Reading { version, year, verdict })
  }
}

pub spec fn could_be(inscription: Inscription, version: Version, year: Year) -> Bool {
  years.could_stand_for(inscription.years, year) and inscription.could_say(version)
}

// A reading's verdict doesn't depend on what other choices its row has.
pub spec fn verdict_on(
  version: Version,
  year: Year,
  working: Span,
  calendars: Calendars,
) -> Verdict {
  Version { calendar, part, weekday } = version
  judge(calendars, calendar, year, Clues { part, weekday, working })
}

// The report says "and earlier" or "and later" without saying how far. That's true all the way: if
// a year is too early, so is every year before it, and likewise for one that's too late.
pub proof fn sides_keep_their_order(
  calendars: Calendars,
  calendar: Calendar,
  earlier: Year,
  later: Year,
  clues: Clues,
  working: WorkingYears,
) {
  require earlier < later, clues.working == working.days()
  claim if judge(calendars, calendar, later, clues) is :outside_working_years(:before, _) {
    judge(calendars, calendar, earlier, clues) is :outside_working_years(:before, _)
  }

  claim if judge(calendars, calendar, earlier, clues) is :outside_working_years(:after, _) {
    judge(calendars, calendar, later, clues) is :outside_working_years(:after, _)
  }

  match calendar {
    :lunar => lunar.years_move_on(calendars.lunar, earlier, later, clues.part)
    :solar => solar.years_move_on(earlier, later, working.from, working.to)
  }
}
