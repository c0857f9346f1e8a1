// Sums up the readings of one inscription, as the report and the catalog give them.
import ./calendars { Calendar, Calendars }
import ./inscriptions { Inscription, Version }
import ./months { Year }
import ./readings { Reading, WorkingYears, are_in_order, could_be, rank, readings_of, verdict_on }
import ./runs { Run, have_one_reason, runs_of }
import ./verdicts { Fit, could_mean }
import ./wording

pub data Kept { version: Version, year: Year, fit: Fit, catalog_date: Text, remarks: List<Text> }

// A line that says why some readings weren't kept.
pub data Line { subject: Subject, text: Text }
pub type Subject = years(Run) | whole_calendar(Calendar)

// Two weekdays often fail in the same words, which are then only given the first time.
pub fn distinct_texts(lines: [Line]) -> List<Str> {
  claim every line in lines { result.has(line.text) }
  claim every later in 0..result.size, earlier in 0..later { result[earlier] != result[later] }

  var texts = Set<Str>()
  for line in lines { texts.add(line.text) }
  texts.keys()
}

pub data Dating { kept: List<Kept>, unchecked: List<Line>, dropped: List<Line> }

pub table Status | title: Str {
  dated          | "dated"
  ambiguous      | "ambiguous"
  provisional    | "provisional"
  unchecked      | "unchecked"
  no_fit         | "no fit"
}

pub fn Dating.status(self) -> Status {
  // Nothing is presented as settled while a rival reading remains or couldn't be checked.
  claim (result is :dated) == (@kept.size == 1 and @unchecked.is_empty())
  claim (result is :ambiguous) == (@kept.size > 1 and @unchecked.is_empty())
  claim (result is :provisional) == (@kept.size > 0 and @unchecked.size > 0)
  claim (result is :no_fit) == (@kept.is_empty() and @unchecked.is_empty())

  if not @unchecked.is_empty() {
    return if @kept.is_empty() { :unchecked } else { :provisional }
  }

  match @kept.size {
    0 => :no_fit
    1 => :dated
    else => :ambiguous
  }
}

spec fn Kept.reading(self) -> Reading {
  Reading { version: @version, year: @year, verdict: :fits(@fit) }
}

spec fn Kept.differs_from(self, other: Kept) -> Bool {
  @version != other.version or @year != other.year
}

// This doesn't call `rank`, by which the code sorts, so that a slip there can't change the claim.
spec fn Kept.may_precede(self, other: Kept) -> Bool {
  if @fit.possible.first != other.fit.possible.first { return true }
  if @version.calendar != other.version.calendar { return @version.calendar is :lunar }
  @date_and_weekday() <= other.date_and_weekday()
}

spec fn Kept.date_and_weekday(self) -> (Int, Int, Int, Int) {
  weekday = Int(@version.weekday else :monday)
  match @version.part {
    :whole_year => (@year, 0, 0, weekday)
    :month(month) => (@year, month, 0, weekday)
    :day(month, day) => (@year, month, day, weekday)
  }
}

spec fn Line.covers(self, version: Version, year: Int) -> Bool {
  match @subject {
    :years(run) => run.covers(version, year)
    :whole_calendar(other) => other == version.calendar
  }
}

// Whether the reading is in the list that its verdict calls for.
spec fn Dating.accounts_for(self, reading: Reading) -> Bool {
  Reading { version, year, verdict } = reading
  match verdict {
    :fits(_) => any kept in @kept { kept.reading() == reading }
    :unchecked(_) => any line in @unchecked { line.covers(version, year) }
    else => any line in @dropped { line.covers(version, year) }
  }
}

pub fn date(inscription: Inscription, working: WorkingYears, calendars: Calendars) -> Dating {
  // The painting's true date, whichever it is, lies in the range of a reading that's kept.
  claim every version: Version, year: Year, day: Int {
    if could_be(inscription, version, year)
        and calendars.place(version.calendar, year, version.part) is :on(reckoned)
        and could_mean(reckoned, calendars.margin(version.calendar), version.weekday, day)
        and working.days().has(day) {
      any kept in result.kept {
        kept.version == version and kept.year == year and kept.fit.possible.has(day)
      }
    }
  }

  // Every year that the digits could stand for is kept, unchecked or dropped, as it was judged.
  claim every version: Version, year: Year {
    if could_be(inscription, version, year) {
      verdict = verdict_on(version, year, working.days(), calendars)
      result.accounts_for(Reading { version, year, verdict })
    }
  }

  // A calendar that the inscription rules out has a line of its own, and no other does.
  claim every calendar: Calendar {
    (not inscription.allows(calendar))
      == any line in result.dropped { line.subject == :whole_calendar(calendar) }
  }

  // Only readings that fit are kept. They're listed from the earliest, and none of them twice.
  claim every kept in result.kept {
    could_be(inscription, kept.version, kept.year)
      and verdict_on(kept.version, kept.year, working.days(), calendars) == :fits(kept.fit)
  }

  claim every later in 0..result.kept.size, earlier in 0..later {
    result.kept[earlier].fit.possible.first <= result.kept[later].fit.possible.first
      and result.kept[earlier].differs_from(result.kept[later])
  }

  // Of two that begin on the same day, the lunar one is first, and then the earlier Hijri date.
  claim every later in 0..result.kept.size, earlier in 0..later {
    result.kept[earlier].may_precede(result.kept[later])
  }

  // Each line is in the right list.
  claim every line in result.unchecked {
    line.subject is :years(run) and run.first.verdict is :unchecked(_)
  }

  claim every line in result.dropped {
    if line.subject is :years(run) { run.first.verdict is not :fits(_) | :unchecked(_) }
  }

  // A line begins and ends at readings of this inscription.
  claim every line in result.unchecked + result.dropped {
    if line.subject is :years(run) {
      every end in [run.first, run.last] {
        end.version == run.first.version
          and could_be(inscription, end.version, end.year)
          and end.verdict == verdict_on(end.version, end.year, working.days(), calendars)
      }
    }
  }

  // Its reason holds for every year that it covers, so it never covers one that's kept.
  claim every line in result.unchecked + result.dropped, version: Version, year: Year {
    if line.subject is :years(run)
        and run.covers(version, year)
        and could_be(inscription, version, year) {
      verdict = verdict_on(version, year, working.days(), calendars)
      have_one_reason(run.first, Reading { version, year, verdict })
    }
  }

  readings = readings_of(inscription, working, calendars)
  var all_runs = runs_of(readings)
  all_runs.sort_by(run => rank(run.first.version, run.first.year))
  Dating {
    kept: kept_readings(readings, inscription, working, calendars),
    unchecked: unchecked_lines(all_runs, calendars),
    dropped: dropped_lines(all_runs, inscription, calendars),
  }
}

// Whether a cataloger could enter `single` as some of the possibilities of `worn`.
spec fn is_among(single: Inscription, worn: Inscription) -> Bool {
  every version: Version, year: Year {
    if could_be(single, version, year) { could_be(worn, version, year) }
  }
}

// More doubt never loses a reading or changes its dates, and never hides one that's unchecked.
pub proof fn doubt_loses_nothing(
  single: Inscription,
  worn: Inscription,
  working: WorkingYears,
  calendars: Calendars,
) {
  require is_among(single, worn)
  claim if date(single, working, calendars) returns alone {
    if date(worn, working, calendars) returns together {
      (every kept in alone.kept { together.accounts_for(kept.reading()) })
        and every line in alone.unchecked {
          line.subject is :years(run) and together.accounts_for(run.first)
        }
    }
  }
}

// The readings that fit, from the earliest.
fn kept_readings(
  readings: [Reading],
  inscription: Inscription,
  working: WorkingYears,
  calendars: Calendars,
) -> List<Kept> {
  proved require are_in_order(readings)

  claim every reading in readings {
    if reading.verdict is :fits(_) {
      any kept in result { kept.reading() == reading }
    }
  }

  claim every kept in result { readings.has(kept.reading()) }
  claim every later in 0..result.size, earlier in 0..later {
    result[earlier].fit.possible.first <= result[later].fit.possible.first
      and result[earlier].differs_from(result[later])
      and result[earlier].may_precede(result[later])
  }

  var all = List<Kept>()
  for at, reading in readings {
    invariant every done in readings[..at] {
      if done.verdict is :fits(_) {
        any kept in all { kept.reading() == done }
      }
    }

    invariant every kept in all { readings[..at].has(kept.reading()) }
    invariant every later in 0..all.size, earlier in 0..later {
      all[earlier].differs_from(all[later])
    }

    Reading { version, year, verdict } = reading
    :fits(fit) = verdict else continue
    hijri = wording.hijri_date(version, year)
    western = wording.western_date(fit, version, calendars.margin(version.calendar))
    needs_zero = not inscription.years.any(digits => digits.could_end(year))
    remarks = wording.remarks(fit, version, needs_zero, working.days())
    all.push(Kept { version, year, fit, catalog_date: "{hijri} / {western}", remarks })
  }

  all.sort_by(kept => (kept.fit.possible.first, rank(kept.version, kept.year)))
  all
}

// Gives a line to each run that the solar table doesn't settle.
fn unchecked_lines(runs: [Run], calendars: Calendars) -> List<Line> {
  claim every run in runs {
    if run.first.verdict is :unchecked(_) {
      any line in result { line.subject == :years(run) }
    }
  }

  claim every line in result {
    line.subject is :years(run) and runs.has(run) and run.first.verdict is :unchecked(_)
  }

  var lines = List<Line>()
  for run in runs {
    if run.first.verdict is :unchecked(_) { lines.push(line_for(run, calendars)) }
  }

  lines
}

// Gives a line to each run that's ruled out, and then to a calendar that the inscription rules out.
fn dropped_lines(runs: [Run], inscription: Inscription, calendars: Calendars) -> List<Line> {
  claim every run in runs {
    if run.first.verdict is not :fits(_) | :unchecked(_) {
      any line in result { line.subject == :years(run) }
    }
  }

  claim every line in result {
    match line.subject {
      :years(run) => runs.has(run) and run.first.verdict is not :fits(_) | :unchecked(_)
      :whole_calendar(other) => not inscription.allows(other)
    }
  }

  claim every calendar: Calendar {
    if not inscription.allows(calendar) {
      any line in result { line.subject == :whole_calendar(calendar) }
    }
  }

  var lines = List<Line>()
  for run in runs {
    match run.first.verdict {
      :fits(_) | :unchecked(_) => {}
      :outside_working_years(_, _) | :wrong_weekday(_) | :no_such_day(_) => {
        lines.push(line_for(run, calendars))
      }
    }
  }

  for other in Calendar.all {
    if inscription.allows(other) { continue }
    named: Calendar = if other is :lunar { :solar } else { :lunar }
    lines.push(Line {
      subject: :whole_calendar(other),
      text: "{other.name} readings: the inscription names a {named.name} month or year",
    })
  }

  lines
}

fn line_for(run: Run, calendars: Calendars) -> Line {
  margin = calendars.margin(run.first.version.calendar)
  Line { subject: :years(run), text: wording.explain(run, margin) }
}
