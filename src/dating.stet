// Sums up the readings of one inscription, as the report and the catalog give them.
import ./calendars { Calendar, Calendars }
import ./lunar { Margin }
import ./months { Year }
import ./readings { Inscription, Reading, WorkingYears, are_in_order, could_be, readings_of }
import ./runs { Run, have_one_reason, runs_of }
import ./verdicts { Clues, Fit, could_mean, judge }
import ./wording

pub data Kept { calendar: Calendar, year: Year, fit: Fit, catalog_date: Text, remarks: List<Text> }

// A line that says why some readings weren't kept.
pub data Line { subject: Subject, text: Text }
pub type Subject = years(Run) | whole_calendar(Calendar)

pub data Dating { kept: List<Kept> = [], unchecked: List<Line> = [], dropped: List<Line> = [] }

pub table Status | title: Str {
  dated          | "dated"
  ambiguous      | "ambiguous"
  provisional    | "provisional"
  unchecked      | "unchecked"
  no_fit         | "no fit"
}

pub fn Dating.status(self) -> Status {
  // Nothing is presented as settled while a rival reading remains or couldn't be checked.
  claim (result is :dated) == (@kept.size == 1 and @unchecked.is_empty())
  claim (result is :ambiguous) == (@kept.size > 1 and @unchecked.is_empty())
  claim (result is :provisional) == (@kept.size > 0 and @unchecked.size > 0)
  claim (result is :no_fit) == (@kept.is_empty() and @unchecked.is_empty())

  if not @unchecked.is_empty() {
    return if @kept.is_empty() { :unchecked } else { :provisional }
  }

  match @kept.size {
    0 => :no_fit
    1 => :dated
    else => :ambiguous
  }
}

spec fn Kept.reading(self) -> Reading {
  Reading { calendar: @calendar, year: @year, verdict: :fits(@fit) }
}

spec fn Kept.differs_from(self, other: Kept) -> Bool {
  @calendar != other.calendar or @year != other.year
}

spec fn Line.covers(self, calendar: Calendar, year: Int) -> Bool {
  match @subject {
    :years(run) => run.covers(calendar, year)
    :whole_calendar(other) => other == calendar
  }
}

// Whether the reading is in the list that its verdict calls for.
spec fn Dating.accounts_for(self, reading: Reading) -> Bool {
  Reading { calendar, year, verdict } = reading
  match verdict {
    :fits(_) => any kept in @kept { kept.reading() == reading }
    :unchecked(_) => any line in @unchecked { line.covers(calendar, year) }
    else => any line in @dropped { line.covers(calendar, year) }
  }
}

pub fn date(inscription: Inscription, working: WorkingYears, calendars: Calendars) -> Dating {
  spec clues = Clues {
    part: inscription.part,
    weekday: inscription.weekday,
    working: working.days(),
  }

  // The painting's true date, whichever it is, lies in the range of a reading that's kept.
  claim every calendar: Calendar, year: Year, day: Int {
    if could_be(inscription, calendar, year)
        and calendars.place(calendar, year, inscription.part) is :on(reckoned)
        and could_mean(reckoned, calendars.margin(calendar), inscription.weekday, day)
        and working.days().has(day) {
      any kept in result.kept {
        kept.calendar == calendar and kept.year == year and kept.fit.possible.has(day)
      }
    }
  }

  // Every year that the digits could stand for is kept, unchecked or dropped, as it was judged.
  claim every calendar: Calendar, year: Year {
    if could_be(inscription, calendar, year) {
      verdict = judge(calendars, calendar, year, clues)
      result.accounts_for(Reading { calendar, year, verdict })
    }
  }

  // A calendar that the inscription rules out has a line of its own, and no other does.
  claim every calendar: Calendar {
    (inscription.calendar is some(named) and named != calendar)
      == any line in result.dropped { line.subject == :whole_calendar(calendar) }
  }

  // Only readings that fit are kept. They're listed from the earliest, and none of them twice.
  claim every kept in result.kept {
    could_be(inscription, kept.calendar, kept.year)
      and judge(calendars, kept.calendar, kept.year, clues) == :fits(kept.fit)
  }

  claim every later in 0..result.kept.size, earlier in 0..later {
    result.kept[earlier].fit.possible.first <= result.kept[later].fit.possible.first
      and result.kept[earlier].differs_from(result.kept[later])
  }

  // Each line is in the right list.
  claim every line in result.unchecked {
    line.subject is :years(run) and run.first.verdict is :unchecked(_)
  }

  claim every line in result.dropped {
    if line.subject is :years(run) { run.first.verdict is not :fits(_) | :unchecked(_) }
  }

  // A line begins and ends at readings of this inscription.
  claim every line in result.unchecked + result.dropped {
    if line.subject is :years(run) {
      every end in [run.first, run.last] {
        end.calendar == run.first.calendar
          and could_be(inscription, end.calendar, end.year)
          and end.verdict == judge(calendars, end.calendar, end.year, clues)
      }
    }
  }

  // Its reason holds for every year that it covers, so it never covers one that's kept.
  claim every line in result.unchecked + result.dropped, calendar: Calendar, year: Year {
    if line.subject is :years(run)
        and run.covers(calendar, year)
        and could_be(inscription, calendar, year) {
      verdict = judge(calendars, calendar, year, clues)
      have_one_reason(run.first, Reading { calendar, year, verdict })
    }
  }

  readings = readings_of(inscription, working, calendars)
  var dating = explain_all(runs_of(readings), inscription, calendars)
  dating.kept = keep_all(readings, inscription, working, calendars)
  dating
}

// The readings that fit, from the earliest.
fn keep_all(
  readings: [Reading],
  inscription: Inscription,
  working: WorkingYears,
  calendars: Calendars,
) -> List<Kept> {
  proved require are_in_order(readings)

  claim every reading in readings {
    if reading.verdict is :fits(_) {
      any kept in result { kept.reading() == reading }
    }
  }

  claim every kept in result { readings.has(kept.reading()) }
  claim every later in 0..result.size, earlier in 0..later {
    result[earlier].fit.possible.first <= result[later].fit.possible.first
      and result[earlier].differs_from(result[later])
  }

  var all = List<Kept>()
  for at, reading in readings {
    invariant every done in readings[..at] {
      if done.verdict is :fits(_) {
        any kept in all { kept.reading() == done }
      }
    }

    invariant every kept in all { readings[..at].has(kept.reading()) }
    invariant every later in 0..all.size, earlier in 0..later {
      all[earlier].differs_from(all[later])
    }

    Reading { calendar, year, verdict } = reading
    :fits(fit) = verdict else continue
    hijri = wording.hijri_date(calendar, year, inscription.part)
    western = wording.western_date(fit, inscription, calendars.margin(calendar))
    remarks = wording.remarks(year, fit, inscription, working.days())
    all.push(Kept { calendar, year, fit, catalog_date: "{hijri} / {western}", remarks })
  }

  all.sort_by(kept => kept.fit.possible.first)
  all
}

// Gives a line to each run that doesn't fit, and to the calendar that the inscription rules out.
fn explain_all(runs: [Run], inscription: Inscription, calendars: Calendars) -> Dating {
  claim every run in runs { result.explains(run) }
  claim every line in result.unchecked {
    line.subject is :years(run) and runs.has(run) and run.first.verdict is :unchecked(_)
  }

  claim every line in result.dropped {
    match line.subject {
      :years(run) => runs.has(run) and run.first.verdict is not :fits(_) | :unchecked(_)
      :whole_calendar(other) => inscription.calendar is some(named) and named != other
    }
  }

  claim every calendar: Calendar {
    if inscription.calendar is some(named) and named != calendar {
      any line in result.dropped { line.subject == :whole_calendar(calendar) }
    }
  }

  var dating = Dating {}
  for run in runs {
    margin = calendars.margin(run.first.calendar)
    match run.first.verdict {
      :fits(_) => {}
      :unchecked(_) => dating.unchecked.push(line_for(run, inscription, margin))
      :outside_working_years(_, _) | :wrong_weekday(_) | :no_such_day(_) => {
        dating.dropped.push(line_for(run, inscription, margin))
      }
    }
  }

  if inscription.calendar is some(named) {
    other: Calendar = if named is :lunar { :solar } else { :lunar }
    dating.dropped.push(Line {
      subject: :whole_calendar(other),
      text: "{other.name} readings: the inscription names a {named.name} month or year",
    })
  }

  dating
}

spec fn Dating.explains(self, run: Run) -> Bool {
  match run.first.verdict {
    :fits(_) => true
    :unchecked(_) => any line in @unchecked { line.subject == :years(run) }
    else => any line in @dropped { line.subject == :years(run) }
  }
}

fn line_for(run: Run, inscription: Inscription, margin: Margin) -> Line {
  Line { subject: :years(run), text: wording.explain(run, inscription, margin) }
}
