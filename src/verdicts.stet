// Decides whether one reading can be the date of a painting. A reading is one calendar and year,
// with one month, day and weekday where those are inscribed.
import ./calendars { Calendar, Calendars }
import ./days { Day, Side, Span, Weekday, falls_on }
import ./lunar { Margin }
import ./months { DayOfMonth, KnownLength, Month, Part, Placement, Year }
import ./solar { Solar }

// What's known of a date, apart from its year and calendar.
pub data Clues { part: Part, weekday: Weekday?, working: Span }
  where working.last - working.first >= 6

// `reckoned` is what the calendar gives. `possible` runs from the first day that the painter could
// have meant to the last, given the margin and the weekday. The working years never cut either.
pub data Fit { reckoned: Span, possible: Span }

pub type Verdict =
  | fits(Fit)
  | outside_working_years(Side, Placement)
  | wrong_weekday(reckoned: Span)
  | no_such_day(KnownLength)
  | unchecked(missing_year: Int)  // It might fit, but the solar table doesn't say.

// Whether a date that's reckoned to lie in this span could have been written on this day.
pub spec fn could_mean(reckoned: Span, margin: Int, weekday: Weekday?, day: Int) -> Bool {
  reckoned.first - margin <= day <= reckoned.last + margin
    and if weekday is some(named) { falls_on(day, named) } else { true }
}

// Whether all of the days from `first` to `last` are on that side of the working years.
spec fn lie_on(side: Side, first: Int, last: Int, working: Span) -> Bool {
  match side {
    :before => last < working.first
    :after => first > working.last
  }
}

pub fn judge(calendars: Calendars, calendar: Calendar, year: Year, clues: Clues) -> Verdict {
  spec placed = calendars.place(calendar, year, clues.part)
  spec allowed = calendars.margin(calendar)

  // The true date is never dropped.
  claim every day: Int {
    if placed is :on(reckoned)
        and could_mean(reckoned, allowed, clues.weekday, day)
        and clues.working.has(day) {
      result is :fits(fit) and fit.possible.has(day)
    }
  }

  // A reading that's kept has the calendar's own dates, and a working day that it could mean.
  claim if result is :fits(fit) {
    placed == :on(fit.reckoned)
      and could_mean(fit.reckoned, allowed, clues.weekday, fit.possible.first)
      and could_mean(fit.reckoned, allowed, clues.weekday, fit.possible.last)
      and could_mean(fit.reckoned, allowed, clues.weekday, first_working_day(fit, clues))
      and clues.working.has(first_working_day(fit, clues))
  }

  // Its range holds every day that it could mean, even those outside the working years.
  claim every day: Int {
    if result is :fits(fit) and could_mean(fit.reckoned, allowed, clues.weekday, day) {
      fit.possible.has(day)
    }
  }

  // A weekday is only called wrong if no day within the margin has it.
  claim every day: Int {
    if result is :wrong_weekday(reckoned) {
      placed == :on(reckoned) and not could_mean(reckoned, allowed, clues.weekday, day)
    }
  }

  // The report then names the inscribed weekday and the reckoned one, so there's one of each.
  claim if result is :wrong_weekday(reckoned) {
    clues.weekday is not none and reckoned.first == reckoned.last
  }

  // Only the calendar says that a day doesn't exist, or that the table lacks a year.
  claim if result is :no_such_day(length) { placed == :no_such_day(length) }
  claim if result is :unchecked(missing) { placed == :needs_new_year(missing) }

  // A date is only called too early, or too late, if every day that it could mean is.
  claim every day: Int {
    if result is :outside_working_years(side, _)
        and placed is :on(reckoned)
        and could_mean(reckoned, allowed, clues.weekday, day) {
      lie_on(side, day, day, clues.working)
    }
  }

  // The days shown with that reason are on that side too. They're the calendar's own, or run from
  // one day that the date could mean to another.
  claim if result is :outside_working_years(side, shown) and placed is :on(reckoned) {
    shown is :on(span)
      and lie_on(side, span.first, span.last, clues.working)
      and (span == reckoned
        or (could_mean(reckoned, allowed, clues.weekday, span.first)
          and could_mean(reckoned, allowed, clues.weekday, span.last)))
  }

  // A reading with no date is shown with none, and is only put on a side if all of its year is.
  claim if result is :outside_working_years(side, shown) and placed is not :on(_) {
    shown == placed
      and if calendars.place(calendar, year, :whole_year) is :on(whole) {
        lie_on(side, whole.first, whole.last, clues.working)
      } else {
        calendar is :solar
      }
  }

  // For a solar one, that holds under any table that the cataloger could supply.
  claim every table: Solar, part: Part {
    if result is :outside_working_years(side, :needs_new_year(_) | :no_such_day(_))
        and calendar is :solar
        and table.place(year, part) is :on(span) {
      lie_on(side, span.first, span.last, clues.working)
    }
  }

  // What the solar table doesn't settle gets no dates, and is only dropped if no table could help.
  claim if placed is :needs_new_year(missing) {
    result == :unchecked(missing)
      or (result is :outside_working_years(_, shown)
        and shown == placed
        and solar.outer_bounds(year).side_of(clues.working) is not none)
  }

  placement = calendars.place(calendar, year, clues.part)
  undated: Verdict = match placement {
    :on(reckoned) => return weigh(reckoned, calendars.margin(calendar), clues)
    :no_such_day(length) => :no_such_day(length)
    :needs_new_year(missing) => :unchecked(missing)
  }

  side = calendars.outer_bounds(calendar, year).side_of(clues.working) else return undated
  :outside_working_years(side, placement)
}

// Leaving out the day or the month never loses a lunar date. If a day fits then so does its month,
// and if a month fits then so does its year, with a range that holds all of the narrower one.
pub proof fn lunar_dates_nest(
  calendars: Calendars,
  year: Year,
  month: Month,
  day: DayOfMonth,
  clues: Clues,
) {
  spec of_day = judge(calendars, :lunar, year, Clues { ..clues, part: :day(month, day) })
  spec of_month = judge(calendars, :lunar, year, Clues { ..clues, part: :month(month) })
  spec of_year = judge(calendars, :lunar, year, Clues { ..clues, part: :whole_year })
  claim lies_within(of_day, of_month) and lies_within(of_month, of_year)
}

spec fn lies_within(narrow: Verdict, wide: Verdict) -> Bool {
  if narrow is :fits(inner) {
    wide is :fits(outer)
      and outer.reckoned.has(inner.reckoned.first)
      and outer.reckoned.has(inner.reckoned.last)
      and outer.possible.has(inner.possible.first)
      and outer.possible.has(inner.possible.last)
  }
}

spec fn first_working_day(fit: Fit, clues: Clues) -> Int {
  start = max(fit.possible.first, clues.working.first)
  if clues.weekday is none { start } else { start + (fit.possible.first - start).floor_mod(7) }
}

fn weigh(reckoned: Span, margin: Margin, clues: Clues) -> Verdict {
  require reckoned.can_widen_by(margin)

  widest = reckoned.widened(margin)
  if widest.side_of(clues.working) is some(side) {
    return :outside_working_years(side, :on(reckoned))
  }

  weekday = clues.weekday else return :fits(Fit { reckoned, possible: widest })
  possible = widest.narrowed_to(weekday) else return :wrong_weekday(reckoned)

  // The weekday may have taken away the only days that the painter was at work.
  if possible.side_of(clues.working) is some(side) {
    return :outside_working_years(side, :on(possible))
  }

  :fits(Fit { reckoned, possible })
}
