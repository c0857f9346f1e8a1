// Puts one reading into words.
import ./days { Span, weekday_of }
import ./inscriptions { Version }
import ./lunar { Margin }
import ./months { Placement, Year }
import ./names
import ./runs { Run }
import ./verdicts { Fit }

// As in "12 Ramadan 1045 AH".
pub fn hijri_date(version: Version, year: Year) -> Text {
  Version { calendar, part, .. } = version
  match part {
    :whole_year => "{year} {calendar.era}"
    :month(month) => "{names.month_title(calendar, month)} {year} {calendar.era}"
    :day(month, day) => "{day} {names.month_title(calendar, month)} {year} {calendar.era}"
  }
}

// A weekday uses up the margin, by settling which days are meant. Without one, the catalog gives
// the reckoned range with the margin beside it.
pub fn western_date(fit: Fit, version: Version, margin: Margin) -> Text {
  if version.weekday is some(weekday) {
    lead = if fit.possible.is_one_day() { "{weekday.title}" } else { "a {weekday.title} from" }
    return "{lead} {fit.possible.in_words()}"
  }

  if margin == 0 { return fit.reckoned.in_words() }
  "{fit.reckoned.in_words()} (±{count_days(margin)})"
}

// What a cataloger should know about a reading that was kept.
pub fn remarks(fit: Fit, version: Version, needs_zero: Bool, working: Span) -> List<Text> {
  var notes = List<Text>()
  if needs_zero { notes.push("a zero is supplied in the year") }

  quoted = if version.weekday is none { fit.reckoned } else { fit.possible }
  if fit.reckoned.is_one_day()
      and version.weekday is some(named)
      and named != weekday_of(fit.reckoned.first) {
    reckoned = "{weekday_of(fit.reckoned.first).title} {fit.reckoned.in_words()}"
    notes.push("reckoned as {reckoned}, and moved within the margin to match the weekday")
  }

  if quoted.side_of(working) is not none {
    notes.push("only the margin brings it within the working years")
  } else if quoted.first < working.first or quoted.last > working.last {
    notes.push("partly outside the working years")
  }

  notes
}

// Says why a run of neighboring readings wasn't kept. They share their version and their reason.
pub fn explain(run: Run, margin: Margin) -> Text {
  Run { first, last, count } = run
  date = hijri_date(first.version, first.year)
  last_date = hijri_date(last.version, last.year)

  match last.verdict {
    :fits(_) => panic("a reading that fits needs no explanation")
    :outside_working_years(:before, placement) => {
      outside(
        last_date,
        placement,
        if run.is_one_reading() { "" } else { " and earlier" },
        "before",
      )
    }
    :outside_working_years(:after, _) => {
      :outside_working_years(_, placement) = first.verdict else panic("a run has one reason")
      outside(date, placement, if run.is_one_reading() { "" } else { " and later" }, "after")
    }
    :no_such_day(:exactly(length)) => "{date}: that month has {length} days"
    :no_such_day(:at_most(length)) => "{date}: that month has at most {length} days"
    :wrong_weekday(reckoned) => {
      wanted = (last.version.weekday else panic("only an inscribed weekday can be wrong")).title
      found = "{date} ({reckoned.in_words()}): a {weekday_of(reckoned.first).title}"
      if margin == 0 { return "{found}, not a {wanted}" }
      "{found}, with no {wanted} within the margin of {count_days(margin)}"
    }
    :unchecked(_) if not run.is_one_reading() => {
      "{date} to {last_date}: {count} years not in the solar table"
    }
    :unchecked(missing_year) => "{date}: the solar table has no new year day for {missing_year}"
  }
}

fn outside(date: Str, placement: Placement, others: Str, side: Str) -> Text {
  match placement {
    :on(span) => "{date} ({span.in_words()}){others}: {side} the working years"
    :no_such_day(_) => "{date}{others}: {side} the working years"
    :needs_new_year(_) => {
      "{date} (not dated by the solar table){others}: {side} the working years in any case"
    }
  }
}

fn count_days(count: Int) -> Text { count.with_noun("day", "days") }
