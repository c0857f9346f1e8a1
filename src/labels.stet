// The short date for a painting's wall label, which only has room for years.
import time
import ./calendars { Calendar }
import ./dating { Dating, Kept }
import ./days { Day, Span }
import ./months { Year }
import ./readings { WorkingYears }

data HijriYear { calendar: Calendar, year: Year }

// Has a piece for each Hijri year, as in "1310 AH / 1892 or 1310 SH / 1931–1932".
pub fn label(dating: Dating, working: Span) -> Text {
  proved require all_overlap(dating.kept, working)

  claim result.is_empty() == dating.kept.is_empty()

  pieces = pieces_of(dating.kept, working)
    .map((hijri, span) => "{hijri.year} {hijri.calendar.era} / {western_years(span)}")
  caveat = if dating.status() is :provisional { " (provisional)" } else { "" }
  "{pieces.join(" or ")}{caveat}"
}

pub spec fn all_overlap(all: [Kept], working: Span) -> Bool {
  every kept in all { kept.fit.possible.side_of(working) is none }
}

// The days that each Hijri year's piece stands for. One year's readings needn't be neighbors, since
// another year's may fall between them.
fn pieces_of(all: [Kept], working: Span) -> Map<HijriYear, Span> {
  proved require all_overlap(all, working)

  // Every Hijri year that fits has a piece, and no other does.
  claim every hijri: HijriYear {
    result.has(hijri) == any kept in all { is_of(kept, hijri) }
  }

  claim result.is_empty() == all.is_empty()

  // The pieces are in the order of their first readings.
  claim every later in 0..result.size, earlier in 0..later, at in 0..all.size {
    if is_of(all[at], result.key_at(later)) {
      any kept in all[..at] { is_of(kept, result.key_at(earlier)) }
    }
  }

  // A piece holds each day that may be shown for any of its readings, and so the true date.
  claim every hijri, span in result {
    every kept in all, day: Int {
      if is_of(kept, hijri) and may_show(kept, working, day) { span.has(day) }
    }
  }

  // It begins and ends on such days, so only a year alone reaches outside the working years.
  claim every hijri, span in result {
    (any kept in all { is_of(kept, hijri) and may_show(kept, working, span.first) })
      and any kept in all { is_of(kept, hijri) and may_show(kept, working, span.last) }
  }

  var pieces = Map<HijriYear, Span>()
  for kept in all {
    shown = shown_days(kept, working)
    edit piece = pieces.get_or_insert(hijri_year(kept), shown)
    piece = Span { first: min(piece.first, shown.first), last: max(piece.last, shown.last) }
  }

  pieces
}

spec fn is_of(kept: Kept, hijri: HijriYear) -> Bool {
  kept.version.calendar == hijri.calendar and kept.year == hijri.year
}

spec fn may_show(kept: Kept, working: Span, day: Int) -> Bool {
  is_year_alone = kept.version.part == :whole_year and kept.version.weekday == none
  kept.fit.possible.has(day) and (working.has(day) or is_year_alone)
}

fn hijri_year(kept: Kept) -> HijriYear {
  HijriYear { calendar: kept.version.calendar, year: kept.year }
}

// The working years cut any reading but a year alone, which always keeps its full range.
fn shown_days(kept: Kept, working: Span) -> Span {
  require kept.fit.possible.side_of(working) is none

  possible = kept.fit.possible
  if kept.version.part is :whole_year and kept.version.weekday is none { return possible }
  Span { first: max(possible.first, working.first), last: min(possible.last, working.last) }
}

fn western_years(span: Span) -> Text {
  first = western_year(span.first)
  last = western_year(span.last)
  if first == last { "{first}" } else { "{first}–{last}" }
}

fn western_year(day: Day) -> time.Year {
  // A day is in the working years exactly when the year that's shown for it is one of them.
  claim every working: WorkingYears {
    working.days().has(day) == (working.from <= result <= working.to)
  }

  time.Date.from_day_number(day).year
}
