// The short date for a painting's wall label, which only has room for years.
import time
import ./calendars { Calendar }
import ./dating { Dating, Kept }
import ./days { Span }
import ./months { Year }

data HijriYear { calendar: Calendar, year: Year }

// As in "1310 AH / 1892 or 1310 SH / 1931–1932".
pub fn label(dating: Dating, working: Span) -> Text {
  require all_overlap(dating.kept, working)

  parts = parts_of(dating.kept, working)
    .map((hijri, span) => "{hijri.year} {hijri.calendar.era} / {western_years(span)}")
  caveat = if dating.status() is :provisional { " (provisional)" } else { "" }
  "{parts.join(" or ")}{caveat}"
}

pub fn all_overlap(all: [Kept], working: Span) -> Bool {
  all.all(kept => kept.fit.possible.side_of(working) is none)
}

// The days that each Hijri year's part stands for, in the order of their first readings. One
// year's readings needn't be neighbors, since another year's may fall between them.
fn parts_of(all: [Kept], working: Span) -> Map<HijriYear, Span> {
  require all_overlap(all, working)

  var parts = Map<HijriYear, Span>()
  for kept in all {
    shown = shown_days(kept, working)
    edit part = parts.get_or_insert(hijri_year(kept), shown)
    part = Span { first: min(part.first, shown.first), last: max(part.last, shown.last) }
  }

  parts
}

fn hijri_year(kept: Kept) -> HijriYear {
  HijriYear { calendar: kept.version.calendar, year: kept.year }
}

// The working years cut any reading but a year alone, which always keeps its full range.
fn shown_days(kept: Kept, working: Span) -> Span {
  require kept.fit.possible.side_of(working) is none

  possible = kept.fit.possible
  if kept.version.part is :whole_year and kept.version.weekday is none { return possible }
  Span { first: max(possible.first, working.first), last: min(possible.last, working.last) }
}

fn western_years(span: Span) -> Text {
  first = time.Date.from_day_number(span.first).year
  last = time.Date.from_day_number(span.last).year
  if first == last { "{first}" } else { "{first}–{last}" }
}
