// What the tests of several modules share.
import time
import ./days { Day, Span }
import ./lunar { Margin, Rules }

pub fn day(date: Str) -> Day {
  (time.Date.parse(date) else panic("a test has a bad date")).day_number()
}

pub fn span(first: Str, last: Str) -> Span { Span { first: day(first), last: day(last) } }

// The commonest leap pattern.
pub fn lunar_rules(margin_days: Margin) -> Rules {
  Rules {
    leap_years: [2, 5, 7, 10, 13, 16, 18, 21, 24, 26, 29],
    month_lengths: [30, 29, 30, 29, 30, 29, 30, 29, 30, 29, 30, 29],
    margin_days,
  }
}
