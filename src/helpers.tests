// What the tests of several modules share.
import time
import ./days { Day, Span }

pub fn day(date: Str) -> Day {
  (time.Date.parse(date) else panic("a test has a bad date")).day_number()
}

pub fn span(first: Str, last: Str) -> Span { Span { first: day(first), last: day(last) } }
