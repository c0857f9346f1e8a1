import ./helpers { calendars_with_margin, one_day, span }

fn clues(part: Part, weekday: Weekday?, from: Int, to: Int) -> Clues {
  Clues { part, weekday, working: span("{from}-01-01", "{to}-12-31") }
}

test "a year alone stays whole, though the painter stopped partway through it" {
  expect judge(calendars_with_margin(2), :lunar, 1045, clues(:whole_year, none, 1600, 1635))
    == :fits(Fit {
      reckoned: span("1635-06-17", "1636-06-04"),
      possible: span("1635-06-15", "1636-06-06"),
    })
}

test "a lunar weekday may be off by the margin, and no more" {
  tuesday = one_day("1636-02-19")
  on = each(
    (Weekday.sunday, "1636-02-17", 2),
    (:tuesday, "1636-02-19", 0),
    (:wednesday, "1636-02-20", 1),
  )
  (weekday, date, days_off) = on
  margin = each(0, 1, 2)
  expect judge(calendars_with_margin(margin), :lunar, 1045, clues(:day(9, 12), weekday, 1600, 1650))
    == if days_off <= margin {
      :fits(Fit { reckoned: tuesday, possible: one_day(date) })
    } else {
      :wrong_weekday(tuesday)
    }
}

test "a solar weekday has to be exact" {
  calendars = calendars_with_margin(2)
  expect judge(calendars, :solar, 1310, clues(:day(1, 1), :sunday, 1920, 1950)) is :fits(_)
  expect judge(calendars, :solar, 1310, clues(:day(1, 1), :monday, 1920, 1950))
    == :wrong_weekday(one_day("1931-03-22"))
}

// 23 Rajab 1045 is reckoned as Wednesday, 2 January 1636.
test "the margin can reach the last working day, unless the weekday says otherwise" {
  calendars = calendars_with_margin(2)
  expect judge(calendars, :lunar, 1045, clues(:day(7, 23), none, 1600, 1635)) is :fits(_)
  expect judge(calendars, :lunar, 1045, clues(:day(7, 23), :monday, 1600, 1635)) is :fits(_)
  expect judge(calendars, :lunar, 1045, clues(:day(7, 23), :tuesday, 1600, 1635))
    == :outside_working_years(:after, :on(one_day("1636-01-01")))
  expect judge(calendars, :lunar, 1045, clues(:day(7, 24), none, 1600, 1635))
    == :outside_working_years(:after, :on(one_day("1636-01-03")))
}

test "a solar year outside the table is unchecked, unless no new year day could make it fit" {
  calendars = calendars_with_margin(2)
  expect judge(calendars, :solar, 1045, clues(:whole_year, none, 1600, 1666)) == :unchecked(1045)
  expect judge(calendars, :solar, 1045, clues(:whole_year, none, 1667, 1700)) == :unchecked(1045)
  expect judge(calendars, :solar, 1045, clues(:whole_year, none, 1600, 1665))
    == :outside_working_years(:after, :needs_new_year(1045))
  expect judge(calendars, :solar, 1045, clues(:whole_year, none, 1668, 1700))
    == :outside_working_years(:before, :needs_new_year(1045))
}

test "a day that doesn't exist is only the reason within the working years" {
  calendars = calendars_with_margin(0)
  expect judge(calendars, :lunar, 1045, clues(:day(2, 30), none, 1600, 1650))
    == :no_such_day(:exactly(29))
  expect judge(calendars, :lunar, 945, clues(:day(2, 30), none, 1600, 1650))
    == :outside_working_years(:before, :no_such_day(:exactly(29)))
}
