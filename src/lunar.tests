import ./helpers { day, lunar_rules, one_day, span }

test "known dates" {
  lunar = Lunar(lunar_rules(0))
  expect lunar.place(1, :day(1, 1)) == :on(one_day("0622-07-19"))
  expect lunar.place(1400, :day(1, 1)) == :on(one_day("1979-11-21"))
  expect lunar.place(1045, :whole_year) == :on(span("1635-06-17", "1636-06-04"))
  expect lunar.place(1045, :month(9)) == :on(span("1636-02-08", "1636-03-08"))
  expect lunar.place(1045, :day(9, 12)) == :on(one_day("1636-02-19"))
}

test "every year begins where the textbook formula puts it" {
  lunar = Lunar(lunar_rules(0))
  for year in 1..=max_year {
    expected = day("0622-07-19") + 354 * (year - 1) + (3 + 11 * year) / 30
    expect lunar.layout(year).new_year == expected
  }
}

test "the leap day ends the year" {
  lunar = Lunar(lunar_rules(0))
  expect lunar.place(1045, :day(12, 30)) == :no_such_day(:exactly(29))
  expect lunar.place(1046, :day(12, 30)) == :on(one_day("1637-05-25"))
  expect lunar.place(1047, :day(1, 1)) == :on(one_day("1637-05-26"))
}

test "with a margin, a short month may have a 30th, but no month has a 31st" {
  expect Lunar(lunar_rules(0)).place(1045, :day(8, 30)) == :no_such_day(:exactly(29))
  expect Lunar(lunar_rules(1)).place(1045, :day(8, 30)) == :on(one_day("1636-02-07"))
  expect Lunar(lunar_rules(2)).place(1045, :day(9, 31)) == :no_such_day(:exactly(30))
}

test "another epoch and a cycle of eight years" {
  lunar = Lunar(Rules { ..lunar_rules(0), epoch: :thursday, cycle_years: 8, leap_years: [7, 2, 5] })
  expect lunar.place(1, :day(1, 1)) == :on(one_day("0622-07-18"))
  expect lunar.layout(9).new_year == day("0622-07-18") + 8 * 354 + 3
  expect lunar.layout(10).is_leap and not lunar.layout(16).is_leap
}

test "the last year fits even with as many leap years as are allowed" {
  last_19_of_50: List<Year> = List.filled_by(19, index => 50 - index)
  lunar = Lunar(Rules { ..lunar_rules(0), cycle_years: 50, leap_years: last_19_of_50 })
  expect lunar.place(max_year, :whole_year) is :on(year) and year.last - year.first == 354
}
