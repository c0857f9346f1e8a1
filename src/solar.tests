import ./helpers { short_solar_table, solar_table, span }

test "dates inside the table" {
  solar = short_solar_table()
  expect solar.place(1309, :whole_year) == :on(span("1930-03-21", "1931-03-21"))
  expect solar.place(1310, :whole_year) == :on(span("1931-03-22", "1932-03-20"))
  expect solar.place(1310, :month(7)) == :on(span("1931-09-24", "1931-10-23"))
  expect solar.place(1309, :day(12, 30)) == :on(span("1931-03-21", "1931-03-21"))
  expect solar.place(1310, :day(12, 30)) == :no_such_day(:exactly(29))
  expect solar.place(1310, :day(7, 31)) == :no_such_day(:exactly(30))
}

test "a year outside the table has no dates" {
  year = each(1, 1308, 1312, 9000)
  expect short_solar_table().place(year, :day(1, 1)) == :needs_new_year(year)
}

test "the table's last year is known except for where it ends" {
  solar = short_solar_table()
  expect solar.place(1311, :month(11)) == :on(span("1933-01-21", "1933-02-19"))
  expect solar.place(1311, :day(12, 29)) == :on(span("1933-03-20", "1933-03-20"))
  expect solar.place(1311, :day(12, 30)) == :needs_new_year(1312)
  expect solar.place(1311, :month(12)) == :needs_new_year(1312)
  expect solar.place(1311, :whole_year) == :needs_new_year(1312)
}

test "a day that no year has needs no new year day" {
  solar = short_solar_table()
  year = each(1308, 1309, 1310, 1311, 1312)
  expect solar.place(year, :day(12, each(31, 32))) == :no_such_day(:at_most(30))
  expect solar.place(year, :day(7, 31)) == :no_such_day(:exactly(30))
  expect solar.place(year, :day(1, 32)) == :no_such_day(:exactly(31))
}

test "a gap in the table isn't filled in" {
  solar = solar_table([(1309, "1930-03-21"), (1311, "1932-03-21")])
  expect solar.place(1309, :whole_year) == :needs_new_year(1310)
  expect solar.place(1310, :day(1, 1)) == :needs_new_year(1310)
}

test "a mistyped new year day is refused" {
  far_out = each("1931-03-21", "1930-02-28", "1930-04-01")
  expect solar_table([(1309, far_out)]) fails :not_at_equinox(1309)
  expect solar_table([(1309, "1930-03-21"), (1310, "1931-03-23")]) fails :wrong_length(1309, 367)
  expect solar_table([(1309, "1930-03-21"), (1310, "1931-03-20")]) fails :wrong_length(1309, 364)
}

test "a new year day is accepted just from 19 to 23 March of its own Western year" (year: Year) {
  equinox = time.Date { year: year + 621, month: 3, day: 21 }.day_number()
  for day in equinox - 400..=equinox + 400 {
    date = time.Date.from_day_number(day)
    if date.year == year + 621 and date.month == 3 and 19 <= date.day <= 23 {
      expect solar_table([(year, "{date}")]).place(year, :day(1, 1)) == :on(days.only(day))
    } else {
      expect solar_table([(year, "{date}")]) fails :not_at_equinox(_)
    }
  }
}

test "a mistyped new year day is refused across a gap too" {
  expect solar_table([(1311, "1932-03-12"), (1309, "1930-03-21")]) fails :not_at_equinox(1311)
  expect solar_table([(1311, "1932-03-19"), (1309, "1930-03-23")]) fails :wrong_gap(1309, 1311, 727)
  expect solar_table([(1309, "1930-03-21"), (1311, "1932-03-19")]) fails :wrong_gap(1309, 1311, 729)
  expect solar_table([(1309, "1930-03-21"), (1311, "1932-03-23")]) fails :wrong_gap(1309, 1311, 733)
  expect solar_table([(1309, "1930-03-21"), (1311, each("1932-03-20", "1932-03-22"))]) succeeds
}
