import ./helpers { day, span }

expect weekday_of(day("0622-07-19")) == :friday
expect weekday_of(day("2027-01-07")) == :thursday

test "weekdays agree with the standard library's" (any_day: Day) {
  expect Int(weekday_of(any_day)) + 1 == time.Date.from_day_number(any_day).weekday()
}

test "a weekday trims both ends of a span" {
  january = span("2027-01-01", "2027-01-31")
  expect january.narrowed_to(:friday) == span("2027-01-01", "2027-01-29")
  expect january.narrowed_to(:thursday) == span("2027-01-07", "2027-01-28")
  expect span("2027-01-01", "2027-01-06").narrowed_to(:thursday) is none
}

test "a span is written without repeating its year or month" {
  expect span("1635-06-17", "1636-06-04").in_words() == "17 June 1635 to 4 June 1636"
  expect span("1636-02-08", "1636-03-08").in_words() == "8 February to 8 March 1636"
  expect span("1636-02-08", "1636-02-09").in_words() == "8 to 9 February 1636"
  expect span("1636-02-08", "1636-02-08").in_words() == "8 February 1636"
}
