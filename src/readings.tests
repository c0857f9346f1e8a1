import ./helpers { calendars_with_margin }

fn kept(inscription: Inscription, from: time.Year, to: time.Year) -> List<Text> {
  readings_of(inscription, WorkingYears { from, to }, calendars_with_margin(1))
    .filter(reading => reading.verdict is :fits(_))
    .map(reading => "{reading.year} {reading.calendar.era}")
}

test "a shortened year has lost its leading digits" {
  expect YearDigits { value: 1045, modulus: 10_000 }.full_years() == [1045]
  expect YearDigits { value: 45, modulus: 1000 }.full_years()[..3] == [45, 1045, 2045]
  expect YearDigits { value: 0, modulus: 100 }.full_years()[..2] == [100, 200]
  expect YearDigits { value: 0, modulus: 1 }.full_years().size == max_year
}

test "the working years choose the century" {
  inscription = Inscription { year: YearDigits { value: 45, modulus: 100 } }
  expect kept(inscription, 1610, 1640) == ["1045 AH"]
  expect kept(inscription, 1630, 1740) == ["1045 AH", "1145 AH"]
  expect kept(inscription, 1640, 1700).is_empty()
}

test "a weekday or a name chooses the calendar" {
  new_year = Inscription { year: YearDigits { value: 10, modulus: 100 }, part: :day(1, 1) }
  expect kept(new_year, 1890, 1940) == ["1310 AH", "1310 SH"]
  expect kept(Inscription { ..new_year, weekday: :tuesday }, 1890, 1940) == ["1310 AH"]
  expect kept(Inscription { ..new_year, weekday: :sunday }, 1890, 1940) == ["1310 SH"]
  expect kept(Inscription { ..new_year, calendar: :lunar }, 1890, 1940) == ["1310 AH"]
  expect kept(Inscription { ..new_year, calendar: :solar }, 1890, 1940) == ["1310 SH"]
}
