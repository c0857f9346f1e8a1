import ./helpers { calendars_with_margin, digits, inscribed_day }

fn kept(inscription: Inscription, from: time.Year, to: time.Year) -> List<Text> {
  readings_of(inscription, WorkingYears { from, to }, calendars_with_margin(1))
    .filter(reading => reading.verdict is :fits(_))
    .map(reading => "{reading.year} {reading.version.calendar.era}")
}

test "the working years choose the century" {
  inscription = Inscription { years: [digits("45")] }
  expect kept(inscription, 1610, 1640) == ["1045 AH"]
  expect kept(inscription, 1630, 1740) == ["1045 AH", "1145 AH"]
  expect kept(inscription, 1640, 1700).is_empty()
}

test "a weekday or a name chooses the calendar" {
  new_year = inscribed_day("10", 1, 1)
  expect kept(new_year, 1890, 1940) == ["1310 AH", "1310 SH"]
  expect kept(Inscription { ..new_year, weekdays: [:tuesday] }, 1890, 1940) == ["1310 AH"]
  expect kept(Inscription { ..new_year, weekdays: [:sunday] }, 1890, 1940) == ["1310 SH"]
  expect kept(Inscription { ..new_year, calendar: :lunar }, 1890, 1940) == ["1310 AH"]
  expect kept(Inscription { ..new_year, calendar: :solar }, 1890, 1940) == ["1310 SH"]
}
