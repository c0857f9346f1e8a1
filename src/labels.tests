import ./helpers { calendars_with_margin, digits, inscribed_day }
import ./inscriptions { Inscription, MonthChoice }
import ./months { Month }
import ./readings { WorkingYears }

fn label_of(inscription: Inscription, from: time.Year, to: time.Year, margin: u8 = 2) -> Text {
  working = WorkingYears { from, to }
  label(dating.date(inscription, working, calendars_with_margin(margin)), working.days())
}

fn lunar(year: Str, numbers: [Month] = []) -> Inscription {
  Inscription {
    years: [digits(year)],
    months: numbers.map(month => MonthChoice { month }),
    calendar: :lunar,
  }
}

test "a label has one Western year, or the first and the last" {
  expect label_of(lunar("1039", [9]), 1587, 1635) == "1039 AH / 1630"
  expect label_of(lunar("1040"), 1587, 1635) == "1040 AH / 1630–1631"
}

test "a wide margin can take a lunar year into three Western years" {
  expect label_of(lunar("1060"), 1635, 1697, margin: 0) == "1060 AH / 1650"
  expect label_of(lunar("1060"), 1635, 1697, margin: 28) == "1060 AH / 1649–1651"
}

test "the working years cut a month at either end" {
  expect label_of(lunar("1045", [7]), 1600, 1650) == "1045 AH / 1635–1636"
  expect label_of(lunar("1045", [7]), 1600, 1635) == "1045 AH / 1635"
  expect label_of(lunar("1045", [7]), 1636, 1650) == "1045 AH / 1636"
}

test "a year alone keeps its full range, even outside the working years" {
  expect label_of(lunar(each("1045", "45", "145")), 1587, 1635) == "1045 AH / 1635–1636"
  expect label_of(lunar("1045"), 1636, 1697) == "1045 AH / 1635–1636"
  expect label_of(lunar("1060"), 1650, 1650, margin: 28) == "1060 AH / 1649–1651"
  expect label_of(Inscription { ..lunar("1310"), calendar: :solar }, 1885, 1931)
    == "1310 SH / 1931–1932"
}

test "a year with a weekday isn't alone" {
  expect label_of(Inscription { ..lunar("1045"), weekdays: [:friday] }, 1587, 1635)
    == "1045 AH / 1635"
}

test "a year is named once, even if another's readings fall between its own" {
  both = Inscription {
    years: [digits("1349"), digits("1309")],
    months: [MonthChoice { month: 1 }, MonthChoice { month: 12 }],
  }

  expect label_of(both, 1930, 1931) == "1309 SH / 1930–1931 or 1349 AH / 1930–1931"
}

test "a label is provisional if a reading is unchecked, and blank if none fits" {
  expect label_of(inscribed_day("x005", 7, 1), 1587, 1635) == "1005 AH / 1597 (provisional)"
  expect label_of(inscribed_day("1005", 7, 1), 1620, 1635) == ""
  expect label_of(inscribed_day("1005", 7, 1), 1700, 1735) == ""
}
