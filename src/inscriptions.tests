import ./helpers { digits }

const rajab = MonthChoice { month: 7, calendar: :lunar }

fn bare() -> Inscription { Inscription { years: [digits("45")] } }

test "a year alone has a version in each calendar, unless the column names one" {
  expect bare().versions().map(version => version.calendar) == [:lunar, :solar]
  expect Inscription { ..bare(), calendar: :solar }.versions()
    == [Version { calendar: :solar, part: :whole_year, weekday: none }]
}

test "a month's name holds for its own calendar, and its number for both" {
  expect not Inscription { ..bare(), months: [rajab] }.allows(:solar)
  expect Inscription { ..bare(), months: [rajab, MonthChoice { month: 8 }] }.versions()
      .map(version => (version.calendar, version.part))
    == [(:lunar, :month(7)), (:lunar, :month(8)), (:solar, :month(8))]
}

test "each combination counts once" {
  inscription = Inscription {
    ..bare(),
    months: [rajab, MonthChoice { month: 7 }],
    days: [1, 2, 1, 3],
    weekdays: [:friday, :monday, :friday],
  }

  expect inscription.versions().size == 2 * 3 * 2
}
