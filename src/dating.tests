import time
import ./helpers { calendars_with_margin, digits, inscribed_day }
import ./inscriptions { MonthChoice }

fn dated(inscription: Inscription, from: time.Year, to: time.Year, margin: u8 = 2) -> Dating {
  date(inscription, WorkingYears { from, to }, calendars_with_margin(margin))
}

fn dates(dating: Dating) -> List<Text> { dating.kept.map(kept => kept.catalog_date) }

fn texts(lines: [Line]) -> List<Text> { lines.map(line => line.text) }

fn ending(value: Int) -> Inscription { Inscription { years: [digits("{value}")] } }

test "a shortened year alone" {
  dating = dated(ending(45), 1587, 1635)
  expect dating.status() == :dated
  expect dates(dating) == ["1045 AH / 17 June 1635 to 4 June 1636 (±2 days)"]
  expect dating.kept[0].remarks == ["partly outside the working years"]
  expect texts(dating.dropped) == [
    "945 AH (9 June 1538 to 28 May 1539) and earlier: before the working years",
    "1145 AH (24 June 1732 to 13 June 1733) and later: after the working years",
    "945 SH (not dated by the solar table) and earlier: before the working years in any case",
    "1045 SH (not dated by the solar table) and later: after the working years in any case",
  ]
}

test "a weekday settles a day, and trims a month" {
  day = dated(Inscription { ..inscribed_day("45", 9, 12), weekdays: [:wednesday] }, 1600, 1650)
  expect dates(day) == ["12 Ramadan 1045 AH / Wednesday 20 February 1636"]
  expect day.kept[0].remarks
    == ["reckoned as Tuesday 19 February 1636, and moved within the margin to match the weekday"]
  expect dates(
    dated(
      Inscription { ..ending(45), months: [MonthChoice { month: 9 }], weekdays: [:friday] },
      1600,
      1650,
    )
  ) == ["Ramadan 1045 AH / a Friday from 8 February to 7 March 1636"]
}

test "a day that already has the weekday isn't said to have moved, however wide the margin" {
  tuesday =
    dated(Inscription { ..inscribed_day("45", 9, 12), weekdays: [:tuesday] }, 1600, 1650, margin: 7)
  expect dates(tuesday) == ["12 Ramadan 1045 AH / a Tuesday from 12 to 26 February 1636"]
  expect tuesday.kept[0].remarks.is_empty()
}

test "a wrong weekday and a missing day are explained" {
  friday = Inscription { ..inscribed_day("45", 9, 12), weekdays: [:friday] }
  expect dated(friday, 1600, 1650).status() == :no_fit
  expect dated(friday, 1600, 1650).dropped[1].text
    == "12 Ramadan 1045 AH (19 February 1636): a Tuesday, with no Friday within the margin of 2 days"
  expect dated(friday, 1600, 1650, margin: 0).dropped[1].text
    == "12 Ramadan 1045 AH (19 February 1636): a Tuesday, not a Friday"
  expect dated(inscribed_day("45", 9, 31), 1600, 1650).dropped[1].text
    == "31 Ramadan 1045 AH: that month has 30 days"
}

test "a solar day that no year has is dropped, and not left open" {
  past_the_end = Inscription { ..inscribed_day("11", 12, 31), calendar: :solar }
  expect dated(past_the_end, 1920, 1940).status() == :no_fit
  expect dated(past_the_end, 1920, 1940).dropped[1].text
    == "31 Esfand 1311 SH: that month has at most 30 days"
}

test "a reading that only the margin saves says so" {
  expect dated(inscribed_day("45", 7, 23), 1600, 1635).kept[0].remarks
    == ["only the margin brings it within the working years"]
}

test "both calendars may fit, unless one is named" {
  expect dated(ending(10), 1890, 1940).status() == :ambiguous
  solar = dated(Inscription { ..ending(10), calendar: :solar }, 1890, 1940)
  expect dates(solar) == ["1310 SH / 22 March 1931 to 20 March 1932"]
  expect texts(solar.dropped).last()
    == "lunar readings: the inscription names a solar month or year"
}

test "what the solar table lacks is left open" {
  expect dated(ending(11), 1920, 1940).status() == :unchecked
  expect texts(dated(ending(11), 1920, 1940).unchecked)
    == ["1311 SH: the solar table has no new year day for 1312"]
  expect dated(ending(11), 1600, 1940).status() == :provisional
  expect dated(ending(11), 1600, 1940).unchecked[0].text
    == "1011 SH to 1211 SH: 3 years not in the solar table"
}

test "only the years that the digits stand for are counted as missing from the solar table" {
  expect texts(dated(Inscription { years: [digits("4x")] }, 1666, 1764).unchecked)
    == ["1044 SH to 1143 SH: 10 years not in the solar table"]
}

test "a supplied zero is the first remark, unless a lost digit could be that zero" {
  expect dated(Inscription { years: [digits("145")] }, 1587, 1635).kept[0].remarks
    == ["a zero is supplied in the year", "partly outside the working years"]
  expect dated(Inscription { years: [digits("x45")] }, 1587, 1635).kept[0].remarks
    == ["partly outside the working years"]
}

test "of two readings that begin on one day, the earlier Hijri date is first" {
  year_end = Inscription {
    years: [digits("1040"), digits("1039")],
    months: [MonthChoice { month: 1 }, MonthChoice { month: 12 }],
    days: [1, 30],
    weekdays: [:friday],
    calendar: :lunar,
  }

  expect dates(dated(year_end, 1630, 1630))[1..3] == [
    "30 Dhu al-Hijja 1039 AH / Friday 9 August 1630",
    "1 Muharram 1040 AH / Friday 9 August 1630",
  ]
}
