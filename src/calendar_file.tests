import ./helpers { day, lunar_rules }

const example: [u8] = embed "../example/calendars.json"

fn edited(from: Str, to: Str) -> Text { example.utf8_lossy().replace(from, to) }

fn complaint(from: Str, to: Str) -> Text {
  _ = parse(edited(from, to)) catch e { return e.message }
  "accepted"
}

test "the example is read" {
  calendars = parse(example.utf8_lossy())
  expect calendars.lunar.rules == lunar_rules(2)
  expect calendars.solar.new_years.get(1310) == day("1931-03-22")
  expect parse(edited(`"cycle_years": 30`, `"epoch": "thursday"`)).lunar.rules.epoch == :thursday
}

test "mistakes in the lunar calendar" {
  expect complaint("26, 29]", "26, 31]") == `"lunar": a leap year is past the end of the cycle`
  expect complaint("26, 29]", "26, 26]") == `"lunar": a leap year is listed twice`
  expect complaint("[30, 29,", "[30, 30,")
    == `"lunar": the months of a common year must add up to 354 days`
  expect complaint("[30, 29, 30,", "[31, 29, 29,") == `"lunar": a lunar month has 29 or 30 days`
  expect complaint("[30, 29,", "[30,") == `"lunar.month_lengths": has the wrong number of items`
  expect complaint(`"margin_days": 2`, `"margin_days": -1`)
    == `"lunar.margin_days": must be 0 to 28`
  expect complaint(`"margin_days": 2`, `"epoch": "friday"`) == `"lunar.margin_days": is needed`
  expect complaint("cycle_years", "cycle").ends_with("Did you mean cycle_years?")
}

// The example's complaint when it has this many leap years, at the start of such a cycle.
fn pattern_complaint(leap_count: Int, cycle_years: Int) -> Text {
  complaint(
    "30,\n    \"leap_years\": [2, 5, 7, 10, 13, 16, 18, 21, 24, 26, 29]",
    "{cycle_years}, \"leap_years\": {List.filled_by(leap_count, index => index + 1)}",
  )
}

const drifts = `"lunar": the leap pattern doesn't keep pace with the moon: `
  + "the leap years must be from 36% to 38% of the cycle's years"

test pattern_complaint {
  11, 30     => "accepted"
  3, 8       => "accepted"
  9, 25      => "accepted"
  19, 50     => "accepted"
  10, 30     => drifts
  12, 30     => drifts
  43, 120    => drifts
  0, 30      => drifts
  1, 1       => drifts
  3239, 9000 => drifts
  3421, 9000 => drifts
}

type ShortCycle = Int where 1 <= it <= 200

test "a pattern is accepted just when its average year is as long as twelve moons" (
  cycle_years: ShortCycle,
) {
  for leap_count in 0..=cycle_years {
    cycle_days = 355 * leap_count + 354 * (cycle_years - leap_count)
    is_in_step = 35_436 * cycle_years <= 100 * cycle_days <= 35_438 * cycle_years
    expect pattern_complaint(leap_count, cycle_years)
      == if is_in_step { "accepted" } else { drifts }
  }
}

test "mistakes in the solar calendar" {
  expect complaint("[31, 31,", "[31, 32,")
    == `"solar.month_lengths": the months of a common year must add up to 365 days`
  expect complaint("1931-03-22", "1932-03-22") == "solar 1310 must begin from 19 to 23 March 1931"
  expect complaint("1931-03-22", "1931-03-32")
    == `"solar.new_years.*, line 12": must be a date, such as 2026-01-02`
  expect complaint("1925-03-21", "1924-03-21") == "solar 1304 must begin from 19 to 23 March 1925"
  expect complaint("1931-03-22", "1931-03-23")
    == "solar 1309 would last 367 days, and not 365 or 366"
  expect complaint(`"1340": "1961-03-21"`, `"1341": "1962-03-12"`)
    == "solar 1341 must begin from 19 to 23 March 1962"
  expect complaint(`"1340": "1961-03-21"`, `"1341": "1962-03-20"`)
    == "solar 1339 and 1341 would begin 729 days apart, and not 730 to 732"
  expect complaint(`"1311"`, `"1310"`).contains("line 12")
  expect complaint(`"1311"`, `"01310"`) == `"01310" in new_years isn't a year from 1 to 9000`
}

test "the last month has to leave room for the leap day" {
  lunar = "30, 29, 30, 29, 30, 29, 30, 29, 30, 29, 30, 29"
  expect complaint(lunar, "29, 30, 29, 30, 29, 30, 29, 30, 29, 30, 29, 30")
    == `"lunar": the last month must have 29 days, since a leap day is added to it`
  expect complaint("31, 30, 30, 30, 30, 30, 29]", "31, 30, 30, 29, 29, 29, 32]")
    == `"solar.month_lengths": the last month can't have 32 days, since a leap day is added to it`
}

test "a damaged file is read or refused, and never crashes" (position: u16, new_byte: u8?) {
  var damaged = copy example
  index = Int(position) % damaged.size
  if new_byte is some(byte) { damaged[index] = byte } else { damaged.truncate(index) }
  _ = parse(damaged.utf8_lossy()) catch e { expect not e.message.is_empty() }
}
