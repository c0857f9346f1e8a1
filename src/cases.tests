// Makes up calendars and inscriptions for model.tests, and writes them as a cataloger's files.
import random { Rng }
import time

pub data Tables {
  epoch: Text,
  cycle_years: Int,
  leap_years: List<Int>,
  lunar_lengths: List<Int>,
  margin: Int,
  lunar_new_years: List<Int>,  // These are counted from the rules above, from the year 1 to 9001.
  solar_lengths: List<Int>,
  solar_new_years: Map<Int, Int>,
}

// A month as it's written. The calendar is blank unless it's written as a name.
pub data MonthText { text: Text, calendar: Text, numbers: List<Int> }

pub fn MonthText.stands_for(self, calendar: Str, month: Int) -> Bool {
  @numbers.has(month) and (@calendar == "" or @calendar == calendar)
}

// Each list has a cell's choices. What isn't inscribed is one choice, which is blank or 0.
pub data Row {
  painter: Text,
  from: Int,
  to: Int,
  working_cells: Text,  // How `from` and `to` are written in the painters' file.
  years: List<Text>,
  months: List<MonthText>,
  days: List<Int>,
  weekdays: List<Text>,
  calendar: Text,
}

pub data Case { tables: Tables, rows: List<Row> }
pub data HijriDay { number: Int, month: Int, day: Int }

pub const weekday_titles = [
  "Monday", "Tuesday", "Wednesday", "Thursday", "Friday", "Saturday", "Sunday",
]

pub fn month_titles(era: Str) -> List<Str> {
  lunar = "Muharram,Safar,Rabi I,Rabi II,Jumada I,Jumada II,Rajab,Shaban,Ramadan,Shawwal,Dhu al-Qada,Dhu al-Hijja"
  solar = "Farvardin,Ordibehesht,Khordad,Tir,Mordad,Shahrivar,Mehr,Aban,Azar,Dey,Bahman,Esfand"
  (if era == "AH" { lunar } else { solar }).split(',').list()
}

pub fn date_of(day: Int) -> time.Date { time.Date.from_day_number(day) }

fn day_number(year: Int, month: Int, day: Int) -> Int {
  time.Date { year, month, day }.day_number()
}

pub fn days_of_year(new_year: Int, lengths: [Int], is_leap: Bool) -> List<HijriDay> {
  var days = List<HijriDay>()
  for index, length in lengths {
    for day in 1..=length {
      days.push(HijriDay { number: new_year + days.size, month: index + 1, day })
    }
  }

  if is_leap {
    days.push(HijriDay { number: new_year + days.size, month: 12, day: lengths[11] + 1 })
  }

  days
}

fn pick(edit rng: Rng, choices: [Int]) -> Int { choices[rng.below(choices.size)] }

// Spreads the spare days at random over months of 29, and leaves the last room for a leap day.
fn some_lengths(edit rng: Rng, year_length: Int, longest: Int) -> List<Int> {
  var lengths = List.filled(12, 29)
  while lengths.sum() < year_length {
    index = rng.below(12)
    if lengths[index] < longest - if index == 11 { 1 } else { 0 } { lengths[index] += 1 }
  }

  lengths
}

// Any cycle, with 36% to 38% of its years as leap years, in any positions.
fn some_leap_pattern(edit rng: Rng) -> (Int, List<Int>) {
  loop {
    cycle_years = pick(edit rng, [8, 25, 30, 30, 50, 1 + rng.below(200), 1 + rng.below(9000)])
    fewest = (36 * cycle_years).ceil_div(100)
    most = 38 * cycle_years / 100
    if fewest > most { continue }

    var years = List.filled_by(cycle_years, index => index + 1)
    rng.shuffle(edit years)
    years.truncate(pick(edit rng, [fewest, most, fewest + rng.below(most - fewest + 1)]))
    return (cycle_years, years)
  }
}

// The solar table covers some of the twelve years from the Western year `start`.
fn some_tables(edit rng: Rng, start: Int) -> Tables {
  is_friday = rng.below(2) == 0
  (cycle_years, leap_years) = some_leap_pattern(edit rng)
  var lunar_new_years: List<Int> = [day_number(622, 7, if is_friday { 19 } else { 18 })]
  var position = 1
  for year in 1..=9000 {
    lunar_new_years.push(
      lunar_new_years[year - 1] + if leap_years.has(position) { 355 } else { 354 }
    )
    position = if position == cycle_years { 1 } else { position + 1 }
  }

  var solar_new_years = Map<Int, Int>(), today = day_number(start, 3, 19 + rng.below(5))
  tenths_listed = pick(edit rng, [0, 5, 8, 8, 10])
  for year in start - 621..min(start - 609, 9001) {
    if rng.below(10) < tenths_listed { solar_new_years[year] = today }
    next_days = [365, 365, 366].map(length => today + length)
    today = pick(edit rng, next_days.filter(day => 19 <= date_of(day).day <= 23))
  }

  Tables {
    epoch: if is_friday { "friday" } else { "thursday" },
    cycle_years,
    leap_years,
    lunar_lengths: some_lengths(edit rng, 354, 30),
    margin: pick(edit rng, [0, 0, 1, 2, 2, 3, 4, 7, 28]),
    lunar_new_years,
    solar_lengths: some_lengths(edit rng, 365, 32),
    solar_new_years,
  }
}

// The lunar year, month and day of a Western day, if the calendar reaches it.
fn lunar_date(tables: Tables, number: Int) -> (Int, Int, Int)? {
  year = try tables.lunar_new_years.find_where(new_year => new_year > number)
  if year == 0 { return none }
  new_year = tables.lunar_new_years[year - 1]
  found = days_of_year(new_year, tables.lunar_lengths, true)[number - new_year]
  (year, found.month, found.day)
}

// A working year below 1450 needs CE, and any other may have it.
fn some_spelling(edit rng: Rng, year: Int) -> Text {
  if year >= 1450 and rng.below(2) == 0 { return "{year}" }
  "{year} {["CE", "ce", "Ce"][rng.below(3)]}"
}

// Writes the year's last digits. For three, a scribe may leave out a zero in place of the first.
fn some_digits(edit rng: Rng, year: Int, count: Int) -> Text {
  whole = year.zero_pad(4)
  at = 1 + rng.below(3)
  if count == 3 and whole[at] == '0' {
    whole[..at] + whole[at + 1..]
  } else {
    whole.last_bytes(count)
  }
}

// Loses up to `most` of the digits, but never all of them.
fn worn(edit rng: Rng, digits: Str, most: Int) -> Text {
  if digits.size < 2 { return digits }
  var text = copy digits
  for _ in 0..rng.below(min(most + 1, digits.size)) {
    at = rng.below(digits.size)
    text = "{text[..at]}{["x", "X"][rng.below(2)]}{text[at + 1..]}"
  }

  text
}

// Most cells have just one.
fn some_choice_count(edit rng: Rng) -> Int { pick(edit rng, [1, 1, 1, 1, 1, 2, 2, 3, 4]) }

// The choices for a year and its neighbors, in each of which `least_read` digits are legible.
fn some_years(edit rng: Rng, year: Int, least_read: Int) -> List<Text> {
  if least_read == 0 and rng.below(5) == 0 { return [""] }

  var years = List<Text>()
  for index in 0..some_choice_count(edit rng) {
    near = if index == 0 { year } else { (year - 3 + rng.below(7)).clamp(1, 9000) }
    count = max(least_read, 1 + rng.below(4))
    digits = some_digits(edit rng, near, count)
    years.push(worn(edit rng, digits, pick(edit rng, [0, count - least_read])))
  }

  years
}

// The number, and perhaps others, which are mostly its neighbors. A blank cell, or 0, has no
// others.
fn some_numbers(edit rng: Rng, number: Int, highest: Int) -> List<Int> {
  var numbers: List<Int> = [number]
  if number == 0 { return numbers }
  for _ in 1..some_choice_count(edit rng) {
    step = pick(edit rng, [-1, 1, rng.below(highest)])
    numbers.push((number - 1 + step).floor_mod(highest) + 1)
  }

  rng.shuffle(edit numbers)
  numbers
}

// Writes the month as a number, or as a name that doesn't contradict the calendar column.
fn some_month(edit rng: Rng, number: Int, column: Str) -> MonthText {
  if number == 0 {
    return MonthText { text: "", calendar: "", numbers: [number] }
  }

  if rng.below(2) == 0 {
    return MonthText { text: "{number}", calendar: "", numbers: [number] }
  }

  calendar = if column == "" { ["lunar", "solar"][rng.below(2)] } else { column }
  if calendar == "lunar" and 3 <= number <= 6 and rng.below(2) == 0 {
    if number <= 4 { return MonthText { text: "Rabi", calendar, numbers: [3, 4] } }
    return MonthText { text: "Jumada", calendar, numbers: [5, 6] }
  }

  text = month_titles(if calendar == "lunar" { "AH" } else { "SH" })[number - 1]
  MonthText { text, calendar, numbers: [number] }
}

// A bare 1 or 2 is a mistake beside a Rabi or a Jumada, so there it's written as a name.
fn some_months(edit rng: Rng, number: Int, column: Str) -> List<MonthText> {
  months = some_numbers(edit rng, number, 12).map(each => some_month(edit rng, each, column))
  if not months.any(month => month.text.starts_with("Rabi") or month.text.starts_with("Jumada")) {
    return months
  }

  months.map(month => {
    if month.text is not "1" | "2" { return month }
    MonthText { ..month, text: month_titles("AH")[month.numbers[0] - 1], calendar: "lunar" }
  })
}

// Most rows name a date at an edge: of a month, a year, the solar table or the working years.
fn some_row(edit rng: Rng, tables: Tables, start: Int, painter: Str, this_year: Int) -> Row {
  from = max(622, start - 2 + rng.below(12))
  to = from + pick(edit rng, [0, 1, 2, 6])
  var year = (from - 623 + rng.below(to - from + 4)).clamp(1, 9000)
  var month = pick(edit rng, [0, 1, 12, 12, 1 + rng.below(12)])
  var day = pick(edit rng, [0, 0, 1, 29, 30, 30, 31, 32, 1 + rng.below(28)])

  edge = pick(edit rng, [day_number(from, 1, 1), day_number(to, 12, 31)])
  target = edge + rng.below(2 * tables.margin + 5) - tables.margin - 2
  if rng.below(2) == 0 and lunar_date(tables, target) is some(near) {
    year = near.0
    if rng.below(3) > 0 {
      (month, day) = (near.1, pick(edit rng, [0, near.2, near.2, near.2]))
    }
  }

  // With no painter, fewer digits would leave too many years to count off.
  is_unknown = rng.below(10) == 0
  years = some_years(edit rng, year, if is_unknown { 2 } else { 0 })
  has_weekday = rng.below(2) == 0 or (years == [""] and month == 0)
  calendar = ["", "", "", "", "lunar", "solar"][rng.below(6)]
  Row {
    painter: if is_unknown { "" } else { painter },
    from: if is_unknown { 622 } else { from },
    to: if is_unknown { this_year } else { to },
    working_cells: "{some_spelling(edit rng, from)},{some_spelling(edit rng, to)}",
    years,
    months: some_months(edit rng, month, calendar),
    days: some_numbers(edit rng, if month == 0 { 0 } else { day }, 32),
    weekdays: some_numbers(edit rng, if has_weekday { 1 + rng.below(7) } else { 0 }, 7)
      .map(number => if number == 0 { "" } else { copy weekday_titles[number - 1] }),
    calendar,
  }
}

pub fn some_case(seed: u64, this_year: Int) -> Case {
  var rng = random.new(seed)

  // Both calendars begin in 622. The lunar one ends in about 9353, and the solar one in 9621.
  start = pick(edit rng, [
    622,
    1445,
    1577,
    1895,
    1925,
    9346,
    9614,
    622 + rng.below(2000),
    622 + rng.below(2000),
  ])
  tables = some_tables(edit rng, start)
  var rows = List<Row>()
  for index in 0..20 {
    rows.push(some_row(edit rng, tables, start, "P{index}", this_year))
  }

  Case { tables, rows }
}

// Every year that's written by putting a digit for each x, apart from whole ones out of range.
fn filled_in(digits: Str) -> List<Text> {
  (before, some(after)) = digits.lower_ascii().cut('x') else {
    is_out_of_range = digits.size == 4 and not ("0001" <= digits <= "9000")
    return if is_out_of_range { [] } else { [digits] }
  }

  List.filled_by(10, digit => "{before}{digit}{after}").flat_map(filled_in)
}

// Everything that the row could be, as rows with no lost digits and no choices.
pub fn Row.spelled_out(self) -> List<Row> {
  single_months = @months.flat_map(month => month.numbers.map(number => {
    text = if month.numbers.size == 1 { month.text[..] } else { month_titles("AH")[number - 1] }
    MonthText { ..month, text, numbers: [number] }
  }))

  var rows = List<Row>()
  for year in @years.flat_map(digits => filled_in(digits)) {
    for month in single_months {
      for day in @days {
        for weekday in @weekdays {
          rows.push(Row {
            ..self,
            years: [year],
            months: [month],
            days: [day],
            weekdays: [weekday],
          })
        }
      }
    }
  }

  rows
}

pub fn calendars_json(tables: Tables) -> Text {
  new_years = tables.solar_new_years.map((year, day) => "\"{year}\": \"{date_of(day)}\"")
  """
    \{
      "lunar": \{
        "epoch": "{tables.epoch}",
        "cycle_years": {tables.cycle_years},
        "leap_years": {tables.leap_years},
        "month_lengths": {tables.lunar_lengths},
        "margin_days": {tables.margin}
      },
      "solar": \{ "month_lengths": {tables.solar_lengths}, "new_years": \{{new_years.join(", ")}} }
    }
    """
}

pub fn painters_csv(rows: [Row]) -> Text {
  var text = "painter,from,to\n"
  for row in rows {
    if row.painter != "" { text.add("{row.painter},{row.working_cells}\n") }
  }

  text
}

fn cell(choices: [Text]) -> Text {
  choices.join([" or ", " OR ", " یا "][choices.sum(choice => choice.size) % 3])
}

pub fn inscriptions_csv(rows: [Row]) -> Text {
  var text = "id,painter,year,month,day,weekday,calendar\n"
  for index, row in rows {
    months = row.months.map(month => month.text)
    days = row.days.map(day => if day == 0 { "" } else { "{day}" })
    cells = [row.years, months, days, row.weekdays].map(choices => cell(choices))
    text.add("M{index},{row.painter},{cells.join(",")},{row.calendar}\n")
  }

  text
}
