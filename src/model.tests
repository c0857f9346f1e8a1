// A slow model of the whole program, which counts off days one at a time and writes what should be
// printed. It shares no code with the program. main_generated.tests compares the two.
import time
import ./cases { Case, Row, Tables, date_of, month_titles, weekday_titles }

// A row with just one of its months, days and weekdays. What isn't inscribed is blank or 0.
data Single { from: Int, to: Int, month: Int, day: Int, weekday: Text }

// What becomes of one year of one calendar. All but `early` and `late` hold a whole line's text.
type Outcome =
  | fits(Fit)
  | early(date: Text, reason: Text)
  | late(date: Text, reason: Text)
  | impossible(Text)
  | unlisted
  | unfinished(Text)

data Fit {
  text: Text,
  remarks: List<Text>,
  first: Int,
  last: Int,
  hijri_year: Text,
  label_years: List<Int>,
}

// Each item goes with the first year that it covers.
data Found {
  fits: List<(Int, Fit)> = [],
  unchecked: List<(Int, Text)> = [],
  dropped: List<(Int, Text)> = [],
}

data Lists { fits: List<Fit> = [], unchecked: List<Text> = [], dropped: List<Text> = [] }

// The days of a year that the row names.
fn named_days(row: Single, new_year: Int, lengths: [Int], is_leap: Bool) -> List<Int> {
  cases.days_of_year(new_year, lengths, is_leap)
    .filter(
      each_day => (row.month == 0 or row.month == each_day.month)
        and (row.day == 0 or row.day == each_day.day)
    )
    .map(each_day => each_day.number)
}

fn month_length(row: Single, lengths: [Int], is_leap: Bool) -> Int {
  named_days(Single { ..row, day: 0 }, 0, lengths, is_leap).size
}

fn lunar_outcome(tables: Tables, row: Single, year: Int) -> Outcome {
  new_year = tables.lunar_new_years[year - 1]
  next_new_year = tables.lunar_new_years[year]
  is_leap = next_new_year - new_year == 355
  var days = named_days(row, new_year, tables.lunar_lengths, is_leap)
  if days.is_empty() and row.day == 30 and tables.margin > 0 {
    days = named_days(Single { ..row, day: 29 }, new_year, tables.lunar_lengths, is_leap)
  }

  date = hijri(row, "AH", year)
  if not days.is_empty() { return dated_outcome(row, "AH", year, days, tables.margin) }
  if date_of(next_new_year - 1 + tables.margin).year < row.from { return :early(date, "") }
  if date_of(new_year - tables.margin).year > row.to { return :late(date, "") }
  :impossible("{date}: that month has {month_length(row, tables.lunar_lengths, is_leap)} days")
}

fn solar_outcome(tables: Tables, row: Single, year: Int) -> Outcome {
  date = hijri(row, "SH", year)
  lengths = tables.solar_lengths
  var undated = Outcome.unlisted
  if named_days(row, 0, lengths, true).is_empty() {
    hedge = if row.month == 12 { "at most " } else { "" }
    undated = :impossible("{date}: that month has {hedge}{month_length(row, lengths, true)} days")
  } else if tables.solar_new_years.get(year) is some(new_year) {
    // Without the next new year day, the year could be of either kind.
    kinds: List<Bool> = if tables.solar_new_years.get(year + 1) is some(next) {
      [next - new_year == 366]
    } else {
      [false, true]
    }

    answers = kinds.map(is_leap => named_days(row, new_year, lengths, is_leap))
    if answers.any(days => days != answers[0]) {
      undated = :unfinished("{date}: the solar table has no new year day for {year + 1}")
    } else if answers[0].is_empty() {
      undated = :impossible("{date}: that month has {lengths[11]} days")
    } else {
      return dated_outcome(row, "SH", year, answers[0], 0)
    }
  }

  // A solar year runs from one March to the next.
  (shown, hedge) = if undated is :impossible(_) {
    (date, "")
  } else {
    ("{date} (not dated by the solar table)", " in any case")
  }

  if year + 622 < row.from { return :early(shown, hedge) }
  if year + 621 > row.to { return :late(shown, hedge) }
  undated
}

fn dated_outcome(row: Single, era: Str, year: Int, reckoned: [Int], margin: Int) -> Outcome {
  date = hijri(row, era, year)
  var sighted = List<Int>()
  for day in reckoned[0] - margin..=reckoned[reckoned.size - 1] + margin { sighted.push(day) }
  meant = sighted.filter(day => row.weekday == "" or row.weekday == weekday_of(day))

  for (days, shown) in [(sighted, copy reckoned), (meant, meant)] {
    if days.is_empty() {
      found = "{date} ({in_words(reckoned)}): a {weekday_of(reckoned[0])}"
      if margin == 0 { return :impossible("{found}, not a {row.weekday}") }
      return :impossible("{found}, with no {row.weekday} within the margin of {count_days(margin)}")
    }

    if days.all(day => date_of(day).year < row.from) {
      return :early("{date} ({in_words(shown)})", "")
    }

    if days.all(day => date_of(day).year > row.to) {
      return :late("{date} ({in_words(shown)})", "")
    }
  }

  :fits(Fit {
    text: "{date} / {western(row, reckoned, meant, margin)}",
    remarks: remarks(row, reckoned, if row.weekday == "" { reckoned } else { meant[..] }),
    first: meant[0],
    last: meant[meant.size - 1],
    hijri_year: "{year} {era}",
    label_years: label_years(row, meant),
  })
}

// The Western years of the days that could be meant. Only a year alone keeps those in which the
// painter didn't work.
fn label_years(row: Single, meant: [Int]) -> List<Int> {
  var years = meant.map(day => Int(date_of(day).year))
  years.dedup()
  if row.month != 0 or row.weekday != "" { years.retain(year => row.from <= year <= row.to) }
  years
}

fn western(row: Single, reckoned: [Int], meant: [Int], margin: Int) -> Text {
  if row.weekday == "" and margin == 0 { return in_words(reckoned) }
  if row.weekday == "" { return "{in_words(reckoned)} (±{count_days(margin)})" }
  if meant.size == 1 { return "{row.weekday} {in_words(meant)}" }
  "a {row.weekday} from {in_words(meant)}"
}

fn remarks(row: Single, reckoned: [Int], quoted: [Int]) -> List<Text> {
  var all = List<Text>()
  if reckoned.size == 1 and not quoted.has(reckoned[0]) {
    day = "{weekday_of(reckoned[0])} {in_words(reckoned)}"
    all.push("reckoned as {day}, and moved within the margin to match the weekday")
  }

  worked = quoted.count(day => row.from <= date_of(day).year <= row.to)
  if worked == 0 {
    all.push("only the margin brings it within the working years")
  }

  if 0 < worked < quoted.size { all.push("partly outside the working years") }
  all
}

fn weekday_of(day: Int) -> Str { weekday_titles[date_of(day).weekday() - 1] }

fn count_days(count: Int) -> Text {
  if count == 1 { "1 day" } else { "{count} days" }
}

fn hijri(row: Single, era: Str, year: Int) -> Text {
  day = if row.day == 0 { "" } else { "{row.day} " }
  month = if row.month == 0 { "" } else { "{month_titles(era)[row.month - 1]} " }
  "{day}{month}{year} {era}"
}

fn in_words(days: [Int]) -> Text {
  [first, last] = [days[0], days[days.size - 1]].map(day => {
    date = date_of(day)
    ["{date.day}", "{time.month_names[date.month - 1]}", "{date.year}"]
  }) else panic("there are two ends")

  // The start leaves out whatever its ending shares with the end.
  var size = 3
  while size > 0 and first[size - 1] == last[size - 1] { size -= 1 }
  if size == 0 { last.join(" ") } else { "{first[..size].join(" ")} to {last.join(" ")}" }
}

// Goes through the years, from the earliest. Those in `plain` need no zero.
fn add_years(
  edit found: Found,
  tables: Tables,
  row: Single,
  era: Str,
  years: [Int],
  plain: Set<Int>,
) {
  var early = List<Int>(), late = List<Int>(), outcomes = List<(Int, Outcome)>()
  for year in years {
    // Counting off every day of 9,000 years would be too slow, so the distant ones are left out.
    begins = if era == "AH" { date_of(tables.lunar_new_years[year - 1]).year } else { year + 621 }
    if begins < row.from - 3 {
      early.push(year)
      continue
    }

    if begins > row.to + 3 {
      late.push(year)
      continue
    }

    match outcome_of(tables, row, era, year) {
      :early(_, _) => early.push(year)
      :late(_, _) => late.push(year)
      other => outcomes.push((year, other))
    }
  }

  if early.last() is some(year) {
    :early(date, hedge) =
      outcome_of(tables, row, era, year) else panic("it's distant, or was counted")
    others = if early.size > 1 { " and earlier" } else { "" }
    found.dropped.push((early[0], "{date}{others}: before the working years{hedge}"))
  }

  for neighbors in outcomes.chunks_by(((_, outcome)) => outcome) {
    (year, outcome) = neighbors[0]
    match outcome {
      :fits(fit) if plain.has(year) => found.fits.push((year, fit))
      :fits(fit) => {
        found.fits.push(
          (year, Fit { ..fit, remarks: ["a zero is supplied in the year"] + fit.remarks })
        )
      }
      :impossible(text) => found.dropped.push((year, text))
      :unfinished(text) => found.unchecked.push((year, text))
      :unlisted if neighbors.size == 1 => {
        text = "{hijri(row, era, year)}: the solar table has no new year day for {year}"
        found.unchecked.push((year, text))
      }
      :unlisted => {
        last = hijri(row, era, neighbors[neighbors.size - 1].0)
        text = "{hijri(row, era, year)} to {last}: {neighbors.size} years not in the solar table"
        found.unchecked.push((year, text))
      }
      :early(_, _) | :late(_, _) => panic("those were set aside")
    }
  }

  if late.first() is some(year) {
    :late(date, hedge) =
      outcome_of(tables, row, era, year) else panic("it's distant, or was counted")
    others = if late.size > 1 { " and later" } else { "" }
    found.dropped.push((year, "{date}{others}: after the working years{hedge}"))
  }
}

fn outcome_of(tables: Tables, row: Single, era: Str, year: Int) -> Outcome {
  if era == "AH" { lunar_outcome(tables, row, year) } else { solar_outcome(tables, row, year) }
}

// Tries every month, day and weekday in order, and keeps those that the row has in this calendar.
fn singles_in(row: Row, calendar: Str) -> List<Single> {
  var singles = List<Single>()
  if row.calendar != "" and row.calendar != calendar { return singles }
  for month in 0..=12 {
    if not row.months.any(choice => choice.stands_for(calendar, month)) { continue }
    for day in 0..=32 {
      for weekday in [""][..] + weekday_titles[..] {
        if row.days.has(day) and row.weekdays.has(weekday) {
          singles.push(Single { from: row.from, to: row.to, month, day, weekday })
        }
      }
    }
  }

  singles
}

const padded_years = List.filled_by(9000, index => (index + 1).zero_pad(4))

fn years_ending_in(digits: Str) -> List<Int> {
  var years = List<Int>()
  for index, padded in padded_years {
    if could_read(digits, padded.last_bytes(digits.size)) { years.push(index + 1) }
  }

  years
}

// The years that give these digits when a scribe leaves out one zero after a leading 1.
fn years_with_a_zero(digits: Str) -> List<Int> {
  var years = List<Int>()
  if digits.size != 3 { return years }
  for year in 1000..2000 {
    whole = "{year}"
    if [1, 2, 3].any(at => whole[at] == '0' and could_read(digits, whole[..at] + whole[at + 1..])) {
      years.push(year)
    }
  }

  years
}

// Whether wear could have turned the original into what's seen.
fn could_read(seen: Str, original: Str) -> Bool {
  for at, c in seen.bytes {
    if c != original[at] and c != 'x' and c != 'X' { return false }
  }

  true
}

fn lists_for(tables: Tables, row: Row) -> Lists {
  plain = Set.of(row.years.flat_map(digits => years_ending_in(digits)))
  with_a_zero = Set.of(row.years.flat_map(digits => years_with_a_zero(digits)))
  years = plain.union(with_a_zero).keys().sorted()

  // The sorts are stable, so each keeps the order that came before it on a tie.
  var lists = Lists {}
  for (calendar, era) in [("lunar", "AH"), ("solar", "SH")] {
    var found = Found {}
    for single in singles_in(row, calendar) {
      add_years(edit found, tables, single, era, years, plain)
    }

    for (_, fit) in found.fits.sorted_by(item => item.0) { lists.fits.push(fit) }
    for (_, text) in found.unchecked.sorted_by(item => item.0) { lists.unchecked.push_unique(text) }
    for (_, text) in found.dropped.sorted_by(item => item.0) { lists.dropped.push_unique(text) }
  }

  for (calendar, other) in [("lunar", "solar"), ("solar", "lunar")] {
    if singles_in(row, other).is_empty() {
      lists.dropped.push("{other} readings: the inscription names a {calendar} month or year")
    }
  }

  lists.fits.sort_by(fit => fit.first)
  lists
}

table status(fits: Int, unchecked: Int) -> Str {
  0 | 0 => "no fit"
  1 | 0 => "dated"
  _ | 0 => "ambiguous"
  0 | _ => "unchecked"
  _ | _ => "provisional"
}

fn label(fits: [Fit], title: Str) -> Text {
  var hijri_years = List<Text>()
  for fit in fits { hijri_years.push_unique(fit.hijri_year) }

  pieces = hijri_years.map(hijri_year => {
    years =
      fits.filter(fit => fit.hijri_year == hijri_year).flat_map(fit => fit.label_years).sorted()
    var ends: List<Text> = ["{years[0]}"]
    ends.push_unique("{years[years.size - 1]}")
    "{hijri_year} / {ends.join("–")}"
  })

  pieces.join(" or ") + if title == "provisional" { " (provisional)" } else { "" }
}

pub data Printed {
  paragraphs: List<Text> = [],
  catalog_rows: List<List<Text>> = [],
  labels: List<Text> = [],
}

pub fn printed_for(case: Case) -> Printed {
  var printed = Printed {}
  for index, row in case.rows {
    Lists { fits, unchecked, dropped } = lists_for(case.tables, row)
    title = status(fits.size, unchecked.size)
    who = if row.painter == "" { "painter unknown," } else { "{row.painter}, working" }
    var text = "M{index} ({who} {row.from} to {row.to}): {title}\n"
    for fit in fits {
      text.add("  fits       {fit.text}\n")
      for remark in fit.remarks { text.add("             {remark}\n") }
    }

    for line in unchecked { text.add("  unchecked  {line}\n") }
    for line in dropped { text.add("  dropped    {line}\n") }
    printed.paragraphs.push(text)

    ends = fits.flat_map(fit => [fit.first, fit.last]).sorted().map(day => "{date_of(day)}")
    printed.catalog_rows.push([
      "M{index}",
      row.painter,
      title,
      fits.map(fit => fit.text).join(" or "),
      ends.first() else "",
      ends.last() else "",
      unchecked.join("; "),
      dropped.join("; "),
    ])

    printed.labels.push(label(fits, title))
  }

  printed
}
