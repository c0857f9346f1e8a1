// Reads the painters' working years.
import csv
import unicode
import ./keyboards { persian_form }
import ./readings { WorkingYears }
import ./sheet { BadRow, bad_cell, cell }

pub type Painters { by_name_key: Map<Text, WorkingYears> }

pub fn Painters.new() -> Painters { Painters { by_name_key: Map() } }

pub fn Painters.working_years(self, name: Str) -> WorkingYears? {
  try @by_name_key.get(name_key(name))
}

// Ignores case, and which keyboard typed the name. Unlike in a month's name, accents, apostrophes
// and hyphens count. Letters are first parted from their marks, so that the ي within a ئ is
// treated alike whether its hamza was typed with it or after it.
fn name_key(name: Str) -> Text {
  var united = ""
  for c in unicode.nfd(name).chars {
    united.push_char(if c is '‘' | '’' { '\'' } else { persian_form(c) })
  }

  unicode.name_key(united)
}

pub fn parse(text: Str) -> Painters {
  var painters = Painters()
  sheet.each_row(text, ["painter", "from", "to"], row => painters.add(row))
  painters
}

fn Painters.add(edit self, row: csv.Reader) {
  name = cell(row, "painter")
  if name.is_empty() { fail BadRow { message: "the painter has no name" } }
  key = name_key(name)
  if @by_name_key.has(key) { fail bad_cell(name, "is listed twice") }

  from = read_working_year(cell(row, "from"))
  to = read_working_year(cell(row, "to"))
  if from > to {
    fail BadRow { message: "the working years end before they begin" }
  }

  @by_name_key[key] = WorkingYears { from, to }
}

// Up to this year, the digits alone can't tell a Western year from a Hijri one.
const last_doubtful_year = 1449

// A year before the Hijra would be a slip even with CE, such as 35 for 1635.
fn read_working_year(text: Str) -> Int {
  (digits, era) = text.cut(' ')
  if sheet.number(digits) is some(year) {
    if era is none and year <= last_doubtful_year {
      advice = "add CE if it's a Western year from {readings.hijra_year} to {last_doubtful_year}"
      fail bad_cell(text, "may be a Hijri year: {advice}")
    }

    has_other_word = era is some(word) and not word.equals_no_case_ascii("CE")
    if year >= readings.hijra_year and not has_other_word { return year }
  }

  fail bad_cell(text, "isn't a Western year from {readings.hijra_year} to 9999")
}
