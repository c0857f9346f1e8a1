// Reads the painters' working years.
import csv
import unicode
import ./readings { WorkingYears }
import ./sheet { BadRow, cell }

pub type Painters { by_name_key: Map<Text, WorkingYears> }

pub fn Painters.new() -> Painters { Painters { by_name_key: Map() } }

pub fn Painters.working_years(self, name: Str) -> WorkingYears? {
  try @by_name_key.get(unicode.name_key(name))
}

pub fn parse(text: Str) -> Painters {
  var painters = Painters()
  sheet.each_row(text, ["painter", "from", "to"], row => painters.add(row))
  painters
}

fn Painters.add(edit self, row: csv.Reader) {
  name = cell(row, "painter")
  if name.is_empty() { fail BadRow { message: "the painter has no name" } }
  key = unicode.name_key(name)
  if @by_name_key.has(key) { fail BadRow { message: "\"{name}\" is listed twice" } }

  from = western_year(cell(row, "from"))
  to = western_year(cell(row, "to"))
  if from > to {
    fail BadRow { message: "the working years end before they begin" }
  }

  @by_name_key[key] = WorkingYears { from, to }
}

// A year before the Hijra would be a slip, such as 35 for 1635.
fn western_year(text: Str) -> Int {
  if sheet.number(text) is some(year) and year >= readings.hijra_year { return year }
  fail BadRow { message: "\"{text}\" isn't a Western year from {readings.hijra_year} to 9999" }
}
