// The catalog as CSV, with one row for each inscription.
import csv
import time
import ./dating { Dating, Kept, distinct_texts }
import ./days { Day }
import ./entries { Entry }
import ./labels
import ./readings { WorkingYears }

pub type Columns = without_label | with_label

pub fn header(columns: Columns) -> Text {
  var names: List<Text> = [
    "id", "painter", "status", "catalog_date", "earliest", "latest", "unchecked", "dropped",
  ]
  if columns is :with_label { names.push("label") }
  line(names)
}

pub fn row(columns: Columns, entry: Entry, working: WorkingYears, dating: Dating) -> Text {
  proved require labels.all_overlap(dating.kept, working.days())

  var cells = cells_of(entry, dating)
  if columns is :with_label { cells.push(labels.label(dating, working.days())) }
  line(cells)
}

// These are positions in the header.
const earliest = 4
const latest = 5

fn cells_of(entry: Entry, dating: Dating) -> List<Text> {
  claim result.size == 8

  // Read back as dates, `earliest` and `latest` enclose every reading that fits, with its margin,
  // and no more. If none fits, they're blank.
  claim if dating.kept.is_empty() {
    result[earliest].is_empty() and result[latest].is_empty()
  } else {
    time.Date.parse(result[earliest]) is some(from)
      and time.Date.parse(result[latest]) is some(to)
      and are_bounds(from.day_number(), to.day_number(), dating.kept)
  }

  [
    entry.id,
    entry.painter?.name else "",
    dating.status().title,
    dating.kept.map(kept => kept.catalog_date).join(" or "),
    iso_date(dating.kept.map(kept => kept.fit.possible.first).min()),
    iso_date(dating.kept.map(kept => kept.fit.possible.last).max()),
    distinct_texts(dating.unchecked).join("; "),
    distinct_texts(dating.dropped).join("; "),
  ]
}

spec fn are_bounds(first: Int, last: Int, all: [Kept]) -> Bool {
  (every kept in all {
    first <= kept.fit.possible.first and kept.fit.possible.last <= last
  })
    and (any kept in all { kept.fit.possible.first == first })
    and (any kept in all { kept.fit.possible.last == last })
}

fn iso_date(day: Day?) -> Text { "{time.Date.from_day_number(day else return "")}" }

fn line(cells: [Text]) -> Text {
  var writer = csv.Writer.for_people(',', line_ending: :lf)
  writer.write_row(cells)
  writer.take_text()
}
