// The catalog as CSV, with one row for each inscription.
import csv
import time
import ./dating { Dating }
import ./days { Day }
import ./entries { Entry }

pub fn header() -> Text {
  line(["id", "painter", "status", "catalog_date", "earliest", "latest", "unchecked", "dropped"])
}

// `earliest` and `latest` enclose every reading that fits, with its margin.
pub fn row(entry: Entry, dating: Dating) -> Text {
  line([
    entry.id,
    entry.painter?.name else "",
    dating.status().title,
    dating.kept.map(kept => kept.catalog_date).join(" or "),
    iso_date(dating.kept.map(kept => kept.fit.possible.first).min()),
    iso_date(dating.kept.map(kept => kept.fit.possible.last).max()),
    dating.unchecked.map(reason => reason.text).join("; "),
    dating.dropped.map(reason => reason.text).join("; "),
  ])
}

fn iso_date(day: Day?) -> Text { "{time.Date.from_day_number(day else return "")}" }

fn line(cells: [Text]) -> Text {
  var writer = csv.Writer.for_people(',', line_ending: :lf)
  writer.write_row(cells)
  writer.take_text()
}
