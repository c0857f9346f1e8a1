// Runs the command on the calendars, painters and rows that cases.tests makes up.
import time
import server/scenarios
import ./cases { Case, Row }
import ./command { Files, catalog_of, expect_report }
import ./model

// These rows, with the case's calendars and painters.
fn files_of(case: Case, rows: [Row]) -> Files {
  Files {
    calendars: cases.calendars_json(case.tables),
    painters: cases.painters_csv(case.rows),
    inscriptions: cases.inscriptions_csv(rows),
  }
}

test "the report, catalog and labels are those of a model that counts off days" (seed: u64)
    with scenarios {
  case = cases.some_case(seed, time.date(Clock.now()).year)
  files = files_of(case, case.rows)
  expected = model.printed_for(case)

  expect_report(files, expected.paragraphs.join("\n"))
  expect catalog_of(files)[1..] == expected.catalog_rows

  labeled = catalog_of(files, "--labels")[1..]
  expect labeled.map(cells => copy cells[..8]) == expected.catalog_rows
  expect labeled.map(cells => cells[8..].join("|")) == expected.labels
}

// What the catalog says of some rows, taken together. A reading is listed as often as it's given.
data Merged { readings: List<Text>, earliest: Text?, latest: Text?, has_unchecked: Bool }

fn merged_answers(case: Case, rows: [Row]) -> Merged {
  answers = catalog_of(files_of(case, rows))[1..]
  expect answers.size == rows.size

  kept = answers.filter(cells => cells[3] != "")
  Merged {
    readings: kept.flat_map(cells => cells[3].split_text(" or ").map(text => copy text)).sorted(),
    earliest: kept.map(cells => cells[4]).min(),
    latest: kept.map(cells => cells[5]).max(),
    has_unchecked: answers.any(cells => cells[6] != ""),
  }
}

test "one row keeps just what a row for each possibility would, and each reading once" (seed: u64)
    with scenarios {
  case = cases.some_case(seed, time.date(Clock.now()).year)
  for row in case.rows[..5] {
    var expected = merged_answers(case, row.spelled_out())
    expected.readings.dedup()
    expect merged_answers(case, [row]) == expected
  }
}
