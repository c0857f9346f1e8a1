// Tests the wall labels that the command prints.
import csv
import server/scenarios
import ./command { Files, all_files, catalog_of, inscriptions_csv, run_on, short_calendars }

// Expects these labels, after just the columns that the catalog has without them.
fn expect_labels(calendars: Str, labeled_rows: [(Str, Str)]) {
  files = Files { calendars, inscriptions: inscriptions_csv(labeled_rows.map(((row, _)) => row)) }
  expect run_on(files, "--catalog --labels {all_files}") == run_on(files, "--labels {all_files}")

  rows = catalog_of(files, "--labels")
  expect rows.map(cells => copy cells[..8]) == catalog_of(files)
  expect rows.map(cells => cells[8..].join("|"))
    == ["label"] + labeled_rows.map(((_, label)) => copy label)
}

test "a label is the Hijri year and its Western years" with scenarios {
  expect_labels(short_calendars, [
    ("A,Reza Abbasi,1039,Ramadan,12,Thursday,", "1039 AH / 1630"),
    ("B,Reza Abbasi,1040,,,,lunar", "1040 AH / 1630–1631"),
    ("C,Reza Abbasi,1040,Jumada I,,,", "1040 AH / 1630–1631"),
    ("D,Workshop,1310,,,,solar", "1310 SH / 1931–1932"),
  ])
}

test "a solar month may lie in two Western years" with scenarios {
  expect_labels(short_calendars, [("A,Workshop,1310,Dey,,,", "1310 SH / 1931–1932")])
}

test "the margin and the weekday count in a label" with scenarios {
  expect_labels(short_calendars, [
    ("A,Muin,1045,Rajab,22,,", "1045 AH / 1635–1636"),
    ("B,Muin,1045,Rajab,22,Monday,", "1045 AH / 1635"),
    ("C,Muin,1045,Rajab,22,Thursday,", "1045 AH / 1636"),
    ("D,Reza Abbasi,1045,Rajab,22,,", "1045 AH / 1635"),
  ])
}

test "a label leaves out a Western year that's outside the working years" with scenarios {
  expect_labels(short_calendars, [
    ("A,Reza Abbasi,1045,Rajab,,,", "1045 AH / 1635"),
    ("B,Muin,1045,Rajab,,,", "1045 AH / 1635–1636"),
    ("C,Reza Abbasi,0995,Muharram,,,", "995 AH / 1587"),
    ("D,Muin,1044,Rajab,,,", "1044 AH / 1635"),
  ])
}

test "a year alone keeps its full range on its label" with scenarios {
  expect_labels(short_calendars, [("A,Reza Abbasi,1045,,,,", "1045 AH / 1635–1636")])
}

test "the other columns keep the dates that a label leaves out" with scenarios {
  files = Files {
    calendars: short_calendars,
    inscriptions: inscriptions_csv(["A,Reza Abbasi,1045,Rajab,,,"]),
  }

  names = "id,painter,status,catalog_date,earliest,latest,unchecked,dropped"
  cells = "A,Reza Abbasi,dated,Rajab 1045 AH / 11 December 1635 to 9 January 1636 (±2 days),"
    + "1635-12-09,1636-01-11,,solar readings: the inscription names a lunar month or year"
  expect catalog_of(files) == csv.rows("{names}\n{cells}\n", ',')
  expect catalog_of(files, "--labels") == csv.rows("{names},label\n{cells},1045 AH / 1635\n", ',')
}

test "readings of one Hijri year share a piece of the label" with scenarios {
  expect_labels(short_calendars, [
    ("A,Reza Abbasi,139,Rabi,,,", "1039 AH / 1629"),
    ("B,Muin,1045,Safar or Ramadan,,,", "1045 AH / 1635–1636"),
    (
      "C,Reza Abbasi,10x5,Rajab,,,",
      "1005 AH / 1597 or 1015 AH / 1606 or 1025 AH / 1616 or 1035 AH / 1626 or 1045 AH / 1635",
    ),
    ("D,Workshop,1310,5,1,,", "1310 AH / 1892 or 1310 SH / 1931"),
  ])
}

test "a label says if it's provisional, and is blank if nothing fits" with scenarios {
  expect_labels(short_calendars, [
    ("A,Reza Abbasi,1005,7,,,", "1005 AH / 1597 (provisional)"),
    ("B,Workshop,1320,Mehr,,,", ""),
    ("C,Reza Abbasi,1039,Ramadan,12,Monday,", ""),
  ])
}
