// Tests the report, the catalog and the exit codes. The other tests of the whole command are in
// main_files.tests, main_rows.tests, main_labels.tests and main_generated.tests.
import server/scenarios { CommandResult, start_command }
import ./command {
  Files, all_files, catalog_of, columns, expect_refusal, expect_report, inscriptions_csv,
  painters_csv, run_on, with_files,
}

const example_calendars: [u8] = embed "../example/calendars.json"
const example_painters: [u8] = embed "../example/painters.csv"
const first_inscriptions: [u8] = embed "../example/first.csv"
const readme: [u8] = embed "../README.md"

// These rows, with the calendars and the painters in example/.
fn example_files(rows: [Str]) -> Files {
  Files {
    calendars: example_calendars.utf8_lossy(),
    painters: example_painters.utf8_lossy(),
    inscriptions: inscriptions_csv(rows),
  }
}

// ## The report and the catalog

test "README.md shows the whole of its example's painters, rows and report" with scenarios {
  files = Files {
    calendars: example_calendars.utf8_lossy(),
    painters: example_painters.utf8_lossy(),
    inscriptions: first_inscriptions.utf8_lossy(),
  }

  for shown in [files.painters, files.inscriptions, run_on(files).stdout] {
    indented = shown.lines().map(line => if line.is_empty() { "" } else { "    {line}" })
    expect readme.contains("\n\n{indented.join("\n")}\n\n")
  }
}

test "the report has a paragraph for each inscription" with scenarios {
  files =
    example_files(["A,Mu'in Musavvir,1082,Shawwal,15,Monday,", "B,Reza Abbasi,1082,Shawwal,,,"])
  expect_report(files, """
    A (Mu'in Musavvir, working 1635 to 1697): dated
      fits       15 Shawwal 1082 AH / Monday 15 February 1672
                 reckoned as Sunday 14 February 1672, and moved within the margin to match the weekday
      dropped    solar readings: the inscription names a lunar month or year

    B (Reza Abbasi, working 1587 to 1635): no fit
      dropped    Shawwal 1082 AH (31 January to 28 February 1672): after the working years
      dropped    solar readings: the inscription names a lunar month or year

    """)
}

test "the catalog has a row for each inscription" with scenarios {
  files = example_files(["A,Workshop of the bazaar,1320,,,,", "=B,Reza Abbasi,1010,,,,solar"])
  expect catalog_of(files).map(cells => cells.join("|")) == [
    "id|painter|status|catalog_date|earliest|latest|unchecked|dropped",
    "A|Workshop of the bazaar|ambiguous|1320 AH / 10 April 1902 to 29 March 1903 (±2 days)"
      + " or 1320 SH / 21 March 1941 to 20 March 1942|1902-04-08|1942-03-20||",
    "'=B|Reza Abbasi|unchecked||||1010 SH: the solar table has no new year day for 1010"
      + "|lunar readings: the inscription names a solar month or year",
  ]
}

test "a painting by an unknown painter can't be from the future" with scenarios {
  printed = run_on(example_files(["A,,045,,,,"]), "--calendars c.json in.csv").stdout
  this_year = time.date(Clock.now()).year
  expect printed.starts_with("A (painter unknown, 622 to {this_year}): provisional")
  expect printed.contains("fits       45 AH") and printed.contains("fits       1045 AH")
  expect printed.contains("dropped    2045 AH")
}

test "an id can't forge a line of the report" with scenarios {
  files = example_files(["\"A\n  fits\",,1045,,,,"])
  expect run_on(files).stdout.starts_with("A\u{fffd}  fits (")
}

// ## Mistakes and exit codes

test "mistakes are all reported, and nothing is dated" with scenarios {
  files = example_files(["A,,1045,,,,", "B,Nobody,45,,,,", "C,,45,13,,,"])
  expect run_on(files) == CommandResult {
    exit_code: 1,
    stderr: "tarikh: in.csv:3: \"Nobody\" isn't among the painters\n"
      + "tarikh: in.csv:4: \"13\" isn't a month\n",
  }

  // The calendars are read first, so a mistake there hides those in the rows.
  expect_refusal(
    Files { ..files, calendars: files.calendars.replace("1925-03-21", "1925-04-21") },
    "c.json: solar 1304 must begin from 19 to 23 March 1925",
  )
}

test "a mistake in any file stops the catalog too, before its header" with scenarios {
  sound = example_files(["A,,1045,,,,"])
  expect_refusal(Files { ..sound, calendars: "\{}" }, `c.json: "lunar": is needed`)
  expect_refusal(
    Files { ..sound, painters: painters_csv(["A,1635,1587"]) },
    "p.csv:2: the working years end before they begin",
  )

  (inscriptions, complaint) = each(
    (inscriptions_csv(["A,,1045,,,,", "B,,1045,,12,,"]), "3: a day needs a month"),
    (inscriptions_csv(["1010,A,,1045,,,,"], "Year,{columns}"), "1: two columns have the same name"),
    (inscriptions_csv([], columns.replace("week", "wek")), "1: there's no column named weekday"),
  )

  expect_refusal(Files { ..sound, inscriptions }, "in.csv:{complaint}")
}

test "no inscriptions, a missing file and a missing option" with scenarios {
  files = example_files([])
  expect run_on(files) == CommandResult {}
  expect run_on(files, "--calendars x in.csv")
    == CommandResult { exit_code: 2, stderr: "tarikh: \"x\": no such file or folder\n" }
  expect run_on(files, "in.csv").exit_code == 2
}

test "a reader that goes away ends the tool with 141" with scenarios {
  with_files(example_files(["A,,45,,,,"]), () => {
    process = start_command(all_files)
    process.close_output()
    expect process.wait_for_exit(1m) == 141
  })
}
