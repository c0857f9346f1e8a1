// These tests run the real main on a simulated machine.
import csv
import server/scenarios { CommandResult, run_command, start_command, write_file }
import ./cases
import ./model

const calendars_json: [u8] = embed "../example/calendars.json"
const painters_csv: [u8] = embed "../example/painters.csv"
const header = "id,painter,year,month,day,weekday,calendar\n"
const usual = "--calendars c.json --painters p.csv in.csv"

fn with_rows(rows: Str, scene: fn()) {
  inscriptions = "{header}{rows}"
  scenarios.run(
    main,
    autostart: false,
    files: [("c.json", calendars_json), ("p.csv", painters_csv), ("in.csv", inscriptions.bytes)],
    scene,
  )
}

test "the report has a paragraph for each inscription" with scenarios {
  with_rows("A,Mu'in Musavvir,1082,Shawwal,15,Monday,\nB,Reza Abbasi,1082,Shawwal,,,\n", () => {
    expect run_command(usual) == CommandResult {
      stdout: """
        A (Mu'in Musavvir, working 1635 to 1697): dated
          fits       15 Shawwal 1082 AH / Monday 15 February 1672
                     reckoned as Sunday 14 February 1672, and moved within the margin to match the weekday
          dropped    solar readings: the inscription names a lunar month or year

        B (Reza Abbasi, working 1587 to 1635): no fit
          dropped    Shawwal 1082 AH (31 January to 28 February 1672): after the working years
          dropped    solar readings: the inscription names a lunar month or year

        """,
    }
  })
}

test "the catalog has a row for each inscription" with scenarios {
  with_rows("A,Workshop of the bazaar,1320,,,,\n=B,Reza Abbasi,1010,,,,solar\n", () => {
    rows = csv.rows(run_command("--catalog {usual}").stdout, ',')
    expect rows.map(cells => cells.join("|")) == [
      "id|painter|status|catalog_date|earliest|latest|unchecked|dropped",
      "A|Workshop of the bazaar|ambiguous|1320 AH / 10 April 1902 to 29 March 1903 (±2 days)"
        + " or 1320 SH / 21 March 1941 to 20 March 1942|1902-04-08|1942-03-20||",
      "'=B|Reza Abbasi|unchecked||||1010 SH: the solar table has no new year day for 1010"
        + "|lunar readings: the inscription names a solar month or year",
    ]
  })
}

test "a painting by an unknown painter can't be from the future" with scenarios {
  with_rows("A,,045,,,,\n", () => {
    printed = run_command("--calendars c.json in.csv").stdout
    expect printed.starts_with(
      "A (painter unknown, 622 to {time.date(Clock.now()).year}): provisional"
    )
    expect printed.contains("fits       45 AH") and printed.contains("fits       1045 AH")
    expect printed.contains("dropped    2045 AH")
  })
}

test "an id can't forge a line of the report" with scenarios {
  with_rows("\"A\n  fits\",,1045,,,,\n", () => {
    expect run_command(usual).stdout.starts_with("A\u{fffd}  fits (")
  })
}

test "mistakes are all reported, and nothing is dated" with scenarios {
  with_rows("A,,1045,,,,\nB,Nobody,45,,,,\nC,,45,13,,,\n", () => {
    expect run_command(usual) == CommandResult {
      exit_code: 1,
      stderr: "tarikh: in.csv:3: \"Nobody\" isn't among the painters\n"
        + "tarikh: in.csv:4: \"13\" isn't a month\n",
    }

    write_file("c.json", calendars_json.replace("1925-03-21", "1925-04-21"))
    expect run_command(usual) == CommandResult {
      exit_code: 1,
      stderr: "tarikh: c.json: solar 1304 must begin from 19 to 23 March 1925\n",
    }
  })
}

test "a mistake in any file stops the catalog too, before its header" with scenarios {
  (file, text, complaint) = each(
    ("p.csv", "painter,from,to\nA,1635,1587\n", "p.csv:2: the working years end before they begin"),
    ("in.csv", "{header}A,,1045,,,,\nB,,1045,,12,,\n", "in.csv:3: a day needs a month"),
    ("in.csv", "Year,{header}1010,A,,1045,,,,\n", "in.csv:1: two columns have the same name"),
    ("in.csv", header.replace("weekday", "wekday"), "in.csv:1: there's no column named weekday"),
    ("c.json", "\{}", `c.json: "lunar": is needed`),
  )

  with_rows("A,,1045,,,,\n", () => {
    write_file(file, text)
    expect run_command("--catalog {usual}")
      == CommandResult { exit_code: 1, stderr: "tarikh: {complaint}\n" }
  })
}

test "no inscriptions, a missing file and a missing option" with scenarios {
  with_rows("", () => {
    expect run_command(usual) == CommandResult {}
    expect run_command("--calendars x in.csv")
      == CommandResult { exit_code: 2, stderr: "tarikh: \"x\": no such file or folder\n" }
    expect run_command("in.csv").exit_code == 2
  })
}

test "a reader that goes away ends the tool with 141" with scenarios {
  with_rows("A,,45,,,,\n", () => {
    process = start_command(usual)
    process.close_output()
    expect process.wait_for_exit(1m) == 141
  })
}

test "the report, catalog and labels are those of a model that counts off days" (seed: u64)
    with scenarios {
  with_rows("", () => {
    case = cases.some_case(seed, time.date(Clock.now()).year)
    write_file("c.json", cases.calendars_json(case.tables))
    write_file("p.csv", cases.painters_csv(case.rows))
    write_file("in.csv", cases.inscriptions_csv(case.rows))
    expected = model.printed_for(case)

    expect run_command(usual) == CommandResult { stdout: expected.paragraphs.join("\n") }
    expect csv.rows(run_command("--catalog {usual}").stdout, ',')[1..] == expected.catalog_rows

    labeled = csv.rows(run_command("--labels {usual}").stdout, ',')[1..]
    expect labeled.map(cells => copy cells[..8]) == expected.catalog_rows
    expect labeled.map(cells => cells[8..].join("|")) == expected.labels
  })
}

// What the catalog says of some rows, taken together. A reading is listed as often as it's given.
data Merged { readings: List<Text>, earliest: Text?, latest: Text?, has_unchecked: Bool }

fn merged_answers(rows: [cases.Row]) -> Merged {
  write_file("in.csv", cases.inscriptions_csv(rows))
  answers = csv.rows(run_command("--catalog {usual}").stdout, ',')[1..]
  expect answers.size == rows.size

  kept = answers.filter(cells => cells[3] != "")
  Merged {
    readings: kept.flat_map(cells => cells[3].split_text(" or ").map(text => copy text)).sorted(),
    earliest: kept.map(cells => cells[4]).min(),
    latest: kept.map(cells => cells[5]).max(),
    has_unchecked: answers.any(cells => cells[6] != ""),
  }
}

test "one row keeps just what a row for each possibility would, and each reading once" (seed: u64)
    with scenarios {
  with_rows("", () => {
    case = cases.some_case(seed, time.date(Clock.now()).year)
    write_file("c.json", cases.calendars_json(case.tables))
    write_file("p.csv", cases.painters_csv(case.rows))
    for row in case.rows[..5] {
      var expected = merged_answers(row.spelled_out())
      expected.readings.dedup()
      expect merged_answers([row]) == expected
    }
  })
}
