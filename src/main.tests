// These tests run the real main on a simulated machine.
import csv
import server/scenarios { CommandResult, run_command, start_command, write_file }
import ./cases
import ./model

const calendars_json: [u8] = embed "../example/calendars.json"
const painters_csv: [u8] = embed "../example/painters.csv"
const header = "id,painter,year,month,day,weekday,calendar\n"
const usual = "--calendars c.json --painters p.csv in.csv"

fn with_rows(rows: Str, scene: fn()) {
  inscriptions = "{header}{rows}"
  scenarios.run(
    main,
    autostart: false,
    files: [("c.json", calendars_json), ("p.csv", painters_csv), ("in.csv", inscriptions.bytes)],
    scene,
  )
}

test "the report has a paragraph for each inscription" with scenarios {
  with_rows("A,Mu'in Musavvir,1082,Shawwal,15,Monday,\nB,Reza Abbasi,1082,Shawwal,,,\n", () => {
    expect run_command(usual) == CommandResult {
      stdout: """
        A (Mu'in Musavvir, working 1635 to 1697): dated
          fits       15 Shawwal 1082 AH / Monday 15 February 1672
                     reckoned as Sunday 14 February 1672, and moved within the margin to match the weekday
          dropped    solar readings: the inscription names a lunar month or year

        B (Reza Abbasi, working 1587 to 1635): no fit
          dropped    Shawwal 1082 AH (31 January to 28 February 1672): after the working years
          dropped    solar readings: the inscription names a lunar month or year

        """,
    }
  })
}

test "the catalog has a row for each inscription" with scenarios {
  with_rows("A,Workshop of the bazaar,1320,,,,\n=B,Reza Abbasi,1010,,,,solar\n", () => {
    rows = csv.rows(run_command("--catalog {usual}").stdout, ',')
    expect rows.map(cells => cells.join("|")) == [
      "id|painter|status|catalog_date|earliest|latest|unchecked|dropped",
      "A|Workshop of the bazaar|ambiguous|1320 AH / 10 April 1902 to 29 March 1903 (±2 days)"
        + " or 1320 SH / 21 March 1941 to 20 March 1942|1902-04-08|1942-03-20||",
      "'=B|Reza Abbasi|unchecked||||1010 SH: the solar table has no new year day for 1010"
        + "|lunar readings: the inscription names a solar month or year",
    ]
  })
}

test "a painting by an unknown painter can't be from the future" with scenarios {
  with_rows("A,,045,,,,\n", () => {
    printed = run_command("--calendars c.json in.csv").stdout
    expect printed.starts_with(
      "A (painter unknown, 622 to {time.date(Clock.now()).year}): provisional"
    )
    expect printed.contains("fits       45 AH") and printed.contains("fits       1045 AH")
    expect printed.contains("dropped    2045 AH")
  })
}

test "an id can't forge a line of the report" with scenarios {
  with_rows("\"A\n  fits\",,1045,,,,\n", () => {
    expect run_command(usual).stdout.starts_with("A\u{fffd}  fits (")
  })
}

test "mistakes are all reported, and nothing is dated" with scenarios {
  with_rows("A,,1045,,,,\nB,Nobody,45,,,,\nC,,45,13,,,\n", () => {
    expect run_command(usual) == CommandResult {
      exit_code: 1,
      stderr: "tarikh: in.csv:3: \"Nobody\" isn't among the painters\n"
        + "tarikh: in.csv:4: \"13\" isn't a month\n",
    }

    write_file("c.json", calendars_json.replace("1925-03-21", "1925-04-21"))
    expect run_command(usual) == CommandResult {
      exit_code: 1,
      stderr: "tarikh: c.json: solar 1304 must begin from 19 to 23 March 1925\n",
    }
  })
}

test "a mistake in any file stops the catalog too, before its header" with scenarios {
  (file, text, complaint) = each(
    ("p.csv", "painter,from,to\nA,1635,1587\n", "p.csv:2: the working years end before they begin"),
    ("in.csv", "{header}A,,1045,,,,\nB,,1045,,12,,\n", "in.csv:3: a day needs a month"),
    ("in.csv", "Year,{header}1010,A,,1045,,,,\n", "in.csv:1: two columns have the same name"),
    ("in.csv", header.replace("weekday", "wekday"), "in.csv:1: there's no column named weekday"),
    ("c.json", "\{}", `c.json: "lunar": is needed`),
  )

  with_rows("A,,1045,,,,\n", () => {
    write_file(file, text)
    expect run_command("--catalog {usual}")
      == CommandResult { exit_code: 1, stderr: "tarikh: {complaint}\n" }
  })
}

test "no inscriptions, a missing file and a missing option" with scenarios {
  with_rows("", () => {
    expect run_command(usual) == CommandResult {}
    expect run_command("--calendars x in.csv")
      == CommandResult { exit_code: 2, stderr: "tarikh: \"x\": no such file or folder\n" }
    expect run_command("in.csv").exit_code == 2
  })
}

test "a reader that goes away ends the tool with 141" with scenarios {
  with_rows("A,,45,,,,\n", () => {
    process = start_command(usual)
    process.close_output()
    expect process.wait_for_exit(1m) == 141
  })
}

test "the report, catalog and labels are those of a model that counts off days" (seed: u64)
    with scenarios {
  with_rows("", () => {
    case = cases.some_case(seed, time.date(Clock.now()).year)
    write_file("c.json", cases.calendars_json(case.tables))
    write_file("p.csv", cases.painters_csv(case.rows))
    write_file("in.csv", cases.inscriptions_csv(case.rows))
    expected = model.printed_for(case)

    expect run_command(usual) == CommandResult { stdout: expected.paragraphs.join("\n") }
    expect csv.rows(run_command("--catalog {usual}").stdout, ',')[1..] == expected.catalog_rows

    labeled = csv.rows(run_command("--labels {usual}").stdout, ',')[1..]
    expect labeled.map(cells => copy cells[..8]) == expected.catalog_rows
    expect labeled.map(cells => cells[8..].join("|")) == expected.labels
  })
}

// What the catalog says of some rows, taken together. A reading is listed as often as it's given.
data Merged { readings: List<Text>, earliest: Text?, latest: Text?, has_unchecked: Bool }

fn merged_answers(rows: [cases.Row]) -> Merged {
  write_file("in.csv", cases.inscriptions_csv(rows))
  answers = csv.rows(run_command("--catalog {usual}").stdout, ',')[1..]
  expect answers.size == rows.size

  kept = answers.filter(cells => cells[3] != "")
  Merged {
    readings: kept.flat_map(cells => cells[3].split_text(" or ").map(text => copy text)).sorted(),
    earliest: kept.map(cells => cells[4]).min(),
    latest: kept.map(cells => cells[5]).max(),
    has_unchecked: answers.any(cells => cells[6] != ""),
  }
}

test "one row keeps just what a row for each possibility would, and each reading once" (seed: u64)
    with scenarios {
  with_rows("", () => {
    case = cases.some_case(seed, time.date(Clock.now()).year)
    write_file("c.json", cases.calendars_json(case.tables))
    write_file("p.csv", cases.painters_csv(case.rows))
    for row in case.rows[..5] {
      var expected = merged_answers(row.spelled_out())
      expected.readings.dedup()
      expect merged_answers([row]) == expected
    }
  })
}

const eleven_in_thirty = `"leap_years": [2, 5, 7, 10, 13, 16, 18, 21, 24, 26, 29]`

// Writes the calendars and the painters, which are sound unless a test says otherwise.
fn write_tables(
  pattern: Str = eleven_in_thirty,
  new_years: Str = `"1305": "1926-03-22", "1306": "1927-03-22"`,
  painters: Str = "Reza Abbasi,1587,1635\nWorkshop,1885,1955\n",
) {
  write_file("p.csv", "painter,from,to\n{painters}")
  write_file(
    "c.json",
    """
      \{
        "lunar": \{
          {pattern},
          "month_lengths": [30, 29, 30, 29, 30, 29, 30, 29, 30, 29, 30, 29],
          "margin_days": 2
        },
        "solar": \{
          "month_lengths": [31, 31, 31, 31, 31, 31, 30, 30, 30, 30, 30, 29],
          "new_years": \{{new_years}}
        }
      }
      """,
  )
}

// Expects just this complaint, and no report, catalog or labels.
fn expect_refusal(complaint: Str) {
  for options in [usual, "--catalog {usual}", "--labels {usual}"] {
    expect run_command(options) == CommandResult { exit_code: 1, stderr: "tarikh: {complaint}\n" }
  }
}

// Runs a test on worn inscriptions, with a solar table that only has 1309 to 1311.
fn with_worn_rows(rows: [Str], scene: fn()) {
  with_rows("{rows.join("\n")}\n", () => {
    write_tables(
      new_years: `"1309": "1930-03-21", "1310": "1931-03-22", "1311": "1932-03-21"`,
      painters: "Reza Abbasi,1587,1635\nMuin,1635,1697\nAli Ashraf,1690,1740\nWorkshop,1885,1945\n",
    )
    scene()
  })
}

fn expect_report(rows: [Str], report: Str) {
  with_worn_rows(rows, () => {
    expect run_command(usual) == CommandResult { stdout: report }
  })
}

test "a lost digit is tried as each of the ten" with scenarios {
  expect_report(["A,Muin,10x2,Shawwal,15,Monday,", "B,Reza Abbasi,۴X,Muharram,1,Friday,"], """
    A (Muin, working 1635 to 1697): ambiguous
      fits       15 Shawwal 1052 AH / Monday 5 January 1643
                 reckoned as Tuesday 6 January 1643, and moved within the margin to match the weekday
      fits       15 Shawwal 1072 AH / Monday 5 June 1662
                 reckoned as Saturday 3 June 1662, and moved within the margin to match the weekday
      fits       15 Shawwal 1082 AH / Monday 15 February 1672
                 reckoned as Sunday 14 February 1672, and moved within the margin to match the weekday
      fits       15 Shawwal 1092 AH / Monday 27 October 1681
                 reckoned as Tuesday 28 October 1681, and moved within the margin to match the weekday
      dropped    15 Shawwal 1042 AH (25 April 1633) and earlier: before the working years
      dropped    15 Shawwal 1062 AH (19 September 1652): a Thursday, with no Monday within the margin of 2 days
      dropped    solar readings: the inscription names a lunar month or year

    B (Reza Abbasi, working 1587 to 1635): ambiguous
      fits       1 Muharram 1040 AH / Friday 9 August 1630
                 reckoned as Saturday 10 August 1630, and moved within the margin to match the weekday
      fits       1 Muharram 1041 AH / Friday 1 August 1631
                 reckoned as Wednesday 30 July 1631, and moved within the margin to match the weekday
      fits       1 Muharram 1043 AH / Friday 8 July 1633
      fits       1 Muharram 1045 AH / Friday 15 June 1635
                 reckoned as Sunday 17 June 1635, and moved within the margin to match the weekday
      dropped    1 Muharram 949 AH (27 April 1542) and earlier: before the working years
      dropped    1 Muharram 1042 AH (19 July 1632): a Monday, with no Friday within the margin of 2 days
      dropped    1 Muharram 1044 AH (27 June 1634): a Tuesday, with no Friday within the margin of 2 days
      dropped    1 Muharram 1046 AH (5 June 1636) and later: after the working years
      dropped    solar readings: the inscription names a lunar month or year

    """)
}

test "a zero that the scribe left out is supplied, and remarked on" with scenarios {
  expect_report(["A,Reza Abbasi,139,,,,", "B,Ali Ashraf,115,,,,lunar"], """
    A (Reza Abbasi, working 1587 to 1635): dated
      fits       1039 AH / 21 August 1629 to 9 August 1630 (±2 days)
                 a zero is supplied in the year
      dropped    139 AH (9 June 756 to 28 May 757): before the working years
      dropped    1139 AH (29 August 1726 to 18 August 1727) and later: after the working years
      dropped    139 SH (not dated by the solar table): before the working years in any case
      dropped    1039 SH (not dated by the solar table) and later: after the working years in any case

    B (Ali Ashraf, working 1690 to 1740): ambiguous
      fits       1105 AH / 2 September 1693 to 21 August 1694 (±2 days)
                 a zero is supplied in the year
      fits       1115 AH / 17 May 1703 to 5 May 1704 (±2 days)
      fits       1150 AH / 1 May 1737 to 20 April 1738 (±2 days)
                 a zero is supplied in the year
      dropped    1015 AH (9 May 1606 to 27 April 1607) and earlier: before the working years
      dropped    2115 AH (6 August 2673 to 25 July 2674) and later: after the working years
      dropped    solar readings: the inscription names a lunar month or year

    """)
}

test "a lost first digit may be the 1 before a zero that was left out" with scenarios {
  expect_report(["A,Workshop,x39,Mehr,1,,"], """
    A (Workshop, working 1885 to 1945): dated
      fits       1 Mehr 1309 SH / 23 September 1930
                 a zero is supplied in the year
      dropped    1 Mehr 1239 SH (not dated by the solar table) and earlier: before the working years in any case
      dropped    1 Mehr 1339 SH (not dated by the solar table) and later: after the working years in any case
      dropped    lunar readings: the inscription names a solar month or year

    """)
}

test "no zero is supplied for a year that another choice gives outright" with scenarios {
  expect_report(["C,Reza Abbasi,139 or 1039,Ramadan,12,,"], """
    C (Reza Abbasi, working 1587 to 1635): dated
      fits       12 Ramadan 1039 AH / 25 April 1630 (±2 days)
      dropped    12 Ramadan 139 AH (11 February 757): before the working years
      dropped    12 Ramadan 1139 AH (3 May 1727) and later: after the working years
      dropped    solar readings: the inscription names a lunar month or year

    """)
}

test "a month's name holds for its own calendar, and its number for both" with scenarios {
  expect_report(["B,Workshop,1310,Mehr or Rajab,,,", "C,Workshop,1310,7 یا Rajab,,,"], """
    B (Workshop, working 1885 to 1945): ambiguous
      fits       Rajab 1310 AH / 19 January to 17 February 1893 (±2 days)
      fits       Mehr 1310 SH / 24 September to 23 October 1931

    C (Workshop, working 1885 to 1945): ambiguous
      fits       Rajab 1310 AH / 19 January to 17 February 1893 (±2 days)
      fits       Mehr 1310 SH / 24 September to 23 October 1931

    """)
}

test "days and weekdays combine, and no line is given twice" with scenarios {
  expect_report(["A,Reza Abbasi,39,Ramadan,13 or 12,Friday OR Monday,"], """
    A (Reza Abbasi, working 1587 to 1635): ambiguous
      fits       12 Ramadan 1039 AH / Friday 26 April 1630
                 reckoned as Thursday 25 April 1630, and moved within the margin to match the weekday
      fits       13 Ramadan 1039 AH / Friday 26 April 1630
      dropped    12 Ramadan 939 AH (17 April 1533) and earlier: before the working years
      dropped    13 Ramadan 939 AH (18 April 1533) and earlier: before the working years
      dropped    12 Ramadan 1039 AH (25 April 1630): a Thursday, with no Monday within the margin of 2 days
      dropped    13 Ramadan 1039 AH (26 April 1630): a Friday, with no Monday within the margin of 2 days
      dropped    12 Ramadan 1139 AH (3 May 1727) and later: after the working years
      dropped    13 Ramadan 1139 AH (4 May 1727) and later: after the working years
      dropped    solar readings: the inscription names a lunar month or year

    """)
}

test "any name that contradicts the calendar column is a mistake" with scenarios {
  with_worn_rows(["A,Reza Abbasi,104x,,,,", "B,Reza Abbasi,1039,Rajab or Mehr,,,lunar"], () => {
    expect_refusal(`in.csv:3: "Mehr" isn't a lunar month`)
  })
}

test "four choices are allowed, and a fifth is a mistake" with scenarios {
  four = "Reza Abbasi,1039,Rajab,1 or 2 or 3 or 4"
  with_worn_rows(["A,{four},,", "B,{four} or 5,,"], () => {
    expect_refusal(`in.csv:3: "1 or 2 or 3 or 4 or 5" has more than 4 choices`)
  })
}

test "a weekday may settle which Rabi is meant" with scenarios {
  expect_report(["A,Reza Abbasi,1039,Rabi,12,Friday,"], """
    A (Reza Abbasi, working 1587 to 1635): dated
      fits       12 Rabi II 1039 AH / Friday 30 November 1629
                 reckoned as Thursday 29 November 1629, and moved within the margin to match the weekday
      dropped    12 Rabi I 1039 AH (30 October 1629): a Tuesday, with no Friday within the margin of 2 days
      dropped    solar readings: the inscription names a lunar month or year

    """)
}

test "a worn inscription is one row of the catalog, from all of its readings" with scenarios {
  with_worn_rows(["A,Muin,10x5,,,,", "B,Reza Abbasi,1035 or 25 or 1025,جمادی,,,"], () => {
    expect csv.rows(run_command("--catalog {usual}").stdout, ',')[1..] == [
      [
        "A",
        "Muin",
        "provisional",
        "1045 AH / 17 June 1635 to 4 June 1636 (±2 days)"
          + " or 1055 AH / 27 February 1645 to 16 February 1646 (±2 days)"
          + " or 1065 AH / 11 November 1654 to 30 October 1655 (±2 days)"
          + " or 1075 AH / 25 July 1664 to 13 July 1665 (±2 days)"
          + " or 1085 AH / 7 April 1674 to 27 March 1675 (±2 days)"
          + " or 1095 AH / 20 December 1683 to 7 December 1684 (±2 days)",
        "1635-06-15",
        "1684-12-09",
        "1015 SH to 1075 SH: 7 years not in the solar table",
        "1035 AH (3 October 1625 to 21 September 1626) and earlier: before the working years; "
          + "1005 SH (not dated by the solar table): before the working years in any case; "
          + "1085 SH (not dated by the solar table) and later: after the working years in any case",
      ],
      [
        "B",
        "Reza Abbasi",
        "ambiguous",
        "Jumada I 1025 AH / 17 May to 15 June 1616 (±2 days)"
          + " or Jumada II 1025 AH / 16 June to 14 July 1616 (±2 days)"
          + " or Jumada I 1035 AH / 29 January to 27 February 1626 (±2 days)"
          + " or Jumada II 1035 AH / 28 February to 28 March 1626 (±2 days)",
        "1616-05-15",
        "1626-03-30",
        "",
        "Jumada I 925 AH (11 May to 9 June 1519) and earlier: before the working years; "
          + "Jumada II 925 AH (10 June to 8 July 1519) and earlier: before the working years; "
          + "Jumada I 1125 AH (26 May to 24 June 1713) and later: after the working years; "
          + "Jumada II 1125 AH (25 June to 23 July 1713) and later: after the working years; "
          + "solar readings: the inscription names a lunar month"
          + " or year",
      ],
    ]
  })
}

test "a repeated choice counts toward the four" with scenarios {
  with_worn_rows(
    ["A,Reza Abbasi,1039,Ramadan,12,,", "B,Reza Abbasi,1 or 2 or 3 or 4 or 4,Rajab,,,"],
    () => {
      expect_refusal(`in.csv:3: "1 or 2 or 3 or 4 or 4" has more than 4 choices`)
    },
  )
}

test "a bare 1 or 2 beside a Rabi or a Jumada is refused" with scenarios {
  months = each("Jumada 1 or 2", "۱ یا ربیع الثانی")
  with_worn_rows(
    ["A,Reza Abbasi,1040,Jumada,12,Friday,", "B,Reza Abbasi,1040,{months},12,Friday,"],
    () => {
      expect_refusal("in.csv:3: \"{months}\" is unclear: write each month's name in full")
    },
  )
}

test "other choices of month stay, as do notes that aren't ditto marks" with scenarios {
  with_worn_rows([], () => {
    write_file(
      "in.csv",
      """
        id,painter,year,month,day,weekday,calendar,notes
        A,Reza Abbasi,1040,Jumada 1 or Jumada 2,12,Friday,,"Signed,
        and dated"
        B,Reza Abbasi,1040,Safar or Rabi 1,12,,,", as above"
        C,Reza Abbasi,1040,Rabi II or 5,12,,lunar,"\"\""
        D,Reza Abbasi,1040,2 or 3,12,,lunar,

        """,
    )
    expect run_command(usual) == CommandResult {
      stdout: """
        A (Reza Abbasi, working 1587 to 1635): dated
          fits       12 Jumada II 1040 AH / Friday 17 January 1631
                     reckoned as Thursday 16 January 1631, and moved within the margin to match the weekday
          dropped    12 Jumada I 1040 AH (17 December 1630): a Tuesday, with no Friday within the margin of 2 days
          dropped    solar readings: the inscription names a lunar month or year

        B (Reza Abbasi, working 1587 to 1635): ambiguous
          fits       12 Safar 1040 AH / 20 September 1630 (±2 days)
          fits       12 Rabi I 1040 AH / 19 October 1630 (±2 days)
          dropped    solar readings: the inscription names a lunar month or year

        C (Reza Abbasi, working 1587 to 1635): ambiguous
          fits       12 Rabi II 1040 AH / 18 November 1630 (±2 days)
          fits       12 Jumada I 1040 AH / 17 December 1630 (±2 days)
          dropped    solar readings: the inscription names a lunar month or year

        D (Reza Abbasi, working 1587 to 1635): ambiguous
          fits       12 Safar 1040 AH / 20 September 1630 (±2 days)
          fits       12 Rabi I 1040 AH / 19 October 1630 (±2 days)
          dropped    solar readings: the inscription names a lunar month or year

        """,
    }
  })
}

test "the 30th of a 29-day lunar month is reckoned as its last day" with scenarios {
  rows = """
    A,Reza Abbasi,1040,Dhu al-Hijja,30,,
    B,Reza Abbasi,1040,Dhu al-Hijja,30,Thursday or Friday,
    C,Shafi,1054,Shawwal,30,,
    D,Reza Abbasi,1039,Dhu al-Hijja,30,,
    E,Reza Abbasi,1040,Safar,30 or 29,,

    """

  with_rows(rows, () => {
    write_tables(painters: "Reza Abbasi,1587,1635\nShafi,1645,1690\n")
    expect run_command(usual) == CommandResult {
      stdout: """
        A (Reza Abbasi, working 1587 to 1635): dated
          fits       30 Dhu al-Hijja 1040 AH / 29 July 1631 (±2 days)
          dropped    solar readings: the inscription names a lunar month or year

        B (Reza Abbasi, working 1587 to 1635): dated
          fits       30 Dhu al-Hijja 1040 AH / Thursday 31 July 1631
                     reckoned as Tuesday 29 July 1631, and moved within the margin to match the weekday
          dropped    30 Dhu al-Hijja 1040 AH (29 July 1631): a Tuesday, with no Friday within the margin of 2 days
          dropped    solar readings: the inscription names a lunar month or year

        C (Shafi, working 1645 to 1690): no fit
          dropped    30 Shawwal 1054 AH (29 December 1644): before the working years
          dropped    solar readings: the inscription names a lunar month or year

        D (Reza Abbasi, working 1587 to 1635): dated
          fits       30 Dhu al-Hijja 1039 AH / 9 August 1630 (±2 days)
          dropped    solar readings: the inscription names a lunar month or year

        E (Reza Abbasi, working 1587 to 1635): ambiguous
          fits       29 Safar 1040 AH / 7 October 1630 (±2 days)
          fits       30 Safar 1040 AH / 7 October 1630 (±2 days)
          dropped    solar readings: the inscription names a lunar month or year

        """,
    }
  })
}
