// Tests which calendars, painters and CSV the command accepts, and how it refuses the rest.
import server/scenarios { CommandResult }
import ./command {
  Files, all_files, catalog_of, columns, eleven_in_thirty, expect_refusal, expect_report,
  inscriptions_csv, painters_csv, run_on, short_calendars, short_calendars_with,
}

// ## The calendars

test "a leap pattern that drifts from the moon is refused" with scenarios {
  pattern = each(eleven_in_thirty.replace(", 29]", "]"), `"leap_years": [2, 5, 7]`)
  files = Files {
    calendars: short_calendars_with(pattern),
    inscriptions: inscriptions_csv(["A,Reza Abbasi,1039,Ramadan,12,,"]),
  }

  expect_refusal(
    files,
    `c.json: "lunar": the leap pattern doesn't keep pace with the moon: `
      + "the leap years must be from 36% to 38% of the cycle's years",
  )
}

test "3 leap years in 8 pass, though they're eight days later than 11 in 30 by 1630"
    with scenarios {
  (pattern, date) = each(
    (eleven_in_thirty, "25 April 1630"),
    (`"cycle_years": 8, "leap_years": [2, 5, 7]`, "3 May 1630"),
  )

  files = Files {
    calendars: short_calendars_with(pattern),
    inscriptions: inscriptions_csv(["A,Reza Abbasi,1039,Ramadan,12,,"]),
  }

  expect_report(files, """
    A (Reza Abbasi, working 1587 to 1635): dated
      fits       12 Ramadan 1039 AH / {date} (±2 days)
      dropped    solar readings: the inscription names a lunar month or year

    """)
}

test "a Thursday epoch is a day earlier, and no margin allows no other weekday or 30th"
    with scenarios {
  pattern = `"epoch": "thursday", ` + eleven_in_thirty
  files = Files {
    calendars: short_calendars_with(pattern, margin_days: 0),
    inscriptions: inscriptions_csv([
      "A,Reza Abbasi,1039,Ramaḍān,12,Wednesday or Thursday,",
      "B,Reza Abbasi,1040 or 1041,ذو الحجة,30,,",
    ]),
  }

  expect_report(files, """
    A (Reza Abbasi, working 1587 to 1635): dated
      fits       12 Ramadan 1039 AH / Wednesday 24 April 1630
      dropped    12 Ramadan 1039 AH (24 April 1630): a Wednesday, not a Thursday
      dropped    solar readings: the inscription names a lunar month or year

    B (Reza Abbasi, working 1587 to 1635): dated
      fits       30 Dhu al-Hijja 1041 AH / 17 July 1632
      dropped    30 Dhu al-Hijja 1040 AH: that month has 29 days
      dropped    solar readings: the inscription names a lunar month or year

    """)
}

test "a solar year that begins outside 19 to 23 March is refused" with scenarios {
  new_years = each(
    `"1305": "1926-03-09", "1306": "1927-03-09"`,
    `"1305": "1926-03-18"`,
    `"1305": "1926-03-24"`,
    `"1304": "1925-03-21", "1305": "1926-03-09"`,
  )

  files = Files {
    calendars: short_calendars_with(new_years: new_years),
    inscriptions: inscriptions_csv(["A,Workshop,1305,Mehr,1,,"]),
  }

  expect_refusal(files, "c.json: solar 1305 must begin from 19 to 23 March 1926")
}

test "each limit includes its ends: 9 leap years in 25, and 19 and 23 March" with scenarios {
  files = Files {
    calendars: short_calendars_with(
      pattern: `"cycle_years": 25, "leap_years": [2, 5, 8, 11, 13, 16, 19, 22, 24]`,
      new_years: `"1305": "1926-03-19", "1330": "1951-03-23"`,
    ),
    painters: painters_csv(["Workshop,1885,1955"]),
    inscriptions: inscriptions_csv([
      "A,Workshop,1305,Mehr,1,,",
      "B,Workshop,1330,Farvardin,1,,",
    ]),
  }

  expect_report(files, """
    A (Workshop, working 1885 to 1955): dated
      fits       1 Mehr 1305 SH / 21 September 1926
      dropped    lunar readings: the inscription names a solar month or year

    B (Workshop, working 1885 to 1955): dated
      fits       1 Farvardin 1330 SH / 23 March 1951
      dropped    lunar readings: the inscription names a solar month or year

    """)
}

test "a gap in the solar table leaves only the dates that depend on it unchecked" with scenarios {
  new_years = `"1309": "1930-03-21", "1310": "1931-03-22", "1312": "1933-03-21"`
  files = Files {
    calendars: short_calendars_with(new_years: new_years),
    inscriptions: inscriptions_csv([
      "A,Workshop,1310,Esfand,29 or 30 or 31,,",
      "B,Workshop,1311,Farvardin,1,,",
      "C,Workshop,1309,Esfand,30,Saturday or يكشنبه,",
    ]),
  }

  expect_report(files, """
    A (Workshop, working 1885 to 1945): provisional
      fits       29 Esfand 1310 SH / 20 March 1932
      unchecked  30 Esfand 1310 SH: the solar table has no new year day for 1311
      dropped    31 Esfand 1310 SH: that month has at most 30 days
      dropped    lunar readings: the inscription names a solar month or year

    B (Workshop, working 1885 to 1945): unchecked
      unchecked  1 Farvardin 1311 SH: the solar table has no new year day for 1311
      dropped    lunar readings: the inscription names a solar month or year

    C (Workshop, working 1885 to 1945): dated
      fits       30 Esfand 1309 SH / Saturday 21 March 1931
      dropped    30 Esfand 1309 SH (21 March 1931): a Saturday, not a Sunday
      dropped    lunar readings: the inscription names a solar month or year

    """)
}

// ## The painters

test "working years that may be Hijri ones are refused" with scenarios {
  files = Files {
    calendars: short_calendars,
    painters: painters_csv(["Reza Abbasi,1000,1045"]),
    inscriptions: inscriptions_csv(["A,Reza Abbasi,25,,,,"]),
  }

  expect_refusal(
    files,
    `p.csv:2: "1000" may be a Hijri year: add CE if it's a Western year from 622 to 1449`,
  )
}

test "an early painter's years are given with CE" with scenarios {
  files = Files {
    calendars: short_calendars,
    painters: painters_csv(["Junayd,1380 CE,۱۴۱۰ ce", "Herat workshop,1449 CE,1450"]),
    inscriptions: inscriptions_csv(["A,Junayd,0798,Rajab,,,", "B,Herat workshop,0853,Shawwal,1,,"]),
  }

  expect_report(files, """
    A (Junayd, working 1380 to 1410): dated
      fits       Rajab 798 AH / 18 April to 17 May 1396 (±2 days)
      dropped    solar readings: the inscription names a lunar month or year

    B (Herat workshop, working 1449 to 1450): dated
      fits       1 Shawwal 853 AH / 26 November 1449 (±2 days)
      dropped    solar readings: the inscription names a lunar month or year

    """)
}

test "a painter who's listed from two keyboards is listed twice" with scenarios {
  files = Files {
    calendars: short_calendars,
    painters: painters_csv(["حسین,1587,1635", "حسين,1690,1740"]),
    inscriptions: inscriptions_csv(["A,حسین,45,,,,lunar"]),
  }

  expect_refusal(files, `p.csv:3: "حسين" is listed twice`)
}

test "a painter is found from either keyboard, and shown as the row spells the name"
    with scenarios {
  files = Files {
    calendars: short_calendars,
    painters: painters_csv(["حسين,1587,1635", "Mu'in Musavvir,1635,1697", "کاظم علی,1690,1740"]),
    inscriptions: inscriptions_csv([
      "A,حسین,1039,Ramadan,12,,",
      "B,Mu’in Musavvir,1082,Shawwal,15,Monday,",
      "C,كاظم على,1130,Rajab,,,",
    ]),
  }

  expect catalog_of(files).map(cells => cells[1])
    == ["painter", "حسین", "Mu’in Musavvir", "كاظم على"]
  expect_report(files, """
    A (حسین, working 1587 to 1635): dated
      fits       12 Ramadan 1039 AH / 25 April 1630 (±2 days)
      dropped    solar readings: the inscription names a lunar month or year

    B (Mu’in Musavvir, working 1635 to 1697): dated
      fits       15 Shawwal 1082 AH / Monday 15 February 1672
                 reckoned as Sunday 14 February 1672, and moved within the margin to match the weekday
      dropped    solar readings: the inscription names a lunar month or year

    C (كاظم على, working 1690 to 1740): dated
      fits       Rajab 1130 AH / 31 May to 29 June 1718 (±2 days)
      dropped    solar readings: the inscription names a lunar month or year

    """)
}

test "an accent counts in a painter's name, though it doesn't in a month's" with scenarios {
  files = Files {
    calendars: short_calendars,
    inscriptions: inscriptions_csv([
      "A,Reza Abbasi,1039,Ramaḍān,,,",
      "B,Reza Abbāsi,1039,Ramadan,,,",
    ]),
  }

  expect_refusal(files, `in.csv:3: "Reza Abbāsi" isn't among the painters`)
}

// ## CSV, and ditto marks in it

test "columns come in any order, an id may repeat, and the last row needs no line ending"
    with scenarios {
  rows = [
    "painter,id,calendar,weekday,day,month,year",
    "Reza Abbasi,=A,lunar,,,,1045",
    ",,,,,,",
    "Reza Abbasi,=A,lunar,Friday,,,1045",
  ]

  files = Files { calendars: short_calendars, inscriptions: rows.join("\r\n") }

  lines: List<Text> = [
    "id,painter,status,catalog_date,earliest,latest,unchecked,dropped,label",
    `"'=A","Reza Abbasi","dated","1045 AH / 17 June 1635 to 4 June 1636 (±2 days)"`
      + `,"1635-06-15","1636-06-06","","solar readings: the inscription names a lunar month or year"`
      + `,"1045 AH / 1635–1636"`,
    `"'=A","Reza Abbasi","dated","1045 AH / a Friday from 15 June 1635 to 6 June 1636"`
      + `,"1635-06-15","1636-06-06","","solar readings: the inscription names a lunar month or year"`
      + `,"1045 AH / 1635"`,
  ]

  expect run_on(files, "--labels {all_files}") == CommandResult { stdout: lines.join("\n") + "\n" }
}

const ditto_complaint = "a cell runs over several lines, from a \" that may be a ditto mark"

test "ditto marks on two rows running are refused" with scenarios {
  files = Files {
    calendars: short_calendars,
    inscriptions: inscriptions_csv(
      ["A,Gulshan,Reza Abbasi,1039,,,,", `B,",Reza Abbasi,1020,,,,`, `C,",Reza Abbasi,1041,,,,`],
      header: "id,album,painter,year,month,day,weekday,calendar",
    ),
  }

  expect_refusal(files, "in.csv:3: {ditto_complaint}")
}

test "ditto marks are refused in a last column, and among the painters" with scenarios {
  files = Files {
    calendars: short_calendars,
    painters: painters_csv(
      ["Reza Abbasi,1587,1635,Isfahan", `Muin,1635,1697,"`, `Ali Ashraf,1690,1740,"`],
      header: "painter,from,to,notes",
    ),
    inscriptions: inscriptions_csv(["A,Reza Abbasi,1039,,,,"]),
  }

  expect_refusal(files, "p.csv:3: {ditto_complaint}")
}

test "a ditto mark in the header is refused" with scenarios {
  files = Files {
    calendars: short_calendars,
    inscriptions: inscriptions_csv(
      [`A,Reza Abbasi,1039,,,,,"`, "B,Reza Abbasi,1040,,,,,signed"],
      header: "{columns},\"",
    ),
  }

  expect_refusal(files, "in.csv:1: {ditto_complaint}")
}
