// Tests what the command makes of an inscription's row, from its year to its weekday.
import server/scenarios
import ./command {
  Files, catalog_of, columns, expect_refusal, expect_report, inscriptions_csv, painters_csv,
  short_calendars,
}

// ## Years

test "a lost digit is tried as each of the ten" with scenarios {
  files = Files {
    calendars: short_calendars,
    inscriptions: inscriptions_csv([
      "A,Muin,10x2,Shawwal,15,Monday,",
      "B,Reza Abbasi,۴X,Muharram,1,Friday,",
    ]),
  }

  expect_report(files, """
    A (Muin, working 1635 to 1697): ambiguous
      fits       15 Shawwal 1052 AH / Monday 5 January 1643
                 reckoned as Tuesday 6 January 1643, and moved within the margin to match the weekday
      fits       15 Shawwal 1072 AH / Monday 5 June 1662
                 reckoned as Saturday 3 June 1662, and moved within the margin to match the weekday
      fits       15 Shawwal 1082 AH / Monday 15 February 1672
                 reckoned as Sunday 14 February 1672, and moved within the margin to match the weekday
      fits       15 Shawwal 1092 AH / Monday 27 October 1681
                 reckoned as Tuesday 28 October 1681, and moved within the margin to match the weekday
      dropped    15 Shawwal 1042 AH (25 April 1633) and earlier: before the working years
      dropped    15 Shawwal 1062 AH (19 September 1652): a Thursday, with no Monday within the margin of 2 days
      dropped    solar readings: the inscription names a lunar month or year

    B (Reza Abbasi, working 1587 to 1635): ambiguous
      fits       1 Muharram 1040 AH / Friday 9 August 1630
                 reckoned as Saturday 10 August 1630, and moved within the margin to match the weekday
      fits       1 Muharram 1041 AH / Friday 1 August 1631
                 reckoned as Wednesday 30 July 1631, and moved within the margin to match the weekday
      fits       1 Muharram 1043 AH / Friday 8 July 1633
      fits       1 Muharram 1045 AH / Friday 15 June 1635
                 reckoned as Sunday 17 June 1635, and moved within the margin to match the weekday
      dropped    1 Muharram 949 AH (27 April 1542) and earlier: before the working years
      dropped    1 Muharram 1042 AH (19 July 1632): a Monday, with no Friday within the margin of 2 days
      dropped    1 Muharram 1044 AH (27 June 1634): a Tuesday, with no Friday within the margin of 2 days
      dropped    1 Muharram 1046 AH (5 June 1636) and later: after the working years
      dropped    solar readings: the inscription names a lunar month or year

    """)
}

test "a zero that the scribe left out is supplied, and remarked on" with scenarios {
  files = Files {
    calendars: short_calendars,
    inscriptions: inscriptions_csv(["A,Reza Abbasi,139,,,,", "B,Ali Ashraf,115,,,,lunar"]),
  }

  expect_report(files, """
    A (Reza Abbasi, working 1587 to 1635): dated
      fits       1039 AH / 21 August 1629 to 9 August 1630 (±2 days)
                 a zero is supplied in the year
      dropped    139 AH (9 June 756 to 28 May 757): before the working years
      dropped    1139 AH (29 August 1726 to 18 August 1727) and later: after the working years
      dropped    139 SH (not dated by the solar table): before the working years in any case
      dropped    1039 SH (not dated by the solar table) and later: after the working years in any case

    B (Ali Ashraf, working 1690 to 1740): ambiguous
      fits       1105 AH / 2 September 1693 to 21 August 1694 (±2 days)
                 a zero is supplied in the year
      fits       1115 AH / 17 May 1703 to 5 May 1704 (±2 days)
      fits       1150 AH / 1 May 1737 to 20 April 1738 (±2 days)
                 a zero is supplied in the year
      dropped    1015 AH (9 May 1606 to 27 April 1607) and earlier: before the working years
      dropped    2115 AH (6 August 2673 to 25 July 2674) and later: after the working years
      dropped    solar readings: the inscription names a lunar month or year

    """)
}

test "a lost first digit may be the 1 before a zero that was left out" with scenarios {
  files = Files {
    calendars: short_calendars,
    inscriptions: inscriptions_csv(["A,Workshop,x39,Mehr,1,,"]),
  }

  expect_report(files, """
    A (Workshop, working 1885 to 1945): dated
      fits       1 Mehr 1309 SH / 23 September 1930
                 a zero is supplied in the year
      dropped    1 Mehr 1239 SH (not dated by the solar table) and earlier: before the working years in any case
      dropped    1 Mehr 1339 SH (not dated by the solar table) and later: after the working years in any case
      dropped    lunar readings: the inscription names a solar month or year

    """)
}

test "no zero is supplied for a year that another choice gives outright" with scenarios {
  files = Files {
    calendars: short_calendars,
    inscriptions: inscriptions_csv(["C,Reza Abbasi,139 or 1039,Ramadan,12,,"]),
  }

  expect_report(files, """
    C (Reza Abbasi, working 1587 to 1635): dated
      fits       12 Ramadan 1039 AH / 25 April 1630 (±2 days)
      dropped    12 Ramadan 139 AH (11 February 757): before the working years
      dropped    12 Ramadan 1139 AH (3 May 1727) and later: after the working years
      dropped    solar readings: the inscription names a lunar month or year

    """)
}

// ## Months

test "a month's name holds for its own calendar, and its number for both" with scenarios {
  files = Files {
    calendars: short_calendars,
    inscriptions: inscriptions_csv([
      "B,Workshop,1310,Mehr or Rajab,,,",
      "C,Workshop,1310,7 یا Rajab,,,",
    ]),
  }

  expect_report(files, """
    B (Workshop, working 1885 to 1945): ambiguous
      fits       Rajab 1310 AH / 19 January to 17 February 1893 (±2 days)
      fits       Mehr 1310 SH / 24 September to 23 October 1931

    C (Workshop, working 1885 to 1945): ambiguous
      fits       Rajab 1310 AH / 19 January to 17 February 1893 (±2 days)
      fits       Mehr 1310 SH / 24 September to 23 October 1931

    """)
}

test "any name that contradicts the calendar column is a mistake" with scenarios {
  files = Files {
    calendars: short_calendars,
    inscriptions: inscriptions_csv([
      "A,Reza Abbasi,104x,,,,",
      "B,Reza Abbasi,1039,Rajab or Mehr,,,lunar",
    ]),
  }

  expect_refusal(files, `in.csv:3: "Mehr" isn't a lunar month`)
}

test "the name that contradicts the calendar column is quoted as it was typed" with scenarios {
  files = Files {
    calendars: short_calendars,
    inscriptions: inscriptions_csv(["A,Workshop,1310,7 or Mehr or ربيع,,,solar"]),
  }

  expect_refusal(files, `in.csv:2: "ربيع" isn't a solar month`)
}

test "a weekday may settle which Rabi is meant" with scenarios {
  files = Files {
    calendars: short_calendars,
    inscriptions: inscriptions_csv(["A,Reza Abbasi,1039,Rabi,12,Friday,"]),
  }

  expect_report(files, """
    A (Reza Abbasi, working 1587 to 1635): dated
      fits       12 Rabi II 1039 AH / Friday 30 November 1629
                 reckoned as Thursday 29 November 1629, and moved within the margin to match the weekday
      dropped    12 Rabi I 1039 AH (30 October 1629): a Tuesday, with no Friday within the margin of 2 days
      dropped    solar readings: the inscription names a lunar month or year

    """)
}

test "a bare 1 or 2 beside a Rabi or a Jumada is refused" with scenarios {
  months = each("Jumada 1 or 2", "۱ یا ربیع الثانی")
  files = Files {
    calendars: short_calendars,
    inscriptions: inscriptions_csv([
      "A,Reza Abbasi,1040,Jumada,12,Friday,",
      "B,Reza Abbasi,1040,{months},12,Friday,",
    ]),
  }

  expect_refusal(files, "in.csv:3: \"{months}\" is unclear: write each month's name in full")
}

test "clear choices of month are accepted, as are notes that aren't ditto marks" with scenarios {
  files = Files {
    calendars: short_calendars,
    inscriptions: inscriptions_csv(
      [
        "A,Reza Abbasi,1040,Jumada 1 or Jumada 2,12,Friday,,\"Signed,\nand dated\"",
        `B,Reza Abbasi,1040,Safar or Rabi 1,12,,,", as above"`,
        `C,Reza Abbasi,1040,Rabi II or 5,12,,lunar,""""`,
        "D,Reza Abbasi,1040,2 or 3,12,,lunar,",
      ],
      header: "{columns},notes",
    ),
  }

  expect_report(files, """
    A (Reza Abbasi, working 1587 to 1635): dated
      fits       12 Jumada II 1040 AH / Friday 17 January 1631
                 reckoned as Thursday 16 January 1631, and moved within the margin to match the weekday
      dropped    12 Jumada I 1040 AH (17 December 1630): a Tuesday, with no Friday within the margin of 2 days
      dropped    solar readings: the inscription names a lunar month or year

    B (Reza Abbasi, working 1587 to 1635): ambiguous
      fits       12 Safar 1040 AH / 20 September 1630 (±2 days)
      fits       12 Rabi I 1040 AH / 19 October 1630 (±2 days)
      dropped    solar readings: the inscription names a lunar month or year

    C (Reza Abbasi, working 1587 to 1635): ambiguous
      fits       12 Rabi II 1040 AH / 18 November 1630 (±2 days)
      fits       12 Jumada I 1040 AH / 17 December 1630 (±2 days)
      dropped    solar readings: the inscription names a lunar month or year

    D (Reza Abbasi, working 1587 to 1635): ambiguous
      fits       12 Safar 1040 AH / 20 September 1630 (±2 days)
      fits       12 Rabi I 1040 AH / 19 October 1630 (±2 days)
      dropped    solar readings: the inscription names a lunar month or year

    """)
}

// ## Days and weekdays

test "days and weekdays combine, and no line is given twice" with scenarios {
  files = Files {
    calendars: short_calendars,
    inscriptions: inscriptions_csv(["A,Reza Abbasi,39,Ramadan,13 or 12,Friday OR Monday,"]),
  }

  expect_report(files, """
    A (Reza Abbasi, working 1587 to 1635): ambiguous
      fits       12 Ramadan 1039 AH / Friday 26 April 1630
                 reckoned as Thursday 25 April 1630, and moved within the margin to match the weekday
      fits       13 Ramadan 1039 AH / Friday 26 April 1630
      dropped    12 Ramadan 939 AH (17 April 1533) and earlier: before the working years
      dropped    13 Ramadan 939 AH (18 April 1533) and earlier: before the working years
      dropped    12 Ramadan 1039 AH (25 April 1630): a Thursday, with no Monday within the margin of 2 days
      dropped    13 Ramadan 1039 AH (26 April 1630): a Friday, with no Monday within the margin of 2 days
      dropped    12 Ramadan 1139 AH (3 May 1727) and later: after the working years
      dropped    13 Ramadan 1139 AH (4 May 1727) and later: after the working years
      dropped    solar readings: the inscription names a lunar month or year

    """)
}

test "the 30th of a 29-day lunar month is reckoned as its last day" with scenarios {
  files = Files {
    calendars: short_calendars,
    painters: painters_csv(["Reza Abbasi,1587,1635", "Shafi,1645,1690"]),
    inscriptions: inscriptions_csv([
      "A,Reza Abbasi,1040,Dhu al-Hijja,30,,",
      "B,Reza Abbasi,1040,Dhu al-Hijja,30,Thursday or Friday,",
      "C,Shafi,1054,Shawwal,30,,",
      "D,Reza Abbasi,1039,Dhu al-Hijja,30,,",
      "E,Reza Abbasi,1040,Safar,30 or 29,,",
    ]),
  }

  expect_report(files, """
    A (Reza Abbasi, working 1587 to 1635): dated
      fits       30 Dhu al-Hijja 1040 AH / 29 July 1631 (±2 days)
      dropped    solar readings: the inscription names a lunar month or year

    B (Reza Abbasi, working 1587 to 1635): dated
      fits       30 Dhu al-Hijja 1040 AH / Thursday 31 July 1631
                 reckoned as Tuesday 29 July 1631, and moved within the margin to match the weekday
      dropped    30 Dhu al-Hijja 1040 AH (29 July 1631): a Tuesday, with no Friday within the margin of 2 days
      dropped    solar readings: the inscription names a lunar month or year

    C (Shafi, working 1645 to 1690): no fit
      dropped    30 Shawwal 1054 AH (29 December 1644): before the working years
      dropped    solar readings: the inscription names a lunar month or year

    D (Reza Abbasi, working 1587 to 1635): dated
      fits       30 Dhu al-Hijja 1039 AH / 9 August 1630 (±2 days)
      dropped    solar readings: the inscription names a lunar month or year

    E (Reza Abbasi, working 1587 to 1635): ambiguous
      fits       29 Safar 1040 AH / 7 October 1630 (±2 days)
      fits       30 Safar 1040 AH / 7 October 1630 (±2 days)
      dropped    solar readings: the inscription names a lunar month or year

    """)
}

test "the working years bound a row with no year, and the margin counts at their edge"
    with scenarios {
  files = Files {
    calendars: short_calendars,
    painters: painters_csv(["Reza Abbasi,1587,1635", "Pupil,1630,1631"]),
    inscriptions: inscriptions_csv([
      "A,Pupil,,Ramadan,,Friday,",
      "B,Reza Abbasi,1045,Rajab,23,,",
      "C,Reza Abbasi,1045,Rajab,23,Monday or Tuesday,",
    ]),
  }

  expect_report(files, """
    A (Pupil, working 1630 to 1631): ambiguous
      fits       Ramadan 1039 AH / a Friday from 12 April to 10 May 1630
      fits       Ramadan 1040 AH / a Friday from 4 April to 2 May 1631
      dropped    Ramadan 1038 AH (24 April to 23 May 1629) and earlier: before the working years
      dropped    Ramadan 1041 AH (22 March to 20 April 1632) and later: after the working years
      dropped    solar readings: the inscription names a lunar month or year

    B (Reza Abbasi, working 1587 to 1635): dated
      fits       23 Rajab 1045 AH / 2 January 1636 (±2 days)
                 only the margin brings it within the working years
      dropped    solar readings: the inscription names a lunar month or year

    C (Reza Abbasi, working 1587 to 1635): dated
      fits       23 Rajab 1045 AH / Monday 31 December 1635
                 reckoned as Wednesday 2 January 1636, and moved within the margin to match the weekday
      dropped    23 Rajab 1045 AH (1 January 1636): after the working years
      dropped    solar readings: the inscription names a lunar month or year

    """)
}

// ## Choices in any cell

test "a worn inscription is one row of the catalog, from all of its readings" with scenarios {
  files = Files {
    calendars: short_calendars,
    inscriptions: inscriptions_csv([
      "A,Muin,10x5,,,,",
      "B,Reza Abbasi,1035 or 25 or 1025,جمادی,,,",
    ]),
  }

  expect catalog_of(files)[1..] == [
    [
      "A",
      "Muin",
      "provisional",
      "1045 AH / 17 June 1635 to 4 June 1636 (±2 days)"
        + " or 1055 AH / 27 February 1645 to 16 February 1646 (±2 days)"
        + " or 1065 AH / 11 November 1654 to 30 October 1655 (±2 days)"
        + " or 1075 AH / 25 July 1664 to 13 July 1665 (±2 days)"
        + " or 1085 AH / 7 April 1674 to 27 March 1675 (±2 days)"
        + " or 1095 AH / 20 December 1683 to 7 December 1684 (±2 days)",
      "1635-06-15",
      "1684-12-09",
      "1015 SH to 1075 SH: 7 years not in the solar table",
      "1035 AH (3 October 1625 to 21 September 1626) and earlier: before the working years; "
        + "1005 SH (not dated by the solar table): before the working years in any case; "
        + "1085 SH (not dated by the solar table) and later: after the working years in any case",
    ],
    [
      "B",
      "Reza Abbasi",
      "ambiguous",
      "Jumada I 1025 AH / 17 May to 15 June 1616 (±2 days)"
        + " or Jumada II 1025 AH / 16 June to 14 July 1616 (±2 days)"
        + " or Jumada I 1035 AH / 29 January to 27 February 1626 (±2 days)"
        + " or Jumada II 1035 AH / 28 February to 28 March 1626 (±2 days)",
      "1616-05-15",
      "1626-03-30",
      "",
      "Jumada I 925 AH (11 May to 9 June 1519) and earlier: before the working years; "
        + "Jumada II 925 AH (10 June to 8 July 1519) and earlier: before the working years; "
        + "Jumada I 1125 AH (26 May to 24 June 1713) and later: after the working years; "
        + "Jumada II 1125 AH (25 June to 23 July 1713) and later: after the working years; "
        + "solar readings: the inscription names a lunar month or year",
    ],
  ]
}

test "four choices are allowed, and a fifth is a mistake" with scenarios {
  four = "Reza Abbasi,1039,Rajab,1 or 2 or 3 or 4"
  files = Files {
    calendars: short_calendars,
    inscriptions: inscriptions_csv(["A,{four},,", "B,{four} or 5,,"]),
  }

  expect_refusal(files, `in.csv:3: "1 or 2 or 3 or 4 or 5" has more than 4 choices`)
}

test "a repeated choice counts toward the four" with scenarios {
  files = Files {
    calendars: short_calendars,
    inscriptions: inscriptions_csv([
      "A,Reza Abbasi,1039,Ramadan,12,,",
      "B,Reza Abbasi,1 or 2 or 3 or 4 or 4,Rajab,,,",
    ]),
  }

  expect_refusal(files, `in.csv:3: "1 or 2 or 3 or 4 or 4" has more than 4 choices`)
}

test "the Persian for or may have the Arabic ya, but not the dotless one" with scenarios {
  files = Files {
    calendars: short_calendars,
    inscriptions: inscriptions_csv([
      "A,Reza Abbasi,1039,Rajab يا Shaban,,,",
      "B,Reza Abbasi,1039,Rajab ىا Shaban,,,",
    ]),
  }

  expect_refusal(files, `in.csv:3: "Rajab ىا Shaban" isn't a month`)
}
