import ./helpers { digits }
import ./painters

fn entry(row: Str) -> Entry {
  known = painters.parse("painter,from,to\nReza,1587,1635\n")
  parse("id,painter,year,month,day,weekday,calendar\n{row}\n", known)[0]
}

fn complaint(row: Str) -> Text {
  _ = entry(row) catch e { return e.found[0].message }
  "accepted"
}

fn calendars_of(row: Str) -> List<Calendar> {
  entry(row).inscription.versions().map(version => version.calendar)
}

fn lunar(month: Month) -> MonthChoice { MonthChoice { month, calendar: :lunar } }

test "a full row" {
  expect entry("M1,reza,۱۰۴۵,رمضان,١٢,جمعه,Lunar") == Entry {
    id: "M1",
    painter: Painter { name: "reza", working: WorkingYears { from: 1587, to: 1635 } },
    inscription: Inscription {
      years: [digits("1045")],
      months: [lunar(9)],
      days: [12],
      weekdays: [:friday],
      calendar: :lunar,
    },
  }
}

test "leading zeros count as inscribed digits" {
  expect entry("M1,,45,,,,").inscription.years == [digits("45")]
  expect entry("M1,,۰۴۵,,,,").inscription.years == [digits("045")]
  expect entry("M1,,00,,,,").inscription.years == [digits("00")]
  expect entry("M1,,,9,,,").inscription.years == [digits("")]
}

test "an x is one lost digit" {
  expect entry("M1,,{each("10x5", "10X5", "۱۰x۵")},,,,").inscription.years[0].written
    == [1, 0, none, 5]
  expect complaint("M1,,{each("9xxx", "x000", "000x", "0x")},,,,") == "accepted"
}

test "a year needs a digit that can be read, and a whole one has to be possible" {
  lost = each("x", "xX", "xxx", "xxxx")
  expect complaint("M1,,{lost},Rajab,,,") == "\"{lost}\" has no digit that can be read"
  late = each("9xx1", "91xx", "9x5x")
  expect complaint("M1,,{late},,,,") == "\"{late}\" isn't a year from 1 to 9000"
}

test "each choice of year has to be valid alone" {
  expect entry("M1,,1039 or 4x,,,,").inscription.years == [digits("1039"), digits("4x")]
  expect complaint("M1,,1039 or xx,,,,") == `"xx" has no digit that can be read`
  expect complaint("M1,,9001 or 1039,,,,") == `"9001" isn't a year from 1 to 9000`
  expect complaint("M1,,1039 or,,,,") == `"1039 or" isn't a year of one to four digits`
}

test "each choice of month, day and weekday has to be valid alone" {
  expect complaint("M1,,45,Rajab or 13,,,") == `"13" isn't a month`
  expect complaint("M1,,45,7,0 or 1,,") == `"0" isn't a day of a month`
  expect complaint("M1,,45,7,1x,,") == `"1x" isn't a day of a month`
  expect complaint("M1,,45,,1 or 2,,") == "a day needs a month"
  expect complaint("M1,,45,,,Friday or Monday?,") == `"Monday?" isn't a weekday`
  expect complaint("M1,,45,Rajab or 7,,,solar") == `"Rajab" isn't a solar month`
  expect complaint("M1,,45,,,,lunar or solar") == `"lunar or solar" isn't lunar or solar`
}

test "Rabi and Jumada are one choice each, and are lunar" {
  expect entry("M1,,45,Rabi or Jumada or Rajab or Shaban,,,").inscription.months
    == [lunar(3), lunar(4), lunar(5), lunar(6), lunar(7), lunar(8)]
  expect complaint("M1,,45,Rabi,,,solar") == `"Rabi" isn't a solar month`
}

test "a month's name settles the calendar, and its number doesn't" {
  expect calendars_of("M1,,45,Mehr,,,") == [:solar]
  expect calendars_of("M1,,45,7,,,") == [:lunar, :solar]
  expect calendars_of("M1,,45,7,,,solar") == [:solar]
}

test "the digit in a month's name may be Persian or Arabic, like any other" {
  expect entry("M1,,45,Rabi {each("2", "۲", "٢")},,,").inscription.months == [lunar(4)]
  expect entry("M1,,45,Jumada {each("1", "۱", "١")},,,").inscription.months == [lunar(5)]
}

// The months that a cell with these choices stands for, unless it's refused.
fn months_read(choices: [Str]) -> List<MonthChoice>? {
  (entry("A,,45,{choices.join(" or ")},,,") catch _ { return none }).inscription.months
}

test "a number is read as a month of its own, unless it could be the numeral of a name in its cell" {
  numerals = ["1", "2", "01", "002", "۱", "۲", "١", "٢"]
  numbers = numerals[..] + ["3", "۴", "5", "6", "7", "8", "9", "10", "11", "12"][..]

  for other in names.month_spellings() + numbers {
    takes_a_numeral =
      ["Rabi", "Jumada", "Jamadi", "ربیع", "جمادی"].any(stem => other.starts_with(stem))
    for number in numbers {
      orders: List<List<Str>> = [[other, number], [number, other], [other, "Rajab", "9", number]]
      for choices in orders {
        alone = choices.flat_map(choice => months_read([choice]) else panic("it's a month"))
        expected = if takes_a_numeral and numerals.has(number) { none } else { alone }
        expect months_read(choices) == expected
      }
    }
  }
}

test "what can't be read is refused" {
  expect complaint(",,45,,,,") == "the id is blank"
  expect complaint("M1,Rezza,45,,,,") == `"Rezza" isn't among the painters`
  year = each("10450", "-45", "1?45", "4.5", "10x45", "1x?5", "4 x", "4×")
  expect complaint("M1,,{year},,,,") == "\"{year}\" isn't a year of one to four digits"
  expect complaint("M1,,0000,,,,") == `"0000" isn't a year from 1 to 9000`
  expect complaint("M1,,9001,,,,") == `"9001" isn't a year from 1 to 9000`
  expect complaint("M1,,45,13,,,") == `"13" isn't a month`
  expect complaint("M1,,45,1,0,,") == `"0" isn't a day of a month`
  expect complaint("M1,,45,1,33,,") == `"33" isn't a day of a month`
  expect complaint("M1,,45,,12,,") == "a day needs a month"
  expect complaint("M1,,45,,,Fryday,") == `"Fryday" isn't a weekday`
  expect complaint("M1,,45,,,,julian") == `"julian" isn't lunar or solar`
  expect complaint("M1,,45,Mehr,,,lunar") == `"Mehr" isn't a lunar month`
  expect complaint("M1,Reza,,,,,") == "there's no year, month or weekday"
}

test "a row with several mistakes is told of the first, from its id to its calendar" {
  expect complaint(",Nobody,?,13,0,Fr,julian") == "the id is blank"
  expect complaint("M1,Nobody,?,13,0,Fr,julian") == `"Nobody" isn't among the painters`
  expect complaint("M1,,?,13,0,Fr,julian") == `"?" isn't a year of one to four digits`
  expect complaint("M1,,,Rabi or 2 or 13,0,Fr,julian") == `"13" isn't a month`
  expect complaint("M1,,,Rabi or 2,0,Fr,solar")
    == `"Rabi or 2" is unclear: write each month's name in full`
  expect complaint("M1,,,,0,Fr,julian") == `"0" isn't a day of a month`
  expect complaint("M1,,,,1,Fr,julian") == "a day needs a month"
  expect complaint("M1,,,Rajab,1,Fr,{each("julian", "solar")}") == `"Fr" isn't a weekday`
  expect complaint("M1,,,Rajab or Safar,,,solar") == `"Rajab" isn't a solar month`
  expect complaint("M1,,,,,,julian") == `"julian" isn't lunar or solar`
}

test "any text in any cell is read or refused, and never crashes" (column: u8, text: Text) {
  var cells: List<Text> = ["M1", "Reza", "45", "9", "12", "Friday", "lunar"]
  cells[Int(column) % 7] = "\"{text.replace("\"", "\"\"")}\""
  expect not complaint(cells.join(",")).is_empty()
}
