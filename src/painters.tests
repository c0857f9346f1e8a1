import ./helpers { complaints }

test "a sheet is read as a spreadsheet saves it" {
  painters = parse("\u{feff}To, Painter ,from,notes\r\n۱۶۳۵, Reza Abbasi ,1587,\"a, b\"\r\n,,,\r\n")
  expect painters.working_years("reza abbasi") == WorkingYears { from: 1587, to: 1635 }
  expect painters.working_years("Reza") is none
}

test "every mistake is reported with its line" {
  expect complaints(
    parse,
    "painter,from,to\nA,1600,1600\na,1,2\n,1600,1610\nB,1610,1600\nC,1600,35\nD,,1600\n"
      + "E,621 CE,1600\nF,1380 CE,1410\nG,1380 AH,1600\n",
  )
    == [
      `3: "a" is listed twice`,
      "4: the painter has no name",
      "5: the working years end before they begin",
      `6: "35" may be a Hijri year: add CE if it's a Western year from 622 to 1449`,
      `7: "" isn't a Western year from 622 to 9999`,
      `8: "621 CE" isn't a Western year from 622 to 9999`,
      `9: "1410" may be a Hijri year: add CE if it's a Western year from 622 to 1449`,
      `10: "1380 AH" isn't a Western year from 622 to 9999`,
    ]
}

test "a missing column or a broken row is a mistake" {
  expect complaints(parse, "painter,form,to\nA,1600,1610\n") == ["1: there's no column named from"]
  expect complaints(parse, "painter,from,to\nA,1600\n")
    == ["2: a row has a different number of cells than the header"]
  expect not complaints(parse, "").is_empty()
}

test "a painter whose row has a ditto mark still counts as listed" {
  text = "painter,from,to,notes\nA,1600,1610,\"\nB,1600,1610,\"\nA,1700,1710,\n"
  expect complaints(parse, text) == [
    `2: a cell runs over several lines, from a " that may be a ditto mark`,
    `4: "A" is listed twice`,
  ]
}

// The working years that these two cells give, unless they're refused.
fn years_read(from: Str, to: Str) -> WorkingYears? {
  painters = parse("painter,from,to\nA,{from},{to}\n") catch _ { return none }
  painters.working_years("A")
}

// By January 2027, the lunar calendar had reached 1448, and the solar one 1405.
type PastHijriYear = Int where 1 <= it <= 1448

test "no Hijri year so far is taken for a Western one, at either end" (year: PastHijriYear) {
  era = each("", " AH", " SH")
  expect years_read("{year}{era}", "1635") is none
  expect years_read("622 CE", "{year}{era}") is none
}

test "every year is read as itself, from 622 with CE and from 1450 without" {
  (era, least) = each(("", 1450), (" CE", 622), (" ce", 622), (" Ce", 622), (" cE", 622))
  zero = each('0', '۰', '٠')
  for year in 0..=10_000 {
    var written = ""
    for digit in "{year}".bytes {
      written.push_char(Char.of(u32(Int(zero) + Int(digit - '0'))) else panic("it's a digit"))
    }

    expect years_read("{written}{era}", "{written}{era}")
      == if least <= year <= 9999 { WorkingYears { from: year, to: year } } else { none }
  }
}

test "nothing else may come before or after a year" {
  year = each(1380, 1587)
  other = each(" AD", " BCE", " AH", " C.E.", " C", "CE", "  CE", " CE CE", " CE?", " or so")
  expect years_read("{year}{other}", "1635") is none
  expect years_read("622 CE", "{year}{other}") is none
  expect years_read("CE {year}", "1635") is none
  expect years_read("CE", "1635") is none
}

// Each entry has the ways to type one letter or sign. A hamza or an accent may be typed apart.
const typed_forms = [
  "ی ي ى",
  "ک ك",
  "' ‘ ’",
  "ئ ي\u{654} ی\u{654} ى\u{654}",
  "a A",
  "ā Ā a\u{304}",
  "ه",
  "ة",
  "ے",
  "گ",
  "ʿ",
  "ʼ",
  "`",
  "-",
  "\u{200c}",
]

test "two names are one painter exactly when only their case or their keyboard differs" {
  name = each("_", "_x", "x_x", "_ _")
  forms =
    typed_forms.flat_map(entry => entry.split(' ').map(form => (entry, name.replace("_", form))))
  for (listed_letter, listed) in forms {
    file = "painter,from,to\n{listed},1587,1635\n"
    for (letter, typed) in forms {
      is_same = letter == listed_letter
      expect parse(file).working_years(typed)
        == if is_same { WorkingYears { from: 1587, to: 1635 } } else { none }
      expect complaints(parse, "{file}{typed},1690,1740\n")
        == if is_same { ["3: \"{typed}\" is listed twice"] } else { [] }
    }
  }
}
