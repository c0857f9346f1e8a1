fn complaints(text: Str) -> List<Text> {
  _ = parse(text) catch e { return e.found.map(each => "{each.line}: {each.message}") }
  []
}

test "a sheet is read as a spreadsheet saves it" {
  painters = parse("\u{feff}To, Painter ,from,notes\r\n۱۶۳۵, Reza Abbasi ,1587,\"a, b\"\r\n,,,\r\n")
  expect painters.working_years("reza abbasi") == WorkingYears { from: 1587, to: 1635 }
  expect painters.working_years("Reza") is none
}

test "every mistake is reported with its line" {
  expect complaints(
    "painter,from,to\nA,1600,1600\na,1,2\n,1600,1610\nB,1610,1600\nC,1600,35\nD,,1600\n"
  )
    == [
      `3: "a" is listed twice`,
      "4: the painter has no name",
      "5: the working years end before they begin",
      `6: "35" isn't a Western year from 622 to 9999`,
      `7: "" isn't a Western year from 622 to 9999`,
    ]
}

test "a missing column or a broken row is a mistake" {
  expect complaints("painter,form,to\nA,1600,1610\n") == ["1: there's no column named from"]
  expect complaints("painter,from,to\nA,1600\n")
    == ["2: a row has a different number of cells than the header"]
  expect not complaints("").is_empty()
}
