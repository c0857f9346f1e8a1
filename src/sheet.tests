import ./helpers { complaints }

// The rows that are read, or none if the file is refused.
fn rows_read(text: Str) -> List<List<Text>>? {
  var rows = List<List<Text>>()
  each_row(text, [], row => rows.push(row.row)) catch _ { return none }
  rows
}

// Two marks on one line just quote what's between them. If the header and every row lose as many
// cells in that way, the file is sound CSV, in which each row still has only its own text.
fn each_by_itself(lines: [Text]) -> List<List<Text>>? {
  var rows = List<List<Text>>()
  for line in lines {
    rows.append(csv.rows(line, ',') catch _ { return none })
  }

  if rows.any(cells => cells.size != rows[0].size) { return none }
  rows.split_off(1)
}

type Typed = word | note | ditto

// Tries every sheet of three lines and three columns, of which the first line is the header.
test "a sheet is read with all of its rows and their own cells, or refused for a ditto mark" {
  ending = each("\n", "\r\n")
  unseen = each("", " ", "\t\u{a0}", "\u{200f}")  // This follows the first ditto mark.
  for layout in 0..3.pow(9) {
    var typed = List<Text>(), meant = List<Text>(), has_ditto = false
    for at in 0..9 {
      (written, content) = match Typed.all[layout / 3.pow(at) % 3] {
        :word => ("w{at}", "w{at}")
        :note => ("\"n{at},{ending}more\"", "n{at},{ending}more")
        :ditto => {
          mark = if has_ditto { "\"" } else { "\"{unseen}" }
          has_ditto = true
          (mark, mark)
        }
      }

      typed.push(written)
      meant.push(content)
    }

    lines = typed.chunks(3).map(cells => "{cells.join(",")}{ending}")
    text = lines.join("")
    rows = meant[3..].chunks(3).map(cells => copy cells)
    expect (text, rows_read(text)) == (text, if has_ditto { each_by_itself(lines) } else { rows })
  }
}

// A row is refused if its first cell is "bad".
fn read_sheet(text: Str) {
  each_row(text, ["a"], row => {
    if cell(row, "a") == "bad" { fail BadRow { message: "it's bad" } }
  })
}

test "two marks on one row leave it too short, unless the header has them too" {
  expect complaints(read_sheet, "a,b,c\n1,\",\"\n")
    == ["2: a row has a different number of cells than the header"]
  expect rows_read("\",\",c\n\",\",1\n\",\",2\n") == [[",", "1"], [",", "2"]]
}

test "a cell that's one line, or begins with anything else, isn't taken for a ditto mark" {
  note = each(", as above", ",", "\"", "Signed,\nand dated", " Signed\n, dated\n", "\"Reza\"\n")
  expect rows_read("a,b\n1,\"{note.replace("\"", "\"\"")}\"\n") == [["1", note]]
}

test "a ditto mark is named by its row's first line, even if the row has no other text" {
  row = each("\"one\ntwo\",\"\n2,\"", ",\"\n\"", "1,\" \r2,\"")
  expect complaints(read_sheet, "a,b\n\n{row}\n") == ["3: {ditto_message}"]
}

test "ditto marks in different columns aren't just called a row of the wrong length" {
  expect complaints(read_sheet, "a,b\n{each("\",1\n2,\"", "1,\"\n\",2")}\n")
    == ["2: {ditto_message}"]
}

test "ditto marks are reported in order among the other mistakes" {
  expect complaints(read_sheet, "a,b\nbad,1\nbad,\"\n2,\"\nbad,3\n4,\"\n5,\"\n6,\"\n") == [
    "2: it's bad",
    "3: {ditto_message}",
    "5: it's bad",
    "6: {ditto_message}",
    "8: a quote isn't closed",
  ]
}
