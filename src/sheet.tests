// The rows that are read, or none if the file is refused.
fn rows_read(text: Str) -> List<List<Text>>? {
  var rows = List<List<Text>>()
  each_row(text, [], row => rows.push(row.row)) catch _ { return none }
  rows
}

type Typed = word | note | ditto

// Tries every sheet of three lines and three columns, of which the first line is the header.
test "a sheet is read with all of its rows and their own cells, or refused for a ditto mark" {
  ending = each("\n", "\r\n")
  unseen = each("", " ", "\t\u{a0}", "\u{200f}")  // This follows the first ditto mark.
  for layout in 0..3.pow(9) {
    var typed = List<Text>(), meant = List<Text>(), has_ditto = false
    for at in 0..9 {
      (written, content) = match Typed.all[layout / 3.pow(at) % 3] {
        :word => ("w{at}", "w{at}")
        :note => ("\"n{at},{ending}more\"", "n{at},{ending}more")
        :ditto => {
          mark = if has_ditto { "\"" } else { "\"{unseen}" }
          has_ditto = true
          (mark, mark)
        }
      }

      typed.push(written)
      meant.push(content)
    }

    text = typed.chunks(3).map(cells => "{cells.join(",")}{ending}").join("")
    rows = meant[3..].chunks(3).map(cells => copy cells)
    expect (text, rows_read(text)) == (text, if has_ditto { none } else { rows })
  }
}
