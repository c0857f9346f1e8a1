// Reads the rows of a CSV file, and gathers the mistakes in all of them.
import csv
import unicode

// What's wrong with one row.
pub data BadRow { message: Text }

// Quotes a cell, or one choice in it, and says what's wrong with it.
pub fn bad_cell(text: Str, complaint: Str) -> BadRow {
  BadRow { message: "\"{text}\" {complaint}" }
}

pub data Mistake { line: Int, message: Text }
pub data Mistakes { found: List<Mistake> }

// Every one of `columns` has to be there, so that a misspelled heading can't hide its evidence.
// Other columns are ignored, and so are rows with nothing in them.
pub fn each_row(text: Str, columns: [Str], handle: fn(csv.Reader) fails BadRow) {
  var found = List<Mistake>()
  {
    var reader = csv.named_reader(text, ',')
    reader.rename_columns(name => name.trim().lower_ascii())
    for column in columns {
      if not reader.names.any(name => name == column) {
        found.push(Mistake { line: 1, message: "there's no column named {column}" })
      }
    }

    has_columns = found.is_empty()
    while has_columns and reader.next() {
      if reader.row.all(content => unicode.trim(content).is_empty()) { continue }
      handle(reader) catch e {
        found.push(Mistake { line: reader.line, message: e.message })
      }
    }
  } catch e {
    found.push(Mistake { line: e.line, message: "{e.kind.message()}" })
  }

  // A ditto mark garbles its row, so nothing else is said of that one.
  dittos = ditto_lines(text)
  found.retain(mistake => not dittos.has(mistake.line))
  for line in dittos { found.push(Mistake { line, message: ditto_message }) }
  found.sort_by(mistake => mistake.line)

  if not found.is_empty() { fail Mistakes { found } }
}

const ditto_message = `a cell runs over several lines, from a " that may be a ditto mark`

// The first line of each row that may have a ditto mark. This reads the file without its column
// names, so as to see the header's cells, and those of a row that's left with too few or too many.
fn ditto_lines(text: Str) -> Set<Int> {
  var lines = Set<Int>()
  if not text.has('"') { return lines }

  var reader = csv.reader(text, ',')
  while reader.next() catch _ { false } {  // Broken CSV is reported by each_row.
    if reader.row.any(content => may_follow_a_ditto(content)) { lines.add(reader.line) }
  }

  lines
}

// CSV takes a ditto mark for an opening quote. That cell then begins with the comma or the line
// break that was meant to end it, and runs on to the next mark.
fn may_follow_a_ditto(content: Str) -> Bool {
  if not content.has('\n') and not content.has('\r') { return false }
  for c in content.chars {
    if c is ',' | '\n' | '\r' { return true }
    if not c.is_space() and unicode.category(c) is not :format { break }
  }

  false
}

pub fn cell(row: csv.Reader, column: Str) -> Str {
  unicode.trim(row.get(column) else panic("each_row was asked to check for this column"))
}

const powers_of_ten = [1, 10, 100, 1000, 10_000]

// Reads up to four digits, which may be Western, Persian or Arabic.
pub fn number(text: Str) -> Int? {
  claim if result is some(value) {
    1 <= text.char_count() <= 4 and 0 <= value < powers_of_ten[text.char_count()]
  }

  digits = text.char_list()
  if not (1 <= digits.size <= 4) { return none }
  var value = 0
  for at, c in digits {
    invariant 0 <= value < powers_of_ten[at]

    value = value * 10 + try unicode.digit_value(c)
  }

  value
}
