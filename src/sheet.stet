// Reads the rows of a CSV file, and gathers the mistakes in all of them.
import csv
import unicode

// What's wrong with one row.
pub data BadRow { message: Text }

// Quotes a cell, or one choice in it, and says what's wrong with it.
pub fn bad_cell(text: Str, complaint: Str) -> BadRow {
  BadRow { message: "\"{text}\" {complaint}" }
}

pub data Mistake { line: Int, message: Text }
pub data Mistakes { found: List<Mistake> }

// Every one of `columns` has to be there, so that a misspelled heading can't hide its evidence.
// Other columns are ignored, and so are rows with nothing in them.
pub fn each_row(text: Str, columns: [Str], handle: fn(csv.Reader) fails BadRow) {
  var findings = Findings(ditto_lines(text))
  read_rows(text, columns, edit findings, handle) catch e {
    findings.add(e.line, "{e.kind.message()}")
  }

  if not findings.mistakes.is_empty() {
    findings.mistakes.sort_by(mistake => mistake.line)
    fail Mistakes { found: findings.mistakes }
  }
}

// Goes on after a bad row, and only fails if the CSV itself is broken.
fn read_rows(
  text: Str,
  columns: [Str],
  edit findings: Findings,
  handle: fn(csv.Reader) fails BadRow,
) {
  var reader = csv.named_reader(text, ',')
  reader.rename_columns(name => name.trim().lower_ascii())
  missing = columns.filter(column => not reader.names.any(name => name == column))
  for column in missing { findings.add(1, "there's no column named {column}") }
  if not missing.is_empty() { return }

  while reader.next() {
    if reader.row.all(content => unicode.trim(content).is_empty()) { continue }
    handle(reader) catch e { findings.add(reader.line, e.message) }
  }
}

// The mistakes found so far in one file, which begin with its ditto marks.
type Findings { dittos: Set<Int>, mistakes: List<Mistake> }

const ditto_message = `a cell runs over several lines, from a " that may be a ditto mark`

fn Findings.new(take dittos: Set<Int>) -> Findings {
  Findings { mistakes: dittos.map(line => Mistake { line, message: ditto_message }), dittos }
}

// A ditto mark garbles its row, so nothing else is said of that one.
fn Findings.add(edit self, line: Int, take message: Text) {
  if not @dittos.has(line) { @mistakes.push(Mistake { line, message }) }
}

// The first line of each row that may have a ditto mark. This reads the file without its column
// names, so as to see the header's cells, and those of a row that's left with too few or too many.
fn ditto_lines(text: Str) -> Set<Int> {
  var lines = Set<Int>()
  if not text.has('"') { return lines }

  var reader = csv.reader(text, ',')
  while reader.next() catch _ { false } {  // Broken CSV is reported by read_rows.
    if reader.row.any(content => may_follow_a_ditto(content)) { lines.add(reader.line) }
  }

  lines
}

// CSV takes a ditto mark for an opening quote. That cell then begins with the comma or the line
// break that was meant to end it, and runs on to the next mark.
fn may_follow_a_ditto(content: Str) -> Bool {
  if not content.has('\n') and not content.has('\r') { return false }
  for c in content.chars {
    if c is ',' | '\n' | '\r' { return true }
    if not c.is_space() and unicode.category(c) is not :format { break }
  }

  false
}

pub fn cell(row: csv.Reader, column: Str) -> Str {
  unicode.trim(row.get(column) else panic("each_row was asked to check for this column"))
}

const powers_of_ten = [1, 10, 100, 1000, 10_000]

// Reads up to four digits, which may be Western, Persian or Arabic.
pub fn number(text: Str) -> Int? {
  claim if result is some(value) {
    1 <= text.char_count() <= 4 and 0 <= value < powers_of_ten[text.char_count()]
  }

  digits = text.char_list()
  if not (1 <= digits.size <= 4) { return none }
  var value = 0
  for at, c in digits {
    invariant 0 <= value < powers_of_ten[at]

    value = value * 10 + try unicode.digit_value(c)
  }

  value
}
