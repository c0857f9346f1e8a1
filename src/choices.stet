// Splits a cell such as "Rajab or Shaban" into its choices.
import unicode
import ./sheet { bad_cell }

const max_choices = 4

// A blank cell has none.
pub fn split(cell: Str) -> List<Str> {
  if cell.is_empty() { return [] }

  var choices = List<Str>(), choice_start = 0, word_start = 0
  for (at, c) in unicode.char_indices(cell) {
    if not c.is_space() { continue }

    // A joiner needs a space before it too, or the name "Or dibehesht" would be split.
    if word_start > 0 and is_joiner(cell[word_start..at]) {
      choices.push(unicode.trim(cell[choice_start..word_start]))
      choice_start = at
    }

    word_start = at + c.utf8_size()
  }

  choices.push(unicode.trim(cell[choice_start..]))
  if choices.has("") { fail bad_cell(cell, "has an empty choice") }
  if choices.size > max_choices { fail bad_cell(cell, "has more than {max_choices} choices") }

  choices
}

// The last is the Persian word as it's typed on an Arabic keyboard. `keyboards.persian_form` would
// let in the dotless letter too, which isn't accepted here.
fn is_joiner(word: Str) -> Bool { word.equals_no_case_ascii("or") or word is "یا" | "يا" }
