// An Arabic keyboard and a Persian one type different characters for two letters that look alike.

// Any other character is left as it is.
pub fn persian_form(c: Char) -> Char {
  match c {
    'ي' | 'ى' => 'ی'
    'ك' => 'ک'
    else => c
  }
}
