// Works out which years the digits of an inscription could stand for.
import ./months { Year }

pub type Digit = Int where 0 <= it <= 9

// One digit of an inscribed year. It's none if it can't be read.
pub type WrittenDigit = Digit?

// The last digits of a year, as they're written. An inscription with no year has no digits, and
// so matches every year.
pub data YearDigits { written: List<WrittenDigit> } where written.size <= 4

fn could_hold(written: WrittenDigit, digit: Int) -> Bool { written is none or written == digit }

// The ones are at 0, and the thousands at 3. A digit that was left off is as good as lost.
fn YearDigits.digit(self, from_end: Size) -> WrittenDigit {
  if from_end < @written.size { @written[@written.size - 1 - from_end] } else { none }
}

pub fn YearDigits.could_end(self, year: Year) -> Bool {
  // Each digit that can be read is the year's own, when the two are lined up at their ends.
  spec whole = [year / 1000, year / 100 % 10, year / 10 % 10, year % 10]
  claim result == every at in 0..@written.size {
    if @written[at] is some(digit) { digit == whole[4 - @written.size + at] }
  }

  could_hold(@digit(3), year / 1000)
    and could_hold(@digit(2), year / 100 % 10)
    and could_hold(@digit(1), year / 10 % 10)
    and could_hold(@digit(0), year % 10)
}

// Whether the digits are those of a year that begins with 1, less one of its zeros.
spec fn YearDigits.could_lack_a_zero_of(self, year: Year) -> Bool {
  (hundreds, tens, ones) = (year / 100 % 10, year / 10 % 10, year % 10)
  [first, second, third] = @written else return false
  1000 <= year <= 1999
    and could_hold(first, 1)
    and ((hundreds == 0 and could_hold(second, tens) and could_hold(third, ones))
      or (tens == 0 and could_hold(second, hundreds) and could_hold(third, ones))
      or (ones == 0 and could_hold(second, hundreds) and could_hold(third, tens)))
}

// Every year that any of the choices could stand for, from the earliest.
pub fn full_years(choices: [YearDigits]) -> List<Year> {
  claim every year: Year { result.has(year) == could_stand_for(choices, year) }
  claim every later in 0..result.size, earlier in 0..later { result[earlier] < result[later] }

  var all = choices.flat_map(digits => digits.full_years())
  all.sort()
  all.dedup()
  all
}

pub spec fn could_stand_for(choices: [YearDigits], year: Year) -> Bool {
  any digits in choices { digits.could_end(year) or digits.could_lack_a_zero_of(year) }
}

// These are in no order, and may repeat.
fn YearDigits.full_years(self) -> List<Year> {
  claim every year: Year {
    result.has(year) == (@could_end(year) or @could_lack_a_zero_of(year))
  }

  var all = years_like(@digit(3), @digit(2), @digit(1), @digit(0))
  if @written is [first, second, third] and could_hold(first, 1) {
    all.append(years_like(1, 0, second, third))
    all.append(years_like(1, second, 0, third))
    all.append(years_like(1, second, third, 0))
  }

  all
}

// Builds the years up a digit at a time, since trying all 9,000 for each row would be slow.
fn years_like(
  thousands: WrittenDigit,
  hundreds: WrittenDigit,
  tens: WrittenDigit,
  ones: WrittenDigit,
) -> List<Year> {
  claim every year: Year {
    result.has(year)
      == (could_hold(thousands, year / 1000)
        and could_hold(hundreds, year / 100 % 10)
        and could_hold(tens, year / 10 % 10)
        and could_hold(ones, year % 10))
  }

  millennia = with_digit([0], thousands)
  centuries = with_digit(millennia, hundreds)
  decades = with_digit(centuries, tens)
  with_digit(decades, ones).filter_map(number => Year.of(number))
}

// Writes each digit that the written one could be after each of the numbers.
fn with_digit(numbers: [Int], written: WrittenDigit) -> List<Int> {
  require every number in numbers { 0 <= number < 1000 }
  claim every longer: Int {
    result.has(longer)
      == (longer >= 0 and numbers.has(longer / 10) and could_hold(written, longer % 10))
  }

  if written is some(digit) { return numbers.map(number => number * 10 + digit) }
  var longer_numbers = List<Int>()
  longer_numbers.reserve(numbers.size * 10)
  for at, number in numbers {
    for digit in 0..10 {
      invariant every longer: Int {
        longer_numbers.has(longer)
          == (longer >= 0 and numbers[..at].has(longer / 10)
            or number * 10 <= longer < number * 10 + digit)
      }

      longer_numbers.push(number * 10 + digit)
    }
  }

  longer_numbers
}
