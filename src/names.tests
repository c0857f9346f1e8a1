test "every listed spelling leads to its own month or weekday" {
  for index in 0..12 {
    for name in lunar_months[index].split(',') { expect month_named(name) == (:lunar, index + 1) }
    for name in solar_months[index].split(',') { expect month_named(name) == (:solar, index + 1) }
  }

  for index, weekday in Weekday.all {
    expect weekday_named(weekday.title) == weekday
    for name in weekdays[index].split(',') { expect weekday_named(name) == weekday }
  }
}

test "case, accents, hyphens and the keyboard's letters don't matter" {
  expect month_named(each("RAMAḌĀN", "رَمَضان")) == (:lunar, 9)
  expect month_named(each("Rabīʿ al-awwal", "rabi' i", "ربيع الأول")) == (:lunar, 3)
  expect month_named("ذو الحجة") == (:lunar, 12)
  expect weekday_named(each("سه\u{200c}شنبه", "se-shanbeh")) == :tuesday
  expect weekday_named("يكشنبه") == :sunday
}

test "the signs that belong to a spelling aren't taken for a gap" {
  expect month_named(each("Dhū’l-Ḥijja", "Dhu-'l-Hijja", "Dhu ‘l–Hijja")) == (:lunar, 12)
  expect month_named(each("Sha`ban", "Sha´bān", "شعبـــان", "\u{200f}شعبان")) == (:lunar, 8)
  expect weekday_named("Fri.") == :friday
}

test "a name that's unclear isn't taken for another" {
  expect month_named(each("Rabi", "Jumada", "Rabi III", "Rajab?", "March", "")) is none
  expect weekday_named(each("Fr", "5", "Friday?", "")) is none
}

test "Rabi or Jumada alone is either of two months, unless it has a gap or a doubt" {
  expect lunar_months_sharing(each("Rabi", "RABĪʿ", "ربیع", "ربيع")) == [3, 4]
  expect lunar_months_sharing(each("Jumada", "jamadi", "جمادی", "جمادى")) == [5, 6]
  expect lunar_months_sharing(each("Rabi I", "Rabi?", "Rabi...", "Rabi-", "Rab", "Juma")) is none
}

test "the last letter of Rabi isn't taken for part of its numeral" {
  expect month_named(each("Rab. II", "Rabii I", "Rabii")) is none
  expect month_named(each("Rabi-II", "Rabi\u{a0}II", "Rabīʿ Ⅱ", "Rabi II.", "Rabi2")) == (:lunar, 4)
}

test "a name that's partly lost or in doubt isn't read as a certain one" {
  expect weekday_named(each("[...]shanbeh", "…شنبه", "ـشنبه", "-shanbeh")) is none
  expect month_named(each("Rabi I[...]", "Jumada […]I", "[Rajab]", "~Rajab", "رجب⸮")) is none
}

fn spellings_in(names: [Str]) -> List<Str> { names.flat_map(name => name.split(',').list()) }

// The names that settle one month or one weekday.
fn certain_spellings() -> List<Str> {
  spellings_in(lunar_months) + spellings_in(solar_months) + spellings_in(weekdays)
}

// Every name that a month cell may hold.
pub fn month_spellings() -> List<Str> {
  shared_names = SharedName.all.map(name => name.spellings)
  spellings_in(lunar_months) + spellings_in(shared_names) + spellings_in(solar_months)
}

fn is_taken_for_another(typed: Str, meant: Str) -> Bool {
  (month_named(typed) is not none and month_named(typed) != month_named(meant))
    or (lunar_months_sharing(typed) is some(pair)
      and not pair.any(month => month_named(meant) == (:lunar, month)))
    or (weekday_named(typed) is not none and weekday_named(typed) != weekday_named(meant))
}

// Ways to misspell a word by one letter, or to cut it short.
fn slips_in(word: Str) -> List<Text> {
  var slips = List<Text>()
  for (at, c) in unicode.char_indices(word) {
    (before, rest, after) = (word[..at], word[at..], word[at + c.utf8_size()..])
    slips.append([before + after, "{before}{c}{rest}", "{before}{c}."])
    for other in "aeiouy".chars {
      slips.append(["{before}{other}{after}", "{before}{c}{other}{after}"])
    }
  }

  slips
}

test "a misspelled or abbreviated name is never taken for another" {
  var misread = List<Text>()
  for name in certain_spellings() {
    for word in name.words() {
      if word is "I" | "II" | "1" | "2" { continue }  // Another numeral is another month.
      for slip in slips_in(word) {
        typed = name.replace(word, slip)
        if is_taken_for_another(typed, name) { misread.push_unique(typed) }
      }
    }
  }

  expect misread == []
}

test "a name with a marked gap is never taken for another, whatever was lost" {
  gap = each("[...]", "[ ]", "(…)", "...", "…", "--", "—", "*", "_", "?", "\u{fffd}")
  var misread = List<Text>()
  for name in certain_spellings() {
    for (first, _) in unicode.char_indices(name) {
      for (at, last) in unicode.char_indices(name[first..]) {
        typed = "{name[..first]}{gap}{name[first + at + last.utf8_size()..]}"
        if is_taken_for_another(typed, name) { misread.push_unique(typed) }
      }
    }
  }

  expect misread == []
}

// Catalogers have their own signs for a gap or a doubt, so this tries all that Unicode has.
test "the only signs that may stand beside a name are apostrophes and a final period" {
  for code in 0..=0x10_ffff {
    c = Char.of(u32(code)) else continue
    if not unicode.is_punctuation_or_symbol(c) and c != 'ـ' { continue }

    // Some signs, such as ´, are just an accent on a space.
    sign = unicode.nfkd("{c}")
    if sign.starts_with(" ") or sign is "'" | "`" | "‘" | "’" { continue }
    expect weekday_named("{sign}shanbeh") is none
    if sign != "." { expect month_named("Safar{sign}") is none }
  }
}

expect month_title(:lunar, 4) == "Rabi II"
expect month_title(:solar, 12) == "Esfand"
