test "every listed spelling leads to its own month or weekday" {
  for index in 0..12 {
    for name in lunar_months[index].split(',') { expect month_named(name) == (:lunar, index + 1) }
    for name in solar_months[index].split(',') { expect month_named(name) == (:solar, index + 1) }
  }

  for index, weekday in Weekday.all {
    expect weekday_named(weekday.title) == weekday
    for name in weekdays[index].split(',') { expect weekday_named(name) == weekday }
  }
}

test "case, accents, punctuation and the keyboard's letters don't matter" {
  expect month_named(each("RAMAḌĀN", "رَمَضان")) == (:lunar, 9)
  expect month_named(each("Rabīʿ al-awwal", "rabi' i", "ربيع الأول")) == (:lunar, 3)
  expect month_named("ذو الحجة") == (:lunar, 12)
  expect weekday_named(each("سه\u{200c}شنبه", "se-shanbeh")) == :tuesday
  expect weekday_named("يكشنبه") == :sunday
}

test "a name that's unclear isn't taken for another" {
  expect month_named(each("Rabi", "Jumada", "Rabi III", "Rajab?", "March", "")) is none
  expect weekday_named(each("Fr", "5", "Friday?", "")) is none
}

test "the last letter of Rabi isn't taken for part of its numeral" {
  expect month_named(each("Rab. II", "Rabii I", "Rabii")) is none
}

expect month_title(:lunar, 4) == "Rabi II"
expect month_title(:solar, 12) == "Esfand"
