import ./sheet { BadRow }

test "choices are joined by or, in any case, or by its Persian" {
  expect split("Rabi I {each("or", "OR", "oR", "یا", "يا")} Rabi II") == ["Rabi I", "Rabi II"]
  expect split("1  or\u{a0}2 یا 3 Or 4") == ["1", "2", "3", "4"]
}

test "a joiner needs a space on each side" {
  cell = each("Mordad", "Or dibehesht", "1or2", "1 or2", "1or 2", "1 or", "or 2", "or")
  expect split(cell) == [cell]
  expect split("").is_empty()
}

test "an empty choice or a fifth is a mistake" {
  gap = each("1 or or 2", "1 or  یا 2")
  expect split(gap) fails BadRow { message: "\"{gap}\" has an empty choice" }
  five = each("1 or 2 or 3 or 4 or 5", "1 or 2 or 3 or 4 or 4")
  expect split(five) fails BadRow { message: "\"{five}\" has more than 4 choices" }
}
