import ./helpers { digits }

test "a shortened year has lost its leading digits" {
  expect digits("1045").full_years() == [1045]
  expect digits("045").full_years()[..3] == [45, 1045, 2045]
  expect digits("00").full_years()[..2] == [100, 200]
  expect digits("").full_years().size == 9000
}

test "a lost digit may be any digit, and counts as a place" {
  expect digits("10x5").full_years() == List.filled_by(10, tens => 1005 + 10 * tens)
  expect digits("4x").full_years()[8..12] == [48, 49, 140, 141]
  expect digits("x045").full_years() == digits("045").full_years()
}

test "a lost digit never leads outside the years 1 to 9000" {
  expect digits("000x").full_years() == [1, 2, 3, 4, 5, 6, 7, 8, 9]
  expect digits("9xxx").full_years() == [9000]
  expect digits("9xx1").full_years().is_empty()
}
