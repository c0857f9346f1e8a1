import ./helpers { digits }

test "a shortened year has lost its leading digits" {
  expect digits("1045").full_years() == [1045]
  expect digits("045").full_years()[..3] == [45, 1045, 2045]
  expect digits("00").full_years()[..2] == [100, 200]
  expect digits("").full_years().size == 9000
}

test "a lost digit may be any digit, and counts as a place" {
  expect digits("10x5").full_years() == List.filled_by(10, tens => 1005 + 10 * tens)
  expect digits("4x").full_years()[8..12] == [48, 49, 140, 141]
  expect digits("x045").full_years() == digits("045").full_years()
}

test "a lost digit never leads outside the years 1 to 9000" {
  expect digits("000x").full_years() == [1, 2, 3, 4, 5, 6, 7, 8, 9]
  expect digits("9xxx").full_years() == [9000]
  expect digits("9xx1").full_years().is_empty()
}

test "three places that begin with 1 may have had a zero anywhere after it" {
  expect digits("139").full_years()[..6] == [139, 1039, 1139, 1309, 1390, 2139]
  expect digits("100").full_years()[..4] == [100, 1000, 1100, 2100]
  expect digits("110").full_years()[..5] == [110, 1010, 1100, 1110, 2110]
  expect digits(each("x39", "1x9", "13x", "xx9")).full_years().has(1309)
}

test "no other year gets a zero" {
  expect digits("239").full_years()[..4] == [239, 1239, 2239, 3239]
  expect not digits("x39").full_years().has(2309)
  expect not digits("13").full_years().has(each(103, 130, 1003, 1030, 1300))
  expect digits("0139").full_years() == [139]
}
