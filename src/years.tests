import ./helpers { digits }

fn years_of(written: Str) -> List<Year> { full_years([digits(written)]) }

test "a shortened year has lost its leading digits" {
  expect years_of("1045") == [1045]
  expect years_of("045")[..3] == [45, 1045, 2045]
  expect years_of("00")[..2] == [100, 200]
  expect years_of("").size == 9000
}

test "a lost digit may be any digit, and keeps the others in their positions" {
  expect years_of("10x5") == List.filled_by(10, tens => 1005 + 10 * tens)
  expect years_of("4x")[8..12] == [48, 49, 140, 141]
  expect years_of("x045") == years_of("045")
}

test "a lost digit never leads outside the years 1 to 9000" {
  expect years_of("000x") == [1, 2, 3, 4, 5, 6, 7, 8, 9]
  expect years_of("9xxx") == [9000]
  expect years_of("9xx1").is_empty()
}

test "three digits that begin with 1 may have had a zero anywhere after it" {
  expect years_of("139")[..6] == [139, 1039, 1139, 1309, 1390, 2139]
  expect years_of("100")[..4] == [100, 1000, 1100, 2100]
  expect years_of("110")[..5] == [110, 1010, 1100, 1110, 2110]
  expect years_of(each("x39", "1x9", "13x", "xx9")).has(1309)
}

test "no other year gets a zero" {
  expect years_of("239")[..4] == [239, 1239, 2239, 3239]
  expect not years_of("x39").has(2309)
  expect not years_of("13").has(each(103, 130, 1003, 1030, 1300))
  expect years_of("0139") == [139]
}

test "the years of several choices are merged, in order and each once" {
  expect full_years([digits("1035"), digits("25"), digits("1025")])[9..13]
    == [925, 1025, 1035, 1125]
}
