fn ratio(low_numerator: i128, high_numerator: i128, denominator: i128) -> RatioBounds {
  RatioBounds { low_numerator, high_numerator, denominator }
}

test "bounds that meet are written once" {
  expect "{Bounds { low: 3, high: 3 }}" == "3"
  expect "{Bounds { low: 3, high: 5 }}" == "3 to 5"
  expect "{ratio(1, 1, 4)}" == "0.2500"
}

test "a ratio's text is rounded outward" {
  expect ratio(2, 2, 3).percent() == "66.6% to 66.7%"
  expect ratio(1, 1, 3).decimal(2) == "0.33 to 0.34"
  expect ratio(0, 7, 7).percent(0) == "0% to 100%"
  expect ratio(1, 1, 1 << 40).decimal() == "0.0000 to 0.0001"
}

test "the largest ratio can be written with the most places" {
  most = i128.max_value()
  expect ratio(most - 1, most, most).percent(16) == "99.9999999999999999% to 100.0000000000000000%"
}

test "a ratio converts to floats" {
  expect ratio(1, 3, 4).low() == 0.25 and ratio(1, 3, 4).high() == 0.75
}
