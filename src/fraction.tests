fn fraction(numerator: Int, denominator: Int) -> Fraction {
  Fraction.of(Integer.from_int(numerator), Integer.from_int(denominator))
    else panic("it's positive")
}

expect Fraction.of(Integer.from_int(1), Integer.from_int(0)) is none

test "a fraction is compared without rounding" {
  expect fraction(1, 3).compare(0.333333) == 1
  expect fraction(2, 3).compare(0.666667) == -1
  expect fraction(3, 10).compare(0.3) == 0
}

test "a printed fraction is rounded as asked" {
  expect fraction(200, 3).text() == "66.667"
  expect fraction(200, 3).text(:floor) == "66.666"
  expect fraction(100, 3).text(:ceiling) == "33.334"
  expect fraction(1, 3000).text() == "0.000333"
  expect fraction(600, 2).text() == "300"
  expect fraction(0, 7).text() == "0"
}
