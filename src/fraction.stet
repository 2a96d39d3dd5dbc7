// Exact fractions. They're compared as they are, and only rounded to be printed.
import big { Integer }
import ./numbers { Number, million }

// It's never negative. It isn't kept in lowest terms, so use `compare` and not `==`.
pub type Fraction { pub readonly numerator: Integer, pub readonly denominator: Integer }
  claim @numerator.value() >= 0 and @denominator.value() > 0

// Returns none unless the denominator is positive.
pub fn Fraction.of(take numerator: Integer, take denominator: Integer) -> Fraction? {
  require not numerator.negative

  claim (result is not none) == ((old denominator).value() > 0)
  claim if result is some(made) {
    made.numerator == old numerator and made.denominator == old denominator
  }

  if denominator.compare(Integer.from_int(0)) <= 0 { return none }
  Fraction { numerator, denominator }
}

// Returns -1, 0 or 1, as this is less than, equal to or more than `number`.
pub fn Fraction.compare(self, number: Number) -> Int {
  claim (result < 0) == (@numerator.value() * 1_000_000 < number.units * @denominator.value())
  claim (result > 0) == (@numerator.value() * 1_000_000 > number.units * @denominator.value())

  @numerator.mul_int(million).compare(@denominator.mul_int(number.units))
}

// Prints up to three decimal places, or six if it's below 1, as a trace nutrient may be.
pub fn Fraction.text(self, rounding: Round = :half_even) -> Text {
  places = if @numerator.compare(@denominator) < 0 { 6 } else { 3 }
  scaled = @numerator.mul_int(Int(10).pow(places)).div_rounded(@denominator, rounding)
    else panic("the denominator is positive")
  digits = scaled.decimal().pad_start(places + 1, '0')
  point = digits.size - places
  "{digits[..point]}.{digits[point..]}".without_trailing_zeros()
}
