// Every number has a fixed count of decimal places, so that all the arithmetic on them is exact.
pub type Number = Decimal(6)
pub type Amount = Number where it >= 0
pub type Kilograms = Number where it > 0
pub type Percentage = Decimal(4)
pub type Percent = Percentage where 0 <= it <= 100

// The `units` in 1 of a Number, and also in 100 of a Percent.
pub const million = 1_000_000

pub fn number_text(number: Number) -> Text { number.text().without_trailing_zeros() }
