// Runs of weights, in whole milligrams. A milligram is the least by which two weights can differ.
import big { Integer }

pub type Milligrams = Int where it >= 0

// Includes both ends. It's empty if `least` is above `most`.
pub data Span { least: Milligrams, most: Milligrams }

pub fn Span.empty() -> Span { Span { least: 1, most: 0 } }

pub fn Span.is_empty(self) -> Bool { @least > @most }

pub spec fn Span.has(self, weight: Int) -> Bool { @least <= weight <= @most }

pub fn Span.overlap(self, other: Span) -> Span {
  Span { least: max(@least, other.least), most: min(@most, other.most) }
}

// Moves each end inward to a multiple of `step`.
pub fn Span.in_steps_of(self, step: Int) -> Span {
  require step > 0

  claim result.is_empty() or (result.least % step == 0 and result.most % step == 0)
  claim result.is_empty() or (@has(result.least) and @has(result.most))
  claim every weight in @least..=@most {
    if weight % step == 0 { result.has(weight) }
  }

  most = @most - @most % step
  if most < @least { return Span.empty() }
  Span { least: @least.round_up(step), most }
}

// This compares, since the proofs know more about that than about an Integer's sign.
pub fn is_negative(figure: Integer) -> Bool { figure.compare(Integer.from_int(0)) < 0 }

// A figure goes in a straight line from `first` at a weight of 0 to `last` at `total`.
pub spec fn is_not_negative(first: Int, last: Int, total: Int, weight: Int) -> Bool {
  opaque
  first * (total - weight) + last * weight >= 0
}

// Returns the weights at which the straight line from `first` at 0 to `last` at `total` is at least
// 0.
pub fn where_not_negative(first: Integer, last: Integer, total: Milligrams) -> Span {
  require total > 0

  claim result.most <= total
  claim every weight in 0..=total {
    result.has(weight) == is_not_negative(first.value(), last.value(), total, weight)
  }

  match (is_negative(first), is_negative(last)) {
    (false, false) => Span { least: 0, most: total }
    (false, true) => Span { least: 0, most: reach(first, last, total) }
    (true, false) => Span { least: total - reach(last, first, total), most: total }
    (true, true) => Span.empty()
  }
}

// Returns how far the line can be followed from `start` before it's negative.
fn reach(start: Integer, end: Integer, total: Milligrams) -> Milligrams {
  proved require start.value() >= 0 and end.value() < 0

  claim result <= total
  claim every weight in 0..=total {
    (weight <= result) == is_not_negative(start.value(), end.value(), total, weight)
      and (weight >= total - result) == is_not_negative(end.value(), start.value(), total, weight)
  }

  crossing = start.mul_int(total).div_rem_floor(start.sub(end)) else panic("the ends differ")
  crossing.quotient.to_int() else panic("it's at most the total")
}
