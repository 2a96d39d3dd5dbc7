// Runs of weights, in whole milligrams. A milligram is the least by which two weights can differ.
import big { Integer }

pub type Milligrams = Int where it >= 0

// Includes both ends. It's empty if `least` is above `most`.
pub data Span { least: Milligrams, most: Milligrams }

pub const no_weights = Span { least: 1, most: 0 }

pub fn Span.is_empty(self) -> Bool { @least > @most }

pub fn Span.overlap(self, other: Span) -> Span {
  Span { least: max(@least, other.least), most: min(@most, other.most) }
}

// Moves each end inward to a multiple of `step`.
pub fn Span.in_steps_of(self, step: Int) -> Span {
  require step > 0

  most = @most - @most % step
  if most < @least { return no_weights }
  Span { least: @least.round_up(step), most }
}

// A figure goes in a straight line from `first` at a weight of 0 to `last` at `total`. Returns the
// weights at which it's at least 0.
pub fn where_not_negative(first: Integer, last: Integer, total: Milligrams) -> Span {
  match (first.negative, last.negative) {
    (false, false) => Span { least: 0, most: total }
    (false, true) => Span { least: 0, most: reach(first, last, total) }
    (true, false) => Span { least: total - reach(last, first, total), most: total }
    (true, true) => no_weights
  }
}

// Returns how far the line can be followed from `start` before it's negative.
fn reach(start: Integer, end: Integer, total: Milligrams) -> Milligrams {
  require not start.negative and end.negative

  crossing = start.mul_int(total).div_rem_floor(start.sub(end)) else panic("the ends differ")
  crossing.quotient.to_int() else panic("it's at most the total")
}
