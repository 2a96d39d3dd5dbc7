type Small = Int where 0 <= it <= 12
type Figure = Int where -12 <= it <= 12

fn Span.weights(self) -> List<Int> {
  var weights = List<Int>()
  for mg in @least..=@most { weights.push(mg) }
  weights
}

test "a line is followed exactly to where it crosses 0" (first: Figure, last: Figure) {
  total = each(1, 2, 12)
  found = where_not_negative(Integer.from_int(first), Integer.from_int(last), total)
  expect found.weights()
    == Span { least: 0, most: total }.weights().filter(mg => first * (total - mg) + last * mg >= 0)
}

test "a span's ends move inward to multiples of the step" (least: Small, most: Small) {
  step = each(1, 3, 5, 20)
  span = Span { least, most }
  multiples = span.weights().filter(mg => mg % step == 0)
  stepped = span.in_steps_of(step).weights()
  expect stepped.first() == multiples.first() and stepped.last() == multiples.last()
}

test "the heaviest weights don't overflow" {
  total = Int.max_value()
  expect Span { least: total, most: total }.in_steps_of(1000).is_empty()

  huge = Integer.from_int(total).pow(4)
  expect where_not_negative(Integer.from_int(-1), huge, total) == Span { least: 1, most: total }
}
