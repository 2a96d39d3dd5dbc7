import ./fixtures { batch_of, stew, with_water }
import ./numbers { million }

const protein: Quantity = :cooked(:nutrient("protein", :g))
const dry: Quantity = :cooked(:dry_weight)
const chicken: Quantity = :named(["chicken"])

fn kg(least: Int, most: Int) -> Span { Span { least: least * million, most: most * million } }

test "a comparison holds up to exactly the weight at which the two are equal" {
  // The stew's 60 kg of chicken gives it 300 g of protein per kg dry weight.
  batch = batch_of(stew())
  expect where_at_least(Pair(batch, 0, 1), times(1, protein), times(300, dry)) == kg(60, 100)
  expect where_at_least(Pair(batch, 1, 0), times(1, protein), times(300, dry)) == kg(0, 40)
  expect where_at_least(Pair(batch, 0, 1), times(1, protein), times(700, dry)).is_empty()
}

test "a whole without water shrinks as water takes its place" {
  batch = batch_of(with_water(stew(), 60))
  pair = Pair(batch, 0, 2)
  expect where_at_least(pair, times(2, chicken), times(1, :whole(:without_water))) == kg(40, 120)
  expect where_at_least(pair, times(2, chicken), times(1, :whole(:with_water))) == kg(80, 120)
  expect where_at_least(pair, times(1, chicken), times(1, :one)).least == 1
}

test "a value that one of a pair lacks is only known when that one is left out" {
  var recipe = stew()
  recipe.ingredients[0].nutrients["protein"] = none
  batch = batch_of(recipe)
  (chicken_varies, rice_varies) = (Pair(batch, 0, 1), Pair(batch, 1, 0))

  // Rice alone has 93.75 g per kg dry weight.
  (found, met, missed) = (times(1, protein), times(93, dry), times(94, dry))
  expect where_at_least(chicken_varies, found, met) == kg(0, 0)
  expect where_at_least(rice_varies, found, met) == kg(100, 100)
  expect where_at_least(chicken_varies, found, missed).is_empty()
  expect where_at_least(rice_varies, found, missed).is_empty()

  expect where_not_known_below(chicken_varies, found, met) == kg(0, 100)
  expect where_not_known_below(chicken_varies, found, missed) == Span { ..kg(0, 100), least: 1 }
  expect where_not_known_below(rice_varies, found, missed) == Span { least: 0, most: 99_999_999 }
}
