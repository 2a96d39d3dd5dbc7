import ./fixtures { batch_of, stew, with_water }
import ./numbers { million, number_text }

fn weights(recipe: Recipe) -> Text {
  recipe.ingredients.map(each => "{number_text(each.kg)} {each.name}").join(", ")
}

test "weight moves between a pair's ingredients, and one at 0 kg is left out" {
  batch = batch_of(with_water(stew(), 10))
  pair = Pair(batch, 2, 0)
  expect pair.total == 70 * million
  expect weights(pair.recipe_at(1)) == "69.999999 chicken thigh, 40 brown rice, 0.000001 water"
  expect weights(pair.first) == "70 chicken thigh, 40 brown rice"
  expect weights(pair.last) == "40 brown rice, 70 water"
  expect pair.recipe_at(0) == pair.first and pair.recipe_at(pair.total) == pair.last
}

test "nothing in a recipe changes but the pair's weights" {
  batch = batch_of(with_water(stew(), 10))
  expect Pair(batch, 1, 2).recipe_at(40 * million) == batch.recipe
}
