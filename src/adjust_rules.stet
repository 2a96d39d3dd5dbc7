// What it means for a weight to be tried and to pass, in exact arithmetic. The claims on the code
// refer to these definitions, which deliberately share no helper with it. A weight is the varied
// ingredient's, in milligrams.
import ./recipe { Ingredient, Number, Recipe }

pub spec fn is_pair(recipe: Recipe, varied: Int, against: Int) -> Bool {
  0 <= varied < recipe.ingredients.size
    and 0 <= against < recipe.ingredients.size
    and varied != against
    and pair_total(recipe, varied, against) <= Int.max_value()
}

pub spec fn pair_total(recipe: Recipe, varied: Int, against: Int) -> Int {
  require 0 <= varied < recipe.ingredients.size and 0 <= against < recipe.ingredients.size

  recipe.ingredients[varied].kg.units + recipe.ingredients[against].kg.units
}

// The recipe with the varied ingredient at this weight. An ingredient at 0 kg is left out.
pub spec fn reweighed(recipe: Recipe, varied: Int, against: Int, weight: Int) -> Recipe {
  require is_pair(recipe, varied, against) and 0 <= weight <= pair_total(recipe, varied, against)

  rest = pair_total(recipe, varied, against) - weight
  ingredients = if weight == 0 {
    weighing(recipe.ingredients, against, rest).without(varied)
  } else if rest == 0 {
    weighing(recipe.ingredients, varied, weight).without(against)
  } else {
    weighing(weighing(recipe.ingredients, varied, weight), against, rest)
  }

  Recipe { ..recipe, ingredients }
}

pub spec fn weighing(ingredients: [Ingredient], at: Int, weight: Int) -> [Ingredient] {
  require 0 <= at < ingredients.size and 0 < weight <= Int.max_value()

  ingredients.with_item_at(at, Ingredient { ..ingredients[at], kg: Number.units(weight) })
}
