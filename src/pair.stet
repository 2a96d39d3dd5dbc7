// Two ingredients of a recipe that trade weight, while their total and everything else stay the
// same. A weight here is always the varied ingredient's.
import ./adjust_rules { Sweep, is_pair, pair_total, reweighed }
import ./name_rules { weight_with_water }
import ./numbers { Number }
import ./recipe { Batch, Recipe }
import ./span { Milligrams }

pub type Pair {
  pub readonly batch: read Batch,
  pub readonly varied: Size,  // This and `against` are positions in the recipe's ingredients.
  pub readonly against: Size,
  pub readonly total: Milligrams,
  pub readonly first: Recipe,  // At a weight of 0, which leaves out the varied ingredient.
  pub readonly last: Recipe,   // At the total, which leaves out the other.
}
  claim is_pair(@batch.recipe, @varied, @against)
    and @total == pair_total(@batch.recipe, @varied, @against)
    and identical(@first, reweighed(@batch.recipe, @varied, @against, 0))
    and identical(@last, reweighed(@batch.recipe, @varied, @against, @total))

pub spec fn Pair.at(self, weight: Int) -> Recipe {
  require 0 <= weight <= @total

  reweighed(@batch.recipe, @varied, @against, weight)
}

pub spec fn Pair.sweep(self, step: Int) -> Sweep {
  Sweep { recipe: @batch.recipe, varied: @varied, against: @against, step }
}

pub fn Pair.new(batch: Batch, varied: Size, against: Size) -> Pair {
  require varied < batch.recipe.ingredients.size and against < batch.recipe.ingredients.size
  require varied != against

  claim identical(result.batch, batch) and result.varied == varied and result.against == against

  ingredients = batch.recipe.ingredients
  total = ingredients[varied].kg.units + ingredients[against].kg.units
  Pair {
    batch,
    varied,
    against,
    total,
    first: with_weights(batch.recipe, varied, 0, against, total),
    last: with_weights(batch.recipe, varied, total, against, 0),
  }
}

// The recipe may be one that's refused.
pub fn Pair.recipe_at(self, weight: Milligrams) -> Recipe {
  require weight <= @total

  claim identical(result, @at(weight))

  with_weights(@batch.recipe, @varied, weight, @against, @total - weight)
}

pub proof fn the_weights_still_add_up(pair: Pair, weight: Int) {
  require 0 <= weight <= pair.total

  claim weight_with_water(pair.at(weight).ingredients) == pair.batch.recipe.batch_kg.units
}

// An ingredient at 0 kg is left out.
fn with_weights(
  take recipe: Recipe,
  varied: Size,
  varied_weight: Milligrams,
  against: Size,
  against_weight: Milligrams,
) -> Recipe {
  proved require is_pair(recipe, varied, against)
    and varied_weight + against_weight == pair_total(recipe, varied, against)

  claim identical(result, reweighed(old recipe, varied, against, varied_weight))

  if varied_weight > 0 { recipe.ingredients[varied].kg = Number.units(varied_weight) }
  if against_weight > 0 {
    recipe.ingredients[against].kg = Number.units(against_weight)
  }

  if varied_weight == 0 {
    _ = recipe.ingredients.remove(varied)
  } else if against_weight == 0 {
    _ = recipe.ingredients.remove(against)
  }

  recipe
}
