// What it means for a food to meet a nutrient profile, in exact arithmetic. The claims on the code
// refer to these definitions, which deliberately share no helper with it.
import ./life_stages { Limit, Profile }
import ./nutrition { Measure }
import ./recipe { Amount, Ingredient, Percent, Recipe, Unit }

pub spec fn is_complete(recipe: Recipe, profile: Profile) -> Bool {
  every limit in profile.limits { meets(recipe, limit) }
}

// The food meets a limit if min <= amount / base <= max. Both sides are multiplied out.
pub spec fn meets(recipe: Recipe, limit: Limit) -> Bool {
  nutrient = Measure.nutrient(limit.nutrient, limit.unit)
  amount = content(recipe, nutrient)
  base = content(recipe, limit.per)
  is_known(recipe, nutrient)
    and is_known(recipe, limit.per)
    and base > 0
    and (if limit.min is some(min) { amount * 1_000_000 >= min.units * base } else { true })
    and (if limit.max is some(max) { amount * 1_000_000 <= max.units * base } else { true })
}

pub spec fn is_known(recipe: Recipe, measure: Measure) -> Bool {
  is_analysed(recipe.ingredients, measure)
    and stated_loss(recipe, measure) is not none
    and conversion(recipe, measure) is not none
}

pub spec fn is_analysed(ingredients: [Ingredient], measure: Measure) -> Bool {
  every each in ingredients {
    each.moisture == 100 or stated_per_kg(each, measure) is not none
  }
}

// What the cooked batch holds, times 10^24. It only means something if `is_known`.
pub spec fn content(recipe: Recipe, measure: Measure) -> Int {
  mixed = recipe.ingredients.sum(each => brings(each, measure))
  kept = 1_000_000 - (stated_loss(recipe, measure) else 0)
  mixed * kept * (conversion(recipe, measure) else 0)
}

pub spec fn brings(ingredient: Ingredient, measure: Measure) -> Int {
  claim result >= 0

  if ingredient.moisture == 100 { return 0 }
  ingredient.kg.units * (stated_per_kg(ingredient, measure) else 0)
}

// This and the next two are in millionths.
spec fn stated_per_kg(ingredient: Ingredient, measure: Measure) -> Int? {
  match measure {
    :dry_weight => 1_000_000 - ingredient.moisture.units
    :energy => if ingredient.kcal is some(kcal) { kcal.units } else { none }
    :nutrient(name, _) => if ingredient.nutrients.get(name) is some(some(amount)) {
      amount.units
    } else {
      none
    }
  }
}

spec fn stated_loss(recipe: Recipe, measure: Measure) -> Int? {
  losses = recipe.cooking_losses
  match measure {
    :dry_weight => losses.dry_matter.units
    :energy => if losses.energy is some(loss) { loss.units } else { none }
    :nutrient(name, _) => if losses.nutrients.get(name) is some(some(loss)) {
      loss.units
    } else {
      none
    }
  }
}

// One of the analyses' unit, in the measure's unit.
spec fn conversion(recipe: Recipe, measure: Measure) -> Int? {
  match measure {
    :dry_weight => 1_000_000
    :energy => 1_000
    :nutrient(name, unit) => match (try recipe.units.get(name), unit) {
      (:g, :mcg) => 1_000_000_000_000
      (:g, :mg) | (:mg, :mcg) => 1_000_000_000
      (:g, :g) | (:mg, :mg) | (:mcg, :mcg) | (:iu, :iu) => 1_000_000
      (:mg, :g) | (:mcg, :mg) => 1_000
      (:mcg, :g) => 1
      (:iu, _) | (_, :iu) => none
    }
  }
}
