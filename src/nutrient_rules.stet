// What it means for a food to meet a nutrient profile, in exact arithmetic. The claims on the code
// refer to these definitions, which deliberately share no helper with it.
import ./fraction { Fraction }
import ./life_stages { Limit, NutrientProblem, Profile, StageClaim, StageVerdict }
import ./nutrition { Gap, Measure }
import ./recipe { Ingredient, Recipe, Unit }
import ./spelling { Name }

pub spec fn covers(wanted: StageClaim, recipe: Recipe, profile: Profile) -> Bool {
  profile.species == recipe.species and match wanted {
    :stage(life_stage) => profile.life_stage == life_stage
    :all_stages => true
  }
}

pub spec fn is_complete(recipe: Recipe, profile: Profile) -> Bool {
  every limit in profile.limits { meets(recipe, limit) }
}

// The food meets a limit if min <= amount / base <= max. Both sides are multiplied out.
pub spec fn meets(recipe: Recipe, limit: Limit) -> Bool {
  nutrient = Measure.nutrient(limit.nutrient, limit.unit)
  amount = content(recipe, nutrient)
  base = content(recipe, limit.per)
  is_known(recipe, nutrient)
    and is_known(recipe, limit.per)
    and base > 0
    and (if limit.min is some(min) { amount * 1_000_000 >= min.units * base } else { true })
    and (if limit.max is some(max) { amount * 1_000_000 <= max.units * base } else { true })
}

// There's one verdict for each profile, in the same order.
pub spec fn are_right_on_stages(
  recipe: Recipe,
  profiles: [Profile],
  verdicts: [StageVerdict],
) -> Bool {
  verdicts.size == profiles.size
    and every at in 0..profiles.size { is_right_on_stage(recipe, profiles[at], verdicts[at]) }
}

// The verdict's blockers are the limits that the food misses, in order, each with a true reason.
pub spec fn is_right_on_stage(recipe: Recipe, profile: Profile, verdict: StageVerdict) -> Bool {
  verdict.life_stage == profile.life_stage
    and verdict.blockers.is_empty() == is_complete(recipe, profile)
    and verdict.blockers.map(each => each.limit)
      == profile.limits.filter(limit => not meets(recipe, limit))
    and every each in verdict.blockers { is_real_problem(recipe, each.limit, each.problem) }
}

pub spec fn is_real_problem(recipe: Recipe, limit: Limit, problem: NutrientProblem) -> Bool {
  nutrient = Measure.nutrient(limit.nutrient, limit.unit)
  match problem {
    :below_min(found, min) => limit.min == min
      and is_restated(recipe, nutrient, limit.per, found)
      and found.numerator.value() * 1_000_000 < min.units * found.denominator.value()
    :above_max(found, max) => limit.max == max
      and is_restated(recipe, nutrient, limit.per, found)
      and found.numerator.value() * 1_000_000 > max.units * found.denominator.value()
    :unproven(gap) => stops_restating(recipe, nutrient, limit.per, gap)
  }
}

pub spec fn is_restated(recipe: Recipe, measure: Measure, per: Measure, found: Fraction) -> Bool {
  is_known(recipe, measure)
    and is_known(recipe, per)
    and found.numerator.value() == content(recipe, measure)
    and found.denominator.value() == content(recipe, per)
}

// Having none of something only matters if it's divided by.
pub spec fn stops_restating(recipe: Recipe, measure: Measure, per: Measure, gap: Gap) -> Bool {
  is_real_gap(recipe, gap)
    and (gap.measure == per or (gap.measure == measure and gap.cause is not :none_in_food))
}

pub spec fn is_real_gap(recipe: Recipe, gap: Gap) -> Bool {
  measure = gap.measure
  match gap.cause {
    :not_analysed => measure is :nutrient(name, _) and not recipe.units.has(name)
    :unknown_in(names) =>
      not names.is_empty() and names == unknown_in(recipe.ingredients, recipe.units, measure)
    :unknown_cooking_loss => stated_loss(recipe, measure) is none
    :analysed_in(unit) => measure is :nutrient(name, _)
      and recipe.units.get(name) == unit
      and conversion(recipe, measure) is none
    :none_in_food => is_known(recipe, measure) and content(recipe, measure) == 0
  }
}

// The name of each ingredient that has no value for `measure`, in the recipe's order.
pub spec fn unknown_in(
  ingredients: [Ingredient],
  units: Map<Name, Unit>,
  measure: Measure,
) -> [Text] {
  ingredients
    .filter(each => each.moisture < 100 and stated_per_kg(each, units, measure) is none)
    .map(each => each.name)
}

pub spec fn is_known(recipe: Recipe, measure: Measure) -> Bool {
  is_analysed(recipe.ingredients, recipe.units, measure)
    and stated_loss(recipe, measure) is not none
    and conversion(recipe, measure) is not none
}

pub spec fn is_analysed(
  ingredients: [Ingredient],
  units: Map<Name, Unit>,
  measure: Measure,
) -> Bool {
  every each in ingredients {
    each.moisture == 100 or stated_per_kg(each, units, measure) is not none
  }
}

// What the cooked batch holds, times 10^24. It only means something if `is_known`.
pub spec fn content(recipe: Recipe, measure: Measure) -> Int {
  claim result >= 0

  mixed = recipe.ingredients.sum(each => brings(each, recipe.units, measure))
  kept = 1_000_000 - (stated_loss(recipe, measure) else 0)
  mixed * kept * (conversion(recipe, measure) else 0)
}

pub spec fn brings(ingredient: Ingredient, units: Map<Name, Unit>, measure: Measure) -> Int {
  claim result >= 0

  if ingredient.moisture == 100 { return 0 }
  ingredient.kg.units * (stated_per_kg(ingredient, units, measure) else 0)
}

// This and the next two are in millionths.
pub spec fn stated_per_kg(
  ingredient: Ingredient,
  units: Map<Name, Unit>,
  measure: Measure,
) -> Int? {
  match measure {
    :dry_weight => 1_000_000 - ingredient.moisture.units
    :energy => if ingredient.kcal is some(kcal) { kcal.units } else { none }
    :nutrient(name, _) => match ingredient.nutrients.get(name) {
      some(some(amount)) => amount.units
      none if ingredient.rest_is_zero and units.has(name) => 0
      else => none
    }
  }
}

pub spec fn stated_loss(recipe: Recipe, measure: Measure) -> Int? {
  losses = recipe.cooking_losses
  match measure {
    :dry_weight => losses.dry_matter.units
    :energy => if losses.energy is some(loss) { loss.units } else { none }
    :nutrient(name, _) => if losses.nutrients.get(name) is some(some(loss)) {
      loss.units
    } else {
      none
    }
  }
}

// One of the analyses' unit, in the measure's unit.
pub spec fn conversion(recipe: Recipe, measure: Measure) -> Int? {
  match measure {
    :dry_weight => 1_000_000
    :energy => 1_000
    :nutrient(name, unit) => match (try recipe.units.get(name), unit) {
      (:g, :mcg) => 1_000_000_000_000
      (:g, :mg) | (:mg, :mcg) => 1_000_000_000
      (:g, :g) | (:mg, :mg) | (:mcg, :mcg) | (:iu, :iu) => 1_000_000
      (:mg, :g) | (:mcg, :mg) => 1_000
      (:mcg, :g) => 1
      (:iu, _) | (_, :iu) => none
    }
  }
}
