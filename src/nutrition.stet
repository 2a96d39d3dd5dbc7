// Works out what the cooked food holds, and restates a nutrient by dry weight, by energy or against
// another nutrient.
import big { Integer }
import json { Json }
import ./fraction { Fraction }
import ./numbers { Amount, Number, Percent, million }
import ./nutrient_rules {
  brings, content, is_analysed, is_known, is_real_gap, stops_restating, unknown_in,
}
import ./recipe { Batch, Ingredient, Recipe, Unit }
import ./spelling { Name }

// Something that a batch holds, with the unit that it's counted in.
pub type Measure =
  | dry_weight  // In kilograms.
  | energy      // In thousands of kilocalories.
  | nutrient(name: Name, unit: Unit)

pub Measure is Json {
  dry_weight as "kg dry weight"
  energy as "1000 kcal"
}

// Why the food's content of `measure` can't be stated, or can't be divided by.
pub data Gap { measure: Measure, cause: Cause }

pub type Cause =
  | not_analysed  // The recipe doesn't mention this nutrient at all.
  | unknown_in(ingredients: List<Text>)
  | unknown_cooking_loss
  | analysed_in(Unit)  // This can't be converted to the measure's unit.
  | none_in_food       // Nothing can be stated per zero of something.

// Returns how much `measure` the cooked food has for each unit of `per`.
pub fn restate(batch: Batch, measure: Measure, per: Measure) -> Fraction {
  claim succeeds
    == (is_known(batch.recipe, measure)
      and is_known(batch.recipe, per)
      and content(batch.recipe, per) > 0)
  claim if succeeds {
    result.numerator.value() == content(batch.recipe, measure)
      and result.denominator.value() == content(batch.recipe, per)
  }

  claim if fails Gap(gap) { stops_restating(batch.recipe, measure, per, gap) }

  Fraction.of(cooked_total(batch.recipe, measure), cooked_total(batch.recipe, per))
    else fail Gap { measure: per, cause: :none_in_food }
}

// Returns the cooked total, or none if it can't be stated. It's for checking a recipe, and so it
// doesn't ask for a Batch.
pub fn known_total(recipe: Recipe, measure: Measure) -> Integer? {
  cooked_total(recipe, measure) catch _ { none }
}

// Lists all that keeps the cooked total from being stated, where `restate` stops at the first.
pub fn gaps_in(recipe: Recipe, measure: Measure) -> List<Gap> {
  claim result.is_empty() == is_known(recipe, measure)
  claim every gap in result { gap.measure == measure and is_real_gap(recipe, gap) }

  var gaps = List<Gap>()
  _ = unit_factor(recipe, measure) catch gap { gaps.push(gap) }
  _ = mixed_total(recipe.ingredients, recipe.units, measure) catch gap { gaps.push(gap) }
  if cooking_loss(recipe, measure) is none {
    gaps.push(Gap { measure, cause: :unknown_cooking_loss })
  }

  gaps
}

// Returns the whole batch's content after cooking, times 10^24. That's a million for each of the
// weight, the analysis, the share that's kept and the change of unit, so nothing is rounded.
fn cooked_total(recipe: Recipe, measure: Measure) -> Integer {
  claim succeeds == is_known(recipe, measure)
  claim if succeeds {
    result.value() == content(recipe, measure) and not result.negative
  }

  claim if fails Gap(gap) {
    gap.measure == measure and gap.cause is not :none_in_food and is_real_gap(recipe, gap)
  }

  factor = unit_factor(recipe, measure)
  mixed = mixed_total(recipe.ingredients, recipe.units, measure)
  loss = cooking_loss(recipe, measure) else fail Gap { measure, cause: :unknown_cooking_loss }
  mixed.mul_int(million - loss.units).mul_int(factor)
}

fn mixed_total(ingredients: [Ingredient], units: Map<Name, Unit>, measure: Measure) -> Integer {
  claim succeeds == is_analysed(ingredients, units, measure)
  claim if succeeds {
    result.value() == ingredients.sum(each => brings(each, units, measure))
  }

  claim if fails Gap(gap) {
    gap.measure == measure
      and gap.cause is :unknown_in(names)
      and not names.is_empty()
      and names == unknown_in(ingredients, units, measure)
  }

  var total = Integer.from_int(0), unknown = List<Text>()
  for ingredient in ingredients {
    if per_kg(ingredient, units, measure) is some(amount) {
      total = total.add(Integer.from_int(ingredient.kg.units).mul_int(amount.units))
    } else {
      unknown.push(ingredient.name)
    }
  }

  if not unknown.is_empty() { fail Gap { measure, cause: :unknown_in(unknown) } }
  total
}

// Returns none if the value is unknown. Plain water holds nothing, so it needs no analysis.
fn per_kg(ingredient: Ingredient, units: Map<Name, Unit>, measure: Measure) -> Amount? {
  if ingredient.is_plain_water() { return 0 }
  match measure {
    :dry_weight => Number.units(million - ingredient.moisture.units)
    :energy => ingredient.kcal
    :nutrient(name, _) => {
      if ingredient.nutrients.get(name) is some(listed) { return listed }

      // A nutrient with no unit couldn't be written out as 0, so it stays unknown.
      if ingredient.rest_is_zero and units.has(name) { 0 } else { none }
    }
  }
}

fn cooking_loss(recipe: Recipe, measure: Measure) -> Percent? {
  match measure {
    :dry_weight => recipe.cooking_losses.dry_matter
    :energy => recipe.cooking_losses.energy
    :nutrient(name, _) => try recipe.cooking_losses.nutrients.get(name)
  }
}

// Returns how many millionths of the measure's unit are in the unit that the analyses use.
fn unit_factor(recipe: Recipe, measure: Measure) -> Int {
  match measure {
    :dry_weight => million
    :energy => million / 1_000
    :nutrient(name, unit) => {
      analysed = recipe.units.get(name) else fail Gap { measure, cause: :not_analysed }
      if analysed == unit { return million }
      (some(from), some(to)) = (analysed.micrograms, unit.micrograms)
        else fail Gap { measure, cause: :analysed_in(analysed) }
      from * million / to
    }
  }
}

// The batch after cooking. No verdict depends on these.
pub data Yield { kg: Fraction, moisture_percent: Fraction }

pub fn cooked_yield(batch: Batch) -> Yield {
  losses = batch.recipe.cooking_losses
  var water = Integer.from_int(0), dry = Integer.from_int(0)
  for ingredient in batch.recipe.ingredients {
    kg = Integer.from_int(ingredient.kg.units)
    water = water.add(kg.mul_int(ingredient.moisture.units))
    dry = dry.add(kg.mul_int(million - ingredient.moisture.units))
  }

  water = water.mul_int(million - losses.water.units)
  whole = water.add(dry.mul_int(million - losses.dry_matter.units))
  Yield {
    kg: Fraction.of(whole, Integer.from_int(million.pow(3))) else panic("a million is positive"),
    moisture_percent: Fraction.of(water.mul_int(100), whole) else panic("a batch has dry matter"),
  }
}
