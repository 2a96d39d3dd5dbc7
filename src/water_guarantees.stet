// Adding plain water never harms a recipe: it's still accepted, and only a share that includes
// water can change.
import ./life_stages { Limit, Profile, check_limit, check_stage, check_stages }
import ./name_rules { applies_to, named_weight, weight_without_water }
import ./naming { Named, NamingRule, check_name, share_percent }
import ./numbers { Amount }
import ./nutrient_rules { brings, content, is_analysed, is_complete, is_known, meets }
import ./nutrition { Measure }
import ./recipe { Batch, Ingredient, Recipe, Unit }
import ./recipe_rules { fits_in_cooked_dry_matter, is_acceptable }
import ./spelling { Name }

spec fn solids(ingredients: [Ingredient]) -> [Ingredient] {
  ingredients.filter(each => each.moisture < 100)
}

// Either recipe may have any number of lines of plain water, of any weight and at any place in its
// list. More or less of the water may be cooked off.
spec fn differ_only_in_water(dry: Recipe, wet: Recipe) -> Bool {
  identical(solids(wet.ingredients), solids(dry.ingredients))
    and identical(wet.units, dry.units)
    and wet.cooking_losses.dry_matter == dry.cooking_losses.dry_matter
    and wet.cooking_losses.energy == dry.cooking_losses.energy
    and identical(wet.cooking_losses.nutrients, dry.cooking_losses.nutrients)
}

proof fn only_solids_nourish(ingredients: [Ingredient], units: Map<Name, Unit>, measure: Measure) {
  claim is_analysed(ingredients, units, measure) == is_analysed(solids(ingredients), units, measure)
  claim ingredients.sum(each => brings(each, units, measure))
    == solids(ingredients).sum(each => brings(each, units, measure))
}

proof fn water_brings_nothing(dry: Recipe, wet: Recipe, measure: Measure) {
  require differ_only_in_water(dry, wet)

  claim is_known(dry, measure) == is_known(wet, measure)
  claim content(dry, measure) == content(wet, measure)

  only_solids_nourish(dry.ingredients, dry.units, measure)
  only_solids_nourish(wet.ingredients, wet.units, measure)
}

proof fn water_keeps_a_limit(dry: Recipe, wet: Recipe, limit: Limit) {
  require differ_only_in_water(dry, wet)

  claim meets(dry, limit) == meets(wet, limit)

  water_brings_nothing(dry, wet, :nutrient(limit.nutrient, limit.unit))
  water_brings_nothing(dry, wet, limit.per)
}

proof fn water_keeps_a_profile(dry: Recipe, wet: Recipe, profile: Profile) {
  require differ_only_in_water(dry, wet)

  claim is_complete(dry, profile) == is_complete(wet, profile)

  prove every limit in profile.limits { meets(dry, limit) == meets(wet, limit) } by {
    water_keeps_a_limit(dry, wet, limit)
  }
}

// This covers limits by energy and ratios, as well as those by dry weight.
pub proof fn water_never_changes_a_limit(dry: Batch, wet: Batch, limit: Limit) {
  require differ_only_in_water(dry.recipe, wet.recipe)

  claim if check_limit(dry, limit) returns before {
    if check_limit(wet, limit) returns after { (before is none) == (after is none) }
  }

  water_keeps_a_limit(dry.recipe, wet.recipe, limit)
}

pub proof fn water_never_changes_a_life_stage(dry: Batch, wet: Batch, profile: Profile) {
  require differ_only_in_water(dry.recipe, wet.recipe)

  claim if check_stage(dry, profile) returns before {
    if check_stage(wet, profile) returns after { before.is_permitted() == after.is_permitted() }
  }

  water_keeps_a_profile(dry.recipe, wet.recipe, profile)
}

pub proof fn water_never_changes_all_stages(dry: Batch, wet: Batch, profiles: [Profile]) {
  require differ_only_in_water(dry.recipe, wet.recipe) and dry.recipe.species == wet.recipe.species

  claim if check_stages(dry, profiles) returns before {
    if check_stages(wet, profiles) returns after {
      before?.permits_all_stages() == after?.permits_all_stages()
    }
  }

  prove every profile in profiles {
    is_complete(dry.recipe, profile) == is_complete(wet.recipe, profile)
  } by {
    water_keeps_a_profile(dry.recipe, wet.recipe, profile)
  }
}

proof fn only_solids_have_shares(ingredients: [Ingredient], named: [Name]) {
  claim named_weight(ingredients, named) == named_weight(solids(ingredients), named)
  claim weight_without_water(ingredients) == weight_without_water(solids(ingredients))
}

proof fn water_keeps_the_weights(dry: Recipe, wet: Recipe, named: [Name]) {
  require differ_only_in_water(dry, wet)

  claim named_weight(dry.ingredients, named) == named_weight(wet.ingredients, named)
  claim weight_without_water(dry.ingredients) == weight_without_water(wet.ingredients)

  only_solids_have_shares(dry.ingredients, named)
  only_solids_have_shares(wet.ingredients, named)
}

pub proof fn water_never_changes_a_share_without_water(dry: Batch, wet: Batch, named: [Name]) {
  require differ_only_in_water(dry.recipe, wet.recipe)

  claim if share_percent(dry.recipe.ingredients, named, :without_water) returns before {
    if share_percent(wet.recipe.ingredients, named, :without_water) returns after {
      before?.numerator.value() == after?.numerator.value()
        and before?.denominator.value() == after?.denominator.value()
    }
  }

  water_keeps_the_weights(dry.recipe, wet.recipe, named)
}

// Water never earns a name, and only loses one whose rule has a minimum that includes water.
pub proof fn water_never_earns_a_name(dry: Batch, wet: Batch, rule: NamingRule, named: Named) {
  require differ_only_in_water(dry.recipe, wet.recipe)
  require wet.recipe.batch_kg >= dry.recipe.batch_kg
  require applies_to(rule, dry.recipe.species) and applies_to(rule, wet.recipe.species)

  claim if check_name(dry, rule, named) returns before {
    if check_name(wet, rule, named) returns after {
      (if after.is_permitted() { before.is_permitted() })
        and (if rule.min_share_with_water == 0 { before.is_permitted() == after.is_permitted() })
    }
  }

  water_keeps_the_weights(dry.recipe, wet.recipe, named)
  prove every name in named {
    named_weight(dry.recipe.ingredients, [name]) == named_weight(wet.recipe.ingredients, [name])
  } by {
    water_keeps_the_weights(dry.recipe, wet.recipe, [name])
  }
}

// Water goes on a new line with no analysis, or on a line of water that's already there.
spec fn pours_water(dry: [Ingredient], wet: [Ingredient], at: Int, milligrams: Int) -> Bool {
  water = wet.get(at) else return false
  is_new_line = identical(wet.without(at), dry)
    and water.kg.units == milligrams
    and water.counts_as is none
    and water.kcal is none
    and water.nutrients.is_empty()
  is_topped_up = dry.get(at) is some(before)
    and identical(wet, dry.with_item_at(at, Ingredient { ..before, kg: water.kg }))
    and water.kg.units == before.kg.units + milligrams
  water.moisture == 100 and milligrams > 0 and (is_new_line or is_topped_up)
}

// Pouring water into an accepted recipe, and raising its batch weight by as much, gives an accepted
// recipe that all the proofs above apply to.
pub proof fn a_wetter_recipe_is_accepted(dry: Batch, wet: Recipe, at: Int) {
  require identical(wet, Recipe {
    ..dry.recipe,
    ingredients: wet.ingredients,
    batch_kg: wet.batch_kg,
  })

  require pours_water(
    dry.recipe.ingredients,
    wet.ingredients,
    at,
    wet.batch_kg.units - dry.recipe.batch_kg.units,
  )

  claim identical(Batch(wet).recipe, wet)
  claim differ_only_in_water(dry.recipe, wet)

  // The cooked food holds what it did before.
  water_brings_nothing(dry.recipe, wet, :dry_weight)
  water_brings_nothing(dry.recipe, wet, :energy)
  prove every nutrient, _ in wet.units { fits_in_cooked_dry_matter(wet, nutrient) } by {
    water_brings_nothing(dry.recipe, wet, :nutrient(nutrient, :g))
  }

  // Both sides of the sum rise by the same weight, and no analysis changes.
  prove is_acceptable(wet)
}

// `wet` is the same ingredient after it has soaked up water: its weight and its analysis have
// changed, but not how much it holds of anything else.
spec fn is_soaked(dry: Ingredient, wet: Ingredient, units: Map<Name, Unit>) -> Bool {
  dry.moisture < 100
    and wet.moisture < 100
    and dry.kg.units * (1_000_000 - dry.moisture.units)
      == wet.kg.units * (1_000_000 - wet.moisture.units)
    and total(dry, dry.kcal) == total(wet, wet.kcal)
    and every name: Text {
      total(dry, figure(dry, units, name)) == total(wet, figure(wet, units, name))
    }
}

spec fn figure(ingredient: Ingredient, units: Map<Name, Unit>, name: Text) -> Amount? {
  if ingredient.nutrients.get(name) is some(listed) { return listed }
  if ingredient.rest_is_zero and units.has(name) { 0 } else { none }
}

spec fn total(ingredient: Ingredient, per_kg: Amount?) -> Int? {
  ingredient.kg.units * (try per_kg).units
}

spec fn soaks_one_ingredient(dry: Recipe, wet: Recipe, at: Int) -> Bool {
  dry.ingredients.get(at) is some(before)
    and wet.ingredients.get(at) is some(after)
    and is_soaked(before, after, dry.units)
    and identical(wet.ingredients, dry.ingredients.with_item_at(at, after))
    and identical(wet, Recipe { ..dry, ingredients: wet.ingredients, batch_kg: wet.batch_kg })
}

proof fn soaking_brings_nothing(dry: Recipe, wet: Recipe, at: Int, measure: Measure) {
  require soaks_one_ingredient(dry, wet, at)

  claim is_known(dry, measure) == is_known(wet, measure)
  claim content(dry, measure) == content(wet, measure)

  prove brings(dry.ingredients[at], dry.units, measure)
    == brings(wet.ingredients[at], wet.units, measure)
}

pub proof fn soaking_never_changes_a_life_stage(dry: Batch, wet: Batch, at: Int, profile: Profile) {
  require soaks_one_ingredient(dry.recipe, wet.recipe, at)

  claim if check_stage(dry, profile) returns before {
    if check_stage(wet, profile) returns after { before.is_permitted() == after.is_permitted() }
  }

  prove every limit in profile.limits { meets(dry.recipe, limit) == meets(wet.recipe, limit) } by {
    soaking_brings_nothing(dry.recipe, wet.recipe, at, :nutrient(limit.nutrient, limit.unit))
    soaking_brings_nothing(dry.recipe, wet.recipe, at, limit.per)
  }
}
