// Harm that must never happen, stated about the library's own functions without restating its
// rules.
import ./life_stages { Limit, Profile, check_limit, check_stage }
import ./nutrient_rules { brings, content, is_analysed, is_known, meets }
import ./nutrition { Measure }
import ./recipe { Batch, Recipe }

// `wet` is `dry` with plain water added at any place in its list. More or less of the water may be
// cooked off.
spec fn only_adds_water(dry: Recipe, wet: Recipe, at: Int) -> Bool {
  0 <= at < wet.ingredients.size
    and wet.ingredients[at].moisture == 100
    and identical(wet.ingredients.without(at), dry.ingredients)
    and identical(wet.units, dry.units)
    and wet.cooking_losses.dry_matter == dry.cooking_losses.dry_matter
    and wet.cooking_losses.energy == dry.cooking_losses.energy
    and identical(wet.cooking_losses.nutrients, dry.cooking_losses.nutrients)
}

proof fn water_brings_nothing(dry: Recipe, wet: Recipe, at: Int, measure: Measure) {
  require only_adds_water(dry, wet, at)

  claim is_known(dry, measure) == is_known(wet, measure)
  claim content(dry, measure) == content(wet, measure)
}

proof fn water_keeps_a_limit(dry: Recipe, wet: Recipe, at: Int, limit: Limit) {
  require only_adds_water(dry, wet, at)

  claim meets(dry, limit) == meets(wet, limit)

  water_brings_nothing(dry, wet, at, :nutrient(limit.nutrient, limit.unit))
  water_brings_nothing(dry, wet, at, limit.per)
}

// This covers limits by energy and ratios, as well as those by dry weight.
pub proof fn water_never_changes_a_limit(dry: Batch, wet: Batch, at: Int, limit: Limit) {
  require only_adds_water(dry.recipe, wet.recipe, at)

  claim if check_limit(dry, limit) returns before {
    if check_limit(wet, limit) returns after { (before is none) == (after is none) }
  }

  water_keeps_a_limit(dry.recipe, wet.recipe, at, limit)
}

pub proof fn water_never_changes_a_life_stage(dry: Batch, wet: Batch, at: Int, profile: Profile) {
  require only_adds_water(dry.recipe, wet.recipe, at)

  claim if check_stage(dry, profile) returns before {
    if check_stage(wet, profile) returns after { before.is_permitted() == after.is_permitted() }
  }

  prove every limit in profile.limits { meets(dry.recipe, limit) == meets(wet.recipe, limit) } by {
    water_keeps_a_limit(dry.recipe, wet.recipe, at, limit)
  }
}

// Something that a limit needs is missing from an analysis or from the cooking losses.
spec fn is_missing(recipe: Recipe, measure: Measure) -> Bool {
  match measure {
    :dry_weight => false
    :energy => recipe.cooking_losses.energy is none
      or any each in recipe.ingredients { each.moisture < 100 and each.kcal is none }
    :nutrient(name, _) => recipe.cooking_losses.nutrients.get(name) is none | some(none)
      or any each in recipe.ingredients {
        each.moisture < 100 and each.nutrients.get(name) is none | some(none)
      }
  }
}

pub proof fn an_unknown_never_supports_a_claim(batch: Batch, profile: Profile, limit: Limit) {
  require profile.limits.has(limit)
  require is_missing(batch.recipe, :nutrient(limit.nutrient, limit.unit))
    or is_missing(batch.recipe, limit.per)

  claim if check_stage(batch, profile) returns verdict { not verdict.is_permitted() }

  prove not meets(batch.recipe, limit)
}
