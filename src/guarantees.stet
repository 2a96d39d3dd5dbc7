// Harm that must never happen, stated about the library's own functions without restating its
// rules. What water can't do is in water_guarantees.stet.
import ./life_stages { Limit, Profile, check_stage }
import ./nutrient_rules { meets }
import ./nutrition { Measure }
import ./recipe { Batch, Recipe }

// Something that a limit needs is missing from an analysis or from the cooking losses.
spec fn is_missing(recipe: Recipe, measure: Measure) -> Bool {
  match measure {
    :dry_weight => false
    :energy => recipe.cooking_losses.energy is none
      or any each in recipe.ingredients { each.moisture < 100 and each.kcal is none }
    :nutrient(name, _) => recipe.cooking_losses.nutrients.get(name) is none | some(none)
      or any each in recipe.ingredients {
        each.moisture < 100 and each.nutrients.get(name) is none | some(none)
      }
  }
}

pub proof fn an_unknown_never_supports_a_claim(batch: Batch, profile: Profile, limit: Limit) {
  require profile.limits.has(limit)
  require is_missing(batch.recipe, :nutrient(limit.nutrient, limit.unit))
    or is_missing(batch.recipe, limit.per)

  claim if check_stage(batch, profile) returns verdict { not verdict.is_permitted() }

  prove not meets(batch.recipe, limit)
}
