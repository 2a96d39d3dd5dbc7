// Harm that must never happen, stated about the library's own functions without restating its
// rules. What water can't do is in water_guarantees.stet.
import ./adjust_rules { is_in_range, passes }
import ./adjustments { Adjustment, Request, adjust, sweep_of }
import ./assessments { assess }
import ./label_rules { can_be_checked }
import ./labels { Label, check_label }
import ./life_stages { Limit, Profile, check_limit, check_stage }
import ./markets { Market }
import ./name_rules { applies_to, named_weight }
import ./naming { Named, NamingRule, check_name }
import ./nutrient_rules { content, is_complete, meets }
import ./nutrition { Measure, restate }
import ./recipe { Batch, Recipe }
import ./recipe_rules { is_acceptable }
import ./spelling { Name, reading }

// Something that a limit needs is missing from an analysis or from the cooking losses.
spec fn is_missing(recipe: Recipe, measure: Measure) -> Bool {
  match measure {
    :dry_weight => false
    :energy => recipe.cooking_losses.energy is none
      or any each in recipe.ingredients { each.moisture < 100 and each.kcal is none }
    :nutrient(name, _) => recipe.cooking_losses.nutrients.get(name) is none | some(none)
      or any each in recipe.ingredients {
        each.moisture < 100
          and (each.nutrients.get(name) is some(none)
            or (each.nutrients.get(name) is none and not each.rest_is_zero))
      }
  }
}

pub proof fn an_unknown_never_supports_a_claim(batch: Batch, profile: Profile, limit: Limit) {
  require profile.limits.has(limit)
  require is_missing(batch.recipe, :nutrient(limit.nutrient, limit.unit))
    or is_missing(batch.recipe, limit.per)

  claim if check_stage(batch, profile) returns verdict { not verdict.is_permitted() }

  prove not meets(batch.recipe, limit)
}

// All stages never passes while the food fails a life stage of its species, however that's spelled.
pub proof fn all_stages_skips_no_life_stage(batch: Batch, market: Market, profile: Profile) {
  require market.profiles.has(profile)
  require reading(profile.species) == reading(batch.recipe.species)
  require not is_complete(batch.recipe, profile)

  claim if assess(batch, market) returns found { not found.life_stages.permits_all_stages() }
  claim if check_label(batch, market, Label { complete_for: :all_stages }) returns verdict {
    not verdict.is_permitted()
  }
}

// A name is never permitted on weights that leave out some of an ingredient that it names.
pub proof fn a_name_skips_no_ingredient(batch: Batch, rule: NamingRule, named: Named, other: Name) {
  require applies_to(rule, batch.recipe.species)
  require any each in batch.recipe.ingredients { each.counts_as == other }
  require any name in named { reading(name) == reading(other) and name != other }

  claim if check_name(batch, rule, named) returns verdict { not verdict.is_permitted() }
}

// A limit never passes while an analysis or a cooking loss has one of its nutrients under another
// spelling, whose figure would be left out.
pub proof fn a_limit_skips_no_figure(batch: Batch, limit: Limit, needed: Name, other: Name) {
  require needed == limit.nutrient or (limit.per is :nutrient(base, _) and needed == base)
  require reading(other) == reading(needed) and other != needed
  require batch.recipe.cooking_losses.nutrients.has(other)
    or any each in batch.recipe.ingredients { each.nutrients.has(other) }

  claim if check_limit(batch, limit) returns problem { problem is not none }
}

// Verdicts are only given on a Batch. Each has dry matter, and a kilogram of that never holds more
// than 1,000 g of anything.
pub proof fn only_a_food_that_can_exist_is_judged(batch: Batch, nutrient: Name) {
  claim content(batch.recipe, :dry_weight) > 0
  claim if restate(batch, :nutrient(nutrient, :g), :dry_weight) returns grams {
    grams.numerator.value() <= 1_000 * grams.denominator.value()
  }
}

// No limit by energy is passed on a figure that no food has, as one from kcal per 100 g would be.
pub proof fn only_a_real_energy_supports_a_claim(batch: Batch, limit: Limit) {
  require limit.per is :energy

  claim if check_limit(batch, limit) returns none {
    dry_kg = content(batch.recipe, :dry_weight)
    kcal = 1_000 * content(batch.recipe, :energy)
    1_000 * dry_kg <= kcal <= 10_000 * dry_kg
  }
}

// The weight that any name is judged on all comes from ingredients with at most 96% moisture.
pub proof fn broth_never_earns_a_name(batch: Batch, named: [Name]) {
  spec ingredients = batch.recipe.ingredients
  claim named_weight(ingredients, named)
    == named_weight(ingredients.filter(each => each.moisture <= 96), named)
}

// A market that lists its species gives no verdict while a profile, a naming rule or the recipe is
// for another.
pub proof fn no_verdict_strays_from_the_species(
  batch: Batch,
  market: Market,
  label: Label,
  stray: Name,
) {
  require market.species is some(listed) and not listed.has(stray)
  require batch.recipe.species == stray
    or (any each in market.profiles { each.species == stray })
    or any each in market.naming_rules { each.species == stray }

  claim assess(batch, market) fails _
  claim check_label(batch, market, label) fails _
}

// Another species' rule gives a food no verdict, and no weights that would earn its name.
pub proof fn no_name_comes_from_another_species(
  batch: Batch,
  market: Market,
  rule: NamingRule,
  label: Label,
  request: Request,
) {
  require market.naming_rules.has(rule)
  require rule.species is some(species) and species != batch.recipe.species
  require label.name is some(wanted) and wanted.style == rule.style

  claim if assess(batch, market) returns found {
    every verdict in found.names { verdict.style != rule.style }
  }

  claim check_label(batch, market, label) fails _
  claim if adjust(batch, market, label, request) returns _ { false }
}

// Whoever mixes a tried weight gets the label permitted if it's in the range, and never otherwise.
pub proof fn a_range_is_just_what_is_permitted(
  batch: Batch,
  market: Market,
  label: Label,
  request: Request,
  adjustment: Adjustment,
  weight: Int,
  mixed: Recipe,
) {
  require sweep_of(batch, request, adjustment).tries(weight)
  require identical(mixed, sweep_of(batch, request, adjustment).at(weight))

  claim if adjust(batch, market, label, request) returns found and found.has(adjustment) {
    if is_in_range(adjustment.answer, weight) {
      check_label(Batch(mixed), market, label).is_permitted()
    } else if Batch(mixed) returns accepted {
      not check_label(accepted, market, label).is_permitted()
    }
  }

  prove can_be_checked(mixed, market, label) == can_be_checked(batch.recipe, market, label)
  prove if passes(mixed, market, label) { is_acceptable(mixed) }
}

// If any weight gets the label permitted, tried or not, nobody is just told that none passes.
pub proof fn a_permitted_weight_is_never_kept_back(
  batch: Batch,
  market: Market,
  label: Label,
  request: Request,
  adjustment: Adjustment,
  weight: Int,
  mixed: Batch,
) {
  spec every_milligram = sweep_of(batch, request, adjustment).at_smallest_step()

  require every_milligram.tries(weight)
  require identical(mixed.recipe, every_milligram.at(weight))

  claim if adjust(batch, market, label, request) returns found and found.has(adjustment) {
    if check_label(mixed, market, label) returns verdict and verdict.is_permitted() {
      match adjustment.answer {
        :range(_) => true
        :no_weight(_, at_smallest_step) => at_smallest_step is some(range)
          and range.least.varied.units <= weight <= range.most.varied.units
      }
    }
  }
}
