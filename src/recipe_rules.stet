// Which recipes are accepted, in exact arithmetic. The claims on the code refer to these
// definitions, which deliberately share no helper with it but `reading`.
import ./numbers { Amount }
import ./nutrient_rules { content, is_known }
import ./recipe { Ingredient, Recipe, Unit }
import ./spelling { Name, reading }

pub spec fn is_acceptable(recipe: Recipe) -> Bool {
  recipe.ingredients.sum(each => each.kg.units) == recipe.batch_kg.units
    and every each in recipe.ingredients { has_possible_analysis(each, recipe.units) }
    and spells_each_counts_as_one_way(recipe.ingredients)
    and spells_each_nutrient_one_way(recipe)
    and is_possible_once_cooked(recipe)
}

pub spec fn is_possible_once_cooked(recipe: Recipe) -> Bool {
  content(recipe, :dry_weight) > 0
    and has_energy_in_range(recipe)
    and every nutrient, _ in recipe.units { fits_in_cooked_dry_matter(recipe, nutrient) }
}

// Energy is counted in thousands of kcal, so this is 1,000 to 10,000 kcal per kg dry weight.
pub spec fn has_energy_in_range(recipe: Recipe) -> Bool {
  dry_kg = content(recipe, :dry_weight)
  not is_known(recipe, :energy) or dry_kg <= content(recipe, :energy) <= 10 * dry_kg
}

pub spec fn fits_in_cooked_dry_matter(recipe: Recipe, nutrient: Name) -> Bool {
  not is_known(recipe, :nutrient(nutrient, :g))
    or content(recipe, :nutrient(nutrient, :g)) <= 1_000 * content(recipe, :dry_weight)
}

pub spec fn spells_each_counts_as_one_way(ingredients: [Ingredient]) -> Bool {
  every one in ingredients {
    every other in ingredients {
      if one.counts_as is some(a) and other.counts_as is some(b) and reading(a) == reading(b) {
        a == b
      }
    }
  }
}

pub spec fn spells_each_nutrient_one_way(recipe: Recipe) -> Bool {
  every one: Text {
    every other: Text {
      if mentions(recipe, one) and mentions(recipe, other) and reading(one) == reading(other) {
        one == other
      }
    }
  }
}

pub spec fn mentions(recipe: Recipe, nutrient: Text) -> Bool {
  recipe.units.has(nutrient)
    or recipe.cooking_losses.nutrients.has(nutrient)
    or any each in recipe.ingredients { each.nutrients.has(nutrient) }
}

pub spec fn has_possible_analysis(ingredient: Ingredient, units: Map<Name, Unit>) -> Bool {
  (ingredient.moisture < 100 or holds_nothing(ingredient))
    and (ingredient.moisture <= 96 or ingredient.counts_as is none)
    and every nutrient, amount in ingredient.nutrients {
      units.get(nutrient) is some(unit) and fits_in_dry_matter(ingredient, amount, unit)
    }
}

pub spec fn holds_nothing(ingredient: Ingredient) -> Bool {
  ingredient.counts_as is none
    and (ingredient.kcal else 0) == 0
    and every _, amount in ingredient.nutrients { (amount else 0) == 0 }
}

// A millionth of a kilogram is a milligram, and an amount's `units` are millionths of its unit.
spec fn fits_in_dry_matter(ingredient: Ingredient, per_kg: Amount?, unit: Unit) -> Bool {
  amount = per_kg else return true
  dry_mg = 1_000_000 - ingredient.moisture.units
  match unit {
    :g => amount.units <= dry_mg * 1_000
    :mg => amount.units <= dry_mg * 1_000_000
    :mcg => amount.units <= dry_mg * 1_000_000_000
    :iu => true
  }
}
