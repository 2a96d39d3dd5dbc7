import json
import ./fixtures { stew, with_water }

test "the weights have to sum to the batch weight, to the milligram" {
  var recipe = stew()
  expect Batch(recipe).recipe == stew()

  recipe.batch_kg = each(99.999999, 100.000001)
  expect Batch(recipe) fails RecipeError.weights_differ(100, recipe.batch_kg)
}

test "a recipe with no ingredients is refused" {
  expect Batch(Recipe { ..stew(), ingredients: [] }) fails RecipeError.weights_differ(0, 100)
}

test "weights whose sum overflows are refused" {
  var recipe = stew()
  for edit ingredient in recipe.ingredients { ingredient.kg = 9_000_000_000_000 }
  expect Batch(recipe) fails RecipeError.weights_differ(none, 100)
}

test "every analysed nutrient needs a unit" {
  var recipe = stew()
  recipe.ingredients[1].nutrients["zinc"] = 5
  expect Batch(recipe) fails RecipeError.no_unit("brown rice", "zinc")
}

test "a nutrient is spelled one way, even where it has no figure or no unit" {
  var recipe = stew()
  match each(0..3) {
    0 => recipe.units["Protein"] = :g
    1 => recipe.ingredients[1].nutrients["Protein"] = none
    else => recipe.cooking_losses.nutrients["Protein"] = none
  }

  expect Batch(recipe) fails RecipeError.nutrient_spelled_two_ways("protein", "Protein")

  recipe = stew()
  for name in ["zinc", "Zinc"] { recipe.cooking_losses.nutrients[name] = 0 }
  expect Batch(recipe) fails RecipeError.nutrient_spelled_two_ways("zinc", "Zinc")
}

test "a nutrient may be all of the dry matter, but no more" {
  var recipe = stew()
  recipe.ingredients[0].nutrients["protein"] = 300
  _ = Batch(recipe)

  recipe.ingredients[0].nutrients["protein"] = 300.000001
  expect Batch(recipe) fails RecipeError.more_than_dry_matter("chicken thigh", "protein")

  recipe.units["protein"] = each(Unit.mg, Unit.mcg, Unit.iu)
  _ = Batch(recipe)
}

test "the dry matter limits a nutrient in each unit of mass" {
  (unit, most): (Unit, Amount) = each((:g, 300), (:mg, 300_000), (:mcg, 300_000_000))
  var recipe = stew()
  recipe.units["protein"] = unit
  recipe.ingredients[0].nutrients["protein"] = most
  expect Batch(recipe) succeeds

  recipe.ingredients[0].nutrients["protein"] = most + 0.000001
  expect Batch(recipe) fails RecipeError.more_than_dry_matter("chicken thigh", "protein")
}

test "plain water needs no analysis, but may have one of zeros" {
  var recipe = with_water(stew(), 5)
  _ = Batch(recipe)

  recipe.ingredients[2].kcal = 0
  recipe.ingredients[2].nutrients["calcium"] = 0
  _ = Batch(recipe)
}

test "plain water can't carry energy, a nutrient or a name" {
  var recipe = with_water(stew(), 5)
  edit water = recipe.ingredients[2]
  match each(0..3) {
    0 => water.kcal = 1
    1 => water.nutrients["calcium"] = 1
    else => water.counts_as = "chicken"
  }

  expect Batch(recipe) fails RecipeError.water_is_not_plain("water")
}

test "an ingredient with more than 96% moisture can't carry a name" {
  var recipe = with_water(stew(), 5)
  recipe.ingredients[2] = Ingredient { name: "broth", kg: 5, moisture: 96, counts_as: "chicken" }
  expect Batch(recipe) succeeds

  recipe.ingredients[2].moisture = each(96.0001, 99.9999)
  expect Batch(recipe) fails RecipeError.too_wet_to_name("broth")

  recipe.ingredients[2].counts_as = none
  expect Batch(recipe) succeeds
}

test "a food that's cooked away to nothing is refused" {
  var recipe = stew()
  recipe.cooking_losses.water = each(0, 100)
  recipe.cooking_losses.dry_matter = 100
  recipe.cooking_losses.energy = none
  expect Batch(recipe) fails RecipeError.no_dry_matter
}

test "a batch of nothing but water is refused" {
  var water = with_water(stew(), 100)
  water.ingredients.remove_range(0, 2)
  water.batch_kg = 100
  expect Batch(water) fails RecipeError.no_dry_matter
}

// Cooking leaves 15 kg of dry matter, which is what the protein weighs. The calcium and the
// phosphorus are on top of that.
fn shrunken_stew() -> Recipe {
  var recipe = stew()
  recipe.cooking_losses.dry_matter = 70
  recipe.cooking_losses.energy = 70
  recipe
}

test "the cooked dry matter limits each nutrient alone, in each unit of mass" {
  (unit, thigh, rice): (Unit, Amount, Amount) =
    each((:g, 200, 75), (:mg, 200_000, 75_000), (:mcg, 200_000_000, 75_000_000))
  var recipe = shrunken_stew()
  recipe.units["protein"] = unit
  recipe.ingredients[0].nutrients["protein"] = thigh
  recipe.ingredients[1].nutrients["protein"] = rice
  expect Batch(recipe) succeeds

  recipe.ingredients[1].nutrients["protein"] = rice + 0.000001
  expect Batch(recipe) fails RecipeError.more_than_cooked_dry_matter("protein")
}

test "the cooked dry matter doesn't limit a nutrient that's unknown or in IU" {
  var recipe = shrunken_stew()
  recipe.ingredients[0].nutrients["protein"] = 300
  expect Batch(recipe) fails RecipeError.more_than_cooked_dry_matter("protein")

  match each(0..3) {
    0 => recipe.ingredients[1].nutrients["protein"] = none
    1 => recipe.cooking_losses.nutrients["protein"] = none
    else => recipe.units["protein"] = :iu
  }

  expect Batch(recipe) succeeds
}

test "energy is checked after cooking, and only if it's known" {
  // The stew has 4,000 kcal per kg dry weight. The losses that are accepted put it on a bound.
  (on_bound, beyond): ((Percent, Percent), (Percent, Percent)) =
    each(((0, 75), (0, 75.0001)), ((60, 0), (60.0001, 0)))
  var recipe = stew()
  (recipe.cooking_losses.dry_matter, recipe.cooking_losses.energy) = on_bound
  expect Batch(recipe) succeeds

  (recipe.cooking_losses.dry_matter, recipe.cooking_losses.energy) = beyond
  expect Batch(recipe) fails RecipeError.energy_out_of_range(_)

  if each(true, false) {
    recipe.ingredients[1].kcal = none
  } else {
    recipe.cooking_losses.energy = none
  }

  expect Batch(recipe) succeeds
}

const oil = `
  {
    "species": "cat", "batch_kg": 2.5, "units": {"vitamin E": "IU", "zinc": "mg"},
    "ingredients": [
      {"name": "oil", "kg": 2.5, "moisture": 0, "nutrients": {"vitamin E": 12.5, "zinc": null}}
    ],
    "cooking_losses": {"water": 0, "dry_matter": 0}
  }
  `

test "JSON's null and a missing field are both unknown" {
  ingredient = json.decode_strict<Recipe>(oil).ingredients[0]
  expect ingredient.nutrients["vitamin E"] == 12.5
  expect ingredient.nutrients["zinc"] is none
  expect ingredient.kcal is none
}

test "JSON with a number that's out of range or too fine is refused, and not rounded" {
  (good, bad) = each(
    (`"kg": 2.5`, `"kg": 0`),
    (`"kg": 2.5`, `"kg": 2.5000001`),
    (`"moisture": 0`, `"moisture": 100.1`),
    ("12.5", "-1"),
  )

  expect json.decode_strict<Recipe>(oil.replace(good, bad)) fails json.Error { .. }
}
