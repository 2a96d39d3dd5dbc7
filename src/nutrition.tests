import ./fixtures { batch_of, stew, with_water }

const protein: Measure = :nutrient("protein", :g)
const calcium: Measure = :nutrient("calcium", :g)
const phosphorus: Measure = :nutrient("phosphorus", :g)

fn restated(recipe: Recipe, measure: Measure, per: Measure) -> Text {
  restate(batch_of(recipe), measure, per).text()
}

test "a nutrient is restated by dry weight, by energy and against another" {
  expect restated(stew(), protein, :dry_weight) == "300"
  expect restated(stew(), protein, :energy) == "75"
  expect restated(stew(), calcium, phosphorus) == "1.5"
  expect restated(stew(), :energy, :dry_weight) == "4"
}

test "masses convert, but not to or from international units" {
  expect restated(stew(), phosphorus, :dry_weight) == "8"
  expect restated(stew(), :nutrient("calcium", :mcg), :dry_weight) == "12000000"
  expect restated(stew(), :nutrient("calcium", :iu), :dry_weight) fails Gap {
    cause: :analysed_in(:g),
    ..,
  }

  var recipe = stew()
  recipe.units["calcium"] = :iu
  expect restated(recipe, :nutrient("calcium", :iu), :dry_weight) == "12"
  expect restated(recipe, calcium, :dry_weight) fails Gap { cause: :analysed_in(:iu), .. }
}

test "cooking takes from the nutrient, and from what it's divided by" {
  var recipe = stew()
  recipe.cooking_losses.nutrients["protein"] = 10
  expect restated(recipe, protein, :dry_weight) == "270"

  recipe.cooking_losses.dry_matter = 4
  recipe.cooking_losses.energy = 25
  expect restated(recipe, protein, :dry_weight) == "281.25"
  expect restated(recipe, protein, :energy) == "90"
}

test "water, whether added or cooked off, only changes the yield" {
  var recipe = with_water(stew(), 150)
  recipe.cooking_losses.water = 25
  expect restated(recipe, protein, :dry_weight) == "300"
  expect restated(recipe, protein, :energy) == "75"

  cooked = cooked_yield(batch_of(recipe))
  expect cooked.kg.text() == "200"
  expect cooked.moisture_percent.text() == "75"
}

test "one unknown value makes the total unknown" {
  var recipe = stew()
  if each(true, false) {
    recipe.ingredients[1].nutrients["calcium"] = none
  } else {
    _ = recipe.ingredients[1].nutrients.swap_remove("calcium")
  }

  gap = Gap { measure: calcium, cause: :unknown_in(["brown rice"]) }
  expect restated(recipe, calcium, :dry_weight) fails gap
  expect restated(recipe, phosphorus, calcium) fails gap
  expect restated(recipe, protein, :dry_weight) == "300"
}

test "rest_is_zero makes a nutrient that's left out 0, but not energy or a cooking loss" {
  var recipe = stew()
  recipe.ingredients[1] = Ingredient { name: "husks", kg: 40, moisture: 20, rest_is_zero: true }
  expect restated(recipe, protein, :dry_weight) == "240"
  expect restated(recipe, protein, :energy) fails Gap {
    measure: :energy,
    cause: :unknown_in(["husks"]),
  }

  _ = recipe.cooking_losses.nutrients.swap_remove("protein")
  expect restated(recipe, protein, :dry_weight) fails Gap { cause: :unknown_cooking_loss, .. }
}

test "unknown energy only stops what's stated by energy" {
  var recipe = stew()
  for edit ingredient in recipe.ingredients { ingredient.kcal = none }
  expect restated(recipe, protein, :energy) fails Gap {
    measure: :energy,
    cause: :unknown_in(["chicken thigh", "brown rice"]),
  }

  expect restated(recipe, protein, :dry_weight) == "300"
}

test "a gap lists each line that lacks the value, even with the same name, but never water" {
  var recipe = with_water(stew(), 5)
  recipe.ingredients.push(Ingredient { name: "chicken thigh", kg: 1, moisture: 99.9999 })
  recipe.batch_kg += 1
  recipe.ingredients[0].nutrients["calcium"] = none
  expect restated(recipe, calcium, :dry_weight) fails Gap {
    measure: calcium,
    cause: :unknown_in(["chicken thigh", "chicken thigh"]),
  }
}

test "a cooking loss that isn't listed is unknown" {
  var recipe = stew()
  _ = recipe.cooking_losses.nutrients.swap_remove("protein")
  expect restated(recipe, protein, :dry_weight) fails Gap {
    measure: protein,
    cause: :unknown_cooking_loss,
  }
}

expect restated(stew(), :nutrient("taurine", :g), :dry_weight) fails Gap {
  cause: :not_analysed,
  ..,
}

test "nothing is stated per zero" {
  var recipe = stew()
  recipe.cooking_losses.nutrients["phosphorus"] = 100
  expect restated(recipe, calcium, phosphorus) fails Gap {
    measure: phosphorus,
    cause: :none_in_food,
  }
}

test "the largest numbers don't overflow" {
  var recipe = stew()
  recipe.units["protein"] = :iu
  recipe.batch_kg = 9_000_000_000_000
  for edit ingredient in recipe.ingredients {
    ingredient.kg = 4_500_000_000_000
    ingredient.moisture = 99.9999
    ingredient.counts_as = none
    ingredient.kcal = 0.01
    ingredient.nutrients = Map.of_pairs([("protein", 9_000_000_000_000)])
  }

  expect restated(recipe, :nutrient("protein", :iu), :dry_weight) == "9000000000000000000"
}
