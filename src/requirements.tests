import ./fixtures { batch_of, stew, with_water }
import ./labels { NameClaim }
import ./naming { Named, NamingRule }

const calcium = Limit { nutrient: "calcium", unit: :g, per: :dry_weight, min: 12, max: 20 }

fn market() -> Market {
  Market {
    profiles: [
      Profile { species: "dog", life_stage: "adult", limits: [Limit { ..calcium, min: none }] },
      Profile { species: "cat", life_stage: "puppy", limits: [calcium] },
      Profile { species: "dog", life_stage: "puppy", limits: [calcium] },
    ],
    naming_rules: [
      NamingRule {
        style: "dinner",
        wording: "* dinner",
        min_share: 25,
        min_share_with_water: 10,
        min_share_each: 30,
      },
    ],
  }
}

test "each side of a limit is a requirement, for just the life stages that are claimed" {
  expect requirements_of(Label { complete_for: :stage("puppy") }, market(), stew())
    == [:accepted, :bound("puppy", calcium, :minimum(12)), :bound("puppy", calcium, :maximum(20))]
  expect requirements_of(Label { complete_for: :all_stages }, market(), stew()).size == 4
}

fn dinner(named: Named) -> List<Requirement> {
  requirements_of(Label { name: NameClaim { style: "dinner", named } }, market(), stew())
}

test "a name needs each ingredient, each share and each pair of neighbours in order" {
  expect dinner(["beef", "rice"]) == [
    :accepted,
    :name(:present("beef")),
    :name(:present("rice")),
    :name(:share(["beef", "rice"], :without_water, 25)),
    :name(:share(["beef"], :without_water, 30)),
    :name(:share(["rice"], :without_water, 30)),
    :name(:share(["beef", "rice"], :with_water, 10)),
    :name(:order("beef", "rice")),
  ]

  expect dinner(["beef"]) == [
    :accepted,
    :name(:present("beef")),
    :name(:share(["beef"], :without_water, 30)),
    :name(:share(["beef"], :with_water, 10)),
  ]
}

// The milligrams of the first ingredient, against the last, that meet the requirement.
fn met(recipe: Recipe, requirement: Requirement) -> (Int, Int) {
  batch = batch_of(recipe)
  span = where_met(Pair(batch, 0, recipe.ingredients.size - 1), requirement)
  (span.least, span.most)
}

test "each requirement is met over one run of weights" {
  expect met(stew(), :name(:present("chicken"))) == (1, 100_000_000)
  expect met(stew(), :name(:present("rice"))) == (0, 99_999_999)
  expect met(stew(), :name(:share(["rice"], :without_water, 3))) == (0, 97_000_000)
  expect met(stew(), :name(:order("chicken", "rice"))) == (50_000_000, 100_000_000)
  expect met(stew(), :bound("puppy", calcium, :minimum(12))) == (60_000_000, 100_000_000)
  expect met(stew(), :bound("puppy", calcium, :maximum(20))) == (0, 80_000_000)
}

test "a ratio isn't met where the food has none of what it's divided by" {
  ratio = Limit { nutrient: "protein", unit: :g, per: :nutrient("calcium", :g), min: 1 }
  expect met(stew(), :bound("puppy", ratio, :minimum(1))) == (1, 100_000_000)
}

test "a recipe is accepted where its cooked food can exist" {
  expect met(stew(), :accepted) == (0, 100_000_000)

  // Chicken is two thirds protein by dry weight, which is too much once half of that has gone.
  var shrunk = stew()
  shrunk.cooking_losses.dry_matter = 50
  expect met(shrunk, :accepted) == (0, 86_666_666)

  var only_chicken = stew()
  _ = only_chicken.ingredients.pop()
  only_chicken.batch_kg = 60
  expect met(with_water(only_chicken, 10), :accepted) == (1, 70_000_000)
}

test "energy that's out of range is only refused where it's known" {
  var recipe = stew()
  recipe.ingredients[1].kcal = 0
  expect met(recipe, :accepted) == (40_000_000, 100_000_000)

  recipe.ingredients[0].kcal = none
  expect met(recipe, :accepted) == (1, 100_000_000)
}
