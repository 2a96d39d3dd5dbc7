import json
import ./fixtures { batch_of, stew }

// The stew has 300 g of protein for each kg of dry weight, and is 60% chicken and 40% rice.
const market_json = `
  {
    "profiles": [
      {"species": "dog", "life_stage": "adult",
       "limits": [{"nutrient": "protein", "unit": "g", "per": "kg dry weight", "min": 180}]},
      {"species": "dog", "life_stage": "puppy",
       "limits": [{"nutrient": "protein", "unit": "g", "per": "kg dry weight", "min": 310}]},
      {"species": "cat", "life_stage": "adult",
       "limits": [{"nutrient": "protein", "unit": "g", "per": "kg dry weight", "min": 260}]}
    ],
    "naming_rules": [
      {"style": "pure", "wording": "*", "min_share": 95},
      {"style": "dinner", "wording": "* dinner", "min_share": 50}
    ]
  }
  `

fn market() -> Market { json.decode_strict<Market>(market_json) }

fn permits(label: Label, recipe: Recipe = stew()) -> Bool {
  check_label(batch_of(recipe), market(), label).is_permitted()
}

fn name(style: Text, named: Named) -> NameClaim { NameClaim { style, named } }

test "an assessment has every life stage of the species, and every ingredient under every rule" {
  assessment = assess(batch_of(stew()), market())
  expect assessment.life_stages.stages.map(each => (each.life_stage, each.is_permitted()))
    == [("adult", true), ("puppy", false)]
  expect assessment.names.map(each => (each.product_name, each.is_permitted()))
    == [("chicken", false), ("chicken dinner", true), ("rice", false), ("rice dinner", false)]
}

test "an assessment has no names if nothing counts as anything, or the market has no rules" {
  var recipe = stew()
  for edit ingredient in recipe.ingredients { ingredient.counts_as = none }
  expect assess(batch_of(recipe), market()).names == []
  expect assess(batch_of(stew()), Market { ..market(), naming_rules: [] }).names == []
}

test "a label's verdicts are the assessment's, blockers and all" {
  batch = batch_of(stew())
  assessment = assess(batch, market())
  label = Label { name: name("dinner", ["rice"]), complete_for: :stage("puppy") }
  verdict = check_label(batch, market(), label)
  expect verdict.name == assessment.names[3]
  expect verdict.stages == [assessment.life_stages.stages[1]]
}

test "a label needs both its name and its life stage" {
  chicken = name("dinner", ["chicken"])
  expect permits(Label { name: chicken, complete_for: :stage("adult") })
  expect not permits(Label { name: chicken, complete_for: :stage("puppy") })
  expect not permits(Label { name: name("dinner", ["rice"]), complete_for: :stage("adult") })
  expect permits(Label { name: name("pure", ["chicken", "rice"]) })
}

test "an all-stages label needs every stage of its own species" {
  expect not permits(Label { complete_for: :all_stages })
  expect permits(Label { complete_for: :all_stages }, Recipe { ..stew(), species: "cat" })
}

test "a claim that the market doesn't list is refused, and doesn't pass untested" {
  ferret = Recipe { ..stew(), species: "ferret" }
  expect permits(Label { complete_for: :all_stages }, ferret) fails NotListed.species("ferret")
  expect assess(batch_of(ferret), market()) fails NotListed.species("ferret")
  expect permits(Label { complete_for: :stage("senior") }) fails NotListed.life_stage("senior")
  expect permits(Label { name: name("feast", ["chicken"]) }) fails NotListed.style("feast")
}

test "a market can't list a life stage or a style twice, even in another spelling" {
  (stage, style) = each(("adult", "dinner"), ("Adult", "Dinner"), ("adult ", " dinner"))
  expect json.decode_strict<Market>(market_json.replace("puppy", stage)) fails json.Error {
    path: "profiles",
    ..,
  }

  expect json.decode_strict<Market>(market_json.replace("pure", style)) fails json.Error {
    path: "naming_rules",
    ..,
  }
}

test "a market's list has to have each profile's species, spelled exactly" {
  (species, stray): (SpeciesList, Text) =
    each((["dog"], "cat"), (["dog", "Cat"], "cat"), (["cat"], "dog"), ([], "dog"))
  listing = Market { ..market(), species }
  expect assess(batch_of(stew()), listing) fails StraySpecies.in_profile(stray)
  expect check_label(batch_of(stew()), listing, Label {}) fails StraySpecies.in_profile(stray)
}

test "a market's list has to have the recipe's species, spelled exactly" {
  listing = Market { ..market(), species: ["cat", "dog"] }
  label = Label { name: name("dinner", ["chicken"]) }
  expect check_label(batch_of(stew()), listing, label).is_permitted()

  batch = batch_of(Recipe { ..stew(), species: "Dog" })
  expect assess(batch, listing) fails StraySpecies.in_recipe("Dog")
  expect check_label(batch, listing, label) fails StraySpecies.in_recipe("Dog")
}

test "a market's list may repeat a species, but not in another spelling" {
  expect SpeciesList.of(["dog", "dog"]) is not none
  expect SpeciesList.of(["dog", "Dog"]) is none
}

test "rules for two species can't share a style or a wording, or spell one species two ways" {
  dinner = NamingRule { style: "dinner", wording: "* dinner", species: "dog", min_share: 25 }
  feast = NamingRule { style: "feast", wording: "* feast", species: "cat", min_share: 25 }
  source = json.encode(Market { profiles: [], naming_rules: [dinner, feast] })
  expect json.decode_strict<Market>(source).naming_rules == [dinner, feast]

  (good, bad) = each((`"feast"`, `"dinner"`), ("* feast", "* dinner"), ("cat", "Dog"), ("cat", " "))
  expect json.decode_strict<Market>(source.replace(good, bad)) fails json.Error { .. }
}

test "two styles can give the same words for different ingredients, each with its own verdict" {
  var recipe = stew()
  recipe.ingredients[1].counts_as = "chicken dinner"
  names = assess(batch_of(recipe), market()).names
  same = names.filter(each => each.product_name == "chicken dinner")
  expect same.map(each => (each.style, each.is_permitted())) == [("dinner", true), ("pure", false)]
}
