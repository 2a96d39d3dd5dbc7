import ./assessments { assess }
import ./fixtures { batch_of, stew, stew_market, stew_market_json }
import ./labels { Label, NameClaim, check_label }
import ./recipe { Recipe }

test "a market can't list a life stage or a style twice, even in another spelling" {
  (stage, style) = each(("adult", "dinner"), ("Adult", "Dinner"), ("adult ", " dinner"))
  expect json.decode_strict<Market>(stew_market_json.replace("puppy", stage)) fails json.Error {
    path: "profiles",
    ..,
  }

  expect json.decode_strict<Market>(stew_market_json.replace("pure", style)) fails json.Error {
    path: "naming_rules",
    ..,
  }
}

test "rules for two species can't share a style or a wording, or spell one species two ways" {
  dinner = NamingRule { style: "dinner", wording: "* dinner", species: "dog", min_share: 25 }
  feast = NamingRule { style: "feast", wording: "* feast", species: "cat", min_share: 25 }
  source = json.encode(Market { profiles: [], naming_rules: [dinner, feast] })
  expect json.decode_strict<Market>(source).naming_rules == [dinner, feast]

  (good, bad) = each((`"feast"`, `"dinner"`), ("* feast", "* dinner"), ("cat", "Dog"), ("cat", " "))
  expect json.decode_strict<Market>(source.replace(good, bad)) fails json.Error { .. }
}

test "a market's list has to have each profile's species, spelled exactly" {
  (species, stray): (SpeciesList, Text) =
    each((["dog"], "cat"), (["dog", "Cat"], "cat"), (["cat"], "dog"), ([], "dog"))
  listing = Market { ..stew_market(), species }
  expect assess(batch_of(stew()), listing) fails StraySpecies.in_profile(stray)
  expect check_label(batch_of(stew()), listing, Label {}) fails StraySpecies.in_profile(stray)
}

test "a market's list has to have the recipe's species, spelled exactly" {
  listing = Market { ..stew_market(), species: ["cat", "dog"] }
  label = Label { name: NameClaim { style: "dinner", named: ["chicken"] } }
  expect check_label(batch_of(stew()), listing, label).is_permitted()

  batch = batch_of(Recipe { ..stew(), species: "Dog" })
  expect assess(batch, listing) fails StraySpecies.in_recipe("Dog")
  expect check_label(batch, listing, label) fails StraySpecies.in_recipe("Dog")
}

test "a market's list may repeat a species, but not in another spelling" {
  expect SpeciesList.of(["dog", "dog"]) is not none
  expect SpeciesList.of(["dog", "Dog"]) is none
}
