import json
import ./fixtures { batch_of, stew, with_water }
import ./numbers { Kilograms }
import ./recipe { Recipe }

const dinner = NamingRule {
  style: "dinner",
  wording: "* dinner",
  min_share: 25,
  min_share_with_water: 10,
  min_share_each: 3,
}

const flavour = NamingRule { style: "flavour", wording: "* flavour", min_share: 0 }

// Makes up the weight to 100 kg with an ingredient that counts as nothing.
fn mix(parts: [(Name, Kilograms)]) -> Recipe {
  var ingredients =
    parts.map(((name, kg)) => Ingredient { name, kg, moisture: 70, counts_as: name })
  rest = Number.units(100_000_000 - ingredients.sum(each => each.kg.units))
  ingredients.push(Ingredient { name: "filler", kg: rest, moisture: 10 })
  Recipe { ..stew(), ingredients }
}

fn blockers(recipe: Recipe, named: Named, rule: NamingRule = dinner) -> List<NameBlocker> {
  check_name(batch_of(recipe), rule, named).blockers
}

test "a share on the minimum passes, and one a milligram short doesn't" {
  expect blockers(mix([("chicken", 25)]), ["chicken"]) == []
  [:too_little(named, :without_water, found, min)] =
    blockers(mix([("chicken", 24.999999)]), ["chicken"]) else panic("it's short")
  expect named == ["chicken"] and found.text(:floor) == "24.999" and min == 25
}

test "ingredients that count as the same thing add up" {
  recipe = mix([("chicken", 15), ("rice", 5), ("chicken", 10)])
  expect blockers(recipe, ["chicken"]) == []
  expect nameable(batch_of(recipe)) == ["chicken", "rice"]
}

test "water only dilutes the share that includes it" {
  recipe = mix([("chicken", 25)])
  expect blockers(with_water(recipe, 150), ["chicken"]) == []
  expect blockers(with_water(recipe, 150.000001), ["chicken"])
    is [:too_little(_, :with_water, _, _)]
}

test "two ingredients reach the minimum together, but each needs its own share" {
  expect blockers(mix([("chicken", 22), ("rice", 3)]), ["chicken", "rice"]) == []
  [:too_little(named, _, _, min)] = blockers(mix([("chicken", 30), ("rice", 2.999999)]), [
    "chicken", "rice",
  ]) else panic("the rice is short")
  expect named == ["rice"] and min == 3
}

test "one ingredient's share is reported once, against the higher minimum" {
  rule = NamingRule { ..flavour, min_share: each(3, 5), min_share_each: 4 }
  [:too_little(_, _, _, min)] =
    blockers(mix([("chicken", 2)]), ["chicken"], rule) else panic("there's one blocker")
  expect min == max(rule.min_share, 4)
}

test "the heavier ingredient comes first, unless they tie or the rule doesn't care" {
  recipe = mix([("chicken", 20), ("rice", 30), ("lamb", 20)])
  expect blockers(recipe, ["chicken", "rice"]) == [:out_of_order("chicken", "rice")]
  expect blockers(recipe, ["rice", "chicken", "lamb"]) == []
  expect blockers(recipe, ["rice", "lamb", "chicken"]) == []
  expect blockers(recipe, ["chicken", "rice"], NamingRule { ..dinner, heaviest_first: false }) == []
}

test "even a rule with no minimum needs the ingredient to be there" {
  recipe = mix([("chicken", 0.000001)])
  expect blockers(recipe, ["chicken"], flavour) == []
  expect blockers(recipe, ["chicken", "beef"], flavour) == [:absent("beef")]
}

test "a name with several faults lists each, against the ingredient that has it" {
  recipe = with_water(mix([("chicken", 2), ("rice", 10), ("lamb", 1), ("peas", 3)]), 100)
  expect blockers(recipe, ["chicken", "rice", "lamb", "peas"]) is [
    :too_little(["chicken", "rice", "lamb", "peas"], :without_water, _, _),
    :too_little(["chicken"], :without_water, _, _),
    :too_little(["lamb"], :without_water, _, _),
    :too_little(["chicken", "rice", "lamb", "peas"], :with_water, _, _),
    :out_of_order("chicken", "rice"),
    :out_of_order("lamb", "peas"),
  ]

  expect blockers(recipe, ["beef", "lamb", "duck"]) == [:absent("beef"), :absent("duck")]
}

test "the product's name follows the rule's wording" {
  batch = batch_of(stew())
  expect check_name(batch, dinner, ["chicken"]).product_name == "chicken dinner"
  expect check_name(batch, dinner, ["chicken", "rice", "peas"]).product_name
    == "chicken, rice and peas dinner"
}

expect Named.of(["chicken", "chicken"]) is none

expect json.decode_strict<NamingRule>(
  `{"style":"dinner","wording":"dinner","min_share":25}`
) fails json.Error { path: "wording", .. }
