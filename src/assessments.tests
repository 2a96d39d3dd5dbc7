import ./fixtures { batch_of, stew, stew_market }

test "an assessment has every life stage of the species, and every ingredient under every rule" {
  assessment = assess(batch_of(stew()), stew_market())
  expect assessment.life_stages.stages.map(each => (each.life_stage, each.is_permitted()))
    == [("adult", true), ("puppy", false)]
  expect assessment.names.map(each => (each.product_name, each.is_permitted()))
    == [("chicken", false), ("chicken dinner", true), ("rice", false), ("rice dinner", false)]
}

test "an assessment has no names if nothing counts as anything, or the market has no rules" {
  var recipe = stew()
  for edit ingredient in recipe.ingredients { ingredient.counts_as = none }
  expect assess(batch_of(recipe), stew_market()).names == []
  expect assess(batch_of(stew()), Market { ..stew_market(), naming_rules: [] }).names == []
}

test "two styles can give the same words for different ingredients, each with its own verdict" {
  var recipe = stew()
  recipe.ingredients[1].counts_as = "chicken dinner"
  names = assess(batch_of(recipe), stew_market()).names
  same = names.filter(each => each.product_name == "chicken dinner")
  expect same.map(each => (each.style, each.is_permitted())) == [("dinner", true), ("pure", false)]
}
