import json
import ./fixtures { batch_of, stew, with_water }
import ./recipe { Recipe }

fn protein(min: Amount? = none, max: Amount? = none, per: Measure = :dry_weight) -> Limit {
  Limit { nutrient: "protein", unit: :g, per, min, max }
}

fn calcium_to_phosphorus(min: Amount, max: Amount) -> Limit {
  Limit { nutrient: "calcium", unit: :g, per: :nutrient("phosphorus", :g), min, max }
}

fn problem(limit: Limit, recipe: Recipe = stew()) -> NutrientProblem? {
  check_limit(batch_of(recipe), limit)
}

test "a value on a bound passes, and one a millionth beyond it doesn't" {
  expect problem(protein(min: 300, max: 300)) is none
  expect problem(protein(min: 300.000001)) is some(:below_min(_, _))
  expect problem(protein(max: 299.999999)) is some(:above_max(_, _))

  expect problem(protein(min: 75, max: 75, per: :energy)) is none
  expect problem(protein(min: 75.000001, per: :energy)) is some(:below_min(_, _))

  expect problem(calcium_to_phosphorus(1.5, 1.5)) is none
  expect problem(calcium_to_phosphorus(1.500001, 2)) is some(:below_min(_, _))
  expect problem(calcium_to_phosphorus(1, 1.499999)) is some(:above_max(_, _))
}

test "water doesn't move a value off its bound" {
  wet = with_water(stew(), each(0.000001, 33.333333, 1_000_000))
  expect problem(protein(min: 300, max: 300), wet) is none
}

test "more water on a line that's already there, or on several, moves no value off its bound" {
  var wet = with_water(with_water(stew(), 1), 2)
  more: Amount = each(0.000001, 33.333333, 1_000_000)
  wet.ingredients[each(2, 3)].kg += more
  wet.batch_kg += more
  wet.ingredients.swap(0, 3)
  expect problem(protein(min: 300, max: 300), wet) is none
}

test "water that an ingredient has soaked up moves no value off its bound" {
  var wet = Recipe { ..stew(), batch_kg: 140 }
  edit rice = wet.ingredients[1]
  rice.kg = 80
  rice.moisture = 60
  rice.kcal = 1375
  rice.nutrients = Map.of_pairs([("protein", 37.5), ("calcium", 0), ("phosphorus", 500)])
  expect problem(protein(min: 300, max: 300), wet) is none
  expect problem(protein(min: 75, max: 75, per: :energy), wet) is none
}

test "an unknown value doesn't pass a maximum, or even a minimum of zero" {
  var recipe = stew()
  recipe.ingredients[1].nutrients["protein"] = none
  expect problem(each(protein(min: 0), protein(max: 1000)), recipe) is some(:unproven(_))
}

fn dog(life_stage: LifeStage, limits: Limits) -> Profile {
  Profile { species: "dog", life_stage, limits }
}

test "a stage lists every limit that blocks it" {
  limits: Limits = [
    protein(min: 400),
    protein(min: 70, per: :energy),
    calcium_to_phosphorus(1, 1.2),
  ]
  verdict = check_stage(batch_of(stew()), dog("puppy", limits))
  expect not verdict.is_permitted()
  expect verdict.blockers.map(blocker => blocker.limit) == [limits[0], limits[2]]
}

test "all stages needs each stage of the species, and no other's" {
  adult = dog("adult", [protein(min: 180)])
  puppy = dog("puppy", [protein(min: 310)])
  kitten = Profile { ..puppy, species: "cat", life_stage: "kitten" }
  batch = batch_of(stew())

  expect check_stages(batch, [adult, kitten])?.permits_all_stages() == true
  expect check_stages(batch, [adult, puppy])?.permits_all_stages() == false
  expect check_stages(batch, [puppy, adult])?.permits_all_stages() == false
  expect check_stages(batch, [kitten]) is none
}

fn read_limits(limits: Str) -> Limits {
  json.decode_strict<Profile>(
    `{"species":"dog","life_stage":"adult","limits":[` + limits + "]}"
  ).limits
}

test "limits are read from JSON" {
  expect read_limits(`{"nutrient":"protein","unit":"g","per":"kg dry weight","min":180}`)
    == [protein(min: 180)]
  expect read_limits(`{"nutrient":"protein","unit":"g","per":"1000 kcal","max":90}`)
    == [protein(max: 90, per: :energy)]
  expect read_limits(
    `{"nutrient":"calcium","unit":"g","per":{"nutrient":["phosphorus","g"]},"min":1,"max":2}`
  ) == [calcium_to_phosphorus(1, 2)]
}

expect LifeStage.of(each("All", "all stages", "All Life Stages")) is none
expect LifeStage.of("all large breeds") is not none

test "a profile that tests nothing, or that nothing could pass, is refused" {
  limits = each(
    "",
    `{"nutrient":"protein","unit":"g","per":"1000 kcal"}`,
    `{"nutrient":"protein","unit":"g","per":"1000 kcal","min":2,"max":1}`,
  )

  expect read_limits(limits) fails json.Error { .. }
}
