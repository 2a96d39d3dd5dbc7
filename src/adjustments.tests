import ./fixtures { batch_of, stew, with_water }
import ./labels { NameClaim }
import ./life_stages { Limit, Profile }
import ./markets { NotListed }
import ./naming { NamingRule }
import ./nutrition { Cause }
import ./recipe { Recipe }

// Against the stew's rice, this is met by 60 to 80 kg of its chicken.
const calcium = Limit { nutrient: "calcium", unit: :g, per: :dry_weight, min: 12, max: 20 }

fn market() -> Market {
  Market {
    profiles: [Profile { species: "dog", life_stage: "puppy", limits: [calcium] }],
    naming_rules: [NamingRule { style: "dinner", wording: "* dinner", min_share: 25 }],
  }
}

const for_puppies = Label { complete_for: :stage("puppy") }
const chicken_dinner = Label { name: NameClaim { style: "dinner", named: ["chicken"] } }

fn answer(recipe: Recipe, label: Label, step: Kilograms) -> Answer {
  request = Request { against: "brown rice", vary: "chicken thigh", step }
  [only] = adjust(batch_of(recipe), market(), label, request) else panic("one is varied")
  only.answer
}

fn range(recipe: Recipe, label: Label, step: Kilograms) -> Range {
  :range(found) = answer(recipe, label, step) else panic("some weight passes")
  found
}

test "a range has the least and the most tried weights that pass" {
  found = range(stew(), for_puppies, 7)
  expect found.least == Weights { varied: 63, against: 37 }
  expect found.most == Weights { varied: 77, against: 23 }
}

test "with no range, the answer has the one that the smallest step finds" {
  expect answer(stew(), for_puppies, 50) is :no_weight(_, at_smallest_step)
    and at_smallest_step == Range { ..range(stew(), for_puppies, smallest_step), beyond: [] }
}

test "the weights beyond a range are judged, if they're tried" {
  found = range(stew(), for_puppies, 0.000001)
  expect found.beyond.map(trial => trial.kg) == [59.999999, 80.000001]
  expect found.beyond.all(trial => trial.outcome is :judged(verdict) and not verdict.is_permitted())

  expect range(stew(), chicken_dinner, 10).beyond.map(trial => trial.kg) == [20]
  expect range(stew(), Label {}, 1000).beyond.is_empty()
}

test "a recipe that's refused doesn't pass" {
  var recipe = stew()
  recipe.cooking_losses.dry_matter = 50
  found = range(recipe, chicken_dinner, 1)
  expect found.most.varied == 86
  expect found.beyond[1].outcome is :refused(:more_than_cooked_dry_matter("protein"))
}

test "without `vary`, each other ingredient is varied, even two with one name" {
  batch = batch_of(with_water(with_water(stew(), 5), 5))
  found = adjust(batch, market(), for_puppies, Request { against: "brown rice" })
  expect found.map(each => (each.varied, each.against)) == [(0, 1), (2, 1), (3, 1)]
  expect found.all(each => each.answer is :range(weights) and weights.beyond.is_empty())
}

test "`against` and `vary` each have to name just one ingredient, and not the same one" {
  (against, vary, error): (Text, Text?, RequestError) = each(
    ("rice", none, :no_such_ingredient("rice")),
    ("brown rice", "Chicken thigh", :no_such_ingredient("Chicken thigh")),
    ("water", none, :shared_name("water")),
    ("brown rice", "water", :shared_name("water")),
    ("brown rice", "brown rice", :nothing_to_vary("brown rice")),
  )

  batch = batch_of(with_water(with_water(stew(), 5), 5))
  expect adjust(batch, market(), for_puppies, Request { against, vary }) fails RequestError(found)
    and found == error
}

test "a recipe of one ingredient has nothing to vary" {
  var recipe = stew()
  _ = recipe.ingredients.pop()
  recipe.batch_kg = 60
  expect adjust(batch_of(recipe), market(), for_puppies, Request {
    against: "chicken thigh",
  }) fails RequestError(:nothing_to_vary(_))
}

test "a label that can't be checked can't be adjusted for" {
  expect answer(stew(), Label { complete_for: :stage("kitten") }, 1) fails NotListed(:life_stage(_))
}

fn reasons(recipe: Recipe, label: Label, step: Kilograms) -> List<Reason> {
  :no_weight(found, _) = answer(recipe, label, step) else panic("no weight passes")
  found
}

test "two requirements clash if the step jumps over the weights that meet both" {
  expect reasons(stew(), for_puppies, 50) == [
    Reason {
      requirement: :bound("puppy", calcium, :minimum(12)),
      demand: :at_least(100),
      gaps: [],
    },
    Reason { requirement: :bound("puppy", calcium, :maximum(20)), demand: :at_most(50), gaps: [] },
  ]
}

test "the recipe's being accepted is a requirement that can clash with another" {
  var recipe = stew()
  recipe.cooking_losses.dry_matter = 50
  expect reasons(recipe, chicken_dinner, 90).map(each => (each.requirement, each.demand))
    == [(:name(:present("chicken")), :at_least(90)), (:accepted, :at_most(0))]
}

test "an ingredient that's always absent is all that's said of the name, but not of the label" {
  label = Label {
    name: NameClaim { style: "dinner", named: ["beef", "rice", "chicken"] },
    complete_for: :all_stages,
  }

  found = reasons(stew(), label, 101)
  expect found.all(each => each.demand is :never_met)
  expect found.map(each => each.requirement)
    == [:name(:present("beef")), :name(:present("chicken")), :bound("puppy", calcium, :minimum(12))]
}

test "both sides of a limit name each unknown that a tried weight has" {
  var recipe = stew()
  for edit ingredient in recipe.ingredients { ingredient.nutrients["calcium"] = none }
  recipe.cooking_losses.nutrients["calcium"] = none
  (step, lacking): (Kilograms, List<Text>) =
    each((100, ["chicken thigh", "brown rice"]), (101, ["brown rice"]))

  causes: List<Cause> = [:unknown_in(lacking), :unknown_cooking_loss]
  expect reasons(recipe, for_puppies, step).map(reason => reason.gaps.map(gap => gap.cause))
    == [causes, causes]
}
