import ./assessments { assess }
import ./fixtures { batch_of, stew, stew_market }
import ./recipe { Recipe }

fn permits(label: Label, recipe: Recipe = stew()) -> Bool {
  check_label(batch_of(recipe), stew_market(), label).is_permitted()
}

fn name(style: Text, named: Named) -> NameClaim { NameClaim { style, named } }

test "a label's verdicts are the assessment's, blockers and all" {
  batch = batch_of(stew())
  assessment = assess(batch, stew_market())
  label = Label { name: name("dinner", ["rice"]), complete_for: :stage("puppy") }
  verdict = check_label(batch, stew_market(), label)
  expect verdict.name == assessment.names[3]
  expect verdict.stages == [assessment.life_stages.stages[1]]
}

test "a label needs both its name and its life stage" {
  chicken = name("dinner", ["chicken"])
  expect permits(Label { name: chicken, complete_for: :stage("adult") })
  expect not permits(Label { name: chicken, complete_for: :stage("puppy") })
  expect not permits(Label { name: name("dinner", ["rice"]), complete_for: :stage("adult") })
  expect permits(Label { name: name("pure", ["chicken", "rice"]) })
}

test "an all-stages label needs every stage of its own species" {
  expect not permits(Label { complete_for: :all_stages })
  expect permits(Label { complete_for: :all_stages }, Recipe { ..stew(), species: "cat" })
}

test "a claim that the market doesn't list is refused, and doesn't pass untested" {
  ferret = Recipe { ..stew(), species: "ferret" }
  expect permits(Label { complete_for: :all_stages }, ferret) fails NotListed.species("ferret")
  expect permits(Label { complete_for: :stage("adult") }, ferret) fails NotListed.species("ferret")
  expect assess(batch_of(ferret), stew_market()) fails NotListed.species("ferret")
  expect permits(Label { complete_for: :stage("senior") }) fails NotListed.life_stage("senior")
  expect permits(Label { name: name("feast", ["chicken"]) }) fails NotListed.style("feast")
}
