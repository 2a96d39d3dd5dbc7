// A market's list of species, and naming rules that are for one species.
import server/scenarios { CommandResult, run_command, write_file }
import ../main {
  expect_refusal, large_breeds_as, market_listing, recipe_json, refusal, sample_report, with_tool,
}

test "a misspelled species can't drop a life stage if the market lists its species" with scenarios {
  with_tool(() => {
    write_file("m", large_breeds_as(market_listing(`["dog"]`), "dogs"))
    expect_refusal(
      each("--all-stages", "--stage adult", "--named chicken --style dinner"),
      "m: a profile is for dogs, which isn't in the market's list of species",
    )
  })
}

test "with no list of species, a misspelled one is taken for another" with scenarios {
  with_tool(() => {
    write_file("m", large_breeds_as(market_listing(each(none, "null")), "dogs"))
    expect run_command("label r m --all-stages").exit_code == 0
  })
}

test "the recipe's species has to be in the market's list, even for only a name" with scenarios {
  with_tool(() => {
    write_file("r", recipe_json.replace(`"dog"`, `"cat"`))
    write_file("m", market_listing(`["dog"]`))
    expect_refusal(
      "--named chicken --style dinner",
      "m: the recipe is for cat, which isn't in the market's list of species",
    )

    write_file("m", market_listing(`["dog", "cat"]`))
    expect run_command("label r m --named chicken --style dinner").exit_code == 0
  })
}

test "a species with no profile has no report, whether or not it's in a list" with scenarios {
  with_tool(() => {
    write_file("r", recipe_json.replace(`"dog"`, `"cat"`))
    write_file("m", market_listing(each(none, `["dog", "cat"]`)))
    expect_refusal("--all-stages", "m: the market has no profile for the species cat")
  })
}

test "a list of species doesn't change the report, even if one has no profile" with scenarios {
  with_tool(() => {
    write_file("m", market_listing(each(none, `["dog"]`, `["dog", "cat"]`)))
    expect run_command("report r m") == CommandResult { stdout: sample_report }
  })
}

// `species` is in the text of JSON, so it may be null.
fn with_pure_rule_for(market: Str, species: Str) -> Text {
  market.replace(`dogs", "species": "dog"`, `dogs", "species": ` + species)
}

const cat_profile = `
  {"species": "cat", "life_stage": "adult",
   "limits": [{"nutrient": "protein", "unit": "g", "per": "kg dry weight", "min": 260}]},
  `

// The sample's tables and one for cats, with this list of species. The pure rule is for `pure_for`.
fn market_with_cats(listed: Str?, pure_for: Str) -> Text {
  with_pure_rule_for(market_listing(listed), pure_for)
    .replace(`"profiles": [`, `"profiles": [` + cat_profile)
}

// It has enough chicken for the pure rule.
fn mostly_chicken(species: Str) -> Text {
  recipe_json
    .replace("dog", species)
    .replace(`"kg": 380`, `"kg": 780`)
    .replace(`"kg": 120`, `"kg": 5`)
    .replace(`"kg": 410`, `"kg": 125`)
}

const dogs_and_cats = `["dog", "cat"]`
const pure_chicken = "--named chicken --style pure"

// The report has each of the three ingredients under each of the other three rules.
fn expect_report_without_pure_rule() {
  result = run_command("report r m")
  names = result.stdout.lines().filter(line => line.ends_with(`"`))
  expect result.exit_code == 0
  expect names.size == 9 and not names.any(name => name.ends_with(`for dogs"`))
}

test "a cat food can't be named by a rule for dogs" with scenarios {
  with_tool(() => {
    write_file("m", market_with_cats(each(dogs_and_cats, none), pure_for: `"dog"`))
    write_file("r", mostly_chicken("cat"))
    expect run_command("label r m --named chicken --style dinner").exit_code == 0

    refused = refusal("m: the market has no naming rule with the style pure for this species")
    expect run_command("label r m {pure_chicken}") == refused
    expect run_command("adjust r m {pure_chicken} --against water") == refused

    expect_report_without_pure_rule()
  })
}

test "with no list of species, a naming rule may be for one with no profile" with scenarios {
  with_tool(() => {
    write_file("m", with_pure_rule_for(market_listing(none), `"ferret"`))
    expect_report_without_pure_rule()
  })
}

test "a naming rule applies to its own species, or to all if it has none" with scenarios {
  (species, pure_for) = each(("dog", `"dog"`), ("dog", "null"), ("cat", "null"))
  with_tool(() => {
    write_file("m", market_with_cats(dogs_and_cats, pure_for))
    write_file("r", mostly_chicken(species))
    expect run_command("label r m {pure_chicken}")
      == CommandResult { stdout: "The label is permitted\n  permitted  \"chicken for dogs\"\n" }
  })
}

test "a rule's species has to be in the market's list, and be spelled one way" with scenarios {
  with_tool(() => {
    write_file("r", mostly_chicken(each("cat", "dog")))
    write_file("m", market_with_cats(dogs_and_cats, pure_for: `"dogs"`))
    expect_refusal(
      "--stage adult",
      "m: a naming rule is for dogs, which isn't in the market's list of species",
    )

    write_file("m", market_with_cats(none, pure_for: `"Dog"`))
    expect_refusal("--stage adult", "m: spells one species in two ways")
  })
}
