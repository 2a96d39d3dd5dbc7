// These tests run the real main on a simulated machine.
import server/scenarios { CommandResult, run_command, start_command, write_file }

pub const recipe_json: Str = embed "../sample/recipe.json"
pub const market_json: Str = embed "../sample/market.json"
pub const sample_report: Str = embed "../sample/report.txt"

// The sample, with no unknown value.
pub fn known_sample() -> Text { recipe_json.replace(`"DHA": null`, `"DHA": 0`) }

pub fn with_tool(scene: fn()) {
  scenarios.run(main, autostart: false, files: [("r", recipe_json), ("m", market_json)], scene)
}

// Runs `adjust` on this recipe and the sample market.
pub fn adjusted(recipe: Str, options: Str) -> CommandResult {
  write_file("r", recipe)
  run_command("adjust r m {options}")
}

pub fn refusal(message: Str) -> CommandResult {
  CommandResult { exit_code: 2, stderr: "petlabel: {message}\n" }
}

// Every command refuses the files. `label` and `adjust` are given these options.
pub fn expect_refusal(options: Str, message: Str) {
  expect run_command("report r m") == refusal(message)
  expect run_command("label r m {options}") == refusal(message)
  expect run_command("adjust r m {options} --against water") == refusal(message)
}

// The command refused its input, and `words` are part of the reason.
pub fn expect_complaint(result: CommandResult, words: Str) {
  expect result.exit_code == 2 and result.stdout == "" and result.stderr.contains(words)
}

// Swaps some or all of the sample's 410 kg of water for an ingredient with these other fields.
pub fn swap_water(recipe: Str, name: Str, kg: Kilograms, fields: Str) -> Text {
  var lines: List<Text> = ["\{\"name\": \"{name}\", \"kg\": {kg}, {fields}}"]
  if kg < 410 {
    lines.push("\{\"name\": \"water\", \"kg\": {410 - kg}, \"moisture\": 100}")
  }

  recipe.replace(`{"name": "water", "kg": 410, "moisture": 100}`, lines.join(", "))
}

test "the sample's report" with scenarios {
  with_tool(() => {
    expect run_command("report r m") == CommandResult { stdout: sample_report }
  })
}

test "the sample may be sold as a complete chicken dinner for puppies" with scenarios {
  stdout = """
    The label is permitted
      permitted  "chicken dinner"
      permitted  complete for puppy

    """
  with_tool(() => {
    expect run_command("label r m --named chicken --style dinner --stage puppy")
      == CommandResult { stdout }
  })
}

test "a blocked label exits with 1, and says what blocks it" with scenarios {
  stdout = """
    The label is blocked
      blocked    "rice and chicken dinner"
                 - rice is named before chicken, but weighs less
      permitted  complete for adult
      permitted  complete for puppy
      blocked    complete for large-breed puppy
                 - calcium is 19.695 g per kg dry weight, above the maximum of 18
                 - DHA can't be stated in mg per 1000 kcal: DHA is unknown in chicken liver

    """
  with_tool(() => {
    expect run_command("label r m --named rice --named chicken --style dinner --all-stages")
      == CommandResult { exit_code: 1, stdout }

    beef = run_command("label r m --named beef --style flavour")
    expect beef.exit_code == 1 and beef.stdout.ends_with("- no ingredient counts as beef\n")
  })
}

test "the report and the label agree once every life stage passes" with scenarios {
  with_tool(() => {
    write_file("m", market_json.replace(`"max": 18`, `"max": 20`))
    write_file("r", known_sample())
    expect run_command("report r m").stdout
      .contains("\n  permitted  complete for all life stages\n\nNames\n")

    result = run_command("label r m --all-stages")
    expect result.exit_code == 0 and result.stdout.starts_with("The label is permitted\n")
  })
}

test "a label that can't be checked exits with 2" with scenarios {
  (options, message) = each(
    ("", "give a name or a life stage"),
    ("--named chicken --stage puppy", "--named and --style go together"),
    ("--style dinner", "--named and --style go together"),
    ("--named rice --named rice --style dinner", "named twice"),
    ("--stage puppy --all-stages", "not both"),
    ("--stage senior", "the market has no life stage senior"),
    ("--named rice --style feast", "the market has no naming rule with the style feast"),
  )

  with_tool(() => {
    expect_complaint(run_command("label r m {options}"), message)
  })
}

test "a repeated option is refused, so that no claim is dropped unchecked" with scenarios {
  // The first value in each would be blocked.
  (options, repeated) = each(
    (`--stage "large-breed puppy" --stage adult`, "--stage"),
    (`--stage="large-breed puppy" --named chicken --style dinner --stage=adult`, "--stage"),
    ("--named chicken --style pure --style dinner", "--style"),
    ("--named rice --style pure --named salmon --style flavour", "--style"),
  )

  with_tool(() => {
    expect run_command("label r m {options}") == refusal("{repeated} was given twice (see --help)")
  })
}

test "a misspelled field is refused, and doesn't drop a limit" with scenarios {
  with_tool(() => {
    write_file("m", market_json.replace(`"max": 18`, `"maxx": 18`))
    expect_complaint(run_command("report r m"), "maxx")
  })
}

pub fn wrong_energy(figure: Str) -> Text {
  "r: the cooked food has {figure} kcal per kg dry weight, and has to have 1,000 to 10,000."
    + " Energy is in kcal per kg as weighed"
}

// The sample's tables, with this list of species or with no such field.
pub fn market_listing(species: Str?) -> Text {
  tables = market_json.cut_text(`"profiles"`).1 else panic("the sample has profiles")
  field = if species is some(list) { "\"species\": {list}, " } else { "" }
  "\{{field}\"profiles\"{tables}"
}

// Gives the large-breed puppy's profile this species. The sample has too much calcium for it.
pub fn large_breeds_as(market: Str, species: Str) -> Text {
  stage = `, "life_stage": "large-breed puppy"`
  market.replace(`"dog"` + stage, "\"{species}\"{stage}")
}

test "one life stage can't pass for all of them" with scenarios {
  // The sample meets this profile, but not the one for large-breed puppies.
  with_tool(() => {
    write_file("m", market_json.replace(`"adult"`, `"all life stages"`))
    expect_refusal(
      `--stage "all life stages"`,
      `m: "profiles[0].life_stage": can't stand for all stages, so list each one`,
    )
  })
}

test "a name can't be blocked by one rule and permitted by another" with scenarios {
  // The sample is 1.4% salmon, and a dinner needs 25%.
  with_tool(() => {
    write_file("m", market_json.replace("* flavour", "* dinner"))
    expect_refusal(
      "--named salmon --style flavour",
      `m: "naming_rules": gives two styles the same wording`,
    )
  })
}

test "a nutrient's name can't pass for a verdict in the report" with scenarios {
  forged = "  permitted  complete for all life stages"
  name = each(forged, "x\\n" + forged, "\\u200e" + forged)
  with_tool(() => {
    write_file("r", recipe_json.replace(`"DHA": "g"`, `"DHA": "g", "` + name + `": "g"`))
    result = run_command("report r m")
    expect result.exit_code == 0 and not result.stdout.contains("\n" + forged)
  })
}

test "nor can it if a character that doesn't show comes first" with scenarios {
  name = each("\u{200b}", "\u{ad}") + "  permitted  complete for all life stages"
  with_tool(() => {
    write_file("r", recipe_json.replace(`"DHA": "g"`, `"DHA": "g", "` + name + `": "g"`))
    expect run_command("report r m").stdout.contains("\n\"{name}\"  g ")
  })
}

test "a missing file is refused" with scenarios {
  with_tool(() => {
    expect run_command("report x m") == refusal("x: no such file or folder")
  })
}

test "a reader that goes away ends the tool with 141" with scenarios {
  with_tool(() => {
    process = start_command("report r m")
    process.close_output()
    expect process.wait_for_exit(1m) == 141
  })
}

pub const limestone =
  `"moisture": 0, "kcal": 0, "nutrients": {"calcium": 380}, "rest_is_zero": true`

test "the all-stages line blames what's unknown, and not what's stated against it" with scenarios {
  (known, unknown, blamed) =
    each((`"phosphorus": 2.6`, `"phosphorus": null`, "phosphorus"), (`"kcal": 3300,`, "", "energy"))

  lines = """
      blocked    complete for all life stages
                 - adult is blocked by {blamed}
                 - puppy is blocked by {blamed}
                 - large-breed puppy is blocked by calcium and DHA

    Names
    """
  with_tool(() => {
    write_file("r", recipe_json.replace(known, unknown))
    expect run_command("report r m").stdout.contains(lines)
  })
}
