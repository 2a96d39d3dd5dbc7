// These tests run the real main on a simulated machine.
import server/scenarios { CommandResult, run_command, start_command, write_file }

pub const recipe_json: Str = embed "../sample/recipe.json"
pub const market_json: Str = embed "../sample/market.json"
pub const sample_report: Str = embed "../sample/report.txt"

// The sample, with no unknown value.
pub fn known_sample() -> Text { recipe_json.replace(`"DHA": null`, `"DHA": 0`) }

pub fn with_tool(scene: fn()) {
  scenarios.run(main, autostart: false, files: [("r", recipe_json), ("m", market_json)], scene)
}

// Runs `adjust` on this recipe and the sample market.
pub fn adjusted(recipe: Str, options: Str) -> CommandResult {
  write_file("r", recipe)
  run_command("adjust r m {options}")
}

pub fn refusal(message: Str) -> CommandResult {
  CommandResult { exit_code: 2, stderr: "petlabel: {message}\n" }
}

// Every command refuses the files. `label` and `adjust` are given these options.
pub fn expect_refusal(options: Str, message: Str) {
  expect run_command("report r m") == refusal(message)
  expect run_command("label r m {options}") == refusal(message)
  expect run_command("adjust r m {options} --against water") == refusal(message)
}

// The command refused its input, and `words` are part of the reason.
pub fn expect_complaint(result: CommandResult, words: Str) {
  expect result.exit_code == 2 and result.stdout == "" and result.stderr.contains(words)
}

// Swaps some or all of the sample's 410 kg of water for an ingredient with these other fields.
pub fn swap_water(recipe: Str, name: Str, kg: Kilograms, fields: Str) -> Text {
  var lines: List<Text> = ["\{\"name\": \"{name}\", \"kg\": {kg}, {fields}}"]
  if kg < 410 {
    lines.push("\{\"name\": \"water\", \"kg\": {410 - kg}, \"moisture\": 100}")
  }

  recipe.replace(`{"name": "water", "kg": 410, "moisture": 100}`, lines.join(", "))
}

test "the sample's report" with scenarios {
  with_tool(() => {
    expect run_command("report r m") == CommandResult { stdout: sample_report }
  })
}

test "the sample may be sold as a complete chicken dinner for puppies" with scenarios {
  stdout = """
    The label is permitted
      permitted  "chicken dinner"
      permitted  complete for puppy

    """
  with_tool(() => {
    expect run_command("label r m --named chicken --style dinner --stage puppy")
      == CommandResult { stdout }
  })
}

test "a blocked label exits with 1, and says what blocks it" with scenarios {
  stdout = """
    The label is blocked
      blocked    "rice and chicken dinner"
                 - rice is named before chicken, but weighs less
      permitted  complete for adult
      permitted  complete for puppy
      blocked    complete for large-breed puppy
                 - calcium is 19.695 g per kg dry weight, above the maximum of 18
                 - DHA can't be stated in mg per 1000 kcal: DHA is unknown in chicken liver

    """
  with_tool(() => {
    expect run_command("label r m --named rice --named chicken --style dinner --all-stages")
      == CommandResult { exit_code: 1, stdout }

    beef = run_command("label r m --named beef --style flavour")
    expect beef.exit_code == 1 and beef.stdout.ends_with("- no ingredient counts as beef\n")
  })
}

test "the report and the label agree once every life stage passes" with scenarios {
  with_tool(() => {
    write_file("m", market_json.replace(`"max": 18`, `"max": 20`))
    write_file("r", known_sample())
    expect run_command("report r m").stdout
      .contains("\n  permitted  complete for all life stages\n\nNames\n")

    result = run_command("label r m --all-stages")
    expect result.exit_code == 0 and result.stdout.starts_with("The label is permitted\n")
  })
}

test "a label that can't be checked exits with 2" with scenarios {
  (options, message) = each(
    ("", "give a name or a life stage"),
    ("--named chicken --stage puppy", "--named and --style go together"),
    ("--style dinner", "--named and --style go together"),
    ("--named rice --named rice --style dinner", "named twice"),
    ("--stage puppy --all-stages", "not both"),
    ("--stage senior", "the market has no life stage senior"),
    ("--named rice --style feast", "the market has no naming rule with the style feast"),
  )

  with_tool(() => {
    expect_complaint(run_command("label r m {options}"), message)
  })
}

test "a repeated option is refused, so that no claim is dropped unchecked" with scenarios {
  // The first value in each would be blocked.
  (options, repeated) = each(
    (`--stage "large-breed puppy" --stage adult`, "--stage"),
    (`--stage="large-breed puppy" --named chicken --style dinner --stage=adult`, "--stage"),
    ("--named chicken --style pure --style dinner", "--style"),
    ("--named rice --style pure --named salmon --style flavour", "--style"),
  )

  with_tool(() => {
    expect run_command("label r m {options}") == refusal("{repeated} was given twice (see --help)")
  })
}

test "a bad recipe is refused, with the reason" with scenarios {
  (good, bad, message) = each(
    (`"kg": 410`, `"kg": 409.5`, "r: the ingredients weigh 999.5 kg, but the batch is 1000 kg"),
    (`"DHA": null`, `"EPA": 1`, "r: chicken liver lists EPA, which has no unit"),
    (
      `"protein": 180`,
      `"protein": 600`,
      "r: chicken thigh has more protein than dry matter, so its analysis can't be as weighed",
    ),
    (
      `"moisture": 100`,
      `"moisture": 100, "kcal": 5`,
      "r: water is 100% moisture, so it can't have energy or nutrients, or count as anything",
    ),
    (`"dog"`, `"cat"`, "m: the recipe is for cat, which isn't in the market's list of species"),
  )

  with_tool(() => {
    write_file("r", recipe_json.replace(good, bad))
    expect run_command("report r m") == refusal(message)
  })
}

test "a misspelled field is refused, and doesn't drop a limit" with scenarios {
  with_tool(() => {
    write_file("m", market_json.replace(`"max": 18`, `"maxx": 18`))
    expect_complaint(run_command("report r m"), "maxx")
  })
}

// 1 kg with no moisture, of which half is protein. It has no kcal, and cooking removes nothing.
const meal_json = `
  {
    "species": "dog", "batch_kg": 1, "units": {"protein": "g"},
    "ingredients": [{"name": "meal", "kg": 1, "moisture": 0, "nutrients": {"protein": 500}}],
    "cooking_losses": {"water": 0, "dry_matter": 0, "energy": 0, "nutrients": {"protein": 0}}
  }
  `

fn adult_market(limit: Str) -> Text {
  `{"profiles": [{"species": "dog", "life_stage": "adult", "limits": [`
    + limit
    + `]}], "naming_rules": []}`
}

const too_much_protein =
  "r: the cooked food has more protein than dry matter, so check the cooking losses"

test "the dry matter that's kept can't be given as its loss, to pass a minimum" with scenarios {
  limit = `{"nutrient": "protein", "unit": "g", "per": "kg dry weight", "min": 400}`
  with_tool(() => {
    write_file("m", adult_market(limit))
    expect run_command("label r m --stage adult").exit_code == 1

    write_file("r", recipe_json.replace(`"dry_matter": 1`, `"dry_matter": 99`))
    expect_refusal("--stage adult", too_much_protein)
  })
}

test "a known nutrient may be all of the cooked dry matter, but no more" with scenarios {
  (meal, per_kg) = each(
    (Text(meal_json), "1000"),
    (meal_json.replace(`"g"`, `"mg"`).replace("500", "500000"), "1000000"),
  )

  with_tool(() => {
    write_file("r", meal.replace(`"dry_matter": 0`, `"dry_matter": 50`))
    result = run_command("report r m")
    expect result.exit_code == 0 and result.stdout.lines()[2].words().get(2) == per_kg

    shrunk = meal.replace(`"dry_matter": 0`, `"dry_matter": 50.0001`)
    write_file("r", shrunk)
    expect_refusal("--stage adult", too_much_protein)

    write_file("r", shrunk.replace(`{"protein": 0}`, "\{}"))
    expect run_command("report r m").exit_code == 0
  })
}

const water_json = `
  {
    "species": "dog", "batch_kg": 10, "units": {},
    "ingredients": [{"name": "water", "kg": 10, "moisture": 100}],
    "cooking_losses": {"water": 0, "dry_matter": 0}
  }
  `

test "a food with no dry matter can't pass a limit by energy" with scenarios {
  limit = `{"nutrient": "thiamine", "unit": "mg", "per": "1000 kcal", "min": 0.56}`
  recipe = each(recipe_json.replace(`"dry_matter": 1`, `"dry_matter": 100`), Text(water_json))
  with_tool(() => {
    write_file("m", adult_market(limit))
    write_file("r", recipe)
    expect_refusal("--stage adult", "r: the cooked food has no dry matter")
  })
}

pub fn wrong_energy(figure: Str) -> Text {
  "r: the cooked food has {figure} kcal per kg dry weight, and has to have 1,000 to 10,000."
    + " Energy is in kcal per kg as weighed"
}

test "energy can't be given per 100 g, to pass a minimum by energy" with scenarios {
  with_tool(() => {
    recipe =
      recipe_json.replace(`"thiamine": 60, "vitamin D": 15`, `"thiamine": 80, "vitamin D": 15`)
    write_file("r", recipe)
    result = run_command("label r m --stage puppy")
    expect result.exit_code == 1 and result.stdout.contains("thiamine is 0.39136 mg per 1000 kcal")

    var per_100_g = copy recipe
    for kcal in [1700, 1150, 3300, 8500] {
      per_100_g = per_100_g.replace("\"kcal\": {kcal},", "\"kcal\": {kcal / 10},")
    }

    write_file("r", per_100_g)
    expect_refusal("--stage puppy", wrong_energy("447.336"))
  })
}

test "a known energy is 1,000 to 10,000 kcal per kg dry weight, with any water" with scenarios {
  (kcal, refused_as): (Str, Str?) = each(
    ("", none),
    (`"kcal": 1000,`, none),
    (`"kcal": 10000,`, none),
    (`"kcal": 0,`, "0"),
    (`"kcal": 999.999999,`, "999.999"),
    (`"kcal": 10000.000001,`, "10000.001"),
  )

  dry = meal_json.replace(`"moisture": 0,`, `"moisture": 0,` + kcal)
  wet = dry
    .replace(`"batch_kg": 1`, `"batch_kg": 100`)
    .replace("}],", `}, {"name": "water", "kg": 99, "moisture": 100}],`)
  with_tool(() => {
    write_file("r", if each(true, false) { wet } else { dry })
    if refused_as is some(figure) {
      expect_refusal("--stage adult", wrong_energy(figure))
    } else {
      expect run_command("report r m").exit_code == 0
    }
  })
}

fn with_broth(fields: Str) -> Text { swap_water(recipe_json, "beef broth", 410, fields) }

test "broth can't earn a meat name" with scenarios {
  with_tool(() => {
    write_file("r", with_broth(`"counts_as": "beef", "moisture": ` + each("99", "96.0001")))
    expect_refusal(
      "--named beef --style dinner",
      "r: beef broth is more than 96% moisture, so it can't have a counts_as",
    )
  })
}

test "an ingredient with exactly 96% moisture can" with scenarios {
  with_tool(() => {
    write_file("r", with_broth(`"counts_as": "beef", "moisture": 96`))
    expect run_command("label r m --named beef --style dinner").exit_code == 0
  })
}

test "broth that counts as nothing is an ordinary ingredient, and not plain water" with scenarios {
  with_tool(() => {
    write_file("r", with_broth(`"moisture": 99`))
    expect run_command("label r m --named chicken --style dinner").exit_code == 0

    report = run_command("report r m").stdout
    expect report.contains("the share of chicken is 44% without water")
    expect report.contains("protein is unknown in beef broth")
  })
}

// The sample's tables, with this list of species or with no such field.
pub fn market_listing(species: Str?) -> Text {
  tables = market_json.cut_text(`"profiles"`).1 else panic("the sample has profiles")
  field = if species is some(list) { "\"species\": {list}, " } else { "" }
  "\{{field}\"profiles\"{tables}"
}

// Gives the large-breed puppy's profile this species. The sample has too much calcium for it.
pub fn large_breeds_as(market: Str, species: Str) -> Text {
  stage = `, "life_stage": "large-breed puppy"`
  market.replace(`"dog"` + stage, "\"{species}\"{stage}")
}

test "one life stage can't pass for all of them" with scenarios {
  // The sample meets this profile, but not the one for large-breed puppies.
  with_tool(() => {
    write_file("m", market_json.replace(`"adult"`, `"all life stages"`))
    expect_refusal(
      `--stage "all life stages"`,
      `m: "profiles[0].life_stage": can't stand for all stages, so list each one`,
    )
  })
}

test "a name can't be blocked by one rule and permitted by another" with scenarios {
  // The sample is 1.4% salmon, and a dinner needs 25%.
  with_tool(() => {
    write_file("m", market_json.replace("* flavour", "* dinner"))
    expect_refusal(
      "--named salmon --style flavour",
      `m: "naming_rules": gives two styles the same wording`,
    )
  })
}

test "a nutrient's name can't pass for a verdict in the report" with scenarios {
  forged = "  permitted  complete for all life stages"
  name = each(forged, "x\\n" + forged, "\\u200e" + forged)
  with_tool(() => {
    write_file("r", recipe_json.replace(`"DHA": "g"`, `"DHA": "g", "` + name + `": "g"`))
    result = run_command("report r m")
    expect result.exit_code == 0 and not result.stdout.contains("\n" + forged)
  })
}

test "nor can it if a character that doesn't show comes first" with scenarios {
  name = each("\u{200b}", "\u{ad}") + "  permitted  complete for all life stages"
  with_tool(() => {
    write_file("r", recipe_json.replace(`"DHA": "g"`, `"DHA": "g", "` + name + `": "g"`))
    expect run_command("report r m").stdout.contains("\n\"{name}\"  g ")
  })
}

test "a missing file is refused" with scenarios {
  with_tool(() => {
    expect run_command("report x m") == refusal("x: no such file or folder")
  })
}

test "a reader that goes away ends the tool with 141" with scenarios {
  with_tool(() => {
    process = start_command("report r m")
    process.close_output()
    expect process.wait_for_exit(1m) == 141
  })
}

const short_liver = `"rest_is_zero": true, "nutrients": {"protein": 169, "fat": 48, "calcium": 0.08, "phosphorus": 3, "thiamine": 3}`
const short_oil = `"rest_is_zero": true, "nutrients": {"fat": 1000, "vitamin D": 2000, "DHA": 110}`
const short_mix = `"rest_is_zero": true, "nutrients": {"calcium": 230, "phosphorus": 95, "thiamine": 60, "vitamin D": 12000}`

// Puts these fields in place of the named ingredient's `nutrients`.
fn with_analysis(recipe: Str, ingredient: Str, fields: Str) -> Text {
  (before, some(entry)) = recipe.cut_text(ingredient) else panic("it's in the recipe")
  (head, some(analysis)) = entry.cut_text(`"nutrients"`) else panic("it has an analysis")
  (_, some(after)) = analysis.cut('}') else panic("the analysis ends")
  "{before}{ingredient}{head}{fields}{after}"
}

// The sample, in which three ingredients leave out their zeros. The liver's DHA is one of them.
fn short_sample() -> Text {
  var recipe = with_analysis(recipe_json, "chicken liver", short_liver)
  recipe = with_analysis(recipe, "salmon oil", short_oil)
  with_analysis(recipe, "mineral and vitamin mix", short_mix)
}

fn short_sample_with_oil(from: Str, to: Str) -> Text {
  short_sample().replace(short_oil, short_oil.replace(from, to))
}

test "a recipe that leaves out its zeros gets the report of one that writes them" with scenarios {
  water = each(`"moisture": 100`, `"moisture": 100, "rest_is_zero": true`)
  with_tool(() => {
    write_file("r", known_sample())
    written = run_command("report r m")
    expect written.exit_code == 0

    write_file("r", short_sample().replace(`"moisture": 100`, water))
    expect run_command("report r m") == written
  })
}

test "rest_is_zero speaks for its own ingredient alone" with scenarios {
  stdout = """
    The label is blocked
      blocked    complete for adult
                 - protein can't be stated in g per kg dry weight: protein is unknown in salmon oil
                 - calcium can't be stated in g per kg dry weight: calcium is unknown in salmon oil
                 - calcium can't be stated in g per g of phosphorus: calcium is unknown in salmon oil
                 - thiamine can't be stated in mg per 1000 kcal: thiamine is unknown in salmon oil

    """
  field = each(`"rest_is_zero": false,`, "")
  with_tool(() => {
    write_file("r", short_sample_with_oil(`"rest_is_zero": true,`, field))
    expect run_command("label r m --stage adult") == CommandResult { exit_code: 1, stdout }
  })
}

pub const limestone =
  `"moisture": 0, "kcal": 0, "nutrients": {"calcium": 380}, "rest_is_zero": true`

test "the one figure that an ingredient lists still counts" with scenarios {
  stdout = """
    The label is blocked
      blocked    complete for adult
                 - calcium is 26.475 g per kg dry weight, above the maximum of 25
                 - calcium is 2.181 g per g of phosphorus, above the maximum of 2

    """
  with_tool(() => {
    write_file("r", swap_water(short_sample(), "limestone", 5, limestone))
    expect run_command("label r m --stage adult") == CommandResult { exit_code: 1, stdout }
  })
}

test "an ingredient that leaves out its zeros can be varied" with scenarios {
  stdout = """
    limestone: 0 to 3.4 kg, with 410 to 406.6 kg of water
    At 3.5 kg:
    The label is blocked
      blocked    complete for adult
                 - calcium is 2.004 g per g of phosphorus, above the maximum of 2

    """
  options = "--stage adult --vary limestone --against water --step 0.1"
  with_tool(() => {
    expect adjusted(swap_water(short_sample(), "limestone", 5, limestone), options)
      == CommandResult { stdout }
  })
}

test "with rest_is_zero, the nutrients may be missing or empty" with scenarios {
  cellulose = `"moisture": 5, "kcal": 0, "rest_is_zero": true` + each("", `, "nutrients": {}`)
  with_tool(() => {
    write_file("r", swap_water(short_sample(), "cellulose", 30, cellulose))
    result = run_command("label r m --all-stages")
    expect result.exit_code == 0 and result.stdout.starts_with("The label is permitted\n")

    report = run_command("report r m").stdout
    expect report.lines().first_where(row => row.starts_with("calcium")) is some(calcium)
      and calcium.words().get(2) == "17.773"
  })
}

test "a nutrient that's left out counts as 0, and can miss a minimum" with scenarios {
  stdout = """
    The label is blocked
      blocked    complete for large-breed puppy
                 - calcium is 19.695 g per kg dry weight, above the maximum of 18
                 - DHA is 29.3 mg per 1000 kcal, below the minimum of 100

    """
  with_tool(() => {
    write_file("r", short_sample_with_oil(`, "DHA": 110`, ""))
    expect run_command(`label r m --stage "large-breed puppy"`)
      == CommandResult { exit_code: 1, stdout }
  })
}

test "rest_is_zero is true or false, and the listed figures are still checked" with scenarios {
  (good, bad, message) = each(
    ("true", `"yes"`, "rest_is_zero"),
    ("true", "1", "rest_is_zero"),
    ("true", "null", "rest_is_zero"),
    (`"fat": 1000`, `"fat": 1001`, "salmon oil has more fat than dry matter"),
    (`"fat": 1000`, `"fat": 1000, "zinc": 1`, "salmon oil lists zinc, which has no unit"),
  )

  with_tool(() => {
    write_file("r", short_sample_with_oil(good, bad))
    expect_complaint(run_command("report r m"), message)
  })
}

test "a null is still unknown under rest_is_zero" with scenarios {
  with_tool(() => {
    write_file("r", short_sample().replace(`"thiamine": 3}`, `"thiamine": 3, "DHA": null}`))
    expect run_command("report r m") == CommandResult { stdout: sample_report }
  })
}

test "a nutrient with no unit gets the same reasons as with the zeros written out" with scenarios {
  options = `--stage "large-breed puppy" --vary "brown rice" --against water`
  with_tool(() => {
    write_file("m", market_json.replace(`"DHA"`, `"zinc"`))
    written = adjusted(known_sample(), options)
    expect written.stdout.contains("zinc is unknown in chicken thigh, chicken liver, brown rice")
    expect adjusted(short_sample(), options) == written
  })
}

test "the all-stages line blames what's unknown, and not what's stated against it" with scenarios {
  (known, unknown, blamed) =
    each((`"phosphorus": 2.6`, `"phosphorus": null`, "phosphorus"), (`"kcal": 3300,`, "", "energy"))

  lines = """
      blocked    complete for all life stages
                 - adult is blocked by {blamed}
                 - puppy is blocked by {blamed}
                 - large-breed puppy is blocked by calcium and DHA

    Names
    """
  with_tool(() => {
    write_file("r", recipe_json.replace(known, unknown))
    expect run_command("report r m").stdout.contains(lines)
  })
}
