// Runs the real main on a simulated machine. The tests of each command and each rule are in
// command/. This file has the helpers that they share, and then the tests of input and output.
import server/scenarios { CommandResult, run_command, start_command, write_file }

pub const recipe_json: Str = embed "../sample/recipe.json"
pub const market_json: Str = embed "../sample/market.json"
pub const sample_report: Str = embed "../sample/report.txt"

// The sample recipe starts out in the file r, and the sample market in m.
pub fn with_tool(scene: fn()) {
  scenarios.run(main, autostart: false, files: [("r", recipe_json), ("m", market_json)], scene)
}

// Runs `adjust` on this recipe and the sample market.
pub fn adjusted(recipe: Str, options: Str) -> CommandResult {
  write_file("r", recipe)
  run_command("adjust r m {options}")
}

pub fn refusal(message: Str) -> CommandResult {
  CommandResult { exit_code: 2, stderr: "petlabel: {message}\n" }
}

// Every command refuses the files. `label` and `adjust` are given these options.
pub fn expect_refusal(options: Str, message: Str) {
  expect run_command("report r m") == refusal(message)
  expect run_command("label r m {options}") == refusal(message)
  expect run_command("adjust r m {options} --against water") == refusal(message)
}

// The command refused its input, and `words` are part of the reason.
pub fn expect_complaint(result: CommandResult, words: Str) {
  expect result.exit_code == 2 and result.stdout == "" and result.stderr.contains(words)
}

pub fn wrong_energy(figure: Str) -> Text {
  "r: the cooked food has {figure} kcal per kg dry weight, and has to have 1,000 to 10,000."
    + " Energy is in kcal per kg as weighed"
}

// The sample, with no unknown value.
pub fn known_sample() -> Text { recipe_json.replace(`"DHA": null`, `"DHA": 0`) }

// Swaps some or all of the sample's 410 kg of water for an ingredient with these other fields.
pub fn swap_water(recipe: Str, name: Str, kg: Kilograms, fields: Str) -> Text {
  var lines: List<Text> = ["\{\"name\": \"{name}\", \"kg\": {kg}, {fields}}"]
  if kg < 410 {
    lines.push("\{\"name\": \"water\", \"kg\": {410 - kg}, \"moisture\": 100}")
  }

  recipe.replace(`{"name": "water", "kg": 410, "moisture": 100}`, lines.join(", "))
}

// The fields for `swap_water`.
pub const limestone =
  `"moisture": 0, "kcal": 0, "nutrients": {"calcium": 380}, "rest_is_zero": true`

// The sample's tables, with this list of species or with no such field.
pub fn market_listing(species: Str?) -> Text {
  tables = market_json.cut_text(`"profiles"`).1 else panic("the sample has profiles")
  field = if species is some(list) { "\"species\": {list}, " } else { "" }
  "\{{field}\"profiles\"{tables}"
}

// Gives the large-breed puppy's profile this species. The sample has too much calcium for it.
pub fn large_breeds_as(market: Str, species: Str) -> Text {
  stage = `, "life_stage": "large-breed puppy"`
  market.replace(`"dog"` + stage, "\"{species}\"{stage}")
}

test "a missing file is refused" with scenarios {
  with_tool(() => {
    expect run_command("report x m") == refusal("x: no such file or folder")
  })
}

test "a misspelled field is refused, and doesn't drop a limit" with scenarios {
  with_tool(() => {
    write_file("m", market_json.replace(`"max": 18`, `"maxx": 18`))
    expect_complaint(run_command("report r m"), "maxx")
  })
}

test "a reader that goes away ends the tool with 141" with scenarios {
  with_tool(() => {
    process = start_command("report r m")
    process.close_output()
    expect process.wait_for_exit(1m) == 141
  })
}
