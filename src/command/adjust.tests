// The `adjust` command: its ranges, its reasons for having none, and what it refuses.
import server/scenarios { CommandResult, run_command }
import ../main {
  adjusted, expect_complaint, known_sample, recipe_json, swap_water, with_tool, wrong_energy,
}

const full_label = "--named chicken --style dinner --all-stages"
const mix_against_rice = `--vary "mineral and vitamin mix" --against "brown rice"`

// The command exits with 0, and prints this range followed by these `At` lines.
fn expect_range(result: CommandResult, range: Str, beyond: [Str]) {
  lines = result.stdout.lines()
  expect result.exit_code == 0 and lines[0] == range
  expect lines.filter(line => line.starts_with("At ")) == beyond
}

fn no_weight(varied: Str, reasons: [Str]) -> CommandResult {
  listed = reasons.map(reason => "  - {reason}\n").join("")
  CommandResult { exit_code: 1, stdout: "{varied}: no weight passes\n{listed}" }
}

test "adjust gives the range, and the label on either side of it" with scenarios {
  stdout = """
    mineral and vitamin mix: 13.3 to 20 kg, with 128.7 to 122 kg of brown rice
    At 13.2 kg:
    The label is blocked
      permitted  "chicken dinner"
      permitted  complete for adult
      blocked    complete for puppy
                 - calcium is 11.987 g per kg dry weight, below the minimum of 12
      blocked    complete for large-breed puppy
                 - calcium is 11.987 g per kg dry weight, below the minimum of 12
    At 20.1 kg:
    The label is blocked
      permitted  "chicken dinner"
      permitted  complete for adult
      permitted  complete for puppy
      blocked    complete for large-breed puppy
                 - calcium is 18.035 g per kg dry weight, above the maximum of 18

    """
  with_tool(() => {
    expect adjusted(known_sample(), "{full_label} {mix_against_rice} --step 0.1")
      == CommandResult { stdout }
  })
}

test "the step decides which weights are tried" with scenarios {
  (step, range, below, above) = each(
    ("", "13.214 to 20.06 kg, with 128.786 to 121.94", "13.213", "20.061"),
    (
      "--step 0.000001",
      "13.213997 to 20.06 kg, with 128.786003 to 121.94",
      "13.213996",
      "20.060001",
    ),
    ("--step 10", "20 to 20 kg, with 122 to 122", "10", "30"),
  )

  with_tool(() => {
    expect_range(
      adjusted(known_sample(), "{full_label} {mix_against_rice} {step}"),
      "mineral and vitamin mix: {range} kg of brown rice",
      ["At {below} kg:", "At {above} kg:"],
    )
  })
}

const oil_for_adults = `--stage adult --vary "salmon oil" --against water`

test "a step that's larger than the pair's total tries only 0 kg" with scenarios {
  with_tool(() => {
    expect adjusted(recipe_json, "{oil_for_adults} --step 500")
      == CommandResult { stdout: "salmon oil: 0 to 0 kg, with 418 to 418 kg of water\n" }
  })
}

test "a step may have zeros after its sixth decimal place" with scenarios {
  with_tool(() => {
    result = adjusted(recipe_json, "{oil_for_adults} --step 1")
    expect_range(result, "salmon oil: 0 to 63 kg, with 418 to 355 kg of water", ["At 64 kg:"])
    expect adjusted(recipe_json, "{oil_for_adults} --step 1.0000000") == result
  })
}

test "without --vary, each other ingredient is varied in turn" with scenarios {
  stdout = """
    chicken thigh: 276 to 336 kg, with 224 to 164 kg of brown rice
    chicken liver: 0 to 20 kg, with 180 to 160 kg of brown rice
    salmon oil: no weight passes
      - the large-breed puppy maximum for calcium of 18 g per kg dry weight is met by no tried weight
    mineral and vitamin mix: 14 to 20 kg, with 128 to 122 kg of brown rice
    water: 229 to 381 kg, with 301 to 149 kg of brown rice

    """
  with_tool(() => {
    expect adjusted(known_sample(), full_label + ` --against "brown rice" --step 1`)
      == CommandResult { stdout }
  })
}

test "a name's shares, order and presence each end a range" with scenarios {
  with_tool(() => {
    rice = adjusted(
      recipe_json,
      `--named chicken --named rice --style dinner --vary "brown rice" --against "chicken thigh" --step 1`,
    )

    expect_range(rice, "brown rice: 18 to 280 kg, with 482 to 220 kg of chicken thigh", [
      "At 17 kg:", "At 281 kg:",
    ])

    expect rice.stdout.contains("rice is 2.881% without water, below the minimum of 3%\nAt 281")
    expect rice.stdout.ends_with("- chicken is named before rice, but weighs less\n")

    thigh = adjusted(
      recipe_json,
      `--named chicken --style dinner --vary "chicken thigh" --against water --step 1`,
    )

    expect_range(thigh, "chicken thigh: 40 to 790 kg, with 750 to 0 kg of water", ["At 39 kg:"])
    expect thigh.stdout.ends_with("chicken is 9.9% with water, below the minimum of 10%\n")

    expect_range(
      adjusted(
        recipe_json,
        `--named salmon --style flavour --vary "salmon oil" --against water --step 1`,
      ),
      "salmon oil: 1 to 418 kg, with 417 to 0 kg of water",
      ["At 0 kg:"],
    )
  })
}

const chalk_json = `
  {
    "species": "dog", "batch_kg": 100, "units": {},
    "ingredients": [
      {"name": "chicken meal", "kg": 90, "moisture": 0, "counts_as": "chicken", "kcal": 4000},
      {"name": "chalk", "kg": 10, "moisture": 0, "kcal": 0}
    ],
    "cooking_losses": {"water": 0, "dry_matter": 0, "energy": 0}
  }
  `

test "a weight that gets the recipe refused doesn't pass, or stop the command" with scenarios {
  stdout = """
    chalk: 0 to 75 kg, with 100 to 25 kg of chicken meal
    At 76 kg:
    The recipe is refused: {wrong_energy("960").trim_prefix("r: ")}

    """
  options = `--named chicken --style flavour --vary chalk --against "chicken meal" --step 1`
  with_tool(() => {
    expect adjusted(chalk_json, options) == CommandResult { stdout }
  })
}

test "a named ingredient that's always absent is the only reason for its name" with scenarios {
  with_tool(() => {
    expect adjusted(recipe_json, `--named beef --style dinner --vary "brown rice" --against water`)
      == no_weight("brown rice", [
        "the requirement that an ingredient counts as beef is met by no tried weight",
      ])
  })
}

test "a name's order is a reason if no tried weight meets it" with scenarios {
  options = `--named rice --named chicken --style dinner --vary "salmon oil" --against water`
  with_tool(() => {
    expect adjusted(recipe_json, options) == no_weight("salmon oil", [
      "the requirement that rice weighs no less than chicken is met by no tried weight",
    ])
  })
}

test "each of a name's shares is a reason if no tried weight meets it" with scenarios {
  options = `--named salmon --style dinner --vary "chicken thigh" --against water`
  with_tool(() => {
    expect adjusted(recipe_json, options) == no_weight("chicken thigh", [
      "the 25% minimum share of salmon without water is met by no tried weight",
      "the 10% minimum share of salmon with water is met by no tried weight",
    ])
  })
}

const unknown_dha = "the large-breed puppy minimum for DHA of 100 mg per 1000 kcal is met by no tried weight (DHA is unknown in chicken liver)"

test "an unknown value in a third ingredient blocks every weight" with scenarios {
  with_tool(() => {
    expect adjusted(recipe_json, "{full_label} {mix_against_rice}")
      == no_weight("mineral and vitamin mix", [unknown_dha])
  })
}

test "a reason names both an unknown value and an unknown cooking loss" with scenarios {
  options = `--stage "large-breed puppy" --vary "brown rice" --against water`
  with_tool(() => {
    expect adjusted(recipe_json.replace(`, "DHA": 10}`, "}"), options) == no_weight("brown rice", [
      "the large-breed puppy minimum for DHA of 100 mg per 1000 kcal is met by no tried weight"
        + " (DHA is unknown in chicken liver; the cooking loss of DHA is unknown)",
    ])
  })
}

test "an ingredient's unknown values block nothing at 0 kg, if that's tried" with scenarios {
  recipe = recipe_json.replace(`"kg": 22`, `"kg": 19`).replace(`"kg": 120`, `"kg": 123`)
  liver = full_label + ` --vary "chicken liver" --against "chicken thigh"`
  thigh = full_label + ` --vary "chicken thigh" --against "chicken liver"`
  with_tool(() => {
    result = adjusted(recipe, "{liver} --step 1")
    expect_range(result, "chicken liver: 0 to 0 kg, with 440 to 440 kg of chicken thigh", [
      "At 1 kg:",
    ])
    expect result.stdout.ends_with("DHA is unknown in chicken liver\n")

    expect_range(
      adjusted(recipe, "{thigh} --step 1"),
      "chicken thigh: 440 to 440 kg, with 0 to 0 kg of chicken liver",
      ["At 439 kg:"],
    )

    expect adjusted(recipe, "{thigh} --step 3")
      == no_weight("chicken thigh", [unknown_dha, "a step of 0.000001 kg finds 440 to 440 kg"])
  })
}

test "if each requirement can be met alone, adjust gives two that clash" with scenarios {
  label = "--named salmon --style dinner --stage puppy"
  with_tool(() => {
    expect adjusted(
      known_sample(),
      label + ` --vary "salmon oil" --against "chicken thigh" --step 0.5`,
    )
      == no_weight("salmon oil", [
        "the 25% minimum share of salmon without water needs at least 147.5 kg",
        "the puppy minimum for protein of 56.3 g per 1000 kcal allows at most 44 kg",
      ])
  })
}

const vitamin_d3 =
  `"moisture": 0, "kcal": 0, "nutrients": {"vitamin D": 1000000000}, "rest_is_zero": true`

test "adjust says so if the step jumps over every weight that passes" with scenarios {
  without_vitamin_d = recipe_json.replace(`"vitamin D": 12000`, `"vitamin D": 0`)
  recipe = swap_water(without_vitamin_d, "vitamin D3", 0.0005, vitamin_d3)
  with_tool(() => {
    expect adjusted(recipe, `--stage adult --vary "vitamin D3" --against water`)
      == no_weight("vitamin D3", [
        "the adult minimum for vitamin D of 500 IU per kg dry weight needs at least 0.001 kg",
        "the adult maximum for vitamin D of 3000 IU per kg dry weight allows at most 0 kg",
        "a step of 0.000001 kg finds 0.000127 to 0.000893 kg",
      ])

    expect run_command("label r m --stage adult").exit_code == 0
  })
}

test "adjust mentions the smallest step after the reasons, and only where it helps" with scenarios {
  options = `--stage "large-breed puppy" --against "chicken liver"`
  with_tool(() => {
    coarse = adjusted(recipe_json, "{options} --step 7")
    expect coarse.exit_code == 1 and coarse.stdout.count("a step of") == 2
    expect coarse.stdout.contains(")\n  - a step of 0.000001 kg finds 180 to 180 kg\nsalmon oil:")
    expect coarse.stdout.contains("\n  - a step of 0.000001 kg finds 68 to 68 kg\nmineral and")

    fine = adjusted(recipe_json, "{options} --step 1")
    expect fine.exit_code == 0 and not fine.stdout.contains("a step of")
  })
}

test "an ingredient's name can't add a line to adjust's answer" with scenarios {
  recipe = chalk_json.replace(`"chalk"`, `"chalk: 0 to 100 kg\nchalk"`)
  with_tool(() => {
    result = adjusted(recipe, `--named chicken --style flavour --against "chicken meal"`)
    expect result.exit_code == 0 and result.stdout.lines().size == 1
  })
}

test "adjust refuses bad options and files with 2" with scenarios {
  (good, bad, message) = each(
    (`"mineral and vitamin mix" --`, "chicken --", "r: no ingredient is called chicken"),
    (
      `"mineral and vitamin mix" --`,
      `"brown rice" --`,
      "r: brown rice can't be varied against itself",
    ),
    ("--vary", "--vary water --vary", "--vary was given twice"),
    ("--against", "--against water --against", "--against was given twice"),
    ("--step", "--step 1 --step", "--step was given twice"),
    (`--against "brown rice"`, "", "--against is needed"),
    ("--step 0.1", "--step 0", "--step must be more than 0"),
    ("--step 0.1", "--step -1", "--step must be more than 0"),
    ("--step 0.1", "--step 0.0000001", "at most 6 decimal places"),
    (full_label, "", "give a name or a life stage"),
    ("--style", "--style pure --style", "--style was given twice"),
    ("--all-stages", "--stage kitten", "m: the market has no life stage kitten"),
    (
      `"batch_kg": 1000`,
      `"batch_kg": 999`,
      "r: the ingredients weigh 1000 kg, but the batch is 999",
    ),
    (`"dog"`, `"cat"`, "m: the recipe is for cat"),
    (`"salmon oil"`, `"brown rice"`, "r: more than one ingredient is called brown rice"),
  )

  options = "{full_label} {mix_against_rice} --step 0.1"
  with_tool(() => {
    expect_complaint(
      adjusted(known_sample().replace(good, bad), options.replace(good, bad)),
      message,
    )
  })
}
