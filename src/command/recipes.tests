// Recipes that are refused: those that don't add up, foods that can't exist, and broth as meat.
import server/scenarios { run_command, write_file }
import ../main { expect_refusal, recipe_json, refusal, swap_water, with_tool, wrong_energy }

test "a bad recipe is refused, with the reason" with scenarios {
  (good, bad, message) = each(
    (`"kg": 410`, `"kg": 409.5`, "r: the ingredients weigh 999.5 kg, but the batch is 1000 kg"),
    (`"DHA": null`, `"EPA": 1`, "r: chicken liver lists EPA, which has no unit"),
    (
      `"protein": 180`,
      `"protein": 600`,
      "r: chicken thigh has more protein than dry matter, so its analysis can't be as weighed",
    ),
    (
      `"moisture": 100`,
      `"moisture": 100, "kcal": 5`,
      "r: water is 100% moisture, so it can't have energy or nutrients, or count as anything",
    ),
    (`"dog"`, `"cat"`, "m: the recipe is for cat, which isn't in the market's list of species"),
  )

  with_tool(() => {
    write_file("r", recipe_json.replace(good, bad))
    expect run_command("report r m") == refusal(message)
  })
}

// 1 kg with no moisture, of which half is protein. It has no kcal, and cooking removes nothing.
const meal_json = `
  {
    "species": "dog", "batch_kg": 1, "units": {"protein": "g"},
    "ingredients": [{"name": "meal", "kg": 1, "moisture": 0, "nutrients": {"protein": 500}}],
    "cooking_losses": {"water": 0, "dry_matter": 0, "energy": 0, "nutrients": {"protein": 0}}
  }
  `

fn adult_market(limit: Str) -> Text {
  `{"profiles": [{"species": "dog", "life_stage": "adult", "limits": [`
    + limit
    + `]}], "naming_rules": []}`
}

const too_much_protein =
  "r: the cooked food has more protein than dry matter, so check the cooking losses"

test "the dry matter that's kept can't be given as its loss, to pass a minimum" with scenarios {
  limit = `{"nutrient": "protein", "unit": "g", "per": "kg dry weight", "min": 400}`
  with_tool(() => {
    write_file("m", adult_market(limit))
    expect run_command("label r m --stage adult").exit_code == 1

    write_file("r", recipe_json.replace(`"dry_matter": 1`, `"dry_matter": 99`))
    expect_refusal("--stage adult", too_much_protein)
  })
}

test "a known nutrient may be all of the cooked dry matter, but no more" with scenarios {
  (meal, per_kg) = each(
    (Text(meal_json), "1000"),
    (meal_json.replace(`"g"`, `"mg"`).replace("500", "500000"), "1000000"),
  )

  with_tool(() => {
    write_file("r", meal.replace(`"dry_matter": 0`, `"dry_matter": 50`))
    result = run_command("report r m")
    expect result.exit_code == 0 and result.stdout.lines()[2].words().get(2) == per_kg

    shrunk = meal.replace(`"dry_matter": 0`, `"dry_matter": 50.0001`)
    write_file("r", shrunk)
    expect_refusal("--stage adult", too_much_protein)

    write_file("r", shrunk.replace(`{"protein": 0}`, "\{}"))
    expect run_command("report r m").exit_code == 0
  })
}

const water_json = `
  {
    "species": "dog", "batch_kg": 10, "units": {},
    "ingredients": [{"name": "water", "kg": 10, "moisture": 100}],
    "cooking_losses": {"water": 0, "dry_matter": 0}
  }
  `

test "a food with no dry matter can't pass a limit by energy" with scenarios {
  limit = `{"nutrient": "thiamine", "unit": "mg", "per": "1000 kcal", "min": 0.56}`
  recipe = each(recipe_json.replace(`"dry_matter": 1`, `"dry_matter": 100`), Text(water_json))
  with_tool(() => {
    write_file("m", adult_market(limit))
    write_file("r", recipe)
    expect_refusal("--stage adult", "r: the cooked food has no dry matter")
  })
}

test "energy can't be given per 100 g, to pass a minimum by energy" with scenarios {
  with_tool(() => {
    recipe =
      recipe_json.replace(`"thiamine": 60, "vitamin D": 15`, `"thiamine": 80, "vitamin D": 15`)
    write_file("r", recipe)
    result = run_command("label r m --stage puppy")
    expect result.exit_code == 1 and result.stdout.contains("thiamine is 0.39136 mg per 1000 kcal")

    var per_100_g = copy recipe
    for kcal in [1700, 1150, 3300, 8500] {
      per_100_g = per_100_g.replace("\"kcal\": {kcal},", "\"kcal\": {kcal / 10},")
    }

    write_file("r", per_100_g)
    expect_refusal("--stage puppy", wrong_energy("447.336"))
  })
}

test "a known energy is 1,000 to 10,000 kcal per kg dry weight, with any water" with scenarios {
  (kcal, refused_as): (Str, Str?) = each(
    ("", none),
    (`"kcal": 1000,`, none),
    (`"kcal": 10000,`, none),
    (`"kcal": 0,`, "0"),
    (`"kcal": 999.999999,`, "999.999"),
    (`"kcal": 10000.000001,`, "10000.001"),
  )

  dry = meal_json.replace(`"moisture": 0,`, `"moisture": 0,` + kcal)
  wet = dry
    .replace(`"batch_kg": 1`, `"batch_kg": 100`)
    .replace("}],", `}, {"name": "water", "kg": 99, "moisture": 100}],`)
  with_tool(() => {
    write_file("r", if each(true, false) { wet } else { dry })
    if refused_as is some(figure) {
      expect_refusal("--stage adult", wrong_energy(figure))
    } else {
      expect run_command("report r m").exit_code == 0
    }
  })
}

fn with_broth(fields: Str) -> Text { swap_water(recipe_json, "beef broth", 410, fields) }

test "broth can't earn a meat name" with scenarios {
  with_tool(() => {
    write_file("r", with_broth(`"counts_as": "beef", "moisture": ` + each("99", "96.0001")))
    expect_refusal(
      "--named beef --style dinner",
      "r: beef broth is more than 96% moisture, so it can't have a counts_as",
    )
  })
}

test "an ingredient with exactly 96% moisture can earn a name" with scenarios {
  with_tool(() => {
    write_file("r", with_broth(`"counts_as": "beef", "moisture": 96`))
    expect run_command("label r m --named beef --style dinner").exit_code == 0
  })
}

test "broth that counts as nothing is an ordinary ingredient, and not plain water" with scenarios {
  with_tool(() => {
    write_file("r", with_broth(`"moisture": 99`))
    expect run_command("label r m --named chicken --style dinner").exit_code == 0

    report = run_command("report r m").stdout
    expect report.contains("the share of chicken is 44% without water")
    expect report.contains("protein is unknown in beef broth")
  })
}
