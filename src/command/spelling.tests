// A second spelling can't hide an ingredient, a life stage or a figure, and no name is blank.
import server/scenarios { CommandResult, run_command, write_file }
import ../main {
  expect_complaint, expect_refusal, large_breeds_as, limestone, market_json, market_listing,
  recipe_json, refusal, swap_water, with_tool,
}

// The sample, whose thigh and liver count as these. They're in the text of JSON.
fn chicken_counting_as(thigh: Str, liver: Str) -> Text {
  recipe_json
    .replace(`"chicken", "kcal": 1700`, "\"{thigh}\", \"kcal\": 1700")
    .replace(`"chicken", "kcal": 1150`, "\"{liver}\", \"kcal\": 1150")
}

test "a name's order can't leave out an ingredient that's spelled another way" with scenarios {
  // There's 440 kg of chicken and 120 kg of rice. The thigh is 380 kg of that chicken.
  with_tool(() => {
    write_file("r", chicken_counting_as("Chicken", "chicken"))
    expect run_command("label r m --named rice --named chicken --style dinner")
      == refusal(`r: ingredients count as "Chicken" and as "chicken", so spell them one way`)
  })
}

test "Turkish or Greek capitals, or a control character, can't hide an ingredient" with scenarios {
  (thigh, liver) = each(
    ("PİLİÇ", "piliç"),
    ("SIĞIR", "sığır"),
    ("ΚΟΤΟΠΟΥΛΟ", "κοτόπουλο"),
    (`chicken\u0000`, "chicken"),
  )

  with_tool(() => {
    write_file("r", chicken_counting_as(thigh, liver))
    result = run_command("label r m --named rice --named {liver} --style dinner")
    expect result.exit_code == 2 and result.stdout == ""
    expect result.stderr.ends_with("and as \"{liver}\", so spell them one way\n")
  })
}

test "Vietnamese accents tell pineapple from coconut" with scenarios {
  with_tool(() => {
    write_file("r", chicken_counting_as("dứa", "dừa"))
    expect run_command("label r m --named rice --named dừa --style dinner").exit_code == 0
  })
}

test "all stages can't skip a life stage whose species is spelled another way" with scenarios {
  with_tool(() => {
    write_file("m", large_breeds_as(market_json, each("Dog", "dog ")))
    expect_refusal("--all-stages", `m: "profiles": spells one species in two ways`)
  })
}

test "Turkish or Greek capitals, or a control character, can't hide a life stage" with scenarios {
  (other, usual) = each(("KEDİ", "kedi"), ("ΣΚΥΛΟΣ", "σκύλος"), (`dog\u007f`, "dog"))
  market = large_breeds_as(market_listing(none), other).replace(`"dog"`, "\"{usual}\"")
  with_tool(() => {
    write_file("r", recipe_json.replace("dog", usual))
    write_file("m", market)
    expect_refusal("--all-stages", `m: "profiles": spells one species in two ways`)
  })
}

fn two_nutrient_spellings(one: Str, other: Str) -> Text {
  "r: a nutrient is written as \"{one}\" and as \"{other}\", so spell it one way"
}

test "a second spelling of calcium can't hide it from a maximum" with scenarios {
  spelled = each("Calcium", "calcium ")
  zeros = `, "protein": 0, "fat": 0, "calcium": 0, "phosphorus": 0, "thiamine": 0, "vitamin D": 0, "DHA": 0}`
  short = limestone.replace("calcium", spelled)
  fields = each(short, short.replace(`}, "rest_is_zero": true`, zeros))
  units = each("\"DHA\": \"g\", \"{spelled}\": \"g\"", `"DHA": "g"`)
  with_tool(() => {
    write_file("r", swap_water(recipe_json, "limestone", 5, fields).replace(`"DHA": "g"`, units))
    expect_refusal("--stage adult", two_nutrient_spellings("calcium", spelled))

    write_file("r", swap_water(recipe_json, "limestone", 5, limestone))
    result = run_command("label r m --stage adult")
    expect result.exit_code == 1
    expect result.stdout.contains("is 26.475 g per kg")
      and result.stdout.contains("is 2.181 g per g")
  })
}

test "a second spelling can't hide a cooking loss, though another nutrient's is ignored"
    with scenarios {
  with_tool(() => {
    write_file("r", recipe_json.replace(`"DHA": 10}`, `"DHA": 10, "Thiamine": 95}`))
    expect_refusal("--stage adult", two_nutrient_spellings("thiamine", "Thiamine"))

    write_file("r", recipe_json.replace(`"DHA": 10}`, `"DHA": 10, "zinc": 95}`))
    expect run_command("label r m --stage adult").exit_code == 0
  })
}

test "a limit is blocked if the recipe spells its nutrient another way" with scenarios {
  stdout = """
    The label is blocked
      blocked    complete for adult
                 - Protein can't be stated in g per kg dry weight: the recipe has no analysis of Protein

    """
  limit = `, "unit": "g", "per": "kg dry weight", "min": 180`
  with_tool(() => {
    write_file("m", market_json.replace(`"protein"` + limit, `"Protein"` + limit))
    expect run_command("label r m --stage adult") == CommandResult { exit_code: 1, stdout }
  })
}

test "a name with nothing visible is blank" with scenarios {
  name = each(`"\u00ad"`, `"\u200e"`, `"\u0000 \u007f"`)
  with_tool(() => {
    write_file("r", recipe_json.replace(`"rice"`, name))
    expect_refusal("--stage adult", `r: "ingredients[2].counts_as": can't be blank`)
  })
}

test "a nutrient with a blank name is refused" with scenarios {
  with_tool(() => {
    write_file("r", recipe_json.replace(`"DHA": "g"`, `"DHA": "g", " ": "g"`))
    expect_complaint(run_command(each("report r m", "label r m --stage adult")), "blank")
  })
}

test "a cooking loss with a blank name is refused" with scenarios {
  with_tool(() => {
    write_file("r", recipe_json.replace(`"DHA": 10}`, `"DHA": 10, " ": 90}`))
    expect_complaint(run_command("label r m --stage adult"), "blank")
  })
}
