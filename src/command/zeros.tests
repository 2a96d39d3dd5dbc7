// Ingredients that leave out their zeros with `rest_is_zero`.
import server/scenarios { CommandResult, run_command, write_file }
import ../main {
  adjusted, expect_complaint, known_sample, limestone, market_json, recipe_json, sample_report,
  swap_water, with_tool,
}

const short_liver = `"rest_is_zero": true, "nutrients": {"protein": 169, "fat": 48, "calcium": 0.08, "phosphorus": 3, "thiamine": 3}`
const short_oil = `"rest_is_zero": true, "nutrients": {"fat": 1000, "vitamin D": 2000, "DHA": 110}`
const short_mix = `"rest_is_zero": true, "nutrients": {"calcium": 230, "phosphorus": 95, "thiamine": 60, "vitamin D": 12000}`

// Puts these fields in place of the named ingredient's `nutrients`.
fn with_analysis(recipe: Str, ingredient: Str, fields: Str) -> Text {
  (before, some(entry)) = recipe.cut_text(ingredient) else panic("it's in the recipe")
  (head, some(analysis)) = entry.cut_text(`"nutrients"`) else panic("it has an analysis")
  (_, some(after)) = analysis.cut('}') else panic("the analysis ends")
  "{before}{ingredient}{head}{fields}{after}"
}

// The sample, in which three ingredients leave out their zeros. The liver's DHA is one of them.
fn short_sample() -> Text {
  var recipe = with_analysis(recipe_json, "chicken liver", short_liver)
  recipe = with_analysis(recipe, "salmon oil", short_oil)
  with_analysis(recipe, "mineral and vitamin mix", short_mix)
}

fn short_sample_with_oil(from: Str, to: Str) -> Text {
  short_sample().replace(short_oil, short_oil.replace(from, to))
}

test "a recipe that leaves out its zeros gets the report of one that writes them" with scenarios {
  water = each(`"moisture": 100`, `"moisture": 100, "rest_is_zero": true`)
  with_tool(() => {
    write_file("r", known_sample())
    written = run_command("report r m")
    expect written.exit_code == 0

    write_file("r", short_sample().replace(`"moisture": 100`, water))
    expect run_command("report r m") == written
  })
}

test "a nutrient with no unit gets the same reasons as with the zeros written out" with scenarios {
  options = `--stage "large-breed puppy" --vary "brown rice" --against water`
  with_tool(() => {
    write_file("m", market_json.replace(`"DHA"`, `"zinc"`))
    written = adjusted(known_sample(), options)
    expect written.stdout.contains("zinc is unknown in chicken thigh, chicken liver, brown rice")
    expect adjusted(short_sample(), options) == written
  })
}

test "rest_is_zero speaks for its own ingredient alone" with scenarios {
  stdout = """
    The label is blocked
      blocked    complete for adult
                 - protein can't be stated in g per kg dry weight: protein is unknown in salmon oil
                 - calcium can't be stated in g per kg dry weight: calcium is unknown in salmon oil
                 - calcium can't be stated in g per g of phosphorus: calcium is unknown in salmon oil
                 - thiamine can't be stated in mg per 1000 kcal: thiamine is unknown in salmon oil

    """
  field = each(`"rest_is_zero": false,`, "")
  with_tool(() => {
    write_file("r", short_sample_with_oil(`"rest_is_zero": true,`, field))
    expect run_command("label r m --stage adult") == CommandResult { exit_code: 1, stdout }
  })
}

test "a null is still unknown under rest_is_zero" with scenarios {
  with_tool(() => {
    write_file("r", short_sample().replace(`"thiamine": 3}`, `"thiamine": 3, "DHA": null}`))
    expect run_command("report r m") == CommandResult { stdout: sample_report }
  })
}

test "a nutrient that's left out counts as 0, and can miss a minimum" with scenarios {
  stdout = """
    The label is blocked
      blocked    complete for large-breed puppy
                 - calcium is 19.695 g per kg dry weight, above the maximum of 18
                 - DHA is 29.3 mg per 1000 kcal, below the minimum of 100

    """
  with_tool(() => {
    write_file("r", short_sample_with_oil(`, "DHA": 110`, ""))
    expect run_command(`label r m --stage "large-breed puppy"`)
      == CommandResult { exit_code: 1, stdout }
  })
}

test "under rest_is_zero, the one figure that an ingredient lists still counts" with scenarios {
  stdout = """
    The label is blocked
      blocked    complete for adult
                 - calcium is 26.475 g per kg dry weight, above the maximum of 25
                 - calcium is 2.181 g per g of phosphorus, above the maximum of 2

    """
  with_tool(() => {
    write_file("r", swap_water(short_sample(), "limestone", 5, limestone))
    expect run_command("label r m --stage adult") == CommandResult { exit_code: 1, stdout }
  })
}

test "an ingredient that leaves out its zeros can be varied" with scenarios {
  stdout = """
    limestone: 0 to 3.4 kg, with 410 to 406.6 kg of water
    At 3.5 kg:
    The label is blocked
      blocked    complete for adult
                 - calcium is 2.004 g per g of phosphorus, above the maximum of 2

    """
  options = "--stage adult --vary limestone --against water --step 0.1"
  with_tool(() => {
    expect adjusted(swap_water(short_sample(), "limestone", 5, limestone), options)
      == CommandResult { stdout }
  })
}

test "with rest_is_zero, the nutrients may be missing or empty" with scenarios {
  cellulose = `"moisture": 5, "kcal": 0, "rest_is_zero": true` + each("", `, "nutrients": {}`)
  with_tool(() => {
    write_file("r", swap_water(short_sample(), "cellulose", 30, cellulose))
    result = run_command("label r m --all-stages")
    expect result.exit_code == 0 and result.stdout.starts_with("The label is permitted\n")

    report = run_command("report r m").stdout
    expect report.lines().first_where(row => row.starts_with("calcium")) is some(calcium)
      and calcium.words().get(2) == "17.773"
  })
}

test "rest_is_zero is true or false, and the listed figures are still checked" with scenarios {
  (good, bad, message) = each(
    ("true", `"yes"`, "rest_is_zero"),
    ("true", "1", "rest_is_zero"),
    ("true", "null", "rest_is_zero"),
    (`"fat": 1000`, `"fat": 1001`, "salmon oil has more fat than dry matter"),
    (`"fat": 1000`, `"fat": 1000, "zinc": 1`, "salmon oil lists zinc, which has no unit"),
  )

  with_tool(() => {
    write_file("r", short_sample_with_oil(good, bad))
    expect_complaint(run_command("report r m"), message)
  })
}
