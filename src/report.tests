import ./fixtures { batch_of, stew }
import ./life_stages { Profile, check_stage, check_stages }
import ./recipe { Recipe }

fn reason(recipe: Recipe, limit: Limit) -> Text {
  profile = Profile { species: "dog", life_stage: "adult", limits: [limit] }
  nutrient_reason(check_stage(batch_of(recipe), profile).blockers[0])
}

const calcium = Limit { nutrient: "calcium", unit: :g, per: :dry_weight, min: 12 }

test "a near miss is never printed as the bound itself" {
  var recipe = stew()
  recipe.ingredients[0].nutrients["calcium"] = 9.999999
  expect reason(recipe, calcium) == "calcium is 11.999 g per kg dry weight, below the minimum of 12"

  recipe.ingredients[0].nutrients["calcium"] = 10.000001
  expect reason(recipe, Limit { ..calcium, max: 12 })
    == "calcium is 12.001 g per kg dry weight, above the maximum of 12"
}

test "each gap says what's missing" {
  var recipe = stew()
  expect reason(recipe, Limit { ..calcium, nutrient: "zinc" })
    == "zinc can't be stated in g per kg dry weight: the recipe has no analysis of zinc"
  expect reason(recipe, Limit { ..calcium, unit: :iu })
    .ends_with("calcium is analysed in g, which doesn't convert")

  recipe.cooking_losses.energy = none
  expect reason(recipe, Limit { ..calcium, per: :energy })
    == "calcium can't be stated in g per 1000 kcal: the cooking loss of energy is unknown"

  recipe.cooking_losses.nutrients["phosphorus"] = 100
  expect reason(recipe, Limit { ..calcium, per: :nutrient("phosphorus", :g) })
    == "calcium can't be stated in g per g of phosphorus: the food has no phosphorus"
}

expect verdict_text(false, "a\n  permitted  b", ["c"]).lines().size == 2

test "the all-stages line names each blocked stage, and each of its nutrients once" {
  short = Limit { ..calcium, min: 13 }
  profiles = [
    Profile {
      species: "dog",
      life_stage: "puppy",
      limits: [short, Limit { ..short, per: :energy }],
    },
    Profile { species: "dog", life_stage: "adult", limits: [calcium] },
    Profile {
      species: "dog",
      life_stage: "senior",
      limits: [Limit { ..calcium, nutrient: "zinc" }, calcium, short],
    },
  ]

  verdicts = check_stages(batch_of(stew()), profiles) else panic("dogs are listed")
  expect all_stages_text(verdicts).lines().map(each => each.trim()) == [
    "blocked    complete for all life stages",
    "- puppy is blocked by calcium",
    "- senior is blocked by zinc and calcium",
  ]
}

// U+2800 is the Braille pattern with no dots.
fn leaves_a_mark(c: Char) -> Bool {
  unicode.char_width(c) > 0
    and not c.is_space()
    and not unicode.is_default_ignorable(c)
    and c != '\u{2800}'
}

test "no character lets a nutrient's row look indented, as only a verdict is" {
  for code in 0..=0x10ffff {
    c = Char.of(u32(code)) else continue
    expect leaves_a_mark(row_heading("{c}  permitted").char_list()[0])
  }
}

expect ["vitamin D", "β-carotene", "22:6 n-3", "钙"].all(name => row_heading(name) == name)
