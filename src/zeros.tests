// Compares generated recipes that use `rest_is_zero` with the same ones written out in full. Every
// answer is compared whole, with its figures and reasons.
import ./adjustments { Request, adjust }
import ./assessments { assess }
import ./generated { Quarters, Small, Weight, ingredient_of, recipe_of }
import ./labels { Label, NameClaim, check_label }
import ./life_stages { Limit, Profile }
import ./markets { Market }
import ./naming { NamingRule }
import ./numbers { Amount, Number, Percentage }
import ./nutrition { Measure }
import ./recipe { Batch, CookingLosses, Ingredient, Recipe }
import ./report { assessment_text }
import ./spelling { Name }

type Figure = left_out | null | listed(Small)

// An ingredient, whose every figure may be missing.
data Line {
  kg: Weight,
  dry: Quarters,  // 0 is plain water.
  has_kcal: Bool,
  calcium: Figure,
  zinc: Figure,
  rest_is_zero: Bool,
}

type Lines = List<Line> where 2 <= it.size <= 3

fn Line.ingredient(self, name: Text, is_written_out: Bool) -> Ingredient {
  var nutrients = Map<Name, Amount?>()
  for (nutrient, figure) in [("calcium", @calcium), ("zinc", @zinc)] {
    match figure {
      :listed(grams) => nutrients[nutrient] = Number(grams * @dry)
      :null => nutrients[nutrient] = none
      :left_out => if @rest_is_zero and is_written_out { nutrients[nutrient] = 0 }
    }
  }

  Ingredient {
    ..ingredient_of(name, @kg, @dry),
    counts_as: if @dry > 0 { name } else { none },
    kcal: if @has_kcal { Number(1000 * @dry) } else { none },
    nutrients,
    rest_is_zero: @rest_is_zero and not is_written_out,
  }
}

// With a `dry_loss` of 99%, many recipes are refused, at their own weights or at others.
fn mix(lines: Lines, dry_loss: Int, is_written_out: Bool) -> Recipe {
  ingredients = List.filled_by(lines.size, at => lines[at].ingredient("part {at}", is_written_out))
  recipe_of(ingredients, [("calcium", :g), ("zinc", :g)], CookingLosses {
    water: 0,
    dry_matter: Percentage(dry_loss),
    energy: Percentage(dry_loss),
    nutrients: Map.of_pairs([("calcium", 0), ("zinc", 25)]),
  })
}

// Each life stage has one limit. The recipe has no unit for iron.
fn market_with(min: Small) -> Market {
  bases: List<Measure> = [:dry_weight, :energy, :nutrient("calcium", :g), :nutrient("iron", :g)]
  var profiles = List<Profile>()
  for nutrient in ["zinc", "iron"] {
    for per in bases {
      limit = Limit { nutrient, unit: :g, per, min: Number(min), max: Number(min + 4) }
      profiles.push(Profile { species: "dog", life_stage: "{profiles.size}", limits: [limit] })
    }
  }

  Market {
    profiles,
    naming_rules: [NamingRule { style: "dinner", wording: "* dinner", min_share: 25 }],
  }
}

test "leaving out the zeros changes no answer" (lines: Lines, min: Small, is_shrunk: Bool) {
  dry_loss = if is_shrunk { 99 } else { 0 }
  short_recipe = mix(lines, dry_loss, is_written_out: false)
  written = Batch(mix(lines, dry_loss, is_written_out: true)) catch refusal {
    expect Batch(short_recipe) fails refusal
    return
  }

  short = Batch(short_recipe)
  market = market_with(min)
  expect assess(short, market) == assess(written, market)
  expect assessment_text(short, assess(short, market))
    == assessment_text(written, assess(written, market))

  request = Request { against: "part 1", vary: "part 0", step: 0.5 }
  for profile in market.profiles {
    label = Label {
      name: NameClaim { style: "dinner", named: ["part 0"] },
      complete_for: :stage(profile.life_stage),
    }

    expect check_label(short, market, label) == check_label(written, market, label)
    expect adjust(short, market, label, request) == adjust(written, market, label, request)
  }
}
