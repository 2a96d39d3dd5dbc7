// Compares the library with a plain model of the rules, on generated recipes. The model works in
// small whole numbers, so that values often land exactly on a bound, and calls none of the code.
import ./assessments { assess }
import ./fixtures { batch_of }
import ./generated {
  Meat, Quarters, Shares, Small, Thing, Weight, ingredient_of, measure, named_after, percent,
  recipe_of,
}
import ./labels { Label, NameClaim, check_label }
import ./life_stages { Limit, Profile }
import ./markets { Market }
import ./naming { NamingRule }
import ./numbers { Amount, Number }
import ./recipe { Batch, CookingLosses, Ingredient, Recipe }
import ./report { assessment_text, label_text }
import ./spelling { Name }

type SomeQuarters = Int where 1 <= it <= 4
type Base = Thing where it is not :protein  // What a limit may be stated against.

// An ingredient that isn't plain water.
data Solid {
  kg: Weight,
  dry: SomeQuarters,
  meat: Meat?,
  protein: Quarters,  // Of its dry matter.
  calcium: Small,     // In g/kg, as is zinc.
  zinc: Small,
  energy: Small,   // In 1000 kcal/kg.
  is_short: Bool,  // It has `rest_is_zero`, and leaves out its zeros.
}

// The quarters of each that cooking leaves.
data Kept { dry: Quarters, protein: Quarters, calcium: Quarters, zinc: Quarters, energy: Quarters }

// `zinc_left_out` is of the last part, and isn't unknown if that part is short.
type Unknown = zinc_value | zinc_left_out | zinc_loss | energy_value
data Food { first: Solid, rest: List<Solid>, water_kg: Small, kept: Kept, unknown: Unknown? }

fn Food.parts(self) -> List<Solid> { [@first] + @rest }

fn Solid.ingredient(self) -> Ingredient {
  var nutrients: Map<Name, Amount?> = Map.of_pairs([
    ("protein", Number(62_500 * @dry * @protein)),
    ("calcium", Number(@calcium)),
    ("zinc", Number(1000 * @zinc)),
  ])

  if @is_short { nutrients.retain((_, amount) => amount != 0) }
  Ingredient {
    ..ingredient_of("part", @kg, @dry),
    counts_as: if @meat is some(meat) { meat.name } else { none },
    kcal: Number(1000 * @energy),
    nutrients,
    rest_is_zero: @is_short,
  }
}

fn Food.recipe(self) -> Recipe {
  var ingredients = @parts().map(part => part.ingredient())
  var losses = CookingLosses {
    water: 50,
    dry_matter: percent(4 - @kept.dry),
    energy: percent(4 - @kept.energy),
    nutrients: Map.of_pairs([
      ("protein", percent(4 - @kept.protein)),
      ("calcium", percent(4 - @kept.calcium)),
      ("zinc", percent(4 - @kept.zinc)),
    ]),
  }

  match @unknown {
    some(:zinc_value) => ingredients[@rest.size].nutrients["zinc"] = none
    some(:zinc_left_out) => _ = ingredients[@rest.size].nutrients.swap_remove("zinc")
    some(:zinc_loss) => losses.nutrients["zinc"] = none
    some(:energy_value) => ingredients[0].kcal = none
    none => {}
  }

  if @water_kg > 0 {
    ingredients.insert(1, ingredient_of("water", @water_kg, dry: 0))
  }

  recipe_of(ingredients, [("protein", :mg), ("calcium", :g), ("zinc", :mg)], losses)
}

// Returns sixteenths of a g, a kg or 1000 kcal.
fn Food.holds(self, thing: Thing) -> Int? {
  match (thing, @unknown) {
    (:zinc, some(:zinc_value | :zinc_loss)) | (:energy, some(:energy_value)) => none
    (:zinc, some(:zinc_left_out)) => {
      if not @parts()[@rest.size].is_short { return none }
      @parts()[..@rest.size].sum(part => part.kg * part.zinc * @kept.zinc * 4)
    }
    (:calcium, _) => @parts().sum(part => part.kg * part.calcium * @kept.calcium * 4)
    (:zinc, _) => @parts().sum(part => part.kg * part.zinc * @kept.zinc * 4)
    (:energy, _) => @parts().sum(part => part.kg * part.energy * @kept.energy * 4)
    (:dry, _) => @parts().sum(part => part.kg * part.dry * @kept.dry)
    (:protein, _) => panic("no limit here needs it")
  }
}

fn Food.dry_matter(self) -> Int { @holds(:dry) else panic("it's always known") }

// No other nutrient is heavy enough to outweigh the dry matter.
fn Food.has_too_much_protein(self) -> Bool {
  @parts().sum(part => part.kg * part.dry * part.protein * @kept.protein) > 4 * @dry_matter()
}

fn Food.has_wrong_energy(self) -> Bool {
  kcal = 1000 * (@holds(:energy) else return false)
  kcal < 1000 * @dry_matter() or kcal > 10_000 * @dry_matter()
}

fn Food.is_refused(self) -> Bool {
  @dry_matter() == 0 or @has_too_much_protein() or @has_wrong_energy()
}

test "the recipes that are refused match the model" (food: Food) {
  if food.is_refused() {
    expect Batch(food.recipe()) fails _
  } else {
    expect Batch(food.recipe()) succeeds
  }
}

// Changes just what a food would be refused for, so that every drawn one gets verdicts.
fn Food.mended(self) -> Food {
  var food = self
  if food.dry_matter() == 0 { food.kept.dry = 4 }
  if food.has_too_much_protein() { food.kept.protein = 0 }
  if food.has_wrong_energy() {
    food.kept.energy = food.kept.dry
    food.first.energy = food.first.dry
    for edit part in food.rest { part.energy = part.dry }
  }

  food
}

// A minimum or a maximum, in halves of a gram.
data Bound { is_zinc: Bool, per: Base, is_min: Bool, halves: Small }

fn Bound.limit(self) -> Limit {
  amount = Number.units(500_000 * @halves)
  Limit {
    nutrient: if @is_zinc { "zinc" } else { "calcium" },
    unit: :g,
    per: measure(@per),
    min: if @is_min { amount } else { none },
    max: if @is_min { none } else { amount },
  }
}

fn Food.meets(self, bound: Bound) -> Bool {
  amount = @holds(if bound.is_zinc { :zinc } else { :calcium }) else return false
  base = @holds(bound.per) else return false
  if base == 0 { return false }
  if bound.is_min { 2 * amount >= bound.halves * base } else { 2 * amount <= bound.halves * base }
}

test "life stages and their blockers match the model" (
  drawn: Food,
  first: Bound,
  rest: List<Bound>,
) {
  food = drawn.mended()
  stages: List<List<Bound>> = [[first], [first] + rest]
  profiles = [0, 1].map(at => Profile {
    species: "dog",
    life_stage: "{at}",
    limits: stages[at].map(bound => bound.limit()),
  })

  market = Market { profiles, naming_rules: [] }

  verdict = check_label(batch_of(food.recipe()), market, Label { complete_for: :all_stages })
  expect verdict.is_permitted() == stages.all(bounds => bounds.all(bound => food.meets(bound)))
  for at, bounds in stages {
    missed = bounds.filter(bound => not food.meets(bound))
    expect verdict.stages[at].blockers.map(blocker => blocker.limit)
      == missed.map(bound => bound.limit())
  }
}

fn Food.may_be_named(self, meats: [Meat], shares: Shares) -> Bool {
  weights = meats.map(meat => @parts().filter(part => part.meat == meat).sum(part => part.kg))
  whole = @parts().sum(part => part.kg)
  weights.all(kg => kg > 0 and 4 * kg >= shares.each * whole)
    and 4 * weights.sum() >= shares.together * whole
    and 4 * weights.sum() >= shares.with_water * (whole + @water_kg)
    and (not shares.heaviest_first or weights.reversed().is_sorted())
}

test "names match the model" (drawn: Food, shares: Shares) {
  food = drawn.mended()
  market = Market { profiles: [], naming_rules: [shares.dinner_rule()] }
  choices: List<List<Meat>> = [[:beef], [:beef, :lamb], [:lamb, :beef], [:duck, :beef, :lamb]]
  for meats in choices {
    label = Label { name: NameClaim { style: "dinner", named: named_after(meats) } }
    expect check_label(batch_of(food.recipe()), market, label).is_permitted()
      == food.may_be_named(meats, shares)
  }
}

fn verdict_line(is_permitted: Bool, subject: Str) -> Text {
  if is_permitted { "  permitted  {subject}" } else { "  blocked    {subject}" }
}

// Returns the printed verdicts, and checks that just the blocked ones are followed by a reason.
fn printed_verdicts(text: Str) -> List<Text> {
  lines = text.lines().map(line => Text(line))
  for at in 1..lines.size {
    if lines[at - 1].starts_with("  blocked") { expect lines[at].starts_with("             - ") }
    if lines[at - 1].starts_with("  permitted") { expect not lines[at].starts_with("   ") }
  }

  expect not lines[lines.size - 1].starts_with("  blocked")
  lines.filter(line => line.starts_with("  permitted") or line.starts_with("  blocked"))
}

test "the printed verdicts match the model" (
  drawn: Food,
  adult: Bound,
  puppy: Bound,
  shares: Shares,
  is_just_for_dogs: Bool,
) {
  food = drawn.mended()
  batch = batch_of(food.recipe())
  market = Market {
    profiles: [
      Profile { species: "dog", life_stage: "adult", limits: [adult.limit()] },
      Profile { species: "cat", life_stage: "adult", limits: [puppy.limit()] },
      Profile { species: "dog", life_stage: "puppy", limits: [puppy.limit()] },
    ],
    naming_rules: [
      NamingRule { ..shares.dinner_rule(), style: "feast", wording: "* feast", species: "cat" },
      NamingRule { ..shares.dinner_rule(), species: if is_just_for_dogs { "dog" } else { none } },
    ],
  }

  is_complete = food.meets(adult) and food.meets(puppy)
  stages: List<Text> = [
    verdict_line(food.meets(adult), "complete for adult"),
    verdict_line(food.meets(puppy), "complete for puppy"),
  ]

  var meats = List<Meat>()
  for part in food.parts() {
    if part.meat is some(meat) { _ = meats.push_unique(meat) }
  }

  expect printed_verdicts(assessment_text(batch, assess(batch, market)))
    == stages
      + [verdict_line(is_complete, "complete for all life stages")]
      + meats.map(meat => verdict_line(food.may_be_named([meat], shares), "\"{meat.name} dinner\""))

  label = Label {
    name: NameClaim { style: "dinner", named: ["beef", "lamb"] },
    complete_for: :all_stages,
  }

  text = label_text(check_label(batch, market, label))
  is_named = food.may_be_named([:beef, :lamb], shares)
  expect text.starts_with("The label is permitted\n") == (is_named and is_complete)
  expect printed_verdicts(text) == [verdict_line(is_named, `"beef and lamb dinner"`)] + stages
}

// What has to change before the food can meet a bound that it misses.
fn Food.blames(self, bound: Bound) -> Thing {
  nutrient: Thing = if bound.is_zinc { :zinc } else { :calcium }
  if @holds(nutrient) is none { return nutrient }
  if @holds(bound.per) is none | some(0) { bound.per } else { nutrient }
}

test "what the all-stages line blames matches the model" (
  drawn: Food,
  first: Bound,
  rest: List<Bound>,
) {
  food = drawn.mended()
  stages: List<List<Bound>> = [[first] + rest, [first]]
  var profiles = List<Profile>(), expected = List<Text>()
  for at, bounds in stages {
    limits = bounds.map(bound => bound.limit())
    profiles.push(Profile { species: "dog", life_stage: "stage {at}", limits })

    var blamed = List<Text>()
    for bound in bounds {
      if not food.meets(bound) { _ = blamed.push_unique(food.blames(bound).name) }
    }

    if not blamed.is_empty() {
      expected.push("- stage {at} is blocked by {blamed.join(", ")}")
    }
  }

  batch = batch_of(food.recipe())
  text = assessment_text(batch, assess(batch, Market { profiles, naming_rules: [] }))
  printed = text.lines().filter(line => line.contains(" is blocked by "))
  expect printed.map(line => line.trim().replace(" and ", ", ")) == expected
}
