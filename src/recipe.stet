// A recipe as its maker supplies it, and the checks that it has to pass before it's assessed.
import json { Json }
import ./fraction { Fraction }
import ./numbers { Amount, Kilograms, Number, Percent, million, number_text }
import ./nutrition { known_total }
import ./recipe_rules {
  has_possible_analysis, is_acceptable, is_possible_once_cooked, mentions,
  spells_each_nutrient_one_way, spells_each_counts_as_one_way,
}
import ./spelling { Name, find_two_spellings }

// An international unit has no fixed mass, since that depends on the nutrient's chemical form.
pub table Unit | symbol: Str | micrograms: Int? {
  g            | "g"         | 1_000_000
  mg           | "mg"        | 1_000
  mcg          | "mcg"       | 1
  iu           | "IU"        | none
}

pub Unit is Json { iu as "IU" }

// Energy and nutrients are per kilogram of the ingredient as it's weighed, with its moisture.
// A value that's none is unknown, which isn't the same as 0. So is a nutrient that's left out,
// unless `rest_is_zero`.
pub data Ingredient {
  name: Name,
  kg: Kilograms,
  moisture: Percent,
  counts_as: Name? = none,  // What a product name may call it, such as "chicken".
  kcal: Amount? = none,
  nutrients: Map<Name, Amount?> = Map(),
  rest_is_zero: Bool = false,  // It has none of the recipe's nutrients that `nutrients` leaves out.
}

pub fn Ingredient.is_plain_water(self) -> Bool { @moisture == 100 }

// The percent of each thing in the mix that cooking removes. A loss that's missing is unknown.
pub data CookingLosses {
  water: Percent,
  dry_matter: Percent,
  energy: Percent? = none,
  nutrients: Map<Name, Percent?> = Map(),
}

pub data Recipe {
  species: Name,
  batch_kg: Kilograms,     // The weight at mixing, before cooking.
  units: Map<Name, Unit>,  // The unit in which the analyses give each nutrient.
  ingredients: List<Ingredient>,
  cooking_losses: CookingLosses,
}

pub Recipe is Json

// Anything wetter, such as a broth, is too nearly water to count as what it's made from.
const max_named_moisture = 96

// The kcal that a kilogram of the cooked food's dry matter may have.
pub const min_kcal = 1_000
pub const max_kcal = 10_000

pub type RecipeError =
  // The sum is none if it overflows.
  | weights_differ(ingredients_kg: Number?, batch_kg: Kilograms)
  | no_unit(ingredient: Text, nutrient: Text)
  | more_than_dry_matter(ingredient: Text, nutrient: Text)
  | water_is_not_plain(ingredient: Text)
  | too_wet_to_name(ingredient: Text)
  | counts_as_spelled_two_ways(Text, Text)
  | nutrient_spelled_two_ways(Text, Text)
  | no_dry_matter
  | more_than_cooked_dry_matter(nutrient: Text)
  | energy_out_of_range(kcal_per_kg_dry: Fraction)

pub RecipeError is Shown {
  fn text(self) -> Text {
    match self {
      :weights_differ(some(sum), batch) =>
        "the ingredients weigh {number_text(sum)} kg, but the batch is {number_text(batch)} kg"
      :weights_differ(none, batch) =>
        "the ingredients weigh far more than the batch, which is {number_text(batch)} kg"
      :no_unit(ingredient, nutrient) => "{ingredient} lists {nutrient}, which has no unit"
      :more_than_dry_matter(ingredient, nutrient) =>
        "{ingredient} has more {nutrient} than dry matter, so its analysis can't be as weighed"
      :water_is_not_plain(ingredient) =>
        "{ingredient} is 100% moisture, so it can't have energy or nutrients, or count as anything"
      :too_wet_to_name(ingredient) =>
        "{ingredient} is more than {max_named_moisture}% moisture, so it can't have a counts_as"
      :counts_as_spelled_two_ways(one, other) =>
        "ingredients count as \"{one}\" and as \"{other}\", so spell them one way"
      :nutrient_spelled_two_ways(one, other) =>
        "a nutrient is written as \"{one}\" and as \"{other}\", so spell it one way"
      :no_dry_matter => "the cooked food has no dry matter"
      :more_than_cooked_dry_matter(nutrient) =>
        "the cooked food has more {nutrient} than dry matter, so check the cooking losses"
      :energy_out_of_range(kcal) => {
        // It's rounded away from the bound that it misses, so that it never looks as if it met it.
        figure = kcal.text(if kcal.compare(min_kcal) < 0 { :floor } else { :ceiling })
        range = "{min_kcal.with_commas()} to {max_kcal.with_commas()}"
        "the cooked food has {figure} kcal per kg dry weight, and has to have {range}."
          + " Energy is in kcal per kg as weighed"
      }
    }
  }
}

// A recipe that has passed its checks. Nothing else can be assessed.
pub type Batch { pub readonly recipe: Recipe }
  // The ingredient weights sum exactly to the batch weight.
  claim @recipe.ingredients.sum(each => each.kg.units) == @recipe.batch_kg.units
  claim is_acceptable(@recipe)

pub fn Batch.new(take recipe: Recipe) -> Batch {
  claim never panics
  claim succeeds == is_acceptable(old recipe)
  claim if succeeds { identical(result.recipe, old recipe) }

  sum = total_kg(recipe.ingredients)
  if sum != recipe.batch_kg { fail RecipeError.weights_differ(sum, recipe.batch_kg) }

  // This is before the analyses' checks, so that nobody is told to give a second spelling a unit.
  check_nutrient_spelling(recipe)
  for ingredient in recipe.ingredients { check_analysis(ingredient, recipe.units) }
  check_counts_as_spelling(recipe.ingredients)
  check_cooked_food(recipe)
  Batch { recipe }
}

// Returns none if the total is too large for a Number.
fn total_kg(ingredients: [Ingredient]) -> Number? {
  claim if result is some(total) { total.units == ingredients.sum(each => each.kg.units) }
  claim if result is none { ingredients.sum(each => each.kg.units) > Int.max_value() }

  var total: Number = 0
  for ingredient in ingredients { total = try total.checked_add(ingredient.kg) }
  total
}

fn check_analysis(ingredient: Ingredient, units: Map<Name, Unit>) {
  claim succeeds == has_possible_analysis(ingredient, units)

  if ingredient.is_plain_water() and not has_only_water(ingredient) {
    fail RecipeError.water_is_not_plain(ingredient.name)
  }

  if ingredient.moisture > max_named_moisture and ingredient.counts_as is not none {
    fail RecipeError.too_wet_to_name(ingredient.name)
  }

  for nutrient, amount in ingredient.nutrients {
    unit = units.get(nutrient) else fail RecipeError.no_unit(ingredient.name, nutrient)
    if amount is some(known) and outweighs_dry_matter(known, unit, ingredient.moisture) {
      fail RecipeError.more_than_dry_matter(ingredient.name, nutrient)
    }
  }
}

// A second spelling would split an ingredient's weight in two, and let a lighter one be named
// first.
fn check_counts_as_spelling(ingredients: [Ingredient]) {
  claim succeeds == spells_each_counts_as_one_way(ingredients)

  if find_two_spellings(ingredients.filter_map(each => each.counts_as)) is some((one, other)) {
    fail RecipeError.counts_as_spelled_two_ways(one, other)
  }
}

// A figure under a second spelling would be left out of the nutrient's total.
fn check_nutrient_spelling(recipe: Recipe) {
  claim succeeds == spells_each_nutrient_one_way(recipe)

  if find_two_spellings(nutrient_names(recipe)) is some((one, other)) {
    fail RecipeError.nutrient_spelled_two_ways(one, other)
  }
}

// Each name comes once, since most are in every analysis and a reading is slow to work out.
fn nutrient_names(recipe: Recipe) -> List<Text> {
  claim every name: Text { result.has(name) == mentions(recipe, name) }

  var names = Set<Text>()
  names.extend(recipe.units.keys())
  for at, ingredient in recipe.ingredients {
    invariant every name: Text {
      names.has(name)
        == (recipe.units.has(name)
          or any done in recipe.ingredients[..at] { done.nutrients.has(name) })
    }

    names.extend(ingredient.nutrients.keys())
  }

  names.extend(recipe.cooking_losses.nutrients.keys())
  names.keys()
}

fn check_cooked_food(recipe: Recipe) {
  claim succeeds == is_possible_once_cooked(recipe)

  dry_kg = known_total(recipe, :dry_weight) else panic("moisture and its loss are always given")
  if dry_kg.is_zero() { fail RecipeError.no_dry_matter }

  // Each nutrient is taken alone, since some are part of others. One in IU has no known weight.
  dry_grams = dry_kg.mul_int(1_000)
  for nutrient, _ in recipe.units {
    grams = known_total(recipe, :nutrient(nutrient, :g)) else continue
    if grams.compare(dry_grams) > 0 { fail RecipeError.more_than_cooked_dry_matter(nutrient) }
  }

  // This catches energy that's per 100 g, which would overstate every figure by energy.
  thousand_kcal = known_total(recipe, :energy) else return
  kcal = Fraction.of(thousand_kcal.mul_int(1_000), dry_kg) else panic("there's dry matter")
  if kcal.compare(min_kcal) < 0 or kcal.compare(max_kcal) > 0 {
    fail RecipeError.energy_out_of_range(kcal)
  }
}

fn has_only_water(ingredient: Ingredient) -> Bool {
  ingredient.counts_as is none
    and is_nothing(ingredient.kcal)
    and ingredient.nutrients.all((_, amount) => is_nothing(amount))
}

fn is_nothing(amount: Amount?) -> Bool { not (amount is some(known) and known > 0) }

// This catches an analysis that's on a dry basis or in the wrong unit, which would overstate it.
fn outweighs_dry_matter(per_kg: Amount, unit: Unit, moisture: Percent) -> Bool {
  micrograms = unit.micrograms else return false
  dry_micrograms_per_kg = (million - moisture.units) * 1_000
  i128(per_kg.units) * micrograms > i128(dry_micrograms_per_kg) * million
}
