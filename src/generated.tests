// Builds the inputs of the tests on generated recipes, from small whole numbers. Nothing here works
// out an answer. Each test draws its own kind of ingredient, since one kind with all of their
// unknowns would seldom give a figure to compare.
import ./naming { Named, NamingRule }
import ./numbers { Number, Percentage }
import ./nutrition { Measure }
import ./recipe { CookingLosses, Ingredient, Recipe, Unit }
import ./spelling { Name }

pub type Small = Int where 0 <= it <= 4
pub type Quarters = Int where 0 <= it <= 4
pub type Weight = Int where 1 <= it <= 5

pub fn percent(quarters: Int) -> Percentage { Percentage(25 * quarters) }

// It has no analysis yet. With no quarters of dry matter, it's plain water.
pub fn ingredient_of(name: Name, kg: Int, dry: Quarters) -> Ingredient {
  Ingredient { name, kg: Number(kg), moisture: percent(4 - dry) }
}

// A dog food, whose batch weighs what its ingredients do.
pub fn recipe_of(
  take ingredients: List<Ingredient>,
  units: [(Name, Unit)],
  take cooking_losses: CookingLosses,
) -> Recipe {
  Recipe {
    species: "dog",
    batch_kg: Number.units(ingredients.sum(each => each.kg.units)),
    units: Map.of_pairs(units),
    ingredients,
    cooking_losses,
  }
}

pub type Thing = protein | calcium | zinc | dry | energy

pub table measure(thing: Thing) -> Measure {
  :protein => :nutrient("protein", :g)
  :calcium => :nutrient("calcium", :g)
  :zinc    => :nutrient("zinc", :g)
  :dry     => :dry_weight
  :energy  => :energy
}

pub type Meat = beef | lamb | duck

pub fn named_after(meats: [Meat]) -> Named {
  Named.of(meats.map(meat => Text(meat.name))) else panic("they differ")
}

pub data Shares { together: Quarters, with_water: Quarters, each: Quarters, heaviest_first: Bool }

pub fn Shares.dinner_rule(self) -> NamingRule {
  NamingRule {
    style: "dinner",
    wording: "* dinner",
    min_share: percent(@together),
    min_share_with_water: percent(@with_water),
    min_share_each: percent(@each),
    heaviest_first: @heaviest_first,
  }
}
