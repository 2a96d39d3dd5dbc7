// A small recipe with round numbers, which the tests change to suit each case.
import ./numbers { Kilograms }
import ./recipe { Batch, CookingLosses, Ingredient, Recipe }

// 100 kg, with 50 kg of dry matter, 200,000 kcal, 15 kg of protein, 600 g of calcium and 400 g of
// phosphorus. Cooking removes nothing.
pub fn stew() -> Recipe {
  Recipe {
    species: "dog",
    batch_kg: 100,
    units: Map.of_pairs([("protein", :g), ("calcium", :g), ("phosphorus", :mg)]),
    ingredients: [
      Ingredient {
        name: "chicken thigh",
        kg: 60,
        moisture: 70,
        counts_as: "chicken",
        kcal: 1500,
        nutrients: Map.of_pairs([("protein", 200), ("calcium", 10), ("phosphorus", 6000)]),
      },
      Ingredient {
        name: "brown rice",
        kg: 40,
        moisture: 20,
        counts_as: "rice",
        kcal: 2750,
        nutrients: Map.of_pairs([("protein", 75), ("calcium", 0), ("phosphorus", 1000)]),
      },
    ],
    cooking_losses: CookingLosses {
      water: 0,
      dry_matter: 0,
      energy: 0,
      nutrients: Map.of_pairs([("protein", 0), ("calcium", 0), ("phosphorus", 0)]),
    },
  }
}

pub fn with_water(take recipe: Recipe, kg: Kilograms) -> Recipe {
  recipe.ingredients.push(Ingredient { name: "water", kg, moisture: 100 })
  recipe.batch_kg += kg
  recipe
}

pub fn batch_of(recipe: Recipe) -> Batch {
  Batch(recipe) catch _ { panic("the recipe is valid") }
}
