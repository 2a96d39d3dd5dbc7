// A small recipe and a market with round numbers, which the tests change to suit each case.
import json
import ./markets { Market }
import ./numbers { Kilograms }
import ./recipe { Batch, CookingLosses, Ingredient, Recipe }

// 100 kg, with 50 kg of dry matter, 200,000 kcal, 15 kg of protein, 600 g of calcium and 400 g of
// phosphorus. Cooking removes nothing.
pub fn stew() -> Recipe {
  Recipe {
    species: "dog",
    batch_kg: 100,
    units: Map.of_pairs([("protein", :g), ("calcium", :g), ("phosphorus", :mg)]),
    ingredients: [
      Ingredient {
        name: "chicken thigh",
        kg: 60,
        moisture: 70,
        counts_as: "chicken",
        kcal: 1500,
        nutrients: Map.of_pairs([("protein", 200), ("calcium", 10), ("phosphorus", 6000)]),
      },
      Ingredient {
        name: "brown rice",
        kg: 40,
        moisture: 20,
        counts_as: "rice",
        kcal: 2750,
        nutrients: Map.of_pairs([("protein", 75), ("calcium", 0), ("phosphorus", 1000)]),
      },
    ],
    cooking_losses: CookingLosses {
      water: 0,
      dry_matter: 0,
      energy: 0,
      nutrients: Map.of_pairs([("protein", 0), ("calcium", 0), ("phosphorus", 0)]),
    },
  }
}

pub fn with_water(take recipe: Recipe, kg: Kilograms) -> Recipe {
  recipe.ingredients.push(Ingredient { name: "water", kg, moisture: 100 })
  recipe.batch_kg += kg
  recipe
}

pub fn batch_of(recipe: Recipe) -> Batch {
  Batch(recipe) catch _ { panic("the recipe is valid") }
}

// The stew has 300 g of protein for each kg of dry weight, and is 60% chicken and 40% rice.
pub const stew_market_json = `
  {
    "profiles": [
      {"species": "dog", "life_stage": "adult",
       "limits": [{"nutrient": "protein", "unit": "g", "per": "kg dry weight", "min": 180}]},
      {"species": "dog", "life_stage": "puppy",
       "limits": [{"nutrient": "protein", "unit": "g", "per": "kg dry weight", "min": 310}]},
      {"species": "cat", "life_stage": "adult",
       "limits": [{"nutrient": "protein", "unit": "g", "per": "kg dry weight", "min": 260}]}
    ],
    "naming_rules": [
      {"style": "pure", "wording": "*", "min_share": 95},
      {"style": "dinner", "wording": "* dinner", "min_share": 50}
    ]
  }
  `

pub fn stew_market() -> Market { json.decode_strict<Market>(stew_market_json) }
