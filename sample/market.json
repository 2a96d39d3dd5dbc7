{
  "species": ["dog"],
  "profiles": [
    {"species": "dog", "life_stage": "adult", "limits": [
      {"nutrient": "protein", "unit": "g", "per": "kg dry weight", "min": 180},
      {"nutrient": "fat", "unit": "g", "per": "kg dry weight", "min": 55},
      {"nutrient": "calcium", "unit": "g", "per": "kg dry weight", "min": 5, "max": 25},
      {"nutrient": "calcium", "unit": "g", "per": {"nutrient": ["phosphorus", "g"]}, "min": 1, "max": 2},
      {"nutrient": "thiamine", "unit": "mg", "per": "1000 kcal", "min": 0.56},
      {"nutrient": "vitamin D", "unit": "IU", "per": "kg dry weight", "min": 500, "max": 3000}
    ]},
    {"species": "dog", "life_stage": "puppy", "limits": [
      {"nutrient": "protein", "unit": "g", "per": "kg dry weight", "min": 225},
      {"nutrient": "protein", "unit": "g", "per": "1000 kcal", "min": 56.3},
      {"nutrient": "fat", "unit": "g", "per": "kg dry weight", "min": 85},
      {"nutrient": "calcium", "unit": "g", "per": "kg dry weight", "min": 12, "max": 25},
      {"nutrient": "calcium", "unit": "g", "per": {"nutrient": ["phosphorus", "g"]}, "min": 1, "max": 2},
      {"nutrient": "thiamine", "unit": "mg", "per": "1000 kcal", "min": 0.56},
      {"nutrient": "vitamin D", "unit": "IU", "per": "kg dry weight", "min": 500, "max": 3000}
    ]},
    {"species": "dog", "life_stage": "large-breed puppy", "limits": [
      {"nutrient": "protein", "unit": "g", "per": "kg dry weight", "min": 225},
      {"nutrient": "calcium", "unit": "g", "per": "kg dry weight", "min": 12, "max": 18},
      {"nutrient": "DHA", "unit": "mg", "per": "1000 kcal", "min": 100}
    ]}
  ],
  "naming_rules": [
    {"style": "pure", "wording": "* for dogs", "species": "dog", "min_share": 95, "min_share_with_water": 70, "min_share_each": 3},
    {"style": "dinner", "wording": "* dinner", "min_share": 25, "min_share_with_water": 10, "min_share_each": 3},
    {"style": "with", "wording": "with *", "min_share": 3, "min_share_each": 3},
    {"style": "flavour", "wording": "* flavour", "min_share": 0}
  ]
}
