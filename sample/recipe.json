{
  "species": "dog",
  "batch_kg": 1000,
  "units": {"protein": "g", "fat": "g", "calcium": "g", "phosphorus": "g", "thiamine": "mg", "vitamin D": "IU", "DHA": "g"},
  "ingredients": [
    {"name": "chicken thigh", "kg": 380, "moisture": 70, "counts_as": "chicken", "kcal": 1700,
     "nutrients": {"protein": 180, "fat": 105, "calcium": 0.1, "phosphorus": 1.7, "thiamine": 0.8, "vitamin D": 30, "DHA": 0.1}},
    {"name": "chicken liver", "kg": 60, "moisture": 76, "counts_as": "chicken", "kcal": 1150,
     "nutrients": {"protein": 169, "fat": 48, "calcium": 0.08, "phosphorus": 3, "thiamine": 3, "vitamin D": 0, "DHA": null}},
    {"name": "brown rice", "kg": 120, "moisture": 12, "counts_as": "rice", "kcal": 3300,
     "nutrients": {"protein": 75, "fat": 27, "calcium": 0.3, "phosphorus": 2.6, "thiamine": 4, "vitamin D": 0, "DHA": 0}},
    {"name": "salmon oil", "kg": 8, "moisture": 0, "counts_as": "salmon", "kcal": 8500,
     "nutrients": {"protein": 0, "fat": 1000, "calcium": 0, "phosphorus": 0, "thiamine": 0, "vitamin D": 2000, "DHA": 110}},
    {"name": "mineral and vitamin mix", "kg": 22, "moisture": 2, "kcal": 0,
     "nutrients": {"protein": 0, "fat": 0, "calcium": 230, "phosphorus": 95, "thiamine": 60, "vitamin D": 12000, "DHA": 0}},
    {"name": "water", "kg": 410, "moisture": 100}
  ],
  "cooking_losses": {
    "water": 8, "dry_matter": 1, "energy": 1,
    "nutrients": {"protein": 2, "fat": 1, "calcium": 0, "phosphorus": 0, "thiamine": 60, "vitamin D": 15, "DHA": 10}
  }
}
