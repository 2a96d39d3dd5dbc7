#!/usr/bin/env python3
"""Runs `adjust` on fifty ingredients at the smallest step, and checks both ends of each range, and the
weights just beyond them, with Python's exact fractions. An argument sets the ingredient count."""
import os
import re
import subprocess
import sys
from fractions import Fraction

from inputs import NUTRIENTS, number, save

INGREDIENTS = int(sys.argv[1]) if len(sys.argv) > 1 else 50
STEP = Fraction(1, 10**6)

ingredients = [
    {
        "name": f"ingredient {n}",
        "kg": number(1000, 6),
        "moisture": number(90, 4),
        "kcal": number(5000, 6),
        "nutrients": {name: number(50_000, 6) for name in NUTRIENTS},
    }
    for n in range(INGREDIENTS)
]
losses = {name: number(60, 4) for name in NUTRIENTS}


def per_kg(each):
    """What a kilogram of an ingredient brings to the cooked food."""
    grams = {name: each["nutrients"][name] / 1000 * (1 - losses[name] / 100) for name in NUTRIENTS}
    return {"kg dry weight": 1 - each["moisture"] / 100, "1000 kcal": each["kcal"] / 1000, **grams}


brings = [per_kg(each) for each in ingredients]
totals = {key: sum(each["kg"] * b[key] for each, b in zip(ingredients, brings)) for key in brings[0]}

# The recipe passes as it is, but every bound is near, so that many of them end some range.
profiles = [
    {"species": "dog", "life_stage": stage, "limits": [
        {
            "nutrient": name, "unit": "g", "per": per,
            "min": round(totals[name] / totals[per] * (1 - number(1, 3) / INGREDIENTS), 6) - STEP,
            "max": round(totals[name] / totals[per] * (1 + number(1, 3) / INGREDIENTS), 6) + STEP,
        }
        for name in NUTRIENTS
    ]}
    for stage, per in [("adult", "kg dry weight"), ("puppy", "kg dry weight"), ("senior", "1000 kcal")]
]

save("market.json", {"profiles": profiles, "naming_rules": []})
save("recipe.json", {
    "species": "dog",
    "batch_kg": sum(each["kg"] for each in ingredients),
    "units": {name: "mg" for name in NUTRIENTS},
    "ingredients": ingredients,
    "cooking_losses": {"water": 10, "dry_matter": 0, "energy": 0, "nutrients": losses},
})


def passes(varied, kg):
    moved = kg - ingredients[varied]["kg"]
    now = {key: totals[key] + moved * (brings[varied][key] - brings[0][key]) for key in totals}
    return all(
        limit["min"] <= now[limit["nutrient"]] / now[limit["per"]] <= limit["max"]
        for profile in profiles
        for limit in profile["limits"]
    )


command = [os.environ["PROGRAM"], "adjust", "recipe.json", "market.json", "--all-stages"]
command += ["--against", "ingredient 0", "--step", "0.000001"]
# Trying each weight in turn would take days.
output = subprocess.run(command, check=True, stdout=subprocess.PIPE, text=True, timeout=INGREDIENTS)
lines = output.stdout.splitlines()
assert len(lines) == INGREDIENTS - 1, len(lines)
for varied, line in enumerate(lines, start=1):
    form = rf"ingredient {varied}: (\S+) to (\S+) kg, with (\S+) to (\S+) kg of ingredient 0"
    least, most, rest_at_least, rest_at_most = map(Fraction, re.fullmatch(form, line).groups())
    total = ingredients[varied]["kg"] + ingredients[0]["kg"]
    assert least + rest_at_least == total == most + rest_at_most, line
    assert passes(varied, least) and passes(varied, most), line
    assert least == 0 or not passes(varied, least - STEP), line
    assert most == total or not passes(varied, most + STEP), line
