#!/usr/bin/env python3
"""Runs the built program on a recipe far larger than a real one, with numbers that use every decimal
place, and compares its verdicts with Python's exact fractions. An argument sets the ingredient count."""
import math
import os
import subprocess
import sys
from fractions import Fraction

from inputs import NUTRIENTS, number, save

INGREDIENTS = int(sys.argv[1]) if len(sys.argv) > 1 else 1000
MILLION = 10**6

ingredients = [
    {
        "name": f"ingredient {n}",
        "counts_as": f"food {n}",
        "kg": number(1000, 6),
        "moisture": number(90, 4),
        "kcal": number(9000, 6),
        "nutrients": {name: number(50_000, 6) for name in NUTRIENTS},
    }
    for n in range(INGREDIENTS)
]
losses = {
    "water": number(50, 4),
    "dry_matter": number(5, 4),
    "energy": number(5, 4),
    "nutrients": {name: number(60, 4) for name in NUTRIENTS},
}
batch_kg = sum(each["kg"] for each in ingredients)


def cooked(per_kg, loss):
    return sum(each["kg"] * per_kg(each) for each in ingredients) * (1 - loss / 100)


bases = {
    "kg dry weight": cooked(lambda each: 1 - each["moisture"] / 100, losses["dry_matter"]),
    "1000 kcal": cooked(lambda each: each["kcal"] / 1000, losses["energy"]),
}

# Each value gets bounds at the millionths on either side of it, in the right and the wrong order.
profiles, expected = [], []
for name in NUTRIENTS:
    grams = cooked(lambda each: each["nutrients"][name] / 1000, losses["nutrients"][name])
    for per, base in bases.items():
        value = grams / base
        below = Fraction(math.floor(value * MILLION), MILLION)
        above = below + Fraction(1, MILLION)
        for bound, amount in [("min", below), ("min", above), ("max", below), ("max", above)]:
            stage = f"stage {len(profiles)}"
            limit = {"nutrient": name, "unit": "g", "per": per, bound: amount}
            profiles.append({"species": "dog", "life_stage": stage, "limits": [limit]})
            passes = value >= amount if bound == "min" else value <= amount
            expected.append((passes, f"complete for {stage}"))
expected.append((False, "complete for all life stages"))

min_share = Fraction(round(Fraction(100 * 10**4, INGREDIENTS)), 10**4)
for each in ingredients:
    expected.append((100 * each["kg"] / batch_kg >= min_share, f'"with {each["counts_as"]}"'))

recipe = {
    "species": "dog",
    "batch_kg": batch_kg,
    "units": {name: "mg" for name in NUTRIENTS},
    "ingredients": ingredients,
    "cooking_losses": losses,
}
save("recipe.json", recipe)
save("market.json", {
    "species": ["dog"],
    "profiles": profiles,
    "naming_rules": [{"style": "with", "wording": "with *", "min_share": min_share}],
})

command = [os.environ["PROGRAM"], "report", "recipe.json", "market.json"]
lines = subprocess.run(command, check=True, stdout=subprocess.PIPE, text=True).stdout.splitlines()
found = [
    (line.startswith("  permitted"), line.split(maxsplit=1)[1])
    for line in lines
    if line.startswith(("  permitted", "  blocked"))
]
assert len(found) == len(expected), (len(found), len(expected))
for verdict, wanted in zip(found, expected):
    assert verdict == wanted, (verdict, wanted)

# The largest loss of energy that leaves 1,000 kcal per kg dry weight is accepted, and the next isn't.
raw_energy = cooked(lambda each: each["kcal"] / 1000, Fraction(0))
most_steps = math.floor((1 - bases["kg dry weight"] / raw_energy) * MILLION)
for steps, exit_code in [(most_steps, 0), (most_steps + 1, 2)]:
    losses["energy"] = Fraction(steps, 10**4)
    save("recipe.json", recipe)
    result = subprocess.run(command, capture_output=True, text=True)
    assert result.returncode == exit_code, (steps, result.returncode, result.stderr)
    if exit_code == 2:
        assert result.stdout == "" and "has 999.99" in result.stderr, result.stderr
