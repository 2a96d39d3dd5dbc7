"""Makes up the numbers for the scripts' large inputs, and saves them. It works out no answer."""
import json
import random
from fractions import Fraction

NUTRIENTS = [f"nutrient {n}" for n in range(60)]
rng = random.Random(1)


def number(limit, places):
    return Fraction(rng.randrange(1, limit * 10**places), 10**places)


def save(path, value):
    # Every number has at most 15 digits, so a float prints it exactly.
    with open(path, "w") as file:
        json.dump(value, file, default=float)
