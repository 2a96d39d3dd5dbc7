# Reviews

## 2027-01-09, of 63c6ef0
Three bugs were found, all in how names are told apart. None was found in the arithmetic, and nothing panicked.

### What was tried
- About 27,000 generated recipes through the built program, against a new model in Python's fractions: `label`'s exit code, the report's figures and their rounding, and `adjust` against every tried weight, with its `At` lines against `label`. They had `rest_is_zero`, unknowns, mixed units, ties, and weights from 1 mg to the largest allowed. All agreed.
- Odd numbers, wrong types, repeated keys, other encodings, files that are cut short, doubled, swapped or piped, control characters in names, odd options and steps, and README.md's library example.
- Size, with 60 nutrients: `report` takes 3 s for 10,000 ingredients. `adjust` without `--vary` takes 0.5 s for 100, and 45 s for 1,000, as README.md says.

### Bugs
Each uses the sample files, with only the changes given.

**1. A nutrient that's spelled in two ways counts as 0 under `rest_is_zero`, so a food with too much calcium is permitted.**
- Input: 405 kg of water, and the line below, with a supplier's capital C. It's refused, since "limestone lists Calcium, which has no unit". So add `"Calcium": "g"` to `units`, beside `"calcium"`, and run `label --stage adult`.

      {"name": "limestone", "kg": 5, "moisture": 0, "kcal": 0,
       "nutrients": {"Calcium": 380}, "rest_is_zero": true}

- Right answer: a refusal, as for any other name that's spelled in two ways, or a blocked label. The food has 26.475 g of calcium per kg dry weight, and the maximum is 25. NOTES.md's rule 9 says that a name's case or spacing never hides an ingredient from a verdict.
- What it did: "The label is permitted", with exit code 0. `report` gives 19.328 g of calcium. `adjust --stage adult --vary limestone --against water --step 0.1` allows up to 217.8 kg of limestone, where the right limit is 3.4 kg. A trailing space or a zero-width one in the name also gets the label permitted. Without the field, it's blocked.
- For the owner: the written-out form, with `"calcium": 0` beside `"Calcium": 380`, is permitted too. So rule 9 conflicts here with the ticket's two rules, that both forms get one answer and that a recipe without the field answers as before.

**2. Turkish capitals hide an ingredient or a life stage from a verdict.**
- Input: the thigh counts as `PİLİÇ` and the liver as `piliç` (chicken). Run `label --named rice --named piliç --style dinner`.
- Right answer: a refusal, as for `CHICKEN` and `chicken`. The names differ only in case (NOTES.md's rule 9), and 120 kg of rice can't be named before 440 kg of chicken.
- What it did: it permitted "rice and piliç dinner", with exit code 0. So it does for `SIĞIR` and `sığır`, and for `İnek` and `inek`.
- Life stages go the same way. Take away the market's list of species, and make every species `kedi`, but the large-breed puppy's `KEDİ`. `label --all-stages` skips that profile, which the food fails, and exits with 0. So it does for the Greek `σκύλος` and `ΣΚΥΛΟΣ`, whose capitals drop the accent.

**3. A report can both permit and block the same name.**
- Input: the flavour rule's wording is `with * flavour`, and the salmon oil is renamed "chicken digest" and counts as `chicken flavour`. Run `report`.
- Right answer: one verdict on those words, two that can be told apart, or a refusal. README.md says that a market's wordings can't give a report two verdicts on the same words.
- What it did: it printed `permitted  "with chicken flavour"`, and further down `blocked    "with chicken flavour"`. The wordings `*` and `* meal` do the same to "chicken meal", if the liver counts as that.

### Gaps for the owner to decide
README.md or NOTES.md allows each of these. Each was tried, and got a label permitted that could be wrong.
1. **A forgotten figure is 0 under `rest_is_zero`.** The limestone above passes for adults with its `nutrients` empty. So it does with its calcium under another name that has a unit, such as `Ca`.
2. **A nutrient that's added to `units` later is at once 0 in each such ingredient.** If all have the field, a new maximum for zinc passes, though no ingredient has a figure for it.
3. **Energy per 100 g on just one ingredient is believed.** With a thiamine loss of 80, the sample is blocked for puppies. With the thigh's `kcal` as 170 in place of 1700, it's permitted.
4. **Figures aren't checked against each other.** A dry matter loss of 40, with the other losses unchanged, lifts protein from 329 g per kg dry weight past a minimum of 400. Rice with 800 g of protein and 800 g of fat per kg is accepted.
5. **A real misspelling is taken for something else.** With the thigh counting as `chiken`, "rice and chicken dinner" is permitted. In a market with no list of species, `--all-stages` skips a profile for `dogs`.
6. **Broth at 96% moisture counts at its whole weight.** In place of the water, it earns "beef dinner" with 6% of the food's dry matter.
7. **A profile may be called `all-life-stages`, `all_life_stages` or `all-stages`.** With the puppy's renamed so, `label` prints "permitted  complete for all-life-stages", though the food fails the large-breed puppy's.
