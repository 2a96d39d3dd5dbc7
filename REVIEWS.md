# Reviews

## 2027-01-09, of 63c6ef0
Three bugs were found, all in how names are told apart. None was found in the arithmetic, and nothing panicked.

### What was tried
- About 27,000 generated recipes through the built program, against a new model in Python's fractions: `label`'s exit code, the report's figures and their rounding, and `adjust` against every tried weight, with its `At` lines against `label`. They had `rest_is_zero`, unknowns, mixed units, ties, and weights from 1 mg to the largest allowed. All agreed.
- Odd numbers, wrong types, repeated keys, other encodings, files that are cut short, doubled, swapped or piped, control characters in names, odd options and steps, and README.md's library example.
- Size, with 60 nutrients: `report` takes 3 s for 10,000 ingredients. `adjust` without `--vary` takes 0.5 s for 100, and 45 s for 1,000, as README.md says.

### Bugs
Each uses the sample files, with only the changes given.

**1. A nutrient that's spelled in two ways counts as 0 under `rest_is_zero`, so a food with too much calcium is permitted.**
- Input: 405 kg of water, and the line below, with a supplier's capital C. It's refused, since "limestone lists Calcium, which has no unit". So add `"Calcium": "g"` to `units`, beside `"calcium"`, and run `label --stage adult`.

      {"name": "limestone", "kg": 5, "moisture": 0, "kcal": 0,
       "nutrients": {"Calcium": 380}, "rest_is_zero": true}

- Right answer: a refusal, as for any other name that's spelled in two ways, or a blocked label. The food has 26.475 g of calcium per kg dry weight, and the maximum is 25. NOTES.md's rule 9 says that a name's case or spacing never hides an ingredient from a verdict.
- What it did: "The label is permitted", with exit code 0. `report` gives 19.328 g of calcium. `adjust --stage adult --vary limestone --against water --step 0.1` allows up to 217.8 kg of limestone, where the right limit is 3.4 kg. A trailing space or a zero-width one in the name also gets the label permitted. Without the field, it's blocked.
- For the owner: the written-out form, with `"calcium": 0` beside `"Calcium": 380`, is permitted too. So rule 9 conflicts here with the ticket's two rules, that both forms get one answer and that a recipe without the field answers as before.

**2. Turkish capitals hide an ingredient or a life stage from a verdict.**
- Input: the thigh counts as `PİLİÇ` and the liver as `piliç` (chicken). Run `label --named rice --named piliç --style dinner`.
- Right answer: a refusal, as for `CHICKEN` and `chicken`. The names differ only in case (NOTES.md's rule 9), and 120 kg of rice can't be named before 440 kg of chicken.
- What it did: it permitted "rice and piliç dinner", with exit code 0. So it does for `SIĞIR` and `sığır`, and for `İnek` and `inek`.
- Life stages go the same way. Take away the market's list of species, and make every species `kedi`, but the large-breed puppy's `KEDİ`. `label --all-stages` skips that profile, which the food fails, and exits with 0. So it does for the Greek `σκύλος` and `ΣΚΥΛΟΣ`, whose capitals drop the accent.

**3. A report can both permit and block the same name.**
- Input: the flavour rule's wording is `with * flavour`, and the salmon oil is renamed "chicken digest" and counts as `chicken flavour`. Run `report`.
- Right answer: one verdict on those words, two that can be told apart, or a refusal. README.md says that a market's wordings can't give a report two verdicts on the same words.
- What it did: it printed `permitted  "with chicken flavour"`, and further down `blocked    "with chicken flavour"`. The wordings `*` and `* meal` do the same to "chicken meal", if the liver counts as that.

### Gaps for the owner to decide
README.md or NOTES.md allows each of these. Each was tried, and got a label permitted that could be wrong.
1. **A forgotten figure is 0 under `rest_is_zero`.** The limestone above passes for adults with its `nutrients` empty. So it does with its calcium under another name that has a unit, such as `Ca`.
2. **A nutrient that's added to `units` later is at once 0 in each such ingredient.** If all have the field, a new maximum for zinc passes, though no ingredient has a figure for it.
3. **Energy per 100 g on just one ingredient is believed.** With a thiamine loss of 80, the sample is blocked for puppies. With the thigh's `kcal` as 170 in place of 1700, it's permitted.
4. **Figures aren't checked against each other.** A dry matter loss of 40, with the other losses unchanged, lifts protein from 329 g per kg dry weight past a minimum of 400. Rice with 800 g of protein and 800 g of fat per kg is accepted.
5. **A real misspelling is taken for something else.** With the thigh counting as `chiken`, "rice and chicken dinner" is permitted. In a market with no list of species, `--all-stages` skips a profile for `dogs`.
6. **Broth at 96% moisture counts at its whole weight.** In place of the water, it earns "beef dinner" with 6% of the food's dry matter.
7. **A profile may be called `all-life-stages`, `all_life_stages` or `all-stages`.** With the puppy's renamed so, `label` prints "permitted  complete for all-life-stages", though the food fails the large-breed puppy's.

## 2027-01-09, of f64ac8a
A second review of the same code, which looked where the first didn't. It found two more bugs, both smaller. The three above are still open, and nothing panicked.

### What was tried
- The printed reasons, which the first review didn't compare. On 15,000 generated recipes, a new model in Python's fractions gave the whole text of `label`, of the cooked food's refusals, and of `adjust --vary`. That took in 8,150 answers with a requirement that's never met, 200 clashes and 2,007 ranges, with their unknowns. All agreed.
- Control, format and space characters in a `counts_as`, one at a time, and second spellings in eight scripts. Unicode's line separators can't forge a verdict.
- Fields that are missing or `null`, other shapes of `per`, a key that's repeated by an escape, numbers with a million digits or an exponent that would wrap, and 40 odd command lines, such as `--stage --help`.
- Output that's closed, read-only, over a size limit or non-blocking, and files that are links, loops or folders.
- The library, from a scratch caller. A recipe and a market that are written as JSON read back the same, and a `null` under `rest_is_zero` stays `null`.
- Large markets. `report` takes under 0.5 s with 50,000 profiles, 10,000 naming rules or 5,000 nutrients. `adjust --all-stages` on 50 ingredients takes 5 s with 100 profiles of 60 limits, and 42 s with 1,000, which no real market has.

### Bugs
Each uses the sample files, with only the changes given.

**4. An invisible control character hides a life stage or an ingredient from a verdict.**
- Input: take away the market's list of species, and make the large-breed puppy's species `"dog\u007f"`. JSON also allows that character unescaped, where it needn't show at all. Run `label --all-stages`.
- Right answer: a refusal, as for `"dog\u200b"`. NOTES.md says that a file is refused if it spells a species or a `counts_as` in two ways that differ only in invisible characters. The food fails that profile.
- What it did: "The label is permitted", with exit code 0 and no warning. `report` prints "permitted  complete for all life stages".
- Names go the same way, even with the list of species. With the thigh counting as `"chicken\u0000"`, as from a padded export, `label --named rice --named chicken --style dinner` is permitted, for 120 kg of rice and 440 kg of chicken. So it is with each of the 59 control characters that aren't white space.
- A name that's only an invisible character, such as `"\u00ad"` or `"\u200e"`, isn't refused as blank either. With the rice counting as the first, `label` permits a name that reads "with ".

**5. The report blames the wrong nutrient for blocking all life stages.**
- Input: the brown rice's phosphorus as `null`. Run `report`.
- Right answer: the lines under "complete for all life stages" name phosphorus. SPEC.md and NOTES.md's rule 7 say that each blocked claim truly names what blocks it. Calcium is known, and within the adult's and the puppy's bounds. No change to it can unblock them, and giving the phosphorus does.
- What it did: it printed "adult is blocked by calcium" and "puppy is blocked by calcium", and phosphorus isn't named under that claim. With the rice's `kcal` left out instead, it says "adult is blocked by thiamine" and "puppy is blocked by protein and thiamine". The verdicts are right, and so are the reasons under each single life stage.

### Gaps for the owner to decide
These follow on from the seven above. Each was tried.

8. **A naming rule has no species.** With `cat` added to the market's list, a cat recipe with 780 kg of thigh, 5 kg of rice and 125 kg of water is permitted as "chicken for dogs".
9. **Other ways of typing one name are taken for two.** With the thigh counting as the half-width `ﾁｷﾝ` and the liver as `チキン`, "rice and チキン dinner" is permitted. So it is for `sheep’s milk` and `sheep's milk`, and for `boeuf` and `bœuf`.
10. **A cooking loss for a nutrient with no unit is ignored.** With `"Thiamine": 95` added beside `"thiamine": 60`, the sample is permitted for adults, though a loss of 95 blocks it. NOTES.md says that a recipe is refused "if a nutrient has no unit", but README.md says so only of an analysis.
11. **One unknown value turns off the check for a food that can't exist.** With a dry matter loss of 70 and no energy loss, the sample is refused for its protein. With the salmon oil's protein as `null` too, "chicken dinner" is permitted, though the known protein alone is 1,085 g per kg dry weight. README.md allows this, but NOTES.md's rule 10 has no such exception.
12. **`adjust` can say "no weight passes" of a recipe that passes as it is.** Take the vitamin D out of the mix, and swap 0.0005 kg of water for vitamin D3, with 0% moisture, 0 kcal, 1,000,000,000 IU per kg and `rest_is_zero`. `label --stage adult` permits it. Varied against water at the default step, it gets exit code 1 and two bounds that seem to clash, with no word of the step. At `--step 0.000001`, the range is 0.000127 to 0.000893 kg.
