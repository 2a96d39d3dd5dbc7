# Pet food label claims

This program tells a pet food maker what a recipe's label may claim, such as "chicken dinner, complete for puppies". If a claim is blocked, it says which nutrient or ingredient blocks it, and it can find the weights that would pass. It's a Stet library with a small command, and it reads two files.

The **recipe** lists the ingredients of a batch, each with its weight and its **analysis**, which is the energy and nutrients in a kilogram of it. It also says what's lost in cooking.

The **market** has the rules where the food is sold. The one in sample/ is an illustration, and isn't any regulator's. A market has two kinds of rule:
- A **profile** sets limits on nutrients for one **life stage** of a species, such as puppy or adult. A food is **complete** for that stage if it meets them all after cooking. A limit is by **dry weight** (per kilogram of the food's dry matter, which is all but its water), by energy (per 1000 kcal), or a ratio of two nutrients.
- A **naming rule** gives the **share**, by weight at mixing, that an ingredient needs for one **style** of name. In the sample, a "chicken dinner" has to be 25% chicken, leaving out added water.

## Check a label
Run `stet build`, which writes the command to tmp/main. Then give it the label's claims:

    $ tmp/main label sample/recipe.json sample/market.json --named chicken --style dinner --stage puppy
    The label is permitted
      permitted  "chicken dinner"
      permitted  complete for puppy

A label can claim a name, a life stage or both. Repeat `--named` for a name with several ingredients. In place of one stage, `--all-stages` claims every profile that the market has for the species:

    $ tmp/main label sample/recipe.json sample/market.json --all-stages
    The label is blocked
      permitted  complete for adult
      permitted  complete for puppy
      blocked    complete for large-breed puppy
                 - calcium is 19.695 g per kg dry weight, above the maximum of 18
                 - DHA can't be stated in mg per 1000 kcal: DHA is unknown in chicken liver

`tmp/main report sample/recipe.json sample/market.json` prints [a full report](sample/report.txt). It has each nutrient by dry weight and by energy, and a verdict on every life stage and every one-ingredient name.

The command exits with 0 for a report, a permitted label or a range of weights. It exits with 1 for a blocked label or no range, 2 for input that's refused, and 3 if the output couldn't be written.

## Find the weights that pass
The sample's 120 kg of rice is too little for a "rice dinner". To find how much of the chicken to swap for rice, give `adjust` the options of `label` and the two ingredients:

    $ tmp/main adjust sample/recipe.json sample/market.json --named rice --style dinner --stage adult --vary "brown rice" --against "chicken thigh" --step 1
    brown rice: 148 to 308 kg, with 352 to 192 kg of chicken thigh
    At 147 kg:
    The label is blocked
      blocked    "rice dinner"
                 - the share of rice is 24.915% without water, below the minimum of 25%
      permitted  complete for adult
    At 309 kg:
    The label is blocked
      permitted  "rice dinner"
      blocked    complete for adult
                 - protein is 179.568 g per kg dry weight, below the minimum of 180

The first line is the range that passes, and the rest is what `label` says one step beyond each end. No file is changed.
- `--vary` and `--against` each take an ingredient's `name`. The pair's total weight stays the same, as does the rest of the recipe.
- The **tried weights** are the multiples of `--step`, which is 0.001 kg by default, from 0 up to that total. An ingredient at 0 kg is left out, and a recipe that would be refused doesn't pass.
- Without `--vary`, each other ingredient is varied in turn, and the verdicts beyond a range aren't printed.
- If no tried weight passes, the reasons are the requirements that none of them meets. If each can be met alone, the reasons are two that clash: the one that needs the most of the ingredient, and the one that allows the least.
- If the smallest step, 0.000001 kg, would find a range where yours doesn't, a line after the reasons gives it. That doesn't count as a range for the exit code.

## The input
Both files are JSON. Percents may have four decimal places, and other numbers six.

| [A recipe](sample/recipe.json) | |
|-|-|
| `species` | This chooses the market's profiles and naming rules. |
| `batch_kg` | This is the weight at mixing, before cooking. |
| `units` | These give each nutrient's unit in the analyses: `g`, `mg`, `mcg` or `IU` (international units). |
| `ingredients` | Each has a `name`, its weight in `kg` and its `moisture`, which is the percent that's water. Its `kcal` and `nutrients` are per kg as weighed. An optional `counts_as` is what a product name may call it, such as "chicken". |
| `cooking_losses` | These are the percents that cooking removes of the `water`, `dry_matter`, `energy` and each of the `nutrients`. An uncooked food lists them as 0. |

**Plain water** is an ingredient with a moisture of 100. It holds nothing, so it needs no analysis, and its values are never unknown. Anything else, even a broth, counts at its whole weight in a share without water.

Energy, a nutrient or the loss of either is **unknown** if it's missing or `null`. It's never estimated or taken as 0, and it blocks every limit that needs it. To save writing zeros, give an ingredient `"rest_is_zero": true`:

    {"name": "limestone", "kg": 5, "moisture": 0, "kcal": 0,
     "nutrients": {"calcium": 380}, "rest_is_zero": true}

That ingredient then has 0 of each nutrient in `units` that it leaves out, so its `nutrients` may even be empty or missing. A nutrient that it lists as `null` is still unknown, and so is a missing `kcal` or cooking loss. The field is `true` or `false`, and is `false` by default.

| [A market](sample/market.json) | |
|-|-|
| `species` | This lists all of the market's species, as in `["dog", "cat"]`, and they needn't all have profiles. If it's missing or `null`, there's no list. |
| `profiles` | Each has a `species`, a `life_stage` and `limits`. |
| A limit | It has a `nutrient` and its `unit`, a `min`, a `max` or both, and what they're `per`: `"kg dry weight"`, `"1000 kcal"`, or for a ratio `{"nutrient": ["phosphorus", "g"]}`. |
| `naming_rules` | Each has a `style` to ask for it by, and a `wording` with `*` where the ingredients go. `min_share` is the percent that they need together, leaving out plain water. Optionally, `min_share_with_water` is the same of the whole batch, `min_share_each` is for each one without water, and `"heaviest_first": false` lets them come in any order. |
| A rule's `species` | The rule applies to this species alone, or to all if it's missing or `null`. |

## What's refused
Refused input gets a reason and no verdicts. A value that's exactly on a limit is accepted.

**A file** is refused if it has an unknown or repeated field, a value of the wrong kind, a number that's out of range or has too many decimal places, or a name with nothing visible.

**A recipe** is refused in these cases:
- Its weights don't sum exactly to the batch weight.
- A nutrient in an analysis has no unit, or weighs more than that ingredient's dry matter.
- Its plain water has energy or nutrients, or an ingredient with more than 96% moisture, such as a broth, has a `counts_as`.
- The cooked food has no dry matter, or less of it than of some known nutrient, whether or not a profile limits that one.
- The cooked food's energy is known, and is outside 1,000 to 10,000 kcal per kg dry weight. That catches energy that's given per 100 g.
- It has a second spelling of a `counts_as`, or of a nutrient anywhere among its units, analyses and cooking losses.

**A market** is refused in these cases:
- A profile has no limits, or a limit has no bound or has its minimum above its maximum.
- A life stage is called "all", "all stages" or "all life stages".
- It repeats a style, a wording or one species' life stage, or has a second spelling of one of those or of a species.

A **second spelling** differs only in case, spacing, invisible or control characters, or how an accent is encoded. I, İ, ı and i are one letter, and accents on Greek letters are ignored. Other accents tell names apart.

**A check** is refused in these cases:
- The market lists its species, and the recipe, a profile or a naming rule is for another. That goes even for a label with only a name.
- It needs a profile or a style that the market doesn't have for the recipe's species.
- An option with a value is repeated, apart from `--named`. Check a second stage or style in a call of its own.
- `--against` or `--vary` doesn't name exactly one ingredient, or there's no other ingredient to vary.

## What isn't caught
- Any other wrong figure is believed. So is a `counts_as`, and so is a species in a market with no list, where all stages for `dog` skips a profile for `dogs`.
- A real misspelling, or another way of typing a name, such as `Ca` for `calcium` or `bœuf` for `boeuf`, is a different name.
- Under `rest_is_zero`, a forgotten figure is 0.
- A cooking loss for some other nutrient, with no unit, is ignored.
- Each nutrient is checked against the dry matter alone, and not if it's in IU. One unknown value turns off that nutrient's check in the cooked food.
- Two styles with different ingredients can give the same words, each with its own verdict. For example, `*` with "chicken meal" reads like `* meal` with "chicken".

## The library
The library is for modules in src/, and isn't a package that other projects can add. It reads no files and prints nothing. Its three entry points return as data what the commands print: [`check_label`](src/labels.stet) for `label`, [`assess`](src/assessments.stet) for `report`, and [`adjust`](src/adjustments.stet). `nutrition.restate` gives one nutrient as an exact fraction.

```stet
import json
import ./labels { Label, NameClaim, check_label }
import ./markets { Market }
import ./recipe { Batch, Recipe }

pub fn is_chicken_dinner_for_puppies(recipe_json: Str, market_json: Str) -> Bool {
  batch = Batch(json.decode_strict<Recipe>(recipe_json))  // Fails if the recipe is refused.
  market = json.decode_strict<Market>(market_json)
  label = Label {
    name: NameClaim { style: "dinner", named: ["chicken"] },
    complete_for: :stage("puppy"),
  }

  check_label(batch, market, label).is_permitted()
}
```

## What's proved
`stet prove` shows that these hold for every input, with no rounding. They take the figures and names of accepted files as true. All but the last are about the library's answers, and not about reading the files or printing.
- **[Recipes](src/recipe_rules.stet).** A recipe is refused in exactly the six cases above, and only an accepted one gets a verdict.
- **[Life stages](src/nutrient_rules.stet).** A life stage is permitted exactly when the cooked food meets all of its limits, and all stages exactly when every one is. A blocked stage lists exactly the limits that it misses, each with a true reason. An unknown value or loss never lets a limit pass.
- **[Names](src/name_rules.stet).** A name is permitted exactly when its ingredients are present, have the rule's shares, and are in order if the rule asks. Each reason for blocking it is true. Every absent ingredient is listed, and if there's none, so is every short share and every pair of neighbours that's out of order.
- **[Labels and reports](src/label_rules.stet).** `check_label` gives a verdict on each claim, and permits the label exactly when they all pass. `assess` gives one on each life stage of the species, and on each `counts_as` under each rule for that species, and no others. Both fail in just the first two cases of a refused check, and `adjust` in those and the last.
- **[Ranges](src/adjust_rules.stet).** `adjust` answers for just the ingredients that it's asked to vary. A tried weight gets the label permitted exactly if it's in the range, and both ends are tried weights. If there's no range, the same is true of the one that's given for the smallest step.
- **[Reasons for no range](src/adjust_rules.stet).** Each is true of one of the label's requirements, and so is each unknown that it names. They list every requirement that no tried weight meets, or else two that can't be met together. A name's shares and order may be left out if one of its ingredients is always absent.
- **[Spelling](src/guarantees.stet).** A second spelling never leaves a life stage out of an all-stages claim, an ingredient out of a permitted name's weights, or a figure or a loss out of a limit that passes.
- **[Water](src/water_guarantees.stet).** Accepted recipes that differ only in their plain water get the same verdicts on limits and life stages, and have the same shares without water. More of it never earns a name, and only loses one whose rule has a `min_share_with_water`. It never gets a recipe refused, if the batch weight goes up by as much. Water that's soaked into an ingredient changes no life stage's verdict, if the analysis gives the same totals and the recipe is still accepted.
- **[Zeros](src/zero_guarantees.stet).** A recipe that uses `rest_is_zero` is accepted exactly if the one with those zeros written out is. The two have the same figures, unknowns, missed limits, permitted labels and ranges.
- **Panics.** `Batch.new`, `assess` and `check_label` never panic, short of running out of memory. That isn't proved of `adjust`.
- **[The command](src/main.stet).** Once the options are read, `label` only exits with 0 if every claim in them was checked and permitted. `adjust` chooses its exit code by whether the answers that it prints have a range. The word "permitted" or "blocked" is always the library's verdict, and a blocked claim always has a reason under it.

## What's only tested
`stet test --scripts` checks the rest on examples and generated inputs:
- The files and options are read rightly and passed to the library, and the other exit codes are right.
- Files and markets are refused as above. Those checks run whenever such a value is made, so code that builds a bad one panics.
- The right names are taken for second spellings, and each refusal gives the right reason.
- The rest of the printed text is right, including its order, its rounding and the table of nutrients. A nutrient's name can't pass for a verdict.
- `adjust` gives the right verdicts beyond a range, and the two requirements that clash the most. A reason names all of its unknowns, and absence is all that's said of a name.
- Leaving out zeros changes nothing else in an answer, such as its reasons or its text.

The tests also compare the verdicts and ranges with plain models on generated recipes, and with Python's exact fractions on large ones.

## Speed
With 60 nutrients, a report on 10,000 ingredients takes about 1.7 s. `adjust` without `--vary` takes 0.2 s for 50 ingredients and 360 bounds, at any step. That grows with the square of the number of ingredients, to about a minute for 1,000.
