# Pet food label claims

A Stet library, with a small command, that checks a pet food recipe against a market's nutrient profiles and naming rules. It says which life stages and names the label may claim, and which nutrient or ingredient blocks each of the others. The market's tables are input. Those in sample/ are an illustration, and aren't any regulator's.

## The command
`stet build` writes it to tmp/main.

    $ tmp/main label sample/recipe.json sample/market.json --named chicken --style dinner --stage puppy
    The label is permitted
      permitted  "chicken dinner"
      permitted  complete for puppy

    $ tmp/main label sample/recipe.json sample/market.json --all-stages
    The label is blocked
      permitted  complete for adult
      permitted  complete for puppy
      blocked    complete for large-breed puppy
                 - calcium is 19.695 g per kg dry weight, above the maximum of 18
                 - DHA can't be stated in mg per 1000 kcal: DHA is unknown in chicken liver

Repeat `--named` for a name with several ingredients. To get each nutrient by dry weight and by energy, with a verdict on every life stage and every one-ingredient name ([sample/report.txt](sample/report.txt)):

    $ tmp/main report sample/recipe.json sample/market.json

It exits with 0 for a report or a permitted label, 1 for a blocked label, 2 for bad input, and 3 if the output couldn't be written.

## The input
Both files are JSON. Percents may have four decimal places, and other numbers six.

| [A recipe](sample/recipe.json) | |
|-|-|
| `species` | Chooses the market's profiles. |
| `batch_kg` | The weight at mixing. |
| `units` | The unit of each nutrient in the analyses: `g`, `mg`, `mcg` or `IU`. |
| `ingredients` | Each has a `name`, `kg` and `moisture` (percent), and `kcal` and `nutrients` per kg as weighed. `counts_as` is what a product name may call it. Plain water has a moisture of 100, and needs no analysis. |
| `cooking_losses` | The percent that cooking removes of the `water`, `dry_matter`, `energy` and each of the `nutrients`. |

Energy, a nutrient or the loss of either is unknown if it's missing or `null`. That isn't the same as 0.

| [A market](sample/market.json) | |
|-|-|
| `profiles` | Each has a `species`, a `life_stage` and `limits`. |
| A limit | A `nutrient` and its `unit`, a `min`, a `max` or both, and what they're `per`: `"kg dry weight"`, `"1000 kcal"`, or for a ratio `{"nutrient": ["phosphorus", "g"]}`. |
| `naming_rules` | Each has a `style` to ask for it by, and a `wording` with `*` where the ingredients go. `min_share` is the percent that they need together, leaving out plain water. Optionally, `min_share_with_water` is the same of the whole batch, `min_share_each` is for each one without water, and `"heaviest_first": false` lets them come in any order. |

## The library
Its entry points are in [src/labels.stet](src/labels.stet). It reads no files and prints nothing. From a module in src/:

```stet
import json
import ./labels { Label, Market, NameClaim }
import ./recipe { Batch, Recipe }

pub fn is_chicken_dinner_for_puppies(recipe_json: Str, market_json: Str) -> Bool {
  batch = Batch(json.decode_strict<Recipe>(recipe_json))  // Fails if the recipe doesn't add up.
  market = json.decode_strict<Market>(market_json)
  label = Label {
    name: NameClaim { style: "dinner", named: ["chicken"] },
    complete_for: :stage("puppy"),
  }

  labels.check_label(batch, market, label).is_permitted()
}
```

`labels.assess` gives the report's verdicts, each with its `blockers` as data. `nutrition.restate` gives one nutrient as an exact fraction.

## What's proved
For every call of the library that returns:
- A life stage is permitted exactly when the cooked food meets all of its minimums, maximums and ratios, with no rounding. Its blockers are exactly the limits that it misses. [src/nutrient_rules.stet](src/nutrient_rules.stet) defines meeting one.
- An all-stages claim passes exactly when the species has life stages listed, and every one passes.
- Adding plain water never changes the verdict on a nutrient limit or a life stage.
- A life stage is never permitted if a value or a cooking loss that one of its limits needs is unknown.
- In any batch that's assessed, the ingredient weights sum exactly to the batch weight.
- A name is permitted exactly when its ingredients are present, have the rule's shares, and are in order if the rule asks. [src/name_rules.stet](src/name_rules.stet) defines that.
- A label is permitted exactly when both its name and its life stages are.

## What's only tested
- Reading the JSON and the options, the printed text, and the exit codes.
- That a valid recipe is accepted, and that one with an impossible analysis is refused.
- The details in a blocker: its figure, why a value is unknown, and which ingredient blocks a name.
- That the report tries every one-ingredient name, and the cooked weight and moisture that it prints.

The verdicts are also compared with a plain model on generated recipes, and with Python's fractions on one of 1,000 ingredients. That report takes 0.2 s, and one of 10,000 ingredients takes 5 s.

The ranges of numbers and the rules on a market's tables are checked at run time. JSON that breaks one is refused, and code that builds such a value panics.
