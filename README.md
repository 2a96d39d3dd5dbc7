# Pet food label claims

A Stet library, with a small command, that checks a pet food recipe against a market's nutrient profiles and naming rules. It says which life stages and names the label may claim, and which nutrient or ingredient blocks each of the others. It also finds the weights that would get a label permitted. The market's tables are input. Those in sample/ are an illustration, and aren't any regulator's.

## The command
`stet build` writes it to tmp/main.

    $ tmp/main label sample/recipe.json sample/market.json --named chicken --style dinner --stage puppy
    The label is permitted
      permitted  "chicken dinner"
      permitted  complete for puppy

    $ tmp/main label sample/recipe.json sample/market.json --all-stages
    The label is blocked
      permitted  complete for adult
      permitted  complete for puppy
      blocked    complete for large-breed puppy
                 - calcium is 19.695 g per kg dry weight, above the maximum of 18
                 - DHA can't be stated in mg per 1000 kcal: DHA is unknown in chicken liver

Repeat `--named` for a name with several ingredients. A second `--stage` or `--style` is refused, so check each in its own call. To get each nutrient by dry weight and by energy, with a verdict on every life stage and every one-ingredient name ([sample/report.txt](sample/report.txt)):

    $ tmp/main report sample/recipe.json sample/market.json

To find the weights that get a label permitted, give `adjust` the options of `label`, and an ingredient to make up the difference:

    $ tmp/main adjust sample/recipe.json sample/market.json --stage "large-breed puppy" --against "chicken liver" --step 1
    chicken thigh: no weight passes
      - the large-breed puppy maximum for calcium of 18 g per kg dry weight is met by no tried weight
    brown rice: 180 to 180 kg, with 0 to 0 kg of chicken liver
    salmon oil: 68 to 68 kg, with 0 to 0 kg of chicken liver
    mineral and vitamin mix: no weight passes
      - the large-breed puppy minimum for DHA of 100 mg per 1000 kcal needs at least 82 kg (DHA is unknown in chicken liver)
      - the large-breed puppy maximum for calcium of 18 g per kg dry weight allows at most 19 kg
    water: no weight passes
      - the large-breed puppy minimum for DHA of 100 mg per 1000 kcal needs at least 470 kg (DHA is unknown in chicken liver)
      - the large-breed puppy maximum for calcium of 18 g per kg dry weight allows at most 304 kg

Weight moves between each other ingredient in turn and the `--against` one. Their total stays the same, as does all the rest, and no file is changed. The varied ingredient is tried at each multiple of `--step` (0.001 kg by default), from 0 up to that total. One at 0 kg is left out of the recipe, and a recipe that would be refused doesn't pass.
- `--vary INGREDIENT` varies just that one, and follows its range with what `label` says one step below and one step above it.
- If no weight passes, the reasons are every requirement that no tried weight meets. If each can be met alone, they're two that clash: the one that needs the most of the varied ingredient, and the one that allows the least.
- If the smallest step would find a range, a line after the reasons gives it, as in "a step of 0.000001 kg finds 0.000127 to 0.000893 kg". That doesn't count as a range for the exit code.
- `--against` and `--vary` each take the exact `name` of one ingredient alone, and not what it counts as.

The command exits with 0 for a report, a permitted label or any range, 1 for a blocked label or no range, 2 for bad input, and 3 if the output couldn't be written.

## The input
Both files are JSON. Percents may have four decimal places, and other numbers six.

| [A recipe](sample/recipe.json) | |
|-|-|
| `species` | Chooses the market's profiles. |
| `batch_kg` | The weight at mixing. |
| `units` | The unit of each nutrient in the analyses: `g`, `mg`, `mcg` or `IU`. |
| `ingredients` | Each has a `name`, `kg` and `moisture` (percent), and `kcal` and `nutrients` per kg as weighed. `counts_as` is what a product name may call it. Plain water has a moisture of 100, and needs no analysis. `rest_is_zero` lets an analysis leave out its zeros. |
| `cooking_losses` | The percent that cooking removes of the `water`, `dry_matter`, `energy` and each of the `nutrients`. |

Energy, a nutrient or the loss of either is unknown if it's missing or `null`. That isn't the same as 0.

An ingredient with `"rest_is_zero": true` is read as having 0 of each nutrient in `units` that its `nutrients` leaves out, so that may be empty or missing:

    {"name": "limestone", "kg": 5, "moisture": 0, "kcal": 0,
     "nutrients": {"calcium": 380}, "rest_is_zero": true}

The field speaks for that ingredient's nutrients alone. One that's listed as `null` is still unknown, and so is a missing `kcal` or cooking loss. It's `false` by default, and any value but `true` or `false` is refused. It changes nothing on plain water. In code, it's the `Ingredient`'s field of the same name.

| [A market](sample/market.json) | |
|-|-|
| `species` | Optionally, all of the market's species, as in `["dog", "cat"]`. One that's listed needn't have a profile. If it's missing or `null`, there's no list. |
| `profiles` | Each has a `species`, a `life_stage` and `limits`. None may be called "all life stages", since that claim needs every profile. |
| A limit | A `nutrient` and its `unit`, a `min`, a `max` or both, and what they're `per`: `"kg dry weight"`, `"1000 kcal"`, or for a ratio `{"nutrient": ["phosphorus", "g"]}`. |
| `naming_rules` | Each has a `style` to ask for it by, and a `wording` of its own, with `*` where the ingredients go. `min_share` is the percent that they need together, leaving out plain water. Optionally, `min_share_with_water` is the same of the whole batch, `min_share_each` is for each one without water, and `"heaviest_first": false` lets them come in any order. |
| A rule's `species` | Optionally, the one species that the rule applies to. For any other, `report` leaves it out, and asking for its style is an error. If it's missing or `null`, the rule applies to all. Styles and wordings are unique across the whole market. |

## Slips that are refused
Each of these gets exit code 2, a reason and no verdicts, and the library refuses it too. A value that's exactly on a limit is accepted.
- **Energy in the wrong unit.** The cooked food has less than 1,000 or more than 10,000 kcal per kg dry weight. If its energy is unknown, this isn't checked, and limits by energy are blocked.
- **A food that can't exist.** After cooking it has no dry matter, as with plain water alone, or a known nutrient weighs more than the dry matter, whether or not a profile limits it. Each nutrient is taken alone. Those that are unknown or in IU aren't checked.
- **Broth as meat.** An ingredient with more than 96% moisture has a `counts_as`. Without one, broth is an ordinary ingredient, and isn't plain water.
- **A misspelled species.** The market lists its species, and a profile's, a naming rule's or the recipe's isn't exactly one of them. That goes even for a label with only a name.
- **A second spelling.** A recipe spells one `counts_as` in two ways, or one nutrient anywhere among its units, analyses and cooking losses. Or a market does so with a species, one species' life stage, a style or a wording. Two spellings differ only in case, spacing, invisible or control characters, or how an accent is encoded. I, İ, ı and i are one letter, and accents on Greek letters are ignored. Other accents tell names apart.
- **A blank name.** It has nothing visible.

## What isn't caught
- Any other wrong figure is believed. So is a `counts_as`, and so is a species in a market with no list, where all stages for `dog` skips a profile for `dogs`.
- Other ways of typing a name, such as `Ca` for `calcium` or `bœuf` for `boeuf`, are different names.
- Under `rest_is_zero`, a forgotten figure is 0.
- A cooking loss for some other nutrient, with no unit, is ignored.
- Only a known nutrient is checked against the dry matter. One unknown value turns off that nutrient's check in the cooked food.
- Two styles with different ingredients can give the same words, each with its own verdict. For example, `*` with "chicken meal" reads like `* meal` with "chicken".

## The library
Its entry points are in [src/labels.stet](src/labels.stet). It reads no files and prints nothing. From a module in src/:

```stet
import json
import ./labels { Label, Market, NameClaim }
import ./recipe { Batch, Recipe }

pub fn is_chicken_dinner_for_puppies(recipe_json: Str, market_json: Str) -> Bool {
  batch = Batch(json.decode_strict<Recipe>(recipe_json))  // Fails if the recipe doesn't add up.
  market = json.decode_strict<Market>(market_json)
  label = Label {
    name: NameClaim { style: "dinner", named: ["chicken"] },
    complete_for: :stage("puppy"),
  }

  labels.check_label(batch, market, label).is_permitted()
}
```

`labels.assess` gives the report's verdicts, each with its `blockers` as data. `nutrition.restate` gives one nutrient as an exact fraction. `adjustments.adjust(batch, market, label, Request { against: "brown rice" })`, in [src/adjustments.stet](src/adjustments.stet), gives each range, or the reasons for having none and any range at the smallest step, as data.

## What's proved
These hold for every input, in exact arithmetic. They take the figures and names of accepted files as true. Apart from the last group, they're about the library's answers, and not about reading the files or printing. `Batch.new`, `assess` and `check_label` are also proved never to panic, short of running out of memory.

**Recipes** ([src/recipe_rules.stet](src/recipe_rules.stet))
- Only an accepted recipe can be assessed, and a recipe is accepted exactly when all of these hold:
  - Its weights sum to the batch weight.
  - Each nutrient in an analysis has a unit, and weighs no more than that ingredient's dry matter.
  - Its plain water holds nothing, and nothing with more than 96% moisture has a `counts_as`.
  - Each `counts_as` is spelled one way, and so is each nutrient among the units, analyses and cooking losses (see Spelling, below).
  - The cooked food has dry matter, and no known nutrient outweighs it.
  - The cooked food's energy, if it's known, is 1,000 to 10,000 kcal per kg dry weight.

**Life stages** ([src/nutrient_rules.stet](src/nutrient_rules.stet))
- A life stage is permitted exactly when the cooked food meets all of its minimums, maximums and ratios, with no rounding.
- Its blockers are exactly the limits that it misses, and each one's reason is true: the figure and the bound, or why there's no figure. A list of ingredients with an unknown value has all of them, and no others.
- An all-stages claim passes exactly when the species has life stages listed, and every one passes.
- A life stage is never permitted if a value or a cooking loss that one of its limits needs is unknown. Plain water's values are always taken as 0. A nutrient that any other ingredient leaves out is unknown, unless that ingredient has `rest_is_zero`, and a `null` is unknown even then.

**Names** ([src/name_rules.stet](src/name_rules.stet))
- A name is permitted exactly when its ingredients are present, have the rule's shares, and are in order if the rule asks.
- Each blocker is true of the ingredients that it names, with the right share and minimum. Every absent ingredient is listed. If none is absent, so is every share that's short and every pair of neighbours that's out of order.

**Assessments and labels** ([src/labels.stet](src/labels.stet))
- `assess` gives a verdict on each life stage of the species, and on each `counts_as` under each naming rule that applies to it, and no others.
- `check_label` gives one for each claim on the label, and permits it exactly when all of them pass.
- Both fail if the market lists its species, and a profile, a naming rule or the recipe is for another. Otherwise they only fail if it has no profile or naming rule for what they need, for the recipe's species.

**Adjusting** ([src/adjust_rules.stet](src/adjust_rules.stet), [src/guarantees.stet](src/guarantees.stet))
- At each tried weight in a range, the recipe is accepted and `check_label` permits the label. At any other tried weight, or at all of them if there's no range, it's refused or blocked. Both ends of a range are tried weights, and the other ingredient has the rest of the pair's total.
- Each reason for having no range is about one of the label's requirements, and is true: no tried weight meets it, or its weight is the least or the greatest tried one that does. Each unknown that it names is real, and is needed by that limit.
- The reasons list every requirement that no tried weight meets. If each can be met alone, they give two that can't be met together. A name's shares and order may be left out if one of its ingredients is always absent.
- If there's no range, but some weight would get the label permitted at the smallest step, the answer has exactly those weights. If none would, it has none.
- `adjust` answers for just the ingredients that it's asked to vary. It fails in just three cases: `check_label` would fail, `against` or `vary` doesn't name exactly one ingredient, or there's nothing else to vary. It isn't proved never to panic.

**Slips** ([src/guarantees.stet](src/guarantees.stet))
- A food that gets a verdict has dry matter, and no nutrient is ever stated at more than 1,000 g per kg of it.
- A limit by energy only passes if the food has 1,000 to 10,000 kcal per kg dry weight.
- None of the weight that earns a name comes from an ingredient with more than 96% moisture.
- If a market lists its species, `assess` and `check_label` give no verdict while a profile, a naming rule or the recipe is for another.
- A food never gets a name from another species' rule. `assess` gives no verdict in that rule's style, and `check_label` and `adjust` fail if they're asked for it.

**Spelling** ([src/guarantees.stet](src/guarantees.stet))
- Two spellings that the program takes for one name never leave a life stage out of an all-stages claim, an ingredient out of a permitted name's weights, or a figure or a cooking loss out of a limit that passes. Which spellings those are is only tested.
- This doesn't cover a real misspelling, such as `dgo`, or another way of typing a name, such as `Ca`. That's taken for something else, unless it's a species that the market's list lacks.

**Water** ([src/water_guarantees.stet](src/water_guarantees.stet))
- Two accepted recipes that differ only in their plain water, on any number of lines, get the same verdict on each limit, each life stage and all stages. They have the same shares without water.
- More plain water never earns a name, and only loses one whose rule has a `min_share_with_water`.
- A recipe is still accepted after water is added to a line of plain water, or as a new line with no analysis, if its batch weight goes up by as much.
- Water that's soaked into an ingredient never changes a life stage's verdict, if both recipes are accepted and the new analysis gives exactly the same totals. It does count toward that ingredient's share.

**Zeros that are left out** ([src/zero_guarantees.stet](src/zero_guarantees.stet))
- A recipe that uses `rest_is_zero` is accepted exactly if the one with those zeros written out is. The two have the same figures and the same unknowns, miss the same limits, and get the same labels permitted.
- For each pair of ingredients, `adjust` gives both the same range, or gives neither one.

**The command** ([src/main.stet](src/main.stet), [src/report.stet](src/report.stet))
- Once the options are read, `label` only exits with 0 if every claim in them was checked, and the label is permitted.
- `adjust` exits with 0 exactly if it finds a range. It's proved that the right code is chosen for the answers that are printed. Passing the options to the library, and exiting with that code, are only tested.
- The word "permitted" or "blocked" is the library's verdict, for the label, a name, a life stage and all life stages. A blocked name or life stage always has a reason under it, as does the line for all life stages.

## What's only tested
- Reading the JSON and the options. That includes refusing a second `--stage` or `--style`, and that the files which were named are the ones that are checked.
- The rest of the printed text: that each verdict is printed, in order and beside its own subject, the product's name, the wording and rounding of the reasons, which nutrients the line for all life stages names, the table of nutrients, and the cooked weight and moisture.
- For `adjust`: its printed lines and their order, including the one about the smallest step, the verdicts on the weights beyond a range, that two clashing requirements are the ones that need the most and allow the least, that a reason names all of its unknowns, and that absence is all that's said of a name.
- That leaving out zeros changes nothing else in an answer, such as which reason is given, or the printed text. Whole answers are compared on generated recipes.
- That a market can't list one life stage or one wording twice, or call a life stage "all life stages", and that a nutrient's name can't pass for a verdict.
- The other exit codes, and the reason that's given for refusing a recipe or a species, with its figure or name.

The verdicts, both as data and as printed, are also compared with a plain model on generated recipes, and the printed ones with Python's fractions on a recipe of 1,000 ingredients. That report takes 0.2 s, and one of 10,000 ingredients takes 5 s.

`adjust` is compared with trying every weight on generated recipes, and with Python's fractions on fifty ingredients and 360 bounds at the smallest step. That takes 0.2 s. The step doesn't affect the time, but without `--vary` it grows with the square of the number of ingredients, to about a minute for 1,000.

## What's checked at run time
The ranges of numbers, that names aren't blank, and the rules on a market's tables, such as that each species is spelled one way. JSON that breaks one is refused, and code that builds such a value panics.
