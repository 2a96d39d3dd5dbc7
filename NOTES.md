# Notes

## Open questions about the spec
None.

## Rules that must always hold
1. A food is called complete for a life stage exactly when, after cooking, it meets every minimum, maximum and ratio of that stage. Rounding never decides.
2. An all-stages claim passes only if every listed life stage passes.
3. Adding plain water never changes a dry-weight verdict or a share without water, and never earns a name. The recipe is still accepted if its batch weight goes up by as much.
4. Ingredient weights sum exactly to the batch weight, or the recipe is refused.
5. An unknown nutrient value never supports a claim. Under `rest_is_zero`, a forgotten figure is 0, and isn't unknown.
6. A food is never named after an ingredient that it lacks, or has less of than the naming rule asks.
7. Every claim that's blocked says which nutrient or ingredient blocks it, and what it says is true.
8. Every claim that the command is given is checked, or the call is refused.
9. A second spelling never hides a nutrient's figure, an ingredient or a life stage from a verdict. Other ways of typing a name, such as `Ca` for `calcium`, are different names.
10. No verdict is given on a cooked food that has no dry matter, more of a known nutrient than dry matter, or a known energy outside 1,000 to 10,000 kcal per kg dry weight. Rounding never decides.
11. An ingredient with more than 96% moisture never earns a name.
12. In a market that lists its species, no profile or naming rule is for a species outside the list, or the market is refused.
13. `label` permits the label at every tried weight in a range that `adjust` gives, and at no other tried weight. "No weight passes" means that no tried weight does. Rounding never decides.
14. Each reason that `adjust` gives for having no range is true.
15. A recipe that leaves out its zeros with `rest_is_zero` gets the same answers as one with those zeros written out.
16. `rest_is_zero` speaks for its own ingredient alone. Where it's `false` or missing, a nutrient that's left out is unknown.
17. A food never gets a name from another species' rule.
18. If a weight would pass at the smallest step, `adjust` gives a range or says so.

## Other rules
- One unknown value blocks every limit that needs it, even a minimum that the other ingredients meet alone. A true zero has to be written as 0, or for a nutrient, left out under `rest_is_zero`.
- A nutrient that's listed as `null` is unknown even under `rest_is_zero`, and so is a missing `kcal` or cooking loss.
- `rest_is_zero` covers just the nutrients in the recipe's `units`, since no other could be written out as 0. Any other is unknown in that ingredient too, and `adjust`'s reasons say so.
- `"rest_is_zero": null` is refused, like any other value but `true` and `false`.
- A cooking loss that isn't listed makes that nutrient unknown. An uncooked food lists its losses as 0.
- Every listed limit has to pass, even if a nutrient is limited both by dry weight and by energy. A market that accepts either needs two market files.
- "All stages" is every profile that the market has for the recipe's species. If it has none, the check is refused.
- The batch weight and the shares are taken at mixing, before cooking.
- Only an ingredient with 100% moisture is plain water. All the weight of any other, such as a broth or a soaked grain, counts in the shares without water.
- A `null` bound is no bound, so `"max": null` means that there's no maximum.
- The library is for modules in src/. It isn't a package that other projects can add.
- A value that equals a minimum or a maximum passes. Named ingredients of equal weight may come in either order.
- Masses convert between g, mg and mcg. IU never converts to or from a mass, so such a limit is blocked.
- A ratio to a nutrient that the food has none of is blocked, even if it's only a minimum.
- Energy comes from the analyses, and is never estimated from protein and fat.
- Plain water holds nothing, even where its analysis says `null`.
- Names of nutrients, species, stages, styles and ingredients match exactly, including their case. So a file is refused if it spells one of a recipe's nutrients, one species, one species' life stage, one style, one wording or one `counts_as` in two ways. README.md says what a second spelling is.
- The invisible characters are white space, control characters and those that Unicode lets a font ignore. Any other is visible, even the Braille pattern with no dots.
- Every mark on a Greek letter is taken for an accent, except the iota subscript, which reads as the iota that it is in capitals.
- A market's nutrients aren't checked for second spellings. A limit on one that the recipe spells another way is blocked, as it has no analysis.
- An ingredient counts as at most one thing, and ingredients that count as the same thing add up. A name can't list one twice.
- If a named ingredient is absent, the name's blockers list only what's absent, and not the shares or the order.
- A rule with a minimum share of 0, as for a flavour, still needs the ingredient to be present.
- A recipe is refused if an ingredient has more of one known nutrient than it has dry matter, if a nutrient in an analysis has no unit, or if plain water has energy, nutrients or a `counts_as`.
- A market is refused if a profile has no limits, a limit has no bound or a minimum above its maximum, or a life stage, a style or a wording is listed twice. It's also refused if a life stage is called "all", "all stages" or "all life stages".
- A market's list of species may repeat one. An empty list is still a list, so every recipe is refused under it.
- A file is refused if it has an unknown or repeated field, a blank name, or a number with too many decimal places.
- In a market with no list, a naming rule may be for a species that has no profile.
- Asking for a life stage or a style that the market doesn't list is an error, and not a blocked label.
- In the report's table, a nutrient's name is put in quotes if it ends with a space or doesn't start with a visible letter or digit, so that its row can't pass for a verdict.
- Under all life stages, the report names what blocks each stage: the nutrient of a missed bound, and for a limit that can't be stated, the nutrient or "energy" that its reason gives after the colon. Each comes once, in the order of the limits.
- Figures are printed to three decimal places, or six below 1. A blocker's or a refusal's is rounded away from the bound that it misses.
- In `adjust`'s reasons, each requirement is judged alone. So a weight can meet a minimum, a share or an order even though the recipe would be refused there, or a named ingredient is absent.
- A name with one ingredient has one share without water, which has to reach the higher of `min_share` and `min_share_each`.
- A reason about a minimum or a maximum names every value and loss that it needs and that's unknown at some tried weight, even if it would be missed anyway.
- A step that's larger than the pair's total is allowed, and only 0 kg is tried.
- Only the names given to `--against` and `--vary` have to be unique. Without `--vary`, two other ingredients with one name each get an answer.
- A step is read like a number in a file, so zeros after its sixth decimal place are allowed.
- `adjust` prints an ingredient's name as it's written, with no quotes, except that control characters are replaced.
