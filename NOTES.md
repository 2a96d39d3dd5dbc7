# Notes

## Open questions about the spec
SPEC.md is a brief, so these were decided here. In 1 to 5, the choice is the one that permits fewer claims. In 6 to 9, wrong input can get a label permitted.

1. **May a minimum pass on the known ingredients alone, when another ingredient's value is unknown?** No. One unknown value blocks every limit that needs it. A true zero has to be written as 0.
2. **Is a cooking loss that isn't listed zero?** No, it's unknown, and so is that nutrient. An uncooked food lists its losses as 0.
3. **If a profile limits a nutrient both by dry weight and by energy, is either enough?** No, every listed limit has to pass. A market that accepts either needs two market files.
4. **Which life stages are "listed"?** All that the market's table has for the recipe's species. If it has none, the check is refused, so that "all stages" can't pass with nothing tested.
5. **Are the batch weight and the shares taken before or after cooking?** Before, at mixing.
6. **What is plain water?** An ingredient with 100% moisture. A broth or a soaked grain is an ordinary ingredient, but see rule 11.
7. **Should a recipe's figures be checked against each other?** Yes, by rule 10.
8. **Should names be checked against a list?** Only species, by rule 12.
9. **Is a `null` bound unknown, as a `null` nutrient is?** No, `"max": null` means that there's no maximum. The alternative is to refuse it.
10. **Do other projects need to import the library?** It's taken that they don't. Modules in src/ can call it, but `stet add` refuses the folder. Making it a package would move the library and the command.

## Rules that must always hold
1. A food is called complete for a life stage exactly when, after cooking, it meets every minimum, maximum and ratio of that stage. Rounding never decides.
2. An all-stages claim passes only if every listed life stage passes.
3. Adding plain water never changes a dry-weight verdict or a share without water, and never earns a name. The recipe is still accepted if its batch weight goes up by as much.
4. Ingredient weights sum exactly to the batch weight, or the recipe is refused.
5. An unknown nutrient value never supports a claim.
6. A food is never named after an ingredient that it lacks, or has less of than the naming rule asks.
7. Every claim that's blocked says which nutrient or ingredient blocks it, and what it says is true.
8. Every claim that the command is given is checked, or the call is refused.
9. A name's case or spacing never hides a life stage or an ingredient from a verdict.
10. No verdict is given on a cooked food that has no dry matter, more of a nutrient than dry matter, or a known energy outside 1,000 to 10,000 kcal per kg dry weight. Rounding never decides.
11. An ingredient with more than 96% moisture never earns a name.
12. In a market that lists its species, no profile is for a species outside the list, or the market is refused.

## Other rules
- A value that equals a minimum or a maximum passes. Named ingredients of equal weight may come in either order.
- Masses convert between g, mg and mcg. IU never converts to or from a mass, so such a limit is blocked.
- A ratio to a nutrient that the food has none of is blocked, even if it's only a minimum.
- Energy comes from the analyses, and is never estimated from protein and fat.
- Plain water holds nothing, even where its analysis says `null`.
- Names of nutrients, species, stages, styles and ingredients match exactly, including their case. So a file is refused if it spells one species, one species' life stage, one style or one `counts_as` in two ways that differ only in case, spacing, invisible characters or how an accent is encoded.
- An ingredient counts as at most one thing, and ingredients that count as the same thing add up. A name can't list one twice.
- If a named ingredient is absent, the name's blockers list only what's absent, and not the shares or the order.
- A rule with a minimum share of 0, as for a flavour, still needs the ingredient to be present.
- A recipe is refused if an ingredient has more of one nutrient than it has dry matter, if a nutrient has no unit, or if plain water has energy, nutrients or a `counts_as`.
- A market is refused if a profile has no limits, a limit has no bound or a minimum above its maximum, or a life stage, a style or a wording is listed twice. It's also refused if a life stage is called "all", "all stages" or "all life stages".
- A file is refused if it has an unknown or repeated field, a blank name, or a number with too many decimal places.
- Asking for a life stage or a style that the market doesn't list is an error, and not a blocked label.
- In the report's table, a nutrient's name is put in quotes if it ends with a space or doesn't start with a visible letter or digit, so that its row can't pass for a verdict.
- Figures are printed to three decimal places, or six below 1. A blocker's or a refusal's is rounded away from the bound that it misses.
