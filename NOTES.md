# Notes

## Open questions about the spec
None.

## Rules that must always hold
1. A food is called complete for a life stage exactly when, after cooking, it meets every minimum, maximum and ratio of that stage. Rounding never decides.
2. An all-stages claim passes only if every listed life stage passes.
3. Adding plain water never changes a dry-weight verdict or a share without water, and never earns a name. The recipe is still accepted if its batch weight goes up by as much.
4. Ingredient weights sum exactly to the batch weight, or the recipe is refused.
5. An unknown nutrient value never supports a claim. A nutrient that an ingredient leaves out is unknown, unless that ingredient itself has `rest_is_zero`. Then it's 0, and every answer is the same as with the 0 written out.
6. A food is never named after an ingredient that it lacks, or has less of than the naming rule asks. No name comes from an ingredient with more than 96% moisture, or from another species' rule.
7. Every claim that's blocked says which nutrient or ingredient blocks it. Those reasons are true, and so are the ones that `adjust` gives for having no range.
8. Every claim that the command is given is checked, or the call is refused.
9. A second spelling never hides a nutrient's figure, an ingredient or a life stage from a verdict.
10. No verdict is given on a cooked food that has no dry matter, more of a known nutrient than dry matter, or a known energy outside 1,000 to 10,000 kcal per kg dry weight. Rounding never decides.
11. In a market that lists its species, no profile or naming rule is for a species outside the list, or the market is refused.
12. `label` permits the label at every tried weight in a range that `adjust` gives, and at no other tried weight. "No weight passes" means that no tried weight does, and if one would pass at the smallest step, `adjust` says so. Rounding never decides.

## Other rules
These are the ones that neither SPEC.md nor README.md gives.

**Limits**
- A value that equals a minimum or a maximum passes. A `null` bound is no bound.
- One unknown value blocks even a minimum that the other ingredients meet alone.
- A nutrient that's limited both by dry weight and by energy has to pass both. A market that accepts either needs two market files.
- Masses convert between g, mg and mcg. IU never converts to or from a mass, so such a limit is blocked.
- A ratio to a nutrient that the food has none of is blocked, even if it's only a minimum.

**Product names**
- An ingredient counts as at most one thing, and ingredients that count as the same thing add up. A name can't list one twice.
- Named ingredients of equal weight may come in either order.
- A name with one ingredient has one share without water, which has to reach the higher of `min_share` and `min_share_each`.
- If a named ingredient is absent, the name's blockers list only what's absent, and not the shares or the order.

**Spelling and species**
- Names of nutrients, species, stages, styles and ingredients match exactly, including their case. A market's nutrients aren't checked for second spellings, so a limit on one that the recipe spells another way is blocked, as it has no analysis.
- The invisible characters are white space, control characters and those that Unicode lets a font ignore. Any other is visible, even the Braille pattern with no dots.
- Every mark on a Greek letter is taken for an accent, except the iota subscript, which reads as the iota that it is in capitals.
- A market's list of species may repeat one. An empty list is still a list, so every recipe is refused under it. With no list, a naming rule may be for a species that has no profile.

**Printing**
- Figures are printed to three decimal places, or six below 1. A blocker's or a refusal's is rounded away from the bound that it misses.
- In the report's table, a nutrient's name is put in quotes if it ends with a space or doesn't start with a visible letter or digit, so that its row can't pass for a verdict. `adjust` prints an ingredient's name with no quotes, but replaces its control characters.
- Under all life stages, the report names what blocks each stage: the nutrient of a missed bound, and for a limit that can't be stated, the nutrient or "energy" that its reason gives after the colon. Each comes once, in the order of the limits.

**Adjusting**
- In the reasons, each requirement is judged alone. So a weight can meet a minimum, a share or an order even though the recipe would be refused there, or a named ingredient is absent.
- A reason about a minimum or a maximum names every value and loss that it needs and that's unknown at some tried weight, even if it would be missed anyway. A nutrient that isn't in the recipe's `units` is unknown even in an ingredient with `rest_is_zero`.
- A step is read like a number in a file, so zeros after its sixth decimal place are allowed. If it's larger than the pair's total, only 0 kg is tried.
- Without `--vary`, two other ingredients with one name each get an answer.
