# Notes

## Open questions about the spec
SPEC.md is a brief, so these were decided here. Where there was a choice, it's the one that permits fewer claims.

1. **May a minimum pass on the known ingredients alone, when another ingredient's value is unknown?** No. One unknown value blocks every limit that needs it. A true zero has to be written as 0.
2. **Is a cooking loss that isn't listed zero?** No, it's unknown, and so is that nutrient. An uncooked food lists its losses as 0.
3. **If a profile limits a nutrient both by dry weight and by energy, is either enough?** No, every listed limit has to pass. A market that accepts either needs two market files.
4. **Which life stages are "listed"?** All that the market's table has for the recipe's species. If it has none, the check is refused, so that "all stages" can't pass with nothing tested.
5. **Are the batch weight and the shares taken before or after cooking?** Before, at mixing.
6. **What is plain water?** An ingredient with 100% moisture. A broth or a soaked grain is an ordinary ingredient, and all of its weight counts toward its share.

## Rules that must always hold
1. A food is called complete for a life stage exactly when, after cooking, it meets every minimum, maximum and ratio of that stage. Rounding never decides.
2. An all-stages claim passes only if every listed life stage passes.
3. Adding plain water never changes a dry-weight verdict.
4. Ingredient weights sum exactly to the batch weight, or the recipe is refused.
5. An unknown nutrient value never supports a claim.
6. A food is never named after an ingredient that it lacks, or has less of than the naming rule asks.
7. Every claim that's blocked says which nutrient or ingredient blocks it.
