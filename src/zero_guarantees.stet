// A recipe that leaves out its zeros is judged like one that writes them out.
import ./adjust_rules { Sweep, is_in_range, passes }
import ./adjustments { Adjustment, Request, adjust, sweep_of }
import ./label_rules { can_be_checked, has_name, has_stage }
import ./labels { Label, check_label }
import ./life_stages { Limit, Profile, check_stage }
import ./markets { Market }
import ./name_rules { named_weight, weight_with_water, weight_without_water }
import ./nutrient_rules {
  brings, content, is_analysed, is_complete, is_known, meets, stated_per_kg, unknown_in,
}
import ./nutrition { Measure, gaps_in, restate }
import ./recipe { Batch, Ingredient, Recipe, Unit }
import ./recipe_rules {
  fits_in_cooked_dry_matter, has_possible_analysis, is_acceptable, spells_each_counts_as_one_way,
}
import ./spelling { Name }

// `full` has no `rest_is_zero`. If `short` does, `full` has a 0 for each of the recipe's nutrients
// that `short` leaves out. Its figures may be in any order, and nothing else differs.
spec fn is_written_out(short: Ingredient, full: Ingredient, units: Map<Name, Unit>) -> Bool {
  identical(full, Ingredient { ..short, nutrients: full.nutrients, rest_is_zero: false })
    and every name: Text {
      if short.rest_is_zero and units.has(name) and not short.nutrients.has(name) {
        full.nutrients.get(name) is some(some(amount)) and amount == 0
      } else {
        full.nutrients.get(name) == short.nutrients.get(name)
      }
    }
}

spec fn are_written_out(short: [Ingredient], full: [Ingredient], units: Map<Name, Unit>) -> Bool {
  short.size == full.size
    and every at in 0..short.size { is_written_out(short[at], full[at], units) }
}

spec fn writes_out_zeros(short: Recipe, full: Recipe) -> Bool {
  identical(full, Recipe { ..short, ingredients: full.ingredients })
    and are_written_out(short.ingredients, full.ingredients, short.units)
}

proof fn the_analyses_agree(
  short: [Ingredient],
  full: [Ingredient],
  units: Map<Name, Unit>,
  measure: Measure,
) {
  require are_written_out(short, full, units)

  claim is_analysed(short, units, measure) == is_analysed(full, units, measure)
  claim unknown_in(short, units, measure) == unknown_in(full, units, measure)
  claim short.sum(each => brings(each, units, measure))
    == full.sum(each => brings(each, units, measure))

  if not short.is_empty() {
    last = short.size - 1
    the_analyses_agree(short[..last], full[..last], units, measure)
    prove stated_per_kg(short[last], units, measure) == stated_per_kg(full[last], units, measure)
  }
}

proof fn the_weights_agree(
  short: [Ingredient],
  full: [Ingredient],
  units: Map<Name, Unit>,
  named: [Name],
) {
  require are_written_out(short, full, units)

  claim named_weight(short, named) == named_weight(full, named)
  claim weight_without_water(short) == weight_without_water(full)
  claim weight_with_water(short) == weight_with_water(full)

  if not short.is_empty() {
    last = short.size - 1
    the_weights_agree(short[..last], full[..last], units, named)
  }
}

proof fn the_contents_agree(short: Recipe, full: Recipe, measure: Measure) {
  require writes_out_zeros(short, full)

  claim is_known(short, measure) == is_known(full, measure)
  claim content(short, measure) == content(full, measure)

  the_analyses_agree(short.ingredients, full.ingredients, short.units, measure)
}

proof fn a_zero_is_possible(short: Ingredient, full: Ingredient, units: Map<Name, Unit>) {
  require is_written_out(short, full, units)

  claim has_possible_analysis(short, units) == has_possible_analysis(full, units)
}

proof fn both_are_acceptable_or_neither(short: Recipe, full: Recipe) {
  require writes_out_zeros(short, full)

  claim is_acceptable(short) == is_acceptable(full)

  the_weights_agree(short.ingredients, full.ingredients, short.units, [])
  prove every at in 0..short.ingredients.size {
    has_possible_analysis(short.ingredients[at], short.units)
      == has_possible_analysis(full.ingredients[at], short.units)
  } by {
    a_zero_is_possible(short.ingredients[at], full.ingredients[at], short.units)
  }

  prove spells_each_counts_as_one_way(short.ingredients)
    == spells_each_counts_as_one_way(full.ingredients)
  the_contents_agree(short, full, :dry_weight)
  the_contents_agree(short, full, :energy)
  prove every nutrient, _ in short.units {
    fits_in_cooked_dry_matter(short, nutrient) == fits_in_cooked_dry_matter(full, nutrient)
  } by {
    the_contents_agree(short, full, :nutrient(nutrient, :g))
  }
}

pub proof fn left_out_zeros_never_change_a_refusal(short: Recipe, full: Recipe) {
  require writes_out_zeros(short, full)

  claim (Batch(short) fails _) == (Batch(full) fails _)

  both_are_acceptable_or_neither(short, full)
}

pub proof fn left_out_zeros_never_change_a_figure(
  short: Batch,
  full: Batch,
  measure: Measure,
  per: Measure,
) {
  require writes_out_zeros(short.recipe, full.recipe)

  claim (restate(short, measure, per) fails _) == (restate(full, measure, per) fails _)
  claim if restate(short, measure, per) returns one and restate(full, measure, per) returns other {
    one.numerator.value() == other.numerator.value()
      and one.denominator.value() == other.denominator.value()
  }

  the_contents_agree(short.recipe, full.recipe, measure)
  the_contents_agree(short.recipe, full.recipe, per)
}

// This goes for a nutrient with no unit too, which `adjust` names in its reasons.
pub proof fn left_out_zeros_never_change_who_lacks_a_value(
  short: Recipe,
  full: Recipe,
  measure: Measure,
) {
  require writes_out_zeros(short, full)

  claim gaps_in(short, measure) == gaps_in(full, measure)

  the_analyses_agree(short.ingredients, full.ingredients, short.units, measure)
}

proof fn the_limits_agree(short: Recipe, full: Recipe, limits: [Limit]) {
  require writes_out_zeros(short, full)

  claim every limit in limits { meets(short, limit) == meets(full, limit) } by {
    the_contents_agree(short, full, :nutrient(limit.nutrient, limit.unit))
    the_contents_agree(short, full, limit.per)
  }
}

proof fn the_missed_limits_agree(short: Recipe, full: Recipe, limits: [Limit]) {
  require writes_out_zeros(short, full)

  claim limits.filter(limit => not meets(short, limit))
    == limits.filter(limit => not meets(full, limit))

  the_limits_agree(short, full, limits)
  if not limits.is_empty() {
    the_missed_limits_agree(short, full, limits[..limits.size - 1])
  }
}

pub proof fn left_out_zeros_never_change_a_life_stage(short: Batch, full: Batch, profile: Profile) {
  require writes_out_zeros(short.recipe, full.recipe)

  claim check_stage(short, profile).blockers.map(each => each.limit)
    == check_stage(full, profile).blockers.map(each => each.limit)

  the_missed_limits_agree(short.recipe, full.recipe, profile.limits)
}

proof fn the_labels_agree(short: Recipe, full: Recipe, market: Market, label: Label) {
  require writes_out_zeros(short, full)

  claim can_be_checked(short, market, label) == can_be_checked(full, market, label)
  claim if label.name is some(wanted) {
    has_name(short, market, wanted) == has_name(full, market, wanted)
  }

  claim if label.complete_for is some(wanted) {
    has_stage(short, market, wanted) == has_stage(full, market, wanted)
  }

  if label.name is some(wanted) {
    the_weights_agree(short.ingredients, full.ingredients, short.units, wanted.named)
    prove every name in wanted.named {
      named_weight(short.ingredients, [name]) == named_weight(full.ingredients, [name])
    }
  }

  prove every profile in market.profiles {
    is_complete(short, profile) == is_complete(full, profile)
  } by {
    the_limits_agree(short, full, profile.limits)
  }
}

pub proof fn left_out_zeros_never_change_a_label(
  short: Batch,
  full: Batch,
  market: Market,
  label: Label,
) {
  require writes_out_zeros(short.recipe, full.recipe)

  claim (check_label(short, market, label) fails _) == (check_label(full, market, label) fails _)
  claim if check_label(short, market, label) returns one {
    check_label(full, market, label).is_permitted() == one.is_permitted()
  }

  the_labels_agree(short.recipe, full.recipe, market, label)
}

proof fn a_tried_weight_agrees(
  short: Sweep,
  full: Sweep,
  market: Market,
  label: Label,
  weight: Int,
) {
  require writes_out_zeros(short.recipe, full.recipe)
  require identical(full, Sweep { ..short, recipe: full.recipe })
  require short.tries(weight)

  claim full.tries(weight)
  claim passes(short.at(weight), market, label) == passes(full.at(weight), market, label)

  prove writes_out_zeros(short.at(weight), full.at(weight))

  both_are_acceptable_or_neither(short.at(weight), full.at(weight))
  the_labels_agree(short.at(weight), full.at(weight), market, label)
}

// For the same pair of ingredients, the same tried weights are in the range.
pub proof fn left_out_zeros_never_change_a_range(
  short: Batch,
  full: Batch,
  market: Market,
  label: Label,
  request: Request,
  one: Adjustment,
  other: Adjustment,
  weight: Int,
) {
  require writes_out_zeros(short.recipe, full.recipe)
  require one.varied == other.varied and one.against == other.against
  require sweep_of(short, request, one).tries(weight)

  claim if adjust(short, market, label, request) returns found and found.has(one) {
    if adjust(full, market, label, request) returns again and again.has(other) {
      is_in_range(one.answer, weight) == is_in_range(other.answer, weight)
    }
  }

  a_tried_weight_agrees(
    sweep_of(short, request, one),
    sweep_of(full, request, other),
    market,
    label,
    weight,
  )
}
