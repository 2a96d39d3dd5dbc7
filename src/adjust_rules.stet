// What it means for a weight to be tried and to pass, in exact arithmetic. The claims on the code
// refer to these definitions, which deliberately share no helper with it. A weight is the varied
// ingredient's, in milligrams.
import ./adjustments { Answer, Range, Weights }
import ./label_rules { has_all_claims, rule_of_style }
import ./labels { Label }
import ./life_stages { Limit, Profile }
import ./markets { Market }
import ./name_rules { meets_need, name_asks_for }
import ./numbers { Number }
import ./nutrient_rules { content, covers, is_known, is_real_gap }
import ./nutrition { Measure }
import ./reasons { Reason }
import ./recipe { Ingredient, Recipe }
import ./recipe_rules { is_acceptable }
import ./requirements { Bound, Requirement }

pub spec fn is_pair(recipe: Recipe, varied: Int, against: Int) -> Bool {
  0 <= varied < recipe.ingredients.size
    and 0 <= against < recipe.ingredients.size
    and varied != against
    and pair_total(recipe, varied, against) <= Int.max_value()
}

pub spec fn pair_total(recipe: Recipe, varied: Int, against: Int) -> Int {
  require 0 <= varied < recipe.ingredients.size and 0 <= against < recipe.ingredients.size

  recipe.ingredients[varied].kg.units + recipe.ingredients[against].kg.units
}

// The recipe with the varied ingredient at this weight. An ingredient at 0 kg is left out.
pub spec fn reweighed(recipe: Recipe, varied: Int, against: Int, weight: Int) -> Recipe {
  require is_pair(recipe, varied, against) and 0 <= weight <= pair_total(recipe, varied, against)

  rest = pair_total(recipe, varied, against) - weight
  ingredients = if weight == 0 {
    weighing(recipe.ingredients, against, rest).without(varied)
  } else if rest == 0 {
    weighing(recipe.ingredients, varied, weight).without(against)
  } else {
    weighing(weighing(recipe.ingredients, varied, weight), against, rest)
  }

  Recipe { ..recipe, ingredients }
}

pub spec fn weighing(ingredients: [Ingredient], at: Int, weight: Int) -> [Ingredient] {
  require 0 <= at < ingredients.size and 0 < weight <= Int.max_value()

  ingredients.with_item_at(at, Ingredient { ..ingredients[at], kg: Number.units(weight) })
}

// The recipe is accepted, and all that the label claims is true of it.
pub spec fn passes(recipe: Recipe, market: Market, label: Label) -> Bool {
  opaque
  is_acceptable(recipe) and has_all_claims(recipe, market, label)
}

pub spec fn satisfies(recipe: Recipe, requirement: Requirement) -> Bool {
  opaque
  match requirement {
    :accepted => is_acceptable(recipe)
    :name(need) => meets_need(recipe.ingredients, need)
    :bound(_, limit, bound) => meets_bound(recipe, limit, bound)
  }
}

pub spec fn meets_bound(recipe: Recipe, limit: Limit, bound: Bound) -> Bool {
  nutrient = Measure.nutrient(limit.nutrient, limit.unit)
  amount = content(recipe, nutrient)
  base = content(recipe, limit.per)
  is_known(recipe, nutrient) and is_known(recipe, limit.per) and base > 0 and match bound {
    :minimum(min) => amount * 1_000_000 >= min.units * base
    :maximum(max) => amount * 1_000_000 <= max.units * base
  }
}

// The requirement is one of the label's, for a recipe of this species.
pub spec fn asks_for(
  label: Label,
  market: Market,
  recipe: Recipe,
  requirement: Requirement,
) -> Bool {
  opaque
  match requirement {
    :accepted => true
    :name(need) => label.name is some(wanted)
      and rule_of_style(market, wanted.style) is some(rule)
      and name_asks_for(rule, wanted.named, need)
    :bound(..) => label.complete_for is some(wanted) and any profile in market.profiles {
      covers(wanted, recipe, profile) and stage_asks_for(profile, requirement)
    }
  }
}

pub spec fn stage_asks_for(profile: Profile, requirement: Requirement) -> Bool {
  :bound(life_stage, limit, bound) = requirement else return false
  life_stage == profile.life_stage and profile.limits.has(limit) and match bound {
    :minimum(min) => limit.min == min
    :maximum(max) => limit.max == max
  }
}

// One ingredient is varied against another, in steps of this many milligrams.
pub spec data Sweep { recipe: Recipe, varied: Int, against: Int, step: Int }

pub spec fn Sweep.tries(self, weight: Int) -> Bool {
  is_pair(@recipe, @varied, @against)
    and 0 <= weight <= pair_total(@recipe, @varied, @against)
    and @step > 0
    and weight % @step == 0
}

pub spec fn Sweep.at(self, weight: Int) -> Recipe {
  require @tries(weight)

  reweighed(@recipe, @varied, @against, weight)
}

// This deliberately isn't taken from the code's `smallest_step`, which is proved to agree with it.
pub spec fn Sweep.at_smallest_step(self) -> Sweep {
  one_milligram = 1
  Sweep { ..self, step: one_milligram }
}

pub spec fn has_right_weights(sweep: Sweep, market: Market, label: Label, answer: Answer) -> Bool {
  is_right_range(sweep, market, label, if answer is :range(range) { range } else { none })
}

// A tried weight passes exactly if there's a range, and it's in it.
pub spec fn is_right_range(sweep: Sweep, market: Market, label: Label, found: Range?) -> Bool {
  (every weight: Int {
    if sweep.tries(weight) {
      passes(sweep.at(weight), market, label) == (found is some(range) and is_within(range, weight))
    }
  })
    and (if found is some(range) {
      range.least.varied <= range.most.varied
        and is_tried(sweep, range.least)
        and is_tried(sweep, range.most)
    } else {
      true
    })
}

pub spec fn is_in_range(answer: Answer, weight: Int) -> Bool {
  answer is :range(range) and is_within(range, weight)
}

spec fn is_within(range: Range, weight: Int) -> Bool {
  range.least.varied.units <= weight <= range.most.varied.units
}

spec fn is_tried(sweep: Sweep, weights: Weights) -> Bool {
  sweep.tries(weights.varied.units)
    and weights.varied.units + weights.against.units
      == pair_total(sweep.recipe, sweep.varied, sweep.against)
}

// An answer with no range gives the one that the smallest step finds, exactly if there is one.
pub spec fn misses_no_weight(sweep: Sweep, market: Market, label: Label, answer: Answer) -> Bool {
  :no_weight(_, at_smallest_step) = answer else return true
  is_right_range(sweep.at_smallest_step(), market, label, at_smallest_step)
}

// Each reason is true of one of the label's requirements, and together they rule out every weight.
pub spec fn has_right_reasons(sweep: Sweep, market: Market, label: Label, answer: Answer) -> Bool {
  :no_weight(reasons, _) = answer else return true
  (every each in reasons {
    asks_for(label, market, sweep.recipe, each.requirement) and is_true(sweep, each)
  })
    and rule_out_every_weight(reasons)
    and every requirement: Requirement {
      if asks_for(label, market, sweep.recipe, requirement) and is_never_met(sweep, requirement) {
        accounts_for(reasons, requirement)
      }
    }
}

pub spec fn is_never_met(sweep: Sweep, requirement: Requirement) -> Bool {
  opaque
  every weight: Int {
    if sweep.tries(weight) { not satisfies(sweep.at(weight), requirement) }
  }
}

pub spec fn is_true(sweep: Sweep, reason: Reason) -> Bool {
  opaque
  has_real_gaps(sweep, reason) and match reason.demand {
    :never_met => is_never_met(sweep, reason.requirement)
    :at_least(kg) => is_met_at(sweep, reason.requirement, kg.units) and every weight: Int {
      if is_met_at(sweep, reason.requirement, weight) { weight >= kg.units }
    }
    :at_most(kg) => is_met_at(sweep, reason.requirement, kg.units) and every weight: Int {
      if is_met_at(sweep, reason.requirement, weight) { weight <= kg.units }
    }
  }
}

pub spec fn is_met_at(sweep: Sweep, requirement: Requirement, weight: Int) -> Bool {
  sweep.tries(weight) and satisfies(sweep.at(weight), requirement)
}

// Each gap is in something that the limit needs. It's true of the recipe, without the varied
// ingredient if only 0 kg is tried.
pub spec fn has_real_gaps(sweep: Sweep, reason: Reason) -> Bool {
  :bound(_, limit, _) = reason.requirement else return reason.gaps.is_empty()
  if not sweep.tries(0) { return false }
  recipe = if sweep.tries(sweep.step) { sweep.recipe } else { sweep.at(0) }
  every gap in reason.gaps {
    is_real_gap(recipe, gap)
      and (gap.measure == :nutrient(limit.nutrient, limit.unit) or gap.measure == limit.per)
  }
}

pub spec fn rule_out_every_weight(reasons: [Reason]) -> Bool {
  (not reasons.is_empty() and every each in reasons { each.demand is :never_met })
    or (reasons.size == 2
      and reasons[0].demand is :at_least(needed)
      and reasons[1].demand is :at_most(allowed)
      and needed > allowed)
}

// While a named ingredient is always absent, the shares and the order aren't listed.
pub spec fn accounts_for(reasons: [Reason], requirement: Requirement) -> Bool {
  opaque
  any each in reasons {
    each.demand is :never_met
      and (each.requirement == requirement
        or (each.requirement is :name(:present(_))
          and requirement is :name(:share(..) | :order(..))))
  }
}
