// Splits a label into the separate things that it asks of a recipe, and finds the weights of a pair
// that meet each one.
part requirement_proofs

import ./adjust_rules { asks_for, passes, satisfies, stage_asks_for }
import ./comparisons {
  Quantity, amount_of, is_stated, times, where_at_least, where_not_known_below,
}
import ./label_rules { lists_needed_style, rule_of_style }
import ./labels { Label }
import ./life_stages { Limit, Profile, StageClaim }
import ./markets { Market, rule_for }
import ./name_rules { meets_need, name_asks_for }
import ./naming { NameNeed, name_needs, needs_decide_a_name }
import ./numbers { Amount, million }
import ./nutrient_rules { covers, is_complete, meets }
import ./pair { Pair, the_weights_still_add_up }
import ./recipe { Recipe, max_kcal, min_kcal }
import ./recipe_rules {
  fits_in_cooked_dry_matter, has_energy_in_range, has_possible_analysis, is_acceptable,
  is_possible_once_cooked, spells_each_counts_as_one_way,
}
import ./span { Span }
import ./spelling { Name }

pub type Requirement =
  | accepted
  | name(NameNeed)
  | bound(life_stage: Name, limit: Limit, bound: Bound)

// One side of a limit.
pub type Bound = minimum(Amount) | maximum(Amount)

// A label is permitted exactly if all of these are met.
pub fn requirements_of(label: Label, market: Market, recipe: Recipe) -> List<Requirement> {
  claim succeeds == lists_needed_style(market, recipe, label)
  claim if succeeds {
    every requirement: Requirement {
      result.has(requirement) == asks_for(label, market, recipe, requirement)
    }
  }

  var requirements: List<Requirement> = [:accepted]
  if label.name is some(wanted) {
    rule = rule_for(market, recipe.species, wanted.style)
    requirements.append(name_needs(rule, wanted.named).map(need => Requirement.name(need)))
  }

  if label.complete_for is some(wanted) {
    requirements.append(claimed_bounds(wanted, market.profiles, recipe))
  }

  requirements
}

fn claimed_bounds(wanted: StageClaim, profiles: [Profile], recipe: Recipe) -> List<Requirement> {
  claim every requirement: Requirement {
    result.has(requirement) == any profile in profiles {
      covers(wanted, recipe, profile) and stage_asks_for(profile, requirement)
    }
  }

  var requirements = List<Requirement>()
  for profile in profiles {
    if wanted.includes(profile, recipe.species) { requirements.append(stage_requirements(profile)) }
  }

  requirements
}

fn stage_requirements(profile: Profile) -> List<Requirement> {
  claim every requirement: Requirement {
    result.has(requirement) == stage_asks_for(profile, requirement)
  }

  var requirements = List<Requirement>()
  stage = profile.life_stage
  for limit in profile.limits {
    if limit.min is some(min) { requirements.push(:bound(stage, limit, :minimum(min))) }
    if limit.max is some(max) { requirements.push(:bound(stage, limit, :maximum(max))) }
  }

  requirements
}

// The requirement is judged alone, even at a weight where the recipe would be refused.
pub fn where_met(pair: Pair, requirement: Requirement) -> Span {
  claim result.most <= pair.total
  claim every weight in 0..=pair.total {
    result.has(weight) == satisfies(pair.at(weight), requirement)
  }

  match requirement {
    :accepted => where_accepted(pair)
    :name(:present(name)) => where_positive(pair, :named([name]))
    :name(:share(named, whole, min)) =>
      where_at_least(pair, times(million, :named(named)), times(min.units, :whole(whole)))
    :name(:order(first, next)) =>
      where_at_least(pair, times(1, :named([first])), times(1, :named([next])))
    :bound(_, limit, bound) =>
      where_positive(pair, :cooked(limit.per)).overlap(where_within(pair, limit, bound))
  }
}

fn where_positive(pair: Pair, quantity: Quantity) -> Span {
  claim result.most <= pair.total
  claim every weight in 0..=pair.total {
    result.has(weight)
      == (is_stated(pair.at(weight), quantity) and amount_of(pair.at(weight), quantity) > 0)
  }

  where_at_least(pair, times(1, quantity), times(1, :one))
}

fn where_within(pair: Pair, limit: Limit, bound: Bound) -> Span {
  found = times(million, :cooked(limit.measure()))
  match bound {
    :minimum(min) => where_at_least(pair, found, times(min.units, :cooked(limit.per)))
    :maximum(max) => where_at_least(pair, times(max.units, :cooked(limit.per)), found)
  }
}

// Moving weight can only get an accepted recipe refused for its cooked food, so these are the
// checks of `check_cooked_food` in recipe.stet.
fn where_accepted(pair: Pair) -> Span {
  claim result.most <= pair.total
  claim every weight in 0..=pair.total { result.has(weight) == is_acceptable(pair.at(weight)) } by {
    only_cooking_can_refuse(pair, weight)
  }

  where_positive(pair, :cooked(:dry_weight))
    .overlap(where_energy_is_in_range(pair))
    .overlap(where_every_nutrient_fits(pair))
}

fn where_energy_is_in_range(pair: Pair) -> Span {
  claim every weight in 0..=pair.total {
    result.has(weight) == has_energy_in_range(pair.at(weight))
  }

  kcal = times(1_000, :cooked(:energy))
  where_not_known_below(pair, kcal, times(min_kcal, :cooked(:dry_weight)))
    .overlap(where_not_known_below(pair, times(max_kcal, :cooked(:dry_weight)), kcal))
}

fn where_every_nutrient_fits(pair: Pair) -> Span {
  claim every weight in 0..=pair.total {
    result.has(weight) == every nutrient, _ in pair.batch.recipe.units {
      fits_in_cooked_dry_matter(pair.at(weight), nutrient)
    }
  }

  var span = Span { least: 0, most: pair.total }
  for nutrient, _ in pair.batch.recipe.units { span = span.overlap(where_fits(pair, nutrient)) }
  span
}

fn where_fits(pair: Pair, nutrient: Name) -> Span {
  claim every weight in 0..=pair.total {
    result.has(weight) == fits_in_cooked_dry_matter(pair.at(weight), nutrient)
  }

  grams = times(1, :cooked(:nutrient(nutrient, :g)))
  where_not_known_below(pair, times(1_000, :cooked(:dry_weight)), grams)
}
