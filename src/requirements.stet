// Splits a label into the separate things that it asks of a recipe, and finds the weights of a pair
// that meet each one.
part requirement_proofs

import ./adjust_rules { asks_for, name_asks_for, passes, satisfies, stage_asks_for }
import ./comparisons {
  Quantity, amount_of, is_stated, times, where_at_least, where_not_known_below,
}
import ./label_rules { lists_needed_style, rule_of_style }
import ./labels { Label }
import ./life_stages { Limit, Profile, StageClaim }
import ./markets { Market, rule_for }
import ./name_rules { earns_name }
import ./naming { Named, NamingRule, Whole }
import ./numbers { Amount, Percent, million }
import ./nutrient_rules { covers, is_complete, meets }
import ./pair { Pair, the_weights_still_add_up }
import ./recipe { Recipe, max_kcal, min_kcal }
import ./recipe_rules {
  fits_in_cooked_dry_matter, has_energy_in_range, has_possible_analysis, is_acceptable,
  is_possible_once_cooked, spells_each_counts_as_one_way,
}
import ./span { Span }
import ./spelling { Name }

pub type Requirement =
  | accepted
  | present(Name)
  | share(named: List<Name>, whole: Whole, min: Percent)
  | order(first: Name, next: Name)
  | bound(life_stage: Name, limit: Limit, bound: Bound)

// One side of a limit.
pub type Bound = minimum(Amount) | maximum(Amount)

// A label is permitted exactly if all of these are met.
pub fn requirements_of(label: Label, market: Market, recipe: Recipe) -> List<Requirement> {
  claim succeeds == lists_needed_style(market, recipe, label)
  claim if succeeds {
    every requirement: Requirement {
      result.has(requirement) == asks_for(label, market, recipe, requirement)
    }
  }

  var requirements: List<Requirement> = [:accepted]
  if label.name is some(wanted) {
    rule = rule_for(market, recipe.species, wanted.style)
    requirements.append(name_requirements(rule, wanted.named))
  }

  if label.complete_for is some(wanted) {
    requirements.append(claimed_bounds(wanted, market.profiles, recipe))
  }

  requirements
}

fn claimed_bounds(wanted: StageClaim, profiles: [Profile], recipe: Recipe) -> List<Requirement> {
  claim every requirement: Requirement {
    result.has(requirement) == any profile in profiles {
      covers(wanted, recipe, profile) and stage_asks_for(profile, requirement)
    }
  }

  var requirements = List<Requirement>()
  for profile in profiles {
    if wanted.includes(profile, recipe.species) { requirements.append(stage_requirements(profile)) }
  }

  requirements
}

fn name_requirements(rule: NamingRule, named: Named) -> List<Requirement> {
  claim every requirement: Requirement {
    result.has(requirement) == name_asks_for(rule, named, requirement)
  }

  var requirements = named.map(name => Requirement.present(name))

  // For one ingredient these are the same share, so it only has to reach the higher minimum.
  if named.size == 1 {
    requirements.push(:share(named, :without_water, max(rule.min_share, rule.min_share_each)))
  } else {
    requirements.push(:share(named, :without_water, rule.min_share))
    requirements.append(each_share(named, rule.min_share_each))
  }

  requirements.push(:share(named, :with_water, rule.min_share_with_water))
  if rule.heaviest_first { requirements.append(order_requirements(named)) }
  requirements
}

fn each_share(named: Named, min: Percent) -> List<Requirement> {
  claim every requirement: Requirement {
    result.has(requirement)
      == (requirement is :share(part, :without_water, needed)
        and part.size == 1
        and named.has(part[0])
        and needed == min)
  }

  named.map(name => Requirement.share([name], :without_water, min))
}

fn order_requirements(named: Named) -> List<Requirement> {
  claim every requirement: Requirement {
    result.has(requirement)
      == (requirement is :order(first, next)
        and any at in 1..named.size { named[at - 1] == first and named[at] == next })
  }

  List.filled_by(named.size - 1, at => Requirement.order(named[at], named[at + 1]))
}

fn stage_requirements(profile: Profile) -> List<Requirement> {
  claim every requirement: Requirement {
    result.has(requirement) == stage_asks_for(profile, requirement)
  }

  var requirements = List<Requirement>()
  stage = profile.life_stage
  for limit in profile.limits {
    if limit.min is some(min) { requirements.push(:bound(stage, limit, :minimum(min))) }
    if limit.max is some(max) { requirements.push(:bound(stage, limit, :maximum(max))) }
  }

  requirements
}

// The requirement is judged alone, even at a weight where the recipe would be refused.
pub fn where_met(pair: Pair, requirement: Requirement) -> Span {
  claim result.most <= pair.total
  claim every weight in 0..=pair.total {
    result.has(weight) == satisfies(pair.at(weight), requirement)
  }

  match requirement {
    :accepted => where_accepted(pair)
    :present(name) => where_positive(pair, :named([name]))
    :share(named, whole, min) =>
      where_at_least(pair, times(million, :named(named)), times(min.units, :whole(whole)))
    :order(first, next) => where_at_least(pair, times(1, :named([first])), times(1, :named([next])))
    :bound(_, limit, bound) =>
      where_positive(pair, :cooked(limit.per)).overlap(where_within(pair, limit, bound))
  }
}

fn where_positive(pair: Pair, quantity: Quantity) -> Span {
  claim result.most <= pair.total
  claim every weight in 0..=pair.total {
    result.has(weight)
      == (is_stated(pair.at(weight), quantity) and amount_of(pair.at(weight), quantity) > 0)
  }

  where_at_least(pair, times(1, quantity), times(1, :one))
}

fn where_within(pair: Pair, limit: Limit, bound: Bound) -> Span {
  found = times(million, :cooked(limit.measure()))
  match bound {
    :minimum(min) => where_at_least(pair, found, times(min.units, :cooked(limit.per)))
    :maximum(max) => where_at_least(pair, times(max.units, :cooked(limit.per)), found)
  }
}

// Moving weight can only get an accepted recipe refused for its cooked food, so these are the
// checks of `check_cooked_food` in recipe.stet.
fn where_accepted(pair: Pair) -> Span {
  claim result.most <= pair.total
  claim every weight in 0..=pair.total { result.has(weight) == is_acceptable(pair.at(weight)) } by {
    only_cooking_can_refuse(pair, weight)
  }

  where_positive(pair, :cooked(:dry_weight))
    .overlap(where_energy_is_in_range(pair))
    .overlap(where_every_nutrient_fits(pair))
}

fn where_energy_is_in_range(pair: Pair) -> Span {
  claim every weight in 0..=pair.total {
    result.has(weight) == has_energy_in_range(pair.at(weight))
  }

  kcal = times(1_000, :cooked(:energy))
  where_not_known_below(pair, kcal, times(min_kcal, :cooked(:dry_weight)))
    .overlap(where_not_known_below(pair, times(max_kcal, :cooked(:dry_weight)), kcal))
}

fn where_every_nutrient_fits(pair: Pair) -> Span {
  claim every weight in 0..=pair.total {
    result.has(weight) == every nutrient, _ in pair.batch.recipe.units {
      fits_in_cooked_dry_matter(pair.at(weight), nutrient)
    }
  }

  var span = Span { least: 0, most: pair.total }
  for nutrient, _ in pair.batch.recipe.units { span = span.overlap(where_fits(pair, nutrient)) }
  span
}

fn where_fits(pair: Pair, nutrient: Name) -> Span {
  claim every weight in 0..=pair.total {
    result.has(weight) == fits_in_cooked_dry_matter(pair.at(weight), nutrient)
  }

  grams = times(1, :cooked(:nutrient(nutrient, :g)))
  where_not_known_below(pair, times(1_000, :cooked(:dry_weight)), grams)
}
