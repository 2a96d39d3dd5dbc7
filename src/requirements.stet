// Splits a label into the separate things that it asks of a recipe, and finds the weights of a pair
// that meet each one.
import ./comparisons { Quantity, times, where_at_least, where_not_known_below }
import ./labels { Label, Market, NotListed, StageClaim }
import ./life_stages { Limit, Profile }
import ./naming { Named, NamingRule, Whole }
import ./pair { Pair }
import ./recipe { Amount, Name, Percent, max_kcal, million, min_kcal }
import ./span { Span }

pub type Requirement =
  | accepted
  | present(Name)
  | share(named: List<Name>, whole: Whole, min: Percent)
  | order(first: Name, next: Name)
  | bound(life_stage: Name, limit: Limit, bound: Bound)

// One side of a limit.
pub type Bound = minimum(Amount) | maximum(Amount)

// A label is permitted exactly if all of these are met.
pub fn requirements_of(label: Label, market: Market, species: Name) -> List<Requirement> {
  var requirements: List<Requirement> = [:accepted]
  if label.name is some(wanted) {
    rule = market.naming_rules.first_where(each => each.style == wanted.style)
      else fail NotListed.style(wanted.style)
    requirements.append(name_requirements(rule, wanted.named))
  }

  if label.complete_for is some(wanted) {
    for profile in market.profiles {
      if is_claimed(profile, wanted, species) { requirements.append(stage_requirements(profile)) }
    }
  }

  requirements
}

fn is_claimed(profile: Profile, wanted: StageClaim, species: Name) -> Bool {
  profile.species == species and (wanted is :all_stages or wanted == :stage(profile.life_stage))
}

fn name_requirements(rule: NamingRule, named: Named) -> List<Requirement> {
  var requirements = named.map(name => Requirement.present(name))

  // For one ingredient these are the same share, so it only has to reach the higher minimum.
  if named.size == 1 {
    requirements.push(:share(named, :without_water, max(rule.min_share, rule.min_share_each)))
  } else {
    requirements.push(:share(named, :without_water, rule.min_share))
    for name in named {
      requirements.push(:share([name], :without_water, rule.min_share_each))
    }
  }

  requirements.push(:share(named, :with_water, rule.min_share_with_water))
  if rule.heaviest_first {
    for at in 1..named.size { requirements.push(:order(named[at - 1], named[at])) }
  }

  requirements
}

fn stage_requirements(profile: Profile) -> List<Requirement> {
  var requirements = List<Requirement>()
  stage = profile.life_stage
  for limit in profile.limits {
    if limit.min is some(min) { requirements.push(:bound(stage, limit, :minimum(min))) }
    if limit.max is some(max) { requirements.push(:bound(stage, limit, :maximum(max))) }
  }

  requirements
}

// The requirement is judged alone, even at a weight where the recipe would be refused.
pub fn where_met(pair: Pair, requirement: Requirement) -> Span {
  match requirement {
    :accepted => where_accepted(pair)
    :present(name) => where_positive(pair, :named([name]))
    :share(named, whole, min) =>
      where_at_least(pair, times(million, :named(named)), times(min.units, :whole(whole)))
    :order(first, next) => where_at_least(pair, times(1, :named([first])), times(1, :named([next])))
    :bound(_, limit, bound) =>
      where_positive(pair, :cooked(limit.per)).overlap(where_within(pair, limit, bound))
  }
}

fn where_positive(pair: Pair, quantity: Quantity) -> Span {
  where_at_least(pair, times(1, quantity), times(1, :one))
}

fn where_within(pair: Pair, limit: Limit, bound: Bound) -> Span {
  found = times(million, :cooked(limit.measure()))
  match bound {
    :minimum(min) => where_at_least(pair, found, times(min.units, :cooked(limit.per)))
    :maximum(max) => where_at_least(pair, times(max.units, :cooked(limit.per)), found)
  }
}

// Moving weight can only get an accepted recipe refused for its cooked food, so these are the
// checks of `check_cooked_food` in recipe.stet.
fn where_accepted(pair: Pair) -> Span {
  dry_kg = Quantity.cooked(:dry_weight)
  kcal = times(1_000, :cooked(:energy))
  var span = where_positive(pair, dry_kg)
    .overlap(where_not_known_below(pair, kcal, times(min_kcal, dry_kg)))
    .overlap(where_not_known_below(pair, times(max_kcal, dry_kg), kcal))
  dry_grams = times(1_000, dry_kg)
  for nutrient, _ in pair.batch.recipe.units {
    grams = times(1, :cooked(:nutrient(nutrient, :g)))
    span = span.overlap(where_not_known_below(pair, dry_grams, grams))
  }

  span
}
