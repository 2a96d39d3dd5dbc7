// Proves that a label's requirements, with a recipe's checks among them, leave nothing out.
part of requirements

proof fn only_cooking_can_refuse(pair: Pair, weight: Int) {
  require 0 <= weight <= pair.total

  claim is_acceptable(pair.at(weight)) == is_possible_once_cooked(pair.at(weight))

  the_weights_still_add_up(pair, weight)
  prove every each in pair.at(weight).ingredients {
    has_possible_analysis(each, pair.batch.recipe.units)
  }

  prove spells_each_counts_as_one_way(pair.at(weight).ingredients)
}

// A label is permitted exactly if each of its requirements is met.
pub proof fn requirements_decide(label: Label, market: Market, recipe: Recipe) {
  require lists_needed_style(market, recipe, label)

  claim passes(recipe, market, label) == every requirement: Requirement {
    if asks_for(label, market, recipe, requirement) { satisfies(recipe, requirement) }
  }

  prove asks_for(label, market, recipe, :accepted)
    and satisfies(recipe, :accepted) == is_acceptable(recipe)

  if label.name is some(wanted) and rule_of_style(market, wanted.style) is some(rule) {
    needs_decide_a_name(recipe.ingredients, rule, wanted.named)
    prove every need: NameNeed {
      asks_for(label, market, recipe, :name(need)) == name_asks_for(rule, wanted.named, need)
        and satisfies(recipe, :name(need)) == meets_need(recipe.ingredients, need)
    }
  }

  prove every profile in market.profiles {
    is_complete(recipe, profile) == every requirement: Requirement {
      if stage_asks_for(profile, requirement) { satisfies(recipe, requirement) }
    }
  } by {
    requirements_decide_a_stage(profile, recipe)
  }
}

proof fn requirements_decide_a_stage(profile: Profile, recipe: Recipe) {
  claim is_complete(recipe, profile) == every requirement: Requirement {
    if stage_asks_for(profile, requirement) { satisfies(recipe, requirement) }
  }

  spec all_met = every requirement: Requirement {
    if stage_asks_for(profile, requirement) { satisfies(recipe, requirement) }
  }

  if all_met {
    prove every limit in profile.limits { meets(recipe, limit) } by {
      if limit.min is some(min) {
        prove satisfies(recipe, :bound(profile.life_stage, limit, :minimum(min)))
      }

      if limit.max is some(max) {
        prove satisfies(recipe, :bound(profile.life_stage, limit, :maximum(max)))
      }
    }
  }
}
