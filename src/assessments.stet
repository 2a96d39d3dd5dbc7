// The library's entry point for finding what a food may claim in a market.
import ./label_rules {
  answers_stages, has_stage, keeps_to_its_species, lists_stage, tries_every_rule,
}
import ./life_stages { StageVerdicts, check_stages }
import ./markets { Market, NotListed, check_species, rules_of_species }
import ./name_rules { applies_to, is_right_on_name }
import ./naming { NameVerdict, NamingRule, check_name, nameable }
import ./recipe { Batch }
import ./spelling { Name }

// `names` tries each ingredient alone under each rule for the food's species. For several in one
// name, use `check_label`.
pub data Assessment { life_stages: StageVerdicts, names: List<NameVerdict> }

pub fn assess(batch: Batch, market: Market) -> Assessment {
  spec applying = market.naming_rules.filter(rule => applies_to(rule, batch.recipe.species))
  claim never panics
  claim succeeds
    == (keeps_to_its_species(market, batch.recipe)
      and lists_stage(market, batch.recipe, :all_stages))
  claim if succeeds {
    result.life_stages.permits_all_stages() == has_stage(batch.recipe, market, :all_stages)
  }

  // Each listed life stage has its verdict, with the right blockers.
  claim if succeeds {
    answers_stages(batch.recipe, market, :all_stages, result.life_stages.stages)
  }

  // Each name is permitted exactly if the food earns it, under a rule of that style, and has the
  // right blockers.
  claim if succeeds {
    every verdict in result.names {
      any rule in applying {
        is_right_on_name(batch.recipe.ingredients, rule, verdict.named, verdict)
      }
    }
  }

  // Each thing that an ingredient counts as is tried under each rule that applies, and there's
  // nothing more.
  claim if succeeds {
    every each in batch.recipe.ingredients {
      if each.counts_as is some(name) { tries_every_rule(applying, name, result.names) }
    }
  }

  claim if succeeds { result.names.size == nameable(batch).size * applying.size }

  check_species(batch, market)
  life_stages =
    check_stages(batch, market.profiles) else fail NotListed.species(batch.recipe.species)
  rules = rules_of_species(market, batch.recipe.species)
  var names = List<NameVerdict>()
  candidates = nameable(batch)
  for at, name in candidates {
    invariant every done in candidates[..at] { tries_every_rule(rules, done, names) }

    names.append(under_every_rule(batch, rules, name))
  }

  Assessment { life_stages, names }
}

fn under_every_rule(batch: Batch, rules: [NamingRule], name: Name) -> List<NameVerdict> {
  proved require every rule in rules { applies_to(rule, batch.recipe.species) }

  claim result.size == rules.size
  claim every at, rule in rules {
    is_right_on_name(batch.recipe.ingredients, rule, [name], result[at])
  }

  claim tries_every_rule(rules, name, result)

  rules.map(rule => check_name(batch, rule, [name]))
}
