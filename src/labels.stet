// The library's entry points. `assess` finds what a food may claim in a market, and `check_label`
// decides on one label.
import ./label_rules {
  answers_name, answers_stages, can_be_checked, covers, has_name, has_stage, keeps_to_its_species,
  lists_stage, lists_style, tries_every_rule,
}
import ./life_stages { Profile, StageVerdict, StageVerdicts, check_stages }
import ./markets { Market, NotListed, check_species, rule_for, rules_of_species }
import ./name_rules { applies_to, is_right_on_name }
import ./naming { NameVerdict, Named, NamingRule, check_name, nameable }
import ./nutrient_rules { are_right_on_stages }
import ./recipe { Batch, Recipe }
import ./spelling { Name }

// `names` tries each ingredient alone under each rule for the food's species. For several in one
// name, use `check_label`.
pub data Assessment { life_stages: StageVerdicts, names: List<NameVerdict> }

pub fn assess(batch: Batch, market: Market) -> Assessment {
  spec applying = market.naming_rules.filter(rule => applies_to(rule, batch.recipe.species))
  claim never panics
  claim succeeds
    == (keeps_to_its_species(market, batch.recipe)
      and lists_stage(market, batch.recipe, :all_stages))
  claim if succeeds {
    result.life_stages.permits_all_stages() == has_stage(batch.recipe, market, :all_stages)
  }

  // Each listed life stage has its verdict, with the right blockers.
  claim if succeeds {
    answers_stages(batch.recipe, market, :all_stages, result.life_stages.stages)
  }

  // Each name is permitted exactly if the food earns it, under a rule of that style, and has the
  // right blockers.
  claim if succeeds {
    every verdict in result.names {
      any rule in applying {
        is_right_on_name(batch.recipe.ingredients, rule, verdict.named, verdict)
      }
    }
  }

  // Each thing that an ingredient counts as is tried under each rule that applies, and there's
  // nothing more.
  claim if succeeds {
    every each in batch.recipe.ingredients {
      if each.counts_as is some(name) { tries_every_rule(applying, name, result.names) }
    }
  }

  claim if succeeds { result.names.size == nameable(batch).size * applying.size }

  check_species(batch, market)
  life_stages = listed_stages(batch, market)
  rules = rules_of_species(market, batch.recipe.species)
  var names = List<NameVerdict>()
  candidates = nameable(batch)
  for at, name in candidates {
    invariant every done in candidates[..at] { tries_every_rule(rules, done, names) }

    names.append(under_every_rule(batch, rules, name))
  }

  Assessment { life_stages, names }
}

fn under_every_rule(batch: Batch, rules: [NamingRule], name: Name) -> List<NameVerdict> {
  proved require every rule in rules { applies_to(rule, batch.recipe.species) }

  claim result.size == rules.size
  claim every at, rule in rules {
    is_right_on_name(batch.recipe.ingredients, rule, [name], result[at])
  }

  claim tries_every_rule(rules, name, result)

  rules.map(rule => check_name(batch, rule, [name]))
}

// A label may leave out either claim, as a treat's does its life stage.
pub data Label { name: NameClaim? = none, complete_for: StageClaim? = none }
pub data NameClaim { style: Text, named: Named }
pub type StageClaim = stage(Text) | all_stages

// Holds a verdict for the name and for each life stage that the label claims.
pub data LabelVerdict { name: NameVerdict?, stages: List<StageVerdict> }

pub fn LabelVerdict.is_permitted(self) -> Bool {
  (@name?.is_permitted() else true) and @stages.all(each => each.is_permitted())
}

pub fn check_label(batch: Batch, market: Market, label: Label) -> LabelVerdict {
  claim never panics

  // It only fails for a stray species, or if the market doesn't list something that's claimed.
  claim succeeds == can_be_checked(batch.recipe, market, label)

  // A label is permitted exactly if all that it claims is true.
  claim if succeeds {
    result.is_permitted()
      == ((if label.name is some(wanted) { has_name(batch.recipe, market, wanted) } else { true })
        and (if label.complete_for is some(wanted) {
          has_stage(batch.recipe, market, wanted)
        } else {
          true
        }))
  }

  // Each of its claims has a verdict, with the right blockers, and there's no other.
  claim if succeeds {
    if label.name is some(wanted) {
      result.name is some(found) and answers_name(batch.recipe, market, wanted, found)
    } else {
      result.name is none
    }
  }

  claim if succeeds {
    if label.complete_for is some(wanted) {
      answers_stages(batch.recipe, market, wanted, result.stages)
    } else {
      result.stages.is_empty()
    }
  }

  check_species(batch, market)
  var verdict = LabelVerdict { name: none, stages: [] }
  if label.name is some(wanted) { verdict.name = claimed_name(batch, market, wanted) }
  if label.complete_for is some(wanted) { verdict.stages = claimed_stages(batch, market, wanted) }
  verdict
}

fn claimed_name(batch: Batch, market: Market, wanted: NameClaim) -> NameVerdict {
  claim succeeds == lists_style(market, batch.recipe, wanted)
  claim if succeeds {
    result.is_permitted() == has_name(batch.recipe, market, wanted)
  }

  claim if succeeds { answers_name(batch.recipe, market, wanted, result) }

  check_name(batch, rule_for(market, batch.recipe.species, wanted.style), wanted.named)
}

fn claimed_stages(batch: Batch, market: Market, wanted: StageClaim) -> List<StageVerdict> {
  claim succeeds == lists_stage(market, batch.recipe, wanted)
  claim if succeeds {
    result.all(each => each.is_permitted()) == has_stage(batch.recipe, market, wanted)
  }

  claim if succeeds { answers_stages(batch.recipe, market, wanted, result) }

  listed = listed_stages(batch, market).stages
  :stage(life_stage) = wanted else return listed
  claimed = listed.filter(each => each.life_stage == life_stage)
  if claimed.is_empty() { fail NotListed.life_stage(life_stage) }
  proof one_stage_is_answered(batch.recipe, market.profiles, listed, life_stage)
  claimed
}

// Picking one life stage out of the verdicts and out of the profiles leaves them paired.
proof fn one_stage_is_answered(
  recipe: Recipe,
  profiles: [Profile],
  verdicts: [StageVerdict],
  life_stage: Text,
) {
  require are_right_on_stages(
    recipe,
    profiles.filter(each => each.species == recipe.species),
    verdicts,
  )

  claim are_right_on_stages(
    recipe,
    profiles.filter(profile => covers(:stage(life_stage), recipe, profile)),
    verdicts.filter(each => each.life_stage == life_stage),
  )

  if profiles.last() is some(last) {
    earlier = if last.species == recipe.species { verdicts[..verdicts.size - 1] } else { verdicts }
    one_stage_is_answered(recipe, profiles[..profiles.size - 1], earlier, life_stage)
  }
}

fn listed_stages(batch: Batch, market: Market) -> StageVerdicts {
  check_stages(batch, market.profiles) else fail NotListed.species(batch.recipe.species)
}
