// The library's entry point for deciding on one label.
import ./label_rules {
  answers_name, answers_stages, can_be_checked, has_all_claims, has_name, has_stage, lists_stage,
  lists_style,
}
import ./life_stages { StageClaim, StageVerdict, check_claimed_stages }
import ./markets { Market, NotListed, check_species, rule_for }
import ./naming { NameVerdict, Named, check_name }
import ./recipe { Batch }

// A label may leave out either claim, as a treat's does its life stage.
pub data Label { name: NameClaim? = none, complete_for: StageClaim? = none }
pub data NameClaim { style: Text, named: Named }

// Holds a verdict for the name and for each life stage that the label claims.
pub data LabelVerdict { name: NameVerdict?, stages: List<StageVerdict> }

pub fn LabelVerdict.is_permitted(self) -> Bool {
  (@name?.is_permitted() else true) and @stages.all(each => each.is_permitted())
}

pub fn check_label(batch: Batch, market: Market, label: Label) -> LabelVerdict {
  claim never panics

  // It only fails for a stray species, or if the market doesn't list something that's claimed.
  claim succeeds == can_be_checked(batch.recipe, market, label)

  // A label is permitted exactly if all that it claims is true.
  claim if succeeds {
    result.is_permitted() == has_all_claims(batch.recipe, market, label)
  }

  // Each of its claims has a verdict, with the right blockers, and there's no other.
  claim if succeeds {
    if label.name is some(wanted) {
      result.name is some(found) and answers_name(batch.recipe, market, wanted, found)
    } else {
      result.name is none
    }
  }

  claim if succeeds {
    if label.complete_for is some(wanted) {
      answers_stages(batch.recipe, market, wanted, result.stages)
    } else {
      result.stages.is_empty()
    }
  }

  check_species(batch, market)
  var verdict = LabelVerdict { name: none, stages: [] }
  if label.name is some(wanted) { verdict.name = claimed_name(batch, market, wanted) }
  if label.complete_for is some(wanted) { verdict.stages = claimed_stages(batch, market, wanted) }
  verdict
}

fn claimed_name(batch: Batch, market: Market, wanted: NameClaim) -> NameVerdict {
  claim succeeds == lists_style(market, batch.recipe, wanted)
  claim if succeeds {
    result.is_permitted() == has_name(batch.recipe, market, wanted)
  }

  claim if succeeds { answers_name(batch.recipe, market, wanted, result) }

  check_name(batch, rule_for(market, batch.recipe.species, wanted.style), wanted.named)
}

fn claimed_stages(batch: Batch, market: Market, wanted: StageClaim) -> List<StageVerdict> {
  claim succeeds == lists_stage(market, batch.recipe, wanted)
  claim if succeeds {
    result.all(each => each.is_permitted()) == has_stage(batch.recipe, market, wanted)
  }

  claim if succeeds { answers_stages(batch.recipe, market, wanted, result) }

  verdicts = check_claimed_stages(batch, market.profiles, wanted)
  if not verdicts.is_empty() { return verdicts }

  species = batch.recipe.species
  if wanted is :stage(life_stage) and market.profiles.any(each => each.species == species) {
    fail NotListed.life_stage(life_stage)
  }

  fail NotListed.species(species)
}
