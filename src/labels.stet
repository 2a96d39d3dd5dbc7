// The library's entry points. `assess` finds what a food may claim in a market, and `check_label`
// decides on one label.
import json { Json }
import ./life_stages { Profile, StageVerdict, StageVerdicts, check_stages }
import ./name_rules { earns_name }
import ./naming { NameVerdict, Named, NamingRule, check_name, nameable }
import ./nutrient_rules { is_complete }
import ./recipe { Batch, Recipe }

// A repeat is refused, since a label could otherwise pass by the looser of the two.
pub type Profiles = List<Profile>
  where Set.of(it.map(each => (each.species, each.life_stage))).size == it.size,
    "lists a life stage twice for one species"

pub type NamingRules = List<NamingRule>
  where Set.of(it.map(each => each.style)).size == it.size, "lists a style twice"

pub data Market { profiles: Profiles, naming_rules: NamingRules }

pub Market is Json

// The market's tables have nothing to test the claim against.
pub type NotListed = species(Text) | life_stage(Text) | style(Text)

pub NotListed is Shown {
  fn text(self) -> Text {
    match self {
      :species(species) => "the market has no profile for the species {species}"
      :life_stage(stage) => "the market has no life stage {stage} for this species"
      :style(style) => "the market has no naming rule with the style {style}"
    }
  }
}

// `names` tries each ingredient alone under each rule. For several in one name, use `check_label`.
pub data Assessment { life_stages: StageVerdicts, names: List<NameVerdict> }

pub fn assess(batch: Batch, market: Market) -> Assessment {
  claim fails == not lists_stage(market, batch.recipe, :all_stages)
  claim if succeeds {
    result.life_stages.permits_all_stages() == has_stage(batch.recipe, market, :all_stages)
  }

  // Each name is permitted exactly if the food earns it, under a rule of that style.
  claim if succeeds {
    every verdict in result.names {
      any rule in market.naming_rules {
        rule.style == verdict.style
          and verdict.is_permitted() == earns_name(batch.recipe.ingredients, rule, verdict.named)
      }
    }
  }

  life_stages = listed_stages(batch, market)
  var names = List<NameVerdict>()
  for name in nameable(batch) {
    for rule in market.naming_rules { names.push(check_name(batch, rule, [name])) }
  }

  Assessment { life_stages, names }
}

// A label may leave out either claim, as a treat's does its life stage.
pub data Label { name: NameClaim? = none, complete_for: StageClaim? = none }
pub data NameClaim { style: Text, named: Named }
pub type StageClaim = stage(Text) | all_stages

// Holds a verdict for the name and for each life stage that the label claims.
pub data LabelVerdict { name: NameVerdict?, stages: List<StageVerdict> }

pub fn LabelVerdict.is_permitted(self) -> Bool {
  (@name?.is_permitted() else true) and @stages.all(each => each.is_permitted())
}

spec fn covers(wanted: StageClaim, recipe: Recipe, profile: Profile) -> Bool {
  profile.species == recipe.species and match wanted {
    :stage(life_stage) => profile.life_stage == life_stage
    :all_stages => true
  }
}

spec fn lists_stage(market: Market, recipe: Recipe, wanted: StageClaim) -> Bool {
  any profile in market.profiles { covers(wanted, recipe, profile) }
}

spec fn has_stage(recipe: Recipe, market: Market, wanted: StageClaim) -> Bool {
  every profile in market.profiles {
    if covers(wanted, recipe, profile) { is_complete(recipe, profile) }
  }
}

spec fn lists_style(market: Market, wanted: NameClaim) -> Bool {
  any rule in market.naming_rules { rule.style == wanted.style }
}

spec fn has_name(recipe: Recipe, market: Market, wanted: NameClaim) -> Bool {
  market.naming_rules.first_where(rule => rule.style == wanted.style) is some(rule)
    and earns_name(recipe.ingredients, rule, wanted.named)
}

pub fn check_label(batch: Batch, market: Market, label: Label) -> LabelVerdict {
  // It only fails if the market doesn't list something that the label claims.
  claim succeeds
    == ((if label.name is some(wanted) { lists_style(market, wanted) } else { true })
      and (if label.complete_for is some(wanted) {
        lists_stage(market, batch.recipe, wanted)
      } else {
        true
      }))

  // A label is permitted exactly if all that it claims is true.
  claim if succeeds {
    result.is_permitted()
      == ((if label.name is some(wanted) { has_name(batch.recipe, market, wanted) } else { true })
        and (if label.complete_for is some(wanted) {
          has_stage(batch.recipe, market, wanted)
        } else {
          true
        }))
  }

  var verdict = LabelVerdict { name: none, stages: [] }
  if label.name is some(wanted) { verdict.name = claimed_name(batch, market, wanted) }
  if label.complete_for is some(wanted) { verdict.stages = claimed_stages(batch, market, wanted) }
  verdict
}

fn claimed_name(batch: Batch, market: Market, wanted: NameClaim) -> NameVerdict {
  claim succeeds == lists_style(market, wanted)
  claim if succeeds {
    result.is_permitted() == has_name(batch.recipe, market, wanted)
  }

  rule = market.naming_rules.first_where(each => each.style == wanted.style)
    else fail NotListed.style(wanted.style)
  check_name(batch, rule, wanted.named)
}

fn claimed_stages(batch: Batch, market: Market, wanted: StageClaim) -> List<StageVerdict> {
  claim succeeds == lists_stage(market, batch.recipe, wanted)
  claim if succeeds {
    result.all(each => each.is_permitted()) == has_stage(batch.recipe, market, wanted)
  }

  listed = listed_stages(batch, market).stages
  :stage(life_stage) = wanted else return listed
  claimed = listed.filter(each => each.life_stage == life_stage)
  if claimed.is_empty() { fail NotListed.life_stage(life_stage) }
  claimed
}

fn listed_stages(batch: Batch, market: Market) -> StageVerdicts {
  check_stages(batch, market.profiles) else fail NotListed.species(batch.recipe.species)
}
