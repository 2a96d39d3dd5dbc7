// The library's entry points. `assess` finds what a food may claim in a market, and `check_label`
// decides on one label.
import json { Json }
import ./life_stages { Profile, StageVerdict, StageVerdicts, check_stages }
import ./name_rules { applies_to, earns_name, is_right_on_name }
import ./naming { NameVerdict, Named, NamingRule, check_name, nameable }
import ./nutrient_rules { are_right_on_stages, is_complete }
import ./recipe { Batch, Recipe }
import ./spelling { Name, find_two_spellings, reading }

// A repeat is refused, since a label could otherwise pass by the looser of the two. So is a
// second spelling of a species, whose life stages an all-stages claim would skip.
pub type Profiles = List<Profile>
  where Set.of(it.map(each => (each.species, reading(each.life_stage)))).size == it.size,
    "lists a life stage twice for one species",
    find_two_spellings(it.map(each => each.species)) is none, "spells one species in two ways"

pub type NamingRules = List<NamingRule>
  where Set.of(it.map(each => reading(each.style))).size == it.size, "lists a style twice",
    Set.of(it.map(each => reading(each.wording))).size == it.size,
    "gives two styles the same wording"

pub type SpeciesList = List<Name>
  where find_two_spellings(it) is none, "spells one species in two ways"

pub data Market {
  species: SpeciesList? = none,  // With no list, any species is believed.
  profiles: Profiles,
  naming_rules: NamingRules,
}
  where find_two_spellings(species_in(profiles, naming_rules)) is none,
    "spells one species in two ways"

pub Market is Json

fn species_in(profiles: [Profile], rules: [NamingRule]) -> List<Text> {
  profiles.map(each => each.species) + rules.filter_map(each => each.species)
}

// The market's tables have nothing to test the claim against.
pub type NotListed = species(Text) | life_stage(Text) | style(Text) | style_for_species(Text)

pub NotListed is Shown {
  fn text(self) -> Text {
    match self {
      :species(species) => "the market has no profile for the species {species}"
      :life_stage(stage) => "the market has no life stage {stage} for this species"
      :style(style) => "the market has no naming rule with the style {style}"
      :style_for_species(style) =>
        "the market has no naming rule with the style {style} for this species"
    }
  }
}

// A species is missing from the market's own list, so it may be a misspelling.
pub type StraySpecies = in_profile(Text) | in_naming_rule(Text) | in_recipe(Text)

pub StraySpecies is Shown {
  fn text(self) -> Text {
    subject = match self {
      :in_profile(species) => "a profile is for {species}"
      :in_naming_rule(species) => "a naming rule is for {species}"
      :in_recipe(species) => "the recipe is for {species}"
    }

    "{subject}, which isn't in the market's list of species"
  }
}

spec fn keeps_to_its_species(market: Market, recipe: Recipe) -> Bool {
  listed = market.species else return true
  listed.has(recipe.species)
    and (every profile in market.profiles { listed.has(profile.species) })
    and every rule in market.naming_rules {
      if rule.species is some(species) { listed.has(species) }
    }
}

// This isn't a `where` on Market, since that couldn't name the species in its message.
fn check_species(batch: Batch, market: Market) {
  claim succeeds == keeps_to_its_species(market, batch.recipe)

  listed = Set.of(market.species else return)
  for profile in market.profiles {
    if not listed.has(profile.species) { fail StraySpecies.in_profile(profile.species) }
  }

  for rule in market.naming_rules {
    if rule.species is some(species) and not listed.has(species) {
      fail StraySpecies.in_naming_rule(species)
    }
  }

  if not listed.has(batch.recipe.species) { fail StraySpecies.in_recipe(batch.recipe.species) }
}

// `names` tries each ingredient alone under each rule for the food's species. For several in one
// name, use `check_label`.
pub data Assessment { life_stages: StageVerdicts, names: List<NameVerdict> }

pub fn assess(batch: Batch, market: Market) -> Assessment {
  spec applying = market.naming_rules.filter(rule => applies_to(rule, batch.recipe.species))
  claim never panics
  claim succeeds
    == (keeps_to_its_species(market, batch.recipe)
      and lists_stage(market, batch.recipe, :all_stages))
  claim if succeeds {
    result.life_stages.permits_all_stages() == has_stage(batch.recipe, market, :all_stages)
  }

  // Each listed life stage has its verdict, with the right blockers.
  claim if succeeds {
    answers_stages(batch.recipe, market, :all_stages, result.life_stages.stages)
  }

  // Each name is permitted exactly if the food earns it, under a rule of that style, and has the
  // right blockers.
  claim if succeeds {
    every verdict in result.names {
      any rule in applying {
        is_right_on_name(batch.recipe.ingredients, rule, verdict.named, verdict)
      }
    }
  }

  // Each thing that an ingredient counts as is tried under each rule that applies, and there's
  // nothing more.
  claim if succeeds {
    every each in batch.recipe.ingredients {
      if each.counts_as is some(name) { tries_every_rule(applying, name, result.names) }
    }
  }

  claim if succeeds { result.names.size == nameable(batch).size * applying.size }

  check_species(batch, market)
  life_stages = listed_stages(batch, market)
  rules = rules_of_species(market, batch.recipe.species)
  var names = List<NameVerdict>()
  candidates = nameable(batch)
  for at, name in candidates {
    invariant every done in candidates[..at] { tries_every_rule(rules, done, names) }

    names.append(under_every_rule(batch, rules, name))
  }

  Assessment { life_stages, names }
}

fn rules_of_species(market: Market, species: Name) -> List<NamingRule> {
  claim identical(result, market.naming_rules.filter(rule => applies_to(rule, species)))

  market.naming_rules.filter(rule => rule.is_for(species))
}

fn under_every_rule(batch: Batch, rules: [NamingRule], name: Name) -> List<NameVerdict> {
  proved require every rule in rules { applies_to(rule, batch.recipe.species) }

  claim result.size == rules.size
  claim every at, rule in rules {
    is_right_on_name(batch.recipe.ingredients, rule, [name], result[at])
  }

  claim tries_every_rule(rules, name, result)

  rules.map(rule => check_name(batch, rule, [name]))
}

// A label may leave out either claim, as a treat's does its life stage.
pub data Label { name: NameClaim? = none, complete_for: StageClaim? = none }
pub data NameClaim { style: Text, named: Named }
pub type StageClaim = stage(Text) | all_stages

// Holds a verdict for the name and for each life stage that the label claims.
pub data LabelVerdict { name: NameVerdict?, stages: List<StageVerdict> }

pub fn LabelVerdict.is_permitted(self) -> Bool {
  (@name?.is_permitted() else true) and @stages.all(each => each.is_permitted())
}

pub spec fn covers(wanted: StageClaim, recipe: Recipe, profile: Profile) -> Bool {
  profile.species == recipe.species and match wanted {
    :stage(life_stage) => profile.life_stage == life_stage
    :all_stages => true
  }
}

spec fn lists_stage(market: Market, recipe: Recipe, wanted: StageClaim) -> Bool {
  any profile in market.profiles { covers(wanted, recipe, profile) }
}

pub spec fn has_stage(recipe: Recipe, market: Market, wanted: StageClaim) -> Bool {
  every profile in market.profiles {
    if covers(wanted, recipe, profile) { is_complete(recipe, profile) }
  }
}

spec fn answers_stages(
  recipe: Recipe,
  market: Market,
  wanted: StageClaim,
  verdicts: [StageVerdict],
) -> Bool {
  claimed = market.profiles.filter(profile => covers(wanted, recipe, profile))
  are_right_on_stages(recipe, claimed, verdicts)
}

spec fn tries_every_rule(rules: [NamingRule], name: Name, verdicts: [NameVerdict]) -> Bool {
  every rule in rules {
    any verdict in verdicts { verdict.style == rule.style and verdict.named == [name] }
  }
}

pub spec fn lists_style(market: Market, recipe: Recipe, wanted: NameClaim) -> Bool {
  market.naming_rules.first_where(rule => rule.style == wanted.style) is some(rule)
    and applies_to(rule, recipe.species)
}

pub spec fn has_name(recipe: Recipe, market: Market, wanted: NameClaim) -> Bool {
  market.naming_rules.first_where(rule => rule.style == wanted.style) is some(rule)
    and earns_name(recipe.ingredients, rule, wanted.named)
}

spec fn answers_name(
  recipe: Recipe,
  market: Market,
  wanted: NameClaim,
  verdict: NameVerdict,
) -> Bool {
  market.naming_rules.first_where(rule => rule.style == wanted.style) is some(rule)
    and is_right_on_name(recipe.ingredients, rule, wanted.named, verdict)
}

pub spec fn can_be_checked(recipe: Recipe, market: Market, label: Label) -> Bool {
  keeps_to_its_species(market, recipe)
    and (if label.name is some(wanted) { lists_style(market, recipe, wanted) } else { true })
    and (if label.complete_for is some(wanted) {
      lists_stage(market, recipe, wanted)
    } else {
      true
    })
}

pub fn check_label(batch: Batch, market: Market, label: Label) -> LabelVerdict {
  claim never panics

  // It only fails for a stray species, or if the market doesn't list something that's claimed.
  claim succeeds == can_be_checked(batch.recipe, market, label)

  // A label is permitted exactly if all that it claims is true.
  claim if succeeds {
    result.is_permitted()
      == ((if label.name is some(wanted) { has_name(batch.recipe, market, wanted) } else { true })
        and (if label.complete_for is some(wanted) {
          has_stage(batch.recipe, market, wanted)
        } else {
          true
        }))
  }

  // Each of its claims has a verdict, with the right blockers, and there's no other.
  claim if succeeds {
    if label.name is some(wanted) {
      result.name is some(found) and answers_name(batch.recipe, market, wanted, found)
    } else {
      result.name is none
    }
  }

  claim if succeeds {
    if label.complete_for is some(wanted) {
      answers_stages(batch.recipe, market, wanted, result.stages)
    } else {
      result.stages.is_empty()
    }
  }

  check_species(batch, market)
  var verdict = LabelVerdict { name: none, stages: [] }
  if label.name is some(wanted) { verdict.name = claimed_name(batch, market, wanted) }
  if label.complete_for is some(wanted) { verdict.stages = claimed_stages(batch, market, wanted) }
  verdict
}

fn claimed_name(batch: Batch, market: Market, wanted: NameClaim) -> NameVerdict {
  claim succeeds == lists_style(market, batch.recipe, wanted)
  claim if succeeds {
    result.is_permitted() == has_name(batch.recipe, market, wanted)
  }

  claim if succeeds { answers_name(batch.recipe, market, wanted, result) }

  check_name(batch, rule_for(market, batch.recipe.species, wanted.style), wanted.named)
}

pub fn rule_for(market: Market, species: Name, style: Text) -> NamingRule {
  rule =
    market.naming_rules.first_where(each => each.style == style) else fail NotListed.style(style)
  if not rule.is_for(species) { fail NotListed.style_for_species(style) }
  rule
}

fn claimed_stages(batch: Batch, market: Market, wanted: StageClaim) -> List<StageVerdict> {
  claim succeeds == lists_stage(market, batch.recipe, wanted)
  claim if succeeds {
    result.all(each => each.is_permitted()) == has_stage(batch.recipe, market, wanted)
  }

  claim if succeeds { answers_stages(batch.recipe, market, wanted, result) }

  listed = listed_stages(batch, market).stages
  :stage(life_stage) = wanted else return listed
  claimed = listed.filter(each => each.life_stage == life_stage)
  if claimed.is_empty() { fail NotListed.life_stage(life_stage) }
  proof one_stage_is_answered(batch.recipe, market.profiles, listed, life_stage)
  claimed
}

// Picking one life stage out of the verdicts and out of the profiles leaves them paired.
proof fn one_stage_is_answered(
  recipe: Recipe,
  profiles: [Profile],
  verdicts: [StageVerdict],
  life_stage: Text,
) {
  require are_right_on_stages(
    recipe,
    profiles.filter(each => each.species == recipe.species),
    verdicts,
  )

  claim are_right_on_stages(
    recipe,
    profiles.filter(profile => covers(:stage(life_stage), recipe, profile)),
    verdicts.filter(each => each.life_stage == life_stage),
  )

  if profiles.last() is some(last) {
    earlier = if last.species == recipe.species { verdicts[..verdicts.size - 1] } else { verdicts }
    one_stage_is_answered(recipe, profiles[..profiles.size - 1], earlier, life_stage)
  }
}

fn listed_stages(batch: Batch, market: Market) -> StageVerdicts {
  check_stages(batch, market.profiles) else fail NotListed.species(batch.recipe.species)
}
