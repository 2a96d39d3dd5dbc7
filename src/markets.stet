// A market's tables of nutrient profiles and naming rules, with their checks and lookups.
import json { Json }
import ./label_rules { keeps_to_its_species }
import ./life_stages { Profile }
import ./name_rules { applies_to }
import ./naming { NamingRule }
import ./recipe { Batch }
import ./spelling { Name, find_two_spellings, reading }

// A repeat is refused, since a label could otherwise pass by the looser of the two. So is a
// second spelling of a species, whose life stages an all-stages claim would skip. Market would
// refuse that too, but only here does the message say that the fault is in `profiles`.
pub type Profiles = List<Profile>
  where Set.of(it.map(each => (each.species, reading(each.life_stage)))).size == it.size,
    "lists a life stage twice for one species",
    find_two_spellings(it.map(each => each.species)) is none, "spells one species in two ways"

pub type NamingRules = List<NamingRule>
  where Set.of(it.map(each => reading(each.style))).size == it.size, "lists a style twice",
    Set.of(it.map(each => reading(each.wording))).size == it.size,
    "gives two styles the same wording"

// Market's check of spellings doesn't read this list, which may have species that no table uses.
pub type SpeciesList = List<Name>
  where find_two_spellings(it) is none, "spells one species in two ways"

// Only here can a naming rule's species be compared with the profiles'. A second spelling of it
// would keep the rule from the foods that it's meant for.
pub data Market {
  species: SpeciesList? = none,  // With no list, any species is believed.
  profiles: Profiles,
  naming_rules: NamingRules,
}
  where find_two_spellings(species_in(profiles, naming_rules)) is none,
    "spells one species in two ways"

pub Market is Json

fn species_in(profiles: [Profile], rules: [NamingRule]) -> List<Text> {
  profiles.map(each => each.species) + rules.filter_map(each => each.species)
}

// The market's tables have nothing to test the claim against.
pub type NotListed = species(Text) | life_stage(Text) | style(Text) | style_for_species(Text)

pub NotListed is Shown {
  fn text(self) -> Text {
    match self {
      :species(species) => "the market has no profile for the species {species}"
      :life_stage(stage) => "the market has no life stage {stage} for this species"
      :style(style) => "the market has no naming rule with the style {style}"
      :style_for_species(style) =>
        "the market has no naming rule with the style {style} for this species"
    }
  }
}

// A species is missing from the market's own list, so it may be a misspelling.
pub type StraySpecies = in_profile(Text) | in_naming_rule(Text) | in_recipe(Text)

pub StraySpecies is Shown {
  fn text(self) -> Text {
    subject = match self {
      :in_profile(species) => "a profile is for {species}"
      :in_naming_rule(species) => "a naming rule is for {species}"
      :in_recipe(species) => "the recipe is for {species}"
    }

    "{subject}, which isn't in the market's list of species"
  }
}

// This isn't a `where` on Market, since that couldn't name the species in its message.
pub fn check_species(batch: Batch, market: Market) {
  claim succeeds == keeps_to_its_species(market, batch.recipe)

  listed = Set.of(market.species else return)
  for profile in market.profiles {
    if not listed.has(profile.species) { fail StraySpecies.in_profile(profile.species) }
  }

  for rule in market.naming_rules {
    if rule.species is some(species) and not listed.has(species) {
      fail StraySpecies.in_naming_rule(species)
    }
  }

  if not listed.has(batch.recipe.species) { fail StraySpecies.in_recipe(batch.recipe.species) }
}

pub fn rules_of_species(market: Market, species: Name) -> List<NamingRule> {
  claim identical(result, market.naming_rules.filter(rule => applies_to(rule, species)))

  market.naming_rules.filter(rule => rule.is_for(species))
}

pub fn rule_for(market: Market, species: Name, style: Text) -> NamingRule {
  rule =
    market.naming_rules.first_where(each => each.style == style) else fail NotListed.style(style)
  if not rule.is_for(species) { fail NotListed.style_for_species(style) }
  rule
}
