// What it means for a label's claims to be listed by a market, to be true, and to be rightly
// answered. The claims on the code refer to these definitions, which deliberately share no helper
// with it.
import ./labels { Label, NameClaim }
import ./life_stages { StageClaim, StageVerdict }
import ./markets { Market }
import ./name_rules { applies_to, earns_name, is_right_on_name }
import ./naming { NameVerdict, NamingRule }
import ./nutrient_rules { are_right_on_stages, covers, is_complete }
import ./recipe { Recipe }
import ./spelling { Name }

pub spec fn keeps_to_its_species(market: Market, recipe: Recipe) -> Bool {
  listed = market.species else return true
  listed.has(recipe.species)
    and (every profile in market.profiles { listed.has(profile.species) })
    and every rule in market.naming_rules {
      if rule.species is some(species) { listed.has(species) }
    }
}

pub spec fn can_be_checked(recipe: Recipe, market: Market, label: Label) -> Bool {
  keeps_to_its_species(market, recipe)
    and lists_needed_style(market, recipe, label)
    and (if label.complete_for is some(wanted) {
      lists_stage(market, recipe, wanted)
    } else {
      true
    })
}

pub spec fn has_all_claims(recipe: Recipe, market: Market, label: Label) -> Bool {
  (if label.name is some(wanted) { has_name(recipe, market, wanted) } else { true })
    and (if label.complete_for is some(wanted) { has_stage(recipe, market, wanted) } else { true })
}

pub spec fn lists_stage(market: Market, recipe: Recipe, wanted: StageClaim) -> Bool {
  any profile in market.profiles { covers(wanted, recipe, profile) }
}

pub spec fn has_stage(recipe: Recipe, market: Market, wanted: StageClaim) -> Bool {
  every profile in market.profiles {
    if covers(wanted, recipe, profile) { is_complete(recipe, profile) }
  }
}

pub spec fn answers_stages(
  recipe: Recipe,
  market: Market,
  wanted: StageClaim,
  verdicts: [StageVerdict],
) -> Bool {
  claimed = market.profiles.filter(profile => covers(wanted, recipe, profile))
  are_right_on_stages(recipe, claimed, verdicts)
}

pub spec fn rule_of_style(market: Market, style: Text) -> NamingRule? {
  market.naming_rules.first_where(rule => rule.style == style)
}

pub spec fn lists_style(market: Market, recipe: Recipe, wanted: NameClaim) -> Bool {
  rule_of_style(market, wanted.style) is some(rule) and applies_to(rule, recipe.species)
}

// A label with no name needs no style.
pub spec fn lists_needed_style(market: Market, recipe: Recipe, label: Label) -> Bool {
  if label.name is some(wanted) { lists_style(market, recipe, wanted) } else { true }
}

pub spec fn has_name(recipe: Recipe, market: Market, wanted: NameClaim) -> Bool {
  rule_of_style(market, wanted.style) is some(rule)
    and earns_name(recipe.ingredients, rule, wanted.named)
}

pub spec fn answers_name(
  recipe: Recipe,
  market: Market,
  wanted: NameClaim,
  verdict: NameVerdict,
) -> Bool {
  rule_of_style(market, wanted.style) is some(rule)
    and is_right_on_name(recipe.ingredients, rule, wanted.named, verdict)
}

pub spec fn tries_every_rule(rules: [NamingRule], name: Name, verdicts: [NameVerdict]) -> Bool {
  every rule in rules {
    any verdict in verdicts { verdict.style == rule.style and verdict.named == [name] }
  }
}
