// Measures the named ingredients' shares of a batch, and tests them against a naming rule.
part naming_proofs

import big { Integer }
import json { Json }
import ./fraction { Fraction }
import ./name_rules {
  applies_to, earns_name, falls_short, is_in_order_or_listed, is_met_or_listed, is_right_on_name,
  meets_need, name_asks_for, named_weight, omits_no_blocker, really_blocks, weight_with_water,
  whole_weight,
}
import ./numbers { Number, Percent }
import ./recipe { Batch, Ingredient }
import ./spelling { Name }

pub type Wording = Text where it.count("*") == 1, "needs one * where the ingredients go"

// Shares are by weight at mixing, and one that equals its minimum passes.
pub data NamingRule {
  style: Name,                        // How a label asks for this rule, such as "dinner".
  wording: Wording,                   // Such as "* dinner".
  species: Name? = none,              // With none, it applies to every species.
  min_share: Percent,                 // Of the named ingredients together, without plain water.
  min_share_with_water: Percent = 0,  // The same, of the whole batch.
  min_share_each: Percent = 0,        // Of each named ingredient, without plain water.
  heaviest_first: Bool = true,        // Whether the name has to list them in order of weight.
}

pub NamingRule is Json

pub fn NamingRule.is_for(self, species: Name) -> Bool { (@species else species) == species }

// What a product is named after, in the name's order. Each is some ingredients' `counts_as`.
pub type Named = List<Name> where not it.is_empty() and Set.of(it).size == it.size

pub type Whole = without_water | with_water

pub type NameNeed =
  | present(Name)
  | share(named: List<Name>, whole: Whole, min: Percent)
  | order(first: Name, next: Name)  // Ingredients of equal weight may come in either order.

pub type NameBlocker =
  | absent(Name)
  | too_little(named: List<Name>, whole: Whole, found_percent: Fraction, min: Percent)
  | out_of_order(lighter: Name, heavier: Name)

pub data NameVerdict { product_name: Text, style: Text, named: Named, blockers: List<NameBlocker> }

pub fn NameVerdict.is_permitted(self) -> Bool { @blockers.is_empty() }

pub fn check_name(batch: Batch, rule: NamingRule, take named: Named) -> NameVerdict {
  // Every verdict on a name is made here, so none comes from another species' rule.
  proved require applies_to(rule, batch.recipe.species)

  // The second claim speaks only of the blockers, so it takes the first to cover `is_permitted`.
  claim result.is_permitted() == earns_name(batch.recipe.ingredients, rule, named)
  claim is_right_on_name(batch.recipe.ingredients, rule, named, result)

  // A food is never named after something that isn't in it.
  claim if result.is_permitted() {
    every name in named {
      any each in batch.recipe.ingredients { each.counts_as == name }
    }
  }

  // Nor is it ever said to lack something that it has.
  claim every each in batch.recipe.ingredients {
    if each.counts_as is some(name) { not result.blockers.has(:absent(name)) }
  }

  NameVerdict {
    product_name: rule.wording.replace("*", in_words(named)),
    style: rule.style,
    blockers: name_blockers(batch.recipe.ingredients, rule, named),
    named,
  }
}

// A batch's weights can't overflow, since they sum to its own.
pub spec fn can_be_added_up(ingredients: [Ingredient]) -> Bool {
  weight_with_water(ingredients) <= Int.max_value()
}

// Lists all that a name needs under the rule, in the order in which it's reported. `check_name` and
// `adjust` both work from this list.
pub fn name_needs(rule: NamingRule, named: Named) -> List<NameNeed> {
  claim every need: NameNeed { result.has(need) == name_asks_for(rule, named, need) }

  var needs = named.map(name => NameNeed.present(name))

  // For one ingredient these are the same share, so it only has to reach the higher minimum.
  if named.size == 1 {
    needs.push(:share(named, :without_water, max(rule.min_share, rule.min_share_each)))
  } else {
    needs.push(:share(named, :without_water, rule.min_share))
    needs.append(each_share(named, rule.min_share_each))
  }

  needs.push(:share(named, :with_water, rule.min_share_with_water))
  if rule.heaviest_first { needs.append(each_order(named)) }
  needs
}

fn each_share(named: Named, min: Percent) -> List<NameNeed> {
  claim every need: NameNeed {
    result.has(need)
      == (need is :share(part, :without_water, least)
        and part.size == 1
        and named.has(part[0])
        and least == min)
  }

  named.map(name => NameNeed.share([name], :without_water, min))
}

fn each_order(named: Named) -> List<NameNeed> {
  claim every need: NameNeed {
    result.has(need)
      == (need is :order(first, next)
        and any at in 1..named.size { named[at - 1] == first and named[at] == next })
  }

  List.filled_by(named.size - 1, at => NameNeed.order(named[at], named[at + 1]))
}

fn name_blockers(ingredients: [Ingredient], rule: NamingRule, named: Named) -> List<NameBlocker> {
  proved require can_be_added_up(ingredients)

  claim result.is_empty() == earns_name(ingredients, rule, named)
  claim every blocker in result { really_blocks(ingredients, rule, named, blocker) }
  claim omits_no_blocker(ingredients, rule, named, result)

  needs = name_needs(rule, named)
  spec listed = needs
  var blockers = List<NameBlocker>()
  for at, need in take needs {
    invariant reports_each_miss(ingredients, listed[..at], blockers)

    if check_need(ingredients, need) is some(blocker) { blockers.push(blocker) }
  }

  proof the_misses_are_the_blockers(ingredients, rule, named, listed, blockers)

  // While an ingredient is absent, the shares and the order say nothing more.
  if blockers.any(each => each is :absent(_)) { blockers.retain(each => each is :absent(_)) }
  blockers
}

// Returns none if the food meets the need.
fn check_need(ingredients: [Ingredient], take need: NameNeed) -> NameBlocker? {
  proved require can_be_added_up(ingredients)

  claim (result is none) == meets_need(ingredients, old need)
  claim if result is some(blocker) { reports(ingredients, old need, blocker) }

  match take need {
    :present(name) => if weight_of(ingredients, [name]) == 0 { return :absent(name) }
    :share(named, whole, min) => if share_percent(ingredients, named, whole) is some(found)
        and found.compare(Number.units(min.units * 100)) < 0 {
      return :too_little(named, whole, found, min)
    }
    :order(first, next) => if weight_of(ingredients, [first]) < weight_of(ingredients, [next]) {
      return :out_of_order(first, next)
    }
  }

  none
}

// Returns the named ingredients' share together, or none if the whole weighs nothing.
pub fn share_percent(ingredients: [Ingredient], named: [Name], whole: Whole) -> Fraction? {
  proved require can_be_added_up(ingredients)

  claim (result is not none) == (whole_weight(ingredients, whole) > 0)
  claim if result is some(share) {
    share.numerator.value() == 100 * named_weight(ingredients, named)
      and share.denominator.value() == whole_weight(ingredients, whole)
  }

  part = i128(weight_of(ingredients, named))
  Fraction.of(Integer.from_i128(100 * part), Integer.from_int(weight_of_whole(ingredients, whole)))
}

// Returns the milligrams that a share is taken of.
pub fn weight_of_whole(ingredients: [Ingredient], whole: Whole) -> Int {
  proved require can_be_added_up(ingredients)

  claim result == whole_weight(ingredients, whole)

  ingredients.sum(each => if whole is :without_water and each.is_plain_water() {
    0
  } else {
    each.kg.units
  })
}

// Returns the milligrams of the ingredients that count as any of `named`.
pub fn weight_of(ingredients: [Ingredient], named: [Name]) -> Int {
  proved require can_be_added_up(ingredients)

  claim result == named_weight(ingredients, named)

  ingredients.sum(
    each => if not each.is_plain_water() and each.counts_as is some(name) and named.has(name) {
      each.kg.units
    } else {
      0
    }
  )
}

// Returns each thing that the food could be named after, in the recipe's order.
pub fn nameable(batch: Batch) -> List<Name> {
  claim every name: Name {
    result.has(name) == any each in batch.recipe.ingredients { each.counts_as == name }
  }

  claim result.all_distinct(name => name)

  Set.of(batch.recipe.ingredients.filter_map(each => each.counts_as)).keys()
}

// Joins names as in "chicken, lamb and rice".
pub fn in_words(names: [Text]) -> Text {
  if names.size < 2 { return names.join("") }
  "{names[..names.size - 1].join(", ")} and {names[names.size - 1]}"
}
