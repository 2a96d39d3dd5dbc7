// Measures the named ingredients' shares of a batch, and tests them against a naming rule.
import big { Integer }
import json { Json }
import ./fraction { Fraction }
import ./name_rules {
  applies_to, earns_name, falls_short, is_at_least, is_heaviest_first, is_in_order_or_listed,
  is_met_or_listed, is_misordered, is_right_on_name, named_weight, omits_no_blocker, really_blocks,
  weight_with_water, weight_without_water, whole_weight,
}
import ./numbers { Number, Percent }
import ./recipe { Batch, Ingredient }
import ./spelling { Name }

pub type Wording = Text where it.count("*") == 1, "needs one * where the ingredients go"

// Shares are by weight at mixing, and one that equals its minimum passes.
pub data NamingRule {
  style: Name,                        // How a label asks for this rule, such as "dinner".
  wording: Wording,                   // Such as "* dinner".
  species: Name? = none,              // With none, it applies to every species.
  min_share: Percent,                 // Of the named ingredients together, without plain water.
  min_share_with_water: Percent = 0,  // The same, of the whole batch.
  min_share_each: Percent = 0,        // Of each named ingredient, without plain water.
  heaviest_first: Bool = true,        // Whether the name has to list them in order of weight.
}

pub NamingRule is Json

pub fn NamingRule.is_for(self, species: Name) -> Bool { (@species else species) == species }

// What a product is named after, in the name's order. Each is some ingredients' `counts_as`.
pub type Named = List<Name> where not it.is_empty() and Set.of(it).size == it.size

pub type Whole = without_water | with_water

pub type NameBlocker =
  | absent(Name)
  | too_little(named: List<Name>, whole: Whole, found_percent: Fraction, min: Percent)
  | out_of_order(lighter: Name, heavier: Name)

pub data NameVerdict { product_name: Text, style: Text, named: Named, blockers: List<NameBlocker> }

pub fn NameVerdict.is_permitted(self) -> Bool { @blockers.is_empty() }

pub fn check_name(batch: Batch, rule: NamingRule, named: Named) -> NameVerdict {
  // Every verdict on a name is made here, so none comes from another species' rule.
  proved require applies_to(rule, batch.recipe.species)

  // The second claim speaks only of the blockers, so it takes the first to cover `is_permitted`.
  claim result.is_permitted() == earns_name(batch.recipe.ingredients, rule, named)
  claim is_right_on_name(batch.recipe.ingredients, rule, named, result)

  // A food is never named after something that isn't in it.
  claim if result.is_permitted() {
    every name in named {
      any each in batch.recipe.ingredients { each.counts_as == name }
    }
  }

  // Nor is it ever said to lack something that it has.
  claim every each in batch.recipe.ingredients {
    if each.counts_as is some(name) { not result.blockers.has(:absent(name)) }
  }

  NameVerdict {
    product_name: rule.wording.replace("*", in_words(named)),
    style: rule.style,
    named,
    blockers: name_blockers(batch.recipe.ingredients, rule, named),
  }
}

// A batch's weights can't overflow, since they sum to its own.
pub spec fn can_be_added_up(ingredients: [Ingredient]) -> Bool {
  weight_with_water(ingredients) <= Int.max_value()
}

fn name_blockers(ingredients: [Ingredient], rule: NamingRule, named: Named) -> List<NameBlocker> {
  proved require can_be_added_up(ingredients)

  claim result.is_empty() == earns_name(ingredients, rule, named)
  claim every blocker in result { really_blocks(ingredients, rule, named, blocker) }
  claim omits_no_blocker(ingredients, rule, named, result)

  var blockers = List<NameBlocker>()
  for at, name in named {
    invariant blockers.is_empty()
      == every done in named[..at] { named_weight(ingredients, [done]) > 0 }

    if weight_of(ingredients, [name]) == 0 { blockers.push(:absent(name)) }
  }

  if not blockers.is_empty() { return blockers }

  // For one ingredient these are the same share, so it's tested once, against the higher minimum.
  if named.size == 1 {
    higher = max(rule.min_share, rule.min_share_each)
    check_share(edit blockers, ingredients, named, :without_water, higher)
  } else {
    check_share(edit blockers, ingredients, named, :without_water, rule.min_share)
    check_each_share(edit blockers, ingredients, named, rule.min_share_each)
  }

  check_share(edit blockers, ingredients, named, :with_water, rule.min_share_with_water)
  if rule.heaviest_first { check_order(edit blockers, ingredients, named) }
  blockers
}

fn check_share(
  edit blockers: List<NameBlocker>,
  ingredients: [Ingredient],
  named: [Name],
  whole: Whole,
  min: Percent,
) {
  proved require can_be_added_up(ingredients)
  proved require weight_without_water(ingredients) > 0

  claim blockers.is_empty()
    == ((old blockers).is_empty()
      and is_at_least(named_weight(ingredients, named), whole_weight(ingredients, whole), min))
  claim (old blockers).is_prefix_of(blockers)
  claim is_met_or_listed(ingredients, named, whole, min, blockers)
  claim every added in blockers[(old blockers).size..] {
    added is :too_little(part, of, found, needed)
      and part == named
      and of == whole
      and needed == min
      and falls_short(ingredients, part, of, found, needed)
  }

  found = share_percent(ingredients, named, whole) else panic("a named ingredient is present")
  if found.compare(Number.units(min.units * 100)) < 0 {
    blockers.push(:too_little(named, whole, found, min))
  }
}

fn check_each_share(
  edit blockers: List<NameBlocker>,
  ingredients: [Ingredient],
  named: [Name],
  min: Percent,
) {
  proved require can_be_added_up(ingredients)
  proved require weight_without_water(ingredients) > 0

  claim blockers.is_empty()
    == ((old blockers).is_empty() and every name in named {
      is_at_least(named_weight(ingredients, [name]), weight_without_water(ingredients), min)
    })

  claim (old blockers).is_prefix_of(blockers)
  claim every name in named {
    is_met_or_listed(ingredients, [name], :without_water, min, blockers)
  }

  claim every added in blockers[(old blockers).size..] {
    added is :too_little(part, :without_water, found, needed)
      and part.size == 1
      and named.has(part[0])
      and needed == min
      and falls_short(ingredients, part, :without_water, found, needed)
  }

  for name in named {
    check_share(edit blockers, ingredients, [name], :without_water, min)
  }
}

// Ingredients of equal weight may come in either order.
fn check_order(edit blockers: List<NameBlocker>, ingredients: [Ingredient], named: [Name]) {
  proved require can_be_added_up(ingredients)

  claim blockers.is_empty() == ((old blockers).is_empty() and is_heaviest_first(ingredients, named))
  claim (old blockers).is_prefix_of(blockers)
  claim is_in_order_or_listed(ingredients, named, blockers)
  claim every added in blockers[(old blockers).size..] {
    added is :out_of_order(lighter, heavier) and is_misordered(ingredients, named, lighter, heavier)
  }

  for at in 1..named.size {
    if weight_of(ingredients, [named[at - 1]]) < weight_of(ingredients, [named[at]]) {
      blockers.push(:out_of_order(named[at - 1], named[at]))
    }
  }
}

// Returns the named ingredients' share together, or none if the whole weighs nothing.
pub fn share_percent(ingredients: [Ingredient], named: [Name], whole: Whole) -> Fraction? {
  proved require can_be_added_up(ingredients)

  claim (result is not none) == (whole_weight(ingredients, whole) > 0)
  claim if result is some(share) {
    share.numerator.value() == 100 * named_weight(ingredients, named)
      and share.denominator.value() == whole_weight(ingredients, whole)
  }

  part = Integer.from_int(weight_of(ingredients, named))
  Fraction.of(part.mul_int(100), Integer.from_int(weight_of_whole(ingredients, whole)))
}

// Returns the milligrams that a share is taken of.
pub fn weight_of_whole(ingredients: [Ingredient], whole: Whole) -> Int {
  proved require can_be_added_up(ingredients)

  claim result == whole_weight(ingredients, whole)

  ingredients.sum(each => if whole is :without_water and each.is_plain_water() {
    0
  } else {
    each.kg.units
  })
}

// Returns the milligrams of the ingredients that count as any of `named`.
pub fn weight_of(ingredients: [Ingredient], named: [Name]) -> Int {
  proved require can_be_added_up(ingredients)

  claim result == named_weight(ingredients, named)

  ingredients.sum(
    each => if not each.is_plain_water() and each.counts_as is some(name) and named.has(name) {
      each.kg.units
    } else {
      0
    }
  )
}

// Returns each thing that the food could be named after, in the recipe's order.
pub fn nameable(batch: Batch) -> List<Name> {
  claim every name: Name {
    result.has(name) == any each in batch.recipe.ingredients { each.counts_as == name }
  }

  claim result.all_distinct(name => name)

  Set.of(batch.recipe.ingredients.filter_map(each => each.counts_as)).keys()
}

// Joins names as in "chicken, lamb and rice".
pub fn in_words(names: [Text]) -> Text {
  if names.size < 2 { return names.join("") }
  "{names[..names.size - 1].join(", ")} and {names[names.size - 1]}"
}
