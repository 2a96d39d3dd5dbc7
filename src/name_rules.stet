// What it means for a food to earn a name, in exact arithmetic. The claims on the code refer to
// these definitions, which deliberately share no helper with it.
import ./fraction { Fraction }
import ./naming { NameBlocker, NameNeed, NameVerdict, NamingRule, Whole }
import ./numbers { Percent }
import ./recipe { Ingredient }
import ./spelling { Name }

pub spec fn applies_to(rule: NamingRule, species: Name) -> Bool {
  rule.species is none or rule.species == species
}

pub spec fn earns_name(ingredients: [Ingredient], rule: NamingRule, named: [Name]) -> Bool {
  together = named_weight(ingredients, named)
  solids = weight_without_water(ingredients)
  (every name in named { named_weight(ingredients, [name]) > 0 })
    and is_at_least(together, solids, rule.min_share)
    and is_at_least(together, weight_with_water(ingredients), rule.min_share_with_water)
    and (every name in named {
      is_at_least(named_weight(ingredients, [name]), solids, rule.min_share_each)
    })
    and (not rule.heaviest_first or is_heaviest_first(ingredients, named))
}

// The separate things that `earns_name` asks for.
pub spec fn name_asks_for(rule: NamingRule, named: [Name], need: NameNeed) -> Bool {
  match need {
    :present(name) => named.has(name)
    :share(part, :with_water, min) => part == named and min == rule.min_share_with_water
    :share(part, :without_water, min) => if named.size == 1 {
      part == named and min.units == max(rule.min_share.units, rule.min_share_each.units)
    } else {
      (part == named and min == rule.min_share)
        or (part.size == 1 and named.has(part[0]) and min == rule.min_share_each)
    }
    :order(first, next) => rule.heaviest_first
      and any at in 1..named.size { named[at - 1] == first and named[at] == next }
  }
}

pub spec fn meets_need(ingredients: [Ingredient], need: NameNeed) -> Bool {
  match need {
    :present(name) => named_weight(ingredients, [name]) > 0
    :share(named, whole, min) =>
      is_at_least(named_weight(ingredients, named), whole_weight(ingredients, whole), min)
    :order(first, next) => named_weight(ingredients, [first]) >= named_weight(ingredients, [next])
  }
}

// Each of the verdict's blockers is true, and none is left out.
pub spec fn is_right_on_name(
  ingredients: [Ingredient],
  rule: NamingRule,
  named: [Name],
  verdict: NameVerdict,
) -> Bool {
  verdict.style == rule.style
    and verdict.named == named
    and verdict.blockers.is_empty() == earns_name(ingredients, rule, named)
    and (every blocker in verdict.blockers { really_blocks(ingredients, rule, named, blocker) })
    and omits_no_blocker(ingredients, rule, named, verdict.blockers)
}

pub spec fn really_blocks(
  ingredients: [Ingredient],
  rule: NamingRule,
  named: [Name],
  blocker: NameBlocker,
) -> Bool {
  match blocker {
    :absent(name) => named.has(name) and named_weight(ingredients, [name]) == 0
    :too_little(short, whole, percent, min) => asks_for_share(rule, named, short, whole, min)
      and falls_short(ingredients, short, whole, percent, min)
    :out_of_order(lighter, heavier) =>
      rule.heaviest_first and is_misordered(ingredients, named, lighter, heavier)
  }
}

pub spec fn is_misordered(
  ingredients: [Ingredient],
  named: [Name],
  first: Name,
  next: Name,
) -> Bool {
  (any at in 1..named.size { named[at - 1] == first and named[at] == next })
    and named_weight(ingredients, [first]) < named_weight(ingredients, [next])
}

pub spec fn falls_short(
  ingredients: [Ingredient],
  part: [Name],
  whole: Whole,
  percent: Fraction,
  min: Percent,
) -> Bool {
  not is_at_least(named_weight(ingredients, part), whole_weight(ingredients, whole), min)
    and percent.numerator.value() == 100 * named_weight(ingredients, part)
    and percent.denominator.value() == whole_weight(ingredients, whole)
}

// The rule needs `part`, which is all of the named ingredients or one of them, to be `min` percent.
spec fn asks_for_share(
  rule: NamingRule,
  named: [Name],
  part: [Name],
  whole: Whole,
  min: Percent,
) -> Bool {
  match whole {
    :with_water => part == named and min == rule.min_share_with_water
    :without_water => (part == named and min == rule.min_share)
      or (part.size == 1 and named.has(part[0]) and min == rule.min_share_each)
  }
}

// While an ingredient is absent, the shares and the order aren't reported.
pub spec fn omits_no_blocker(
  ingredients: [Ingredient],
  rule: NamingRule,
  named: [Name],
  blockers: [NameBlocker],
) -> Bool {
  if any name in named { named_weight(ingredients, [name]) == 0 } {
    return every name in named {
      if named_weight(ingredients, [name]) == 0 { blockers.has(:absent(name)) }
    }
  }

  is_met_or_listed(ingredients, named, :without_water, rule.min_share, blockers)
    and is_met_or_listed(ingredients, named, :with_water, rule.min_share_with_water, blockers)
    and (every name in named {
      is_met_or_listed(ingredients, [name], :without_water, rule.min_share_each, blockers)
    })
    and (not rule.heaviest_first or is_in_order_or_listed(ingredients, named, blockers))
}

pub spec fn is_met_or_listed(
  ingredients: [Ingredient],
  part: [Name],
  whole: Whole,
  min: Percent,
  blockers: [NameBlocker],
) -> Bool {
  is_at_least(named_weight(ingredients, part), whole_weight(ingredients, whole), min)
    or any blocker in blockers {
      blocker is :too_little(short, of, _, needed)
        and short == part
        and of == whole
        and needed >= min
    }
}

pub spec fn is_in_order_or_listed(
  ingredients: [Ingredient],
  named: [Name],
  blockers: [NameBlocker],
) -> Bool {
  every at in 1..named.size {
    named_weight(ingredients, [named[at - 1]]) >= named_weight(ingredients, [named[at]])
      or blockers.has(:out_of_order(named[at - 1], named[at]))
  }
}

pub spec fn is_heaviest_first(ingredients: [Ingredient], named: [Name]) -> Bool {
  every at in 1..named.size {
    named_weight(ingredients, [named[at - 1]]) >= named_weight(ingredients, [named[at]])
  }
}

pub spec fn is_at_least(part: Int, whole: Int, percent: Percent) -> Bool {
  part * 1_000_000 >= percent.units * whole
}

pub spec fn named_weight(ingredients: [Ingredient], named: [Name]) -> Int {
  ingredients.sum(
    each => if each.moisture < 100 and each.counts_as is some(name) and named.has(name) {
      each.kg.units
    } else {
      0
    }
  )
}

pub spec fn whole_weight(ingredients: [Ingredient], whole: Whole) -> Int {
  match whole {
    :without_water => weight_without_water(ingredients)
    :with_water => weight_with_water(ingredients)
  }
}

pub spec fn weight_without_water(ingredients: [Ingredient]) -> Int {
  ingredients.sum(each => if each.moisture < 100 { each.kg.units } else { 0 })
}

pub spec fn weight_with_water(ingredients: [Ingredient]) -> Int {
  ingredients.sum(each => each.kg.units)
}
