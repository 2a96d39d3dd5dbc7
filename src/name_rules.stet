// What it means for a food to earn a name, in exact arithmetic. The claims on the code refer to
// these definitions, which deliberately share no helper with it.
import ./naming { NamingRule }
import ./recipe { Ingredient, Name, Percent }

pub spec fn earns_name(ingredients: [Ingredient], rule: NamingRule, named: [Name]) -> Bool {
  together = named_weight(ingredients, named)
  solids = weight_without_water(ingredients)
  (every name in named { named_weight(ingredients, [name]) > 0 })
    and is_at_least(together, solids, rule.min_share)
    and is_at_least(together, weight_with_water(ingredients), rule.min_share_with_water)
    and (every name in named {
      is_at_least(named_weight(ingredients, [name]), solids, rule.min_share_each)
    })
    and (not rule.heaviest_first or is_heaviest_first(ingredients, named))
}

pub spec fn is_heaviest_first(ingredients: [Ingredient], named: [Name]) -> Bool {
  every at in 1..named.size {
    named_weight(ingredients, [named[at - 1]]) >= named_weight(ingredients, [named[at]])
  }
}

pub spec fn is_at_least(part: Int, whole: Int, percent: Percent) -> Bool {
  part * 1_000_000 >= percent.units * whole
}

pub spec fn named_weight(ingredients: [Ingredient], named: [Name]) -> Int {
  ingredients.sum(
    each => if each.moisture < 100 and each.counts_as is some(name) and named.has(name) {
      each.kg.units
    } else {
      0
    }
  )
}

pub spec fn weight_without_water(ingredients: [Ingredient]) -> Int {
  ingredients.sum(each => if each.moisture < 100 { each.kg.units } else { 0 })
}

pub spec fn weight_with_water(ingredients: [Ingredient]) -> Int {
  ingredients.sum(each => each.kg.units)
}
