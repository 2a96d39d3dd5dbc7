// Proves that a name's needs leave nothing out, and that those which aren't met are its blockers.
part of naming

pub proof fn needs_decide_a_name(ingredients: [Ingredient], rule: NamingRule, named: Named) {
  claim earns_name(ingredients, rule, named) == every need: NameNeed {
    if name_asks_for(rule, named, need) { meets_need(ingredients, need) }
  }

  spec all_met = every need: NameNeed {
    if name_asks_for(rule, named, need) { meets_need(ingredients, need) }
  }

  if all_met {
    prove every name in named { meets_need(ingredients, :present(name)) }
    prove meets_need(ingredients, :share(named, :with_water, rule.min_share_with_water))
    prove every at in 1..named.size {
      if rule.heaviest_first { meets_need(ingredients, :order(named[at - 1], named[at])) }
    }

    if named.size == 1 {
      prove meets_need(
        ingredients,
        :share(
          named,
          :without_water,
          if rule.min_share > rule.min_share_each { rule.min_share } else { rule.min_share_each },
        ),
      )
      prove named == [named[0]]
    } else {
      prove meets_need(ingredients, :share(named, :without_water, rule.min_share))
      prove every name in named {
        meets_need(ingredients, :share([name], :without_water, rule.min_share_each))
      }
    }
  }
}

// The blocker says how the food misses the need.
spec fn reports(ingredients: [Ingredient], need: NameNeed, blocker: NameBlocker) -> Bool {
  not meets_need(ingredients, need) and match blocker {
    :absent(name) => need == :present(name)
    :too_little(part, whole, found, min) =>
      need == :share(part, whole, min) and falls_short(ingredients, part, whole, found, min)
    :out_of_order(lighter, heavier) => need == :order(lighter, heavier)
  }
}

spec fn reports_each_miss(
  ingredients: [Ingredient],
  needs: [NameNeed],
  blockers: [NameBlocker],
) -> Bool {
  (every blocker in blockers {
    any need in needs { reports(ingredients, need, blocker) }
  })
    and every need in needs {
      meets_need(ingredients, need)
        or any blocker in blockers { reports(ingredients, need, blocker) }
    }
}

proof fn the_misses_are_the_blockers(
  ingredients: [Ingredient],
  rule: NamingRule,
  named: Named,
  needs: [NameNeed],
  blockers: [NameBlocker],
) {
  require every need: NameNeed { needs.has(need) == name_asks_for(rule, named, need) }
  require reports_each_miss(ingredients, needs, blockers)

  claim blockers.is_empty() == earns_name(ingredients, rule, named)
  claim every blocker in blockers { really_blocks(ingredients, rule, named, blocker) }
  claim omits_no_blocker(ingredients, rule, named, blockers)

  prove blockers.is_empty() == every need in needs { meets_need(ingredients, need) }

  needs_decide_a_name(ingredients, rule, named)
  prove every name in named {
    named_weight(ingredients, [name]) > 0 or blockers.has(:absent(name))
  } by {
    prove needs.has(:present(name))
  }

  prove every need in needs {
    if need is :share(part, whole, min) {
      is_met_or_listed(ingredients, part, whole, min, blockers)
    }
  }

  prove needs.has(:share(named, :with_water, rule.min_share_with_water))
  if named.size == 1 {
    higher = if rule.min_share > rule.min_share_each { rule.min_share } else { rule.min_share_each }
    prove needs.has(:share(named, :without_water, higher))
    prove is_met_or_listed(ingredients, named, :without_water, higher, blockers)
  } else {
    prove needs.has(:share(named, :without_water, rule.min_share))
    prove every name in named {
      is_met_or_listed(ingredients, [name], :without_water, rule.min_share_each, blockers)
    } by {
      prove needs.has(:share([name], :without_water, rule.min_share_each))
    }
  }

  if rule.heaviest_first {
    prove every at in 1..named.size { needs.has(:order(named[at - 1], named[at])) }
    prove is_in_order_or_listed(ingredients, named, blockers)
  }
}
