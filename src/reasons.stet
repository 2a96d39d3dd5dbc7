// Says why no tried weight of a pair gets a label permitted.
import ./adjust_rules { accounts_for, has_real_gaps, is_never_met, is_true, rule_out_every_weight }
import ./findings { Finding, is_right_finding }
import ./numbers { Amount, Number }
import ./nutrition { Gap, gaps_in }
import ./pair { Pair }
import ./requirements { Requirement }

pub data Reason {
  requirement: Requirement,
  demand: Demand,
  gaps: List<Gap>,  // What the requirement needs, and some tried weight leaves unknown.
}

// What a requirement asks of the varied ingredient. Each weight is a tried one that meets it.
pub type Demand = never_met | at_least(Amount) | at_most(Amount)

// Lists the requirements that no tried weight meets, or if there are none, two that clash.
pub fn reasons_for(pair: Pair, step: Int, findings: [Finding]) -> List<Reason> {
  proved require step > 0 and every each in findings { is_right_finding(pair.sweep(step), each) }
  proved require any one in findings {
    any other in findings { one.tried.least > other.tried.most }
  }

  claim every given in result {
    is_true(pair.sweep(step), given)
      and any each in findings { each.requirement == given.requirement }
  }

  claim rule_out_every_weight(result)
  claim every each in findings {
    if is_never_met(pair.sweep(step), each.requirement) { accounts_for(result, each.requirement) }
  }

  prove every each in findings {
    each.tried.is_empty() == is_never_met(pair.sweep(step), each.requirement)
  }

  unmet = findings.filter(each => each.tried.is_empty())
  if not unmet.is_empty() {
    // While a named ingredient is always absent, its share and its order say nothing more.
    is_absent = unmet.any(each => each.requirement is :name(:present(_)))
    listed =
      unmet.filter(each => not (is_absent and each.requirement is :name(:share(..) | :order(..))))
    return never_met(pair, step, listed)
  }

  needs_most = findings.max_by(each => each.tried.least) else panic("something isn't met")
  allows_least = findings.min_by(each => each.tried.most) else panic("something isn't met")
  [
    reason(pair, step, needs_most.requirement, :at_least(Number.units(needs_most.tried.least))),
    reason(pair, step, allows_least.requirement, :at_most(Number.units(allows_least.tried.most))),
  ]
}

fn never_met(pair: Pair, step: Int, findings: [Finding]) -> List<Reason> {
  proved require step > 0

  claim result.size == findings.size
  claim every at, given in result {
    given.requirement == findings[at].requirement
      and given.demand is :never_met
      and has_real_gaps(pair.sweep(step), given)
  }

  var reasons = List<Reason>()
  for finding in findings {
    reasons.push(reason(pair, step, finding.requirement, :never_met))
  }

  reasons
}

fn reason(pair: Pair, step: Int, requirement: Requirement, demand: Demand) -> Reason {
  proved require step > 0

  claim result.requirement == requirement and result.demand == demand
  claim has_real_gaps(pair.sweep(step), result)

  var gaps = List<Gap>()
  if requirement is :bound(_, limit, _) {
    // If only 0 kg is tried, the varied ingredient is never there to lack a value.
    recipe = if step > pair.total { pair.first } else { pair.batch.recipe }
    gaps = gaps_in(recipe, limit.measure()) + gaps_in(recipe, limit.per)
  }

  Reason { requirement, demand, gaps }
}
