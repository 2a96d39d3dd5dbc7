// Finds the tried weights of a pair that meet each of a label's requirements. Each is met by one
// run of weights, so those that pass are where all the runs overlap.
import ./adjust_rules { Sweep, asks_for, passes, satisfies }
import ./label_rules { lists_needed_style }
import ./labels { Label }
import ./markets { Market }
import ./numbers { Kilograms }
import ./pair { Pair }
import ./requirements { Requirement, requirements_decide, requirements_of, where_met }
import ./span { Span }

// No two weights differ by less, so this step tries them all, and a larger one tries some of those.
pub const smallest_step: Kilograms = 0.000001

// `tried` runs from the least tried weight that meets the requirement to the greatest.
pub data Finding { requirement: Requirement, tried: Span }

pub spec fn is_right_finding(sweep: Sweep, finding: Finding) -> Bool {
  (finding.tried.is_empty()
      or (sweep.tries(finding.tried.least) and sweep.tries(finding.tried.most)))
    and every weight: Int {
      if sweep.tries(weight) {
        finding.tried.has(weight) == satisfies(sweep.at(weight), finding.requirement)
      }
    }
}

// There's a right finding for each of the label's requirements, and no other.
pub spec fn are_all_findings(
  sweep: Sweep,
  market: Market,
  label: Label,
  findings: [Finding],
) -> Bool {
  lists_needed_style(market, sweep.recipe, label)
    and (every each in findings {
      asks_for(label, market, sweep.recipe, each.requirement) and is_right_finding(sweep, each)
    })
    and every requirement: Requirement {
      if asks_for(label, market, sweep.recipe, requirement) {
        any each in findings { each.requirement == requirement }
      }
    }
}

pub fn findings_at_smallest_step(pair: Pair, market: Market, label: Label) -> List<Finding> {
  claim if succeeds {
    not result.is_empty()
      and are_all_findings(pair.sweep(smallest_step.units), market, label, result)
  }

  requirements = requirements_of(label, market, pair.batch.recipe)
  requirements.map(each => finding_at_smallest_step(pair, each))
}

fn finding_at_smallest_step(pair: Pair, requirement: Requirement) -> Finding {
  claim result.requirement == requirement
    and is_right_finding(pair.sweep(smallest_step.units), result)

  Finding { requirement, tried: where_met(pair, requirement) }
}

// Narrows a finding at the smallest step to the weights that a larger one tries.
pub fn in_steps_of(pair: Pair, finding: Finding, step: Int) -> Finding {
  require step > 0
  proved require is_right_finding(pair.sweep(smallest_step.units), finding)

  claim result.requirement == finding.requirement and is_right_finding(pair.sweep(step), result)

  Finding { ..finding, tried: finding.tried.in_steps_of(step) }
}

spec fn is_overlap(findings: [Finding], span: Span) -> Bool {
  (every each in findings {
    each.tried.least <= span.least and each.tried.most >= span.most
  })
    and (any each in findings { each.tried.least == span.least })
    and any each in findings { each.tried.most == span.most }
}

pub fn overlap_of(findings: [Finding]) -> Span {
  require not findings.is_empty()

  claim is_overlap(findings, result)

  var span = findings[0].tried
  for finding in findings { span = span.overlap(finding.tried) }
  span
}

pub proof fn the_overlap_passes(
  sweep: Sweep,
  market: Market,
  label: Label,
  findings: [Finding],
  overlap: Span,
) {
  require are_all_findings(sweep, market, label, findings) and is_overlap(findings, overlap)

  claim every weight: Int {
    if sweep.tries(weight) {
      passes(sweep.at(weight), market, label) == overlap.has(weight)
    }
  } by {
    findings_decide(sweep, market, label, findings, weight)
  }
}

proof fn findings_decide(
  sweep: Sweep,
  market: Market,
  label: Label,
  findings: [Finding],
  weight: Int,
) {
  require are_all_findings(sweep, market, label, findings) and sweep.tries(weight)

  claim passes(sweep.at(weight), market, label) == every each in findings { each.tried.has(weight) }

  requirements_decide(label, market, sweep.at(weight))
  prove every requirement: Requirement {
    asks_for(label, market, sweep.at(weight), requirement)
      == asks_for(label, market, sweep.recipe, requirement)
  }
}
