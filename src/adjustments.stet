// The library's entry point for finding the weights that get a label permitted.
import ./adjust_rules {
  Sweep, asks_for, has_right_reasons, has_right_weights, misses_no_weight, passes,
}
import ./label_rules { can_be_checked, lists_needed_style }
import ./labels { Label, LabelVerdict, check_label }
import ./markets { Market }
import ./numbers { Amount, Kilograms, Number }
import ./pair { Pair }
import ./reasons { Finding, Reason, is_right_finding, reasons_for }
import ./recipe { Batch, Ingredient, RecipeError }
import ./requirements { Requirement, requirements_decide, requirements_of, where_met }
import ./span { Milligrams, Span }

pub const default_step: Kilograms = 0.001
pub const smallest_step: Kilograms = 0.000001

pub data Request {
  against: Text,       // The name of the ingredient that makes up the difference.
  vary: Text? = none,  // With none, each other ingredient is varied in turn.
  step: Kilograms = default_step,
}

pub type RequestError = no_such_ingredient(Text) | shared_name(Text) | nothing_to_vary(Text)

pub RequestError is Shown {
  fn text(self) -> Text {
    match self {
      :no_such_ingredient(name) => "no ingredient is called {name}"
      :shared_name(name) => "more than one ingredient is called {name}"
      :nothing_to_vary(name) => "{name} can't be varied against itself"
    }
  }
}

// `varied` and `against` are positions in the recipe's ingredients, whose names may repeat.
pub data Adjustment { varied: Size, against: Size, answer: Answer }

pub type Answer =
  | range(Range)
  // `finer` is the range that the smallest step finds, if any, with nothing in its `beyond`.
  | no_weight(reasons: List<Reason>, finer: Range?)

pub data Range {
  least: Weights,
  most: Weights,
  beyond: List<Trial>,  // The tried weights on either side, if the request has `vary`.
}

pub data Weights { varied: Amount, against: Amount }

pub data Trial { kg: Amount, outcome: Outcome }
pub type Outcome = judged(LabelVerdict) | refused(RecipeError)

pub spec fn sweep_of(batch: Batch, request: Request, adjustment: Adjustment) -> Sweep {
  Sweep {
    recipe: batch.recipe,
    varied: adjustment.varied,
    against: adjustment.against,
    step: request.step.units,
  }
}

spec fn has_just_one(ingredients: [Ingredient], name: Text) -> Bool {
  ingredients.count(each => each.name == name) == 1
}

// It fails wherever `check_label` does, and with a `RequestError`.
pub fn adjust(batch: Batch, market: Market, label: Label, request: Request) -> List<Adjustment> {
  claim succeeds
    == (can_be_checked(batch.recipe, market, label)
      and has_just_one(batch.recipe.ingredients, request.against)
      and if request.vary is some(name) {
        has_just_one(batch.recipe.ingredients, name) and name != request.against
      } else {
        batch.recipe.ingredients.size > 1
      })

  claim if succeeds {
    every each in result {
      has_right_weights(sweep_of(batch, request, each), market, label, each.answer)
    }
  }

  claim if succeeds {
    every each in result {
      has_right_reasons(sweep_of(batch, request, each), market, label, each.answer)
    }
  }

  claim if succeeds {
    every each in result {
      misses_no_weight(sweep_of(batch, request, each), market, label, each.answer)
    }
  }

  // It answers for just the ingredients that were asked about.
  claim if succeeds {
    every each in result {
      batch.recipe.ingredients.get(each.against)?.name == request.against
    }
  }

  claim if succeeds {
    every at, ingredient in batch.recipe.ingredients {
      (any each in result { each.varied == at })
        == (ingredient.name != request.against
          and (request.vary is none or request.vary == ingredient.name))
    }
  }

  _ = check_label(batch, market, label)
  against = position_of(batch.recipe.ingredients, request.against)
  var adjustments = List<Adjustment>()
  for varied in positions_to_vary(batch.recipe.ingredients, request, against) {
    answer = answer_for(Pair(batch, varied, against), market, label, request)
    adjustments.push(Adjustment { varied, against, answer })
  }

  adjustments
}

fn position_of(ingredients: [Ingredient], name: Text) -> Size {
  claim succeeds == has_just_one(ingredients, name)
  claim if succeeds {
    result < ingredients.size
      and every at, each in ingredients { (each.name == name) == (at == result) }
  }

  at = ingredients.find_where(each => each.name == name)
    else fail RequestError.no_such_ingredient(name)
  if ingredients[at + 1..].any(each => each.name == name) { fail RequestError.shared_name(name) }
  at
}

fn positions_to_vary(ingredients: [Ingredient], request: Request, against: Size) -> List<Size> {
  require against < ingredients.size

  claim succeeds
    == if request.vary is some(name) {
      has_just_one(ingredients, name) and name != ingredients[against].name
    } else {
      ingredients.size > 1
    }

  claim if succeeds {
    every at, each in ingredients {
      result.has(at) == (at != against and (request.vary is none or request.vary == each.name))
    }
  }

  var positions = List<Size>()
  if request.vary is some(name) {
    positions.push(position_of(ingredients, name))
  } else {
    for at in 0..ingredients.size { positions.push(at) }
  }

  positions.retain(at => at != against)
  if positions.is_empty() { fail RequestError.nothing_to_vary(request.against) }
  positions
}

// Each requirement is met by one run of weights, so those that pass are where all the runs overlap.
fn answer_for(pair: Pair, market: Market, label: Label, request: Request) -> Answer {
  claim if can_be_checked(pair.batch.recipe, market, label) { succeeds }
  claim if succeeds {
    has_right_weights(pair.sweep(request.step.units), market, label, result)
  }

  claim if succeeds {
    has_right_reasons(pair.sweep(request.step.units), market, label, result)
  }

  claim if succeeds {
    misses_no_weight(pair.sweep(request.step.units), market, label, result)
  }

  step = request.step.units
  exact = exact_findings(pair, market, label)
  findings = exact.map(each => in_steps_of(pair, each, step))
  passing = overlap_of(findings)
  proof the_overlap_passes(pair.sweep(step), market, label, findings, passing)
  if passing.is_empty() {
    finest = overlap_of(exact)

    // The same holds at the smallest step, which may find weights that this one jumps over.
    proof the_overlap_passes(pair.sweep(1), market, label, exact, finest)
    finer = if finest.is_empty() { none } else { range_of(pair, finest, []) }
    return :no_weight(reasons_for(pair, step, findings), finer)
  }

  beyond = if request.vary is none { [] } else { tried_beyond(pair, market, label, passing, step) }
  :range(range_of(pair, passing, beyond))
}

// There's a right finding for each of the label's requirements, and no other.
spec fn are_all_findings(sweep: Sweep, market: Market, label: Label, findings: [Finding]) -> Bool {
  lists_needed_style(market, sweep.recipe, label)
    and (every each in findings {
      asks_for(label, market, sweep.recipe, each.requirement) and is_right_finding(sweep, each)
    })
    and every requirement: Requirement {
      if asks_for(label, market, sweep.recipe, requirement) {
        any each in findings { each.requirement == requirement }
      }
    }
}

// These are for the smallest step, which tries every milligram.
fn exact_findings(pair: Pair, market: Market, label: Label) -> List<Finding> {
  claim if succeeds {
    not result.is_empty() and are_all_findings(pair.sweep(1), market, label, result)
  }

  requirements = requirements_of(label, market, pair.batch.recipe)
  requirements.map(each => exact_finding(pair, each))
}

fn exact_finding(pair: Pair, requirement: Requirement) -> Finding {
  claim result.requirement == requirement and is_right_finding(pair.sweep(1), result)

  Finding { requirement, tried: where_met(pair, requirement) }
}

fn in_steps_of(pair: Pair, exact: Finding, step: Int) -> Finding {
  require step > 0
  proved require is_right_finding(pair.sweep(1), exact)

  claim result.requirement == exact.requirement and is_right_finding(pair.sweep(step), result)

  Finding { ..exact, tried: exact.tried.in_steps_of(step) }
}

spec fn is_overlap(findings: [Finding], span: Span) -> Bool {
  (every each in findings {
    each.tried.least <= span.least and each.tried.most >= span.most
  })
    and (any each in findings { each.tried.least == span.least })
    and any each in findings { each.tried.most == span.most }
}

fn overlap_of(findings: [Finding]) -> Span {
  require not findings.is_empty()

  claim is_overlap(findings, result)

  var span = findings[0].tried
  for finding in findings { span = span.overlap(finding.tried) }
  span
}

proof fn the_overlap_passes(
  sweep: Sweep,
  market: Market,
  label: Label,
  findings: [Finding],
  overlap: Span,
) {
  require are_all_findings(sweep, market, label, findings) and is_overlap(findings, overlap)

  claim every weight: Int {
    if sweep.tries(weight) {
      passes(sweep.at(weight), market, label) == overlap.has(weight)
    }
  } by {
    findings_decide(sweep, market, label, findings, weight)
  }
}

proof fn findings_decide(
  sweep: Sweep,
  market: Market,
  label: Label,
  findings: [Finding],
  weight: Int,
) {
  require are_all_findings(sweep, market, label, findings) and sweep.tries(weight)

  claim passes(sweep.at(weight), market, label) == every each in findings { each.tried.has(weight) }

  requirements_decide(label, market, sweep.at(weight))
  prove every requirement: Requirement {
    asks_for(label, market, sweep.at(weight), requirement)
      == asks_for(label, market, sweep.recipe, requirement)
  }
}

fn range_of(pair: Pair, passing: Span, take beyond: List<Trial>) -> Range {
  Range { least: weights_at(pair, passing.least), most: weights_at(pair, passing.most), beyond }
}

fn weights_at(pair: Pair, weight: Milligrams) -> Weights {
  Weights { varied: Number.units(weight), against: Number.units(pair.total - weight) }
}

fn tried_beyond(pair: Pair, market: Market, label: Label, passing: Span, step: Int) -> List<Trial> {
  var trials = List<Trial>()
  if passing.least >= step {
    trials.push(trial_at(pair, market, label, passing.least - step))
  }

  if passing.most <= pair.total - step {
    trials.push(trial_at(pair, market, label, passing.most + step))
  }

  trials
}

fn trial_at(pair: Pair, market: Market, label: Label, weight: Milligrams) -> Trial {
  claim if can_be_checked(pair.batch.recipe, market, label) { succeeds }

  kg = Number.units(weight)
  batch = Batch(pair.recipe_at(weight)) catch e { return Trial { kg, outcome: :refused(e) } }
  Trial { kg, outcome: :judged(check_label(batch, market, label)) }
}
