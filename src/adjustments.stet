// The library's entry point for finding the weights that get a label permitted.
import ./adjust_rules {
  Sweep, has_right_reasons, has_right_weights, is_right_range, misses_no_weight,
}
import ./findings {
  Finding, are_all_findings, findings_at_smallest_step, in_steps_of, overlap_of, smallest_step,
  the_overlap_passes,
}
import ./label_rules { can_be_checked }
import ./labels { Label, LabelVerdict, check_label }
import ./markets { Market }
import ./numbers { Amount, Kilograms, Number }
import ./pair { Pair }
import ./reasons { Reason, reasons_for }
import ./recipe { Batch, Ingredient, RecipeError }
import ./span { Milligrams, Span }

pub const default_step: Kilograms = 0.001

pub data Request {
  against: Text,       // The name of the ingredient that makes up the difference.
  vary: Text? = none,  // With none, each other ingredient is varied in turn.
  step: Kilograms = default_step,
}

pub type RequestError = no_such_ingredient(Text) | shared_name(Text) | nothing_to_vary(Text)

pub RequestError is Shown {
  fn text(self) -> Text {
    match self {
      :no_such_ingredient(name) => "no ingredient is called {name}"
      :shared_name(name) => "more than one ingredient is called {name}"
      :nothing_to_vary(name) => "{name} can't be varied against itself"
    }
  }
}

// `varied` and `against` are positions in the recipe's ingredients, whose names may repeat.
pub data Adjustment { varied: Size, against: Size, answer: Answer }

pub type Answer =
  | range(Range)
  // The smallest step may find weights that a larger one jumps over. Its range has no `beyond`.
  | no_weight(reasons: List<Reason>, at_smallest_step: Range?)

pub data Range {
  least: Weights,
  most: Weights,
  beyond: List<Trial>,  // The tried weights on either side, if the request has `vary`.
}

pub data Weights { varied: Amount, against: Amount }

pub data Trial { kg: Amount, outcome: Outcome }
pub type Outcome = judged(LabelVerdict) | refused(RecipeError)

pub spec fn sweep_of(batch: Batch, request: Request, adjustment: Adjustment) -> Sweep {
  Sweep {
    recipe: batch.recipe,
    varied: adjustment.varied,
    against: adjustment.against,
    step: request.step.units,
  }
}

spec fn has_just_one(ingredients: [Ingredient], name: Text) -> Bool {
  ingredients.count(each => each.name == name) == 1
}

// It fails wherever `check_label` does, and with a `RequestError`.
pub fn adjust(batch: Batch, market: Market, label: Label, request: Request) -> List<Adjustment> {
  claim succeeds
    == (can_be_checked(batch.recipe, market, label)
      and has_just_one(batch.recipe.ingredients, request.against)
      and if request.vary is some(name) {
        has_just_one(batch.recipe.ingredients, name) and name != request.against
      } else {
        batch.recipe.ingredients.size > 1
      })

  claim if succeeds {
    every each in result {
      has_right_weights(sweep_of(batch, request, each), market, label, each.answer)
    }
  }

  claim if succeeds {
    every each in result {
      has_right_reasons(sweep_of(batch, request, each), market, label, each.answer)
    }
  }

  claim if succeeds {
    every each in result {
      misses_no_weight(sweep_of(batch, request, each), market, label, each.answer)
    }
  }

  // It answers for just the ingredients that were asked about.
  claim if succeeds {
    every each in result {
      batch.recipe.ingredients.get(each.against)?.name == request.against
    }
  }

  claim if succeeds {
    every at, ingredient in batch.recipe.ingredients {
      (any each in result { each.varied == at })
        == (ingredient.name != request.against
          and (request.vary is none or request.vary == ingredient.name))
    }
  }

  // Only its failure is wanted, so that what `label` refuses is refused here in the same words.
  // The verdict is on the recipe's own weights, which needn't be among the tried ones.
  _ = check_label(batch, market, label)
  against = position_of(batch.recipe.ingredients, request.against)
  var adjustments = List<Adjustment>()
  for varied in positions_to_vary(batch.recipe.ingredients, request, against) {
    answer = answer_for(Pair(batch, varied, against), market, label, request)
    adjustments.push(Adjustment { varied, against, answer })
  }

  adjustments
}

fn position_of(ingredients: [Ingredient], name: Text) -> Size {
  claim succeeds == has_just_one(ingredients, name)
  claim if succeeds {
    result < ingredients.size
      and every at, each in ingredients { (each.name == name) == (at == result) }
  }

  at = ingredients.find_where(each => each.name == name)
    else fail RequestError.no_such_ingredient(name)
  if ingredients[at + 1..].any(each => each.name == name) { fail RequestError.shared_name(name) }
  at
}

fn positions_to_vary(ingredients: [Ingredient], request: Request, against: Size) -> List<Size> {
  require against < ingredients.size

  claim succeeds
    == if request.vary is some(name) {
      has_just_one(ingredients, name) and name != ingredients[against].name
    } else {
      ingredients.size > 1
    }

  claim if succeeds {
    every at, each in ingredients {
      result.has(at) == (at != against and (request.vary is none or request.vary == each.name))
    }
  }

  var positions = List<Size>()
  if request.vary is some(name) {
    positions.push(position_of(ingredients, name))
  } else {
    for at in 0..ingredients.size { positions.push(at) }
  }

  positions.retain(at => at != against)
  if positions.is_empty() { fail RequestError.nothing_to_vary(request.against) }
  positions
}

fn answer_for(pair: Pair, market: Market, label: Label, request: Request) -> Answer {
  claim if can_be_checked(pair.batch.recipe, market, label) { succeeds }
  claim if succeeds {
    has_right_weights(pair.sweep(request.step.units), market, label, result)
  }

  claim if succeeds {
    has_right_reasons(pair.sweep(request.step.units), market, label, result)
  }

  claim if succeeds {
    misses_no_weight(pair.sweep(request.step.units), market, label, result)
  }

  step = request.step.units
  at_smallest_step = findings_at_smallest_step(pair, market, label)
  findings = at_smallest_step.map(each => in_steps_of(pair, each, step))
  passing = overlap_of(findings)
  proof the_overlap_passes(pair.sweep(step), market, label, findings, passing)
  if passing.is_empty() {
    return :no_weight(
      reasons_for(pair, step, findings),
      range_at_smallest_step(pair, market, label, at_smallest_step),
    )
  }

  beyond = if request.vary is none { [] } else { tried_beyond(pair, market, label, passing, step) }
  :range(range_of(pair, passing, beyond))
}

// Returns none if no weight passes even there.
fn range_at_smallest_step(pair: Pair, market: Market, label: Label, findings: [Finding]) -> Range? {
  spec sweep = pair.sweep(smallest_step.units)
  proved require not findings.is_empty() and are_all_findings(sweep, market, label, findings)

  claim is_right_range(sweep, market, label, result)

  passing = overlap_of(findings)
  proof the_overlap_passes(sweep, market, label, findings, passing)
  if passing.is_empty() { none } else { range_of(pair, passing, []) }
}

fn range_of(pair: Pair, passing: Span, take beyond: List<Trial>) -> Range {
  Range { least: weights_at(pair, passing.least), most: weights_at(pair, passing.most), beyond }
}

fn weights_at(pair: Pair, weight: Milligrams) -> Weights {
  Weights { varied: Number.units(weight), against: Number.units(pair.total - weight) }
}

fn tried_beyond(pair: Pair, market: Market, label: Label, passing: Span, step: Int) -> List<Trial> {
  var trials = List<Trial>()
  if passing.least >= step {
    trials.push(trial_at(pair, market, label, passing.least - step))
  }

  if passing.most <= pair.total - step {
    trials.push(trial_at(pair, market, label, passing.most + step))
  }

  trials
}

fn trial_at(pair: Pair, market: Market, label: Label, weight: Milligrams) -> Trial {
  claim if can_be_checked(pair.batch.recipe, market, label) { succeeds }

  kg = Number.units(weight)
  batch = Batch(pair.recipe_at(weight)) catch e { return Trial { kg, outcome: :refused(e) } }
  Trial { kg, outcome: :judged(check_label(batch, market, label)) }
}
