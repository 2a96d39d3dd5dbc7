// The library's entry point for finding the weights that get a label permitted.
import ./labels { Label, LabelVerdict, Market, check_label }
import ./pair { Pair }
import ./reasons { Finding, Reason, reasons_for }
import ./recipe { Amount, Batch, Ingredient, Kilograms, Number, RecipeError }
import ./requirements { requirements_of, where_met }
import ./span { Milligrams, Span }

pub const default_step: Kilograms = 0.001

pub data Request {
  against: Text,       // The name of the ingredient that makes up the difference.
  vary: Text? = none,  // With none, each other ingredient is varied in turn.
  step: Kilograms = default_step,
}

pub type RequestError = no_such_ingredient(Text) | shared_name(Text) | nothing_to_vary(Text)

pub RequestError is Shown {
  fn text(self) -> Text {
    match self {
      :no_such_ingredient(name) => "no ingredient is called {name}"
      :shared_name(name) => "more than one ingredient is called {name}"
      :nothing_to_vary(name) => "{name} can't be varied against itself"
    }
  }
}

// `varied` and `against` are positions in the recipe's ingredients, whose names may repeat.
pub data Adjustment { varied: Size, against: Size, answer: Answer }

pub type Answer = range(Range) | no_weight(List<Reason>)

pub data Range {
  least: Weights,
  most: Weights,
  beyond: List<Trial>,  // The tried weights on either side, if the request has `vary`.
}

pub data Weights { varied: Amount, against: Amount }

pub data Trial { kg: Amount, outcome: Outcome }
pub type Outcome = judged(LabelVerdict) | refused(RecipeError)

// It fails wherever `check_label` does, and with a `RequestError`.
pub fn adjust(batch: Batch, market: Market, label: Label, request: Request) -> List<Adjustment> {
  _ = check_label(batch, market, label)
  against = position_of(batch.recipe.ingredients, request.against)
  var adjustments = List<Adjustment>()
  for varied in positions_to_vary(batch.recipe.ingredients, request, against) {
    answer = answer_for(Pair(batch, varied, against), market, label, request)
    adjustments.push(Adjustment { varied, against, answer })
  }

  adjustments
}

fn position_of(ingredients: [Ingredient], name: Text) -> Size {
  at = ingredients.find_where(each => each.name == name)
    else fail RequestError.no_such_ingredient(name)
  if ingredients[at + 1..].any(each => each.name == name) { fail RequestError.shared_name(name) }
  at
}

fn positions_to_vary(ingredients: [Ingredient], request: Request, against: Size) -> List<Size> {
  var positions = List<Size>()
  if request.vary is some(name) {
    positions.push(position_of(ingredients, name))
  } else {
    for at in 0..ingredients.size { positions.push(at) }
  }

  positions.retain(at => at != against)
  if positions.is_empty() { fail RequestError.nothing_to_vary(request.against) }
  positions
}

// Each requirement is met by one run of weights, so those that pass are where all the runs overlap.
fn answer_for(pair: Pair, market: Market, label: Label, request: Request) -> Answer {
  step = request.step.units
  findings = requirements_of(label, market, pair.batch.recipe).map(requirement => Finding {
    requirement,
    tried: where_met(pair, requirement).in_steps_of(step),
  })

  var passing = Span { least: 0, most: pair.total }
  for finding in findings { passing = passing.overlap(finding.tried) }
  if passing.is_empty() { return :no_weight(reasons_for(pair, step, findings)) }

  beyond = if request.vary is none { [] } else { tried_beyond(pair, market, label, passing, step) }
  :range(Range {
    least: weights_at(pair, passing.least),
    most: weights_at(pair, passing.most),
    beyond,
  })
}

fn weights_at(pair: Pair, weight: Milligrams) -> Weights {
  Weights { varied: Number.units(weight), against: Number.units(pair.total - weight) }
}

fn tried_beyond(pair: Pair, market: Market, label: Label, passing: Span, step: Int) -> List<Trial> {
  var trials = List<Trial>()
  if passing.least >= step {
    trials.push(trial_at(pair, market, label, passing.least - step))
  }

  if passing.most <= pair.total - step {
    trials.push(trial_at(pair, market, label, passing.most + step))
  }

  trials
}

fn trial_at(pair: Pair, market: Market, label: Label, weight: Milligrams) -> Trial {
  kg = Number.units(weight)
  batch = Batch(pair.recipe_at(weight)) catch e { return Trial { kg, outcome: :refused(e) } }
  Trial { kg, outcome: :judged(check_label(batch, market, label)) }
}
