// Words the library's verdicts for people to read.
import printf
import unicode
import ./adjustments { Adjustment, Range, Trial }
import ./assessments { Assessment }
import ./findings { smallest_step }
import ./labels { LabelVerdict }
import ./life_stages { Limit, NutrientBlocker, StageVerdict, StageVerdicts }
import ./naming { NameBlocker, NameVerdict, Whole, in_words }
import ./numbers { number_text }
import ./nutrition { Gap, Measure, cooked_yield, restate }
import ./reasons { Reason }
import ./recipe { Batch }
import ./requirements { Requirement }

pub fn assessment_text(batch: Batch, assessment: Assessment) -> Text {
  stages = assessment.life_stages
  [
    yield_text(batch) + nutrient_table(batch),
    line("Life stages") + stages.stages.map(stage_text).join("") + all_stages_text(stages),
    line("Names") + assessment.names.map(name_text).join(""),
  ].join("\n")
}

pub fn label_text(verdict: LabelVerdict) -> Text {
  claim result.starts_with("The label is permitted\n") == verdict.is_permitted()
  claim result.starts_with("The label is blocked\n") == not verdict.is_permitted()

  var text = if verdict.is_permitted() {
    "The label is permitted\n"
  } else {
    "The label is blocked\n"
  }

  if verdict.name is some(name) { text.add(name_text(name)) }
  for stage in verdict.stages { text.add(stage_text(stage)) }
  text
}

fn yield_text(batch: Batch) -> Text {
  cooked = cooked_yield(batch)
  line("After cooking: {cooked.kg.text()} kg, with {cooked.moisture_percent.text()}% moisture")
}

fn nutrient_table(batch: Batch) -> Text {
  var rows: List<List<Text>> = [["Nutrient", "Unit", "Per kg dry weight", "Per 1000 kcal"]]
  for name, unit in batch.recipe.units {
    measure = Measure.nutrient(name, unit)
    rows.push([
      row_heading(name),
      unit.symbol,
      cell(batch, measure, :dry_weight),
      cell(batch, measure, :energy),
    ])
  }

  unicode.format_table(rows, [:left, :left, :right, :right])
}

// Only verdicts and their reasons are indented, so a name mustn't indent its row. Many
// characters look like a space or like nothing, so only a letter or a digit may start one.
fn row_heading(name: Str) -> Text {
  shown = printf.replace_control_chars(name)
  is_plain = unicode.trim(shown) == shown
    and shown.char_list().first() is some(first)
    and is_visible_letter_or_digit(first)
  if is_plain { shown } else { "\"{shown}\"" }
}

fn is_visible_letter_or_digit(c: Char) -> Bool {
  (unicode.is_letter(c) or unicode.is_digit(c))
    and unicode.char_width(c) > 0
    and not unicode.is_default_ignorable(c)
}

// A batch never has zero dry matter or energy, so a figure is only missing if it's unknown.
fn cell(batch: Batch, measure: Measure, per: Measure) -> Text {
  restate(batch, measure, per).text() catch _ { "unknown" }
}

// The text begins with the word for this verdict.
spec fn announces(text: Str, is_permitted: Bool) -> Bool {
  text.starts_with(if is_permitted { "  permitted  " } else { "  blocked    " })
}

// A line for a reason follows the verdict's own.
spec fn gives_a_reason(text: Str) -> Bool {
  text.bytes.cut('\n').1 is some(below) and below.starts_with("             - ")
}

fn stage_text(verdict: StageVerdict) -> Text {
  claim announces(result, verdict.is_permitted())
  claim verdict.is_permitted() or gives_a_reason(result)

  reasons = verdict.blockers.map(nutrient_reason)
  verdict_text(verdict.is_permitted(), "complete for {verdict.life_stage}", reasons)
}

fn all_stages_text(verdicts: StageVerdicts) -> Text {
  claim announces(result, verdicts.permits_all_stages())
  claim verdicts.permits_all_stages() or gives_a_reason(result)

  reasons = verdicts.stages.filter(each => not each.is_permitted()).map(blocking_stage_reason)
  verdict_text(verdicts.permits_all_stages(), "complete for all life stages", reasons)
}

fn name_text(verdict: NameVerdict) -> Text {
  claim announces(result, verdict.is_permitted())
  claim verdict.is_permitted() or gives_a_reason(result)

  reasons = verdict.blockers.map(name_reason)
  verdict_text(verdict.is_permitted(), "\"{verdict.product_name}\"", reasons)
}

fn verdict_text(is_permitted: Bool, subject: Str, reasons: [Text]) -> Text {
  // A blocked claim is never printed without a reason, nor a permitted one with any.
  proved require is_permitted == reasons.is_empty()

  claim announces(result, is_permitted)
  claim is_permitted or gives_a_reason(result)

  word = if is_permitted { "  permitted  " } else { "  blocked    " }
  word + line(subject) + reasons.map(reason => "             - " + line(reason)).join("")
}

// Names come from the input files, and one with a line break in it mustn't forge a verdict.
fn line(text: Str) -> Text { printf.replace_control_chars(text) + "\n" }

fn blocking_stage_reason(stage: StageVerdict) -> Text {
  blamed = Set.of(stage.blockers.map(blamed_name)).keys()
  "{stage.life_stage} is blocked by {in_words(blamed)}"
}

// A gap may be in what the limit is stated against, and then no change to its nutrient can help.
fn blamed_name(blocker: NutrientBlocker) -> Text {
  match blocker.problem {
    :below_min(..) | :above_max(..) => blocker.limit.nutrient
    :unproven(gap) => measure_name(gap.measure)
  }
}

// A value is rounded away from the bound that it misses, so that it never looks as if it met it.
fn nutrient_reason(blocker: NutrientBlocker) -> Text {
  limit = blocker.limit
  unit = limit_unit(limit)
  match blocker.problem {
    :below_min(found, min) =>
      "{limit.nutrient} is {found.text(:floor)} {unit}, below the minimum of {number_text(min)}"
    :above_max(found, max) =>
      "{limit.nutrient} is {found.text(:ceiling)} {unit}, above the maximum of {number_text(max)}"
    :unproven(gap) => "{limit.nutrient} can't be stated in {unit}: {gap_reason(gap)}"
  }
}

fn limit_unit(limit: Limit) -> Text { "{limit.unit.symbol} per {measure_amount(limit.per)}" }

fn gap_reason(gap: Gap) -> Text {
  name = measure_name(gap.measure)
  match gap.cause {
    :not_analysed => "the recipe has no analysis of {name}"
    :unknown_in(ingredients) => "{name} is unknown in {in_words(ingredients)}"
    :unknown_cooking_loss => "the cooking loss of {name} is unknown"
    :analysed_in(unit) => "{name} is analysed in {unit.symbol}, which doesn't convert"
    :none_in_food => "the food has no {name}"
  }
}

table measure_name(measure: Measure) -> Text {
  :dry_weight        => "dry matter"
  :energy            => "energy"
  :nutrient(name, _) => name
}

table measure_amount(measure: Measure) -> Text {
  :dry_weight           => "kg dry weight"
  :energy               => "1000 kcal"
  :nutrient(name, unit) => "{unit.symbol} of {name}"
}

fn name_reason(blocker: NameBlocker) -> Text {
  match blocker {
    :absent(name) => "no ingredient counts as {name}"
    :too_little(named, whole, found, min) => {
      of = whole_text(whole)
      needed = min.text().without_trailing_zeros()
      "the share of {in_words(named)} is {found.text(:floor)}% {of}, below the minimum of {needed}%"
    }
    :out_of_order(lighter, heavier) => "{lighter} is named before {heavier}, but weighs less"
  }
}

table whole_text(whole: Whole) -> Str {
  :without_water => "without water"
  :with_water    => "with water"
}

pub fn adjustments_text(batch: Batch, adjustments: [Adjustment]) -> Text {
  adjustments.map(each => adjustment_text(batch, each)).join("")
}

fn adjustment_text(batch: Batch, adjustment: Adjustment) -> Text {
  varied = batch.recipe.ingredients[adjustment.varied].name
  against = batch.recipe.ingredients[adjustment.against].name
  match adjustment.answer {
    :range(range) => {
      rest = "{number_text(range.least.against)} to {number_text(range.most.against)} kg"
      line("{varied}: {varied_weights(range)}, with {rest} of {against}")
        + range.beyond.map(trial_text).join("")
    }
    :no_weight(reasons, at_smallest_step) => {
      var points = reasons.map(no_weight_reason)
      if at_smallest_step is some(range) {
        points.push("a step of {number_text(smallest_step)} kg finds {varied_weights(range)}")
      }

      line("{varied}: no weight passes") + points.map(point => "  - " + line(point)).join("")
    }
  }
}

fn varied_weights(range: Range) -> Text {
  "{number_text(range.least.varied)} to {number_text(range.most.varied)} kg"
}

fn trial_text(trial: Trial) -> Text {
  line("At {number_text(trial.kg)} kg:") + match trial.outcome {
    :judged(verdict) => label_text(verdict)
    :refused(error) => line("The recipe is refused: {error}")
  }
}

fn no_weight_reason(reason: Reason) -> Text {
  demand = match reason.demand {
    :never_met => "is met by no tried weight"
    :at_least(kg) => "needs at least {number_text(kg)} kg"
    :at_most(kg) => "allows at most {number_text(kg)} kg"
  }

  text = "{requirement_text(reason.requirement)} {demand}"
  if reason.gaps.is_empty() { text } else { "{text} ({reason.gaps.map(gap_reason).join("; ")})" }
}

fn requirement_text(requirement: Requirement) -> Text {
  match requirement {
    :accepted => "the requirement that the recipe is accepted"
    :name(:present(name)) => "the requirement that an ingredient counts as {name}"
    :name(:share(named, whole, min)) => {
      needed = min.text().without_trailing_zeros()
      "the {needed}% minimum share of {in_words(named)} {whole_text(whole)}"
    }
    :name(:order(first, next)) => "the requirement that {first} weighs no less than {next}"
    :bound(life_stage, limit, bound) => {
      (side, amount) = match bound {
        :minimum(min) => ("minimum", min)
        :maximum(max) => ("maximum", max)
      }

      "the {life_stage} {side} for {limit.nutrient} of {number_text(amount)} {limit_unit(limit)}"
    }
  }
}
