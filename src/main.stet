// The command that drives the library: it reads two JSON files, and prints the verdicts.
import cli
import io
import json { Json }
import system
import ./adjustments { Request, RequestError, default_step }
import ./assessments
import ./labels { Label, NameClaim }
import ./markets { Market }
import ./naming { Named }
import ./numbers { Kilograms }
import ./recipe { Batch, Recipe }
import ./report
import ./spelling { Name }

// Decides which names and life stages a pet food's label may claim.
type Command =
  | report(recipe: cli.File, market: cli.File)  // list the claims that are permitted and blocked
  | label(recipe: cli.File, market: cli.File, LabelOptions)  // decide on one label
  // find the weights that get a label permitted
  | adjust(recipe: cli.File, market: cli.File, AdjustOptions, LabelOptions)

Command is cli.Cli

data LabelOptions {
  named: List<Name>,  // an ingredient in the product's name, in order
  style: Text?,       // the naming rule that the name follows, such as dinner
  stage: Text?,       // the life stage that the food is complete for
  all_stages: Bool,   // the food is complete for all life stages
}
  where named.is_empty() == (style is none), "--named and --style go together",
    Set.of(named).size == named.size, "an ingredient is named twice",
    stage is none or not all_stages, "choose --stage or --all-stages, and not both",
    style is not none or stage is not none or all_stages, "give a name or a life stage to check"

LabelOptions is cli.Cli {
  named as "--named INGREDIENT"
  style as "--style STYLE"
  stage as "--stage STAGE"
}

fn LabelOptions.label(self) -> Label {
  // The label has each claim that the options make, and no other.
  claim if result.name is some(name) {
    @style == name.style and @named == name.named
  } else {
    @style is none and @named.is_empty()
  }

  claim match result.complete_for {
    some(:stage(stage)) => @stage == stage and not @all_stages
    some(:all_stages) => @stage is none and @all_stages
    none => @stage is none and not @all_stages
  }

  var label = Label {}
  if @style is some(style) {
    label.name = NameClaim { style, named: Named.of(@named) else panic("the options were checked") }
  }

  if @stage is some(stage) { label.complete_for = :stage(stage) }
  if @all_stages { label.complete_for = :all_stages }
  label
}

data AdjustOptions {
  against: Text,                   // the ingredient that makes up the difference
  vary: Text?,                     // the ingredient to vary, or else each other one in turn
  step: Kilograms = default_step,  // try each multiple of this weight
}

AdjustOptions is cli.Cli {
  against as "--against INGREDIENT"
  vary as "--vary INGREDIENT"
  step as "--step KG"
}

fn AdjustOptions.request(self) -> Request {
  Request { against: @against, vary: @vary, step: @step }
}

table Exit    | code: u8 {
  ok          | 0
  blocked     | 1
  bad_input   | 2
  output_lost | 3
}

// A failure's exit code can't be mistaken for a verdict.
data Failure { exit: Exit, message: Text } where exit is :bad_input | :output_lost

fn bad_input(path: Path, problem: Str) -> Failure {
  Failure { exit: :bad_input, message: "{path}: {problem}" }
}

// Unknown fields are refused, since a misspelled "max" would otherwise drop a limit.
fn read_json<T: Json + Owned>(path: Path) -> T {
  source = io.read(path) catch e { fail Failure { exit: :bad_input, message: "{e.unquoted()}" } }
  json.decode_strict<T>(source) catch e { fail bad_input(path, "{e}") }
}

fn read_batch(path: Path) -> Batch {
  recipe = read_json<Recipe>(path)
  Batch(recipe) catch e { fail bad_input(path, "{e}") }
}

fn print(text: Str) {
  claim if succeeds { io.printed() == text.bytes }

  io.with_stdout(add => add(text)) catch e {
    fail Failure { exit: :output_lost, message: "the output is incomplete: {e}" }
  }
}

fn run_report(recipe_path: Path, market_path: Path) -> Exit {
  claim if succeeds {
    any assessments.assess(batch, _) returned assessment {
      io.printed() == report.assessment_text(batch, assessment).bytes
    }
  }

  batch = read_batch(recipe_path)
  market = read_json<Market>(market_path)
  assessment = assessments.assess(batch, market) catch e { fail bad_input(market_path, "{e}") }
  print(report.assessment_text(batch, assessment))
  :ok
}

fn run_label(recipe_path: Path, market_path: Path, label: Label) -> Exit {
  claim if succeeds {
    any labels.check_label(_, _, checked) returned verdict {
      checked == label
        and io.printed() == report.label_text(verdict).bytes
        and result.code == if verdict.is_permitted() { 0 } else { 1 }
    }
  }

  batch = read_batch(recipe_path)
  market = read_json<Market>(market_path)
  verdict = labels.check_label(batch, market, label) catch e { fail bad_input(market_path, "{e}") }
  print(report.label_text(verdict))
  if verdict.is_permitted() { :ok } else { :blocked }
}

fn run_adjust(recipe_path: Path, market_path: Path, label: Label, request: Request) -> Exit {
  claim if succeeds {
    any adjustments.adjust(batch, _, checked, asked) returned found {
      checked == label
        and asked == request
        and io.printed() == report.adjustments_text(batch, found).bytes
        and result.code == if any each in found { each.answer is :range(_) } { 0 } else { 1 }
    }
  }

  batch = read_batch(recipe_path)
  market = read_json<Market>(market_path)
  found = adjustments.adjust(batch, market, label, request) catch e {
    fail bad_input(if e is RequestError(_) { recipe_path } else { market_path }, "{e}")
  }

  print(report.adjustments_text(batch, found))
  if found.any(each => each.answer is :range(_)) { :ok } else { :blocked }
}

fn run(command: Command) -> Exit {
  match command {
    :report(recipe, market) => run_report(recipe.path(), market.path())
    :label(recipe, market, options) => run_label(recipe.path(), market.path(), options.label())
    :adjust(recipe, market, adjusting, options) =>
      run_adjust(recipe.path(), market.path(), options.label(), adjusting.request())
  }
}

fn main() -> u8 {
  // `label` only exits with 0 if the label in its options was checked, and is permitted.
  claim after cli.read<Command>(_, _, _, _, _) returned :label(_, _, options) {
    if result == 0 {
      any labels.check_label(_, _, checked) returned verdict {
        checked == options.label() and verdict.is_permitted()
      }
    }
  }

  // By default the last of a repeated option wins, which would drop a claim unchecked.
  command = cli.read<Command>("petlabel", reject_repeats: true) catch e { return cli.report(e) }
  exit = run(command) catch failure {
    return io.report(failure.exit.code, "petlabel: {system.unquoted_line(failure.message)}")
  }

  exit.code
}
