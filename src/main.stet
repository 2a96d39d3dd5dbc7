// The command that drives the library: it reads two JSON files, and prints the verdicts.
import cli
import io
import json { Json }
import system
import ./labels { Market }
import ./recipe { Batch, Recipe }
import ./report

// Decides which names and life stages a pet food's label may claim.
type Command =
  | report(recipe: cli.File, market: cli.File)  // list the claims that are permitted and blocked

Command is cli.Cli

table Exit    | code: u8 {
  ok          | 0
  bad_input   | 2
  output_lost | 3
}

data Failure { exit: Exit, message: Text }

fn bad_input(path: Path, problem: Str) -> Failure {
  Failure { exit: :bad_input, message: "{path}: {problem}" }
}

// Unknown fields are refused, since a misspelled "max" would otherwise drop a limit.
fn read_json<T: Json + Owned>(path: Path) -> T {
  source = io.read(path) catch e { fail Failure { exit: :bad_input, message: "{e.unquoted()}" } }
  json.decode_strict<T>(source) catch e { fail bad_input(path, "{e}") }
}

fn read_batch(path: Path) -> Batch {
  recipe = read_json<Recipe>(path)
  Batch(recipe) catch e { fail bad_input(path, "{e}") }
}

fn print(text: Str) {
  io.with_stdout(add => add(text)) catch e {
    fail Failure { exit: :output_lost, message: "the output is incomplete: {e}" }
  }
}

fn run_report(recipe_path: Path, market_path: Path) -> Exit {
  batch = read_batch(recipe_path)
  market = read_json<Market>(market_path)
  assessment = labels.assess(batch, market) catch e { fail bad_input(market_path, "{e}") }
  print(report.assessment_text(batch, assessment))
  :ok
}

fn run(command: Command) -> Exit {
  match command {
    :report(recipe, market) => run_report(recipe.path(), market.path())
  }
}

fn main() -> u8 {
  command = cli.read<Command>("petlabel") catch e { return cli.report(e) }
  exit = run(command) catch failure {
    return io.report(failure.exit.code, "petlabel: {system.unquoted_line(failure.message)}")
  }

  exit.code
}
