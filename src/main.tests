// These tests run the real main on a simulated machine.
import server/scenarios { CommandResult, run_command, start_command, write_file }

const recipe_json: Str = embed "../sample/recipe.json"
const market_json: Str = embed "../sample/market.json"
const sample_report: Str = embed "../sample/report.txt"

fn with_tool(scene: fn()) {
  scenarios.run(main, autostart: false, files: [("r", recipe_json), ("m", market_json)], scene)
}

fn refusal(message: Str) -> CommandResult {
  CommandResult { exit_code: 2, stderr: "petlabel: {message}\n" }
}

test "the sample's report" with scenarios {
  with_tool(() => {
    expect run_command("report r m") == CommandResult { stdout: sample_report }
  })
}

test "a bad recipe is refused, with the reason" with scenarios {
  (good, bad, message) = each(
    (`"kg": 410`, `"kg": 409.5`, "r: the ingredients weigh 999.5 kg, but the batch is 1000 kg"),
    (`"DHA": null`, `"EPA": 1`, "r: chicken liver lists EPA, which has no unit"),
    (
      `"protein": 180`,
      `"protein": 600`,
      "r: chicken thigh has more protein than dry matter, so its analysis can't be as weighed",
    ),
    (
      `"moisture": 100`,
      `"moisture": 100, "kcal": 5`,
      "r: water is 100% moisture, so it can't have energy or nutrients, or count as anything",
    ),
    (`"dog"`, `"cat"`, "m: the market has no profile for the species cat"),
  )

  with_tool(() => {
    write_file("r", recipe_json.replace(good, bad))
    expect run_command("report r m") == refusal(message)
  })
}

test "a misspelled field is refused, and doesn't drop a limit" with scenarios {
  with_tool(() => {
    write_file("m", market_json.replace(`"max": 18`, `"maxx": 18`))
    result = run_command("report r m")
    expect result.exit_code == 2 and result.stdout == "" and result.stderr.contains("maxx")
  })
}

test "a missing file is refused" with scenarios {
  with_tool(() => {
    expect run_command("report x m") == refusal("x: no such file or folder")
  })
}

test "a reader that goes away ends the tool with 141" with scenarios {
  with_tool(() => {
    process = start_command("report r m")
    process.close_output()
    expect process.wait_for_exit(1m) == 141
  })
}
