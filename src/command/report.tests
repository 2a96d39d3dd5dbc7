// The `report` command, and names in the files that could make it mislead.
import server/scenarios { CommandResult, run_command, write_file }
import ../main { expect_refusal, known_sample, market_json, recipe_json, sample_report, with_tool }

test "the sample's report" with scenarios {
  with_tool(() => {
    expect run_command("report r m") == CommandResult { stdout: sample_report }
  })
}

test "the report and the label agree once every life stage passes" with scenarios {
  with_tool(() => {
    write_file("m", market_json.replace(`"max": 18`, `"max": 20`))
    write_file("r", known_sample())
    expect run_command("report r m").stdout
      .contains("\n  permitted  complete for all life stages\n\nNames\n")

    result = run_command("label r m --all-stages")
    expect result.exit_code == 0 and result.stdout.starts_with("The label is permitted\n")
  })
}

test "the all-stages line blames what's unknown, and not what's stated against it" with scenarios {
  (known, unknown, blamed) =
    each((`"phosphorus": 2.6`, `"phosphorus": null`, "phosphorus"), (`"kcal": 3300,`, "", "energy"))

  lines = """
      blocked    complete for all life stages
                 - adult is blocked by {blamed}
                 - puppy is blocked by {blamed}
                 - large-breed puppy is blocked by calcium and DHA

    Names
    """
  with_tool(() => {
    write_file("r", recipe_json.replace(known, unknown))
    expect run_command("report r m").stdout.contains(lines)
  })
}

test "one life stage can't pass for all of them" with scenarios {
  // The sample meets this profile, but not the one for large-breed puppies.
  with_tool(() => {
    write_file("m", market_json.replace(`"adult"`, `"all life stages"`))
    expect_refusal(
      `--stage "all life stages"`,
      `m: "profiles[0].life_stage": can't stand for all stages, so list each one`,
    )
  })
}

test "a name can't be blocked by one rule and permitted by another" with scenarios {
  // The sample is 1.4% salmon, and a dinner needs 25%.
  with_tool(() => {
    write_file("m", market_json.replace("* flavour", "* dinner"))
    expect_refusal(
      "--named salmon --style flavour",
      `m: "naming_rules": gives two styles the same wording`,
    )
  })
}

test "a nutrient's name can't pass for a verdict in the report" with scenarios {
  forged = "  permitted  complete for all life stages"
  name = each(forged, "x\\n" + forged, "\\u200e" + forged)
  with_tool(() => {
    write_file("r", recipe_json.replace(`"DHA": "g"`, `"DHA": "g", "` + name + `": "g"`))
    result = run_command("report r m")
    expect result.exit_code == 0 and not result.stdout.contains("\n" + forged)
  })
}

test "a nutrient's name is quoted if it starts with a character that doesn't show" with scenarios {
  name = each("\u{200b}", "\u{ad}") + "  permitted  complete for all life stages"
  with_tool(() => {
    write_file("r", recipe_json.replace(`"DHA": "g"`, `"DHA": "g", "` + name + `": "g"`))
    expect run_command("report r m").stdout.contains("\n\"{name}\"  g ")
  })
}
