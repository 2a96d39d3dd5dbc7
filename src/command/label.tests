// The `label` command: its verdicts, its exit codes and its options.
import server/scenarios { CommandResult, run_command, write_file }
import ../main { expect_complaint, known_sample, market_json, refusal, with_tool }

test "the sample may be sold as a complete chicken dinner for puppies" with scenarios {
  stdout = """
    The label is permitted
      permitted  "chicken dinner"
      permitted  complete for puppy

    """
  with_tool(() => {
    expect run_command("label r m --named chicken --style dinner --stage puppy")
      == CommandResult { stdout }
  })
}

test "a blocked label exits with 1, and says what blocks it" with scenarios {
  stdout = """
    The label is blocked
      blocked    "rice and chicken dinner"
                 - rice is named before chicken, but weighs less
      permitted  complete for adult
      permitted  complete for puppy
      blocked    complete for large-breed puppy
                 - calcium is 19.695 g per kg dry weight, above the maximum of 18
                 - DHA can't be stated in mg per 1000 kcal: DHA is unknown in chicken liver

    """
  with_tool(() => {
    expect run_command("label r m --named rice --named chicken --style dinner --all-stages")
      == CommandResult { exit_code: 1, stdout }

    beef = run_command("label r m --named beef --style flavour")
    expect beef.exit_code == 1 and beef.stdout.ends_with("- no ingredient counts as beef\n")
  })
}

test "a maximum that's null is no maximum" with scenarios {
  with_tool(() => {
    write_file("r", known_sample())
    expect run_command("label r m --all-stages").exit_code == 1

    write_file("m", market_json.replace(`"max": 18`, `"max": null`))
    expect run_command("label r m --all-stages").exit_code == 0
  })
}

test "a label that can't be checked exits with 2" with scenarios {
  (options, message) = each(
    ("", "give a name or a life stage"),
    ("--named chicken --stage puppy", "--named and --style go together"),
    ("--style dinner", "--named and --style go together"),
    ("--named rice --named rice --style dinner", "named twice"),
    ("--stage puppy --all-stages", "not both"),
    ("--stage senior", "the market has no life stage senior"),
    ("--named rice --style feast", "the market has no naming rule with the style feast"),
  )

  with_tool(() => {
    expect_complaint(run_command("label r m {options}"), message)
  })
}

test "a repeated option is refused, so that no claim is dropped unchecked" with scenarios {
  // The first value in each would be blocked.
  (options, repeated) = each(
    (`--stage "large-breed puppy" --stage adult`, "--stage"),
    (`--stage="large-breed puppy" --named chicken --style dinner --stage=adult`, "--stage"),
    ("--named chicken --style pure --style dinner", "--style"),
    ("--named rice --style pure --named salmon --style flavour", "--style"),
  )

  with_tool(() => {
    expect run_command("label r m {options}") == refusal("{repeated} was given twice (see --help)")
  })
}
