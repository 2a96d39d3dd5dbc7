// However a market spells its life stages and wordings, a report never has two verdicts on one of
// them. If it did, a claim that one blocks could be printed on the strength of the other. Two
// wordings can still give the same words with different ingredients.
import json
import ./assessments { assess }
import ./fixtures { batch_of, stew }
import ./markets { Market }
import ./report { assessment_text }
import ./spelling { reading }

type Stage = adult | puppy | all_life_stages
type Wording = dinner | flavour | for_dogs
type Spelling = plain | capitals | spaced | invisible

data Row { stage: Stage, wording: Wording, spelling: Spelling }

// In the text of JSON, with a space for each underscore.
fn Row.spell(self, words: Str) -> Text {
  match @spelling {
    :plain => words.replace("_", " ")
    :capitals => words.replace("_", " ").upper_ascii()
    :spaced => words.replace("_", "  ") + " "
    :invisible => words.replace("_", "\\u00a0") + "\\u200b"
  }
}

fn market_json(rows: [Row]) -> Text {
  limits = `[{"nutrient": "protein", "unit": "g", "per": "kg dry weight", "min": 180}]`
  var profiles = List<Text>(), rules = List<Text>()
  for at, row in rows {
    stage = row.spell(row.stage.name)
    wording = row.spell("*_{row.wording.name}")
    profiles.push("\{\"species\": \"dog\", \"life_stage\": \"{stage}\", \"limits\": {limits}}")
    rules.push("\{\"style\": \"{at}\", \"wording\": \"{wording}\", \"min_share\": 50}")
  }

  "\{\"profiles\": [{profiles.join(",")}], \"naming_rules\": [{rules.join(",")}]}"
}

// Returns what each verdict in the report is about.
fn subjects(market: Market) -> List<Text> {
  assessment_text(batch_of(stew()), assess(batch_of(stew()), market))
    .lines()
    .filter_map(
      line => reading(try (line.strip_prefix("  permitted") else line.strip_prefix("  blocked")))
    )
}

test "a market is refused, or else no two of its verdicts read the same" (one: Row, other: Row) {
  market = json.decode_strict<Market>(market_json([one, other])) catch _ {
    expect one.stage == other.stage
      or one.wording == other.wording
      or [one.stage, other.stage].has(:all_life_stages)
    return
  }

  // Those are two life stages, all stages, and two names for each of the chicken and the rice.
  found = subjects(market)
  expect found.size == 7 and Set.of(found).size == 7
}
