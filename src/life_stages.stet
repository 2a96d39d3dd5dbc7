// Tests a food against a market's nutrient profiles, to find the life stages that it's complete
// for.
import json { Json }
import ./fraction { Fraction }
import ./numbers { Amount }
import ./nutrient_rules {
  are_right_on_stages, covers, is_complete, is_real_problem, is_right_on_stage, meets,
}
import ./nutrition { Gap, Measure, restate }
import ./recipe { Batch, Unit }
import ./spelling { Name, reading }

// Bounds on how much of a nutrient there is for each unit of `per`. If `per` is another nutrient,
// this is a ratio. A value that equals a bound passes.
pub data Limit {
  nutrient: Name,
  unit: Unit,
  per: Measure,
  min: Amount? = none,
  max: Amount? = none,
}
  where min is not none or max is not none, "needs a min or a max",
    not (min is some(low) and max is some(high) and low > high), "has a min above its max"

pub fn Limit.measure(self) -> Measure { :nutrient(@nutrient, @unit) }

// With no limits, any food would pass as complete.
pub type Limits = List<Limit> where not it.is_empty(), "can't be empty"

// A verdict on one profile mustn't read as the all-stages claim, which needs every profile.
pub type LifeStage = Name
  where not ["all", "all stages", "all life stages"].any(all => reading(all) == reading(it)),
    "can't stand for all stages, so list each one"

pub data Profile { species: Name, life_stage: LifeStage, limits: Limits }

pub Profile is Json

pub type StageClaim = stage(Text) | all_stages

// This alone chooses the profiles that a food has to meet, for `report`, `label` and `adjust`.
pub fn StageClaim.includes(self, profile: Profile, species: Name) -> Bool {
  profile.species == species and (self is :all_stages or self == :stage(profile.life_stage))
}

pub data NutrientBlocker { limit: Limit, problem: NutrientProblem }

pub type NutrientProblem =
  | below_min(found: Fraction, min: Amount)
  | above_max(found: Fraction, max: Amount)
  | unproven(Gap)

pub data StageVerdict { life_stage: Text, blockers: List<NutrientBlocker> }

pub fn StageVerdict.is_permitted(self) -> Bool { @blockers.is_empty() }

// Returns none if the food meets the limit.
pub fn check_limit(batch: Batch, limit: Limit) -> NutrientProblem? {
  claim (result is none) == meets(batch.recipe, limit)
  claim if result is some(problem) { is_real_problem(batch.recipe, limit, problem) }

  found = restate(batch, limit.measure(), limit.per) catch gap { return :unproven(gap) }
  if limit.min is some(min) and found.compare(min) < 0 { return :below_min(found, min) }
  if limit.max is some(max) and found.compare(max) > 0 { return :above_max(found, max) }
  none
}

// Lists every limit that the food misses, in the profile's order.
pub fn check_stage(batch: Batch, profile: Profile) -> StageVerdict {
  // The second claim speaks only of the blockers, so it takes the first to cover `is_permitted`.
  claim result.is_permitted() == is_complete(batch.recipe, profile)
  claim is_right_on_stage(batch.recipe, profile, result)

  var blockers = List<NutrientBlocker>()
  for limit in profile.limits {
    if check_limit(batch, limit) is some(problem) {
      blockers.push(NutrientBlocker { limit, problem })
    }
  }

  StageVerdict { life_stage: profile.life_stage, blockers }
}

// Gives a verdict on each profile that the claim includes, in order. There may be none.
pub fn check_claimed_stages(
  batch: Batch,
  profiles: [Profile],
  wanted: StageClaim,
) -> List<StageVerdict> {
  spec claimed = profiles.filter(each => covers(wanted, batch.recipe, each))
  claim are_right_on_stages(batch.recipe, claimed, result)

  var verdicts = List<StageVerdict>()
  for profile in profiles {
    if wanted.includes(profile, batch.recipe.species) { verdicts.push(check_stage(batch, profile)) }
  }

  verdicts
}

// A verdict for each life stage that's listed for the food's species, in the order of the list.
pub type StageVerdicts { pub readonly stages: List<StageVerdict> }
  claim not @stages.is_empty()

pub fn StageVerdicts.permits_all_stages(self) -> Bool { @stages.all(each => each.is_permitted()) }

// Returns none if there's no profile for the food's species.
pub fn check_stages(batch: Batch, profiles: [Profile]) -> StageVerdicts? {
  spec listed = profiles.filter(each => each.species == batch.recipe.species)
  claim (result is none) == listed.is_empty()
  claim if result is some(verdicts) { are_right_on_stages(batch.recipe, listed, verdicts.stages) }

  // An all-stages claim passes exactly if every listed life stage does.
  claim if result is some(verdicts) {
    verdicts.permits_all_stages() == every profile in listed { is_complete(batch.recipe, profile) }
  }

  stages = check_claimed_stages(batch, profiles, :all_stages)
  if stages.is_empty() { none } else { StageVerdicts { stages } }
}
