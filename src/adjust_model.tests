// Compares `adjust` with trying every weight, on generated recipes. Whether a weight passes is left
// to `check_label`, since `adjust` has to agree with it. Whether it meets one requirement is worked
// out here, in small whole numbers, so that values often land exactly on a bound.
import ./adjustments { Outcome, Request, Trial, Weights, adjust }
import ./fixtures { batch_of }
import ./generated {
  Meat, Quarters, Shares, Small, Thing, Weight, ingredient_of, measure, named_after, percent,
  recipe_of,
}
import ./labels { Label, NameClaim, check_label }
import ./life_stages { Limit, Profile }
import ./markets { Market }
import ./numbers { Number }
import ./reasons { Reason }
import ./recipe { Batch, CookingLosses, Ingredient, Recipe }
import ./requirements { Requirement }

type Base = Thing where it is not :calcium    // What a limit may be stated against.
type BeefOrLamb = Meat where it is not :duck  // With only two, a named one is usually present.

data Part {
  kg: Weight,
  dry: Quarters,  // 0 is plain water.
  meat: BeefOrLamb?,
  protein: Quarters,  // Of its dry matter.
  zinc: Small,        // In g/kg.
  energy: Small,      // In 1000 kcal/kg.
  lacks: Base?,       // Only zinc and energy can be unknown.
}

// Returns sixteenths of a kg, a g or 1000 kcal, in each kg.
fn Part.holds(self, thing: Thing) -> Int? {
  if @dry == 0 { return 0 }
  match thing {
    :zinc | :energy if @lacks == thing => none
    :protein => 1000 * @dry * @protein
    :zinc => 16 * @zinc
    :energy => 16 * @energy
    :dry => 4 * @dry
    :calcium => panic("no limit here needs it")
  }
}

fn Part.per_kg(self, thing: Thing, scale: Int) -> Number? {
  Number.units(62_500 * scale * try @holds(thing))
}

fn Part.ingredient(self, name: Text, kg: Int) -> Ingredient {
  Ingredient {
    ..ingredient_of(name, kg, @dry),
    counts_as: if @dry > 0 and @meat is some(meat) { meat.name } else { none },
    kcal: @per_kg(:energy, 1000),
    nutrients: Map.of_pairs([("protein", @per_kg(:protein, 1)), ("zinc", @per_kg(:zinc, 1))]),
  }
}

// The first part is varied against the second. Cooking may remove half of the dry matter.
data Food { parts: Parts, is_shrunk: Bool }
type Parts = List<Part> where 2 <= it.size <= 4

data Line { name: Text, part: Part, kg: Int }

// The parts that are in the food when the first has this weight.
fn Food.mix(self, weight: Int) -> List<Line> {
  var mix = List<Line>()
  for at, part in @parts { mix.push(Line { name: "part {at}", part, kg: part.kg }) }
  mix[1].kg += mix[0].kg - weight
  mix[0].kg = weight
  mix.filter(line => line.kg > 0)
}

fn Food.recipe(self, weight: Int) -> Recipe {
  ingredients = @mix(weight).map(line => line.part.ingredient(line.name, line.kg))
  recipe_of(ingredients, [("protein", :g), ("zinc", :g)], CookingLosses {
    water: 0,
    dry_matter: if @is_shrunk { 50 } else { 0 },
    energy: 0,
    nutrients: Map.of_pairs([("protein", 0), ("zinc", 0)]),
  })
}

fn Food.holds(self, weight: Int, thing: Thing) -> Int? {
  var total = 0
  for line in @mix(weight) { total += line.kg * try line.part.holds(thing) }
  if thing is :dry and @is_shrunk { total / 2 } else { total }
}

fn Food.is_accepted(self, weight: Int) -> Bool {
  _ = Batch(@recipe(weight)) catch _ { return false }
  true
}

// Changes just enough that the food is accepted at its own weights. It may be refused at others.
fn Food.mended(self) -> Food {
  var food = self
  own = food.parts[0].kg
  if food.holds(own, :dry) == 0 { food.parts[1].dry = 4 }
  if not food.is_accepted(own) { food.is_shrunk = false }
  if not food.is_accepted(own) {
    for edit part in food.parts { part.energy = part.dry }
  }

  food
}

// A limit on zinc, in halves of a gram. Its maximum is `room` above its minimum.
data ZincLimit { per: Base, min: Small?, room: Small }

fn ZincLimit.limit(self) -> Limit {
  Limit {
    nutrient: "zinc",
    unit: :g,
    per: measure(@per),
    min: @min.map(halves => Number.units(500_000 * halves)),
    max: Number.units(500_000 * ((@min else 0) + 2 * @room)),
  }
}

data Dinner { meats: Meats, shares: Shares }
type Meats = List<BeefOrLamb> where it.size is 1 or (it.size is 2 and it[0] != it[1])
type Limits = List<ZincLimit> where it.size <= 2

fn requirements(dinner: Dinner?, limits: [ZincLimit]) -> List<Requirement> {
  var all: List<Requirement> = [:accepted]
  if dinner is some(wanted) {
    (named, rule) = (named_after(wanted.meats), wanted.shares)
    for name in named { all.push(:name(:present(name))) }
    if named is [first, next] {
      all.push(:name(:share(named, :without_water, percent(rule.together))))
      for name in named {
        all.push(:name(:share([name], :without_water, percent(rule.each))))
      }

      if rule.heaviest_first { all.push(:name(:order(first, next))) }
    } else {
      all.push(:name(:share(named, :without_water, percent(max(rule.together, rule.each)))))
    }

    all.push(:name(:share(named, :with_water, percent(rule.with_water))))
  }

  for limit in limits.map(each => each.limit()) {
    if limit.min is some(min) { all.push(:bound("adult", limit, :minimum(min))) }
    if limit.max is some(max) { all.push(:bound("adult", limit, :maximum(max))) }
  }

  all
}

fn Food.kg_of(self, weight: Int, names: [Text]) -> Int {
  @mix(weight)
    .filter(line => line.part.dry > 0 and line.part.meat is some(meat) and names.has(meat.name))
    .sum(line => line.kg)
}

fn Food.meets(self, weight: Int, requirement: Requirement) -> Bool {
  match requirement {
    :accepted => @is_accepted(weight)
    :name(:present(name)) => @kg_of(weight, [name]) > 0
    :name(:order(first, next)) => @kg_of(weight, [first]) >= @kg_of(weight, [next])
    :name(:share(named, whole, min)) => {
      counted = @mix(weight).filter(line => line.part.dry > 0 or whole is :with_water)
      1_000_000 * @kg_of(weight, named) >= min.units * counted.sum(line => line.kg)
    }
    :bound(_, limit, bound) => {
      per = Thing.all.first_where(thing => measure(thing) == limit.per) else panic("it's one")
      (some(zinc), some(base)) = (@holds(weight, :zinc), @holds(weight, per)) else return false
      base > 0 and match bound {
        :minimum(min) => 1_000_000 * zinc >= min.units * base
        :maximum(max) => 1_000_000 * zinc <= max.units * base
      }
    }
  }
}

fn expect_reasons(food: Food, tried: [Int], all: [Requirement], reasons: [Reason]) {
  meeting = all.map(requirement => tried.filter(weight => food.meets(weight, requirement)))
  var unmet = all.filter(requirement => not tried.any(weight => food.meets(weight, requirement)))
  if unmet.any(each => each is :name(:present(_))) {
    unmet.retain(each => each is :accepted | :name(:present(_)) | :bound(..))
  }

  if not unmet.is_empty() {
    expect reasons.size == unmet.size and reasons.all(each => each.demand is :never_met)
    expect unmet.all(requirement => reasons.any(each => each.requirement == requirement))
    return
  }

  needed = meeting.filter_map(weights => weights.first()).max() else panic("there's one")
  allowed = meeting.filter_map(weights => weights.last()).min() else panic("there's one")
  expect needed > allowed and reasons.all(each => all.has(each.requirement))
  expect reasons.map(each => each.demand) == [:at_least(Number(needed)), :at_most(Number(allowed))]
  expect tried.first_where(weight => food.meets(weight, reasons[0].requirement)) == needed
  expect tried.last_where(weight => food.meets(weight, reasons[1].requirement)) == allowed
}

fn market_for(dinner: Dinner?, limits: [ZincLimit]) -> Market {
  var market = Market { profiles: [], naming_rules: [] }
  if not limits.is_empty() {
    market.profiles = [
      Profile { species: "dog", life_stage: "adult", limits: limits.map(each => each.limit()) },
    ]
  }

  if dinner is some(wanted) { market.naming_rules = [wanted.shares.dinner_rule()] }

  market
}

fn Food.outcome(self, weight: Int, market: Market, label: Label) -> Outcome {
  batch = Batch(@recipe(weight)) catch e { return :refused(e) }
  :judged(check_label(batch, market, label))
}

fn Food.passes(self, weight: Int, market: Market, label: Label) -> Bool {
  @outcome(weight, market, label) is :judged(verdict) and verdict.is_permitted()
}

test "adjust's range, or its reasons, match trying every weight" (
  drawn: Food,
  dinner: Dinner?,
  limits: Limits,
) {
  food = drawn.mended()
  market = market_for(dinner, limits)
  label = Label {
    name: dinner.map(wanted => NameClaim { style: "dinner", named: named_after(wanted.meats) }),
    complete_for: if limits.is_empty() { none } else { :all_stages },
  }

  batch = batch_of(food.recipe(food.parts[0].kg))
  total = food.parts[0].kg + food.parts[1].kg
  for step in [1, 2, 3, total] {
    var tried = List<Int>()
    for weight in 0..=total {
      if weight % step == 0 { tried.push(weight) }
    }

    passing = tried.filter(weight => food.passes(weight, market, label))

    request = Request { against: "part 1", vary: "part 0", step: Number(step) }
    match adjust(batch, market, label, request)[0].answer {
      :range(range) => {
        (some(least), some(most)) = (passing.first(), passing.last()) else panic("none passes")
        expect passing == tried.filter(weight => least <= weight <= most)
        expect range.least == Weights { varied: Number(least), against: Number(total - least) }
        expect range.most == Weights { varied: Number(most), against: Number(total - most) }
        expect range.beyond
          == tried
            .filter(weight => weight == least - step or weight == most + step)
            .map(weight => Trial {
              kg: Number(weight),
              outcome: food.outcome(weight, market, label),
            })
      }
      :no_weight(reasons, at_smallest_step) => {
        expect passing.is_empty()
        expect_reasons(food, tried, requirements(dinner, limits), reasons)
        for weight in 0..=total {
          expect food.passes(weight, market, label)
            == (at_smallest_step is some(range)
              and range.least.varied <= Number(weight) <= range.most.varied)
        }
      }
    }
  }
}
