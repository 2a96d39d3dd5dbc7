// Proves that the recipes at a pair's two ends decide a comparison at every weight between them.
part of comparisons

// `found` is on the straight line from `first` at 0 to `last` at `total`.
spec fn is_on_line(found: Int, first: Int, last: Int, weight: Int, total: Int) -> Bool {
  found * total == first * (total - weight) + last * weight
}

proof fn ends_decide(pair: Pair, more: Term, less: Term, weight: Int) {
  require 0 <= weight <= pair.total

  spec first = excess(pair.first, more, less)
  spec last = excess(pair.last, more, less)
  spec found = excess(pair.at(weight), more, less)
  claim are_stated(pair.at(weight), more, less)
    == ((weight == pair.total or are_stated(pair.first, more, less))
      and (weight == 0 or are_stated(pair.last, more, less)))
  claim (found >= 0) == is_not_negative(first, last, pair.total, weight)
  claim if weight == 0 { found == first }
  claim if weight == pair.total { found == last }

  is_stated_between(pair, more.quantity, weight)
  is_stated_between(pair, less.quantity, weight)  // Either side may be the unknown one.
  is_straight(pair, more.quantity, weight)
  is_straight(pair, less.quantity, weight)
  prove is_on_line(found, first, last, weight, pair.total)
}

proof fn is_stated_between(pair: Pair, quantity: Quantity, weight: Int) {
  require 0 <= weight <= pair.total

  claim is_stated(pair.at(weight), quantity)
    == ((weight == pair.total or is_stated(pair.first, quantity))
      and (weight == 0 or is_stated(pair.last, quantity)))

  if quantity is :cooked(measure) {
    // The same ingredients are left out at the weight as at any end that it's on.
    analysed_at(pair, measure, weight)
    analysed_at(pair, measure, 0)
    analysed_at(pair, measure, pair.total)
  }
}

proof fn analysed_at(pair: Pair, measure: Measure, weight: Int) {
  require 0 <= weight <= pair.total

  claim is_analysed(pair.at(weight).ingredients, pair.batch.recipe.units, measure)
    == every at, each in pair.batch.recipe.ingredients {
      each.moisture == 100
        or stated_per_kg(each, pair.batch.recipe.units, measure) is not none
        or (at == pair.varied and weight == 0)
        or (at == pair.against and weight == pair.total)
    }
}

// What a milligram of the ingredient adds to the quantity, before cooking.
spec fn rate(ingredient: Ingredient, units: Map<Name, Unit>, quantity: Quantity) -> Int {
  is_solid = ingredient.moisture < 100
  match quantity {
    :one => 0
    :cooked(measure) => if is_solid { stated_per_kg(ingredient, units, measure) else 0 } else { 0 }
    :named(names) => if is_solid and ingredient.counts_as is some(name) and names.has(name) {
      1
    } else {
      0
    }
    :whole(whole) => if is_solid or whole is :with_water { 1 } else { 0 }
  }
}

spec fn mixed(ingredients: [Ingredient], units: Map<Name, Unit>, quantity: Quantity) -> Int {
  ingredients.sum(each => each.kg.units * rate(each, units, quantity))
}

proof fn mixed_at(pair: Pair, quantity: Quantity, weight: Int) {
  require 0 <= weight <= pair.total

  spec ingredients = pair.batch.recipe.ingredients
  spec units = pair.batch.recipe.units
  spec varied = ingredients[pair.varied]
  spec against = ingredients[pair.against]
  claim mixed(pair.at(weight).ingredients, units, quantity)
    == mixed(ingredients, units, quantity) + (weight - varied.kg.units) * (
      rate(varied, units, quantity) - rate(against, units, quantity)
    )

  spec rest = pair.total - weight
  prove mixed(pair.at(weight).ingredients, units, quantity)
      == mixed(ingredients, units, quantity)
        - varied.kg.units * rate(varied, units, quantity)
        - against.kg.units * rate(against, units, quantity)
        + weight * rate(varied, units, quantity)
        + rest * rate(against, units, quantity) by {
    if weight > 0 {
      weighing_changes_one(ingredients, pair.varied, weight, units, quantity)
    }

    if weight == 0 {
      weighing_changes_one(ingredients, pair.against, rest, units, quantity)
      leaving_out_one(weighing(ingredients, pair.against, rest), pair.varied, units, quantity)
    } else if rest == 0 {
      leaving_out_one(weighing(ingredients, pair.varied, weight), pair.against, units, quantity)
    } else {
      weighing_changes_one(
        weighing(ingredients, pair.varied, weight),
        pair.against,
        rest,
        units,
        quantity,
      )
    }
  }
}

proof fn weighing_changes_one(
  ingredients: [Ingredient],
  at: Int,
  weight: Int,
  units: Map<Name, Unit>,
  quantity: Quantity,
) {
  require 0 <= at < ingredients.size and 0 < weight <= Int.max_value()

  claim mixed(weighing(ingredients, at, weight), units, quantity)
    == mixed(ingredients, units, quantity)
      - ingredients[at].kg.units * rate(ingredients[at], units, quantity)
      + weight * rate(ingredients[at], units, quantity)
}

proof fn leaving_out_one(
  ingredients: [Ingredient],
  at: Int,
  units: Map<Name, Unit>,
  quantity: Quantity,
) {
  require 0 <= at < ingredients.size

  claim mixed(ingredients.without(at), units, quantity)
    == mixed(ingredients, units, quantity)
      - ingredients[at].kg.units * rate(ingredients[at], units, quantity)
}

// How much of the mix's quantity is left after cooking, in the quantity's own unit.
spec fn scale(recipe: Recipe, quantity: Quantity) -> Int {
  :cooked(measure) = quantity else return 1
  (1_000_000 - (stated_loss(recipe, measure) else 0)) * (conversion(recipe, measure) else 0)
}

proof fn amount_is_scaled(recipe: Recipe, quantity: Quantity) {
  require quantity is not :one

  claim amount_of(recipe, quantity)
    == mixed(recipe.ingredients, recipe.units, quantity) * scale(recipe, quantity)
}

proof fn amount_at(pair: Pair, quantity: Quantity, weight: Int) {
  require 0 <= weight <= pair.total and quantity is not :one

  claim amount_of(pair.at(weight), quantity)
    == mixed(pair.at(weight).ingredients, pair.batch.recipe.units, quantity)
      * scale(pair.batch.recipe, quantity)

  amount_is_scaled(pair.at(weight), quantity)
}

proof fn is_straight(pair: Pair, quantity: Quantity, weight: Int) {
  require 0 <= weight <= pair.total

  claim is_on_line(
    amount_of(pair.at(weight), quantity),
    amount_of(pair.first, quantity),
    amount_of(pair.last, quantity),
    weight,
    pair.total,
  )

  if quantity is not :one {
    mixed_at(pair, quantity, 0)
    mixed_at(pair, quantity, weight)
    mixed_at(pair, quantity, pair.total)
    amount_at(pair, quantity, 0)
    amount_at(pair, quantity, weight)
    amount_at(pair, quantity, pair.total)
  }
}
