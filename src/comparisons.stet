// Finds the weights of a pair at which one quantity of the food is at least another. Each quantity
// changes in a straight line as weight moves, so only the recipes at the two ends are measured.
part straight_lines

import big { Integer }
import ./adjust_rules { weighing }
import ./name_rules { named_weight, whole_weight }
import ./naming { Whole, can_be_added_up, weight_of, weight_of_whole }
import ./nutrient_rules { content, conversion, is_analysed, is_known, stated_loss, stated_per_kg }
import ./nutrition { Measure, known_total }
import ./pair { Pair }
import ./recipe { Ingredient, Recipe, Unit }
import ./span { Span, is_negative, is_not_negative, where_not_negative }
import ./spelling { Name }

pub type Quantity =
  | one  // The number 1. All are whole numbers, so one that's positive is at least this.
  | cooked(Measure)  // Only this can be unknown.
  | named(List<Name>)
  | whole(Whole)

pub data Term { factor: Int, quantity: Quantity }

pub fn times(factor: Int, take quantity: Quantity) -> Term { Term { factor, quantity } }

pub spec fn is_stated(recipe: Recipe, quantity: Quantity) -> Bool {
  if quantity is :cooked(measure) { is_known(recipe, measure) } else { true }
}

pub spec fn amount_of(recipe: Recipe, quantity: Quantity) -> Int {
  match quantity {
    :one => 1
    :cooked(measure) => content(recipe, measure)
    :named(names) => named_weight(recipe.ingredients, names)
    :whole(whole) => whole_weight(recipe.ingredients, whole)
  }
}

pub spec fn are_stated(recipe: Recipe, more: Term, less: Term) -> Bool {
  opaque
  is_stated(recipe, more.quantity) and is_stated(recipe, less.quantity)
}

pub spec fn excess(recipe: Recipe, more: Term, less: Term) -> Int {
  opaque
  more.factor * amount_of(recipe, more.quantity) - less.factor * amount_of(recipe, less.quantity)
}

// Returns the weights at which both are known, and `more` is at least `less`.
pub fn where_at_least(pair: Pair, more: Term, less: Term) -> Span {
  claim result.most <= pair.total
  claim every weight in 0..=pair.total {
    result.has(weight)
      == (are_stated(pair.at(weight), more, less) and excess(pair.at(weight), more, less) >= 0)
  } by {
    ends_decide(pair, more, less, weight)
  }

  // What's unknown at one end is unknown between the ends too, where every ingredient is present.
  match (margin(pair.first, more, less), margin(pair.last, more, less)) {
    (some(first), some(last)) => where_not_negative(first, last, pair.total)
    (some(first), none) if not is_negative(first) => Span { least: 0, most: 0 }
    (none, some(last)) if not is_negative(last) => Span { least: pair.total, most: pair.total }
    else => Span.empty()
  }
}

// Returns the weights at which either is unknown, or `more` is at least `less`.
pub fn where_not_known_below(pair: Pair, more: Term, less: Term) -> Span {
  claim result.most <= pair.total
  claim every weight in 0..=pair.total {
    result.has(weight)
      == (not are_stated(pair.at(weight), more, less) or excess(pair.at(weight), more, less) >= 0)
  } by {
    ends_decide(pair, more, less, weight)
  }

  match (margin(pair.first, more, less), margin(pair.last, more, less)) {
    (some(first), some(last)) => where_not_negative(first, last, pair.total)
    (some(first), none) if is_negative(first) => Span { least: 1, most: pair.total }
    (none, some(last)) if is_negative(last) => Span { least: 0, most: pair.total - 1 }
    else => Span { least: 0, most: pair.total }
  }
}

// Returns `more` minus `less`, or none if either is unknown.
fn margin(recipe: Recipe, more: Term, less: Term) -> Integer? {
  proved require can_be_added_up(recipe.ingredients)

  claim (result is not none) == are_stated(recipe, more, less)
  claim if result is some(found) { found.value() == excess(recipe, more, less) }

  larger = try measured(recipe, more.quantity)
  smaller = try measured(recipe, less.quantity)
  larger.mul_int(more.factor).sub(smaller.mul_int(less.factor))
}

fn measured(recipe: Recipe, quantity: Quantity) -> Integer? {
  proved require can_be_added_up(recipe.ingredients)

  claim (result is not none) == is_stated(recipe, quantity)
  claim if result is some(found) { found.value() == amount_of(recipe, quantity) }

  match quantity {
    :one => Integer.from_int(1)
    :cooked(measure) => known_total(recipe, measure)
    :named(names) => Integer.from_int(weight_of(recipe.ingredients, names))
    :whole(whole) => Integer.from_int(weight_of_whole(recipe.ingredients, whole))
  }
}
