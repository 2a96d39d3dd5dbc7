// Finds the weights of a pair at which one quantity of the food is at least another. Each quantity
// changes in a straight line as weight moves, so only the recipes at the two ends are measured.
import big { Integer }
import ./naming { Whole, weight_of, weight_of_whole }
import ./nutrition { Measure, known_total }
import ./pair { Pair }
import ./recipe { Name, Recipe }
import ./span { Span, no_weights, where_not_negative }

pub type Quantity =
  | one  // The number 1. All are whole numbers, so one that's positive is at least this.
  | cooked(Measure)  // Only this can be unknown.
  | named(List<Name>)
  | whole(Whole)

pub data Term { factor: Int, quantity: Quantity }

pub fn times(factor: Int, take quantity: Quantity) -> Term { Term { factor, quantity } }

// Returns the weights at which both are known, and `more` is at least `less`.
pub fn where_at_least(pair: Pair, more: Term, less: Term) -> Span {
  // What's unknown at one end is unknown between the ends too, where every ingredient is present.
  match (margin(pair.first, more, less), margin(pair.last, more, less)) {
    (some(first), some(last)) => where_not_negative(first, last, pair.total)
    (some(first), none) if not first.negative => Span { least: 0, most: 0 }
    (none, some(last)) if not last.negative => Span { least: pair.total, most: pair.total }
    else => no_weights
  }
}

// Returns the weights at which either is unknown, or `more` is at least `less`.
pub fn where_not_known_below(pair: Pair, more: Term, less: Term) -> Span {
  match (margin(pair.first, more, less), margin(pair.last, more, less)) {
    (some(first), some(last)) => where_not_negative(first, last, pair.total)
    (some(first), none) if first.negative => Span { least: 1, most: pair.total }
    (none, some(last)) if last.negative => Span { least: 0, most: pair.total - 1 }
    else => Span { least: 0, most: pair.total }
  }
}

// Returns `more` minus `less`, or none if either is unknown.
fn margin(recipe: Recipe, more: Term, less: Term) -> Integer? {
  larger = try measured(recipe, more.quantity)
  smaller = try measured(recipe, less.quantity)
  larger.mul_int(more.factor).sub(smaller.mul_int(less.factor))
}

fn measured(recipe: Recipe, quantity: Quantity) -> Integer? {
  match quantity {
    :one => Integer.from_int(1)
    :cooked(measure) => known_total(recipe, measure)
    :named(names) => Integer.from_int(weight_of(recipe.ingredients, names))
    :whole(whole) => Integer.from_int(weight_of_whole(recipe.ingredients, whole))
  }
}
