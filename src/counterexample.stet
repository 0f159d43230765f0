// Looks for values of the terms that fit some formulas and break another, by exact elimination.
import big { Integer }
import ./formula { Formula, Term }
import ./fraction { gcd, quotient }
import ./independence { Assignment }

// A number for each term. Zeros are left out.
type Vector = Map<Term, Integer>

// Returns none if the formula is a weighted sum of the premises.
pub fn find(formula: Formula, premises: [Formula]) -> List<Assignment>? {
  var echelon = Map<Term, Vector>()  // Each is filed under its highest term.
  for premise in premises {
    rest = reduce(premise, echelon)
    highest = highest_term(rest) else continue
    echelon[highest] = rest
  }

  // No premise settles this term, so it can be 1. Each premise then settles its own highest term.
  free = try highest_term(reduce(formula, echelon))
  var point: Vector = Map.of_pairs([(free, Integer.from_int(1))])
  for highest in echelon.keys().sorted_by(term => term.order()) {
    rest = dot(echelon[highest], point)
    if rest.is_zero() { continue }
    scale(edit point, echelon[highest][highest])
    point[highest] = rest.neg()
    remove_common_factor(edit point)
  }

  point.map((term, value) => Assignment { term, value })
}

// Cancels the highest term for as long as that's possible.
fn reduce(formula: Formula, echelon: Map<Term, Vector>) -> Vector {
  var rest = Vector()
  for part in formula.parts { add(edit rest, part.term, part.weight) }
  while highest_term(rest) is some(highest) and echelon.get(highest) is some(pivot) {
    factor = rest[highest].neg()
    scale(edit rest, pivot[highest])
    for term, weight in pivot { add(edit rest, term, weight.mul(factor)) }
    remove_common_factor(edit rest)
  }

  rest
}

fn highest_term(vector: Vector) -> Term? { vector.keys().max_by(term => term.order()) }

fn add(edit vector: Vector, term: Term, number: Integer) {
  sum = vector.get(term)?.add(number) else number
  if sum.is_zero() { _ = vector.swap_remove(term) } else { vector[term] = sum }
}

fn scale(edit vector: Vector, factor: Integer) {
  for _, edit number in vector { number = number.mul(factor) }
}

fn remove_common_factor(edit vector: Vector) {
  var factor = Integer.from_int(0)
  for _, number in vector { factor = gcd(factor, number) }
  for _, edit number in vector { number = quotient(number, factor) }
}

fn dot(left: Vector, right: Vector) -> Integer {
  var sum = Integer.from_int(0)
  for term, number in left { sum = sum.add(number.mul(right.get(term) else continue)) }
  sum
}
