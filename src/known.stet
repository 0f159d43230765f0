// Decides whether a relation follows from the ones that are already listed.
//
// It follows if it's a weighted sum of them. Multiplying a linear one through by a column counts
// too, since `c = a + b` makes `c * x = a * x + b * x` no news. So each linear relation becomes a
// substitution for one of its columns, and the others are kept in echelon form.
import ./formula { Term }
import ./modular { Residue }
import ./relation { Relation }

// A sum of terms, in which no weight is zero.
type Polynomial = Map<Term, Residue>

pub type Known {
  // No column that has a substitution appears in any of the polynomials here.
  substitutions: Map<Size, Polynomial> = Map(),

  // Each is filed under its highest term, whose weight is 1.
  echelon: Map<Term, Polynomial> = Map(),
}

pub fn Known.new() -> Known { Known {} }

pub fn Known.of(relations: [Relation]) -> Known {
  var known = Known()
  for relation in relations { known.add(relation) }
  known
}

pub fn Known.implies(self, relation: Relation) -> Bool {
  @reduce(@substitute(polynomial_of(relation))).is_empty()
}

pub fn Known.add(edit self, relation: Relation) { @add_polynomial(polynomial_of(relation)) }

fn Known.add_polynomial(edit self, polynomial: Polynomial) {
  rest = @reduce(@substitute(polynomial))
  highest = highest_term(rest) else return
  var scaled = Polynomial()
  add_multiple(edit scaled, modular.inverse(rest[highest]), rest)
  :column(column) = highest else {
    @echelon[highest] = scaled
    return
  }

  var replacement = Polynomial()
  add_term(edit replacement, highest, 1)
  add_multiple(edit replacement, modular.negate(1), scaled)
  for _, edit other in @substitutions {
    weight = other.swap_remove(highest) else continue
    add_multiple(edit other, weight, replacement)
  }

  @substitutions[column] = replacement
  for _, earlier in replace(edit @echelon, Map()) { @add_polynomial(earlier) }
}

fn Known.substitute(self, polynomial: Polynomial) -> Polynomial {
  var sum = Polynomial()
  for term, weight in polynomial {
    match term {
      :constant => add_term(edit sum, term, weight)
      :column(column) => add_multiple(edit sum, weight, @value_of(column))
      :product(left, right) =>
        add_multiple(edit sum, weight, multiply(@value_of(left), @value_of(right)))
    }
  }

  sum
}

fn Known.value_of(self, column: Size) -> Polynomial {
  @substitutions.get(column) else Map.of_pairs([(Term.column(column), Residue(1))])
}

// Cancels the highest term for as long as that's possible.
fn Known.reduce(self, take polynomial: Polynomial) -> Polynomial {
  while highest_term(polynomial) is some(highest) and @echelon.get(highest) is some(row) {
    add_multiple(edit polynomial, modular.negate(polynomial[highest]), row)
  }

  polynomial
}

fn polynomial_of(relation: Relation) -> Polynomial {
  Map.of(relation.parts, part => (part.term, part.weight))
}

fn highest_term(polynomial: Polynomial) -> Term? { polynomial.keys().max_by(term => term.order()) }

fn add_term(edit polynomial: Polynomial, term: Term, weight: Residue) {
  sum = modular.add(polynomial.get(term) else 0, weight)
  if sum == 0 { _ = polynomial.swap_remove(term) } else { polynomial[term] = sum }
}

fn add_multiple(edit sum: Polynomial, factor: Residue, other: Polynomial) {
  for term, weight in other { add_term(edit sum, term, modular.multiply(factor, weight)) }
}

// Both must be linear.
fn multiply(left: Polynomial, right: Polynomial) -> Polynomial {
  var product = Polynomial()
  for left_term, left_weight in left {
    for right_term, right_weight in right {
      term = Term.of(left_term.columns() + right_term.columns())
      add_term(edit product, term, modular.multiply(left_weight, right_weight))
    }
  }

  product
}
