// A formula as the search sees it, with residues for weights.
import ./formula { Term }
import ./modular { Residue }

// The weights are for the numbers as written, so a plain sum has only 1 and -1.
pub data Weighted { term: Term, weight: Residue }

// Says that the weighted terms add up to zero. The terms are in order and the first weight is 1,
// so two Relations are equal if they say the same thing.
pub type Relation { pub readonly parts: List<Weighted> }

pub Relation is Equal

// Takes parts with different terms, of which at least one has a weight.
pub fn Relation.new(parts: [Weighted]) -> Relation {
  sorted = parts.filter(part => part.weight != 0).sorted_by(part => part.term.order())
  scale = modular.inverse(sorted[0].weight)
  Relation {
    parts: sorted.map(part => Weighted { ..part, weight: modular.multiply(part.weight, scale) }),
  }
}

// Says that a column or a product has this value.
pub fn Relation.fixing(term: Term, value: Residue) -> Relation {
  Relation([
    Weighted { term, weight: 1 },
    Weighted { term: :constant, weight: modular.negate(value) },
  ])
}

// Adds up the parts that have the same term. Returns none if they all cancel.
fn collect(parts: [Weighted]) -> Relation? {
  var weights = Map<Term, Residue>()
  for part in parts {
    edit weight = weights.get_or_insert(part.term, 0)
    weight = modular.add(weight, part.weight)
  }

  if weights.all((_, weight) => weight == 0) { return none }
  Relation(weights.map((term, weight) => Weighted { term, weight }))
}

// Adds a multiple of another relation, which mustn't cancel all of this one.
pub fn Relation.plus(self, factor: Residue, other: Relation) -> Relation {
  added =
    other.parts.map(part => Weighted { ..part, weight: modular.multiply(factor, part.weight) })
  collect(@parts + added) else panic("the other isn't a multiple of this")
}

// Puts a value in the place of a column. Returns none if the relation then says nothing.
pub fn Relation.with_value(self, column: Size, value: Residue) -> Relation? {
  collect(@parts.map(part => {
    columns = part.term.columns()
    factor = modular.power(value, u64(columns.count(each => each == column)))
    Weighted {
      term: Term.of(columns.filter(each => each != column)),
      weight: modular.multiply(part.weight, factor),
    }
  }))
}

// Multiplies a relation that has no products by a sum of other columns, or of those and a constant.
pub fn Relation.times(self, sum: [Weighted]) -> Relation {
  Relation(@parts.flat_map(left => sum.map(right => Weighted {
    term: Term.of(left.term.columns() + right.term.columns()),
    weight: modular.multiply(left.weight, right.weight),
  })))
}

pub fn Relation.terms(self) -> List<Term> { @parts.map(part => part.term) }

// Returns each column that it mentions once, in order.
pub fn Relation.columns(self) -> List<Size> {
  var columns = @parts.flat_map(part => part.term.columns()).sorted()
  columns.dedup()
  columns
}

// Returns the columns that are in its products.
pub fn Relation.factors(self) -> List<Size> {
  @terms().filter(term => term is :product(_, _)).flat_map(term => term.columns())
}

// Scores how much there is to read. Each different coefficient counts for a little more than a
// term, so that a plain sum is simpler than a scaled one.
pub fn Relation.complexity(self) -> Int {
  var sizes = Set<Residue>(), products = 0
  for part in @parts {
    if part.term is :product(_, _) { products += 1 }
    if part.term is not :constant { sizes.add(min(part.weight, modular.negate(part.weight))) }
  }

  2 * @parts.size + products + 3 * (sizes.size - 1)
}
