// Finds the relations that hold in every row of one sample.
//
// Only the plain columns are eliminated, since a sample with a row for every product would be too
// large to miss the breaking rows. Each product is then measured against two probes. If it's a sum
// of columns, both give zero. If two products differ by a sum of columns, both probes give the two
// the same ratio, so a hash table finds the pair.
import random { Rng }
import ./elimination { Tableau }
import ./equation
import ./formula { Term }
import ./modular { Residue }
import ./relation { Relation, Weighted }
import ./sample { Sample, Strip, variety }

// A product of two strips, and what the two probes make of it.
data Product { left: Int, right: Int, first: Residue, second: Residue }

// A sample after elimination. The tableau has the constant first, and then each strip.
data Reduced { strips: List<Strip>, terms: List<Term>, tableau: Tableau }

pub fn relations_in(sample: Sample, max_terms: Int, edit rng: Rng) -> List<Relation> {
  reduced = reduce(sample)
  products = reduced.measure_products(edit rng)
  relations =
    reduced.sums() + reduced.with_one_product(products) + reduced.with_two_products(products)
  var kept = List<Relation>()
  for relation in take relations {
    if is_formula(relation, max_terms) and not leans_on_one_row(sample, relation, edit rng) {
      kept.push(relation)
    }
  }

  kept
}

// Says whether the sample would allow other weights too, if one of its rows were left out. That
// row was then made to fit, as a typo can be by a term that's zero in all the other rows.
fn leans_on_one_row(sample: Sample, relation: Relation, edit rng: Rng) -> Bool {
  columns = relation.terms().map(term => sample.values_of(term))
  Tableau(columns).probe(edit rng).has(0)
}

// A relation is worth proposing if it's short, and gives one column in terms of others.
pub fn is_formula(relation: Relation, max_terms: Int) -> Bool {
  relation.parts.size - 1 <= max_terms
    and relation.columns().size >= 2
    and not equation.possible_targets(relation.terms()).is_empty()
}

fn reduce(sample: Sample) -> Reduced {
  strips = sample.columns.filter(strip => variety(strip.residues) >= 2)
  var terms: List<Term> = [:constant]
  var columns: List<List<Residue>> = [List.filled(sample.rows.size, Residue(1))]
  for strip in strips {
    terms.push(:column(strip.column))
    columns.push(strip.residues)
  }

  Reduced { strips, terms, tableau: Tableau(columns) }
}

fn Reduced.sums(self) -> List<Relation> {
  var relations = List<Relation>()
  for at in 0..@terms.size {
    relations.push(Relation(@weighted(@tableau.dependency(at) else continue)))
  }

  relations
}

fn Reduced.weighted(self, weights: [Residue]) -> List<Weighted> {
  List.filled_by(@terms.size, at => Weighted { term: @terms[at], weight: weights[at] })
}

fn Reduced.measure_products(self, edit rng: Rng) -> List<Product> {
  var products = List<Product>()
  if @tableau.spare_count() == 0 { return products }
  (first_probe, second_probe) = (@tableau.probe(edit rng), @tableau.probe(edit rng))
  factors = List.filled_by(@strips.size, at => at).filter(at => @is_useful_factor(at))
  for index, left in factors {
    residues = @strips[left].residues
    first = modular.multiply_each(first_probe, residues)
    second = modular.multiply_each(second_probe, residues)

    // The square of a column with two values is always linear in it.
    start = if has_three_values(residues) { index } else { index + 1 }
    for right in factors[start..] {
      other = @strips[right].residues
      products.push(Product {
        left,
        right,
        first: modular.dot(first, other),
        second: modular.dot(second, other),
      })
    }
  }

  products
}

// A column that hardly varies, or only rescales another, has products that match for no new reason.
fn Reduced.is_useful_factor(self, at: Int) -> Bool {
  is_rescaled =
    @tableau.dependency(at + 1) is some(weights) and weights[1..].count(weight => weight != 0) == 2
  variety(@strips[at].residues) >= 3 and not is_rescaled
}

fn has_three_values(residues: [Residue]) -> Bool {
  second = residues.first_where(residue => residue != residues[0]) else return false
  residues.any(residue => residue != residues[0] and residue != second)
}

// A table has fewer formulas than columns. A sample with far more matches than that has rows that
// are too much alike, and following up all of them would take long and find nothing.
fn Reduced.max_matches(self) -> Int { 2 * @terms.size }

fn Reduced.with_one_product(self, products: [Product]) -> List<Relation> {
  var relations = List<Relation>()
  for product in products {
    if product.first != 0 or product.second != 0 { continue }
    relations.push(@explain([(product, 1)]) else continue)
    if relations.size == @max_matches() { break }
  }

  relations
}

fn Reduced.with_two_products(self, products: [Product]) -> List<Relation> {
  var relations = List<Relation>()
  if @tableau.spare_count() < 2 { return relations }
  unexplained = products.filter(product => product.second != 0)
  scales = modular.inverses(unexplained.map(product => product.second))
  var by_ratio = Map<Residue, Int>()
  for at, product in unexplained {
    earlier = Int(by_ratio.get_or_insert(modular.multiply(product.first, scales[at]), at))
    if earlier == at { continue }
    pair = [(product, scales[at]), (unexplained[earlier], modular.negate(scales[earlier]))]
    relations.push(@explain(pair) else continue)
    if relations.size == @max_matches() { break }
  }

  relations
}

// Takes weighted products whose total is a sum of columns, and returns that relation.
fn Reduced.explain(self, products: [(Product, Residue)]) -> Relation? {
  var parts = List<Weighted>(), negated = List.filled(@strips[0].residues.size, Residue(0))
  for (product, weight) in products {
    (left, right) = (@strips[product.left], @strips[product.right])
    values = modular.multiply_each(left.residues, right.residues)
    if variety(values) < 2 { return none }
    modular.subtract_multiple(edit negated, weight, values)
    parts.push(Weighted { term: Term.of([left.column, right.column]), weight })
  }

  Relation(parts + @weighted(@tableau.express(negated)))
}
