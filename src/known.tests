import ./examples { relation_of }

const a = Term.column(0)
const b = Term.column(1)
const c = Term.column(2)
const d = Term.column(3)
const e = Term.column(4)

test "a chain of sums implies the long sum, and nothing else" {
  known = Known.of([relation_of([(1, a), (1, b), (-1, c)]), relation_of([(1, c), (2, d), (-1, e)])])
  expect known.implies(relation_of([(3, a), (3, b), (6, d), (-3, e)]))
  expect not known.implies(relation_of([(1, a), (1, b), (1, d), (-1, e)]))
  expect not known.implies(relation_of([(1, a), (1, b), (-1, c), (1, :constant)]))
}

test "a linear relation applies inside a product, whichever is listed first" {
  var listed = [relation_of([(1, a), (1, b), (-1, c)]), relation_of([(1, :product(2, 3)), (-1, e)])]
  if each(false, true) { listed.reverse() }
  known = Known.of(listed)
  expect known.implies(relation_of([(1, :product(0, 3)), (1, :product(1, 3)), (-1, e)]))
  expect not known.implies(relation_of([(1, :product(0, 3)), (-1, e)]))
}

test "two products can cancel" {
  known = Known.of([
    relation_of([(1, :product(0, 1)), (-1, c)]),
    relation_of([(1, :product(0, 1)), (1, d), (-1, e)]),
  ])

  expect known.implies(relation_of([(1, c), (1, d), (-1, e)]))
}

type Weight = Int where -2 <= it <= 2
type Weights = [Weight; 6]

fn relation_with(weights: [Int]) -> Relation? {
  terms = [Term.constant, a, b, c, :product(0, 1), :product(1, 2)]
  if weights.all(weight => weight == 0) { return none }
  relation_of(List.filled_by(terms.size, at => (weights[at], terms[at])))
}

test "every weighted sum of listed relations follows from them" (listed: List<(Weight, Weights)>) {
  var known = Known(), sum = [0; 6]
  for (factor, weights) in listed.first_items(4) {
    known.add(relation_with(weights.map(weight => Int(weight))) else continue)
    for at, weight in weights { sum[at] += factor * weight }
  }

  if relation_with(sum) is some(relation) { expect known.implies(relation) }
}

test "relations that hold at a point imply none that fails there" (
  listed: List<Weights>,
  other: Weights,
) {
  // Where a, b and c are all 1, a relation holds if its weights add up to zero.
  var known = Known()
  for weights in listed {
    var balanced = weights.map(weight => Int(weight))
    balanced[0] -= balanced.sum()
    known.add(relation_with(balanced) else continue)
  }

  weights = other.map(weight => Int(weight))
  if weights.sum() != 0 and relation_with(weights) is some(relation) {
    expect not known.implies(relation)
  }
}
