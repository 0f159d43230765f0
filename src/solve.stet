// Works out a formula's exact weights, by elimination on a sample of rows.
import big { Integer }
import ./formula { Formula, Part, Term }
import ./fraction { gcd, quotient }
import ./sheet { Sheet }

// Returns the formula that uses all of `terms` and fits all of `rows`. Returns none if there's no
// such formula, if the rows leave a choice, or if one of them has a blank.
pub fn solve(sheet: Sheet, terms: [Term], rows: [Size]) -> Formula? {
  require not terms.is_empty()

  var matrix = List<List<Integer>>()
  for row in rows {
    var values = List<Integer>()
    for term in terms { values.push(try term.exact_value(sheet, row)) }
    matrix.push(values)
  }

  last = terms.size - 1
  for at in 0..last {
    below = try matrix[at..].find_where(values => not values[at].is_zero())
    matrix.swap(at, at + below)
    for other in 0..matrix.size {
      if other != at { matrix[other] = eliminate(matrix[other], matrix[at], at) }
    }
  }

  if matrix[last..].any(values => not values[last].is_zero()) { return none }

  // Each remaining row now ties one term's weight to the last term's.
  var last_weight = Integer.from_int(1)
  for at in 0..last { last_weight = last_weight.mul(matrix[at][at]) }
  var weights = List.filled_by(last, at => {
    quotient(last_weight, matrix[at][at]).mul(matrix[at][last]).neg()
  })

  weights.push(last_weight)
  if weights.any(weight => weight.is_zero()) { return none }

  smallest = without_common_factor(weights)
  Formula {
    parts: List.filled_by(terms.size, at => Part { term: terms[at], weight: smallest[at] }),
  }
}

// Combines `values` with `pivot` so that it's zero at `at`, in whole numbers.
fn eliminate(values: [Integer], pivot: [Integer], at: Int) -> List<Integer> {
  without_common_factor(List.filled_by(values.size, index => {
    values[index].mul(pivot[at]).sub(pivot[index].mul(values[at]))
  }))
}

// Also makes the last number positive, so that each formula has just one form.
fn without_common_factor(numbers: [Integer]) -> List<Integer> {
  var factor = Integer.from_int(0)
  for number in numbers { factor = gcd(factor, number) }
  if factor.is_zero() { return copy numbers }
  if numbers[numbers.size - 1].negative { factor = factor.neg() }
  numbers.map(number => quotient(number, factor))
}
