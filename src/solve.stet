// Works out a formula's exact weights, by elimination on a sample of rows.
import big { Integer }
import ./formula { Formula, Part, Term, cell_at, has_blank, true_value }
import ./fraction { gcd, quotient }
import ./sheet { Sheet }

// A formula, with the rows that its weights came from. Only `solve` makes one, so a formula can't
// be passed on with any other sample.
pub type Solution { pub readonly formula: Formula, pub readonly sample: List<Size> }

// Returns the formula that uses all of `terms` and fits all of `sample`. Returns none if there's no
// such formula, if the rows leave a choice, or if one of them has a blank.
pub fn solve(sheet: Sheet, terms: [Term], sample: [Size]) -> Solution? {
  require not terms.is_empty()
  claim if result is some(solution) { solution.sample == sample }

  Solution { formula: try formula_for(terms, try values_in(sheet, terms, sample)), sample }
}

// Whatever the rows outside its sample had held, the formula would have been the same. So it can't
// have been bent to fit them.
pub proof fn other_rows_play_no_part(sheet: Sheet, other: Sheet, terms: [Term], sample: [Size]) {
  require not terms.is_empty()
  claim if solve(sheet, terms, sample) returns some(solution)
      and agree(sheet, other, solution.sample) {
    if solve(other, terms, sample) returns again { again == some(solution) }
  }
}

proof fn same_matrix(
  ours: [List<Integer>],
  theirs: [List<Integer>],
  sheet: Sheet,
  other: Sheet,
  terms: [Term],
  rows: [Size],
) {
  require agree(sheet, other, rows)
  require is_matrix(ours, sheet, terms, rows), is_matrix(theirs, other, terms, rows)

  about is_matrix(ours, sheet, terms, rows), is_matrix(theirs, other, terms, rows)
  claim ours == theirs

  prove every row in 0..rows.size { ours[row] == theirs[row] } by {
    prove every at in 0..terms.size { ours[row][at] == theirs[row][at] } by {
      ours[row][at].equals_by_value(theirs[row][at])
    }
  }
}

spec fn is_matrix(matrix: [List<Integer>], sheet: Sheet, terms: [Term], rows: [Size]) -> Bool {
  matrix.size == rows.size and every at, row in rows { are_values(matrix[at], sheet, terms, row) }
}

spec fn agree(sheet: Sheet, other: Sheet, rows: [Size]) -> Bool {
  every row in rows {
    every column: Size { cell_at(sheet, column, row) == cell_at(other, column, row) }
  }
}

// Returns the value of each term in each row, or none if there's a blank.
fn values_in(sheet: Sheet, terms: [Term], rows: [Size]) -> List<List<Integer>>? {
  claim (result is none) == any row in rows {
    any term in terms { has_blank(sheet, term, row) }
  }

  claim if result is some(matrix) { is_matrix(matrix, sheet, terms, rows) }

  var matrix = List<List<Integer>>()
  for row in rows {
    var values = List<Integer>()
    for term in terms { values.push(try term.exact_value(sheet, row)) }
    matrix.push(values)
  }

  matrix
}

spec fn are_values(values: [Integer], sheet: Sheet, terms: [Term], row: Size) -> Bool {
  values.size == terms.size
    and every at, term in terms { values[at].value() == true_value(sheet, term, row) }
}

fn formula_for(terms: [Term], take matrix: List<List<Integer>>) -> Formula? {
  last = terms.size - 1
  for at in 0..last {
    below = try matrix[at..].find_where(values => not values[at].is_zero())
    matrix.swap(at, at + below)
    for other in 0..matrix.size {
      if other != at { matrix[other] = eliminate(matrix[other], matrix[at], at) }
    }
  }

  if matrix[last..].any(values => not values[last].is_zero()) { return none }

  // Each remaining row now ties one term's weight to the last term's.
  var last_weight = Integer.from_int(1)
  for at in 0..last { last_weight = last_weight.mul(matrix[at][at]) }
  var weights = List.filled_by(last, at => {
    quotient(last_weight, matrix[at][at]).mul(matrix[at][last]).neg()
  })

  weights.push(last_weight)
  if weights.any(weight => weight.is_zero()) { return none }

  smallest = without_common_factor(weights)
  Formula {
    parts: List.filled_by(terms.size, at => Part { term: terms[at], weight: smallest[at] }),
  }
}

// Combines `values` with `pivot` so that it's zero at `at`, in whole numbers.
fn eliminate(values: [Integer], pivot: [Integer], at: Int) -> List<Integer> {
  without_common_factor(List.filled_by(values.size, index => {
    values[index].mul(pivot[at]).sub(pivot[index].mul(values[at]))
  }))
}

// Also makes the last number positive, so that each formula has just one form.
fn without_common_factor(numbers: [Integer]) -> List<Integer> {
  var factor = Integer.from_int(0)
  for number in numbers { factor = gcd(factor, number) }
  if factor.is_zero() { return copy numbers }
  if numbers[numbers.size - 1].negative { factor = factor.neg() }
  numbers.map(number => quotient(number, factor))
}
