// Arithmetic modulo a prime. The search works with these residues, which keep every exact equation
// true and never outgrow a word. A false equation can look true too, about once in 2^61 tries, so
// nothing is reported until it has been solved and counted with exact numbers.
import big { Integer }
import ./sheet { Cell, Column }

pub const prime: u64 = (1 << 61) - 1

pub type Residue = u64 where it < prime

pub fn add(a: Residue, b: Residue) -> Residue {
  if a + b >= prime { a + b - prime } else { a + b }
}

pub fn negate(a: Residue) -> Residue {
  if a == 0 { 0 } else { prime - a }
}

pub fn subtract(a: Residue, b: Residue) -> Residue {
  if a >= b { a - b } else { a + prime - b }
}

// 2^61 is 1 modulo the prime, so the product's high bits can be added to its low 61. The result is
// less than twice the prime.
fn folded_product(a: Residue, b: Residue) -> u64 { ((a *% b) & prime) + (a << 3).mul_high(b) }

pub fn multiply(a: Residue, b: Residue) -> Residue {
  sum = folded_product(a, b)
  if sum >= prime { sum - prime } else { sum }
}

pub fn power(base: Residue, exponent: u64) -> Residue {
  var product: Residue = 1, square = base, rest = exponent
  while rest > 0 {
    if rest % 2 == 1 { product = multiply(product, square) }
    square = multiply(square, square)
    rest /= 2
  }

  product
}

pub fn inverse(a: Residue) -> Residue {
  require a != 0

  power(a, prime - 2)
}

// Inverts many residues for the price of one, by inverting their product.
pub fn inverses(values: [Residue]) -> List<Residue> {
  var results = List<Residue>(), product: Residue = 1
  for value in values {
    results.push(product)
    product = multiply(product, value)
  }

  var rest = inverse(product)
  for at, value in reverse values {
    results[at] = multiply(results[at], rest)
    rest = multiply(rest, value)
  }

  results
}

pub fn multiply_each(left: [Residue], right: [Residue]) -> List<Residue> {
  require left.size == right.size

  List.filled_by(left.size, at => multiply(left[at], right[at]))
}

pub fn dot(left: [Residue], right: [Residue]) -> Residue {
  require left.size == right.size

  // The sum is only folded enough to stay in range, and is reduced once at the end.
  var sum: u64 = 0
  for at, value in left {
    sum = (sum & prime) + (sum >> 61) + folded_product(value, right[at])
  }

  sum % prime
}

// Subtracts `factor` times `other` from `values`.
pub fn subtract_multiple(edit values: [Residue], factor: Residue, other: [Residue]) {
  require values.size == other.size

  for at, value in other { values[at] = subtract(values[at], multiply(factor, value)) }
}

pub fn of_int(number: Int) -> Residue { u64(number.floor_mod(Int(prime))) }

// Returns the residue of a cell's count of units, or none for a blank.
pub fn of_cell(cell: Cell) -> Residue? {
  match cell {
    :blank => none
    :small(units) => of_int(units)
    :large(units) => of_integer(units.value)
  }
}

pub fn unit_of(column: Column) -> Residue { inverse(power(10, u64(column.places))) }

fn of_integer(number: Integer) -> Residue {
  var residue: Residue = 0
  for limb in reverse number.magnitude.limbs {
    residue = add(multiply(residue, 8), limb % prime)  // 2^64 is 8 modulo the prime.
  }

  if number.negative { negate(residue) } else { residue }
}

test "residues agree with wide arithmetic" (a: Residue, b: Residue) {
  expect i128(add(a, b)) == (i128(a) + b) % prime
  expect i128(subtract(a, b)) == (i128(a) - b).floor_mod(prime)
  expect i128(multiply(a, b)) == i128(a) * b % prime
  if a != 0 { expect multiply(a, inverse(a)) == 1 }
}

test "a dot product is the sum of the products" (pairs: List<(Residue, Residue)>) {
  var sum: Residue = 0
  for (a, b) in pairs { sum = add(sum, multiply(a, b)) }
  expect dot(pairs.map(pair => pair.0), pairs.map(pair => pair.1)) == sum
}

expect dot(List.filled(1000, Residue(prime - 1)), List.filled(1000, Residue(prime - 1))) == 1000
expect inverses([2, 3, 5]) == [inverse(2), inverse(3), inverse(5)]

test "a large cell's residue is the product of its factors'" (a: Int, b: Int) {
  cell = Cell.of(Integer.from_int(a).mul_int(b).mul_int(b))
  expect of_cell(cell) == multiply(of_int(a), multiply(of_int(b), of_int(b)))
}
