import ./examples { formula_of }
import ./modular

const terms: List<Term> = [:constant, :column(0), :column(1), :column(2), :product(0, 1)]

fn formula_with(weights: [Int]) -> Formula {
  formula_of(List.filled_by(weights.size, at => (weights[at], terms[at])))
}

type Weight = Int where -9 <= it <= 9

test "a weighted sum isn't independent" (multiples: List<(Weight, [Weight; 5])>) {
  var premises = List<Formula>(), sum = [0; 5]
  for (factor, weights) in multiples {
    // Tripling each premise makes the factors fractions.
    premises.push(formula_with(weights.map(weight => 3 * weight)))
    for at, weight in weights { sum[at] += factor * weight }
  }

  expect not is_independent(formula_with(sum), premises)
}

// The claim would allow a check that refused every formula.
test "a formula that fails where the premises hold is independent" (
  premises: List<[Weight; 4]>,
  weights: [Weight; 4],
  values: [Weight; 4],
) {
  holding = premises.map(each => adding_up_to(0, each, values))
  expect is_independent(adding_up_to(1, weights, values), holding)
}

fn adding_up_to(total: Int, weights: [Weight; 4], values: [Weight; 4]) -> Formula {
  var all: List<Int> = [total]
  for at, weight in weights {
    all[0] -= weight * values[at]
    all.push(weight)
  }

  formula_with(all)
}

test "formulas that are the same modulo the prime are told apart" {
  expect is_independent(formula_with([0, 1 + Int(modular.prime), -1]), [formula_with([0, 1, -1])])
}
