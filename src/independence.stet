// Shows in exact numbers that a formula doesn't follow linearly from others.
//
// Elimination looks for a counterexample: a value for each term, such that the others hold and the
// formula doesn't. A proved check then decides, so the elimination needs no proof.
part proofs/independence

import big { Integer }
import ./counterexample
import ./formula { Formula, Term }

// A term that no Assignment names has the value zero.
pub data Assignment { term: Term, value: Integer }

pub spec data Multiple { factor: Int, formula: Formula }

// The sum of the multiples, over the divisor. So the factors can be any fractions.
pub spec data Combination { multiples: List<Multiple>, divisor: Int }

pub spec fn follows_linearly(formula: Formula, premises: [Formula]) -> Bool {
  any combination: Combination { derives(combination, formula, premises) }
}

spec fn derives(combination: Combination, formula: Formula, premises: [Formula]) -> Bool {
  combination.divisor != 0
    and (every multiple in combination.multiples { premises.has(multiple.formula) })
    and every term: Term {
      combined_weight(combination.multiples, term) == combination.divisor * weight_of(formula, term)
    }
}

spec fn combined_weight(multiples: [Multiple], term: Term) -> Int {
  multiples.sum(multiple => multiple.factor * weight_of(multiple.formula, term))
}

spec fn weight_of(formula: Formula, term: Term) -> Int {
  formula.parts.sum(part => if part.term == term { part.weight.value() } else { 0 })
}

spec fn sum_at(formula: Formula, point: [Assignment]) -> Int {
  point.sum(each => each.value.value() * weight_of(formula, each.term))
}

pub fn is_independent(formula: Formula, premises: [Formula]) -> Bool {
  claim if result { not follows_linearly(formula, premises) }

  point = counterexample.find(formula, premises) else return false
  if holds_at(formula, point) or not premises.all(premise => holds_at(premise, point)) {
    panic("a counterexample fits the premises, and breaks the formula")
  }

  proof counterexample_refutes(formula, premises, point)
  true
}

fn holds_at(formula: Formula, point: [Assignment]) -> Bool {
  claim result == (sum_at(formula, point) == 0)

  var sum = Integer.from_int(0)
  for each in point { sum = sum.add(each.value.mul(weight(formula, each.term))) }
  sum.is_zero()
}

fn weight(formula: Formula, term: Term) -> Integer {
  claim result.value() == weight_of(formula, term)

  var sum = Integer.from_int(0)
  for part in formula.parts {
    if part.term == term { sum = sum.add(part.weight) }
  }

  sum
}
