part of independence

pub proof fn fewer_premises(formula: Formula, premises: [Formula], fewer: [Formula]) {
  require not follows_linearly(formula, premises), every each in fewer { premises.has(each) }
  claim not follows_linearly(formula, fewer)
}

proof fn counterexample_refutes(formula: Formula, premises: [Formula], point: [Assignment]) {
  require sum_at(formula, point) != 0, every premise in premises { sum_at(premise, point) == 0 }
  claim not follows_linearly(formula, premises)

  prove every combination: Combination { not derives(combination, formula, premises) } by {
    if derives(combination, formula, premises) {
      combination_holds(combination.multiples, point)
      same_weights_same_sum(combination, formula, point)
    }
  }
}

spec fn combined_sum_at(multiples: [Multiple], point: [Assignment]) -> Int {
  point.sum(each => each.value.value() * combined_weight(multiples, each.term))
}

proof fn same_weights_same_sum(combination: Combination, formula: Formula, point: [Assignment]) {
  require every term: Term {
    combined_weight(combination.multiples, term) == combination.divisor * weight_of(formula, term)
  }

  claim combined_sum_at(combination.multiples, point)
    == combination.divisor * sum_at(formula, point)

  if point.size > 0 {
    same_weights_same_sum(combination, formula, point[..point.size - 1])
  }
}

proof fn combination_holds(multiples: [Multiple], point: [Assignment]) {
  require every multiple in multiples { sum_at(multiple.formula, point) == 0 }
  claim combined_sum_at(multiples, point) == 0

  if multiples.last() is some(last) {
    earlier = multiples[..multiples.size - 1]
    combination_holds(earlier, point)
    one_more_multiple(earlier, last, point)
  }
}

proof fn one_more_multiple(earlier: [Multiple], last: Multiple, point: [Assignment]) {
  claim combined_sum_at(earlier + [last], point)
    == combined_sum_at(earlier, point) + last.factor * sum_at(last.formula, point)

  if point.last() is some(each) {
    one_more_multiple(earlier, last, point[..point.size - 1])
    prove combined_weight(earlier + [last], each.term)
      == combined_weight(earlier, each.term) + last.factor * weight_of(last.formula, each.term)
  }
}
