part of rearrange

spec fn units_in_one(sheet: Sheet, term: Term) -> Int {
  claim result > 0

  term_value(sheet, term, 0).bottom
}

spec fn solved_value(sheet: Sheet, own: Part, others: [Part], row: Size) -> Ratio {
  Ratio {
    top: -true_sum(sheet, others, row),
    bottom: own.weight.value() * units_in_one(sheet, own.term),
  }
}

spec fn is_addend_for(sheet: Sheet, addend: Addend, part: Part, divisor: Int) -> Bool {
  top = -part.weight.value() * units_in_one(sheet, part.term)
  addend.term == part.term and addend.coefficient().equals(Ratio { top, bottom: divisor })
}

spec fn are_addends_for(sheet: Sheet, addends: [Addend], parts: [Part], divisor: Int) -> Bool {
  addends.size == parts.size
    and every at, part in parts { is_addend_for(sheet, addends[at], part, divisor) }
}

proof fn totals_agree(sheet: Sheet, addends: [Addend], parts: [Part], divisor: Int, row: Size) {
  require divisor != 0, are_addends_for(sheet, addends, parts, divisor)
  claim total(sheet, addends, row)
    .equals(Ratio { top: -true_sum(sheet, parts, row), bottom: divisor })

  if parts.last() is some(part) {
    last = parts.size - 1
    totals_agree(sheet, addends[..last], parts[..last], divisor, row)
    (coefficient, value) = (addends[last].coefficient(), term_value(sheet, part.term, row))
    prove value.bottom == units_in_one(sheet, part.term)
      and value.top == true_value(sheet, part.term, row)
    numeral.unit_cancels(coefficient, value, -part.weight.value(), divisor)
    numeral.sums_agree(
      total(sheet, addends[..last], row),
      coefficient.times(value),
      -true_sum(sheet, parts[..last], row),
      -part.weight.value() * value.top,
      divisor,
    )
  }
}

proof fn verdicts_agree(
  sheet: Sheet,
  formula: Formula,
  target: Size,
  own: Part,
  parts: [Part],
  addends: [Addend],
  row: Size,
) {
  spec divisor = own.weight.value() * units_in_one(sheet, own.term)

  require own.term == :column(target), own.weight.value() != 0
  require is_permutation(parts + [own], formula.parts),
    are_addends_for(sheet, addends, parts, divisor)

  claim readers_verdict(sheet, target, addends, row) == true_verdict(sheet, formula, row)
  claim total(sheet, addends, row).equals(solved_value(sheet, own, parts, row))

  totals_agree(sheet, addends, parts, divisor, row)
  cell = cell_value(sheet, target, row)
  solved = solved_value(sheet, own, parts, row)
  numeral.equals_is_transitive(total(sheet, addends, row), solved, cell)
  prove true_sum(sheet, formula.parts, row)
    == true_sum(sheet, parts, row) + own.weight.value() * cell.top
  numeral.solves_if_sum_is_zero(cell, own.weight.value(), true_sum(sheet, parts, row))
  prove solved.equals(cell) == (true_sum(sheet, formula.parts, row) == 0)
  prove (any addend in addends { has_blank(sheet, addend.term, row) })
    == any part in parts { has_blank(sheet, part.term, row) }
}
