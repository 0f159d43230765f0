// Solves a formula for one column, its target. The claims say that a reader who works out the
// result on a row's numbers gets the verdict that was counted.
part proofs/rearrange

import big { Integer, power }
import ./formula { Formula, Part, Term, Verdict, has_blank, true_sum, true_value, true_verdict }
import ./fraction { Fraction, power_of_ten }
import ./numeral { Ratio, ratio_of }
import ./sheet { Sheet }

// A term on the right, with its coefficient as it's printed.
pub type Addend {
  pub readonly is_negative: Bool,
  pub readonly number: Text,
  pub readonly term: Term,
  exact: Fraction,
}
  claim @exact.value().equals(@coefficient())

// A number to use in place of one of a row's cells.
pub data StandIn { column: Size, value: Fraction }

spec fn Addend.coefficient(self) -> Ratio {
  size = ratio_of(@number) else Ratio { top: 0, bottom: 0 }  // That equals no number.
  Ratio { top: if @is_negative { -size.top } else { size.top }, bottom: size.bottom }
}

spec fn places_of(sheet: Sheet, column: Size) -> Size { sheet.columns.get(column)?.places else 0 }

// The number as the file writes it, and not as a count of units.
pub spec fn cell_value(sheet: Sheet, column: Size, row: Size) -> Ratio {
  Ratio {
    top: true_value(sheet, :column(column), row),
    bottom: power(10, places_of(sheet, column)),
  }
}

spec fn term_value(sheet: Sheet, term: Term, row: Size) -> Ratio {
  match term {
    :constant => Ratio { top: 1, bottom: 1 }
    :column(column) => cell_value(sheet, column, row)
    :product(left, right) => cell_value(sheet, left, row).times(cell_value(sheet, right, row))
  }
}

pub spec fn total(sheet: Sheet, addends: [Addend], row: Size) -> Ratio {
  last = addends.last() else return Ratio { top: 0, bottom: 1 }
  total(sheet, addends[..addends.size - 1], row)
    .plus(last.coefficient().times(term_value(sheet, last.term, row)))
}

// This is `total`, with a stand-in for one cell.
pub spec fn total_with(sheet: Sheet, addends: [Addend], row: Size, stand_in: StandIn) -> Ratio {
  last = addends.last() else return Ratio { top: 0, bottom: 1 }
  total_with(sheet, addends[..addends.size - 1], row, stand_in)
    .plus(last.coefficient().times(term_with(sheet, last.term, row, stand_in)))
}

spec fn term_with(sheet: Sheet, term: Term, row: Size, stand_in: StandIn) -> Ratio {
  match term {
    :constant => Ratio { top: 1, bottom: 1 }
    :column(column) => cell_with(sheet, column, row, stand_in)
    :product(left, right) =>
      cell_with(sheet, left, row, stand_in).times(cell_with(sheet, right, row, stand_in))
  }
}

spec fn cell_with(sheet: Sheet, column: Size, row: Size, stand_in: StandIn) -> Ratio {
  if column == stand_in.column { stand_in.value.value() } else { cell_value(sheet, column, row) }
}

pub spec fn has_other_blank(sheet: Sheet, term: Term, row: Size, except: Size) -> Bool {
  any column in term.columns() { column != except and has_blank(sheet, :column(column), row) }
}

spec fn readers_verdict(sheet: Sheet, target: Size, addends: [Addend], row: Size) -> Verdict {
  if has_blank(sheet, :column(target), row) { return :blank }
  if any addend in addends { has_blank(sheet, addend.term, row) } { return :blank }
  if total(sheet, addends, row).equals(cell_value(sheet, target, row)) {
    :supports
  } else {
    :breaks
  }
}

pub fn right_side(sheet: Sheet, formula: Formula, target: Size) -> List<Addend> {
  claim every row: Size {
    readers_verdict(sheet, target, result, row) == true_verdict(sheet, formula, row)
  }

  claim if isolate(formula, target) returns (own, others) {
    every row: Size {
      total(sheet, result, row).equals(solved_value(sheet, own, others, row))
    }
  }

  claim if isolate(formula, target) returns (_, others) {
    (every addend in result {
      any part in others { part.term == addend.term }
    })
      and every part in others {
        any addend in result { part.term == addend.term }
      }
  }

  (own, others) = isolate(formula, target)
  divisor = written_weight(sheet, own)
  parts = in_reading_order(others, own)
  var addends = List<Addend>()
  for part in parts { addends.push(addend_for(sheet, part, divisor)) }

  prove every row: Size {
    readers_verdict(sheet, target, addends, row) == true_verdict(sheet, formula, row)
      and total(sheet, addends, row).equals(solved_value(sheet, own, others, row))
  } by {
    verdicts_agree(sheet, formula, target, own, parts, addends, row)
  }

  addends
}

// Returns the target's part, and the others.
fn isolate(formula: Formula, target: Size) -> (Part, List<Part>) {
  claim result.0.term == :column(target) and result.0.weight.value() != 0
  claim is_permutation(result.1 + [result.0], formula.parts)

  at = formula.parts.find_where(part => part.term == :column(target) and not part.weight.is_zero())
    else panic("a target is one of its formula's terms")
  var others = copy formula.parts
  own = others.remove(at)
  (own, others)
}

// The constant goes last, unless that would begin with a minus sign, as in `-x + 100`.
fn in_reading_order(parts: [Part], own: Part) -> List<Part> {
  claim is_permutation(result, parts)

  adds_a_column = parts.any(part => part.term != :constant and not is_subtracted(part, own))
  parts.sorted_by(part => {
    goes_last = part.term == :constant and adds_a_column
    (goes_last, is_subtracted(part, own), -part.term.columns().size)
  })
}

fn is_subtracted(part: Part, own: Part) -> Bool { part.weight.negative == own.weight.negative }

fn addend_for(sheet: Sheet, part: Part, divisor: Integer) -> Addend {
  claim is_addend_for(sheet, result, part, divisor.value())

  weight = written_weight(sheet, part).neg()
  coefficient = Fraction(weight, divisor)
  addend = Addend {
    is_negative: coefficient.is_negative(),
    number: coefficient.abs().text(),
    term: part.term,
    exact: coefficient,
  }

  spec exact = Ratio { top: weight.value(), bottom: divisor.value() }
  proof numeral.equals_is_transitive(addend.coefficient(), addend.exact.value(), exact)
  addend
}

// A part's weight is for units. This is its weight for the numbers as they're written.
fn written_weight(sheet: Sheet, part: Part) -> Integer {
  claim result.value() == part.weight.value() * units_in_one(sheet, part.term)

  match part.term {
    :constant => part.weight
    :column(column) => part.weight.mul(scale_of(sheet, column))
    :product(left, right) => part.weight.mul(scale_of(sheet, left).mul(scale_of(sheet, right)))
  }
}

fn scale_of(sheet: Sheet, column: Size) -> Integer { power_of_ten(sheet.columns[column].places) }

// Returns the number in a cell, or none if it's blank.
pub fn recorded(sheet: Sheet, column: Size, row: Size) -> Fraction? {
  claim (result is none) == has_blank(sheet, :column(column), row)
  claim if result is some(number) { number.value().equals(cell_value(sheet, column, row)) }

  Fraction(try Term.column(column).exact_value(sheet, row), scale_of(sheet, column))
}

// Returns the number that the target would have to hold for the row to support the formula.
pub fn expected(sheet: Sheet, formula: Formula, target: Size, row: Size) -> Fraction? {
  claim if true_verdict(sheet, formula, row) != :blank { result is not none }
  claim if result is some(given) and right_side(sheet, formula, target) returns addends {
    given.value().equals(total(sheet, addends, row))
  }

  claim if right_side(sheet, formula, target) returns addends {
    (result is none) == any addend in addends { has_blank(sheet, addend.term, row) }
  }

  (own, others) = isolate(formula, target)
  spec solved = solved_value(sheet, own, others, row)
  sum = try Formula { parts: others }.exact_sum(sheet, row)
  number = Fraction(sum.neg(), written_weight(sheet, own))
  prove every addends: List<Addend> {
    if total(sheet, addends, row).equals(solved) {
      number.value().equals(total(sheet, addends, row))
    }
  }

  number
}

// Works out a right side on a row, with a stand-in for one cell. Returns none if another is blank.
pub fn work_out(sheet: Sheet, addends: [Addend], row: Size, stand_in: StandIn) -> Fraction? {
  claim (result is none)
    == any addend in addends { has_other_blank(sheet, addend.term, row, stand_in.column) }
  claim if result is some(sum) {
    sum.value().equals(total_with(sheet, addends, row, stand_in))
  }

  var sum = Fraction(Integer.from_int(0), Integer.from_int(1))
  for at, addend in addends {
    // The sum is kept in lowest terms, so it only equals the spec's as a ratio.
    invariant sum.value().equals(total_with(sheet, addends[..at], row, stand_in))

    value = try stand_in.term(sheet, addend.term, row)
    product = addend.exact.times(value)
    next = sum.plus(product)
    spec term = term_with(sheet, addend.term, row, stand_in)
    spec before = total_with(sheet, addends[..at], row, stand_in)
    proof numeral.equal_products(
      product.value(),
      addend.exact.value(),
      value.value(),
      addend.coefficient(),
      term,
    )
    proof numeral.equal_sums(
      next.value(),
      sum.value(),
      product.value(),
      before,
      addend.coefficient().times(term),
    )
    sum = next
  }

  sum
}

fn StandIn.term(self, sheet: Sheet, term: Term, row: Size) -> Fraction? {
  claim (result is none) == has_other_blank(sheet, term, row, @column)
  claim if result is some(number) { number.value().equals(term_with(sheet, term, row, self)) }

  match term {
    :constant => Fraction(Integer.from_int(1), Integer.from_int(1))
    :column(column) => @cell(sheet, column, row)
    :product(left, right) => {
      (first, second) = (try @cell(sheet, left, row), try @cell(sheet, right, row))
      product = first.times(second)
      proof numeral.equal_products(
        product.value(),
        first.value(),
        second.value(),
        cell_with(sheet, left, row, self),
        cell_with(sheet, right, row, self),
      )
      product
    }
  }
}

fn StandIn.cell(self, sheet: Sheet, column: Size, row: Size) -> Fraction? {
  if column == @column { @value } else { recorded(sheet, column, row) }
}
