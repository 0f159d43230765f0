// Rearranges a formula so that one column, its target, stands alone on the left.
import big { Integer }
import ./formula { Formula, Part, Term }
import ./fraction { Fraction, power_of_ten }
import ./sheet { Sheet }

// A term on the right, with its coefficient for the numbers as the file writes them.
data Addend { coefficient: Fraction, term: Term }

// Returns the columns that a formula with these terms can be solved for. A column that's also in
// one of the products would be on both sides.
pub fn possible_targets(terms: [Term]) -> List<Size> {
  terms.filter_map(term => {
    :column(column) = term else return none
    in_product = terms.any(other => other is :product(_, _) and other.columns().has(column))
    if in_product { none } else { column }
  })
}

// The data can't say which column was calculated, so this guesses. It prefers a column that isn't
// `taken` by another formula, then exact decimals, then a sum to a difference, and then the column
// that's furthest right.
pub fn choose_target(sheet: Sheet, formula: Formula, taken: [Size]) -> Size {
  best = possible_targets(formula.terms()).min_by(target => {
    addends = right_side(sheet, formula, target)
    has_ratio = addends.any(addend => addend.coefficient.places() is none)
    subtracted =
      addends.count(addend => addend.coefficient.is_negative() and addend.term != :constant)
    (taken.has(target), has_ratio, subtracted, -target)
  })

  best else panic("the search only proposes formulas that have a target")
}

// Returns text such as "total = price * quantity + 4.95".
pub fn text(sheet: Sheet, formula: Formula, target: Size) -> Text {
  var right = ""
  for addend in right_side(sheet, formula, target) {
    is_negative = addend.coefficient.is_negative()
    if not right.is_empty() {
      right.add(if is_negative { " - " } else { " + " })
    } else if is_negative {
      right.add("-")
    }

    size = addend.coefficient.abs()
    var factors = addend.term.columns().map(column => quoted(sheet.columns[column].name))
    if factors.is_empty() or not size.is_one() { factors.insert(0, size.text()) }
    right.add(factors.join(" * "))
  }

  "{quoted(sheet.columns[target].name)} = {if right.is_empty() { "0" } else { right }}"
}

// Puts brackets around a name that could be mistaken for arithmetic.
pub fn quoted(name: Str) -> Text {
  is_word = name.bytes.all(byte => byte.is_letter() or byte.is_digit() or byte == '_' or byte > 127)
  if is_word and name.get(0) is some(first) and not first.is_digit() { name } else { "[{name}]" }
}

// Returns the number in a cell, or none if it's blank.
pub fn recorded(sheet: Sheet, column: Size, row: Size) -> Fraction? {
  units = try Term.column(column).exact_value(sheet, row)
  Fraction(units, power_of_ten(sheet.columns[column].places))
}

// Returns the number that the target would have to hold for the row to support the formula.
pub fn expected(sheet: Sheet, formula: Formula, target: Size, row: Size) -> Fraction? {
  others = Formula { parts: formula.parts.filter(part => part.term != :column(target)) }
  sum = try others.exact_sum(sheet, row)
  Fraction(sum.neg(), written_weight(sheet, target_part(formula, target)))
}

fn right_side(sheet: Sheet, formula: Formula, target: Size) -> List<Addend> {
  divisor = written_weight(sheet, target_part(formula, target))
  addends = formula.parts.filter(part => part.term != :column(target)).map(part => {
    Addend { coefficient: Fraction(written_weight(sheet, part).neg(), divisor), term: part.term }
  })

  // The constant goes last, unless that would begin with a minus sign, as in `-x + 100`.
  adds_a_column =
    addends.any(addend => addend.term != :constant and not addend.coefficient.is_negative())
  addends.sorted_by(addend => {
    goes_last = addend.term == :constant and adds_a_column
    (goes_last, addend.coefficient.is_negative(), -addend.term.columns().size)
  })
}

fn target_part(formula: Formula, target: Size) -> Part {
  formula.parts.first_where(part => part.term == :column(target))
    else panic("a target is one of its formula's terms")
}

// A part's weight is for units. This is its weight for the numbers as they're written.
fn written_weight(sheet: Sheet, part: Part) -> Integer {
  places = part.term.columns().sum(column => sheet.columns[column].places)
  part.weight.mul(power_of_ten(Size(places)))
}
