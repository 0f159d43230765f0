// What a formula says about a row, and the exact count of the rows that support and break it.
// The search only proposes formulas. Every number in the report comes from here.
import big
import ./sheet { Cell, Sheet }

// A product has its lower column first.
pub type Term = constant | column(Size) | product(Size, Size)

pub data Part { term: Term, weight: big.Integer }

// Says that the weighted terms add up to zero, with each cell counted in its column's units.
pub data Formula { parts: List<Part> }

pub type Verdict = supports | breaks | blank

pub type Tally {
  pub readonly supporting: List<Size>,
  pub readonly breaking: List<Size>,
  pub readonly blanks: Int,
}

pub fn Term.columns(self) -> List<Size> {
  match self {
    :constant => []
    :column(column) => [column]
    :product(left, right) => [left, right]
  }
}

// Returns the product of at most two columns.
pub fn Term.of(columns: [Size]) -> Term {
  match columns {
    [] => :constant
    [column] => :column(column)
    [left, right] => :product(min(left, right), max(left, right))
    else => panic("a term has at most two columns")
  }
}

// A key that sorts the constant first, then columns, and then products.
pub fn Term.order(self) -> (Int, Int, Int) {
  match self {
    :constant => (0, 0, 0)
    :column(column) => (1, column, 0)
    :product(left, right) => (2, left, right)
  }
}

pub fn Formula.terms(self) -> List<Term> { @parts.map(part => part.term) }

pub spec fn has_blank(sheet: Sheet, term: Term, row: Size) -> Bool {
  match term {
    :constant => false
    :column(column) => cell_at(sheet, column, row) is :blank
    :product(left, right) =>
      cell_at(sheet, left, row) is :blank or cell_at(sheet, right, row) is :blank
  }
}

pub spec fn cell_at(sheet: Sheet, column: Size, row: Size) -> Cell {
  is_inside = column < sheet.columns.size and row < sheet.columns[column].cells.size
  if is_inside { sheet.columns[column].cells[row] } else { :blank }
}

// `true_verdict` rules out blanks before it asks for any value.
pub spec fn true_units(cell: Cell) -> Int {
  match cell {
    :blank => 0
    :small(units) => units
    :large(units) => units.value.value()
  }
}

pub spec fn true_value(sheet: Sheet, term: Term, row: Size) -> Int {
  match term {
    :constant => 1
    :column(column) => true_units(cell_at(sheet, column, row))
    :product(left, right) =>
      true_units(cell_at(sheet, left, row)) * true_units(cell_at(sheet, right, row))
  }
}

pub spec fn true_sum(sheet: Sheet, parts: [Part], row: Size) -> Int {
  parts.sum(part => part.weight.value() * true_value(sheet, part.term, row))
}

// The meaning of a formula, in arithmetic that has no limits.
pub spec fn true_verdict(sheet: Sheet, formula: Formula, row: Size) -> Verdict {
  if any part in formula.parts { has_blank(sheet, part.term, row) } { return :blank }
  if true_sum(sheet, formula.parts, row) == 0 { :supports } else { :breaks }
}

fn exact_units(cell: Cell) -> big.Integer? {
  claim (result is none) == (cell is :blank)
  claim if result is some(units) { units.value() == true_units(cell) }

  match cell {
    :blank => none
    :small(units) => big.Integer.from_int(units)
    :large(units) => units.value
  }
}

// Returns none if a cell that the term needs is blank.
pub fn Term.exact_value(self, sheet: Sheet, row: Size) -> big.Integer? {
  claim (result is none) == has_blank(sheet, self, row)
  claim if result is some(value) { value.value() == true_value(sheet, self, row) }

  match self {
    :constant => big.Integer.from_int(1)
    :column(column) => exact_units(sheet.cell(column, row))
    :product(left, right) =>
      (try exact_units(sheet.cell(left, row))).mul(try exact_units(sheet.cell(right, row)))
  }
}

// Returns the sum of the weighted terms, or none if a cell that it needs is blank.
pub fn Formula.exact_sum(self, sheet: Sheet, row: Size) -> big.Integer? {
  claim (result is none) == any part in @parts { has_blank(sheet, part.term, row) }
  claim if result is some(sum) { sum.value() == true_sum(sheet, @parts, row) }

  var sum = big.Integer.from_int(0)
  for part in @parts {
    sum = sum.add(part.weight.mul(try part.term.exact_value(sheet, row)))
  }

  sum
}

fn Term.small_value(self, sheet: Sheet, row: Size) -> i128? {
  claim if result is some(value) {
    not has_blank(sheet, self, row) and value == true_value(sheet, self, row)
  }

  match self {
    :constant => 1
    :column(column) => if sheet.cell(column, row) is :small(units) { i128(units) } else { none }
    :product(left, right) => {
      :small(left_units) = sheet.cell(left, row) else return none
      :small(right_units) = sheet.cell(right, row) else return none
      i128(left_units) * right_units
    }
  }
}

// This is `exact_sum` without allocation. It gives up at a blank, or at a number that's too large.
fn Formula.small_sum(self, sheet: Sheet, row: Size) -> i128? {
  claim if result is some(sum) {
    sum == true_sum(sheet, @parts, row)
      and every part in @parts { not has_blank(sheet, part.term, row) }
  }

  var sum: i128 = 0
  for part in @parts {
    value = try part.term.small_value(sheet, row)
    sum = try sum.checked_add(try value.checked_mul(try part.weight.to_int()))
  }

  sum
}

pub fn Formula.verdict(self, sheet: Sheet, row: Size) -> Verdict {
  claim result == true_verdict(sheet, self, row)

  if @small_sum(sheet, row) is some(sum) {
    return if sum == 0 { :supports } else { :breaks }
  }

  sum = @exact_sum(sheet, row) else return :blank
  if sum.is_zero() { :supports } else { :breaks }
}

pub fn Formula.tally(self, sheet: Sheet, rows: [Size]) -> Tally {
  claim result.supporting == rows.filter(row => true_verdict(sheet, self, row) == :supports)
  claim result.breaking == rows.filter(row => true_verdict(sheet, self, row) == :breaks)
  claim result.blanks == rows.count(row => true_verdict(sheet, self, row) == :blank)
  claim result.supporting.size + result.breaking.size + result.blanks == rows.size

  // A missing cell is never evidence for a formula, and never gets a row accused.
  claim every row in result.supporting + result.breaking {
    every part in @parts { not has_blank(sheet, part.term, row) }
  }

  var supporting = List<Size>(), breaking = List<Size>(), blanks = 0
  for row in rows {
    match @verdict(sheet, row) {
      :supports => supporting.push(row)
      :breaks => breaking.push(row)
      :blank => blanks += 1
    }
  }

  Tally { supporting, breaking, blanks }
}

pub fn Tally.tested(self) -> Int { @supporting.size + @breaking.size }
