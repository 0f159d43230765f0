// Decides whether the rows that support a formula really say something. Any few rows fit some
// formula, and so do any number of repeated rows, or rows of zeros.
import ./copies
import ./equation
import ./formula { Formula, Part, Tally, Term }
import ./modular { Residue }
import ./pool { majority }
import ./sheet { Cell, Sheet }
import ./tolerance { Tolerance }

// A formula needs this many more different rows than it has coefficients to choose.
const extra_distinct_rows = 3

// Where a term isn't at its usual value, a formula needs this much support for each break.
const support_per_break = 3

// How unlikely it has to be that any formula of its length fits by luck, and that a group does.
const max_formula_chance: F64 = 1e-3
const max_group_chance: F64 = 1e-6

pub fn is_convincing(
  sheet: Sheet,
  formula: Formula,
  sample: [Size],
  tally: Tally,
  tolerance: Tolerance,
) -> Bool {
  terms = formula.terms()
  if not is_tolerable(sheet, formula, tally, tolerance) { return false }
  if is_constant(terms) { return true }
  has_distinct_rows(sheet, terms, tally.supporting)
    and is_settled_by(sheet, terms, tally.supporting, except: sample)
    and beats_chance(sheet, terms, tally)
    and not formula.parts.any(part => may_be_lucky(sheet, formula, part, tally, tolerance))
}

// Says whether the formula holds in the rows that were tallied, with few enough exceptions.
pub fn is_tolerable(sheet: Sheet, formula: Formula, tally: Tally, tolerance: Tolerance) -> Bool {
  terms = formula.terms()
  not tally.supporting.is_empty()
    and tolerance.allows(tally.breaking.size, tally.tested())
    and (is_constant(terms) or terms.all(term => holds_where_unusual(sheet, term, tally)))
}

// A formula such as `tax = 0` is about sameness, so it isn't asked for variety.
fn is_constant(terms: [Term]) -> Bool { terms.sum(term => term.columns().size) == 1 }

// Says whether a formula does too well in a group for that to be luck, given how it does in the
// groups where it fails. With many small groups, some would pass even if the breaks fell at random.
pub fn stands_out(group: Tally, support_elsewhere: Int, breaks_elsewhere: Int) -> Bool {
  rate = F64(breaks_elsewhere) / F64(support_elsewhere + breaks_elsewhere + 1)
  tested = F64(group.tested())
  (breaks, support) = (F64(group.breaking.size), F64(group.supporting.size))
  if breaks >= rate * tested { return false }

  // This is Chernoff's bound on the chance of so few breaks.
  log_ratio(breaks, rate * tested) + log_ratio(support, (1.0 - rate) * tested)
    > -max_group_chance.ln()
}

// Says whether a column that's unusual at this rate is so in too many of some rows for luck, even
// with every column to choose from. This is Chernoff's bound too.
pub fn is_too_often(sheet: Sheet, unusual: Int, rows: Int, rate: F64) -> Bool {
  expected = rate * F64(rows)
  F64(unusual) > expected
    and log_ratio(F64(unusual), expected) + log_ratio(F64(rows - unusual), F64(rows) - expected)
      > F64(sheet.columns.size).ln() - max_formula_chance.ln()
}

fn log_ratio(seen: F64, expected: F64) -> F64 {
  if seen == 0.0 { 0.0 } else { seen * (seen / expected).ln() }
}

// Two columns that are nearly always zero are nearly always equal. What matters is whether they
// still are when one of them isn't zero.
fn holds_where_unusual(sheet: Sheet, term: Term, tally: Tally) -> Bool {
  if tally.breaking.is_empty() { return true }
  usual = usual_value(sheet, term, tally)
  var needed = support_per_break * tally.breaking.count(row => value(sheet, term, row) != usual)
  for row in tally.supporting {
    if needed == 0 { break }
    if value(sheet, term, row) != usual { needed -= 1 }
  }

  needed == 0
}

fn usual_value(sheet: Sheet, term: Term, tally: Tally) -> Residue? {
  majority(spread(tally.supporting, 255).map(row => value(sheet, term, row)))
}

// Among many rare columns, one may be set in nothing but a few of the rows that are a cent off. So
// a term that only matters in a few rows is judged by those, whatever supports the other terms.
// It's credited with guessing the errors that they'd have without it. Everything here is a
// logarithm.
fn may_be_lucky(
  sheet: Sheet,
  formula: Formula,
  part: Part,
  tally: Tally,
  tolerance: Tolerance,
) -> Bool {
  if tally.breaking.is_empty() or part.term is :constant { return false }
  usual = usual_value(sheet, part.term, tally)
  var mended = List<Size>()
  for row in tally.supporting {
    if value(sheet, part.term, row) != usual { mended.push(row) }
    if not tolerance.allows(mended.size, tally.tested()) { return false }
  }

  // Rows have the same error if the other terms have the same sum.
  rest = Formula { parts: formula.parts.filter(other => other.term != part.term) }
  var counts = Map<Cell, Int>(), total = 0.0
  for row in mended + tally.breaking { counts.increment(sum_in(sheet, rest, row)) }
  for row in mended {
    total += surprise(counts[sum_in(sheet, rest, row)], tally.tested())
  }

  choices_of_columns = F64(part.term.columns().size) * F64(sheet.columns.size).ln()
  total <= choices_of_columns + F64(counts.size).ln() - max_formula_chance.ln()
}

fn sum_in(sheet: Sheet, formula: Formula, row: Size) -> Cell {
  Cell.of(formula.exact_sum(sheet, row) else panic("a row that was tested has no blank"))
}

// With enough columns to choose from, some formula fits a column of flags for dozens of rows. So
// the chance of guessing a target's values has to be small, even for as many guesses as there are
// formulas of this length. Everything here is a logarithm.
fn beats_chance(sheet: Sheet, terms: [Term], tally: Tally) -> Bool {
  (breaks, tested) = (F64(tally.breaking.size), F64(tally.tested()))
  choices_of_columns = F64(terms.sum(term => term.columns().size)) * F64(sheet.columns.size).ln()
  choices_of_weights = F64(terms.size - 1) * surprise(1, tally.supporting.size)
  choices_of_breaks = breaks - log_ratio(breaks, tested)
  needed = choices_of_columns + choices_of_weights - max_formula_chance.ln()
  equation.possible_targets(terms).any(target => {
    var counts = Map<Residue, Int>(), total = 0.0
    for row in tally.supporting { counts.increment(cell(sheet, target, row)) }
    for _, count in counts { total += F64(count) * surprise(count, tally.supporting.size) }
    if total - choices_of_breaks <= needed { return false }

    // Luck seldom hits so many different values, so a price list is believed however it's copied.
    if counts.size >= terms.size - 1 + extra_distinct_rows { return true }
    fresh_share = copies.fresh_share(sheet, terms, target, tally.supporting)
    fresh_share * (total - choices_of_breaks) > needed
  })
}

// Says how hard it is to guess a value that's in `count` of the rows. The row being guessed is one
// of them, so most of it is discounted.
fn surprise(count: Int, rows: Int) -> F64 { (F64(rows) / (F64(count) - 0.75)).ln() }

fn has_distinct_rows(sheet: Sheet, terms: [Term], rows: [Size]) -> Bool {
  columns = terms.flat_map(term => term.columns())
  var seen = Set<List<Residue>>()
  for row in rows {
    seen.add(columns.map(column => cell(sheet, column, row)))
    if seen.size == terms.size - 1 + extra_distinct_rows { return true }
  }

  false
}

// Says whether the rows outside the sample would have produced the same formula by themselves.
// They support it, so they would if they're varied enough to allow no other.
fn is_settled_by(sheet: Sheet, terms: [Term], rows: [Size], except: [Size]) -> Bool {
  var pivots = List<(Int, List<Residue>)>()
  for row in rows {
    if except.has(row) { continue }
    var values: List<Residue> = terms.map(term => value(sheet, term, row))
    for (at, pivot) in pivots { modular.subtract_multiple(edit values, values[at], pivot) }
    at = values.find_where(residue => residue != 0) else continue
    scale = modular.inverse(values[at])
    for edit residue in values { residue = modular.multiply(residue, scale) }
    pivots.push((at, values))
    if pivots.size == terms.size - 1 { return true }
  }

  false
}

// Returns at most `count` rows, evenly spaced.
pub fn spread(rows: [Size], count: Size) -> List<Size> {
  if rows.size <= count { return copy rows }
  List.filled_by(count, at => rows[at * rows.size / count])
}

fn value(sheet: Sheet, term: Term, row: Size) -> Residue {
  match term {
    :constant => 1
    :column(column) => cell(sheet, column, row)
    :product(left, right) => modular.multiply(cell(sheet, left, row), cell(sheet, right, row))
  }
}

fn cell(sheet: Sheet, column: Size, row: Size) -> Residue {
  modular.of_cell(sheet.cell(column, row)) else panic("a row that was tested has no blank")
}
