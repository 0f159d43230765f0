// Finds the consequences that `Known` can't see by itself, because they take a column's value.
import ./evidence { spread }
import ./judge { Listed }
import ./known { Known }
import ./modular { Residue }
import ./pool { Pool }
import ./relation { Relation }
import ./search { Proposal }
import ./sheet { Cell, Sheet }

pub const examples_to_try = 40

// Says whether a proposal follows from what's known as soon as one of its factors has some value.
// All that it adds is then "either that column has this value, or a linear relation holds", which
// gives no column a formula. Where `rate` is only ever 0.05 or 0.2, `tax = rate * net` can be
// turned around into `net = 25 * tax - 100 * rate * tax`, which is of this kind.
pub fn is_disguised(sheet: Sheet, known: Known, proposal: Proposal, rows: [Size]) -> Bool {
  var tried = Set<(Size, Cell)>()
  for row in proposal.sample {
    for column in proposal.relation.factors() {
      is_new = tried.add((column, sheet.cell(column, row)))
      if is_new
          and follows_with(sheet, known, proposal.relation, column, row)
          and not mends_known(sheet, known, proposal.relation, column, row, rows) {
        return true
      }
    }
  }

  false
}

// Says whether giving the factor its value in the row `like` leaves a known formula, which most
// rows with another value break. So `paid = amount * rate` is news beside `paid = amount`.
fn mends_known(
  sheet: Sheet,
  known: Known,
  relation: Relation,
  factor: Size,
  like: Size,
  rows: [Size],
) -> Bool {
  value = value_at(sheet, factor, like) else panic("a sample has no blank")
  shorter = relation.with_value(factor, value) else return false
  if not known.implies(shorter) { return false }

  cells = sheet.columns[factor].cells
  var others = List<Size>()
  for row in rows {
    if cells[row] is not :blank and cells[row] != cells[like] { others.push(row) }
    if others.size == examples_to_try { break }
  }

  pool = Pool(sheet, others)
  errors = List.filled_by(others.size, at => at).filter_map(at => pool.residual(shorter, at))
  2 * errors.count(error => error != 0) > errors.size
}

// Says whether a formula is a known one with the columns left off that never change in the rows
// that support it, as `paid = total` is once `paid = total - refund` is known.
pub fn is_truncated(sheet: Sheet, known: Known, relation: Relation, supporting: [Size]) -> Bool {
  var pinned = copy known
  for column in 0..sheet.columns.size {
    if not relation.columns().has(column) { pin_if_steady(edit pinned, sheet, column, supporting) }
  }

  pinned.implies(relation)
}

// Says whether one formula says what the other does in these rows, for what never changes in them.
pub fn comes_to(sheet: Sheet, relation: Relation, other: Relation, rows: [Size]) -> Bool {
  var pinned = Known.of([relation])
  for column in relation.columns() + other.columns() {
    pin_if_steady(edit pinned, sheet, column, rows)
  }

  pinned.implies(other)
}

fn pin_if_steady(edit known: Known, sheet: Sheet, column: Size, rows: [Size]) {
  cells = sheet.columns[column].cells
  first = rows.first_where(row => cells[row] is not :blank) else return
  if rows.all(row => cells[row] is :blank or cells[row] == cells[first]) {
    pin(edit known, sheet, column, first)
  }
}

// Says whether `relation` follows in nearly all the rows that support it. `splits` has formulas
// that were listed for other categories, each of which only counts in its own rows. So a formula of
// a region isn't repeated for each of its cities.
pub fn follows(
  sheet: Sheet,
  known: Known,
  splits: [Listed],
  relation: Relation,
  supporting: [Size],
) -> Bool {
  examples = spread(supporting, examples_to_try)
  var misses = 0
  for row in examples {
    if not follows_in_row(sheet, copy known, splits, relation, row) { misses += 1 }
    if 10 * misses > examples.size { return false }
  }

  true
}

fn follows_in_row(
  sheet: Sheet,
  take known: Known,
  splits: [Listed],
  relation: Relation,
  row: Size,
) -> Bool {
  for listed in splits {
    scope = listed.finding.scope else panic("a split has a scope")
    if not scope.has(row) { continue }
    known.add(listed.relation)

    // "where quantity is 3" is an equation too.
    if scope.column is some(column) { pin(edit known, sheet, column, row) }
  }

  known.implies(relation)
    or relation.factors().any(column => follows_with(sheet, known, relation, column, row))
}

fn follows_with(sheet: Sheet, known: Known, relation: Relation, column: Size, row: Size) -> Bool {
  var pinned = copy known
  pin(edit pinned, sheet, column, row)
  pinned.implies(relation)
}

// Adds that the column has the value that it has in this row, unless that's blank.
pub fn pin(edit known: Known, sheet: Sheet, column: Size, row: Size) {
  known.add(Relation.fixing(:column(column), value_at(sheet, column, row) else return))
}

fn value_at(sheet: Sheet, column: Size, row: Size) -> Residue? {
  units = try modular.of_cell(sheet.cell(column, row))
  modular.multiply(units, modular.unit_of(sheet.columns[column]))
}
