// The rows that samples are drawn from, as residues. A pool stays small however long the file is.
import bitset { BitSet }
import random { Rng }
import ./formula { Term }
import ./modular { Residue }
import ./relation { Relation }
import ./sheet { Cell, Column, Sheet }
import ./tolerance { Tolerance }

const random_rows = 4096

// A column that's nearly always blank, or nearly always the same, gets this many other rows.
const rare_rows = 32

// How many rows a relation is tried on before it's worth counting over the whole file.
const screening_rows = 256

// A position is an index into `rows`.
pub type Pool { pub readonly rows: List<Size>, pub readonly columns: List<Values> }

pub data Values {
  residues: List<Residue>,  // Only the positions in `filled` mean anything.
  filled: BitSet,
  unusual: BitSet,  // The filled positions that don't hold the column's usual value.
}

pub fn Pool.new(sheet: Sheet, scope: [Size]) -> Pool {
  var rng = random.new(0)
  var rows = Set.of(rng.sample(scope, random_rows))
  if rows.size < scope.size {
    drawn = rows.keys()
    for column in sheet.columns { rows.extend(missing_rows(column, scope, drawn)) }
  }

  chosen = rows.keys()
  Pool { rows: chosen, columns: sheet.columns.map(column => values_of(column, chosen)) }
}

// Returns some rows in which the column is unusual, if too few of them were drawn.
fn missing_rows(column: Column, scope: [Size], drawn: [Size]) -> List<Size> {
  filled = drawn.map(row => column.cells[row]).filter(cell => cell is not :blank)
  usual = majority(filled) else Cell.blank
  var missing = List<Size>()
  if filled.count(cell => cell != usual) >= rare_rows { return missing }
  for row in scope {
    if column.cells[row] is not :blank and column.cells[row] != usual { missing.push(row) }
    if missing.size == rare_rows { break }
  }

  missing
}

fn values_of(column: Column, rows: [Size]) -> Values {
  unit = modular.unit_of(column)
  var residues = List.filled(rows.size, Residue(0)), filled = BitSet()
  for position, row in rows {
    residues[position] = modular.multiply(modular.of_cell(column.cells[row]) else continue, unit)
    filled.add(position)
  }

  positions = filled.list()
  usual = majority(positions.map(position => residues[position]))
  unusual = BitSet.of(positions.filter(position => residues[position] != usual))
  Values { residues, filled, unusual }
}

// Returns the value that more than half of the items have. If there isn't one, it returns any item.
pub fn majority<T: Equal + Copy>(items: [T]) -> T? {
  var leader = try items.first(), lead = 0
  for item in items {
    if lead == 0 { leader = item }
    lead += if item == leader { 1 } else { -1 }
  }

  leader
}

pub fn Pool.value(self, term: Term, position: Size) -> Residue? {
  match term {
    :constant => 1
    :column(column) => @cell(column, position)
    :product(left, right) => modular.multiply(try @cell(left, position), try @cell(right, position))
  }
}

fn Pool.cell(self, column: Size, position: Size) -> Residue? {
  values = @columns[column]
  if values.filled.has(position) { values.residues[position] } else { none }
}

// Returns zero if the relation holds at this position, and none if there's a blank.
pub fn Pool.residual(self, relation: Relation, position: Size) -> Residue? {
  var sum: Residue = 0
  for part in relation.parts {
    sum = modular.add(sum, modular.multiply(part.weight, try @value(part.term, position)))
  }

  sum
}

// Estimates the share of rows that break a relation. Returns none if it's clearly too large.
pub fn Pool.screen(self, relation: Relation, tolerance: Tolerance) -> F64? {
  var tested = 0, breaks = 0
  for position in 0..@rows.size {
    residual = @residual(relation, position) else continue
    tested += 1
    if residual != 0 { breaks += 1 }
    if tolerance.is_clearly_exceeded(breaks, tested) { return none }
    if tested == screening_rows { break }
  }

  if tested == 0 { none } else { F64(breaks) / F64(tested) }
}

// Estimates the share of rows that a relation can't be tested on.
pub fn Pool.blank_rate(self, relation: Relation) -> F64 {
  var complete = BitSet().complement(@rows.size)
  for column in relation.columns() { complete.retain_all(@columns[column].filled) }
  F64(@rows.size - complete.count()) / F64(@rows.size)
}

// Removes a random position from the set, and returns it.
pub fn Pool.pick(self, edit positions: BitSet, edit rng: Rng) -> Size? {
  position = try (positions.first_from(rng.below(@rows.size)) else positions.first_from(0))
  positions.remove(position)
  position
}
