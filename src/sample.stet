// Draws a random block of the table that has no blanks in it.
import random { Rng }
import ./finding { min_confirming }
import ./formula { Term }
import ./modular { Residue }
import ./pool { Pool, majority }

// Rows beyond what the constant and the columns can be made to fit, whatever they hold.
const spare_rows = 2

pub data Sample {
  rows: List<Size>,      // Rows of the sheet.
  columns: List<Strip>,  // In a random order.
}

pub data Strip { column: Size, residues: List<Residue> }

// Returns the most columns that a sample from this pool can have.
pub fn widest(pool: Pool) -> Int {
  min(pool.columns.size, max(pool.rows.size - min_confirming - spare_rows - 1, 3))
}

// Returns a sample of at most `width` columns. It leaves out enough rows to confirm what it
// suggests.
pub fn draw(pool: Pool, width: Int, edit rng: Rng) -> Sample {
  var order = List.filled_by(pool.columns.size, column => Size(column))
  rng.shuffle(edit order)

  var columns = List<Size>(), complete = copy pool.columns[order[0]].filled
  for column in order {
    if columns.size == width { break }
    filled = pool.columns[column].filled
    if complete.count_shared(filled) < rows_needed(columns.size + 1) { continue }
    complete.retain_all(filled)
    columns.push(column)
  }

  if columns.size < 2 { return Sample { rows: [], columns: [] } }

  // More rows are likelier to include a break, but flags need them to show all their combinations.
  extra_rows = if rng.chance(0.5) { 0 } else { 6 }
  height = min(columns.size + 1 + spare_rows + extra_rows, complete.count() - min_confirming)

  // Random rows would seldom show what a column of mostly zeros does, so favor one column's others.
  // A long formula needs many of them, but half are left to confirm it.
  var positions = List<Size>(), unusual = copy pool.columns[columns[0]].unusual
  unusual.retain_all(complete)
  most_unusual = if extra_rows == 0 { 3 } else { max(min(unusual.count() / 2, height - 1), 3) }
  for _ in 0..rng.below(most_unusual + 1) {
    position = pool.pick(edit unusual, edit rng) else break
    complete.remove(position)
    positions.push(position)
  }

  while positions.size < height {
    positions.push(pool.pick(edit complete, edit rng) else panic("there are more rows than that"))
  }

  rng.shuffle(edit columns)
  Sample {
    rows: positions.map(position => pool.rows[position]),
    columns: columns.map(column => {
      Strip { column, residues: positions.map(position => pool.columns[column].residues[position]) }
    }),
  }
}

pub fn Sample.values_of(self, term: Term) -> List<Residue> {
  var values = List.filled(@rows.size, Residue(1))
  for column in term.columns() {
    strip = @columns.first_where(each => each.column == column) else panic("it's from this sample")
    values = modular.multiply_each(values, strip.residues)
  }

  values
}

// Where rows are scarce, a narrow sample does without spare ones.
fn rows_needed(width: Int) -> Int {
  width + 1 + min_confirming + if width > 3 { spare_rows } else { 0 }
}

// Counts the rows that differ from the usual value. A column that differs in just one row can be
// made to explain anything about that row.
pub fn variety(residues: [Residue]) -> Int {
  usual = majority(residues)
  residues.count(residue => residue != usual)
}
