// Gauss-Jordan elimination on the residues of a sample of rows.
import random { Rng }
import ./modular { Residue }

// Starts as the equations y = Ax, with a y for each row and an x for each column. Each pivot swaps
// the roles of one x and one y, so the inverse builds up in the space that the matrix had.
pub type Tableau {
  entries: List<List<Residue>>,
  pivot_rows: List<Size?>,  // For each column. It's none if the earlier columns add up to it.
  spare_rows: List<Size>,   // The rows that weren't needed as pivots.
}

// Takes at least one column, each with a value for every row.
pub fn Tableau.new(columns: [List<Residue>]) -> Tableau {
  height = columns[0].size
  var tableau = Tableau {
    entries: List.filled_by(height, row => columns.map(column => column[row])),
    pivot_rows: [],
    spare_rows: List.filled_by(height, row => Size(row)),
  }

  for column in 0..columns.size {
    found = tableau.spare_rows.find_where(row => tableau.entries[row][column] != 0)
    row = found.map(at => tableau.spare_rows.remove(at))
    if row is some(pivot_row) { tableau.pivot(pivot_row, column) }
    tableau.pivot_rows.push(row)
  }

  tableau
}

fn Tableau.pivot(edit self, row: Size, column: Int) {
  var solved = replace(edit @entries[row], [])
  scale = modular.inverse(solved[column])
  for edit value in solved { value = modular.multiply(modular.negate(value), scale) }
  solved[column] = scale
  for at, edit other in @entries {
    if at == row or other[column] == 0 { continue }
    factor = replace(edit other[column], 0)
    modular.subtract_multiple(edit other, modular.negate(factor), solved)
  }

  @entries[row] = solved
}

// If the earlier columns add up to this one, returns a weight for each column with which they all
// cancel. Only the columns that are needed have a weight other than zero.
pub fn Tableau.dependency(self, column: Int) -> List<Residue>? {
  if @pivot_rows[column] is not none { return none }
  var weights: List<Residue> =
    @pivot_rows.map(pivot => if pivot is some(row) { @entries[row][column] } else { 0 })
  weights[column] = 1
  weights
}

pub fn Tableau.spare_count(self) -> Int { @spare_rows.size }

// Returns a random weight for each row, under which every column adds up to zero. So a new column
// that doesn't is no sum of them, and one dot product shows that.
pub fn Tableau.probe(self, edit rng: Rng) -> List<Residue> {
  var weights = List.filled(@entries.size, Residue(0))
  for spare in @spare_rows {
    weights[spare] = rng.next() % modular.prime
    for column, pivot in @pivot_rows {
      row = pivot else continue
      weights[row] =
        modular.subtract(weights[row], modular.multiply(weights[spare], @entries[spare][column]))
    }
  }

  weights
}

// Takes a new column that's a sum of the others, and returns the weight that each has in it.
pub fn Tableau.express(self, values: [Residue]) -> List<Residue> {
  inputs: List<Residue> = @pivot_rows.map(pivot => if pivot is some(row) { values[row] } else { 0 })
  @pivot_rows.map(pivot => if pivot is some(row) { modular.dot(@entries[row], inputs) } else { 0 })
}

test "a new column is recognized as a sum of the others, or not" {
  tableau = Tableau([[1, 2, 3, 4], [2, 4, 6, 8], [2, 9, 4, 1]])
  var rng = random.new(1)
  probe = tableau.probe(edit rng)
  expect modular.dot(probe, [4, 13, 10, 9]) == 0 and tableau.express([4, 13, 10, 9]) == [2, 0, 1]
  expect modular.dot(probe, [4, 13, 10, 8]) != 0
}

test "a column that's a sum of earlier ones is found, with just those" {
  tableau = Tableau([[1, 2, 3, 4], [0, 5, 1, 7], [2, 9, 4, 1], [4, 13, 10, 9]])
  expect tableau.dependency(each(0, 1, 2)) is none
  expect tableau.dependency(3) == [modular.of_int(-2), 0, modular.of_int(-1), 1]
}

test "every dependency cancels in every row" (columns: [[u8; 3]; 5]) {
  residues = columns.map(column => column.map(value => Residue(value % 3)))
  tableau = Tableau(residues)
  var found = 0
  for column in 0..5 {
    weights = tableau.dependency(column) else continue
    found += 1
    for row in 0..3 {
      expect modular.dot(weights, residues.map(values => values[row])) == 0
    }
  }

  expect found >= 2
}
