// The columns of an export, with its numbers held exactly.
import big

// A number is a whole count of its column's units. In a column with two places, 12.5 is 1250.
pub type Cell = blank | small(Int) | large(Box<big.Integer>)

pub data Column {
  name: Text,
  places: Size,  // The column's unit is 10^-places.
  cells: List<Cell> = [],
  strays: List<Stray> = [],
}

// Text in a numeric column. It's a blank to a formula, but it can still name a group.
pub data Stray { row: Size, text: Text }

// A column of text, with the rows that hold each value.
pub data Labels { name: Text, rows: Map<Text, List<Size>> = Map() }

pub data Sheet {
  lines: List<Size>,  // The line of the file on which each row starts.
  columns: List<Column>,
  other_names: List<Text>,  // The columns that aren't numeric.
  labels: List<Labels>,     // Only the text columns that can be categories are kept.
}

pub fn Cell.of(take units: big.Integer) -> Cell {
  if units.to_int() is some(small) { :small(small) } else { :large(Box.of(units)) }
}

pub fn Sheet.cell(self, column: Size, row: Size) -> read Cell { @columns[column].cells[row] }

pub spec fn Sheet.every_row(self) -> [Size] { rows_below(@lines.size) }

spec fn rows_below(count: Size) -> [Size] {
  claim result.size == count and every at, row in result { row == at }

  if count == 0 { [] } else { rows_below(count - 1) + [Size(count - 1)] }
}

pub fn Sheet.all_rows(self) -> List<Size> {
  claim result == @every_row()

  List.filled_by(@lines.size, row => Size(row))
}

pub fn Column.is_constant(self) -> Bool {
  first = @cells.first_where(cell => cell is not :blank) else return true
  @cells.all(cell => cell is :blank or cell == first)
}
