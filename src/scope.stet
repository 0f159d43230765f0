// The groups of one category that a formula is listed for.
import ./category { Category }

// Only `Scope.new` makes one, so its rows are always those of the groups that it names.
pub type Scope {
  pub readonly category: Text,
  pub readonly column: Size?,  // Set if the category is one of the numeric columns.
  pub readonly groups: List<Size>,
  pub readonly labels: List<Text>,  // For each of those groups.
  pub readonly rows: List<Size>,
}
  claim @rows.is_sorted()

pub fn Scope.new(category: Category, groups: [Size]) -> Scope {
  require every at in groups { at < category.groups.size }
  claim result.category == category.name
  claim result.labels.size == groups.size
  claim every index, at in groups { result.labels[index] == category.groups[at].label }
  claim every row: Size {
    result.rows.has(row) == any at in groups { category.groups[at].rows.has(row) }
  }

  var rows = List<Size>()
  for at in groups { rows.extend(category.groups[at].rows) }
  rows.sort()
  labels = groups.map(at => category.groups[at].label)
  Scope { category: category.name, column: category.column, groups, labels, rows }
}

pub fn Scope.has(self, row: Size) -> Bool {
  claim result == @rows.has(row)

  @rows.get(@rows.partition_point(each => each < row)) == row
}

// Answers `has` for each of the first rows, in much less time than asking for each.
pub fn Scope.marks(self, count: Size) -> List<Bool> {
  require every row in @rows { row < count }
  claim result.size == count and every row, is_marked in result { is_marked == @rows.has(row) }

  var marks = List.filled(count, false)
  for row in @rows { marks[row] = true }
  marks
}
