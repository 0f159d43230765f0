// The columns that the rows can be split by.
import bitset { BitSet }
import ./rearrange
import ./sheet { Cell, Labels, Sheet }

// Unless the user names it, a column with more values than this isn't taken for a category.
pub const max_labels = 50
const max_codes = 10

// No formula can be produced and confirmed in fewer rows.
const min_group_rows = 6

pub data Group {
  label: Text,       // It's empty for the rows where the column is blank.
  rows: List<Size>,  // In order.
}

pub data Category {
  name: Text,
  column: Size?,  // Set if it's one of the numeric columns.
  groups: List<Group>,
}

pub data UnknownColumn { name: Text }

// Returns the columns in `names`, or if that's empty, each one that has only a few values.
pub fn categories(sheet: Sheet, names: [Text]) -> List<Category> {
  var found = sheet.labels.map(labels => of_labels(labels))
  for at, column in sheet.columns {
    if names.is_empty() or names.has(column.name) {
      found.push(of_numbers(sheet, at, is_named: not names.is_empty()) else continue)
    }
  }

  for name in names {
    if not found.any(category => category.name == name) { fail UnknownColumn { name } }
  }

  found.retain(category => {
    category.groups.size >= 2 and category.groups.any(group => group.rows.size >= min_group_rows)
  })

  found
}

fn of_labels(labels: Labels) -> Category {
  Category { name: labels.name, column: none, groups: sorted_groups(labels.rows) }
}

fn of_numbers(sheet: Sheet, column: Size, is_named: Bool) -> Category? {
  var rows_by_text = Map<Text, List<Size>>(), stray_rows = BitSet()
  for stray in sheet.columns[column].strays {
    rows_by_text.get_or_insert(stray.text, []).push(stray.row)
    stray_rows.add(stray.row)
    if rows_by_text.size > max_labels and not is_named { return none }
  }

  var rows_by_cell = Map<Cell, List<Size>>()
  for row, cell in sheet.columns[column].cells {
    if stray_rows.has(row) { continue }
    rows_by_cell.get_or_insert(cell, []).push(row)
    if rows_by_cell.size > max_codes and not is_named { return none }
  }

  var groups = rows_by_cell.map((_, rows) => {
    Group { label: rearrange.recorded(sheet, column, rows[0])?.text() else "", rows }
  })

  groups.sort_by(group => group.label.to_float() else F64.infinity())
  groups.append(sorted_groups(rows_by_text))
  Category { name: sheet.columns[column].name, column, groups }
}

fn sorted_groups(rows_by_label: Map<Text, List<Size>>) -> List<Group> {
  rows_by_label.map((label, rows) => Group { label, rows }).sorted_by(group => group.label)
}
