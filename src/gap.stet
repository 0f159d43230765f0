// Finds the wrong rows that one blank hides, by taking the blank's value from another formula.
// This is only for the report. Such a row still counts as blank.
import ./entries { Entry }
import ./finding { is_inside }
import ./formula { has_blank }
import ./fraction { Fraction }
import ./rearrange { Addend, StandIn, cell_value, right_side, total, total_with }
import ./sheet { Sheet }

// A row that disagrees with a formula, once the entry at `source` has filled its gap.
pub data Mismatch {
  row: Size,
  source: Size,
  stand_in: StandIn,
  recorded: Fraction,
  expected: Fraction,
}

// Returns them in the file's order.
pub fn mismatches(sheet: Sheet, entries: [Entry], entry: Entry) -> List<Mismatch> {
  if entry.listed.finding.blanks == 0 { return [] }
  addends = right_side(sheet, entry.listed.finding.formula, entry.target)
  fillable = entry.listed.relation.columns()
    .filter(column => column != entry.target and entries.any(other => other.target == column))
  (rows, _) = finding.divide(sheet, entry.listed.finding.scope)
  rows.filter_map(row => {
    column = try fillable.first_where(column => sheet.cell(column, row) is :blank)
    mismatch(sheet, entries, entry.target, addends, column, row)
  })
}

// Tries `target = addends` on a row, with another formula's value for `column`.
fn mismatch(
  sheet: Sheet,
  entries: [Entry],
  target: Size,
  addends: [Addend],
  column: Size,
  row: Size,
) -> Mismatch? {
  // A row that's pointed out really disagrees, by exactly the values that are shown.
  claim if result is some(found) {
    found.row == row
      and found.recorded.value().equals(cell_value(sheet, target, row))
      and found.expected.value().equals(total_with(sheet, addends, row, found.stand_in))
      and not found.recorded.value().equals(found.expected.value())
  }

  // The only blank that's given a value is `column`, and that value is the named formula's.
  claim if result is not none {
    not has_blank(sheet, :column(target), row) and every addend in addends {
      not rearrange.has_other_blank(sheet, addend.term, row, column)
    }
  }

  claim if result is some(found) and first_source(sheet, entries, column, row) returns first {
    found.stand_in.column == column and first == some((found.source, found.stand_in.value))
  }

  recorded = try rearrange.recorded(sheet, target, row)
  (source, value) = try first_source(sheet, entries, column, row)
  stand_in = StandIn { column, value }
  expected = try rearrange.work_out(sheet, addends, row, stand_in)
  if recorded.equals(expected) {
    none
  } else {
    Mismatch { row, source, stand_in, recorded, expected }
  }
}

// Returns the first entry that gives the column a value in this row, and that value.
fn first_source(sheet: Sheet, entries: [Entry], column: Size, row: Size) -> (Size, Fraction)? {
  claim if result is some((at, _)) {
    at < entries.size
      and entries[at].target == column
      and is_inside(entries[at].listed.finding.scope, row)
  }

  claim if result is some((at, value))
      and right_side(sheet, entries[at].listed.finding.formula, column) returns addends {
    value.value().equals(total(sheet, addends, row))
      and every addend in addends { not has_blank(sheet, addend.term, row) }
  }

  for at, entry in entries {
    if entry.target != column or not entry.listed.finding.covers(row) { continue }
    value = rearrange.expected(sheet, entry.listed.finding.formula, column, row) else continue
    return (at, value)
  }

  none
}
