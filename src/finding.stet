// A formula with its counts. The report can only list a Finding, and only this module makes one.
import ./formula { Formula, Verdict, true_verdict }
import ./scope { Scope }
import ./sheet { Sheet }
import ./solve { Solution }

pub const min_confirming = 3

pub type Finding {
  pub readonly formula: Formula,
  pub readonly scope: Scope?,  // It's none for a formula of the whole file.

  // How the formula does in its scope.
  pub readonly support: Int,
  pub readonly confirming: Int,  // The supporting rows that weren't in the sample.
  pub readonly breaking: List<Size>,
  pub readonly blanks: Int,

  // How it does in the rest of the file.
  pub readonly support_elsewhere: Int,
  pub readonly breaks_elsewhere: Int,
}
  claim @confirming >= min_confirming

// Counts how the formula does in every row of the sheet. Returns none if too few in the scope
// support it, apart from the ones that produced it.
pub fn Finding.of(sheet: Sheet, solution: Solution, scope: Scope?) -> Finding? {
  claim (result is not none) == (fresh_support(sheet, solution, scope) >= 3)
  claim if result is some(finding) {
    finding.formula == solution.formula
      and finding.scope == scope
      and finding.confirming == fresh_support(sheet, solution, scope)
      and finding.support == rows_inside(sheet, finding.formula, scope, :supports).size
      and finding.breaking == rows_inside(sheet, finding.formula, scope, :breaks)
      and finding.blanks == rows_inside(sheet, finding.formula, scope, :blank).size
      and finding.support_elsewhere == rows_outside(sheet, finding.formula, scope, :supports).size
      and finding.breaks_elsewhere == rows_outside(sheet, finding.formula, scope, :breaks).size
  }

  // No row is lost or counted twice. The report leaves out only the blanks in the rest of the file.
  claim if result is some(finding) {
    finding.support
        + finding.breaking.size
        + finding.blanks
        + finding.support_elsewhere
        + finding.breaks_elsewhere
        + rows_outside(sheet, finding.formula, scope, :blank).size
      == sheet.lines.size
  }

  (own_rows, other_rows) = divide(sheet, scope)
  inside = solution.formula.tally(sheet, own_rows)
  confirming = inside.supporting.count(row => not solution.sample.has(row))
  if confirming < min_confirming { return none }

  outside = solution.formula.tally(sheet, other_rows)
  Finding {
    formula: solution.formula,
    scope,
    support: inside.supporting.size,
    confirming,
    breaking: inside.breaking,
    blanks: inside.blanks,
    support_elsewhere: outside.supporting.size,
    breaks_elsewhere: outside.breaking.size,
  }
}

pub fn Finding.covers(self, row: Size) -> Bool {
  claim result == is_inside(@scope, row)

  @scope?.has(row) else true
}

// Returns the rows that are inside the scope, and then the others.
pub fn divide(sheet: Sheet, scope: Scope?) -> (List<Size>, List<Size>) {
  claim result.0 == sheet.every_row().filter(row => is_inside(scope, row))
  claim result.1 == sheet.every_row().filter(row => not is_inside(scope, row))

  rows = sheet.all_rows()
  groups = scope else return (rows, [])
  is_marked = groups.marks(rows.size)
  (rows.filter(row => is_marked[row]), rows.filter(row => not is_marked[row]))
}

pub spec fn is_inside(scope: Scope?, row: Size) -> Bool { scope?.rows.has(row) else true }

pub spec fn rows_inside(sheet: Sheet, formula: Formula, scope: Scope?, verdict: Verdict) -> [Size] {
  sheet.every_row()
    .filter(row => is_inside(scope, row))
    .filter(row => true_verdict(sheet, formula, row) == verdict)
}

spec fn rows_outside(sheet: Sheet, formula: Formula, scope: Scope?, verdict: Verdict) -> [Size] {
  sheet.every_row()
    .filter(row => not is_inside(scope, row))
    .filter(row => true_verdict(sheet, formula, row) == verdict)
}

spec fn fresh_support(sheet: Sheet, solution: Solution, scope: Scope?) -> Int {
  rows_inside(sheet, solution.formula, scope, :supports).count(row => not solution.sample.has(row))
}
