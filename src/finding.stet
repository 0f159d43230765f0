// A formula with its counts. The report can only list a Finding, and only this module makes one.
import ./formula { Formula, true_verdict }
import ./sheet { Sheet }
import ./solve { Solution }

pub const min_confirming = 3

pub type Finding {
  pub readonly formula: Formula,
  pub readonly support: Int,
  pub readonly confirming: Int,  // The supporting rows that weren't in the sample.
  pub readonly breaking: List<Size>,
  pub readonly blanks: Int,
}
  claim @confirming >= min_confirming

// Counts how the formula does in `rows`. Returns none if too few of them support it, apart from
// the ones that produced it.
pub fn Finding.of(sheet: Sheet, solution: Solution, rows: [Size]) -> Finding? {
  claim (result is not none) == (fresh_support(sheet, solution, rows) >= 3)
  claim if result is some(finding) {
    finding.formula == solution.formula
      and finding.support
        == rows.count(row => true_verdict(sheet, solution.formula, row) == :supports)
      and finding.confirming == fresh_support(sheet, solution, rows)
      and finding.breaking
        == rows.filter(row => true_verdict(sheet, solution.formula, row) == :breaks)
      and finding.blanks == rows.count(row => true_verdict(sheet, solution.formula, row) == :blank)
  }

  tally = solution.formula.tally(sheet, rows)
  confirming = tally.supporting.count(row => not solution.sample.has(row))
  if confirming < min_confirming { return none }
  Finding {
    formula: solution.formula,
    support: tally.supporting.size,
    confirming,
    breaking: tally.breaking,
    blanks: tally.blanks,
  }
}

spec fn fresh_support(sheet: Sheet, solution: Solution, rows: [Size]) -> Int {
  rows.count(
    row => true_verdict(sheet, solution.formula, row) == :supports and not solution.sample.has(row)
  )
}
