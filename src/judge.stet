// Takes a proposal from residues to exact numbers, and tests it on the rest of the rows.
import ./evidence
import ./finding { Finding }
import ./formula { Formula, Tally }
import ./relation { Relation }
import ./search { Proposal }
import ./settings { Settings }
import ./sheet { Sheet }
import ./solve { Solution, solve }

// A formula that's convincing in the rows that it was tested on.
pub data Fit { relation: Relation, solution: Solution, tally: Tally }

pub fn fit(sheet: Sheet, proposal: Proposal, rows: [Size], settings: Settings) -> Fit? {
  claim if result is some(found) { found.solution.sample == proposal.sample }

  solution = try solve(sheet, proposal.relation.terms(), proposal.sample)
  tally = solution.formula.tally(sheet, rows)
  if not evidence.is_convincing(
    sheet, solution.formula, solution.sample, tally, settings.tolerance,
  ) {
    return none
  }

  Fit { relation: proposal.relation, solution, tally }
}

pub data Listed {
  relation: Relation,
  finding: Finding,
  examples: List<Size>,  // Some of the rows that support it.
  scope: Scope? = none,  // It's none for a formula of the whole file.
}

// The groups that a formula is listed for, and how it does in the rest of the file.
pub data Scope {
  category: Text,
  column: Size?,  // Set if the category is one of the numeric columns.
  groups: List<Size>,
  labels: List<Text>,  // For each of those groups.
  rows: List<Size>,    // In order.
  support_elsewhere: Int,
  breaks_elsewhere: Int,
}

pub fn Scope.has(self, row: Size) -> Bool {
  @rows.get(@rows.partition_point(each => each < row)) == row
}

pub fn Fit.listed(self, sheet: Sheet, rows: [Size]) -> Listed? {
  finding = try Finding.of(sheet, @solution, rows)
  Listed { relation: @relation, finding, examples: evidence.spread(@tally.supporting, 64) }
}
