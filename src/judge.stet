// Takes a proposal from residues to exact numbers, and tests it on the rest of the rows.
import ./evidence
import ./finding { Finding }
import ./formula { Formula, Tally }
import ./relation { Relation }
import ./scope { Scope }
import ./search { Proposal }
import ./settings { Settings }
import ./sheet { Sheet }
import ./solve { Solution, solve }

// A formula that's convincing in the rows that it was tested on.
pub data Fit { relation: Relation, solution: Solution, tally: Tally }

pub fn fit(sheet: Sheet, proposal: Proposal, rows: [Size], settings: Settings) -> Fit? {
  claim if result is some(found) { found.solution.sample == proposal.sample }

  solution = try solve(sheet, proposal.relation.terms(), proposal.sample)
  tally = solution.formula.tally(sheet, rows)
  if not evidence.is_convincing(
    sheet, solution.formula, solution.sample, tally, settings.tolerance,
  ) {
    return none
  }

  Fit { relation: proposal.relation, solution, tally }
}

pub data Listed {
  relation: Relation,
  finding: Finding,
  examples: List<Size>,  // Some of the rows that support it.
}

pub fn Fit.listed(self, sheet: Sheet, scope: Scope?) -> Listed? {
  finding = try Finding.of(sheet, @solution, scope)
  Listed { relation: @relation, finding, examples: evidence.spread(@tally.supporting, 64) }
}
