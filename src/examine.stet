// The tests that a proposal has to pass, in the whole file or in one group, cheapest first.
import ./judge { Fit }
import ./known { Known }
import ./redundancy
import ./repair
import ./search { Proposal }
import ./settings { Settings }
import ./sheet { Sheet }

// Returns the formula that the proposal leads to, if it's new and `rows` bear it out.
pub fn examine(
  sheet: Sheet,
  proposal: Proposal,
  rows: [Size],
  known: Known,
  settings: Settings,
) -> Fit? {
  if known.implies(proposal.relation) or redundancy.is_disguised(sheet, known, proposal) {
    return none
  }

  repair.complete(sheet, try judge.fit(sheet, proposal, rows, settings), rows, known, settings)
}
