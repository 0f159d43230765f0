// The tests that a proposal has to pass, in the whole file or in one group, cheapest first.
import ./judge { Fit }
import ./known { Known }
import ./redundancy
import ./relation { Relation }
import ./repair
import ./search { Proposal }
import ./settings { Settings }
import ./sheet { Sheet }

pub type Outcome =
  | accepted(Fit)
  | replaced(Proposal)  // It lacked a term, and the longer formula has to wait for its turn.
  | refused

// A proposal, with the group whose rows produced it. The whole file is a single group.
pub data Candidate { group: Size, proposal: Proposal }

pub fn examine(
  sheet: Sheet,
  proposal: Proposal,
  rows: [Size],
  known: Known,
  settings: Settings,
) -> Outcome {
  // No row that produced a proposal can go on to confirm it, even after a repair.
  claim if result is :accepted(fit) { fit.solution.sample == proposal.sample }
  claim if result is :replaced(longer) {
    repair.carries_over(sheet, proposal.sample, longer.relation, longer.sample)
  }

  if known.implies(proposal.relation) { return :refused }
  if redundancy.is_disguised(sheet, known, proposal, rows) { return :refused }
  fit = judge.fit(sheet, proposal, rows, settings) else return :refused
  if redundancy.is_truncated(sheet, known, fit.relation, fit.tally.supporting) { return :refused }
  repair.complete(sheet, fit, rows, known, settings)
}

// Visits the simplest first, so that it's their consequences that are left out. If `visit` returns
// a proposal, that joins the queue, but only once, since a repair needn't make a formula longer.
pub fn in_order(candidates: [Candidate], visit: fn(Candidate) -> Proposal?) {
  var queue = candidates.sorted_by(each => each.proposal.preference()).reversed()
  var added = Set<(Size, Relation)>()
  while queue.pop() is some(candidate) {
    proposal = visit(candidate) else continue
    if not added.add((candidate.group, proposal.relation)) { continue }
    at = queue.partition_point(each => each.proposal.preference() > proposal.preference())
    queue.insert(at, Candidate { group: candidate.group, proposal })
  }
}
