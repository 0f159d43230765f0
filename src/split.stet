// Chooses the formulas that hold in only some groups of one category.
import ./category { Category }
import ./equation
import ./evidence
import ./examine { Candidate, examine, in_order }
import ./formula { Tally }
import ./judge { Fit, Listed }
import ./known { Known }
import ./redundancy
import ./relation { Relation }
import ./scope { Scope }
import ./search { Proposal }
import ./settings { Settings }
import ./sheet { Sheet }
import ./subgroup { Subgroup }

type Split {
  sheet: read Sheet,
  category: read Category,
  earlier: [Listed],
  settings: Settings,
  known: List<Known>,  // For each group.
  listed: List<Listed> = [],
}

// `whole` has the formulas of the whole file, and `earlier` those of the other categories so far.
pub fn choose(
  sheet: Sheet,
  category: Category,
  subgroups: [Subgroup],
  whole: [Listed],
  earlier: [Listed],
  settings: Settings,
) -> List<Listed> {
  whole_known = Known.of(whole.map(listed => listed.relation))
  known = List.filled_by(subgroups.size, at => {
    // Two formulas can both fail in a group, while their difference holds there.
    proposed = subgroups[at].proposals.map(proposal => proposal.relation)
    Known.of(
      subgroup.holding_in(sheet, category.groups[at], whole)
        + subgroups[at].constants.map(constant => constant.relation)
        + proposed.filter(relation => whole_known.implies(relation))
    )
  })

  // Breaks play no part in the order, so that the groups all choose the same columns.
  var candidates = List<Candidate>()
  for group, each in subgroups {
    for proposal in each.proposals {
      candidates.push(Candidate { group, proposal: Proposal { ..proposal, break_rate: 0.0 } })
    }
  }

  var split = Split { sheet, category, earlier, settings, known }
  in_order(candidates, candidate => split.consider(candidate))
  split.add_constants(subgroups, whole)
  split.listed
}

// Where a formula fails because its column is fixed, as with `tax = 0` for exempt sales, that
// constant is the group's formula. Other constants are only lookups, and aren't listed.
fn Split.add_constants(edit self, subgroups: [Subgroup], whole: [Listed]) {
  formulas = whole + @listed

  // Until now, the constants have counted as known.
  @known = List.filled_by(subgroups.size, at => {
    own = @listed
      .filter(each => each.finding.scope?.groups.has(at) else false)
      .map(each => each.relation)
    Known.of(subgroup.holding_in(@sheet, @category.groups[at], whole) + own)
  })

  for origin, group in @category.groups {
    for constant in subgroups[origin].constants {
      column = constant.relation.columns()[0]
      replaces_a_formula = formulas.any(each => {
        equation.possible_targets(each.relation.terms()).has(column)
          and subgroup.fails_in(@sheet, group, each)
      })

      if column == @category.column or not replaces_a_formula { continue }
      @offer(origin, judge.fit(@sheet, constant, group.rows, @settings) else continue)
    }
  }
}

// The group that produced a proposal has to confirm it. Returns a proposal to try in its place.
fn Split.consider(edit self, candidate: Candidate) -> Proposal? {
  rows = @category.groups[candidate.group].rows
  match examine(@sheet, candidate.proposal, rows, @known[candidate.group], @settings) {
    :accepted(fit) => @offer(candidate.group, fit)
    :replaced(longer) => return Proposal { ..longer, break_rate: 0.0 }
    :refused => {}
  }

  none
}

fn Split.offer(edit self, origin: Size, fit: Fit) {
  if @is_news(origin, fit.relation, fit.tally.supporting) {
    @list(origin, fit)
  } else {
    @known[origin].add(fit.relation)
  }
}

fn Split.is_news(self, group: Size, relation: Relation, supporting: [Size]) -> Bool {
  not redundancy.follows(@sheet, @known[group], @earlier, relation, supporting)
}

// Where a column is blank, what's left of a known formula is news. But in the groups where that can
// be tested, the remnant would only blame rows for the columns that it leaves off.
fn Split.is_remnant(self, origin: Size, group: Size, relation: Relation, tally: Tally) -> Bool {
  column = @category.column else return false
  group != origin
    and @sheet.cell(column, @category.groups[origin].rows[0]) is :blank
    and not tally.breaking.is_empty()
    and redundancy.is_truncated(@sheet, @known[group], relation, tally.supporting)
}

// Lists a formula once, for all the groups in which it holds and is news.
fn Split.list(edit self, origin: Size, fit: Fit) {
  var groups = List<Size>(), support_failing = 0, breaks_failing = 0
  for at, group in @category.groups {
    tally = fit.solution.formula.tally(@sheet, group.rows)
    if not evidence.is_tolerable(@sheet, fit.solution.formula, tally, @settings.tolerance) {
      support_failing += tally.supporting.size
      breaks_failing += tally.breaking.size
    } else if @is_news(at, fit.relation, tally.supporting)
        and not @is_remnant(origin, at, fit.relation, tally) {
      groups.push(at)
    }
  }

  if not evidence.stands_out(fit.tally, support_failing, breaks_failing) { return }
  listed = fit.listed(@sheet, Scope(@category, groups)) else return
  for at in groups { @known[at].add(fit.relation) }
  @listed.push(listed)
}
