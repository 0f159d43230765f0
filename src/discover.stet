// Chooses which formulas to list.
import parallel
import ./category { Category }
import ./examine { examine }
import ./judge { Listed }
import ./known { Known }
import ./pool { Pool }
import ./search { Proposal }
import ./settings { Settings }
import ./sheet { Sheet }
import ./split
import ./subgroup { Subgroup }

pub fn discover(sheet: Sheet, categories: [Category], settings: Settings) -> List<Listed> {
  pool = Pool(sheet, sheet.all_rows())
  var whole = List<Listed>()
  choose(sheet, search.propose(pool, settings), settings, edit whole)
  subgroups = subgroup.search_all(sheet, categories, pool, whole, settings)

  // A group's search can turn up a formula of the whole file that the first search missed.
  choose(sheet, screened_on(pool, subgroups.join([]), settings), settings, edit whole)
  whole + choose_splits(sheet, categories, subgroups, whole, settings)
}

// Lists the simplest formulas first, so that it's their consequences that are left out.
fn choose(sheet: Sheet, proposals: [Proposal], settings: Settings, edit listed: List<Listed>) {
  rows = sheet.all_rows()
  var known = Known.of(listed.map(each => each.relation))
  for proposal in proposals.sorted_by(each => each.preference()) {
    fit = examine(sheet, proposal, rows, known, settings) else continue
    listed.push(fit.listed(sheet, rows) else continue)
    known.add(fit.relation)
  }
}

fn screened_on(pool: Pool, subgroups: [Subgroup], settings: Settings) -> List<Proposal> {
  search.distinct(subgroups.flat_map(each => each.proposals)).filter_map(proposal => {
    Proposal { ..proposal, break_rate: try pool.screen(proposal.relation, settings.tolerance) }
  })
}

// The category that explains the most goes first, and the others only add what it leaves out.
fn choose_splits(
  sheet: Sheet,
  categories: [Category],
  subgroups: [List<Subgroup>],
  whole: [Listed],
  settings: Settings,
) -> List<Listed> {
  merits = parallel.filled_by(categories.size, at => {
    merit(split.choose(sheet, categories[at], subgroups[at], whole, [], settings))
  })

  var listed = List<Listed>()
  for at in List.filled_by(categories.size, at => at).sorted_by(at => -(merits[at] else 0)) {
    if merits[at] is none { continue }
    listed.append(split.choose(sheet, categories[at], subgroups[at], whole, listed, settings))
  }

  listed
}

// Counts the supporting rows, less one for each group that the report has to name. Returns none if
// nothing is listed.
fn merit(listed: [Listed]) -> Int? {
  if listed.is_empty() { return none }
  listed.sum(each => each.finding.support - (each.scope?.groups.size else 0))
}
