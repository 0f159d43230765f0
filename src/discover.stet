// Chooses which formulas to list.
import ./category { Category }
import ./judge { Listed }
import ./known { Known }
import ./pool { Pool }
import ./repair
import ./search { Proposal }
import ./settings { Settings }
import ./sheet { Sheet }
import ./split
import ./subgroup

pub fn discover(sheet: Sheet, categories: [Category], settings: Settings) -> List<Listed> {
  pool = Pool(sheet, sheet.all_rows())
  whole = choose(sheet, search.propose(pool, settings), settings)
  subgroups = subgroup.search_all(sheet, categories, pool, whole, settings)
  var listed = copy whole
  for at, category in categories {
    listed.append(split.choose(sheet, category, subgroups[at], whole, settings))
  }

  listed
}

// Lists the simplest formulas first, so that it's their consequences that are left out.
fn choose(sheet: Sheet, proposals: [Proposal], settings: Settings) -> List<Listed> {
  rows = sheet.all_rows()
  var known = Known(), listed = List<Listed>()
  for proposal in proposals.sorted_by(each => each.preference()) {
    if known.implies(proposal.relation) { continue }
    first = judge.fit(sheet, proposal, rows, settings) else continue
    fit = repair.complete(sheet, first, rows, known, settings) else continue
    listed.push(fit.listed(sheet, rows) else continue)
    known.add(fit.relation)
  }

  listed
}
