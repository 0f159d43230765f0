// Chooses which formulas to list.
import parallel
import ./category { Category }
import ./examine { Candidate, examine, in_order }
import ./judge { Listed }
import ./known { Known }
import ./near_miss
import ./omission
import ./pool { Pool }
import ./search { Proposal }
import ./settings { Settings }
import ./sheet { Sheet }
import ./split
import ./subgroup { Subgroup }

pub fn discover(sheet: Sheet, categories: [Category], settings: Settings) -> List<Listed> {
  claim omission.none_follows(sheet, result)

  pool = Pool(sheet, sheet.all_rows())
  var whole = List<Listed>()
  choose(sheet, search.propose(pool, settings), settings, edit whole)
  subgroups = subgroup.search_all(sheet, categories, pool, whole, settings)

  // A group's search can turn up a formula of the whole file that the first search missed.
  choose(sheet, screened_on(pool, subgroups.join([]), settings), settings, edit whole)
  var listed = whole + choose_splits(sheet, categories, subgroups, whole, settings)
  near_miss.omit_near_misses(sheet, edit listed)
  omission.omit_consequences(sheet, edit listed)
  listed
}

// Adds the proposals that hold in the whole file, and don't follow from those listed before them.
fn choose(sheet: Sheet, proposals: [Proposal], settings: Settings, edit listed: List<Listed>) {
  rows = sheet.all_rows()
  var known = Known.of(listed.map(each => each.relation))
  in_order(proposals.map(proposal => Candidate { group: 0, proposal }), candidate => {
    match examine(sheet, candidate.proposal, rows, known, settings) {
      :accepted(fit) => if fit.listed(sheet, scope: none) is some(new) {
        known.add(new.relation)
        listed.push(new)
      }
      :replaced(longer) => return longer
      :refused => {}
    }

    none
  })
}

fn screened_on(pool: Pool, subgroups: [Subgroup], settings: Settings) -> List<Proposal> {
  search.distinct(subgroups.flat_map(each => each.proposals)).filter_map(proposal => {
    break_rate = try pool.screen(proposal.relation, settings.tolerance)
    Proposal { ..proposal, break_rate, blank_rate: pool.blank_rate(proposal.relation) }
  })
}

// The category that explains the most goes first, and the others only add what it leaves out.
fn choose_splits(
  sheet: Sheet,
  categories: [Category],
  subgroups: [List<Subgroup>],
  whole: [Listed],
  settings: Settings,
) -> List<Listed> {
  alone = parallel.filled_by(categories.size, at => {
    split.choose(sheet, categories[at], subgroups[at], whole, [], settings)
  })

  var listed = List<Listed>()
  for at in List.filled_by(categories.size, at => at).sorted_by(at => -merit(alone[at])) {
    if listed.is_empty() {
      listed = alone[at]
    } else if not alone[at].is_empty() {
      listed.append(split.choose(sheet, categories[at], subgroups[at], whole, listed, settings))
    }
  }

  listed
}

// Counts the supporting rows, less one for each group that the report has to name.
fn merit(listed: [Listed]) -> Int {
  listed.sum(each => each.finding.support - (each.finding.scope?.groups.size else 0))
}
