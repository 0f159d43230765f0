// Searches each group of each category by itself.
import parallel
import ./category { Category, Group }
import ./evidence { spread }
import ./finding { min_confirming }
import ./judge { Listed }
import ./known { Known }
import ./pool { Pool }
import ./relation { Relation }
import ./search { Proposal }
import ./settings { Settings }
import ./sheet { Sheet }

pub data Subgroup {
  proposals: List<Proposal>,

  // Each says that a column has one value in this group. Where the rate is always 0.2,
  // `tax = 0.2 * net` is nothing but `tax = rate * net` again.
  constants: List<Proposal>,
}

// Returns a Subgroup for each group of each category. `pool` and `whole` are for the whole file.
pub fn search_all(
  sheet: Sheet,
  categories: [Category],
  pool: Pool,
  whole: [Listed],
  settings: Settings,
) -> List<List<Subgroup>> {
  categories.map(category => {
    share = share_of_search(category, categories)
    parallel.map(category.groups, group => {
      group_pool = Pool(sheet, group.rows)
      constants = constants_in(group_pool, settings).filter(each => is_particular(each, pool))
      known = Known.of(holding_in(sheet, group, whole) + constants.map(each => each.relation))
      proposals =
        search.propose(group_pool, settings, share).filter(each => not known.implies(each.relation))
      Subgroup { proposals, constants }
    })
  })
}

// All the groups together get a few searches' worth of work. Text and numeric categories are
// counted apart, so that a hundred columns of ratings don't starve one column of regions.
fn share_of_search(category: Category, categories: [Category]) -> F64 {
  is_text = category.column is none
  groups =
    categories.sum(other => if (other.column is none) == is_text { other.groups.size } else { 0 })
  min(3.0 / F64(groups), 0.5)
}

// A formula of the whole file can still fail throughout a small group.
pub fn holding_in(sheet: Sheet, group: Group, whole: [Listed]) -> List<Relation> {
  whole.filter_map(listed => if fails_in(sheet, group, listed) { none } else { listed.relation })
}

pub fn fails_in(sheet: Sheet, group: Group, listed: Listed) -> Bool {
  tally = listed.finding.formula.tally(sheet, spread(group.rows, 64))
  tally.breaking.size > tally.supporting.size
}

// A column that's nearly constant throughout the file still has formulas for the rows where it
// isn't. So a near constant only counts if it's much steadier in its group than in the whole file.
fn is_particular(constant: Proposal, whole_pool: Pool) -> Bool {
  if constant.break_rate == 0.0 { return true }
  residuals = whole_pool.columns[constant.relation.columns()[0]].filled.list()
    .map(position => whole_pool.residual(constant.relation, position))
  F64(residuals.count(residual => residual != 0)) > 4.0 * constant.break_rate * F64(residuals.size)
}

fn constants_in(pool: Pool, settings: Settings) -> List<Proposal> {
  var constants = List<Proposal>()
  for column, values in pool.columns {
    (filled, unusual) = (values.filled.count(), values.unusual.count())
    if filled - unusual <= min_confirming or not settings.tolerance.allows(unusual, filled) {
      continue
    }

    position = values.filled.iter().first_where(at => not values.unusual.has(at))
      else panic("most positions hold the usual value")
    relation = Relation.fixing(:column(column), values.residues[position])
    break_rate = F64(unusual) / F64(filled)
    constants.push(Proposal { relation, sample: [pool.rows[position]], break_rate })
  }

  constants
}
