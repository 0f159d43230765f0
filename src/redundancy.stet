// Finds the consequences that `Known` can't see by itself, by going through the rows case by case.
//
// A formula of a region needn't be repeated for each of its cities. And where `rate` has only two
// values, `tax = rate * net` can be turned around into `net = 25 * tax - 100 * rate * tax`, which
// is no news, though it takes a value for `rate` to show that.
import ./evidence { spread }
import ./judge { Listed }
import ./known { Known }
import ./modular
import ./relation { Relation }
import ./sheet { Sheet }

const examples_to_try = 40

// Says whether `relation` follows in nearly all the rows that support it. `splits` has formulas
// that were listed for other categories, each of which only counts in its own rows.
pub fn follows(
  sheet: Sheet,
  known: Known,
  splits: [Listed],
  relation: Relation,
  supporting: [Size],
) -> Bool {
  examples = spread(supporting, examples_to_try)
  var misses = 0
  for row in examples {
    if not follows_in_row(sheet, copy known, splits, relation, row) { misses += 1 }
    if 10 * misses > examples.size { return false }
  }

  true
}

fn follows_in_row(
  sheet: Sheet,
  take known: Known,
  splits: [Listed],
  relation: Relation,
  row: Size,
) -> Bool {
  for listed in splits {
    scope = listed.scope else panic("a split has a scope")
    if not scope.has(row) { continue }
    known.add(listed.relation)

    // "where quantity is 3" is an equation too.
    if scope.column is some(column) { pin(edit known, sheet, column, row) }
  }

  factors = relation.terms().filter(term => term is :product(_, _)).flat_map(term => term.columns())
  known.implies(relation) or factors.any(column => {
    var pinned = copy known
    pin(edit pinned, sheet, column, row)
    pinned.implies(relation)
  })
}

// Adds that the column has the value that it has in this row, unless that's blank.
fn pin(edit known: Known, sheet: Sheet, column: Size, row: Size) {
  units = modular.of_cell(sheet.cell(column, row)) else return
  known.add(
    Relation.fixing(column, modular.multiply(units, modular.unit_of(sheet.columns[column])))
  )
}
