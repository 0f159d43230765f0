// Omits the formulas that only mimic others, and so blame rows that have nothing wrong with them.
//
// Say `total = price * qty - price * rate`, where qty is usually 1 and rate usually 0. Then
// `price = 4/3 * total - 1/3 * qty * total` holds wherever rate is 0 and qty is 1 or 3. Each row
// that supports it does so because of the real formula, and its breaks only have other values.
// It may be found before the real one, so this waits until all have been chosen.
import ./evidence { spread }
import ./finding
import ./formula { Tally }
import ./judge { Listed }
import ./known { Known }
import ./redundancy { examples_to_try, pin }
import ./relation { Relation }
import ./sheet { Sheet }

// A column that has one value in many of a formula's supporting rows, with one of those rows.
data Steady { column: Size, usual_row: Size }

// Two formulas can mimic each other in most rows, so the more contrived is tried first.
pub fn omit_near_misses(sheet: Sheet, edit listed: List<Listed>) {
  var is_kept = List.filled(listed.size, true)
  positions = List.filled_by(listed.size, at => at)
  simplest_first =
    positions.sorted_by(at => (listed[at].relation.complexity(), listed[at].finding.breaking.size))
  for at in reverse simplest_first {
    premises = positions
      .filter(other => other != at and is_kept[other])
      .filter(other => can_stand_in(sheet, listed[other], listed[at]))
      .map(other => listed[other].relation)
    is_kept[at] = not is_near_miss(sheet, listed[at], premises)
  }

  for at in reverse positions {
    if not is_kept[at] { _ = listed.remove(at) }
  }
}

// Says whether `other` is listed for all of a formula's rows, and supported by most of them. One
// that's usually blank there leaves the formula a use. It also has to be simpler or less broken, so
// that a near miss that gets past this module can't push out the real formula.
fn can_stand_in(sheet: Sheet, other: Listed, own: Listed) -> Bool {
  is_better = other.relation.complexity() < own.relation.complexity()
    or other.finding.breaking.count(row => own.finding.covers(row)) < own.finding.breaking.size
  covers_all = other.finding.scope is none
    or (own.finding.scope is some(scope) and scope.rows.all(row => other.finding.covers(row)))
  is_better
    and covers_all
    and 2 * other.finding.support > own.finding.support
    and 2 * other.finding.formula.tally(sheet, own.examples).supporting.size > own.examples.size
}

fn is_near_miss(sheet: Sheet, own: Listed, premises: [Relation]) -> Bool {
  var factors = List<Steady>(), left_off = List<Steady>()
  for steady in steady_columns(sheet, premises, own.examples) {
    if is_factor(steady.column, own.relation, premises) {
      factors.push(steady)
    } else if not own.relation.columns().has(steady.column) {
      left_off.push(steady)
    }
  }

  if factors.is_empty() and (left_off.is_empty() or own.finding.breaking.is_empty()) {
    return false
  }

  // What follows without any column's value holds wherever its premises do.
  var known = Known.of(premises)
  if known.implies(own.relation) { return false }

  tally = own.finding.formula.tally(sheet, finding.divide(sheet, own.finding.scope).0)
  for steady in left_off {
    if steady.is_relied_on(sheet, tally) { pin(edit known, sheet, steady.column, steady.usual_row) }
  }

  if factors.is_empty() { return known.implies(own.relation) }

  // Real formulas can coincide at a factor's usual value, so only its other values tell. A few of
  // those rows fit anything, as a free item does.
  factors.all(factor => {
    rows = spread(tally.supporting.filter(row => factor.is_unusual(sheet, row)), examples_to_try)
    2 * rows.count(row => not follows_at(sheet, known, own.relation, factors, row)) < rows.size
  })
}

// A column that's worked out from a relation's factors may be hidden in its products, so it counts.
fn is_factor(column: Size, relation: Relation, premises: [Relation]) -> Bool {
  factors = relation.factors()
  if relation.columns().has(column) { return factors.has(column) }
  premises.any(premise => premise.columns().filter(each => not factors.has(each)) == [column])
}

// Says whether the relation follows once the factors have the values that they have in this row.
fn follows_at(
  sheet: Sheet,
  known: Known,
  relation: Relation,
  factors: [Steady],
  row: Size,
) -> Bool {
  var pinned = copy known
  for factor in factors { pin(edit pinned, sheet, factor.column, row) }
  pinned.implies(relation)
}

// A near miss can fit two values of a factor, so a third of the rows is enough for a usual one.
fn steady_columns(sheet: Sheet, premises: [Relation], rows: [Size]) -> List<Steady> {
  Set.of(premises.flat_map(premise => premise.columns())).filter_map(column => {
    cells = sheet.columns[column].cells
    alike = rows.filter(row => cells[row] is not :blank).group_by(row => cells[row]).values()
    commonest = try alike.max_by(each => each.size)
    if 3 * commonest.size > rows.size { Steady { column, usual_row: commonest[0] } } else { none }
  })
}

fn Steady.is_unusual(self, sheet: Sheet, row: Size) -> Bool {
  cells = sheet.columns[@column].cells
  cells[row] is not :blank and cells[row] != cells[@usual_row]
}

// Says whether a formula is broken at least as often as not where this column has another value.
fn Steady.is_relied_on(self, sheet: Sheet, tally: Tally) -> Bool {
  var spare = tally.breaking.count(row => @is_unusual(sheet, row))
  for row in tally.supporting {
    if @is_unusual(sheet, row) { spare -= 1 }
    if spare < 0 { return false }
  }

  true
}
