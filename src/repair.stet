// Looks for a missing term before any row is accused.
//
// If refunds are rare, `net = gross` holds in all but a few rows. Nothing is wrong with those rows,
// since the real formula is `net = gross - refund`. Such a term keeps one value in the supporting
// rows, and moves in step with the error in the breaking ones. A factor can be missing too, as it
// is from `total = price` if the quantity is nearly always 1.
import ./equation
import ./evidence { spread }
import ./examine { Outcome }
import ./fitting
import ./formula { Term, has_blank }
import ./judge { Fit }
import ./known { Known }
import ./modular { Residue }
import ./pool { Pool, majority }
import ./relation { Relation, Weighted }
import ./search { Proposal }
import ./settings { Settings }
import ./sheet { Sheet }

// Each attempt counts over all the rows, so only the likeliest are made.
const max_attempts = 4

// A real repair spoils hardly any rows, but a lucky one only trades some breaks for others.
const mended_per_spoiled = 3

// With fewer rows that show a rare column at work, a search for several terms would find nothing.
const min_rows_to_search = 8

// Any formula may need such a search, so it gets only part of a full one's work.
const share_of_search: F64 = 0.1

// A relation with more terms or factors, and the positions of the breaking rows that it mends.
data Extension { relation: Relation, mended: List<Size> }

// Accepts a formula unless more terms or factors improve it, or turn it into a known one.
pub fn complete(
  sheet: Sheet,
  take fit: Fit,
  rows: [Size],
  known: Known,
  settings: Settings,
) -> Outcome {
  claim if result is :accepted(accepted) { accepted.solution == (old fit).solution }
  claim if result is :replaced(longer) {
    carries_over(sheet, (old fit).solution.sample, longer.relation, longer.sample)
  }

  if fit.tally.breaking.is_empty() { return :accepted(fit) }
  pool = Pool(
    sheet,
    Set.of(fit.solution.sample + spread(fit.tally.supporting, 32) + spread(fit.tally.breaking, 32))
      .keys(),
  )
  extensions = extensions_of(sheet, fit, pool, settings)
  if extensions.any(extension => known.implies(extension.relation)) { return :refused }

  allowed =
    extensions.filter(extension => fitting.is_formula(extension.relation, settings.max_terms))
  for extension in allowed.first_items(max_attempts) {
    proposal = Proposal {
      relation: extension.relation,
      sample: sample_for(sheet, extension, fit, pool),
      break_rate: 0.0,
    }

    longer = judge.fit(sheet, proposal, rows, settings) else continue
    if not improves(sheet, longer, on: fit) { continue }
    break_rate = F64(longer.tally.breaking.size) / F64(longer.tally.tested())
    blank_rate = F64(longer.tally.blanks) / F64(rows.size)
    return :replaced(Proposal { ..proposal, break_rate, blank_rate })
  }

  :accepted(fit)
}

// The new term may have blanks, so the two are compared on the rows that both can be tested on.
// Those have to be most of them, or the shorter formula still has a use.
fn improves(sheet: Sheet, longer: Fit, on: Fit) -> Bool {
  mended = longer.solution.formula.tally(sheet, on.tally.breaking).supporting
  spoiled = on.solution.formula.tally(sheet, longer.tally.breaking).supporting.size
  mended.size > mended_per_spoiled * spoiled
    and mended.any(row => not longer.solution.sample.has(row))
    and 2 * longer.tally.tested() > on.tally.tested()
}

// Returns the extensions that mend the most rows first, and then the simplest.
fn extensions_of(sheet: Sheet, fit: Fit, pool: Pool, settings: Settings) -> List<Extension> {
  relation = fit.relation
  var supporting = List<Size>(), errors = List<(Size, Residue)>()
  for position in 0..pool.rows.size {
    error = pool.residual(relation, position) else continue
    if error == 0 { supporting.push(position) } else { errors.push((position, error)) }
  }

  var extensions = corrections(fit, pool, supporting)
    .filter_map(correction => extend(relation, correction, pool, errors))

  most_mended = extensions.map(extension => extension.mended.size).max() else 0
  breaking = errors.map(error => error.0)
  extensions.append(searched(sheet, relation, pool, supporting, breaking, most_mended, settings))
  extensions.sorted_by(extension => (-extension.mended.size, extension.relation.complexity()))
}

// If a steady column changes in more breaks than any one correction mends, it may take several. So
// this searches again, among rows where that column is no longer rare.
fn searched(
  sheet: Sheet,
  relation: Relation,
  pool: Pool,
  supporting: [Size],
  breaking: [Size],
  most_mended: Int,
  settings: Settings,
) -> List<Extension> {
  steady = usual_values(pool, supporting)
  var changed = List<Size>()
  for (_, usual) in steady {
    in_breaks = breaking.filter(at => is_broken(pool, usual, at))
    in_support = supporting.count(at => is_broken(pool, usual, at))
    rate = F64(in_support + 1) / F64(supporting.size + 2)
    goes_with_breaks = evidence.is_too_often(sheet, in_breaks.size, breaking.size, rate)
    if goes_with_breaks and in_breaks.size > changed.size { changed = in_breaks }
  }

  if changed.size < min_rows_to_search or changed.size <= most_mended { return [] }

  focused = Pool(sheet, (supporting + changed).map(position => pool.rows[position]))
  search.propose(focused, settings, share_of_search).filter_map(proposal => {
    mended = breaking.filter(position => pool.residual(proposal.relation, position) == 0)
    if mended.is_empty() or not extends(proposal.relation, relation, steady) { return none }
    Extension { relation: proposal.relation, mended }
  })
}

// Says whether `longer` comes back to the relation once its columns have their usual values. A
// target is left free, or `credit = refund + fee` would be 0 = 0, which follows from anything.
fn extends(longer: Relation, relation: Relation, steady: [(Size, Relation)]) -> Bool {
  var free = equation.possible_targets(relation.terms())

  // One that drops a column may swap a factor. With a new target, it's another column's formula.
  if not relation.columns().all(column => longer.columns().has(column)) {
    free.append(equation.possible_targets(longer.terms()))
  }

  var known = Known.of([longer])
  for (column, usual) in steady {
    if longer.columns().has(column) and not free.has(column) { known.add(usual) }
  }

  known.implies(relation)
}

// Gives each column that has one value in most of these positions, with a relation that says so. It
// needn't be all of them, since a factor can be anything where it multiplies a zero.
fn usual_values(pool: Pool, positions: [Size]) -> List<(Size, Relation)> {
  var found = List<(Size, Relation)>()
  for column in 0..pool.columns.size {
    values = positions.filter_map(position => pool.value(:column(column), position))
    usual = majority(values) else continue
    if 2 * values.count(value => value == usual) > values.size {
      found.push((column, Relation.fixing(:column(column), usual)))
    }
  }

  found
}

fn is_broken(pool: Pool, relation: Relation, position: Size) -> Bool {
  pool.residual(relation, position) is some(error) and error != 0
}

// Returns sums that are zero in the supporting rows, so that adding one leaves those rows alone.
// They're like `refund - 0`, or `(quantity - 1) * price`.
fn corrections(fit: Fit, pool: Pool, supporting: [Size]) -> List<Relation> {
  relation = fit.relation
  var found = Set<Relation>()
  for term in every_term(pool.columns.size) {
    change = Relation.fixing(term, steady_value(pool, term, supporting) else continue)
    if not relation.terms().has(term) { found.add(change) }
  }

  // Anything would pass for a factor of a sum that's nearly always zero. The sample favors rare
  // rows, so it can't say whether one is.
  typical = supporting.filter(at => not fit.solution.sample.has(pool.rows[at]))
  sums = multiplicands(relation, pool.columns.size).filter(sum => {
    is_zero = Relation(sum)
    4 * typical.count(at => is_broken(pool, is_zero, at)) >= typical.size
  })

  for (column, change) in usual_values(pool, supporting) {
    for sum in sums {
      if sum.any(part => part.term == :column(column)) { continue }
      correction = change.times(sum)
      if not supporting.any(at => is_broken(pool, correction, at)) { found.add(correction) }
    }
  }

  found.keys()
}

// Returns what a missing factor may multiply: any column, or one or two of the relation's own as
// they're weighted there, with or without its constant.
fn multiplicands(relation: Relation, columns: Size) -> List<List<Weighted>> {
  own = relation.parts.filter(part => part.term is :column(_))
  var sums = List<List<Weighted>>()
  for at, part in own {
    sums.push([part])
    for other in own[..at] { sums.push([other, part]) }
  }

  constant = relation.parts.filter(part => part.term is :constant)
  if not constant.is_empty() { sums.append(sums.map(sum => sum + constant)) }
  for column in 0..columns { sums.push([Weighted { term: :column(column), weight: 1 }]) }
  sums
}

fn every_term(columns: Size) -> List<Term> {
  var terms = List<Term>()
  for left in 0..columns {
    terms.push(:column(left))
    for right in left..columns { terms.push(:product(left, right)) }
  }

  terms
}

// Returns the term's value, if it has just one in these positions.
fn steady_value(pool: Pool, term: Term, positions: [Size]) -> Residue? {
  var steady: Residue? = none
  for position in positions {
    value = pool.value(term, position) else continue
    if steady is some(earlier) and earlier != value { return none }
    steady = value
  }

  steady
}

// Adds the multiple of the correction that cancels the most errors.
fn extend(
  relation: Relation,
  correction: Relation,
  pool: Pool,
  errors: [(Size, Residue)],
) -> Extension? {
  var mended_by = Map<Residue, List<Size>>()
  for (position, error) in errors {
    change = pool.residual(correction, position) else continue
    if change == 0 { continue }
    weight = modular.negate(modular.multiply(error, modular.inverse(change)))
    mended_by.get_or_insert(weight, []).push(position)
  }

  best = try mended_by.entry_list().max_by(entry => entry.value.size)
  Extension { relation: relation.plus(best.key, correction), mended: best.value }
}

// Each new term's weight comes from one mended row, which leaves the others to confirm it. If a
// term has blanks in the old sample, other supporting rows take their place.
fn sample_for(sheet: Sheet, extension: Extension, fit: Fit, pool: Pool) -> List<Size> {
  claim carries_over(sheet, fit.solution.sample, extension.relation, result)

  earlier = fit.solution.sample
  var kept = earlier.filter(row => can_test(sheet, extension.relation, row))
  for position, row in pool.rows {
    if kept.size < earlier.size
        and not earlier.has(row)
        and pool.residual(fit.relation, position) == 0
        and pool.residual(extension.relation, position) == 0 {
      kept.push(row)
    }
  }

  new_terms = extension.relation.terms()
    .count(term => term != :constant and not fit.relation.terms().has(term))
  for position in extension.mended.first_items(max(new_terms, 1)) { kept.push(pool.rows[position]) }
  kept
}

// Says that the longer relation's sample has each row of the earlier sample, unless a blank keeps
// that row from supporting it.
pub spec fn carries_over(sheet: Sheet, earlier: [Size], longer: Relation, sample: [Size]) -> Bool {
  every row in earlier {
    sample.has(row) or any part in longer.parts { has_blank(sheet, part.term, row) }
  }
}

fn can_test(sheet: Sheet, relation: Relation, row: Size) -> Bool {
  claim result == every part in relation.parts { not has_blank(sheet, part.term, row) }

  relation.parts.all(part => part.term.exact_value(sheet, row) is not none)
}
