// The last word on which formulas follow from others, in exact numbers.
//
// The search omits most of them as it goes, modulo a prime. But it only looks back, so a formula
// for one city stays listed when the same formula is later found for that city's whole region.
import ./finding { Finding, is_inside }
import ./formula { Formula, true_verdict }
import ./independence { follows_linearly, is_independent }
import ./judge { Listed }
import ./sheet { Sheet }

// Says that no formula follows from the others that apply to its rows, whichever is listed first.
pub spec fn none_follows(sheet: Sheet, listed: [Listed]) -> Bool {
  every at, each in listed {
    not follows_linearly(each.finding.formula, premises_for(sheet, listed, at))
  }
}

spec fn premises_for(sheet: Sheet, listed: [Listed], at: Size) -> [Formula] {
  own = listed.get(at) else return []
  others = listed.without(at).filter(other => applies_to(sheet, other.finding, own.finding))
  others.map(other => other.finding.formula)
}

// A formula of many rows can fail throughout a few of them, and then says nothing about those.
spec fn applies_to(sheet: Sheet, other: Finding, found: Finding) -> Bool {
  rows = sheet.every_row().filter(row => is_inside(found.scope, row))
  covers(other, rows) and mostly_holds(sheet, other.formula, rows)
}

spec fn covers(found: Finding, rows: [Size]) -> Bool {
  every row in rows { is_inside(found.scope, row) }
}

spec fn mostly_holds(sheet: Sheet, formula: Formula, rows: [Size]) -> Bool {
  rows.count(row => true_verdict(sheet, formula, row) == :breaks)
    <= rows.count(row => true_verdict(sheet, formula, row) == :supports)
}

// Of formulas that follow from each other, the last is omitted.
pub fn omit_consequences(sheet: Sheet, edit listed: List<Listed>) {
  claim none_follows(sheet, listed)

  while omit_some(sheet, edit listed) {}
}

fn omit_some(sheet: Sheet, edit listed: List<Listed>) -> Bool {
  claim result or none_follows(sheet, listed)

  is_kept = List.filled_by(listed.size, at => stands_alone(sheet, listed, at))
  if not is_kept.has(false) { return false }
  for at in reverse 0..is_kept.size {
    // Its premises may have been omitted since.
    if not is_kept[at] and not stands_alone(sheet, listed, at) { _ = listed.remove(at) }
  }

  true
}

fn stands_alone(sheet: Sheet, listed: [Listed], at: Size) -> Bool {
  require at < listed.size
  claim if result {
    not follows_linearly(listed[at].finding.formula, premises_for(sheet, listed, at))
  }

  own = listed[at].finding
  (rows, _) = finding.divide(sheet, own.scope)
  var covering = List<Formula>()
  for index, other in listed {
    invariant every done in 0..index {
      if done != at and covers(listed[done].finding, rows) {
        covering.has(listed[done].finding.formula)
      }
    }

    covers_all = rows.all(row => other.finding.covers(row))
    prove if covers(other.finding, rows) { covers_all }
    if index != at and covers_all { covering.push(other.finding.formula) }
  }

  spec premises = premises_for(sheet, listed, at)
  prove every premise in premises { covering.has(premise) and mostly_holds(sheet, premise, rows) }

  // Usually this settles it, and nothing has to be counted.
  if is_independent(own.formula, covering) {
    proof independence.fewer_premises(own.formula, covering, premises)
    return true
  }

  holding = covering.filter(other => holds_in(sheet, other, rows))
  if not is_independent(own.formula, holding) { return false }
  proof independence.fewer_premises(own.formula, holding, premises)
  true
}

fn holds_in(sheet: Sheet, formula: Formula, rows: [Size]) -> Bool {
  claim result == mostly_holds(sheet, formula, rows)

  tally = formula.tally(sheet, rows)
  tally.breaking.size <= tally.supporting.size
}
