// Gives each listed formula a left side, and puts them in the order that they're reported.
import ./judge { Listed }
import ./equation
import ./sheet { Sheet }

pub data Entry { listed: Listed, target: Size }

pub fn arrange(sheet: Sheet, listed: [Listed]) -> List<Entry> {
  var entries = List<Entry>()

  // A formula with few possible targets chooses before the others can take them.
  for each in listed.sorted_by(one => equation.possible_targets(one.relation.terms()).size) {
    taken = entries.filter_map(entry => if overlaps(sheet, entry.listed, each) {
      entry.target
    } else {
      none
    })

    entries.push(Entry {
      listed: each,
      target: equation.choose_target(sheet, each.finding.formula, taken),
    })
  }

  entries.sorted_by(entry => entry.target)
}

// Formulas that apply to different rows can have the same target.
fn overlaps(sheet: Sheet, first: Listed, second: Listed) -> Bool {
  tally = first.finding.formula.tally(sheet, second.examples)
  tally.supporting.size > tally.breaking.size
}

pub fn Entry.equation(self, sheet: Sheet) -> Text {
  equation.text(sheet, @listed.finding.formula, @target)
}
