// Gives each listed formula a left side, and puts them in the order that they're reported.
import ./judge { Listed }
import ./equation
import ./sheet { Sheet }

pub data Entry { listed: Listed, target: Size }

pub fn arrange(sheet: Sheet, listed: [Listed]) -> List<Entry> {
  var entries = List<Entry>()

  for each in listed.sorted_by(one => turn(one)) {
    taken = entries.filter_map(entry => if overlaps(sheet, entry.listed, each) {
      entry.target
    } else {
      none
    })

    entries.push(Entry {
      listed: each,
      target: equation.choose_target(sheet, each.finding.formula, taken),
    })
  }

  entries.sorted_by(entry => entry.target)
}

// A formula with few possible targets chooses before the others can take them. Then it goes from
// left to right, since later columns tend to be calculated from earlier ones.
fn turn(listed: Listed) -> (Int, List<Size>) {
  (equation.possible_targets(listed.relation.terms()).size, listed.relation.columns().reversed())
}

// Formulas that apply to different rows can have the same target.
fn overlaps(sheet: Sheet, first: Listed, second: Listed) -> Bool {
  tally = first.finding.formula.tally(sheet, second.examples)
  tally.supporting.size > tally.breaking.size
}

pub fn Entry.equation(self, sheet: Sheet) -> Text {
  equation.text(sheet, @listed.finding.formula, @target)
}
