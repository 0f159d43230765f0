// Gives each listed formula a left side, and puts them in the order that they're reported.
import printf
import ./judge { Listed }
import ./equation
import ./finding { is_inside }
import ./formula { true_verdict }
import ./redundancy
import ./sheet { Sheet }

pub data Entry { listed: Listed, target: Size }

pub fn arrange(sheet: Sheet, listed: [Listed]) -> List<Entry> {
  claim is_permutation(result.map(entry => entry.listed), listed)

  var entries = List<Entry>()
  in_turn = listed.sorted_by(one => turn(one))
  for at, each in in_turn {
    invariant entries.map(entry => entry.listed) == in_turn[..at]

    var taken = List<Size>()
    for entry in entries {
      if entry.overlaps(sheet, each) { taken.push(entry.target) }
    }

    target = equation.choose_target(sheet, each.finding.formula, taken)
    entries.push(Entry { listed: each, target })
  }

  entries.sorted_by(entry => entry.place())
}

fn Entry.place(self) -> (Size, Text, List<Size>) {
  (@target, @listed.finding.scope?.category else "", @listed.finding.scope?.groups else [])
}

// Formulas of the whole file choose their targets first, and among those, the ones with no
// choice. Then it goes from left to right, since later columns tend to come from earlier ones.
fn turn(listed: Listed) -> (Bool, Bool, List<Size>) {
  (
    listed.finding.scope is not none,
    equation.possible_targets(listed.relation.terms()).size > 1,
    listed.relation.columns().reversed(),
  )
}

// Formulas that apply to different rows can have the same target.
fn Entry.overlaps(self, sheet: Sheet, other: Listed) -> Bool {
  rows = other.examples.filter(row => @listed.finding.covers(row))
  tally = @listed.finding.formula.tally(sheet, rows)
  tally.supporting.size > tally.breaking.size
}

// Says whether this takes the other's place in rows that break it, as another way to get its
// target, or as the other with more to it. A formula that holds beside the other, as
// `total = net + tax` does beside `tax = 0.2 * net`, says nothing about its breaks.
pub fn Entry.can_replace(self, sheet: Sheet, other: Entry) -> Bool {
  columns = @listed.relation.columns()
  if @target != other.target
      and not other.listed.relation.columns().all(each => columns.has(each)) {
    return false
  }

  instead = other.listed.finding.breaking.count(row => @accounts_for(sheet, row))
  if instead == 0 { return false }
  (rows, _) = finding.divide(sheet, @listed.finding.scope)
  beside = rows.filter(row => @accounts_for(sheet, row) and other.accounts_for(sheet, row))
  beside.size < instead
    or redundancy.comes_to(sheet, @listed.relation, other.listed.relation, beside)
}

pub fn Entry.accounts_for(self, sheet: Sheet, row: Size) -> Bool {
  // Neither a blank nor another group's formula excuses a mistake.
  claim result
    == (is_inside(@listed.finding.scope, row)
      and true_verdict(sheet, @listed.finding.formula, row) == :supports)

  @listed.finding.covers(row) and @listed.finding.formula.verdict(sheet, row) == :supports
}

pub fn Entry.equation(self, sheet: Sheet) -> Text {
  claim result.starts_with(equation.text(sheet, @listed.finding.formula, @target))

  text = equation.text(sheet, @listed.finding.formula, @target)
  scope = @listed.finding.scope else return text
  labels = scope.labels.map(label => shown_label(label))
  "{text} where {equation.quoted(scope.category)} is {labels.join(" or ")}"
}

// No two labels look the same, and no label looks like two.
fn shown_label(label: Str) -> Text {
  if label.is_empty() { return "blank" }
  is_plain = label.chars.all(char => char != ' ' and char != '"' and not is_hidden(char))
  if is_plain and label != "blank" { return label }
  var escaped = ""
  for char in label.chars {
    if char is '"' | '\\' { escaped.push('\\') }
    if is_hidden(char) { escaped.add("\\u{Int(char).hex(4)}") } else { escaped.push_char(char) }
  }

  "\"{escaped}\""
}

fn is_hidden(char: Char) -> Bool { printf.replace_control_chars("{char}") != "{char}" }
