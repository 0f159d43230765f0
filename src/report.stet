// Writes the report that the user reads.
import parallel
import ./category { Category }
import ./judge { Listed }
import ./entries { Entry, arrange }
import ./equation
import ./finding { Finding }
import ./fraction { Fraction }
import ./gap { Mismatch }
import ./rearrange
import ./sheet { Sheet }

const nothing_found: List<Text> = [
  "No formulas were found.",
  "To look further, try --terms, --tolerance, --by, --effort or --decimal-comma (see --help).",
]

pub fn write(sheet: Sheet, categories: [Category], listed: [Listed], rows_to_show: Size) -> Text {
  var paragraphs: List<List<Text>> = [summary(sheet, categories)]
  entries = arrange(sheet, listed)
  paragraphs.append(
    parallel.filled_by(entries.size, at => describe(sheet, entries, at, rows_to_show))
  )
  if entries.is_empty() { paragraphs.push(nothing_found) }
  paragraphs.map(lines => lines.join("\n")).join("\n\n") + "\n"
}

fn summary(sheet: Sheet, categories: [Category]) -> List<Text> {
  rows = sheet.lines.size.with_noun("row")
  var lines: List<Text> = ["Read {rows}, with {sheet.columns.size.with_noun("numeric column")}."]
  if not sheet.other_names.is_empty() { lines.push("Not numeric: {sheet.other_names.join(", ")}.") }
  for column in sheet.columns {
    first = column.strays.first()?.row else continue
    cells = column.strays.size.with_noun("cell")
    lines.push("Text counts as blank in {cells} of {column.name}, from line {sheet.lines[first]}.")
  }

  constants =
    sheet.columns.filter_map(column => if column.is_constant() { column.name } else { none })
  if not constants.is_empty() {
    lines.push("Left out for never changing: {constants.join(", ")}.")
  }

  names = categories.map(category => category.name)
  if not names.is_empty() { lines.push("Tried splitting by: {names.join(", ")}.") }
  lines
}

fn describe(sheet: Sheet, entries: [Entry], at: Int, rows_to_show: Size) -> List<Text> {
  entry = entries[at]
  finding = entry.listed.finding
  var lines: List<Text> = ["{at + 1}. {entry.equation(sheet)}", "   {counts(finding)}"]
  if finding.scope is not none {
    support = finding.support_elsewhere.with_commas()
    breaks = finding.breaks_elsewhere.with_commas()
    lines.push("   In the rest of the file, supported by {support} and broken by {breaks}.")
  }

  // The rows that no other formula accounts for are the ones to look at, so they come first.
  rivals = List
    .filled_by(entries.size, other => other)
    .filter(other => entries[other].can_replace(sheet, entry))
  breaks = finding.breaking
    .map(row => (row, rivals.first_where(other => entries[other].accounts_for(sheet, row))))
    .sorted_by(((_, rival)) => rival is not none)
  accounted = breaks.count(((_, rival)) => rival is not none)
  if accounted > 0 {
    lines.push("   Another formula accounts for {accounted.with_commas()} of the breaks.")
  }

  for (row, rival) in breaks.first_items(rows_to_show) {
    note = if rival is some(other) { " (see {other + 1})" } else { "" }
    lines.push("     {breaking_row(sheet, entry, row)}{note}")
  }

  mismatches = gap.mismatches(sheet, entries, entry)
  for mismatch in mismatches.first_items(max(rows_to_show - breaks.size, 0)) {
    lines.push("     {blank_row(sheet, entry, mismatch)}")
  }

  hidden = breaks.size + mismatches.size - rows_to_show
  if hidden > 0 {
    lines.push("     and {hidden.with_commas()} more, which --all lists")
  }

  lines
}

fn counts(finding: Finding) -> Text {
  support =
    "{finding.support.with_noun("row")} ({finding.confirming.with_commas()} beyond its sample)"
  blanks = if finding.blanks == 0 { "" } else { ", blank in {finding.blanks.with_commas()}" }
  "Supported by {support}, broken by {finding.breaking.size.with_commas()}{blanks}."
}

fn breaking_row(sheet: Sheet, entry: Entry, row: Size) -> Text {
  formula = entry.listed.finding.formula
  recorded = rearrange.recorded(sheet, entry.target, row) else panic("a break has no blank")
  expected =
    rearrange.expected(sheet, formula, entry.target, row) else panic("a break has no blank")
  disagreement(sheet, entry, row, recorded, expected)
}

fn blank_row(sheet: Sheet, entry: Entry, found: Mismatch) -> Text {
  text = disagreement(sheet, entry, found.row, found.recorded, found.expected)
  name = equation.quoted(sheet.columns[found.stand_in.column].name)
  "{text}, taking {name} from formula {found.source + 1}"
}

fn disagreement(
  sheet: Sheet,
  entry: Entry,
  row: Size,
  recorded: Fraction,
  expected: Fraction,
) -> Text {
  name = equation.quoted(sheet.columns[entry.target].name)
  "line {sheet.lines[row]}: {name} is {recorded.text()}, but the formula gives {expected.text()}"
}
