// Writes the report that the user reads.
import ./category { Category }
import ./judge { Listed }
import ./entries { Entry, arrange }
import ./equation
import ./finding { Finding }
import ./sheet { Sheet }

pub fn write(sheet: Sheet, categories: [Category], listed: [Listed], rows_to_show: Size) -> Text {
  var paragraphs: List<List<Text>> = [summary(sheet, categories)]
  entries = arrange(sheet, listed)
  for at, entry in entries {
    paragraphs.push(describe(sheet, entry, at + 1, rows_to_show))
  }

  if entries.is_empty() { paragraphs.push(["No formulas were found."]) }
  paragraphs.map(lines => lines.join("\n")).join("\n\n") + "\n"
}

fn summary(sheet: Sheet, categories: [Category]) -> List<Text> {
  rows = sheet.lines.size.with_noun("row")
  var lines: List<Text> = ["Read {rows}, with {sheet.columns.size.with_noun("numeric column")}."]
  for column in sheet.columns {
    first = column.strays.first() else continue
    cells = column.strays.size.with_noun("cell")
    lines.push("Text counts as blank in {cells} of {column.name}, from line {sheet.lines[first]}.")
  }

  constants =
    sheet.columns.filter_map(column => if column.is_constant() { column.name } else { none })
  if not constants.is_empty() {
    lines.push("Left out for never changing: {constants.join(", ")}.")
  }

  names = categories.map(category => category.name)
  if not names.is_empty() { lines.push("Tried splitting by: {names.join(", ")}.") }
  lines
}

fn describe(sheet: Sheet, entry: Entry, number: Int, rows_to_show: Size) -> List<Text> {
  finding = entry.listed.finding
  var lines: List<Text> = ["{number}. {entry.equation(sheet)}", "   {counts(finding)}"]
  for row in finding.breaking.first_items(rows_to_show) {
    lines.push("     {breaking_row(sheet, entry, row)}")
  }

  hidden = finding.breaking.size - rows_to_show
  if hidden > 0 {
    lines.push("     and {hidden.with_commas()} more, which --all lists")
  }

  if entry.listed.scope is some(scope) {
    (support, breaks) = (scope.support_elsewhere, scope.breaks_elsewhere)
    lines.push(
      "   In the rest of the file, supported by {support.with_commas()} and broken by {breaks.with_commas()}."
    )
  }

  lines
}

fn counts(finding: Finding) -> Text {
  support =
    "{finding.support.with_noun("row")} ({finding.confirming.with_commas()} beyond its sample)"
  blanks = if finding.blanks == 0 { "" } else { ", blank in {finding.blanks.with_commas()}" }
  "Supported by {support}, broken by {finding.breaking.size.with_commas()}{blanks}."
}

fn breaking_row(sheet: Sheet, entry: Entry, row: Size) -> Text {
  formula = entry.listed.finding.formula
  recorded = equation.recorded(sheet, entry.target, row) else panic("a break has no blank")
  expected = equation.expected(sheet, formula, entry.target, row) else panic("a break has no blank")
  name = equation.quoted(sheet.columns[entry.target].name)
  "line {sheet.lines[row]}: {name} is {recorded.text()}, but the formula gives {expected.text()}"
}
