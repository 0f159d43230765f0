// Writes the report that the user reads.
import ./sheet { Sheet }

pub fn write(sheet: Sheet) -> Text { summary(sheet).map(line => "{line}\n").join("") }

fn summary(sheet: Sheet) -> List<Text> {
  rows = sheet.lines.size.with_noun("row")
  var lines: List<Text> = ["Read {rows}, with {sheet.columns.size.with_noun("numeric column")}."]
  for column in sheet.columns {
    first = column.strays.first() else continue
    cells = column.strays.size.with_noun("cell")
    lines.push("Text counts as blank in {cells} of {column.name}, from line {sheet.lines[first]}.")
  }

  lines
}
