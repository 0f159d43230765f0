// Builds the sheets and formulas that tests use.
import big
import random
import ./category { categories }
import ./discover { discover }
import ./entries
import ./formula { Formula, Part, Term }
import ./modular
import ./reading
import ./relation { Relation, Weighted }
import ./settings { Settings }
import ./sheet { Sheet }

pub fn sheet_of(csv: Str) -> Sheet {
  reading.read_sheet(copy csv.bytes) catch e { panic("the example can't be read: {e.message}") }
}

pub fn formula_of(parts: [(Int, Term)]) -> Formula {
  Formula {
    parts: parts.map(((weight, term)) => Part { term, weight: big.Integer.from_int(weight) }),
  }
}

pub fn relation_of(parts: [(Int, Term)]) -> Relation {
  Relation(parts.map(((weight, term)) => Weighted { term, weight: modular.of_int(weight) }))
}

// Returns a CSV file. The row that's numbered 0 is on line 2.
pub fn table_of(header: Str, rows: Int, line: fn(Int) -> Text) -> Text {
  var csv = "{header}\n"
  for row in 0..rows { csv.add("{line(row)}\n") }
  csv
}

// Returns a number from 1 to `most` that looks random, and is always the same for this cell.
pub fn noise(row: Int, column: Int, most: Int = 999) -> Int {
  var rng = random.stream(column, row)
  1 + rng.below(most)
}

// Runs the whole search, and returns a line for each formula, with the rows that break it.
pub fn formulas_in(csv: Str, settings: Settings = Settings {}) -> List<Text> {
  sheet = sheet_of(csv)
  entries.arrange(sheet, discover(sheet, categories(sheet, []), settings)).map(entry => {
    breaking = entry.listed.finding.breaking
    entry.equation(sheet) + if breaking.is_empty() { "" } else { " except {breaking}" }
  })
}
