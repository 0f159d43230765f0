// Tells rows that are copies from rows that are alike because there are few values to choose from.
//
// If its columns vary freely, a long table shows nearly every combination of their values. One that
// shows only a few of them, over and over, was copied or joined from a short table.
import ./formula { Term }
import ./sheet { Cell, Sheet }

// With this many different rows, it no longer matters whether the others are copies.
const plenty_of_kinds = 1000

// A column with no more values than this is taken for an attribute that a join may have repeated.
const few_values = 10

// Estimates the share of the rows that aren't copies: as a whole, in a formula's own columns, or in
// all the attributes.
pub fn fresh_share(sheet: Sheet, terms: [Term], target: Size, rows: [Size]) -> F64 {
  others = List.filled_by(sheet.columns.size, at => Size(at)).filter(column => column != target)
  own = others.filter(column => terms.any(term => term.columns().has(column)))
  share = min(kinds_in(sheet, others, rows).fresh_share(), kinds_in(sheet, own, rows).fresh_share())

  // A join shows best in the whole file. The bar is high, since attributes that are worked out from
  // each other leave some combinations unseen too.
  file = sheet.all_rows()
  attributes = kinds_in(sheet, others.filter(column => has_few_values(sheet, column, file)), file)
  if attributes.unseen > 0.9 { min(share, attributes.fresh_share()) } else { share }
}

fn has_few_values(sheet: Sheet, column: Size, rows: [Size]) -> Bool {
  var seen = Set<Cell>()
  for row in rows {
    seen.add(sheet.cell(column, row))
    if seen.size > few_values { return false }
  }

  true
}

// The different combinations that some columns have.
data Kinds {
  per_row: F64,
  unseen: F64,  // The chance of another one, if each column's value were drawn by itself.
}

// After n free draws, the next is of a new kind with a chance of about kinds / n at most.
fn Kinds.fresh_share(self) -> F64 {
  if @unseen <= @per_row { 1.0 } else { @per_row / @unseen }
}

fn kinds_in(sheet: Sheet, columns: [Size], rows: [Size]) -> Kinds {
  // Rows are of one kind if they agree in the columns so far. Each kind has its chance of being
  // drawn.
  var kinds = List.filled(rows.size, 0), chances: List<F64> = [1.0]
  for column in columns {
    cells = sheet.columns[column].cells
    var counts = Map<Cell, Int>()
    for row in rows { counts.increment(cells[row]) }

    var next_kinds = Map<(Int, Cell), Int>(), next_chances = List<F64>()
    for at, row in rows {
      kind = Int(next_kinds.get_or_insert((kinds[at], cells[row]), next_chances.size))
      if kind == next_chances.size {
        next_chances.push(chances[kinds[at]] * F64(counts[cells[row]]) / F64(rows.size))
      }

      kinds[at] = kind
    }

    chances = next_chances
    if chances.size >= min(rows.size, plenty_of_kinds) {
      return Kinds { per_row: 1.0, unseen: 0.0 }
    }
  }

  Kinds { per_row: F64(chances.size) / F64(rows.size), unseen: 1.0 - chances.sum() }
}
