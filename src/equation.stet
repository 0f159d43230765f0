// Writes a formula so that one column, its target, stands alone on the left.
import ./formula { Formula, Term }
import ./rearrange { Addend, right_side }
import ./sheet { Sheet }

// Returns the columns that a formula with these terms can be solved for. A column that's also in
// one of the products would be on both sides.
pub fn possible_targets(terms: [Term]) -> List<Size> {
  terms.filter_map(term => {
    :column(column) = term else return none
    in_product = terms.any(other => other is :product(_, _) and other.columns().has(column))
    if in_product { none } else { column }
  })
}

// The data can't say which column was calculated, so this guesses. It prefers a column that isn't
// `taken` by another formula, then exact decimals, then a sum to a difference, and then the column
// that's furthest right.
pub fn choose_target(sheet: Sheet, formula: Formula, taken: [Size]) -> Size {
  best = possible_targets(formula.terms()).min_by(target => {
    addends = right_side(sheet, formula, target)
    has_ratio = addends.any(addend => addend.number.has('/'))
    subtracted = addends.count(addend => addend.is_negative and addend.term != :constant)
    (taken.has(target), has_ratio, subtracted, -target)
  })

  best else panic("the search only proposes formulas that have a target")
}

// Returns text such as "total = price * quantity + 4.95".
pub fn text(sheet: Sheet, formula: Formula, target: Size) -> Text {
  claim result == spelled(quoted_names(sheet), target, right_side(sheet, formula, target))

  lay_out(quoted_names(sheet), target, right_side(sheet, formula, target))
}

spec fn spelled(names: [Text], target: Size, addends: [Addend]) -> [u8] {
  name_at(names, target)
    + " = "
    + if addends.is_empty() { "0".bytes } else { spelled_sum(names, addends) }
}

spec fn spelled_sum(names: [Text], addends: [Addend]) -> [u8] {
  last = addends.last() else return []
  product = spelled_product(names, last)
  if addends.size == 1 {
    return if last.is_negative { "-" + product } else { product }
  }

  earlier = spelled_sum(names, addends[..addends.size - 1])
  if last.is_negative { earlier + " - " + product } else { earlier + " + " + product }
}

spec fn spelled_product(names: [Text], addend: Addend) -> [u8] {
  multiplier: [u8] = if addend.number == "1" { [] } else { addend.number.bytes + " * " }
  match addend.term {
    :constant => addend.number.bytes
    :column(column) => multiplier + name_at(names, column)
    :product(left, right) => multiplier + name_at(names, left) + " * " + name_at(names, right)
  }
}

spec fn name_at(names: [Text], column: Size) -> [u8] {
  if column < names.size { names[column].bytes } else { [] }
}

fn lay_out(names: [Text], target: Size, addends: [Addend]) -> Text {
  claim result == spelled(names, target, addends)

  if addends.is_empty() { return "{names[target]} = 0" }
  var right = ""
  for at, addend in addends {
    invariant right == spelled_sum(names, addends[..at])

    if at > 0 {
      right.add(if addend.is_negative { " - " } else { " + " })
    } else if addend.is_negative {
      right.add("-")
    }

    right.add(product_text(names, addend))
  }

  "{names[target]} = {right}"
}

fn product_text(names: [Text], addend: Addend) -> Text {
  claim result == spelled_product(names, addend)

  var factors: List<Text> = addend.term.columns().map(column => names[column])
  if factors.is_empty() or addend.number != "1" { factors.insert(0, addend.number) }
  factors.join(" * ")
}

fn quoted_names(sheet: Sheet) -> List<Text> { sheet.columns.map(column => quoted(column.name)) }

// Puts brackets around a name that could be mistaken for arithmetic.
pub fn quoted(name: Str) -> Text {
  is_word = name.bytes.all(byte => byte.is_letter() or byte.is_digit() or byte == '_' or byte > 127)
  if is_word and name.get(0) is some(first) and not first.is_digit() { return name }
  "[{name.replace("]", "]]")}]"
}
