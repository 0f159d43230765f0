import ./examples { formula_of, sheet_of, table_of }

// Judges `c = a + b`, as if the first three rows had produced it.
fn believes(rows: Int, line: fn(Int) -> Text) -> Bool {
  sheet = sheet_of(table_of("a,b,c", rows, line))
  formula = formula_of([(1, :column(0)), (1, :column(1)), (-1, :column(2))])
  is_convincing(sheet, formula, [0, 1, 2], formula.tally(sheet, sheet.all_rows()), Tolerance {})
}

fn sum_line(a: Int, b: Int, error: Int = 0) -> Text { "{a},{b},{a + b + error}" }

test "a few breaks are allowed, and no more" {
  expect believes(100, row => sum_line(row, row * row, error: Int(row >= 95)))
  expect not believes(100, row => sum_line(row, row * row, error: Int(row >= 94)))
}

test "repeating the rows that produced a formula doesn't support it" {
  expect not believes(100, row => sum_line(row % 3, (row % 3).pow(2)))
}

test "rows of zeros don't support a formula" {
  expect not believes(100, row => if row < 3 { sum_line(row + 1, 7) } else { sum_line(0, 0) })
}

test "a term that only the sample shows at work isn't supported" {
  expect not believes(100, row => sum_line(row, if row < 3 { 5 } else { 0 }))
  expect believes(100, row => sum_line(row, if row < 4 { 5 } else { 0 }))
}

test "a formula has to hold in most of the rows where a rare column matters" {
  expect not believes(1000, row => sum_line(row, if row < 20 { 5 } else { 0 }, Int(10 <= row < 20)))
  expect believes(1000, row => sum_line(row, if row < 20 { 5 } else { 0 }, Int(18 <= row < 20)))
}

test "a sum of two columns needs five different rows, however often they're repeated" {
  different = each(4, 5)
  expect believes(100, row => sum_line(row % different, (row % different).pow(2)))
    == (different == 5)
}
