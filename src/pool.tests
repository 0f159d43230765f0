import ./examples { relation_of, sheet_of, table_of }

fn pool_of(csv: Str) -> Pool {
  sheet = sheet_of(csv)
  Pool(sheet, sheet.all_rows())
}

test "a long file's pool is small, and still has the rare rows" {
  pool = pool_of(table_of("id,refund,fee", 20_000, row => {
    "{row},{if row % 5000 == 7 { 9 } else { 0 }},{if row % 4000 == 3 { "{row}" } else { "" }}"
  }))

  expect pool.rows.size <= random_rows + 9
  expect pool.columns[1].unusual.count() == 4
  expect pool.columns[2].filled.count() == 5
}

test "screening uses the numbers as written, and skips blanks" {
  pool = pool_of("net,tax\n10,2.0\n5,1.0\n7.5,1.5\n1,\n2,9\n")
  expect pool.screen(relation_of([(1, :column(0)), (-5, :column(1))]), Tolerance {}) == 0.25
}

test "screening refuses a relation that most rows break" {
  pool = pool_of(table_of("a,b", 100, row => "{row},{row * row}"))
  expect pool.screen(relation_of([(1, :column(0)), (-1, :column(1))]), Tolerance {}) is none
}

expect majority([3, 1, 2, 1, 1]) == 1
