import ./examples { noise, relation_of, sheet_of, table_of }

fn proposals_for(csv: Str, settings: Settings = Settings {}) -> List<Proposal> {
  sheet = sheet_of(csv)
  propose(Pool(sheet, sheet.all_rows()), settings)
}

fn sums(blank_row: fn(Int) -> Bool) -> Text {
  table_of("a,b,other,c", 60, row => {
    (a, b) = (noise(row, 0), noise(row, 1))
    sum = if row == 9 { 0 } else { a + b }
    "{a},{if blank_row(row) { "" } else { "{b}" }},{noise(row, 2)},{sum}"
  })
}

test "a sum is proposed once, from rows that are filled and don't break it" {
  [proposal] = proposals_for(sums(row => row % 2 == 0)) else panic("expected one proposal")
  expect proposal.relation == relation_of([(1, :column(0)), (1, :column(1)), (-1, :column(3))])
  expect proposal.sample.all(row => row % 2 == 1 and row != 9)
}

test "a formula with too many terms isn't proposed" {
  expect proposals_for(sums(_ => false), Settings { max_terms: 1 }).is_empty()
}

test "a table that's too small proposes nothing" {
  expect proposals_for(each("a\n", "a,b\n", "a\n1\n2\n3\n4\n5\n6\n7\n", "a,b\n1,2\n2,4\n3,6\n"))
    .is_empty()
}

test "rare columns aren't bent to fit a typo, or each other" {
  csv = table_of("a,b,rare,other_rare", 200, row => {
    rare = if row % 20 == 0 { noise(row, 1) } else { 0 }
    other_rare = if row % 30 == 0 { noise(row, 2) } else { 0 }
    typo = if row % 40 == 0 { noise(row, 3) } else { 0 }
    "{noise(row, 0)},{noise(row, 0) + typo},{rare},{other_rare}"
  })

  expect proposals_for(csv).map(proposal => proposal.relation)
    == [relation_of([(1, :column(0)), (-1, :column(1))])]
}
