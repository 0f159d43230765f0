import ./examples { formula_of, sheet_of }

fn tally_of(formula: Formula, csv: Str) -> Tally {
  sheet = sheet_of(csv)
  formula.tally(sheet, sheet.all_rows())
}

fn sum_formula() -> Formula {
  formula_of([(1, :column(0)), (1, :column(1)), (-1, :column(2))])
}

fn product_formula() -> Formula { formula_of([(1, :product(0, 1)), (-1, :column(2))]) }

test "decimals add up exactly" {
  expect tally_of(sum_formula(), "a,b,c\n0.1,0.2,0.3\n0.1,0.2,0.4\n-1,1,0\n")
    == Tally { supporting: [0, 2], breaking: [1], blanks: 0 }
}

test "a blank neither supports nor breaks, even where a zero would" {
  expect tally_of(sum_formula(), "a,b,c\n5,,5\n5,,6\n5,0,5\n")
    == Tally { supporting: [2], breaking: [], blanks: 2 }
  expect tally_of(product_formula(), "a,b,c\n0,,0\n0,7,0\n")
    == Tally { supporting: [1], breaking: [], blanks: 1 }
}

test "a huge product that's off by one breaks the formula" {
  factor = "1{"0".repeat(30)}"
  csv = "a,b,c\n{factor},{factor},1{"0".repeat(60)}\n{factor},{factor},1{"0".repeat(59)}1\n"
  expect tally_of(product_formula(), csv) == Tally { supporting: [0], breaking: [1], blanks: 0 }
}

test "a sum that overflows 128 bits doesn't wrap around to zero" {
  formula = formula_of([(16, :product(0, 1))])
  expect tally_of(formula, "a,b\n{1 << 62},{1 << 62}\n").breaking == [0]
}
