import ./examples { formula_of, sheet_of }
import ./solve { solve }

fn solved(sheet: Sheet, sample: [Size]) -> Solution {
  solve(sheet, [:column(0), :column(1)], sample) else panic("the sample settles a formula")
}

test "a finding needs three supporting rows beyond its sample" {
  sheet = sheet_of("a,b\n1,1\n2,2\n3,3\n4,4\n5,5\n6,7\n8,\n")
  formula = formula_of([(-1, :column(0)), (1, :column(1))])
  expect Finding.of(sheet, solved(sheet, [0, 1]), sheet.all_rows())
    == Finding { formula, support: 5, confirming: 3, breaking: [5], blanks: 1 }
  expect Finding.of(sheet, solved(sheet, [0, 1, 2]), sheet.all_rows()) is none
}
