import ./category { Category, Group }
import ./examples { formula_of, sheet_of }
import ./solve { solve }

fn solved(sheet: Sheet, sample: [Size]) -> Solution {
  solve(sheet, [:column(0), :column(1)], sample) else panic("the sample settles a formula")
}

test "a finding needs three supporting rows beyond its sample" {
  sheet = sheet_of("a,b\n1,1\n2,2\n3,3\n4,4\n5,5\n6,7\n8,\n")
  formula = formula_of([(-1, :column(0)), (1, :column(1))])
  expect Finding.of(sheet, solved(sheet, [0, 1]), scope: none) == Finding {
    formula,
    scope: none,
    support: 5,
    confirming: 3,
    breaking: [5],
    blanks: 1,
    support_elsewhere: 0,
    breaks_elsewhere: 0,
  }

  expect Finding.of(sheet, solved(sheet, [0, 1, 2]), scope: none) is none
}

test "groups that share a finding are counted together, and the other rows apart" {
  sheet = sheet_of("a,b\n1,1\n2,2\n3,3\n4,4\n5,5\n6,7\n8,\n9,1\n,2\n")
  groups: List<Group> = [
    Group { label: "x", rows: [0, 3, 6] },
    Group { label: "y", rows: [1, 4, 7] },
    Group { label: "z", rows: [2, 5, 8] },
  ]

  scope = Scope(Category { name: "kind", column: none, groups }, [0, 1])
  found = Finding.of(sheet, solved(sheet, [0]), scope) else panic("rows 1, 3 and 4 confirm it")
  expect (found.support, found.confirming, found.blanks) == (4, 3, 1) and found.breaking == [7]
  expect (found.support_elsewhere, found.breaks_elsewhere) == (1, 1)

  // Row 2 supports the formula too, but it's in neither group.
  expect Finding.of(sheet, solved(sheet, [0, 3]), scope) is none
}
