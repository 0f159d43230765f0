import ./examples { formula_of, sheet_of }

fn solve_all(csv: Str, terms: [Term]) -> Formula? {
  sheet = sheet_of(csv)
  solve(sheet, terms, sheet.all_rows())?.formula
}

const line: List<Term> = [:constant, :column(0), :column(1)]

test "a line is recovered from points on it" (slope: i32, offset: i32) {
  if slope == 0 or offset == 0 { return }
  csv = "x,y\n" + [0, 7, -3].map(x => "{x},{x * slope + offset}\n").join("")
  expect solve_all(csv, line)
    == formula_of([(-Int(offset), :constant), (-Int(slope), :column(0)), (1, :column(1))])
}

test "a product is a term like any other" {
  expect solve_all("a,b,c\n2,3,3\n4,5,10\n", [:column(2), :product(0, 1)])
    == formula_of([(-2, :column(2)), (1, :product(0, 1))])
}

test "there's no formula unless the rows settle one" {
  expect solve_all("x,y\n1,3\n2,5\n3,8\n", line) is none  // The last point is off the line.
  expect solve_all("x,y\n1,3\n1,3\n1,3\n", line) is none  // Many lines pass through one point.
  expect solve_all("x,y\n1,2\n2,4\n3,6\n", line) is none  // The constant isn't needed.
  expect solve_all("x,y\n1,3\n2,5\n,1\n", line) is none   // A zero in the blank would fit.
}
