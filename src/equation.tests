import ./examples { formula_of, sheet_of }
import ./rearrange { expected, recorded }

fn shown(csv: Str, parts: [(Int, Term)], taken: [Size] = []) -> Text {
  sheet = sheet_of(csv)
  formula = formula_of(parts)
  text(sheet, formula, choose_target(sheet, formula, taken))
}

test "coefficients are for the numbers as written, whatever their places" {
  expect shown("net,tax\n10.5,2.100\n", [(20, :column(0)), (-1, :column(1))]) == "tax = 0.2 * net"
  expect shown("a,b,c\n0.5,0.25,1\n", [(1000, :column(2)), (-1, :product(0, 1)), (-875, :constant)])
    == "c = a * b + 0.875"
}

test "a sum is preferred, unless its column is taken" {
  parts = [(1, Term.column(0)), (-1, :column(1)), (-1, :column(2))]
  expect shown("gross,fee,net\n3,1,2\n", parts) == "gross = fee + net"
  expect shown("gross,fee,net\n3,1,2\n", parts, taken: [0]) == "net = gross - fee"
}

test "a coefficient is never rounded" {
  parts = [(160, Term.constant), (-5, :column(0)), (9, :column(1))]
  expect shown("f,c\n212,100\n", parts) == "f = 1.8 * c + 32"
  expect shown("f,c\n212,100\n", parts, taken: [0]) == "c = 5/9 * f - 160/9"
}

test "the target isn't on both sides" {
  parts = [(1, Term.column(0)), (-1, :column(2)), (1, :product(1, 2))]
  expect shown("net,rate,gross\n0,1,2\n", parts) == "net = gross - rate * gross"
  expect possible_targets([:column(0), :product(0, 1)]).is_empty()
}

expect shown("unit price,2025\n1,-1\n", [(1, :column(0)), (1, :column(1))])
  == "[2025] = -[unit price]"

expect shown("x,y\n1,99\n", [(-100, :constant), (1, :column(0)), (1, :column(1))]) == "y = 100 - x"
expect shown("tax\n0\n", [(1, :column(0))]) == "tax = 0"

test "a row's recorded and expected values are exact" {
  sheet = sheet_of("net,tax\n10.5,2.11\n,1\n")
  formula = formula_of([(2, :column(0)), (-1, :column(1))])
  expect recorded(sheet, 1, 0)?.text() == "2.11"
  expect expected(sheet, formula, 1, 0)?.text() == "2.1"
  expect expected(sheet, formula, 1, 1) is none
}

test "a name can't pass for a sum of two columns" {
  expect shown("a] + [b,c\n1,1\n", [(1, :column(0)), (-1, :column(1))]) == "c = [a]] + [b]"
}
