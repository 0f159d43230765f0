import ./examples { formulas_in, noise, relation_of, sheet_of, table_of }

test "a chain of sums is listed as its links, without what follows from them" {
  csv = table_of("a,b,subtotal,fee,total", 50, row => {
    (a, b, fee) = (noise(row, 0), noise(row, 1), noise(row, 2))
    "{a},{b},{a + b},{fee},{a + b + fee}"
  })

  expect formulas_in(csv) == ["subtotal = a + b", "total = subtotal + fee"]
}

test "three copies of a column make two formulas" {
  csv = table_of("a,b,c", 30, row => List.filled(3, "{noise(row, 0)}").join(","))
  expect formulas_in(csv) == ["b = a", "c = a"]
}

test "coefficients of any size are exact" {
  csv = table_of("x,y", 20, row => "1e{row},1.234567890123456789012345678901e{row}")
  expect formulas_in(csv) == ["y = 1.234567890123456789012345678901 * x"]
}

test "a formula is found though no row is complete" {
  csv = table_of("a,b,c,d,e,f", 120, row => {
    var cells = List.filled_by(6, column => "{noise(row, column)}")
    cells[5] = "{noise(row, 0) - 2 * noise(row, 1)}"
    cells[row % 6] = ""
    cells.join(",")
  })

  expect formulas_in(csv) == ["a = 2 * b + f"]
}

test "a sum that would hold if blanks were zeros isn't claimed" {
  csv = table_of("a,b,c,total", 60, row => {
    (a, b, c) = (noise(row, 0), noise(row, 1), noise(row, 2))
    if row % 2 == 0 { "{a},{b},,{a + b}" } else { "{a},,{c},{a + c}" }
  })

  expect formulas_in(csv) == ["total = a + b", "total = a + c"]
}

test "seven rows are enough for a sum, and five aren't" {
  rows = each(5, 7)
  csv = table_of(
    "a,b,c",
    rows,
    row => "{noise(row, 0)},{noise(row, 1)},{noise(row, 0) + noise(row, 1)}",
  )
  expect formulas_in(csv).size == Int(rows == 7)
}

fn noise_line(row: Int, columns: Int, most: Int) -> Text {
  List.filled_by(columns, column => "{noise(row, column, most)}").join(",")
}

test "noise has no formulas, even with more columns than rows, or with its rows repeated" {
  (distinct, copies) = each((8, 1), (4, 20), (30, 1))
  csv = table_of(
    "a,b,c,d,e,f,g,h,i,j",
    distinct * copies,
    row => noise_line(row % distinct, 10, 999),
  )
  expect formulas_in(csv).is_empty()
}

test "columns that are nearly always zero aren't called equal" {
  csv = table_of("a,b", 1000, row => {
    a = if row % 50 == 0 { noise(row, 0) } else { 0 }
    "{a},{if row % 250 == 0 { a } else if row % 50 == 1 { 7 } else { 0 }}"
  })

  expect formulas_in(csv).is_empty()
}

test "a formula between columns that are nearly always zero is found" {
  csv = table_of("id,refund,refund_tax", 1000, row => {
    refund = if row % 100 == 0 { 5 * noise(row, 0) } else { 0 }
    "{row},{refund},{refund / 5}"
  })

  expect formulas_in(csv) == ["refund_tax = 0.2 * refund"]
}

test "a product is found, with the rows that break it" {
  csv = table_of("price,quantity,fee,total", 60, row => {
    (price, quantity, fee) = (noise(row, 0), noise(row, 1, 9), noise(row, 2))
    "{price}e-2,{quantity},{fee}e-1,{price * quantity + 10 * fee + Int(row is 3 | 44)}e-2"
  })

  expect formulas_in(csv) == ["total = price * quantity + fee except [3, 44]"]
}

test "two products and a square are found" {
  csv = table_of("a,b,c,d,mixed,area", 60, row => {
    (a, b, c, d) = (noise(row, 0), noise(row, 1), noise(row, 2), noise(row, 3))
    "{a},{b},{c},{d},{a * b - 3 * c * d + 7},{a * a}"
  })

  expect formulas_in(csv) == ["mixed = a * b - 3 * c * d + 7", "area = a * a"]
}

test "a product isn't listed again with a sum multiplied out" {
  csv = table_of("a,b,sum,rate,scaled", 60, row => {
    (a, b, rate) = (noise(row, 0), noise(row, 1), noise(row, 2))
    "{a},{b},{a + b},{rate},{(a + b) * rate}"
  })

  expect formulas_in(csv) == ["sum = a + b", "scaled = sum * rate"]
}

test "a flag isn't reported as its own square, nor an amount as itself times its flag" {
  csv = table_of("flag,amount", 60, row => "{row % 2},{row % 2 * noise(row, 0)}")
  expect formulas_in(csv).is_empty()
}

test "a product with a column of two values isn't listed again, turned around" {
  csv = table_of("rate,net,tax,total", 100, row => {
    (net, percent) = (noise(row, 0), if row == 50 { 8 } else { [20, 5][row % 2] })
    "{percent}e-2,{net},{net * percent}e-2,{net * (100 + percent)}e-2"
  })

  expect formulas_in(csv) == ["tax = rate * net", "total = net + tax"]
}

test "a near-equality times a flag isn't passed off as a formula" {
  csv = table_of("net,tax,total,refund,paid,flag", 400, row => {
    (net, tax) = (noise(row, 0), noise(row, 1))
    refund = if row % 25 == 0 { noise(row, 2) } else { 0 }
    "{net},{tax},{net + tax},{refund},{net + tax - refund},{Int(row % 7 > 0)}"
  })

  expect formulas_in(csv) == ["total = net + tax", "paid = total - refund"]
}

test "a few rows of many flags have no formulas, though some always fit" {
  set_time_limit(180s)
  header = List.filled_by(24, column => "f{column}").join(",")
  expect formulas_in(table_of(header, 18, row => noise_line(row, 24, 2))).is_empty()
}

test "with enough rows, a formula among flags is found" {
  csv = table_of("a,b,both", 60, row => {
    (a, b) = (noise(row, 0, 2) - 1, noise(row, 1, 2) - 1)
    "{a},{b},{a * b}"
  })

  expect formulas_in(csv) == ["both = a * b"]
}

test "columns further left get their formulas first" {
  csv = table_of("a,b,c,total,refund,paid", 40, row => {
    (a, b, c, refund) = (noise(row, 0), noise(row, 1), noise(row, 2), noise(row, 3))
    "{a},{b},{c},{a + b + c},{refund},{a + b + c - refund}"
  })

  expect formulas_in(csv) == ["total = a + b + c", "paid = total - refund"]
}

type Coefficient = Int where -999 <= it <= 999 and it != 0
type Row = Int where 0 <= it < 60

test "a planted formula is found, with exactly the rows that were spoiled" (
  seed: u16,
  first: Coefficient,
  second: Coefficient,
  typos: [Row; 2],
  blanks: [Row; 6],
) {
  set_time_limit(120s)
  csv = table_of("a,b,c,y", 60, row => {
    (a, b, c) = (noise(row, seed), noise(row, Int(seed) + 1) - 500, noise(row, Int(seed) + 2))
    y = first * a * b + second * c + Int(typos.has(row))
    "{a},{b},{if blanks.has(row) { "" } else { "{c}" }},{y}e-2"
  })

  [listed] = discover(sheet_of(csv), [], Settings {}) else panic("expected one formula")
  spoiled = Set.of(typos.filter(row => not blanks.has(row)).map(row => Size(row))).keys().sorted()
  expect listed.relation
    == relation_of([(first, :product(0, 1)), (second, :column(2)), (-100, :column(3))])
  expect listed.finding.breaking == spoiled
  expect listed.finding.blanks == Set.of(blanks).size
  expect listed.finding.support == 60 - spoiled.size - listed.finding.blanks
}

test "a long formula among columns that are nearly always zero is found" {
  csv = table_of("price,returned,postage,fee,refund", 2000, row => {
    has_return = Int(row % 100 == 0)
    (price, returned) = (noise(row, 0), has_return * noise(row, 1, 9))
    (postage, fee) = (has_return * noise(row, 2), has_return * noise(row, 3))
    "{price},{returned},{postage},{fee},{price * returned + postage - fee}"
  })

  expect formulas_in(csv) == ["refund = price * returned + postage - fee"]
}

test "a subtotal that's seldom filled in doesn't hide the mistakes in the other rows" {
  csv = table_of("a,b,subtotal,fee,total", 200, row => {
    (a, b, fee) = (noise(row, 0), noise(row, 1), noise(row, 2))
    "{a},{b},{if row % 10 == 0 { "{a + b}" } else { "" }},{fee},{a + b + fee + Int(row is 7 | 33)}"
  })

  expect formulas_in(csv) == ["subtotal = a + b", "total = a + b + fee except [7, 33]"]
}

test "a few rows of flags have no formulas, however often they're repeated" {
  set_time_limit(180s)
  header = List.filled_by(8, column => "f{column}").join(",")
  expect formulas_in(table_of(header, 100, row => noise_line(row % 10, 8, 2))).is_empty()
}

test "a short price list keeps its formula when it's joined to many orders" {
  csv = table_of("order,cost,margin,price", 100, row => {
    (cost, margin) = (noise(row % 6, 0), noise(row % 6, 1))
    "{row},{cost},{margin},{cost + margin}"
  })

  expect formulas_in(csv) == ["price = cost + margin"]
}

test "a near miss that fits one other quantity isn't listed beside the real formula" {
  csv = table_of("price,qty,rate,total", 1000, row => {
    order = row + 1
    price = 100 + order * order % 1009
    qty = if order % 60 == 0 { 2 + order / 60 % 3 } else { 1 }
    tenths = if order % 53 == 0 { 1 + order % 3 } else { 0 }
    "{price},{qty},{tenths}e-1,{price * (10 * qty - tenths)}e-1"
  })

  expect formulas_in(csv) == ["total = price * qty - price * rate"]
}
