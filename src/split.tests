import ./examples { formulas_in, noise, table_of }

// Each region has a tax rate, in percent.
fn taxed(rows: Int, region_of: fn(Int) -> (Text, Int)) -> Text {
  table_of("region,net,tax", rows, row => {
    (region, percent) = region_of(row)
    "{region},{noise(row, 0)},{noise(row, 0) * percent + Int(row == 13)}e-2"
  })
}

test "each group gets its own formula, and groups that agree share one" {
  csv = taxed(90, row => [("EU", 20), ("CA", 5), ("UK", 20)][row % 3])
  expect formulas_in(csv) == [
    "tax = 0.05 * net where region is CA except [13]",
    "tax = 0.2 * net where region is EU or UK",
  ]
}

test "a numeric code is a category too, and so is a blank" {
  csv = taxed(90, row => [("1", 20), ("", 5)][row % 2])
  expect formulas_in(csv)
    == ["tax = 0.2 * net where region is 1", "tax = 0.05 * net where region is blank except [13]"]
}

test "a group that's too small to confirm a formula can share one, but gets none of its own" {
  csv = taxed(60, row => if row < 2 {
    ("MC", 20)
  } else if row < 5 {
    ("CH", 8)
  } else {
    [("EU", 20), ("CA", 5)][row % 2]
  })

  expect formulas_in(csv) == [
    "tax = 0.05 * net where region is CA except [13]",
    "tax = 0.2 * net where region is EU or MC",
  ]
}

test "a formula of the whole file isn't repeated for its groups" {
  csv = table_of("region,rate,net,tax", 90, row => {
    rate = [20, 5, 8][row % 3]
    "r{rate},{rate}e-2,{noise(row, 0)},{noise(row, 0) * rate}e-2"
  })

  expect formulas_in(csv) == ["tax = rate * net"]
}

test "a formula that holds here and there by chance isn't pinned on a group" {
  one_in = each(2, 8)
  csv = table_of("shop,a,b", 450, row => {
    "s{row % 50},{noise(row, 0)},{noise(row, if noise(row, 2, one_in) == 1 { 1 } else { 0 })}"
  })

  expect formulas_in(csv).is_empty()
}

test "a region's formula isn't repeated for its cities" {
  csv = table_of("city,region,net,tax", 120, row => {
    "c{row % 6},{["north", "south"][row % 2]},{noise(row, 0)},{noise(row, 0) * [20, 5][row % 2]}e-2"
  })

  expect formulas_in(csv)
    == ["tax = 0.2 * net where region is north", "tax = 0.05 * net where region is south"]
}

test "two categories can each explain a column of their own" {
  csv = table_of("region,plan,net,tax,fee", 120, row => {
    (net, region, plan) = (noise(row, 0), row % 2, row / 2 % 2)
    "r{region},p{plan},{net},{net * [20, 5][region]}e-2,{net * [3, 1][plan]}e-2"
  })

  expect formulas_in(csv) == [
    "tax = 0.2 * net where region is r0",
    "tax = 0.05 * net where region is r1",
    "fee = 0.03 * net where plan is p0",
    "fee = 0.01 * net where plan is p1",
  ]
}

test "a product of three columns is split by just one of them" {
  csv = table_of("price,quantity,days,total", 200, row => {
    (price, quantity, days) = (noise(row, 0), 1 + noise(row, 1, 6), [7, 30][row % 2])
    "{price},{quantity},{days},{price * quantity * days}"
  })

  expect formulas_in(csv) == [
    "total = 7 * price * quantity where days is 7",
    "total = 30 * price * quantity where days is 30",
  ]
}

test "a group where the column is fixed gets that as its formula" {
  csv = taxed(120, row => [("EU", 20), ("US", 0), ("HK", 0)][row % 3])
  expect formulas_in(csv)
    == ["tax = 0.2 * net where region is EU", "tax = 0 where region is HK or US except [13]"]
}

test "a column that's only looked up by its category isn't a formula" {
  csv = table_of("region,fee,net", 90, row => "r{row % 3},{row % 3 * 5},{noise(row, 0)}")
  expect formulas_in(csv).is_empty()
}

test "a column that's a little rarer in one group still has its formulas there" {
  csv = table_of("region,fee,fee_tax", 1200, row => {
    fee = if row / 2 % [24, 12][row % 2] == 0 { noise(row, 0) } else { 0 }
    "r{row % 2},{fee},{fee * [20, 5][row % 2]}e-2"
  })

  expect formulas_in(csv)
    == ["fee_tax = 0.2 * fee where region is r0", "fee_tax = 0.05 * fee where region is r1"]
}

test "what follows from two formulas isn't listed for a group in which both fail" {
  csv = table_of("kind,a,b,c", 300, row => {
    base = noise(row, Int(row < 12))
    "k{Int(row < 12)},{noise(row, 0)},{base + 1},{2 * base}"
  })

  group = List.filled_by(12, row => row)
  expect formulas_in(csv) == ["b = a + 1 except {group}", "c = 2 * a except {group}"]
}

test "a code's formulas aren't listed again with the code as a term" {
  csv = table_of("kind,code,x,z,y", 120, row => {
    (code, x, z) = (row % 4, noise(row, 0), noise(row, 1))
    "k{code / 2},{code},{x},{z},{[x, x + 1, z, noise(row, 2)][code]}"
  })

  expect formulas_in(csv)
    == ["y = x where code is 0", "y = x + 1 where code is 1", "y = z where code is 2"]
}

test "a code that's a word among numbers is a group of its own, and isn't called blank" {
  csv = taxed(90, row => [("X", 8), ("1", 20), ("2", 20)][row % 3])
  expect formulas_in(csv)
    == ["tax = 0.2 * net where region is 1 or 2 except [13]", "tax = 0.08 * net where region is X"]
}

test "what follows from two formulas isn't listed for a group, even where it stands out" {
  csv = table_of("kind,a,b,c", 600, row => {
    kind = if row < 12 { 1 } else if row < 24 { 2 } else { 0 }
    (a, base) = (noise(row, 0), noise(row, Int(kind == 1)))
    "k{kind},{a},{base + 1},{if kind == 2 { noise(row, 2) } else { 2 * base }}"
  })

  expect not formulas_in(csv).any(text => text.contains(" where "))
}

test "what's left of a formula where a column is blank doesn't blame the other groups" {
  csv = table_of("price,qty,rate,total", 600, row => {
    price = noise(row, 0)
    qty = if row % 30 == 0 { 1 + noise(row, 1, 9) } else { 1 }
    tenths = if row % 30 == 1 { noise(row, 2, 5) } else { 0 }
    written = if row % 30 == 2 { "" } else { "{qty}" }
    "{price},{written},{tenths}e-1,{price * (10 * qty - tenths)}e-1"
  })

  expect formulas_in(csv)
    == ["total = price * qty - price * rate", "total = price where qty is blank"]
}
