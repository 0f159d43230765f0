import ./examples { formulas_in, noise, relation_of, sheet_of, table_of }

fn rare(row: Int, every_nth: Int, column: Int) -> Int {
  if row % every_nth == column { noise(row, column) } else { 0 }
}

test "rare refunds are part of the formula, and only the real mistake breaks it" {
  csv = table_of("gross,refund,write_off,net", 400, row => {
    (gross, refund, write_off) = (noise(row, 0), rare(row, 50, 1), rare(row, 100, 2))
    "{gross},{refund},{write_off},{gross - refund - write_off + Int(row == 77)}"
  })

  expect formulas_in(csv) == ["gross = refund + write_off + net except [77]"]
}

test "another way to leave off the rare term isn't listed either" {
  csv = table_of("a,b,gross,refund,net", 400, row => {
    (a, b, refund) = (noise(row, 3), noise(row, 4), rare(row, 50, 1))
    "{a},{b},{a + b},{refund},{a + b - refund}"
  })

  expect formulas_in(csv) == ["gross = a + b", "net = gross - refund"]
}

test "a fee that's usually the same isn't mistaken for a constant" {
  csv = table_of("net,fee,total", 400, row => {
    fee = 5 + rare(row, 60, 1)
    "{noise(row, 0)},{fee},{noise(row, 0) + fee}"
  })

  expect formulas_in(csv) == ["total = net + fee"]
}

test "the missing term can be a product" {
  csv = table_of("price,rate,paid", 400, row => {
    (price, percent) = (noise(row, 0), rare(row, 70, 1) % 50)
    "{price},{percent}e-2,{price * (100 - percent)}e-2"
  })

  expect formulas_in(csv) == ["paid = price - price * rate"]
}

test "a column that stands out in one row doesn't excuse that row" {
  csv = table_of("a,odd,b", 100, row => {
    "{noise(row, 0)},{Int(row == 30)},{noise(row, 0) + 17 * Int(row == 30)}"
  })

  expect formulas_in(csv) == ["b = a except [30]"]
}

test "a few blanks in the rare column don't bring back the short formula for the whole file" {
  csv = table_of("net,fee,total", 400, row => {
    fee = rare(row, 50, 1)
    "{noise(row, 0)},{if row % 10 == 0 { "" } else { "{fee}" }},{noise(row, 0) + fee}"
  })

  expect formulas_in(csv) == ["total = net + fee", "total = net where fee is blank"]
}

test "a formula that gains a term waits for the simpler ones" {
  csv = table_of("a,b,c,total,refund,paid", 400, row => {
    (a, b, c, refund) = (noise(row, 3), noise(row, 4), noise(row, 5), rare(row, 100, 1))
    total = a + b + c
    "{a},{b},{c},{total + Int(row is 7 | 47)},{refund},{total - refund}"
  })

  expect formulas_in(csv)
    == ["total = a + b + c except [7, 47]", "paid = total - refund except [7, 47]"]
}

test "a known formula isn't listed again without a column that's zero wherever it can be tested" {
  csv = table_of("a,b,c,total,refund,paid", 100, row => {
    (a, b, c, refund) = (noise(row, 3), noise(row, 4), noise(row, 5), rare(row, 5, 1))
    "{if refund > 0 { "" } else { "{a}" }},{b},{c},{a + b + c},{refund},{a + b + c - refund}"
  })

  expect formulas_in(csv) == ["total = a + b + c", "paid = total - refund"]
}

test "a repaired formula isn't confirmed by the rows that produced either of its forms" {
  sheet = sheet_of(table_of("net,fee,total", 200, row => {
    fee = rare(row, 40, 9)
    "{noise(row, 0)},{if row == 1 { "" } else { "{fee}" }},{noise(row, 0) + fee}"
  }))

  relation = relation_of([(1, :column(0)), (-1, :column(2))])
  short = Proposal { relation, sample: [0, 1, 2, 3], break_rate: 0.0 }
  :replaced(longer) = examine.examine(sheet, short, sheet.all_rows(), Known(), Settings {})
    else panic("the fee mends every break")

  // Row 1's fee is blank, so another row takes its place. The last row gives the fee its weight.
  [0, 2, 3, substitute, mended] = longer.sample else panic("a row of the first sample is lost")
  expect substitute > 3 and rare(substitute, 40, 9) == 0 and rare(mended, 40, 9) > 0
  fit = judge.fit(sheet, longer, sheet.all_rows(), Settings {}) else panic("nothing breaks it")
  expect fit.listed(sheet, scope: none)?.finding.confirming == 199 - 5
}

test "two flags that happen to meet in two mistaken rows don't excuse those rows" {
  csv = table_of("a,b,first_flag,second_flag", 200, row => {
    first = Int(row % 10 == 1 or row is 0 | 30)
    second = Int(row % 10 == 2 or row is 0 | 30)
    "{noise(row, 0)},{100 * noise(row, 0) + Int(row % 30 == 0)}e-2,{first},{second}"
  })

  expect formulas_in(csv) == ["b = a except [0, 30, 60, 90, 120, 150, 180]"]
}

test "two refunds that match their errors are enough for a term" {
  csv = table_of("gross,refund,net", 60, row => {
    "{noise(row, 0)},{rare(row, 30, 1)},{noise(row, 0) - rare(row, 30, 1) + Int(row == 7)}"
  })

  expect formulas_in(csv) == ["gross = refund + net except [7]"]
}

test "a quantity that's nearly always 1 is still a factor" {
  csv = table_of("price,quantity,total", 400, row => {
    (price, quantity) = (noise(row, 0), 1 + rare(row, 25, 1) % 30)
    "{price},{quantity},{price * quantity + Int(row == 77)}"
  })

  expect formulas_in(csv) == ["total = price * quantity except [77]"]
}

test "a factor that only one row shows at work doesn't excuse that row" {
  csv = table_of("a,odd,b", 100, row => {
    factor = if row == 30 { 7 } else { 1 }
    "{noise(row, 0)},{factor},{noise(row, 0) * factor}"
  })

  expect formulas_in(csv) == ["b = a except [30]"]
}

test "a rare rate is found on a sum of columns that the short formula doesn't have" {
  csv = table_of("net,goods,freight,duty,total", 400, row => {
    (net, goods, freight, duty) = (noise(row, 0), noise(row, 2), noise(row, 3), rare(row, 25, 1))
    "{net},{goods},{freight},{duty},{net + duty * (goods + freight) + Int(row == 77)}"
  })

  expect formulas_in(csv) == ["total = goods * duty + freight * duty + net except [77]"]
}

test "two rare terms that always come together are both part of the formula" {
  csv = table_of("net,fee,fine,total", 400, row => {
    (net, fee) = (noise(row, 0), rare(row, 25, 1))
    fine = if fee == 0 { 0 } else { noise(row, 2) }
    "{net},{fee},{fine},{net + fee + fine}"
  })

  expect formulas_in(csv) == ["total = net + fee + fine"]
}

test "a quantity that's nearly always 1 is a factor, even if free items come in any number" {
  csv = table_of("price,quantity,total", 400, row => {
    is_free = row % 7 == 3
    price = if is_free { 0 } else { noise(row, 0) }
    quantity = 1 + (if is_free { row % 2 } else { rare(row, 25, 1) % 30 })
    "{price},{quantity},{price * quantity}"
  })

  expect formulas_in(csv) == ["total = price * quantity"]
}

test "a rate that's usually blank, and often 1, still gets its formula" {
  csv = table_of("amount,rate,paid", 400, row => {
    rate = 1 + rare(row, 25, 1)
    "{noise(row, 0)},{if row % 25 is 1 | 2 | 3 { "{rate}" } else { "" }},{noise(row, 0) * rate}"
  })

  expect formulas_in(csv).has("paid = amount * rate")
}

test "an unrelated flag isn't made a factor of a difference that's nearly always zero" {
  csv = table_of("total,refund,paid,flag", 1000, row => {
    (total, refund) = (noise(row, 0), rare(row, 50, 1))
    mistake = if row % 100 == 7 { noise(row, 2) } else { 0 }
    flag = Int(row % 50 == 1 and row > 1 or row % 50 != 1 and noise(row, 3, 3) > 1)
    "{total + mistake},{refund},{total - refund},{flag}"
  })

  mistakes = List.filled_by(10, at => 100 * at + 7)
  expect formulas_in(csv) == ["total = refund + paid except {mistakes}"]
}

test "a formula of columns that are usually zero keeps its breaks beside an unrelated formula" {
  csv = table_of("net,tax,total,refund,fee,credit", 500, row => {
    (net, tax, refund) = (noise(row, 0), noise(row, 1), rare(row, 5, 4))
    fee = if refund == 0 { 0 } else { noise(row, 2) }
    mistake = if row % 50 == 0 { row + 1 } else { 0 }
    "{net},{tax},{net + tax},{refund},{fee},{refund + fee + mistake}"
  })

  mistakes = List.filled_by(10, at => 50 * at)
  expect formulas_in(csv) == ["total = net + tax", "credit = refund + fee except {mistakes}"]
}

test "a rare product keeps its breaks beside a column that was worked out from it" {
  csv = table_of("price,returned,credit,credit_tax", 500, row => {
    (price, returned) = (noise(row, 0), rare(row, 5, 4))
    credit = price * returned + if row % 50 == 0 { row + 1 } else { 0 }
    "{price},{returned},{credit},{2 * credit}e-1"
  })

  mistakes = List.filled_by(10, at => 50 * at)
  expect formulas_in(csv)
    == ["credit = price * returned except {mistakes}", "credit_tax = 0.2 * credit"]
}

test "a rare rate is moved to the column that it really multiplies" {
  sheet = sheet_of(table_of("price,gross,rate,total", 600, row => {
    price = noise(row, 0)
    gross = price * if row % 50 == 1 { 2 + row % 3 } else { 1 }
    "{price},{gross},{rare(row, 10, 1)},{gross + gross * rare(row, 10, 1)}"
  }))

  relation = relation_of([(1, :column(1)), (1, :product(0, 2)), (-1, :column(3))])
  near = Proposal { relation, sample: [0, 2, 11, 21, 31], break_rate: 0.0 }
  expect examine.examine(sheet, near, sheet.all_rows(), Known(), Settings {}) is :replaced(real)
    and real.relation == relation_of([(1, :column(1)), (1, :product(1, 2)), (-1, :column(3))])
}
