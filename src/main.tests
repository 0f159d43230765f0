// These tests run the real main on a simulated machine.
import server/scenarios { CommandResult, run_command }
import ./examples { noise, table_of }

const nothing_found = """
  No formulas were found.
  To look further, try --terms, --tolerance, --by, --effort or --decimal-comma (see --help).

  """

fn with_file(contents: Str, scene: fn()) {
  scenarios.run(main, autostart: false, files: [("in.csv", contents)], scene)
}

test "the summary says what was read, from a file or standard input" with scenarios {
  csv = "name,x\na,1\nb,oops\nc,3\n"
  expected = """
    Read 3 rows, with 1 numeric column.
    Not numeric: name.
    Text counts as blank in 1 cell of x, from line 3.

    No formulas were found.
    To look further, try --terms, --tolerance, --by, --effort or --decimal-comma (see --help).

    """
  with_file(csv, () => {
    expect run_command("in.csv") == CommandResult { stdout: expected }
    expect run_command("-", input: csv) == CommandResult { stdout: expected }
  })
}

test "input that can't be read exits with 2" with scenarios {
  with_file("a,b\n1,2\n3,4,5\n", () => {
    expect run_command("x")
      == CommandResult { exit_code: 2, stderr: "formulas: \"x\": no such file or folder\n" }
    expect run_command("in.csv") == CommandResult {
      exit_code: 2,
      stderr: "formulas: in.csv: line 3 has 3 cells, but the header has 2\n",
    }

    expect run_command("").exit_code == 2
  })
}

// An order's total is its net plus 20% tax. Two totals are wrong, and one tax is missing.
fn orders() -> Text {
  table_of("id,net,tax,total,currency", 40, row => {
    net = 5 * noise(row, 0)
    tax = if row == 4 { "" } else { "{net / 5}" }
    "{row},{net},{tax},{net + net / 5}{if row is 7 | 20 { ".01" } else { "" }},978"
  })
}

test "the report has the formulas, their support and the rows that break them" with scenarios {
  expected = """
    Read 40 rows, with 5 numeric columns.
    Left out for never changing: currency.

    1. tax = 0.2 * net
       Supported by 39 rows (34 beyond its sample), broken by 0, blank in 1.

    2. total = 1.2 * net
       Supported by 38 rows (33 beyond its sample), broken by 2.
         line 9: total is 1302.01, but the formula gives 1302
         line 22: total is 5640.01, but the formula gives 5640

    """
  with_file(orders(), () => {
    expect run_command("in.csv") == CommandResult { stdout: expected }
  })
}

test "options set the tolerance, and how many rows are shown" with scenarios {
  with_file(orders(), () => {
    expect not run_command("in.csv --tolerance 0").stdout.contains("total")
    short = run_command("in.csv --show 1").stdout
    expect short.contains("line 9:") and not short.contains("line 22:")
    expect short.contains("broken by 2") and short.contains("and 1 more, which --all lists")
    expect run_command("in.csv --show 1 --all").stdout.contains("line 22:")
    expect run_command("in.csv {each("--tolerance 21", "--terms 0", "--effort 0")}").exit_code == 2
  })
}

test "a split is reported with its counts in the rest of the file" with scenarios {
  csv = table_of("region,shop,net,tax", 40, row => {
    (region, percent) = [("EU", 20), ("New York", 4)][row % 2]
    "{region},s{row % 3},{noise(row, 0)},{noise(row, 0) * percent}e-2"
  })

  expected = """
    Read 40 rows, with 2 numeric columns.
    Not numeric: region, shop.
    Tried splitting by: region, shop.

    1. tax = 0.2 * net where region is EU
       Supported by 20 rows (15 beyond its sample), broken by 0.
       In the rest of the file, supported by 0 and broken by 20.

    2. tax = 0.04 * net where region is "New York"
       Supported by 20 rows (15 beyond its sample), broken by 0.
       In the rest of the file, supported by 0 and broken by 20.

    """
  with_file(csv, () => {
    expect run_command("in.csv") == CommandResult { stdout: expected }
    expect run_command("in.csv --by shop").stdout.ends_with(nothing_found)
    expect run_command("in.csv --by city")
      == CommandResult { exit_code: 2, stderr: "formulas: in.csv: no column is named city\n" }
  })
}

test "breaks that a small group's formula accounts for come after the others" with scenarios {
  csv = table_of("region,net,tax", 300, row => {
    (region, percent) = if row < 10 { ("CH", 8) } else { ("EU", 20) }
    "{region},{100 * (row + 1)},{(row + 1) * percent + Int(row == 200)}"
  })

  expected = """
    Read 300 rows, with 2 numeric columns.
    Not numeric: region.
    Tried splitting by: region.

    1. tax = 0.2 * net
       Supported by 289 rows (284 beyond its sample), broken by 11.
       Another formula accounts for 10 of the breaks.
         line 202: tax is 4021, but the formula gives 4020
         line 2: tax is 8, but the formula gives 20 (see 2)
         and 9 more, which --all lists

    2. tax = 0.08 * net where region is CH
       Supported by 10 rows (5 beyond its sample), broken by 0.
       In the rest of the file, supported by 0 and broken by 290.

    """
  with_file(csv, () => {
    expect run_command("in.csv --show 2") == CommandResult { stdout: expected }
  })
}

test "where a column is left blank for nothing, there's a formula with it and one without"
    with scenarios {
  csv = table_of("net,fee,total", 300, row => {
    fee = if row % 25 == 0 { noise(row, 1) } else { 0 }
    "{noise(row, 0)},{if fee == 0 { "" } else { "{fee}" }},{noise(row, 0) + fee}"
  })

  expected = """
    Read 300 rows, with 3 numeric columns.

    1. total = net
       Supported by 288 rows (283 beyond its sample), broken by 12.
       Another formula accounts for 12 of the breaks.
         and 12 more, which --all lists

    2. total = net + fee
       Supported by 12 rows (6 beyond its sample), broken by 0, blank in 288.

    """
  with_file(csv, () => {
    expect run_command("in.csv --show 0") == CommandResult { stdout: expected }
  })
}

test "a decimal comma is read only when it's asked for" with scenarios {
  csv = table_of("x;y", 20, row => "{noise(row, 0)},5;{2 * noise(row, 0) + 1},0")
  with_file(csv, () => {
    expect run_command("in.csv").stdout.contains("Not numeric: x, y.")
    expect run_command("in.csv --decimal-comma").stdout.contains("1. y = 2 * x\n")
  })
}

test "--terms limits the length of a formula" with scenarios {
  csv = table_of("a,b,c", 20, row => "{noise(row, 0)},{row},{noise(row, 0) + row}")
  with_file(csv, () => {
    expect run_command("in.csv --terms 1").stdout.ends_with(nothing_found)
    expect run_command("in.csv --terms 2").stdout.contains("1. c = a + b\n")
  })
}

test "a wrong tax isn't excused by the total that was added up from it" with scenarios {
  csv = table_of("net,tax,total", 200, row => {
    (net, tax) = (5 * noise(row, 0), noise(row, 0) + if row % 20 == 0 { noise(row, 1) } else { 0 })
    "{net},{tax},{net + tax}"
  })

  with_file(csv, () => {
    report = run_command("in.csv").stdout
    expect report.contains("1. tax = 0.2 * net\n") and report.contains("2. total = net + tax\n")
    expect report.contains("broken by 10.\n     line 2: ") and not report.contains("(see ")
  })
}

test "a column that's usually blank accounts for breaks, even if it's more often 0" with scenarios {
  csv = table_of("net,fee,total", 300, row => {
    fee = if row % 30 == 0 { noise(row, 1) } else { 0 }
    "{noise(row, 0)},{if row % 5 == 0 { "{fee}" } else { "" }},{noise(row, 0) + fee}"
  })

  with_file(csv, () => {
    expect run_command("in.csv").stdout.contains("by 10.\n   Another formula accounts for 10 of")
  })
}

// One subtotal in five is blank. Three of those totals are wrong, and so is one other.
fn subtotals() -> Text {
  table_of("a,b,subtotal,fee,total", 100, row => {
    is_wrong = row is 9 | 29 | 49 | 70
    (a, b, fee) = if is_wrong {
      (254, 337, 741 + row)
    } else {
      (noise(row, 0), noise(row, 1), noise(row, 2))
    }

    subtotal = if row % 5 == 4 { "" } else { "{a + b}" }
    "{a},{b},{subtotal},{fee},{a + b + fee + 1000 * Int(is_wrong)}"
  })
}

test "a wrong total is pointed out after the breaks, though its subtotal is blank" with scenarios {
  first = """
    Read 100 rows, with 5 numeric columns.

    1. subtotal = a + b
       Supported by 80 rows (74 beyond its sample), broken by 0, blank in 20.

    2. total = subtotal + fee
       Supported by 79 rows (73 beyond its sample), broken by 1, blank in 20.
         line 72: total is 2402, but the formula gives 1402
         line 11: total is 2341, but the formula gives 1341, taking subtotal from formula 1

    """
  rest = [
    "     line 31: total is 2361, but the formula gives 1361, taking subtotal from formula 1\n",
    "     line 51: total is 2381, but the formula gives 1381, taking subtotal from formula 1\n",
  ]
  with_file(subtotals(), () => {
    expect run_command("in.csv") == CommandResult { stdout: first + rest.join("") }
    expect run_command("in.csv --show 4").stdout == first + rest.join("")
    expect run_command("in.csv --show 2").stdout == first + "     and 2 more, which --all lists\n"
  })
}

test "a year's total of twelve months gets a hint that leads to it" with scenarios {
  set_time_limit(120s)
  months = List.filled_by(12, month => "m{month + 1}")
  csv = table_of("{months.join(",")},year", 60, row => {
    amounts = List.filled_by(12, month => noise(row, month, 9999))
    "{amounts.map(amount => "{amount}").join(",")},{amounts.sum()}"
  })

  with_file(csv, () => {
    expect run_command("in.csv")
      == CommandResult { stdout: "Read 60 rows, with 13 numeric columns.\n\n{nothing_found}" }
    expect run_command("in.csv --terms 12").stdout.contains("1. year = {months.join(" + ")}\n")
  })
}
