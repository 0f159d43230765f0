import ./category { categories }
import ./discover { discover }
import ./entries { arrange }
import ./examples { noise, sheet_of, table_of }
import ./settings { Settings }

fn mismatches_in(csv: Str) -> List<Text> {
  sheet = sheet_of(csv)
  listed = arrange(sheet, discover(sheet, categories(sheet, []), Settings {}))
  listed.flat_map(entry => mismatches(sheet, listed, entry)).map(found => {
    "{found.recorded.text()} for {found.expected.text()} by {listed[found.source].equation(sheet)}"
  })
}

test "only one blank is filled, in one step, and never with zero" {
  csv = table_of("a,b,sub,c,net,d,total", 40, row => {
    (a, b, c, d) = (noise(row, 0), noise(row, 1), noise(row, 2), noise(row, 3))
    "{a},{b},{a + b},{c},{a + b + c},{d},{a + b + c + d}"
  })

  expect mismatches_in(csv + "1,2,3,4,,5,99\n") == ["99 for 12 by net = sub + c"]
  row = each("1,2,3,4,,5,12", "1,2,3,4,,5,", "1,2,3,4,,,99", "1,2,3,,,5,99", "1,2,,4,,5,99")
  expect mismatches_in("{csv}{row}\n").is_empty()
}

test "a value that no decimal can hold is used exactly, even in a square" {
  csv = table_of("a,b,side,area", 40, row => {
    (a, b) = (noise(row, 0), noise(row, 1))
    "{3 * a},{b},{a * b},{a * b * a * b}"
  })

  expect mismatches_in(csv + "1,2,,0.44\n") == ["0.44 for 4/9 by side = 1/3 * a * b"]
}

test "the value comes from the formula of the row's own group" {
  csv = table_of("region,net,tax,fee,due", 60, row => {
    (region, percent) = [("EU", 20), ("US", 4)][row % 2]
    (net, fee) = (noise(row, 0), noise(row, 1))
    "{region},{100 * net},{net * percent},{fee},{net * percent + fee}"
  })

  expect mismatches_in(csv + "EU,100,,1,21\nUS,100,,1,21\nCH,100,,1,21\n")
    == ["21 for 5 by tax = 0.04 * net where region is US"]
}

test "the first formula with no blank on its right gives the value" {
  csv = table_of("a,b,c,sub,fee,total", 60, row => {
    (a, other, fee) = (noise(row, 0), noise(row, 1), noise(row, 2))
    either = if row % 3 == 0 { "{other}," } else { ",{other}" }
    "{a},{either},{a + other},{fee},{a + other + fee}"
  })

  expect mismatches_in(csv + "1,2,3,,10,13\n1,2,3,,10,14\n1,,3,,10,13\n")
    == ["14 for 13 by sub = a + b", "13 for 14 by sub = a + c"]
}
