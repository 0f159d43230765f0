import big

fn read(text: Str) -> Sheet { read_sheet(copy text.bytes) }

fn large(digits: Str) -> Cell {
  :large(Box.of(big.Integer.parse_decimal(digits) else panic("these are digits")))
}

test "a column's numbers share one unit" {
  column = read("x\n12.5\n-0.125\n 3 \n+.5\n2e3\n1E-2\n").columns[0]
  expect column.places == 3
  expect column.cells
    == [:small(12_500), :small(-125), :small(3000), :small(500), :small(2_000_000), :small(10)]
}

test "no digit of a long number is lost" {
  column = read("x\n-123456789012345678901234567890.1\n922337203685477580.7\n1e20\n").columns[0]
  expect column.cells[0] == large("-1234567890123456789012345678901")
  expect column.cells[1] == :small(Int.max_value())
  expect column.cells[2] == large("1000000000000000000000")
}

test "any decimal reads back as it was written" (units: Int, places: u8) {
  digits = "{units}".trim_prefix("-").pad_start(Int(places) + 1, '0')
  point = digits.size - Int(places)
  sign = if units < 0 { "-" } else { "" }
  column = read("x\n{sign}{digits[..point]}.{digits[point..]}\n").columns[0]
  expect column.places == places and column.cells == [:small(units)]
}

type Shift = Int where -30 <= it <= 30

// The proofs are about one cell. This checks that each one gets to its own row and column.
test "each cell of a table keeps its value" (
  rows: List<[(Int, Shift)?; 2]>,
  has_decimal_comma: Bool,
) {
  point = if has_decimal_comma { "," } else { "." }
  var text = "a;note;b\n0;x;0\n"
  for row in rows {
    cells =
      row.map(cell => if cell is some((digits, shift)) { "{digits}{point}0e{shift}" } else { "" })
    text.add("{cells[0]};\"x;\ny\";\"{cells[1]}\"\n")
  }

  columns = read_sheet(text.into_bytes(), Options { has_decimal_comma }).columns
  expect columns.map(column => column.cells.size) == [rows.size + 1, rows.size + 1]
  for at, column in columns {
    for index, row in rows {
      units = row[at].map(((digits, shift)) => {
        big.Integer.from_int(10).pow(Size(column.places + shift)).mul_int(digits)
      })

      expect column.cells[index + 1] == (units.map(each => Cell.of(each)) else Cell.blank)
    }
  }
}

test "a missing value is a blank, and never a zero" {
  column = read(
    "id,x\n1,0\n2,{each("", " ", "NA", "n/a", "NULL", "NaN", "-", "#N/A", "None", `\N`)}\n"
  ).columns[1]
  expect column.cells == [:small(0), :blank] and column.strays.is_empty()
}

test "text among numbers is a blank, and is noted" {
  column = read("x\n1\n{each("oops", "$5", "1 000", "inf", "1e999999999")}\n3\n").columns[0]
  expect column.cells == [:small(1), :blank, :small(3)]
  expect column.strays.map(stray => stray.row) == [1]
}

test "a column that's mostly text, or empty, isn't numeric" {
  expect read("a,b,c\nx,1,\ny,2,\n3,3,\n").columns.map(column => column.name) == ["b"]
  expect read("a,b\nx,1\n2,2\n").other_names == ["a"]
}

test "a row keeps the line that it starts on" {
  expect read("\u{feff}note,x\r\n\"two\nlines\",1\r\n\r\nb,2\r\n").lines == [2, 5]
}

test "the separator is found" {
  separator = each(",", ";", "\t", "|")
  expect read("a{separator}b\n1{separator}2\n").columns.size == 2
}

test "with a decimal comma, a point isn't misread" {
  table = read_sheet(copy "a;b\n1,5;1\n2;1\n1.500;1\n".bytes, Options { has_decimal_comma: true })
  expect table.columns[0].cells == [:small(15), :small(20), :blank]
}

test "a number isn't split at its decimal comma" {
  text: Str = each(
    "net, EUR;tax, EUR\n1,5;2,5\n1,5;2,5\n1,5;2,5\n",
    "a;note;b\n1,5;\"x\ny\";\"2,5\"\n1,5;\"x\ny\";\"2,5\"\n1,5;\"x\ny\";\"2,5\"\n",
    "a;b,c\n\"1,5\",\"2,5\"\n\"1,5\",\"2,5\"\n\"1,5\",\"2,5\"\n",
  )
  columns = read_sheet(copy text.bytes, Options { has_decimal_comma: true }).columns
  expect columns.map(column => column.cells[0]) == [:small(15), :small(25)]
}

test "names are distinct and safe to print" {
  names = read("a,a,, b ,\u{1b}c\n1,2,3,4,5\n").columns.map(column => column.name)
  expect names == ["a#1", "a#2", "#3", "b", "\u{fffd}c"]
}

expect read_sheet(['c', 'a', 'f', 0xe9, '\n', '1']).columns[0].name == "café"
expect read("") fails Unreadable { message: "it's empty" }
expect read("a,b\n1,2\n3\n") fails Unreadable { message: "line 3 has 1 cell, but the header has 2" }
expect read("a,b\n\"1,2\n") fails Unreadable { .. }
expect read("a\u{0},\u{0}") fails Unreadable { .. }

test "no two columns get the same name" {
  choices = ["a", "a#1", "a#2", "a#1#3", "", "#1"]
  header = List.filled_by(4, _ => choices[each(0..6)]).join(",")
  expect Set.of(read("{header}\n1,2,3,4\n").columns.map(column => column.name)).size == 4
}

test "a byte-order mark is no part of the first name, even in a file that isn't all UTF-8" {
  bytes = concat(["\u{feff}{each("a", `"a"`)},note\n1,caf", [each(u8('e'), 0xe9)]])
  expect read_sheet(bytes).columns[0].name == "a"
}

test "a semicolon file isn't cut at the commas in its names and numbers" {
  sheet = read("net, EUR;tax, EUR;total, EUR\n15,01;9,25;24,26\n57,57;7,03;64,60\n")
  expect sheet.other_names == ["net, EUR", "tax, EUR", "total, EUR"] and sheet.columns.is_empty()
}

test "semicolons separate the cells, however many commas the names and the cells have" {
  names = List.filled_by(each(2, 3), at => "c{at}" + ", x".repeat(each(0..3)))
  row = names.map(_ => "n" + ",5".repeat(each(0..3))).join(";")
  expect read("{names.join(";")}\n{row}\n{row}\n").other_names == names
}

test "commas separate the cells if the semicolons don't fit, or are in quotes" {
  text: Str = each("a;b,c\n1,2\n", "a,c\n1;1,2\n", "a;b,c\n1;1;1,2\n", "\"a;b\",c\n\"1;1\",2\n")
  expect read(text).columns.last()?.name == "c"
}
