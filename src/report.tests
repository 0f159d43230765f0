import ./category { categories }
import ./discover { discover }
import ./examples { table_of }
import ./reading
import ./settings { Settings }

table Awkward | text: Str {
  blank       | ""
  zero        | "0"
  one         | "1"
  minus       | "-1.5"
  word        | "x"
  tiny        | "1e-40"
  lowest      | "-9223372036854775808"
  prime       | "2305843009213693951"
}

fn report_on(take bytes: List<u8>) -> Text? {
  sheet = reading.read_sheet(bytes) catch _ { return none }
  found = categories(sheet, [])
  write(sheet, found, discover(sheet, found, Settings {}), 10)
}

test "any table of awkward cells gets a report" (rows: List<[Awkward; 2]>) {
  set_time_limit(120s)

  // The third column is a copy of the first, so that there's often a formula to find.
  csv = table_of(
    "a,b,c",
    rows.size,
    at => "{rows[at][0].text},{rows[at][1].text},{rows[at][0].text}",
  )
  expect report_on(csv.into_bytes()) is some(text)
    and text.starts_with("Read {rows.size.with_noun("row")}")
}

test "a damaged file is reported on or refused, without a crash" (position: u16, byte: u8?) {
  set_time_limit(120s)
  var bytes = table_of("kind,x,y", 12, row => "\"k{row % 2}\",{row}.5,{2 * row + 1}e0").into_bytes()
  at = Int(position) % bytes.size
  if byte is some(new) { bytes[at] = new } else { bytes.truncate(at) }
  _ = report_on(bytes)
}
