import ./examples { sheet_of, table_of }
import ./reading

fn described(found: [Category]) -> List<Text> {
  found.map(category => "{category.name}: {category.groups.map(group => group.label).join("|")}")
}

fn shops() -> Text {
  table_of("name,region,code,id,country", 60, row => {
    "shop {row},{["NA", " EU", "EU", ""][row % 4]},{["10", "2", "2.0", ""][row % 4]},{row},FR"
  })
}

test "a column with a few values is a category, whether they're words or numbers" {
  found = categories(sheet_of(shops()), [])
  expect described(found) == ["region: |EU|NA", "code: 2|10|"]
  expect found[0].groups[1].rows
    == List.filled_by(60, row => Size(row)).filter(row => row % 4 is 1 | 2)
}

test "a named column is a category however many values it has, and no other is" {
  names: List<Text> = ["name", "id"]
  csv = shops() + "shop 0,EU,2,0,FR\n".repeat(5)
  sheet = reading.read_sheet(copy csv.bytes, reading.Options { categories: names })
  expect categories(sheet, names).map(category => category.groups.size) == [60, 60]
  expect categories(sheet, ["nmae"]) fails UnknownColumn { name: "nmae" }
}

test "a category has at most 50 words, or 10 numbers" {
  csv = table_of("w50,w51,n10,n11", 400, row => "w{row % 50},w{row % 51},{row % 10},{row % 11}")
  expect categories(sheet_of(csv), []).map(category => category.name) == ["w50", "n10"]
}
