// Turns the bytes of a CSV file into a Sheet.
import csv
import printf
import ./category { max_labels }
import ./field
import ./formula { true_units }
import ./sheet { Cell, Column, Labels, Sheet, Stray }

const separators: List<csv.Separator> = [';', '\t', '|', ',']

pub data Options {
  has_decimal_comma: Bool = false,
  categories: List<Text> = [],  // The columns that the user chose to split by, if any.
}

pub data Unreadable { message: Text }

// What the first pass over the file learns about a column.
data Survey { numbers: Int = 0, texts: Int = 0, places: Size = 0 }

fn Survey.add(edit self, cell: Str) {
  match field.parse(cell) {
    :blank => {}
    :text => @texts += 1
    :number(number) => {
      @numbers += 1
      @places = max(@places, field.places(number))
    }
  }
}

fn Survey.is_numeric(self) -> Bool { @numbers > @texts }

pub fn read_sheet(take bytes: List<u8>, options: Options = Options {}) -> Sheet {
  if bytes.has(0) { fail Unreadable { message: "it isn't a CSV file in UTF-8" } }
  parse(decode(bytes), options) catch csv.ParseError(e) { fail Unreadable { message: "{e}" } }
}

// Old exports are often in Latin-1, which any bytes can be read as.
fn decode(take bytes: List<u8>) -> Text {
  if bytes.utf8() is not none { return bytes.into_text() else panic("it's UTF-8") }
  unmarked = bytes.strip_prefix("\u{feff}") else bytes[..]  // A byte-order mark.
  var text = ""
  for byte in unmarked { text.push_char(Char(byte)) }
  text
}

fn parse(text: Str, options: Options) -> Sheet {
  separator = separator_of(text, options)
  var header = csv.reader(text, separator)
  if not header.next() { fail Unreadable { message: "it's empty" } }
  names = column_names(header.row)

  var surveys = List.filled(names.size, Survey {}), lines = List<Size>()
  each_row(text, separator, (line, cells) => {
    lines.push(line)
    for at, cell in cells { with_point(cell, options, plain => surveys[at].add(plain)) }
  })

  // Both are keyed by the column's position in the file.
  var columns = Map<Int, Column>(), labels = Map<Int, Labels>()
  var other_names = List<Text>()
  for at, name in names {
    if surveys[at].is_numeric() {
      columns[at] = Column { name, places: surveys[at].places }
    } else {
      other_names.push(name)
      if options.categories.is_empty() or options.categories.has(name) {
        labels[at] = Labels { name }
      }
    }
  }

  for _, edit column in columns { column.cells.reserve(lines.size) }
  var row: Size = 0
  each_row(text, separator, (_, cells) => {
    for at, edit column in columns {
      with_point(cells[at], options, plain => add_cell(edit column, plain, cells[at]))
    }

    for at, edit column in labels { column.rows.get_or_insert(cells[at].trim(), []).push(row) }
    if options.categories.is_empty() {
      labels.retain((_, column) => column.rows.size <= max_labels)
    }

    row += 1
  })

  Sheet { lines, columns: into_values(columns), other_names, labels: into_values(labels) }
}

// The library's guess allows for a title above the header, and doesn't know that we were told of
// decimal commas. Either can make it split the numbers of a file that's separated by semicolons.
fn separator_of(text: Str, options: Options) -> csv.Separator {
  if fits_first_row(text, ';') and fits_first_row(text, ',') { return ';' }
  guess = csv.guess_separator(text)
  may_be_in_numbers = options.has_decimal_comma and guess == ','
  if not may_be_in_numbers and fits_first_row(text, guess) { return guess }
  separators.first_where(each => fits_first_row(text, each)) else guess
}

// Says whether the separator splits the header, and gives the first row as many cells.
fn fits_first_row(text: Str, separator: csv.Separator) -> Bool {
  var reader = csv.reader(text, separator)
  _ = reader.next() catch _ { return false }
  width = reader.row.size
  has_row = reader.next() catch _ { return false }
  width > 1 and has_row and reader.row.size == width
}

fn into_values<T>(take map: Map<Int, T>) -> List<T> {
  var values = List<T>()
  for _, value in take map { values.push(value) }
  values
}

// Visits each row below the header, with the line that it starts on.
fn each_row(text: Str, separator: csv.Separator, visit: fn(Size, [Text])) {
  var reader = csv.reader(text, separator)
  _ = reader.next()
  width = reader.row.size
  while reader.next() {
    if reader.row.size != width {
      cells = reader.row.size.with_noun("cell")
      fail Unreadable { message: "line {reader.line} has {cells}, but the header has {width}" }
    }

    visit(reader.line, reader.row)
  }
}

// Passes on the cell as it would be written with a decimal point.
fn with_point(cell: Str, options: Options, visit: fn(Str)) {
  if not options.has_decimal_comma { return visit(cell) }

  // A point then separates thousands. It becomes a comma, so that 1.500 isn't read as 1.5.
  visit(cell.split(',').map(part => part.replace(".", ",")).join("."))
}

// Says that a cell holds exactly the number in its text, or is blank if there isn't one.
spec fn is_read_from(cell: Cell, text: Str, places: Size) -> Bool {
  number = field.number_in(text) else return cell is :blank
  cell is not :blank and number.is_units(true_units(cell), places)
}

// `original` is the cell before any decimal comma was converted.
fn add_cell(edit column: Column, cell: Str, original: Str) {
  claim column.places == old column.places
  claim column.cells.last() is some(added)
    and column.cells == old column.cells + [added]
    and is_read_from(added, cell, column.places)

  match field.parse(cell) {
    :blank => column.cells.push(:blank)
    :number(number) => column.cells.push(field.to_cell(number, column.places))
    :text => {
      column.strays.push(Stray { row: column.cells.size, text: original.trim() })
      column.cells.push(:blank)
    }
  }
}

// Returns names that are safe to print. One that's empty or repeated gets its column's number.
fn column_names(header: [Text]) -> List<Text> {
  plain = header.map(name => printf.replace_control_chars(name.trim()))
  var names = copy plain
  loop {
    // A name with its number may be another column's, as in `a,a,a#1`.
    next = List.filled_by(names.size, at => {
      is_unclear = names[at].is_empty() or names.count(name => name == names[at]) > 1
      if is_unclear { "{plain[at]}#{at + 1}" } else { names[at] }
    })

    if next == names { return names }
    names = next
  }
}
