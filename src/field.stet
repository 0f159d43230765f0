// Reads the text of one cell. No number passes through a float.
import big
import decimal
import ./formula { true_units }
import ./numeral { Numeral, are_digits, numeral_of }
import ./sheet { Cell }

pub type Field = blank | number(decimal.Written) | text

// What exports write for a missing value.
const blank_words: List<Text> = ["na", "n/a", "#n/a", "nan", "null", "none", "\\n", "-"]

// Without a bound, a few bytes such as 1e999999999 would fill the memory.
const max_scale = big.max_decimal_digits

pub spec fn meaning(number: decimal.Written) -> Numeral {
  size = value_of_digits(number.whole.bytes + number.fraction.bytes, 10)
  Numeral {
    digits: if number.is_negative { -size } else { size },
    scale: number.exponent - number.fraction.size,
  }
}

// Returns the number that a cell's text stands for. Anything else counts as a blank.
pub spec fn number_in(text: Str) -> Numeral? {
  number = try numeral_of(text.trim())
  if -5000 <= number.scale <= 5000 { number } else { none }
}

pub fn parse(cell: Str) -> Field {
  claim (result is :number(_)) == (number_in(cell) is not none)
  claim if result is :number(number) { are_digits(number.whole) and are_digits(number.fraction) }
  claim if result is :number(number) { number_in(cell) == some(meaning(number)) }

  trimmed = cell.trim()
  if decimal.split(trimmed) is some(written) and written.scale().abs() <= max_scale {
    return :number(written)
  }

  is_blank = trimmed.is_empty() or blank_words.any(word => trimmed.equals_no_case_ascii(word))
  if is_blank { :blank } else { :text }
}

// Returns how many decimal places it takes to hold the number.
pub fn places(number: decimal.Written) -> Size { Size(max(-number.scale(), 0)) }

// Returns the number as a count of units of 10^-column_places.
pub fn to_cell(number: decimal.Written, column_places: Size) -> Cell {
  require column_places >= places(number)
  claim result is not :blank
  claim if are_digits(number.whole) and are_digits(number.fraction) {
    meaning(number).is_units(true_units(result), column_places)
  }

  zeros = Size(column_places + number.scale())
  if number.whole.size + number.fraction.size + zeros <= 18 {
    var units = 0
    for digit in number.whole.bytes { units = units * 10 + Int(digit - '0') }
    for digit in number.fraction.bytes { units = units * 10 + Int(digit - '0') }
    for _ in 0..zeros { units *= 10 }
    return :small(if number.is_negative { -units } else { units })
  }

  digits = number.digits() + "0".repeat(zeros)
  proof numeral.trailing_zeros_multiply(number.whole.bytes + number.fraction.bytes, zeros)
  prove digits.bytes == number.whole.bytes + number.fraction.bytes + repeated_byte('0', zeros)
  magnitude = big.Nat.parse_decimal(digits, digits.size) else panic("these are all digits")
  Cell.of(big.Integer.from_sign_and_magnitude(number.is_negative, magnitude))
}
