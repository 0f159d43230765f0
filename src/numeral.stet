// What the text of a decimal means. Only claims use this, both for cells and for the report.
part proofs/numeral

import big { power }

// The number `digits` * 10^`scale`.
pub spec data Numeral { digits: Int, scale: Int }

// Returns the number that text such as -12.50e3 stands for, or none if it isn't a decimal.
pub spec fn numeral_of(text: [u8]) -> Numeral? {
  unsigned = if text.starts_with("-") or text.starts_with("+") { text[1..] } else { text }
  mark = unsigned.find_where(byte => byte == 'e' or byte == 'E') else unsigned.size
  exponent = if mark == unsigned.size { 0 } else { try parsed_int(unsigned[mark + 1..]) }
  point = unsigned[..mark].find_where(byte => byte == '.') else mark
  fraction = unsigned[min(point + 1, mark)..mark]
  digits = unsigned[..point] + fraction
  if digits.size == 0 or not are_digits(digits) { return none }
  size = value_of_digits(digits, 10)
  Numeral {
    digits: if text.starts_with("-") { -size } else { size },
    scale: exponent - fraction.size,
  }
}

pub spec fn are_digits(text: [u8]) -> Bool {
  every byte in text { '0' <= byte <= '9' }
}

// Says that the number is exactly this many units of 10^-places.
pub spec fn Numeral.is_units(self, units: Int, places: Int) -> Bool {
  places + @scale >= 0 and units == @digits * power(10, places + @scale)
}

// The number `top` / `bottom`.
pub spec data Ratio { top: Int, bottom: Int }

pub spec fn Ratio.equals(self, other: Ratio) -> Bool {
  @bottom != 0 and other.bottom != 0 and @top * other.bottom == other.top * @bottom
}

pub spec fn Ratio.plus(self, other: Ratio) -> Ratio {
  Ratio { top: @top * other.bottom + other.top * @bottom, bottom: @bottom * other.bottom }
}

pub spec fn Ratio.times(self, other: Ratio) -> Ratio {
  Ratio { top: @top * other.top, bottom: @bottom * other.bottom }
}

// Reads a number of the report, which is either a ratio such as -5/9 or a plain decimal.
pub spec fn ratio_of(text: [u8]) -> Ratio? {
  opaque
  if text.find_where(byte => byte == '/') is some(slash) {
    return Ratio { top: try parsed_int(text[..slash]), bottom: try parsed_int(text[slash + 1..]) }
  }

  number = try numeral_of(text)
  if number.scale > 0 { return none }
  Ratio { top: number.digits, bottom: power(10, -number.scale) }
}

pub spec fn stands_for(text: [u8], number: Ratio) -> Bool {
  ratio_of(text) is some(read) and read.equals(number)
}
