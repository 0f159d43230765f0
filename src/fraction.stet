// Exact fractions of any size, for the coefficients and values that the report shows.
import big { Integer, power }
import ./numeral { Ratio, stands_for }

// It's always in lowest terms.
pub type Fraction { numerator: Integer, denominator: Integer }
  claim @denominator.value() > 0

pub spec fn Fraction.value(self) -> Ratio {
  Ratio { top: @numerator.value(), bottom: @denominator.value() }
}

pub fn Fraction.new(numerator: Integer, denominator: Integer) -> Fraction {
  require not denominator.is_zero()
  claim result.value().equals(Ratio { top: numerator.value(), bottom: denominator.value() })

  divisor = gcd(numerator, denominator).mul_int(denominator.sign())
  Fraction { numerator: quotient(numerator, divisor), denominator: quotient(denominator, divisor) }
}

pub fn Fraction.is_negative(self) -> Bool { @numerator.negative }
pub fn Fraction.abs(self) -> Fraction { Fraction { ..self, numerator: @numerator.abs() } }

pub fn Fraction.plus(self, other: Fraction) -> Fraction {
  claim result.value().equals(@value().plus(other.value()))

  numerator = @numerator.mul(other.denominator).add(other.numerator.mul(@denominator))
  Fraction(numerator, @denominator.mul(other.denominator))
}

pub fn Fraction.times(self, other: Fraction) -> Fraction {
  claim result.value().equals(@value().times(other.value()))

  Fraction(@numerator.mul(other.numerator), @denominator.mul(other.denominator))
}

pub fn Fraction.equals(self, other: Fraction) -> Bool {
  claim result == @value().equals(other.value())

  @numerator.mul(other.denominator).sub(other.numerator.mul(@denominator)).is_zero()
}

// Returns how many decimal places write the fraction exactly, or none if its digits never end.
pub fn Fraction.places(self) -> Size? {
  var rest = copy @denominator, places = 0
  while rest.to_int() != 1 {
    divisor = gcd(rest, Integer.from_int(10))
    if divisor.to_int() == 1 { return none }
    rest = quotient(rest, divisor)
    places += 1
  }

  Size(places)
}

// Returns a decimal if one is exact, and otherwise a ratio such as 1/3. Nothing is ever rounded.
pub fn Fraction.text(self) -> Text {
  claim stands_for(result, @value())

  places = @places() else {
    proof numeral.ratio_reads_back(@value())
    return "{@numerator.decimal()}/{@denominator.decimal()}"
  }

  units = quotient(@numerator.mul(power_of_ten(places)), @denominator)
  decimal_text(units, places)
}

fn decimal_text(units: Integer, places: Size) -> Text {
  claim numeral.ratio_of(result) == some(Ratio { top: units.value(), bottom: power(10, places) })

  unpadded = units.magnitude.decimal()
  zeros = max(places + 1 - unpadded.size, 0)
  digits = "0".repeat(zeros) + unpadded
  proof numeral.padded_reads_back(units.magnitude.value(), zeros)
  prove digits.bytes == repeated_byte('0', zeros) + decimal(units.magnitude.value())
  point = digits.size - places
  sign = if units.negative { "-" } else { "" }
  text = if places == 0 { "{sign}{digits}" } else { "{sign}{digits[..point]}.{digits[point..]}" }
  proof numeral.decimal_reads_back(text, units.negative, digits, places)
  text
}

pub fn power_of_ten(exponent: Size) -> Integer { Integer.from_int(10).pow(exponent) }

pub fn gcd(a: Integer, b: Integer) -> Integer { a.magnitude.gcd(b.magnitude).to_integer() }

// Divides a number by one of its factors. The library's gcd isn't proved, so this checks it.
pub fn quotient(number: Integer, factor: Integer) -> Integer {
  claim factor.value() != 0 and result.value() * factor.value() == number.value()

  division = number.div_rem_floor(factor) else panic("a factor isn't zero")
  if not division.remainder.is_zero() { panic("a factor leaves no remainder") }
  division.quotient
}

fn text_of(numerator: Int, denominator: Int) -> Text {
  Fraction(Integer.from_int(numerator), Integer.from_int(denominator)).text()
}

expect text_of(1, 8) == "0.125"
expect text_of(1, -20) == "-0.05"
expect text_of(-1200, -100) == "12"
expect text_of(0, 7) == "0"
expect text_of(-10, 18) == "-5/9"
