// Exact fractions of any size, for the coefficients and values that the report shows.
import big { Integer }

// It's always in lowest terms, with a positive denominator.
pub type Fraction { numerator: Integer, denominator: Integer }

pub fn Fraction.new(numerator: Integer, denominator: Integer) -> Fraction {
  require not denominator.is_zero()

  divisor = gcd(numerator, denominator).mul_int(denominator.sign())
  Fraction { numerator: quotient(numerator, divisor), denominator: quotient(denominator, divisor) }
}

pub fn Fraction.is_negative(self) -> Bool { @numerator.negative }
pub fn Fraction.abs(self) -> Fraction { Fraction { ..self, numerator: @numerator.abs() } }
pub fn Fraction.is_one(self) -> Bool { @numerator == @denominator }

// Returns how many decimal places write the fraction exactly, or none if its digits never end.
pub fn Fraction.places(self) -> Size? {
  var rest = copy @denominator, places = 0
  while rest.to_int() != 1 {
    divisor = gcd(rest, Integer.from_int(10))
    if divisor.to_int() == 1 { return none }
    rest = quotient(rest, divisor)
    places += 1
  }

  Size(places)
}

// Returns a decimal if one is exact, and otherwise a ratio such as 1/3. Nothing is ever rounded.
pub fn Fraction.text(self) -> Text {
  places = @places() else return "{@numerator}/{@denominator}"
  if places == 0 { return "{@numerator}" }

  units = quotient(@numerator.abs().mul(power_of_ten(places)), @denominator)
  digits = "{units}".pad_start(places + 1, '0')
  point = digits.size - places
  "{if @is_negative() { "-" } else { "" }}{digits[..point]}.{digits[point..]}"
}

pub fn power_of_ten(exponent: Size) -> Integer { Integer.from_int(10).pow(exponent) }

pub fn gcd(a: Integer, b: Integer) -> Integer { a.magnitude.gcd(b.magnitude).to_integer() }

// Divides a number by one of its factors.
pub fn quotient(number: Integer, factor: Integer) -> Integer {
  division = number.div_rem_floor(factor) else panic("a factor isn't zero")
  division.quotient
}

fn text_of(numerator: Int, denominator: Int) -> Text {
  Fraction(Integer.from_int(numerator), Integer.from_int(denominator)).text()
}

expect text_of(1, 8) == "0.125"
expect text_of(1, -20) == "-0.05"
expect text_of(-1200, -100) == "12"
expect text_of(0, 7) == "0"
expect text_of(-10, 18) == "-5/9"
