part of numeral

pub proof fn trailing_zeros_multiply(digits: [u8], zeros: Size) {
  claim value_of_digits(digits + repeated_byte('0', zeros), 10)
    == value_of_digits(digits, 10) * power(10, zeros)

  if zeros > 0 { trailing_zeros_multiply(digits, zeros - 1) }
}

proof fn leading_zeros_add_nothing(digits: [u8], zeros: Size) {
  claim value_of_digits(repeated_byte('0', zeros) + digits, 10) == value_of_digits(digits, 10)

  if digits.size == 0 {
    trailing_zeros_multiply([], zeros)
  } else {
    leading_zeros_add_nothing(digits[..digits.size - 1], zeros)
  }
}

pub proof fn padded_reads_back(number: Int, zeros: Size) {
  require number >= 0

  spec digits = repeated_byte('0', zeros) + decimal(number)
  claim are_digits(digits) and value_of_digits(digits, 10) == number

  leading_zeros_add_nothing(decimal(number), zeros)
}

pub proof fn decimal_reads_back(text: [u8], is_negative: Bool, digits: [u8], places: Size) {
  require are_digits(digits), places < digits.size

  spec point = digits.size - places
  spec unsigned = if places == 0 { digits } else { digits[..point] + "." + digits[point..] }

  require text == if is_negative { "-" + unsigned } else { unsigned }

  spec size = value_of_digits(digits, 10)
  spec top = if is_negative { -size } else { size }
  claim ratio_of(text) == some(Ratio { top, bottom: power(10, places) })

  prove every byte in unsigned { byte == '.' or '0' <= byte <= '9' }
  prove if is_negative { text[1..] == unsigned }
}

pub proof fn ratio_reads_back(ratio: Ratio) {
  require ratio.bottom > 0

  spec top = signed_decimal(ratio.top)
  spec text = top + "/" + signed_decimal(ratio.bottom)
  claim ratio_of(text) == some(ratio)
}

pub proof fn equals_is_transitive(a: Ratio, b: Ratio, c: Ratio) {
  require a.equals(b)
  claim a.equals(c) == b.equals(c)
}

pub proof fn sums_agree(a: Ratio, b: Ratio, a_top: Int, b_top: Int, bottom: Int) {
  require a.equals(Ratio { top: a_top, bottom }), b.equals(Ratio { top: b_top, bottom })
  claim a.plus(b).equals(Ratio { top: a_top + b_top, bottom })
}

pub proof fn unit_cancels(coefficient: Ratio, value: Ratio, weight: Int, divisor: Int) {
  require value.bottom > 0,
    coefficient.equals(Ratio { top: weight * value.bottom, bottom: divisor })
  claim coefficient.times(value).equals(Ratio { top: weight * value.top, bottom: divisor })
}

pub proof fn solves_if_sum_is_zero(value: Ratio, weight: Int, rest: Int) {
  require value.bottom > 0, weight != 0
  claim Ratio { top: -rest, bottom: weight * value.bottom }.equals(value)
    == (rest + weight * value.top == 0)
}

pub proof fn equal_products(product: Ratio, a: Ratio, b: Ratio, like_a: Ratio, like_b: Ratio) {
  require product.equals(a.times(b)), a.equals(like_a), b.equals(like_b)
  claim product.equals(like_a.times(like_b))
}

pub proof fn equal_sums(sum: Ratio, a: Ratio, b: Ratio, like_a: Ratio, like_b: Ratio) {
  require sum.equals(a.plus(b)), a.equals(like_a), b.equals(like_b)
  claim sum.equals(like_a.plus(like_b))
}
