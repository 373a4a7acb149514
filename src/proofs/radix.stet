part of radix

pub proof fn converts_back(digits: [Int], from: Int, to: Int) {
  require from >= 2, to >= 2, is_numeral(digits, from)
  claim converted(converted(digits, from, to), to, from) == digits

  digits_have_the_value(value_of(digits, from), to)
  value_has_the_digits(digits, from)
}

pub proof fn converted_digits_fit(digits: [Int], from: Int, room: Int, to: Int) {
  require from >= 2, to >= 2, room >= 0, are_digits(digits, from)
  require from.power(digits.size) <= to.power(room)
  claim converted(digits, from, to).size <= room

  value_is_bounded(digits, from)
  small_value_has_few_digits(value_of(digits, from), to, room)
}

pub proof fn digits_are_a_numeral(value: Int, base: Int) {
  require base >= 2
  claim is_numeral(digits_of(value, base), base)
  claim (digits_of(value, base).size == 0) == (value <= 0)
  decreases value

  if value > 0 { digits_are_a_numeral(value / base, base) }
}

proof fn digits_have_the_value(value: Int, base: Int) {
  require value >= 0, base >= 2
  claim value_of(digits_of(value, base), base) == value
  decreases value

  if value > 0 { digits_have_the_value(value / base, base) }
}

proof fn value_has_the_digits(digits: [Int], base: Int) {
  require base >= 2, is_numeral(digits, base)
  claim digits_of(value_of(digits, base), base) == digits
  claim if digits.size > 0 { value_of(digits, base) > 0 }
  decreases digits.size

  if digits.last() is some(last) {
    spec front = digits[..digits.size - 1]
    value_has_the_digits(front, base)
  }
}

proof fn value_is_bounded(digits: [Int], base: Int) {
  require base >= 2, are_digits(digits, base)
  claim 0 <= value_of(digits, base) < base.power(digits.size)
  decreases digits.size

  if digits.size > 0 { value_is_bounded(digits[..digits.size - 1], base) }
}

proof fn small_value_has_few_digits(value: Int, base: Int, room: Int) {
  require base >= 2, room >= 0, value < base.power(room)
  claim digits_of(value, base).size <= room
  decreases room

  if value > 0 and room > 0 { small_value_has_few_digits(value / base, base, room - 1) }
}

proof fn powers_agree(base: Int, exponent: Int) {
  claim big.power(base, exponent) == base.power(exponent)
}
