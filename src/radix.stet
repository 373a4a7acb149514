// Rewrites a number's digits in another base. Digits are listed with the most significant first.
import big { Nat }

part proofs/radix

pub type Base = Int where it >= 2

pub spec fn are_digits(digits: [Int], base: Int) -> Bool {
  every digit in digits { 0 <= digit < base }
}

// Each number has just one such spelling. Zero's has no digits.
pub spec fn is_numeral(digits: [Int], base: Int) -> Bool {
  are_digits(digits, base) and (digits.size == 0 or digits[0] != 0)
}

pub spec fn value_of(digits: [Int], base: Int) -> Int {
  last = digits.last() else return 0
  value_of(digits[..digits.size - 1], base) * base + last
}

pub spec fn digits_of(value: Int, base: Int) -> [Int] {
  decreases value

  if value <= 0 or base < 2 { return [] }
  digits_of(value / base, base) + [value % base]
}

pub spec fn converted(digits: [Int], from: Int, to: Int) -> [Int] {
  digits_of(value_of(digits, from), to)
}

// The result has no zeros in front.
pub fn convert(digits: [Int], from: Base, to: Base) -> List<Int> {
  require every digit in digits { 0 <= digit < from }
  claim result == converted(digits, from, to)
  claim is_numeral(result, to)

  proof digits_are_a_numeral(value_of(digits, from), to)
  to_digits(from_digits(digits, from), to)
}

fn from_digits(digits: [Int], base: Base) -> Nat {
  require every digit in digits { digit >= 0 }
  claim result.value() == value_of(digits, base)

  var number = Nat.zero()
  for digit in digits {
    number = number.mul(Nat.from_u64(u64(base))).add(Nat.from_u64(u64(digit)))
  }

  number
}

fn to_digits(number: Nat, base: Base) -> List<Int> {
  claim result == digits_of(number.value(), base)

  var rest = copy number, digits = List<Int>()
  while not rest.is_zero() {
    invariant digits_of(number.value(), base) == digits_of(rest.value(), base) + digits

    division = rest.div_rem(Nat.from_u64(u64(base))) else panic("a base isn't zero")
    digit = division.remainder.to_u64() else panic("a remainder is less than its base")
    digits.insert(0, Int(digit))
    rest = division.quotient
  }

  digits
}

// Returns whether every number of `size` digits in base `from` fits in `room` digits of base `to`.
pub fn always_fits(size: Size, from: Base, room: Size, to: Base) -> Bool {
  claim result == (from.power(size) <= to.power(room))

  proof powers_agree(from, size)
  Nat.from_u64(u64(from)).pow(size).compare(Nat.from_u64(u64(to)).pow(room)) <= 0
}
