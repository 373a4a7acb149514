expect convert([2, 5, 5], 10, 16) == [15, 15]
expect convert([0, 0, 6], 10, 2) == [1, 1, 0]
expect convert([0], 10, 2).is_empty()

test "a number may be too large for a machine word" {
  expect convert([1] + List.filled(200, 0), 2, 16) == [1] + List.filled(50, 0)
}

test "agrees with how a number is printed" (number: u64) {
  if number == 0 { return }
  decimal = "{number}".bytes.map(symbol => Int(symbol - '0'))
  octal = number.to_radix(8).bytes.map(symbol => Int(symbol - '0'))
  expect convert(decimal, 10, 8) == octal
}

expect always_fits(8, 2, 2, 16)
expect not always_fits(9, 2, 2, 16)
