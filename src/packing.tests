fn alone(school: Size) -> Choice { Choice { school, is_tied: false } }
fn tied(school: Size) -> Choice { Choice { school, is_tied: true } }

// With 3 schools the base is 7, and these choices are the digits 5, 2 and 3.
expect pack([alone(2), tied(0), alone(1)], 3) == [5 * 49 + 2 * 7 + 3]
expect unpack([5 * 49 + 2 * 7 + 3], 3) == [alone(2), tied(0), alone(1)]

expect pack([], 3) fails :empty
expect pack([tied(0)], 3) fails :starts_with_tie
expect pack([alone(1), alone(0), tied(1)], 3) fails :repeated(1)

test "how many choices a code holds" {
  expect [29, 30, 100, 500, 1_000, 10_000].map(count => capacity(count)) == [30, 29, 23, 17, 16, 12]
}

test "the largest and smallest full rankings fit, and one more choice is refused" {
  count: SchoolCount = each(30, 100, 1_000, 1_000_000)
  most = capacity(count)
  is_largest = each(false, true)
  choices = List.filled_by(most + 1, at => Choice {
    school: if is_largest { count - 1 - at } else { at },
    is_tied: is_largest and at > 0,
  })

  expect unpack(pack(choices[..most], count), count) == choices[..most]
  expect pack(choices, count) fails :too_long(size, limit) and size == most + 1 and limit == most
}

test "only the groups of a ranking unpack, and each ranking has just one" {
  // Three schools make 3 rankings of one choice, 6 * 2 of two, and 6 * 4 of three.
  expect List.filled_by(7 * 7 * 7 * 7, group => unpack([group], 3)).count(it => it is not none)
    == 39
  expect unpack([], 3) is none
  expect unpack([0, 1], 3) is none
}
