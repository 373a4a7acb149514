const example: List<Preference> = [
  Preference { name: "Oak Hill", is_tied: false },
  Preference { name: "St Mary's, Kew", is_tied: false },
  Preference { name: "Elm", is_tied: true },
  Preference { name: "Ash", is_tied: true },
]

expect parse(["Oak Hill", " St Mary's, Kew=Elm  = Ash "]) == example
expect parse_lines("\u{feff}Oak Hill\r\n \r\nSt Mary's, Kew = Elm = Ash") == example
expect format(example) == "Oak Hill\nSt Mary's, Kew = Elm = Ash\n"

test "a missing name is refused, since it may be a lost preference" {
  rank = each("", " ", "=", "Elm =", "= Elm", "Elm == Ash")
  expect parse(["Oak", rank]) fails MissingName { rank: 2 }
}

test "a ranking reads back as it was written" (later: List<(u8, Bool)>) {
  preferences = [Preference { name: "École Verte", is_tied: false }]
    + later.map(((number, is_tied)) => Preference { name: "School {number}", is_tied })
  expect parse_lines(format(preferences)) == preferences
}
