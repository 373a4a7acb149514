import ./samples { Space, Typed, typed_ranks }

const example: List<Preference> = [
  Preference { name: "Oak Hill", is_tied: false },
  Preference { name: "St Mary's, Kew", is_tied: false },
  Preference { name: "Elm", is_tied: true },
  Preference { name: "Ash", is_tied: true },
]

expect parse(["Oak Hill", " St Mary's, Kew=Elm  = Ash "]) == example
expect parse_lines("\u{feff}Oak Hill\r\n \r\nSt Mary's, Kew = Elm = Ash") == example
expect format(example) == "Oak Hill\nSt Mary's, Kew = Elm = Ash\n"

test "a missing name is refused, since it may be a lost preference" {
  rank = each("", " ", "=", "Elm =", "= Elm", "Elm == Ash", "Elm =\u{a0}= Ash", "\u{3000}")
  expect parse(["Oak", rank]) fails MissingName { rank: 2 }
}

fn meant_by(typed: [Typed]) -> List<Preference> {
  List.filled_by(typed.size, at => Preference {
    name: typed[at].name.text(),
    is_tied: at > 0 and typed[at].is_tied,
  })
}

test "every school and tie is read, whatever the names and spacing" (
  typed: List<Typed>,
  blank: Space,
) {
  ranks = typed_ranks(typed)
  expect parse(ranks.map(rank => rank[..])) == meant_by(typed)
  for line_end in ["\n", "\r\n", "\t\n{blank.text}\n"] {
    expect parse_lines(ranks.join(line_end)) == meant_by(typed)
    expect parse_lines("\u{feff}{line_end}{ranks.join(line_end)}{line_end}") == meant_by(typed)
  }
}

test "a ranking of awkward names reads back as it was written" (typed: List<Typed>) {
  expect parse_lines(format(meant_by(typed))) == meant_by(typed)
}

test "a ranking reads back as it was written" (later: List<(u8, Bool)>) {
  preferences = [Preference { name: "École Verte", is_tied: false }]
    + later.map(((number, is_tied)) => Preference { name: "School {number}", is_tied })
  expect parse_lines(format(preferences)) == preferences
}
