import ./samples { Pasted }

test "a list is refused at its first line that's invisible or looks like an earlier one" (
  pasted: List<Pasted>,
) {
  // Each prefix is tried, so that a problem isn't hidden by one that stops decoding too.
  for size in 1..=pasted.size {
    text = pasted[..size].map(line => line.text()).join("\n")
    _ = Schools.parse(text) catch problem {
      expect EncodableSchools.parse(text) fails found and found == problem
      continue
    }

    match first_problem(pasted[..size]) {
      some(problem) => expect EncodableSchools.parse(text) fails found and found == problem
      none => expect EncodableSchools.parse(text).list.names == Schools.parse(text).names
    }
  }
}

fn first_problem(lines: [Pasted]) -> ListError? {
  for at, line in lines {
    if unicode.trim(line.text()).is_empty() { continue }
    if line.name is :nothing { return :nothing_visible(at + 1) }
    if lines[..at].find_where(earlier => earlier.name == line.name) is some(first) {
      return :listed_twice(first + 1, at + 1)
    }
  }

  none
}

expect EncodableSchools.parse("Ash\n\n\u{ad} \u{2060}\nA-B\nA\u{2011}B") fails :nothing_visible(3)

expect EncodableSchools.parse("A-B\nA\u{2011}B\n\u{200b}") fails :listed_twice(1, 2)
expect EncodableSchools.parse("A-B\n\u{200b}\nA\u{2011}B") fails :nothing_visible(2)
expect EncodableSchools.parse("\u{200b}\n\u{2060}") fails :nothing_visible(1)
expect EncodableSchools.parse("\u{200c}\n\u{200d}").list.names.size == 2

test "the first line that looks like an earlier one is blamed" {
  expect EncodableSchools.parse(
    "Ash\n\nElm-Park\nOak's\nOAK\u{2019}S\nElm\u{2013}Park"
  ) fails :listed_twice(4, 5)
}

test "a problem that would stop decoding too is reported first" {
  start = each("Oak Hill\nOak  Hill\n", "\u{200b}\nOak  Hill\n")
  expect EncodableSchools.parse(start + "A=B") fails :has_tie_mark(3)
  expect EncodableSchools.parse(start + "A\tB") fails :has_hidden_character(3)
  expect EncodableSchools.parse(start + "OAK  HILL") fails :listed_twice(2, 3)
}
