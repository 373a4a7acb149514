import ./samples { OddName, Space }

test "a list may have a byte order mark, Windows line ends, blank lines and stray spaces" {
  expect Schools.parse("\u{feff}Oak Hill\r\n\r\n  elm\u{a0}\r\nSt Mary's, Kew").names
    == ["elm", "Oak Hill", "St Mary's, Kew"]
}

test "a name is found whatever its case, and however its accents were typed" {
  list = Schools.parse("Oak\nÉcole Verte\n")
  expect list.find("OAK") == 0
  expect list.find("e\u{301}cole verte") == 1
  expect list.find(each("Ecole Verte", "Oa", "Oaks", "")) is none
}

test "a list's order and case don't matter" {
  list = Schools.parse(each("Ash\nElm\nOak\n", "oak\nELM\n\nAsh"))
  expect list.find("Elm") == 1
  expect list.fingerprint == Schools.parse("Ash\nElm\nOak").fingerprint
}

test "every school is listed once, whatever the names and spacing" (
  first: OddName,
  others: List<OddName>,
  padding: Space,
) {
  names = ([first] + others).map(name => name.text())
  text = names.map(name => "{padding.text}{name}{padding.text}").join("\n")
  if Set.of(names.map(name => name_key(name))).size < names.size {
    expect Schools.parse(text) fails :listed_twice(_, _)
  } else {
    expect Schools.parse(text).names == names.sorted_by(name => name_key(name))
  }
}

test "a school added, removed, renamed or split changes the fingerprint" {
  other = each("Ash\nElm\nOak\nYew", "Ash\nElm", "Ash\nElm\nOaks", "As\nhElm\nOak")
  expect Schools.parse(other).fingerprint != Schools.parse("Ash\nElm\nOak").fingerprint
}

expect Schools.parse(" \n\n") fails :no_schools
expect Schools.parse("Oak\nE=mc2 Academy") fails :has_tie_mark(2)
expect Schools.parse("Oak\n\nElm\n oak") fails :listed_twice(1, 4)

test "a name can't hide a character" {
  hidden = each("\t", "\r", "\u{1b}", "\u{0}", "\u{202e}", "\u{feff}")
  expect Schools.parse("Oak\nElm{hidden}Park") fails :has_hidden_character(2)
}

fn characters_in(plane: Int) -> List<Char> {
  List.filled_by(0x10000, at => u32(plane * 0x10000 + at)).filter_map(at => Char.of(at))
}

// A name's key decides its place in the list and goes into the fingerprint, and it comes from the
// standard library's Unicode tables. If a new toolchain fails this test, find the characters whose
// keys changed: a code made from a list that has one of them would now be rejected.
//
// A separate program worked these sums out from Unicode 14, with the 55 capitals added up to 17.
test "no character's key has changed" {
  (plane, sum) = each((0, 0x1ad85064), (1, 0xed67073e), (2, 0x712a04cb))
  keys = characters_in(plane).map(character => name_key("{character}"))
  expect crc.crc32(0, keys.join("\n")) == sum
}

// The later planes have rare Han characters, the selectors of their variants, and private ones.
test "each character above U+2FFFF is its own key" {
  for character in characters_in(each(3..=16)) { expect name_key("{character}") == "{character}" }
}

test "a letter that's typed in parts has the key of the whole letter" {
  for character in characters_in(each(0..=2)) {
    parts = unicode.nfd("{character}")
    if parts != "{character}" { expect name_key(parts) == name_key("{character}") }
  }

  // A dot below and a circumflex may be typed in either order.
  expect name_key("E\u{302}\u{323}") == "\u{1ec7}"
}
