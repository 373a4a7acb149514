test "the first line that looks like an earlier one is blamed" {
  expect Directory.parse(
    "Ash\n\nElm-Park\nOak's\nOAK\u{2019}S\nElm\u{2013}Park"
  ) fails :listed_twice(4, 5)
}

test "a problem that would stop decoding too is reported first" {
  start = "Oak Hill\nOak  Hill\n"
  expect Directory.parse(start + "A=B") fails :has_tie_mark(3)
  expect Directory.parse(start + "A\tB") fails :has_hidden_character(3)
  expect Directory.parse(start + "OAK  HILL") fails :listed_twice(2, 3)
}
