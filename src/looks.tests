import ./samples { Pasted, apostrophes, hyphens, left_out, spaces }

test "names look alike just when they're spellings of one name" (one: Pasted, other: Pasted) {
  expect (look_key(one.text()) == look_key(other.text())) == (one.name == other.name)
  expect look_key(one.text()) == unicode.name_key(one.name.text)
}

expect look_key("\u{200b} St\u{a0}\u{2060} Mary\u{2019}s \u{2013} K\u{ad}ew \u{ad}")
  == "st mary's - kew"

expect look_key("E\u{200b}\u{301}cole") == "\u{e9}cole"
expect look_key("Oak\u{200b}Hill") == "oakhill"
expect look_key("\u{200b}\u{3000}\u{ad} \u{2060}") == ""

test "every other character still counts" {
  plane = each(0..=16)
  for at in 0..0x10000 {
    character = Char.of(u32(plane * 0x10000 + at)) else continue
    written = "{character}"
    plain = if left_out.has(written) {
      ""
    } else if spaces.has(written) {
      " "
    } else if apostrophes.has(written) {
      "'"
    } else if hyphens.has(written) {
      "-"
    } else {
      written
    }

    expect look_key("a{written}{written}b")
      == unicode.name_key(if plain == " " { "a b" } else { "a{plain}{plain}b" })
  }
}

// Rule 8 of NOTES.md wins over rule 6 here.
test "characters are left out before an iota subscript is folded" {
  typed = "\u{1fb3}\u{200b}\u{301}"
  expect look_key(typed) == look_key("\u{1fb4}")
  expect look_key(typed) != look_key("\u{3b1}\u{3b9}\u{200b}\u{301}")
}
