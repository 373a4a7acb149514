part of encodable

// Whether the map has just the looks of the first `done` lines, each with the position in `names`
// of a line that has that look.
spec fn locates_looks(positions: Map<Text, Size>, names: [Text], lines: [Str], done: Int) -> Bool {
  0 <= done <= lines.size
    and (every key, position in positions {
      position < names.size
        and key == look_key(names[position])
        and key.size > 0
        and any at in 0..done { unicode.trim(lines[at]) == names[position] }
    })
    and every at in 0..done {
      unicode.trim(lines[at]).size == 0
        or (positions.get(look_key(unicode.trim(lines[at]))) is some(position)
          and names[position] == unicode.trim(lines[at]))
    }
}
