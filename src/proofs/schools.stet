part of schools

// Each entry has a name and its key, and no two have the same key.
spec fn are_sound(entries: [Entry]) -> Bool {
  (every entry in entries { is_name(entry.name) and entry.key == name_key(entry.name) })
    and every later in 0..entries.size {
      every earlier in 0..later { entries[earlier].key != entries[later].key }
    }
}

// Whether the map has just the keys of the first `done` lines, each with a line that has that key.
spec fn locates_keys(first_lines: Map<Text, Int>, lines: [Str], done: Int) -> Bool {
  0 <= done <= lines.size
    and (every key, line in first_lines {
      1 <= line <= done
        and unicode.trim(lines[line - 1]).size > 0
        and name_key(unicode.trim(lines[line - 1])) == key
    })
    and every at in 0..done {
      unicode.trim(lines[at]).size == 0 or first_lines.has(name_key(unicode.trim(lines[at])))
    }
}
