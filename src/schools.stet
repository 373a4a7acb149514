// The list of schools that both offices have.
import crc
import unicode { name_key }
import ./code { Fingerprint }

// Joins tied schools in a written ranking, so no name may have one.
pub const tie_mark: Ascii = '='

// The names are sorted, so the order of the file doesn't affect a code.
pub type Schools {
  pub readonly names: List<Text>,
  pub readonly fingerprint: Fingerprint,
  positions: Map<Text, Size>,
}
  claim @names.size > 0
  claim indexes(@positions, @names)

pub type ListError =
  | no_schools
  | has_tie_mark(line: Int)
  | has_hidden_character(line: Int)
  | listed_twice(first_line: Int, line: Int)

spec fn indexes(positions: Map<Text, Size>, names: [Text]) -> Bool {
  (every at in 0..names.size { positions.get(name_key(names[at])) == at })
    and every key, at in positions { at < names.size and name_key(names[at]) == key }
}

// Reads a name from each line that isn't blank.
pub fn Schools.parse(text: Str) -> Schools {
  var names = List<Text>(), positions = Map<Text, Size>()
  for entry in sorted_entries(text) {
    key = name_key(entry.name)
    if positions.has(key) { panic("names that are listed twice were refused") }
    positions[key] = names.size
    names.push(entry.name)
  }

  if names.is_empty() { fail ListError.no_schools }
  Schools { fingerprint: fingerprint_of(positions.keys()), names, positions }
}

type Entry { name: Text, key: Text }

fn sorted_entries(text: Str) -> List<Entry> {
  var entries = List<Entry>(), first_lines = Map<Text, Int>()
  for index, written in text.lines() {
    line = index + 1
    name = unicode.trim(written)
    if name.is_empty() { continue }
    if name.has(tie_mark) { fail ListError.has_tie_mark(line) }
    if name.chars.any(is_hidden) { fail ListError.has_hidden_character(line) }
    key = name_key(name)
    if first_lines.get(key) is some(first_line) { fail ListError.listed_twice(first_line, line) }
    first_lines[key] = line
    entries.push(Entry { name, key })
  }

  entries.sort_by(entry => entry.key[..])
  entries
}

// A byte order mark gets into the middle of a list when two files are joined.
fn is_hidden(character: Char) -> Bool { character.is_unsafe_to_print() or character == '\u{feff}' }

// Printed codes depend on this, and on the order of the keys.
fn fingerprint_of(keys: [Text]) -> Fingerprint { Int(crc.crc32(0, keys.join("\n"))) % code.modulus }

// Returns the school's position in `names`. Letter case and the spaces around a name don't count.
pub fn Schools.find(self, name: Str) -> Size? {
  claim if result is some(at) { at < @names.size and name_key(@names[at]) == name_key(name) }
  claim every at in 0..@names.size {
    if name_key(@names[at]) == name_key(name) { result == at }
  }

  @positions.get(name_key(name))
}
