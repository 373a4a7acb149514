// The list of schools that both offices have. Any such list can decode, but only one that is also
// an `EncodableSchools` can make new codes.
import crc
import unicode { name_key }
import ./code { Fingerprint }

part proofs/schools

// Joins tied schools in a written ranking, so no name may have one.
pub const tie_mark: Ascii = '='

// The names are sorted, so the order of the file doesn't affect a code.
pub type Schools {
  pub readonly names: List<Text>,
  pub readonly fingerprint: Fingerprint,
  positions: Map<Text, Size>,
}
  claim @names.size > 0
  claim indexes(@positions, @names)
  claim every name in @names { is_name(name) }
  claim are_sorted_keys(@positions.keys(), @names)
  claim @fingerprint == fingerprint_of(@positions.keys())

pub type ListError =
  | no_schools
  | has_tie_mark(line: Int)
  | has_hidden_character(line: Int)
  | listed_twice(first_line: Int, line: Int)
  | nothing_visible(line: Int)  // Only an `EncodableSchools` is refused for this.

// Encoding asks more of a list than decoding does, so each reads the file as its own type.
pub trait SchoolList { parse(text: Str) -> Self fails ListError }

spec fn indexes(positions: Map<Text, Size>, names: [Text]) -> Bool {
  (every at in 0..names.size { positions.get(name_key(names[at])) == at })
    and every key, at in positions { at < names.size and name_key(names[at]) == key }
}

spec fn are_sorted_keys(keys: [Text], names: [Text]) -> Bool {
  keys.size == names.size
    and (every at in 0..names.size { keys[at] == name_key(names[at]) })
    and every later in 0..keys.size {
      every earlier in 0..later { keys[earlier] < keys[later] }
    }
}

// Whether a ranking can hold this name, with no part of it taken for a tie, a new rank or padding.
pub spec fn is_name(name: Str) -> Bool {
  name.size > 0
    and unicode.trim(name) == name
    and not name.has('=')
    and not name.has('\n')
    and not name.starts_with("\u{feff}")
}

spec fn names_in(lines: [Str]) -> List<Str> {
  lines.map(line => unicode.trim(line)).filter(name => name.size > 0)
}

spec fn name_same_school(line: Str, other: Str) -> Bool {
  unicode.trim(line).size > 0
    and unicode.trim(other).size > 0
    and name_key(unicode.trim(line)) == name_key(unicode.trim(other))
}

spec fn are_usable(lines: [Str]) -> Bool {
  every at in 0..lines.size {
    not unicode.trim(lines[at]).has('=')
      and not unicode.trim(lines[at]).chars.any(character => is_hidden(character))
      and every earlier in 0..at { not name_same_school(lines[earlier], lines[at]) }
  }
}

// Lines are counted from 1, and blank ones count.
spec fn is_first_problem(problem: ListError, lines: [Str]) -> Bool {
  match problem {
    :no_schools => names_in(lines).size == 0
    :has_tie_mark(line) => 1 <= line <= lines.size
      and are_usable(lines[..line - 1])
      and unicode.trim(lines[line - 1]).has('=')
    :has_hidden_character(line) => 1 <= line <= lines.size
      and are_usable(lines[..line - 1])
      and unicode.trim(lines[line - 1]).chars.any(character => is_hidden(character))
    :listed_twice(first_line, line) => 1 <= first_line < line <= lines.size
      and are_usable(lines[..line - 1])
      and name_same_school(lines[first_line - 1], lines[line - 1])
    :nothing_visible(_) => false
  }
}

pub Schools is SchoolList {
  // Reads a name from each line that isn't blank.
  fn parse(text: Str) -> Schools {
    claim succeeds == (are_usable(text.lines()) and names_in(text.lines()).size > 0)
    claim if succeeds { is_permutation(result.names, names_in(text.lines())) }
    claim if fails problem { is_first_problem(problem, text.lines()) }

    var names = List<Text>(), positions = Map<Text, Size>()
    entries = sorted_entries(text)
    for at, entry in entries {
      invariant names == entries[..at].map(done => done.name)
      invariant positions.keys() == entries[..at].map(done => done.key)

      positions[entry.key] = names.size
      names.push(entry.name)
    }

    if names.is_empty() { fail ListError.no_schools }
    Schools { fingerprint: fingerprint_of(positions.keys()), names, positions }
  }
}

type Entry { name: Text, key: Text }

fn sorted_entries(text: Str) -> List<Entry> {
  claim succeeds == are_usable(text.lines())
  claim if succeeds {
    is_permutation(result.map(entry => entry.name), names_in(text.lines()))
      and are_sound(result)
      and every later in 0..result.size {
        every earlier in 0..later { result[earlier].key < result[later].key }
      }
  }

  claim if fails problem { is_first_problem(problem, text.lines()) }

  var entries = List<Entry>(), first_lines = Map<Text, Int>()
  lines = text.lines()
  for index, written in lines {
    invariant are_usable(lines[..index])
    invariant entries.map(entry => entry.name) == names_in(lines[..index])
    invariant are_sound(entries) and every entry in entries { first_lines.has(entry.key) }
    invariant locates_keys(first_lines, lines, index)

    line = index + 1
    name = unicode.trim(written)
    if name.is_empty() { continue }
    if name.has(tie_mark) { fail ListError.has_tie_mark(line) }
    if name.chars.any(is_hidden) { fail ListError.has_hidden_character(line) }
    key = name_key(name)
    if first_lines.get(key) is some(first_line) { fail ListError.listed_twice(first_line, line) }
    first_lines[key] = line
    entries.push(Entry { name, key })
  }

  entries.sort_by(entry => entry.key[..])
  entries
}

// A byte order mark gets into the middle of a list when two files are joined.
fn is_hidden(character: Char) -> Bool {
  // The standard library mustn't add to these unnoticed: a list that it refused would lose its
  // codes.
  claim result
    == (Int(character) is 0..=0x1f | 0x7f..=0x9f | 0x61c | 0x200e..=0x200f | 0x2028..=0x202e
      | 0x2066..=0x2069 | 0xfeff | 0x10fe80..=0x10feff)

  character.is_unsafe_to_print() or character == '\u{feff}'
}

// Printed codes depend on this, and on the order of the keys.
fn fingerprint_of(keys: [Text]) -> Fingerprint { Int(crc.crc32(0, keys.join("\n"))) % code.modulus }

// Returns the school's position in `names`. Letter case and the spaces around a name don't count.
pub fn Schools.find(self, name: Str) -> Size? {
  claim if result is some(at) { at < @names.size and name_key(@names[at]) == name_key(name) }
  claim every at in 0..@names.size {
    if name_key(@names[at]) == name_key(name) { result == at }
  }

  @positions.get(name_key(name))
}

spec fn is_listed(name: Str, list: Schools) -> Bool {
  any at in 0..list.names.size { name_key(list.names[at]) == name_key(name) }
}

// "The same list" has the same names, in any order and any letter case.
pub spec fn are_same(list: Schools, other: Schools) -> Bool {
  opaque

  claim if identical(list, other) { result }

  (every name in list.names { is_listed(name, other) })
    and every name in other.names { is_listed(name, list) }
}

// Two offices with the same list number its schools alike, and get the same fingerprint.
pub proof fn same_lists_agree(list: Schools, other: Schools) {
  require are_same(list, other)
  claim list.fingerprint == other.fingerprint and list.names.size == other.names.size
  claim every at in 0..list.names.size { name_key(list.names[at]) == name_key(other.names[at]) }

  spec keys = list.positions.keys()
  spec other_keys = other.positions.keys()

  same_members_sorted(keys, other_keys, (a, b) => a < b)
}
