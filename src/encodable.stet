// A list of schools that new codes can be made from. `decode` takes any list that `Schools` does,
// since one that's refused here may have codes on paper.
import unicode
import ./looks { look_key }
import ./schools { ListError, SchoolList, Schools }

part proofs/encodable

// No two of its schools look alike, so `positions` has each one's position in the list under its
// own `look_key`.
pub type EncodableSchools { pub readonly list: Schools, positions: Map<Text, Size> }
  claim every at in 0..@list.names.size { @positions.get(look_key(@list.names[at])) == at }
  claim every key, at in @positions {
    key.size > 0 and at < @list.names.size and key == look_key(@list.names[at])
  }

spec fn look_alike(line: Str, other: Str) -> Bool {
  unicode.trim(line).size > 0
    and unicode.trim(other).size > 0
    and look_key(unicode.trim(line)) == look_key(unicode.trim(other))
}

spec fn is_invisible(line: Str) -> Bool {
  unicode.trim(line).size > 0 and look_key(unicode.trim(line)).size == 0
}

spec fn can_be_told_apart(lines: [Str]) -> Bool {
  every at in 0..lines.size {
    not is_invisible(lines[at])
      and every earlier in 0..at { not look_alike(lines[earlier], lines[at]) }
  }
}

// Lines are counted from 1, and blank ones count.
spec fn is_first_problem(problem: ListError, lines: [Str]) -> Bool {
  match problem {
    :nothing_visible(line) => 1 <= line <= lines.size
      and can_be_told_apart(lines[..line - 1])
      and is_invisible(lines[line - 1])
    :listed_twice(first_line, line) => 1 <= first_line < line <= lines.size
      and can_be_told_apart(lines[..line - 1])
      and look_alike(lines[first_line - 1], lines[line - 1])
    :no_schools | :has_tie_mark(_) | :has_hidden_character(_) => false
  }
}

pub EncodableSchools is SchoolList {
  fn parse(text: Str) -> EncodableSchools {
    claim succeeds == (Schools.parse(text) returns _ and can_be_told_apart(text.lines()))
    claim if succeeds {
      Schools.parse(text) returns list and identical(list, result.list)
    }

    // A problem that would stop `decode` too comes first, wherever it is in the file.
    claim if fails problem {
      (Schools.parse(text) fails first and first == problem)
        or (Schools.parse(text) returns _ and is_first_problem(problem, text.lines()))
    }

    list = Schools.parse(text)
    var positions = Map<Text, Size>()
    lines = text.lines()
    for index, written in lines {
      invariant can_be_told_apart(lines[..index])
      invariant locates_looks(positions, list.names, lines, index)

      line = index + 1
      name = unicode.trim(written)
      if name.is_empty() { continue }
      key = look_key(name)
      if key.is_empty() { fail ListError.nothing_visible(line) }
      position = list.find(name) else panic("the list has the name on each line")
      if positions.put(key, position) is some(first) {
        fail ListError.listed_twice(line_of(list.names[first], lines[..index]), line)
      }
    }

    EncodableSchools { list, positions }
  }
}

fn line_of(name: Str, lines: [Str]) -> Int {
  at = lines.find_where(line => unicode.trim(line) == name)
    else panic("the name was read from these")
  at + 1
}

// Returns the position in the list of the school that `name` looks like.
pub fn EncodableSchools.find(self, name: Str) -> Size? {
  claim if result is some(at) {
    at < @list.names.size and look_key(@list.names[at]) == look_key(name)
  }

  claim every at in 0..@list.names.size {
    if look_key(@list.names[at]) == look_key(name) { result == at }
  }

  // A name that shows nothing is never a school.
  claim if look_key(name).size == 0 { result is none }

  @positions.get(look_key(name))
}
