// A code is some groups of data, and then one group of check characters. As in an IBAN, the check
// is a remainder after dividing by a prime.
import ./spelling { Group, group_base, is_well_spelled, spells }

part proofs/code

// Changing one symbol moves its group by at most 29 * 27,000, which is less than this prime, so the
// remainder always changes. Of the primes that fit in a group, it's the largest that also catches
// any two changed symbols in a code of ten groups. Printed codes depend on it.
pub const modulus = 809_929

// Stands for a list of schools, and perhaps a family. It goes into the check, which ties a code to
// them.
pub type Fingerprint = Int where 0 <= it < modulus

pub type FailedCheck {}

pub spec fn check_of(data_groups: [Int], fingerprint: Int) -> Int {
  claim 0 <= result < modulus

  last = data_groups.last() else return fingerprint.floor_mod(modulus)
  before = check_of(data_groups[..data_groups.size - 1], fingerprint)
  ((before + last) * group_base).floor_mod(modulus)
}

fn check_group(data_groups: [Group], fingerprint: Fingerprint) -> Group {
  claim result == check_of(data_groups, fingerprint)

  var check: Group = fingerprint
  for group in data_groups { check = (check + group) * group_base % modulus }

  check
}

pub spec fn carries(text: [u8], data_groups: [Int], fingerprint: Int) -> Bool {
  spells(text, data_groups + [check_of(data_groups, fingerprint)])
}

// Returns the code for this data, with its check characters.
pub fn seal(data_groups: [Group], fingerprint: Fingerprint) -> Text {
  claim carries(result, data_groups, fingerprint)

  var groups = copy data_groups
  groups.push(check_group(data_groups, fingerprint))
  spelling.write(groups)
}

// Returns a code's data, if it's well spelled and its check characters are right.
pub fn open(text: [u8], fingerprint: Fingerprint) -> List<Group> {
  claim succeeds == passes_check(text, fingerprint)
  claim if succeeds {
    result == data_in(text) and carries(text, result, fingerprint)
  }

  var groups = spelling.read(text)
  check = groups.pop() else panic("a well spelled code has a group")
  prove groups == data_in(text)
  if check != check_group(groups, fingerprint) { fail FailedCheck {} }
  groups
}

pub spec fn data_in(text: [u8]) -> [Int] {
  range_list(0, text.size / 5).map(index => spelling.group_at(text, index))
}

pub spec fn passes_check(text: [u8], fingerprint: Int) -> Bool {
  is_well_spelled(text)
    and spelling.group_at(text, text.size / 5) == check_of(data_in(text), fingerprint)
}

// One character of UTF-8 is either a single byte, or starts with a byte that isn't ASCII.
pub spec fn is_at_most_one_character(text: [u8]) -> Bool { text.size <= 1 or text[0] >= 0x80 }

// Whether `copied` is `original` with one character changed, dropped or added at `at`. `removed` is
// how many characters of the original are gone, and `added` is what stands in their place.
pub spec fn is_slip(original: [u8], copied: [u8], at: Int, removed: Int, added: [u8]) -> Bool {
  0 <= at
    and 0 <= removed <= 1
    and at + removed <= original.size
    and is_at_most_one_character(added)
    and copied == original[..at] + added + original[at + removed..]
    and copied != original
}
