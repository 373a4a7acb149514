// How a code is written on paper: groups of four symbols joined by hyphens, as in 22KD-7WQ4. Each
// group stands for one number. Every code is one character short of a multiple of five, which is
// what gives away a character that was dropped or added.

// 0, 1, I, L, O and U are left out, since handwriting confuses them with other symbols.
pub const alphabet = "23456789ABCDEFGHJKMNPQRSTVWXYZ"

pub const group_base = 30 * 30 * 30 * 30

pub type Group = Int where 0 <= it < group_base
type Digit = Int where 0 <= it < 30

// Positions and groups are counted from 1, as a person would count them.
pub type Misspelling = foreign_character(position: Int) | wrong_size(group: Int)

pub spec fn is_symbol(byte: u8) -> Bool { digit_of(byte) is not none }

pub spec fn is_well_spelled(text: [u8]) -> Bool {
  text.size % 5 == 4 and every at in 0..text.size {
    if at % 5 == 4 { text[at] == '-' } else { is_symbol(text[at]) }
  }
}

pub spec fn digit_at(text: [u8], at: Int) -> Int {
  if 0 <= at < text.size { digit_of(text[at]) else 0 } else { 0 }
}

pub spec fn group_at(text: [u8], index: Int) -> Int {
  27_000 * digit_at(text, 5 * index)
    + 900 * digit_at(text, 5 * index + 1)
    + 30 * digit_at(text, 5 * index + 2)
    + digit_at(text, 5 * index + 3)
}

pub spec fn spells(text: [u8], groups: [Int]) -> Bool {
  is_well_spelled(text)
    and text.size == 5 * groups.size - 1
    and every index in 0..groups.size { groups[index] == group_at(text, index) }
}

// Returns the symbol's position in the alphabet.
fn digit_of(symbol: u8) -> Digit? {
  claim if result is some(digit) { alphabet[digit] == symbol }

  match symbol {
    '2'..='9' => Int(symbol - '2')
    'A'..='H' => Int(symbol - 'A') + 8
    'J'..='K' => Int(symbol - 'J') + 16
    'M'..='N' => Int(symbol - 'M') + 18
    'P'..='T' => Int(symbol - 'P') + 20
    'V'..='Z' => Int(symbol - 'V') + 25
    else => none
  }
}

fn symbol_of(digit: Digit) -> Ascii {
  claim digit_of(result) == digit

  alphabet[digit]
}

pub fn write(groups: [Group]) -> Text {
  require groups.size > 0
  claim spells(result, groups)

  var text = ""
  for index, group in groups {
    invariant if index == 0 { text.size == 0 } else { spells(text, groups[..index]) }

    if index > 0 { text.push('-') }
    text.push(symbol_of(group / 27_000))
    text.push(symbol_of(group / 900 % 30))
    text.push(symbol_of(group / 30 % 30))
    text.push(symbol_of(group % 30))
  }

  text
}

// Accepts only the exact spelling that `write` gives: no small letters, spaces or missing hyphens.
pub fn read(text: [u8]) -> List<Group> {
  claim succeeds == is_well_spelled(text)
  claim if succeeds { spells(text, result) }

  for at, byte in text {
    if byte != '-' and digit_of(byte) is none { fail Misspelling.foreign_character(at + 1) }
    if (byte == '-') != (at % 5 == 4) { fail Misspelling.wrong_size(at / 5 + 1) }
  }

  if text.size % 5 != 4 { fail Misspelling.wrong_size(text.size / 5 + 1) }
  List.filled_by((text.size + 1) / 5, index => read_group(text, index))
}

fn read_group(text: [u8], index: Size) -> Group {
  proved require is_well_spelled(text), 5 * index < text.size
  claim result == group_at(text, index)

  27_000 * read_digit(text[5 * index])
    + 900 * read_digit(text[5 * index + 1])
    + 30 * read_digit(text[5 * index + 2])
    + read_digit(text[5 * index + 3])
}

fn read_digit(symbol: u8) -> Digit {
  digit_of(symbol) else panic("the text was checked to have only symbols in its groups")
}

pub spec fn has_small_letter(text: [u8]) -> Bool {
  any byte in text { 'a' <= byte <= 'z' }
}

pub spec fn has_capital(text: [u8]) -> Bool {
  any byte in text { 'A' <= byte <= 'Z' }
}

pub spec fn has_two_small_letters(text: [u8]) -> Bool {
  any later in 0..text.size {
    'a' <= text[later] <= 'z' and any earlier in 0..later { 'a' <= text[earlier] <= 'z' }
  }
}

pub spec fn in_capitals(text: [u8]) -> [u8] { text.map(byte => byte.upper_ascii()) }

// Whether `small` has no capitals, and is `capitals` but for having a to z in place of A to Z.
pub spec fn is_small_copy(small: [u8], capitals: [u8]) -> Bool {
  not has_capital(small) and small.size == capitals.size and every at in 0..small.size {
    Int(capitals[at]) == if 'a' <= small[at] <= 'z' { Int(small[at]) - 32 } else { Int(small[at]) }
  }
}

fn is_small(byte: u8) -> Bool { byte is 'a'..='z' }

// Whether the text has letters, and they're all small.
pub fn is_in_small_letters(text: [u8]) -> Bool {
  claim result == (has_small_letter(text) and not has_capital(text))

  text.any(is_small) and not text.any(byte => byte is 'A'..='Z')
}

// Returns the index of the text's small letter, if it has just one.
pub fn find_lone_small_letter(text: [u8]) -> Int? {
  claim (result is not none) == (has_small_letter(text) and not has_two_small_letters(text))
  claim if result is some(at) { 0 <= at < text.size and 'a' <= text[at] <= 'z' }

  first = try text.find_where(is_small)
  if text.find_last_where(is_small) == first { first } else { none }
}
