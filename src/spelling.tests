expect write([0]) == "2222"
expect write([1, 30, group_base - 1]) == "2223-2232-ZZZZ"
expect read("2223-2232-ZZZZ") == [1, 30, group_base - 1]

test "groups read back as they were written" (first: Group, rest: List<Group>) {
  groups = [first] + rest
  expect read(write(groups)) == groups
}

test "the alphabet's characters are the only symbols" {
  byte = u8(each(0..256))
  expect digit_of(byte) == alphabet.bytes.find(byte)
}

test "a character that no code uses is pointed out" {
  foreign = each("0", "1", "I", "L", "O", "U", "a", " ", "É")
  expect read("2223-2{foreign}32") fails :foreign_character(7)
}

test "a group of the wrong size is pointed out" {
  expect read("") fails :wrong_size(1)
  expect read("22232232") fails :wrong_size(1)
  expect read("2223-232-ZZZZ") fails :wrong_size(2)
  expect read("2223-22332-ZZZZ") fails :wrong_size(2)
  expect read("2223-2232-ZZZ") fails :wrong_size(3)
  expect read("2223-2232-") fails :wrong_size(3)
}

test "small letters are a to z, and capitals are A to Z" {
  byte = u8(each(0..256))
  expect is_in_small_letters([byte]) == "abcdefghijklmnopqrstuvwxyz".bytes.has(byte)
  expect is_in_small_letters(['a', byte]) != "ABCDEFGHIJKLMNOPQRSTUVWXYZ".bytes.has(byte)
}

expect find_lone_small_letter("2229-3v96") == 6
expect find_lone_small_letter("2229-3vv6") is none
expect find_lone_small_letter("2229-3396") is none
