import random
import ./samples { Pasted, numbered_schools }

fn numbered_list(count: Int) -> EncodableSchools { EncodableSchools.parse(numbered_schools(count)) }

// Returns `size` different schools of the list, in a random order and with random ties.
fn random_ranking(list: Schools, size: Int, seed: u64) -> List<Preference> {
  var rng = random.new(seed), names = copy list.names
  rng.shuffle(edit names)
  List.filled_by(size, at => Preference { name: names[at], is_tied: at > 0 and rng.below(2) == 1 })
}

// A code holds 20 choices from any of these lists.
type ListSize = Int where 1 <= it <= 200
type RankingSize = Int where 1 <= it <= 20

fn family_of(written: Str) -> Reference? { Reference.parse(written) else panic("a reference") }

test "a ranking comes back whole" (count: ListSize, size: RankingSize, seed: u64) {
  encodable = numbered_list(count)
  given = random_ranking(encodable.list, min(size, count), seed)
  expect decode(encode(given, encodable), encodable.list) == given
}

test "names come back as the list spells them" {
  encodable = EncodableSchools.parse("Ash\nElm\nOak")
  text = encode(ranking.parse(["OAK = ash"]), encodable)
  expect ranking.format(decode(text, encodable.list)) == "Oak = Ash\n"
}

test "a bound code comes back with its own reference, and only in its check is it different" (
  count: ListSize,
  size: RankingSize,
  seed: u64,
  number: u32,
) {
  encodable = numbered_list(count)
  given = random_ranking(encodable.list, min(size, count), seed)
  plain = encode(given, encodable)
  bound = encode(given, encodable, family_of("ab/{number}"))
  expect bound.size == plain.size and bound.starts_with(plain[..plain.size - 4])
  expect decode(bound, encodable.list, family_of(" AB/{number} ")) == given
  expect decode(bound, encodable.list) fails code.FailedCheck {}
  expect decode(plain, encodable.list, family_of("ab/{number}")) fails code.FailedCheck {}
  for wrong in ["ac/{number}", "ba/{number}", "ab/{number}0", "b/{number}"] {
    expect decode(bound, encodable.list, family_of(wrong)) fails code.FailedCheck {}
  }
}

fn is_rejected(text: [u8], list: Schools, family: Reference?) -> Bool {
  _ = decode(text, list, family) catch _ { return true }
  false
}

fn expect_slips_rejected(text: Str, list: Schools, family: Reference?) {
  characters = List.filled_by(128, byte => "{Char(u8(byte))}") + ["É", "Ａ", "‐", "\u{200b}"]
  for at in 0..=text.size {
    for added in characters {
      expect is_rejected(concat([text[..at], added, text[at..]]), list, family)
    }

    if at == text.size { break }
    for changed in characters + [""] {
      copied = concat([text[..at], changed, text[at + 1..]])
      expect is_rejected(copied, list, family) == (copied != text.bytes)
    }
  }
}

test "any character changed, dropped or added gets a code rejected" {
  encodable = numbered_list(100)
  family = each(none, family_of("2027/0041"))
  text = encode(random_ranking(encodable.list, each(1, 5, 23), 1), encodable, family)
  expect_slips_rejected(text, encodable.list, family)
}

fn letter_count(text: Str) -> Int { text.bytes.count(byte => byte.is_letter()) }

// Returns a code that has just `count` letters, and the family that it's bound to.
fn code_with_letters(count: Int, encodable: EncodableSchools) -> (Text, Reference?) {
  given = [Preference { name: encodable.list.names[0], is_tied: false }]
  for number in 0..10_000 {
    family = family_of("{number}")
    text = encode(given, encodable, family)
    if letter_count(text) == count { return (text, family) }
  }

  panic("some reference gives such a code")
}

test "any slip gets a code rejected, even one that leaves it with no capitals" {
  encodable = numbered_list(5)
  (text, family) = code_with_letters(each(0, 1, 2), encodable)
  expect_slips_rejected(text, encodable.list, family)
}

fn expect_small_letters_read(given: [Preference], encodable: EncodableSchools, family: Reference?) {
  small = encode(given, encodable, family).lower_ascii()
  if letter_count(small) == 1 {
    expect decode(small, encodable.list, family) fails spelling.Misspelling(
      :foreign_character(position)
    ) and small.bytes[position - 1].is_letter()
  } else {
    expect decode(small, encodable.list, family) == given
  }
}

test "a code comes back from small letters, unless it has only one letter" (
  count: ListSize,
  size: RankingSize,
  seed: u64,
) {
  encodable = numbered_list(count)
  given = random_ranking(encodable.list, min(size, count), seed)
  expect_small_letters_read(given, encodable, none)
  expect_small_letters_read(given, encodable, family_of("{seed}"))
}

test "a short code, which often has few letters, comes back from small letters unless it has one" {
  encodable = numbered_list(5)
  given = ranking.parse(["School 0"])
  for number in 0..1000 {
    expect_small_letters_read(given, encodable, family_of("{number}"))
  }
}

test "any slip in a code that's typed in small letters gets it rejected" {
  encodable = numbered_list(5)
  (text, family) = code_with_letters(each(2, 3, 4), encodable)
  expect_slips_rejected(text.lower_ascii(), encodable.list, family)
}

test "any two characters swapped get a code rejected" {
  encodable = numbered_list(100)
  family = each(none, family_of("2027/0041"))
  text = encode(random_ranking(encodable.list, each(1, 5, 23), 2), encodable, family)
  for later in 0..text.size {
    for earlier in 0..later {
      var copied = copy text.bytes
      copied.swap(earlier, later)
      expect is_rejected(copied, encodable.list, family) == (copied != text.bytes)
    }
  }
}

test "a code from another list is rejected" {
  encodable = numbered_list(20)
  text = encode(random_ranking(encodable.list, 5, 3), encodable)
  expect decode(text, numbered_list(each(19, 21)).list) fails code.FailedCheck {}
}

test "a code with the right check is accepted only if encoding gives it" (
  groups: List<spelling.Group>,
  count: ListSize,
) {
  encodable = numbered_list(count)
  text = code.seal(groups, encodable.list.fingerprint)
  preferences = decode(text, encodable.list) catch NotARanking(_) { return }
  expect encode(preferences, encodable) == text
}

test "a ranking that has no code is refused with the reason" {
  encodable = EncodableSchools.parse("Ash\nElm\nOak")
  expect encode(ranking.parse(["Oak", "Yew"]), encodable) fails UnknownSchool { name: "Yew" }
  expect encode(ranking.parse(["Oak", "Elm = oak"]), encodable) fails packing.Refusal.repeated(2)

  long = numbered_list(100)
  expect encode(random_ranking(long.list, 24, 4), long) fails packing.Refusal.too_long(24, 23)
}

test "any spelling of a school is taken for the list's own, and never for another school" (
  pasted: List<Pasted>,
  typed: List<(Pasted, Bool)>,
) {
  var listed = List<Pasted>()
  for line in [Pasted { name: :spaced, seed: 0 }] + pasted {
    if line.name is not :nothing and listed.all(other => other.name != line.name) {
      listed.push(line)
    }
  }

  encodable = EncodableSchools.parse(listed.map(line => line.text()).join("\n"))
  var given = List<Preference>(), wanted = List<Preference>()
  for (spelled, is_tied) in typed {
    preference = Preference { name: spelled.text(), is_tied: is_tied and given.size > 0 }
    longer = given + [preference]
    line = listed.first_where(line => line.name == spelled.name) else {
      expect encode(longer, encodable) fails UnknownSchool(unknown)
        and unknown.name == preference.name
      continue
    }

    name = unicode.trim(line.text())
    if wanted.any(chosen => chosen.name == name) {
      expect encode(longer, encodable) fails packing.Refusal(:repeated(school))
        and encodable.list.names[school] == name
      continue
    }

    given = longer
    wanted.push(Preference { ..preference, name })
    expect decode(encode(given, encodable), encodable.list) == wanted
  }
}
