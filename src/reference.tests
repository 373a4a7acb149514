const characters = "ABCDEFGHIJKLMNOPQRSTUVWXYZ0123456789-/"

fn key_of(written: Str) -> Text? { Reference.parse(written)?.key }

fn offset(written: Str) -> Int {
  (Reference.parse(written) else panic("a reference")).offset()
}

expect key_of(" b-7/007\t\u{a0}") == "B-7/007"
expect key_of("x".repeat(20)) == "X".repeat(20)

test "a reference is 1 to 20 ASCII letters, digits, hyphens or slashes" {
  for written in ["", " ", "x".repeat(21), "A 9", "A_9", "É", "ß", "\u{212a}", "٣", "A\u{2013}9"] {
    expect key_of(written) is none
  }

  for byte in 0..128 {
    expect (key_of("A{Char(u8(byte))}A") is not none) == characters.has(u8(byte).upper_ascii())
  }
}

// These were worked out by a separate program. Bound codes are on paper, so they mustn't change.
test "a reference's offset never changes" {
  expect ["0", "00", "2027/0041", "b-7", "abcdefghijklm-/09xyz"].map(written => offset(written))
    == [146, 18_435, 103_018, 781_278, 755_388]
}

type Pick = Int where 0 <= it < 38
type Picks = List<Pick> where 1 <= it.size <= 20

fn expect_slips_to_show(original: Str) {
  var copies = List<Text>()
  for at in 0..original.size {
    for changed in "{characters}az _".chars {
      copies.push("{original[..at]}{changed}{original[at + 1..]}")
    }

    if at == 0 { continue }
    copies.push(
      "{original[..at - 1]}{original[at..at + 1]}{original[at - 1..at]}{original[at + 1..]}"
    )
  }

  for copied in copies {
    other = Reference.parse(copied) else continue
    expect (other.offset() == offset(original)) == (other.key == original)
  }
}

test "a character that's changed, even to a space, or a swap changes the offset" (picks: Picks) {
  expect_slips_to_show(picks.map(pick => characters[pick..pick + 1]).join(""))
}

test "a last character that leaves the remainder as it was still changes the offset" {
  original = each("A27359", "A273599", "A704872")
  expect (offset(original) - 1) / 3 == (offset(original[..original.size - 1]) - 1) / 3
  expect_slips_to_show(original)
}

fn count_shared_pairs(references: [Text]) -> Int {
  var holders = Map<Int, Int>(), shared_pairs = 0
  for written in references {
    edit earlier = holders.get_or_insert(offset(written), 0)
    shared_pairs += earlier
    earlier += 1
  }

  shared_pairs
}

test "in a run after one prefix, about 1 pair of references in 800,000 shares an offset, or fewer" {
  prefix = each("", "A", "2027/")
  width = each(0, 6)
  count = 50_000
  references = List.filled_by(count, number => "{prefix}{number.zero_pad(width)}")
  expect count_shared_pairs(references) * 750_000 <= count * (count - 1) / 2
}

test "with several prefixes, pairs share an offset as often as README.md says" {
  (letters, thousands) = each(("AP", 12), (characters[..26], 224))
  var references = List<Text>()
  for letter in letters.chars {
    for number in 0..1000 { references.push("{letter}{number.zero_pad(3)}") }
  }

  pairs = references.size * (references.size - 1) / 2
  expect (pairs / count_shared_pairs(references) + 500) / 1000 == thousands
}
