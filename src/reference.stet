// A family's reference, and the number that it adds to the check of a bound code. Printed codes
// depend on all of the arithmetic here.
import unicode
import ./code

part proofs/reference

// The largest prime that leaves room for three tallies below the check's modulus.
const prime = 269_953

// With this base, no two changed characters cancel out, and references that are numbered in a run
// share an offset no more often than random ones do.
const base = 127

// It's never 0, which would give the plain code.
pub type Offset = Int where 0 < it < code.modulus

// `key` is in capitals, without the spaces around it. Equal keys are the same reference.
pub type Reference { pub readonly key: Text }
  claim is_well_formed(@key)

pub spec fn is_well_formed(text: [u8]) -> Bool {
  1 <= text.size <= 20
    and every byte in text { byte is 'A'..='Z' | 'a'..='z' | '0'..='9' | '-' | '/' }
}

pub fn Reference.parse(written: Str) -> Reference? {
  claim (result is not none) == is_well_formed(unicode.trim(written))
  claim if result is some(reference) { reference.key == unicode.trim(written).upper_ascii() }

  text = unicode.trim(written)
  if text.is_empty() or text.size > 20 { return none }
  if not text.bytes.all(byte => byte.is_letter() or byte.is_digit() or byte is '-' | '/') {
    return none
  }

  Reference { key: text.upper_ascii() }
}

spec fn remainder_of(key: [u8]) -> Int {
  claim 0 <= result < prime

  last = key.last() else return 0
  (remainder_of(key[..key.size - 1]) * base + last) % prime
}

spec fn tally_of(key: [u8]) -> Int {
  claim 0 <= result < 3

  if key.size == 0 { return 0 }
  (tally_of(key[..key.size - 1]) + 1 + remainder_of(key) % 2) % 3
}

pub spec fn offset_of(key: [u8]) -> Int { 1 + 3 * remainder_of(key) + tally_of(key) }

// The remainder tells apart a changed character, a swap, and a lost first character. But now and
// then a last character leaves it as it was, so each one also moves a tally on, by 1 or 2.
pub fn Reference.offset(self) -> Offset {
  claim result == offset_of(@key)

  var remainder = 0, tally = 0
  for at, byte in @key.bytes {
    invariant remainder == remainder_of(@key.bytes[..at]) and tally == tally_of(@key.bytes[..at])

    remainder = (remainder * base + byte) % prime
    tally = (tally + 1 + remainder % 2) % 3
  }

  1 + 3 * remainder + tally
}

pub type Slip = changed(at: Size) | swapped(at: Size) | lost_an_end | gained_an_end

// Whether `copied` is `key` after this slip. Spaces around a reference don't count, so changing a
// character to a space, or a space to a character, can lose or gain one at either end.
pub spec fn is_slip(key: [u8], copied: [u8], slip: Slip) -> Bool {
  copied != key and match slip {
    :changed(at) => at < key.size == copied.size
      and copied[..at] == key[..at]
      and copied[at + 1..] == key[at + 1..]
    :swapped(at) =>
      at + 1 < key.size and copied == key[..at] + [key[at + 1], key[at]] + key[at + 2..]
    :lost_an_end => key.size > 0 and (copied == key[1..] or copied == key[..key.size - 1])
    :gained_an_end => copied.size > 0 and (key == copied[1..] or key == copied[..copied.size - 1])
  }
}
