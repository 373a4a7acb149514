// Which names look alike. A name that was pasted from a web page or a word processor may have
// characters that a clerk can't see or type.
import unicode

// Two names look alike if they have the same key. It's empty if there's nothing to see.
//
// Unlike `unicode.name_key`, this has no part in a list's order or its fingerprint.
pub fn look_key(name: Str) -> Text {
  var plain = ""
  for character in name.chars {
    match plain_form(character) {
      none => {}
      some(' ') if plain.ends_with(" ") => {}
      some(kept) => plain.push_char(kept)
    }
  }

  // This comes last, so that an accent joins its letter across a character that was left out. It
  // also drops the spaces at either end.
  unicode.name_key(plain)
}

// What a clerk would type for this character, or none if it's left out.
fn plain_form(character: Char) -> Char? {
  match character {
    '\u{200b}' | '\u{2060}' | '\u{ad}' => none  // zero-width space, word joiner, soft hyphen
    '\u{2018}' | '\u{2019}' => '\''
    '\u{2010}' | '\u{2011}' | '\u{2013}' => '-'
    else => if unicode.category(character) is :space_separator { ' ' } else { character }
  }
}
