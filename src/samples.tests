// Names for tests to draw from, most of them awkward or oddly spaced.
import random
import unicode

// "School 0", "School 1" and so on, one on each line. It serves as a list or as a ranking.
pub fn numbered_schools(count: Int) -> Text {
  List.filled_by(count, number => "School {number}\n").join("")
}

// Marks that could be taken for a separator, a comment or an option, and letters whose bytes end as
// those of a space do.
pub table Mark | text: Str {
  letter       | "a"
  capital      | "A"
  digit        | "7"
  comma        | ","
  hash         | "#"
  hyphen       | "-"
  quote        | "\""
  backslash    | "\\"
  greater      | ">"
  grave        | "à"
  ring         | "Å"
  accent       | "\u{301}"
  overlay      | "\u{338}"
  unequal      | "≠"
  wide_equal   | "＝"
  sharp_s      | "ß"
  sigma        | "Σ"
  han          | "𠮷"
  joiner       | "\u{200d}"
}

pub table Space | text: Str {
  nothing       | ""
  plain         | " "
  double        | "  "
  no_break      | "\u{a0}"
  mixed         | " \u{3000} \u{2003}"
}

pub data OddName { first: Mark, rest: List<(Space, Mark)> } where rest.size <= 3

pub fn OddName.text(self) -> Text {
  "{@first.text}" + @rest.map(((space, mark)) => "{space.text}{mark.text}").join("")
}

// A school as someone might type it into a ranking. The first one's `is_tied` is ignored.
pub data Typed { before: Space, name: OddName, after: Space, is_tied: Bool }

// Returns the text of each rank.
pub fn typed_ranks(schools: [Typed]) -> List<Text> {
  var ranks = List<Text>()
  for school in schools {
    written = "{school.before.text}{school.name.text()}{school.after.text}"
    if school.is_tied and ranks.size > 0 {
      ranks[ranks.size - 1].add("={written}")
    } else {
      ranks.push(written)
    }
  }

  ranks
}

// The characters that make names look alike. `spaces` has all of Unicode's space separators.
pub const left_out: List<Text> = ["\u{200b}", "\u{2060}", "\u{ad}"]
pub const apostrophes: List<Text> = ["'", "\u{2018}", "\u{2019}"]
pub const hyphens: List<Text> = ["-", "\u{2010}", "\u{2011}", "\u{2013}"]

pub const spaces: List<Text> = [
  " ",
  "\u{a0}",
  "\u{1680}",
  "\u{2000}",
  "\u{2001}",
  "\u{2002}",
  "\u{2003}",
  "\u{2004}",
  "\u{2005}",
  "\u{2006}",
  "\u{2007}",
  "\u{2008}",
  "\u{2009}",
  "\u{200a}",
  "\u{202f}",
  "\u{205f}",
  "\u{3000}",
]

// These are close, but no two look alike.
pub table PlainName | text: Str {
  spaced            | "Oak Hill"
  unspaced          | "OakHill"
  hyphenated        | "Oak-Hill"
  em_dash           | "Oak\u{2014}Hill"
  apostrophe        | "Oak's - Hill"
  accented          | "Óak Hill"
  joined            | "Oak\u{200d} Hill"
  unjoined          | "Oak\u{200c} Hill"
  nothing           | ""
}

// One of the spellings that look like `name`. The seed chooses which.
pub data Pasted { name: PlainName, seed: u64 }

pub fn Pasted.text(self) -> Text {
  var rng = random.new(@seed), text = ""
  for character in unicode.nfd(" {@name.text} ").chars {
    if rng.below(4) == 0 { text.add(one_of(left_out, edit rng)) }
    text.add(match character {
      ' ' => List
        .filled_by(1 + rng.below(2), _ => one_of(spaces, edit rng))
        .join(one_of(left_out + [""], edit rng))
      '\'' => one_of(apostrophes, edit rng)
      '-' => one_of(hyphens, edit rng)
      else => one_of(["{character}", unicode.upper("{character}")], edit rng)
    })
  }

  if rng.below(2) == 0 { unicode.nfc(text) } else { text }
}

fn one_of(texts: [Text], edit rng: random.Rng) -> Text { texts[rng.below(texts.size)] }
