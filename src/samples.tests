// Awkward names and spacing, for tests to draw from.

// Marks that could be taken for a separator, a comment or an option, and letters whose bytes end as
// those of a space do.
pub table Mark | text: Str {
  letter       | "a"
  capital      | "A"
  digit        | "7"
  comma        | ","
  hash         | "#"
  hyphen       | "-"
  quote        | "\""
  backslash    | "\\"
  greater      | ">"
  grave        | "à"
  ring         | "Å"
  accent       | "\u{301}"
  overlay      | "\u{338}"
  unequal      | "≠"
  wide_equal   | "＝"
  sharp_s      | "ß"
  sigma        | "Σ"
  han          | "𠮷"
  joiner       | "\u{200d}"
}

pub table Space | text: Str {
  nothing       | ""
  plain         | " "
  double        | "  "
  no_break      | "\u{a0}"
  mixed         | " \u{3000} \u{2003}"
}

pub data OddName { first: Mark, rest: List<(Space, Mark)> } where rest.size <= 3

pub fn OddName.text(self) -> Text {
  "{@first.text}" + @rest.map(((space, mark)) => "{space.text}{mark.text}").join("")
}

// A school as someone might type it into a ranking. The first one's `is_tied` is ignored.
pub data Typed { before: Space, name: OddName, after: Space, is_tied: Bool }

// Returns the text of each rank.
pub fn typed_ranks(schools: [Typed]) -> List<Text> {
  var ranks = List<Text>()
  for school in schools {
    written = "{school.before.text}{school.name.text()}{school.after.text}"
    if school.is_tied and ranks.size > 0 {
      ranks[ranks.size - 1].add("={written}")
    } else {
      ranks.push(written)
    }
  }

  ranks
}
