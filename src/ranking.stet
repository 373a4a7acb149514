// How a ranking is written: one rank after another, best first, with = between tied schools.
import unicode
import ./schools { tie_mark }

// `is_tied` means that this school is tied with the one before it.
pub data Preference { name: Text, is_tied: Bool }

// A rank is blank, or has an = with no school on one side. Ranks are counted from 1.
pub type MissingName { pub rank: Int }

pub fn parse(ranks: [Str]) -> List<Preference> {
  var preferences = List<Preference>()
  for index, rank in ranks {
    for at, written in rank.split(tie_mark).list() {
      name = unicode.trim(written)
      if name.is_empty() { fail MissingName { rank: index + 1 } }
      preferences.push(Preference { name, is_tied: at > 0 })
    }
  }

  preferences
}

// Reads a rank from each line that isn't blank.
pub fn parse_lines(text: Str) -> List<Preference> {
  parse(text.lines().filter(line => not unicode.trim(line).is_empty()))
}

// Writes a rank on each line, in the form that `parse_lines` reads.
pub fn format(preferences: [Preference]) -> Text {
  var text = ""
  for at, preference in preferences {
    if at > 0 {
      text.add(if preference.is_tied { " = " } else { "\n" })
    }

    text.add(preference.name)
  }

  text + "\n"
}
