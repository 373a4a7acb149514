// What a clerk is told when something is refused.
import ./codec
import ./packing
import ./ranking
import ./schools { Schools }
import ./sheet
import ./spelling

// The check can't tell these causes apart.
pub const mismatch = "it was miscopied, or was made with a different reference or list of schools"

pub const reference_form = "it should be 1 to 20 ASCII letters, digits, hyphens or slashes"
pub const malformed_reference = "the reference is missing or malformed"
pub const repeated_reference = "the reference is on more than one row"
pub const not_one_code = "the row should have one code and nothing after it"

pub fn school_as_reference(school: Str) -> Text {
  "it names the school \"{school}\", so the reference may have been left out. "
    + "If it really is the family's reference, give the ranks on standard input"
}

pub fn misspelling(problem: spelling.Misspelling) -> Text {
  match problem {
    :foreign_character(position) => "character {position} can't be in a code, "
      + "which has only capitals, digits and hyphens, and never 0, 1, I, L, O or U"
    :wrong_size(group) => "group {group} should have 4 characters, with one hyphen between groups"
  }
}

pub fn missing_name(problem: ranking.MissingName) -> Text {
  "a school's name is missing in rank {problem.rank}"
}

pub fn unknown_school(problem: codec.UnknownSchool) -> Text {
  "\"{problem.name}\" isn't in the list of schools"
}

pub fn refusal(problem: packing.Refusal, list: Schools) -> Text {
  match problem {
    :empty => "it names no school"
    :starts_with_tie => "its first school is tied with nothing"
    :repeated(school) => {
      name = list.names.get(school) else panic("a repeated school was found in this list")
      "\"{name}\" is named more than once"
    }
    :too_long(size, capacity) => "it's too long: it names {size} schools, "
      + "and with this list a code holds at most {capacity}"
  }
}

pub fn list_error(problem: schools.ListError) -> Text {
  match problem {
    :no_schools => "it names no school"
    :has_tie_mark(line) => "line {line} has an =, which is kept for marking ties"
    // A clerk mends both in the same way, by taking out characters that can't be seen.
    :has_hidden_character(line) | :nothing_visible(line) =>
      "line {line} has a tab or another invisible character"
    :listed_twice(first_line, line) => "lines {first_line} and {line} name the same school"
  }
}

pub fn sheet_error(problem: sheet.SheetError) -> Text {
  match problem {
    :no_heading => "its first row should be a heading whose first cell is \"reference\""
    :stray_quote(line) => "the cell that begins on line {line} has a stray or unclosed quote"
    :unclosed_quote(line) => "the cell that begins on line {line} has an unclosed quote"
    :lone_carriage_return(line) => "line {line} has a CR with no LF after it"
    :comma_after_line_break(line) => "the cell that begins on line {line} has a comma after a "
      + "line break, so stray quotes may have joined several rows"
  }
}
