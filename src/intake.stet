// Encodes or decodes for every family in a sheet.
import system
import ./clerk { Problem }
import ./codec
import ./directory { Directory }
import ./messages
import ./ranking
import ./reference { Reference }
import ./schools { Schools }
import ./sheet { Row }

// `lines` has the cells to print for each family.
pub data Report { heading: List<Text>, lines: List<List<Text>>, problem_count: Size }

spec fn has_key(row: Row, key: Text) -> Bool {
  Reference.parse(row.reference) is some(own) and own.key == key
}

spec fn is_repeated(key: Text, rows: [Row]) -> Bool { rows.count(row => has_key(row, key)) > 1 }

// Whether the row's reference is well formed, and is on no other row of the sheet.
spec fn is_identified(row: Row, rows: [Row]) -> Bool {
  Reference.parse(row.reference) is some(own) and not is_repeated(own.key, rows)
}

spec fn family_of(row: Row, is_bound: Bool) -> Reference? {
  if is_bound { Reference.parse(row.reference) } else { none }
}

fn count_keys(rows: [Row]) -> Map<Text, Int> {
  claim every key: Text {
    (result.get(key) else 0) == rows.count(row => has_key(row, key))
  }

  var counts = Map<Text, Int>()
  for row in rows {
    if Reference.parse(row.reference) is some(own) { counts.increment(own.key) }
  }

  counts
}

// Returns the family that the row's code is bound to, or none if codes are plain.
fn identify(row: Row, counts: Map<Text, Int>, is_bound: Bool) -> Reference? {
  own = Reference.parse(row.reference) else fail Problem { reason: messages.malformed_reference }
  if counts.get(own.key) is some(count) and count > 1 {
    fail Problem { reason: messages.repeated_reference }
  }

  if is_bound { own } else { none }
}

// A reason may quote a cell, so its control characters are escaped as on standard error.
fn problem_cell(problem: Problem) -> Text { system.unquoted_line(problem.reason).unquoted() }

// Whether `line` has the row's own reference, and either its own code and no problem, or no code
// because it can't have one.
spec fn is_code_line(
  line: [Text],
  row: Row,
  rows: [Row],
  directory: Directory,
  is_bound: Bool,
) -> Bool {
  line.size == 3
    and line[0] == row.reference
    and if line[1].size > 0 {
      is_identified(row, rows)
        and clerk.parse(row.cells) returns given
        and codec.encode(given, directory, family_of(row, is_bound)) returns text
        and line[1] == text
        and line[2] == ""
    } else {
      not is_identified(row, rows)
        or not ranking.are_complete(row.cells)
        or (clerk.parse(row.cells) returns given and not codec.is_acceptable(given, directory.list))
    }
}

pub fn encode_all(directory: Directory, rows: [Row], is_bound: Bool) -> Report {
  claim result.lines.size == rows.size
  claim every at in 0..rows.size {
    is_code_line(result.lines[at], rows[at], rows, directory, is_bound)
  }

  claim result.problem_count == result.lines.count(line => line.get(1) == "")

  counts = count_keys(rows)
  lines = rows.map(row => code_line(row, counts, directory, is_bound))
  problem_count = lines.count(line => line.get(1) == "")
  Report { heading: ["reference", "code", "problem"], lines, problem_count }
}

fn code_line(row: Row, counts: Map<Text, Int>, directory: Directory, is_bound: Bool) -> List<Text> {
  {
    family = identify(row, counts, is_bound)
    [row.reference, clerk.encode(directory, clerk.parse(row.cells), family), ""]
  } catch problem {
    [row.reference, "", problem_cell(problem)]
  }
}

// Whether `line` has the row's own reference, and either no problem and the ranks of its own code,
// or no ranks because it can't have any.
spec fn is_ranking_line(
  line: [Text],
  row: Row,
  rows: [Row],
  list: Schools,
  is_bound: Bool,
) -> Bool {
  line.size >= 2
    and line[0] == row.reference
    and if line.size > 2 {
      is_identified(row, rows)
        and row.cells.size == 1
        and codec.decode(row.cells[0], list, family_of(row, is_bound)) returns back
        and line[1] == ""
        and line[2..] == ranking.printed_ranks(back)
    } else {
      not is_identified(row, rows)
        or row.cells.size != 1
        or codec.decode(row.cells[0], list, family_of(row, is_bound)) fails _
    }
}

pub fn decode_all(list: Schools, rows: [Row], is_bound: Bool) -> Report {
  claim result.lines.size == rows.size
  claim every at in 0..rows.size {
    is_ranking_line(result.lines[at], rows[at], rows, list, is_bound)
  }

  claim result.problem_count == result.lines.count(line => line.size == 2)

  // Every rank has a column.
  claim every line in result.lines { line.size <= result.heading.size }

  counts = count_keys(rows)
  lines = rows.map(row => ranking_line(row, counts, list, is_bound))
  rank_count = lines.map(line => line.size - 2).max() else 0
  heading = ["reference", "problem"] + List.filled_by(rank_count, at => "rank {at + 1}")
  Report { heading, problem_count: lines.count(line => line.size == 2), lines }
}

fn ranking_line(row: Row, counts: Map<Text, Int>, list: Schools, is_bound: Bool) -> List<Text> {
  {
    family = identify(row, counts, is_bound)
    [text] = row.cells else fail Problem { reason: messages.not_one_code }
    [row.reference, ""] + ranking.format_ranks(clerk.decode(list, text, family))
  } catch problem {
    [row.reference, problem_cell(problem)]
  }
}
