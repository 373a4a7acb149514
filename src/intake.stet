// Encodes or decodes for every family in a sheet. A row has a problem just when its answer fails
// with a `Problem`, and that's where it's counted.
import system
import ./clerk { Problem }
import ./codec
import ./encodable { EncodableSchools }
import ./messages
import ./ranking
import ./reference { Reference }
import ./schools { Schools }
import ./sheet { Row }

// `rows` has the cells to print for each family.
pub data Report { heading: List<Text>, rows: List<List<Text>>, problem_count: Size }

spec fn has_key(row: Row, key: Text) -> Bool {
  Reference.parse(row.reference) is some(own) and own.key == key
}

spec fn is_repeated(key: Text, rows: [Row]) -> Bool { rows.count(row => has_key(row, key)) > 1 }

// Whether the row's reference is well formed, and is on no other row of the sheet.
spec fn is_identified(row: Row, rows: [Row]) -> Bool {
  Reference.parse(row.reference) is some(own) and not is_repeated(own.key, rows)
}

spec fn family_of(row: Row, is_bound: Bool) -> Reference? {
  if is_bound { Reference.parse(row.reference) } else { none }
}

fn count_keys(rows: [Row]) -> Map<Text, Int> {
  claim every key: Text {
    (result.get(key) else 0) == rows.count(row => has_key(row, key))
  }

  var counts = Map<Text, Int>()
  for row in rows {
    if Reference.parse(row.reference) is some(own) { counts.increment(own.key) }
  }

  counts
}

// Returns the family that the row's code is bound to, or none if codes are plain.
fn identify(row: Row, counts: Map<Text, Int>, is_bound: Bool) -> Reference? {
  own = Reference.parse(row.reference) else fail Problem { reason: messages.malformed_reference }
  if counts.get(own.key) is some(count) and count > 1 {
    fail Problem { reason: messages.repeated_reference }
  }

  if is_bound { own } else { none }
}

// A reason may quote a cell, so its control characters are escaped as on standard error.
fn problem_cell(problem: Problem) -> Text { system.unquoted_line(problem.reason).unquoted() }

spec fn cannot_encode(row: Row, rows: [Row], encodable: EncodableSchools) -> Bool {
  not is_identified(row, rows)
    or not ranking.are_complete(row.cells)
    or (clerk.parse(row.cells) returns given and not codec.is_acceptable(given, encodable.list))
}

// Whether the printed `cells` have the row's own reference, and either no code because it can't
// have one, or its own code and no problem.
spec fn is_code_row(
  cells: [Text],
  row: Row,
  rows: [Row],
  encodable: EncodableSchools,
  is_bound: Bool,
) -> Bool {
  cells.size == 3
    and cells[0] == row.reference
    and if cannot_encode(row, rows, encodable) {
      cells[1] == ""
    } else {
      clerk.parse(row.cells) returns given
        and codec.encode(given, encodable, family_of(row, is_bound)) returns text
        and text.size > 0
        and cells[1] == text
        and cells[2] == ""
    }
}

pub fn encode_all(encodable: EncodableSchools, rows: [Row], is_bound: Bool) -> Report {
  claim result.rows.size == rows.size
  claim every at in 0..rows.size {
    is_code_row(result.rows[at], rows[at], rows, encodable, is_bound)
  }

  claim result.problem_count == rows.count(row => cannot_encode(row, rows, encodable))

  counts = count_keys(rows)
  var printed = List<List<Text>>(), problem_count = 0
  for at, row in rows {
    invariant problem_count == rows[..at].count(done => cannot_encode(done, rows, encodable))
    invariant printed.size == at and every done in 0..at {
      is_code_row(printed[done], rows[done], rows, encodable, is_bound)
    }

    printed.push(code_row(row, counts, encodable, is_bound) catch problem {
      problem_count += 1
      [row.reference, "", problem_cell(problem)]
    })
  }

  Report { heading: ["reference", "code", "problem"], rows: printed, problem_count }
}

fn code_row(
  row: Row,
  counts: Map<Text, Int>,
  encodable: EncodableSchools,
  is_bound: Bool,
) -> List<Text> {
  family = identify(row, counts, is_bound)
  [row.reference, clerk.encode(encodable, clerk.parse(row.cells), family), ""]
}

spec fn cannot_decode(row: Row, rows: [Row], list: Schools, is_bound: Bool) -> Bool {
  not is_identified(row, rows)
    or row.cells.size != 1
    or codec.decode(row.cells[0], list, family_of(row, is_bound)) fails _
}

// Whether the printed `cells` have the row's own reference, and either no ranks because it can't
// have any, or no problem and the ranks of its own code.
spec fn is_ranking_row(
  cells: [Text],
  row: Row,
  rows: [Row],
  list: Schools,
  is_bound: Bool,
) -> Bool {
  cells.size >= 2
    and cells[0] == row.reference
    and if cannot_decode(row, rows, list, is_bound) {
      cells.size == 2
    } else {
      codec.decode(row.cells[0], list, family_of(row, is_bound)) returns back
        and back.size > 0
        and cells[1] == ""
        and cells[2..] == ranking.printed_ranks(back)
    }
}

pub fn decode_all(list: Schools, rows: [Row], is_bound: Bool) -> Report {
  claim result.rows.size == rows.size
  claim every at in 0..rows.size {
    is_ranking_row(result.rows[at], rows[at], rows, list, is_bound)
  }

  claim result.problem_count == rows.count(row => cannot_decode(row, rows, list, is_bound))

  // Every rank has a column.
  claim every cells in result.rows { cells.size <= result.heading.size }

  counts = count_keys(rows)
  var printed = List<List<Text>>(), problem_count = 0
  for at, row in rows {
    invariant problem_count == rows[..at].count(done => cannot_decode(done, rows, list, is_bound))
    invariant printed.size == at and every done in 0..at {
      is_ranking_row(printed[done], rows[done], rows, list, is_bound)
    }

    printed.push(ranking_row(row, counts, list, is_bound) catch problem {
      problem_count += 1
      [row.reference, problem_cell(problem)]
    })
  }

  rank_count = printed.map(cells => cells.size - 2).max() else 0
  heading = ["reference", "problem"] + List.filled_by(rank_count, at => "rank {at + 1}")
  Report { heading, rows: printed, problem_count }
}

fn ranking_row(row: Row, counts: Map<Text, Int>, list: Schools, is_bound: Bool) -> List<Text> {
  family = identify(row, counts, is_bound)
  [text] = row.cells else fail Problem { reason: messages.not_one_code }
  [row.reference, ""] + ranking.format_ranks(clerk.decode(list, text, family))
}
