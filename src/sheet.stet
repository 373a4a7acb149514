// Reads and writes a sheet, which is a CSV file with a heading and then a row for each family. A
// "line" is always a line of the file, and a row may take several.
import csv
import system
import unicode

part proofs/sheet

const line_breaks = ascii_set("\n\r")

// `cells` are those after the reference, without the blank ones at the end. All are as written.
pub data Row { reference: Text, cells: List<Text> }

// Lines are counted from 1. The line of a quote or a comma is the one where its cell begins.
pub type SheetError =
  | no_heading
  | stray_quote(line: Int)
  | unclosed_quote(line: Int)
  | lone_carriage_return(line: Int)
  | comma_after_line_break(line: Int)

fn is_blank(cell: Str) -> Bool { unicode.trim(cell).is_empty() }

fn has_content(cells: [Text]) -> Bool { cells.any(cell => not is_blank(cell)) }

// Whether `row` has all of these cells, apart from the blank ones at the end.
spec fn is_row_of(row: Row, cells: [Text]) -> Bool {
  row.cells.size < cells.size
    and row.reference == cells[0]
    and row.cells == cells[1..row.cells.size + 1]
    and (row.cells.size == 0 or not is_blank(row.cells[row.cells.size - 1]))
    and every at in row.cells.size + 1..cells.size { is_blank(cells[at]) }
}

// Whether `rows` are these, in order, apart from the blank ones and the heading.
spec fn are_rows_of(rows: [Row], records: [List<Text>]) -> Bool {
  filled = records.filter(cells => has_content(cells))
  rows.size + 1 == filled.size and every at in 0..rows.size { is_row_of(rows[at], filled[at + 1]) }
}

// Two stray quotes make valid CSV, with one cell in place of the rows between them. A comma after a
// line break gives that cell away, since a row begins after a line break and has a comma before its
// choices.
spec fn comma_follows_line_break(cell: [u8]) -> Bool {
  any comma in 0..cell.size {
    cell[comma] == ',' and any at in 0..comma { cell[at] is '\n' | '\r' }
  }
}

spec fn any_comma_follows_line_break(records: [List<Text>]) -> Bool {
  any cells in records {
    any cell in cells { comma_follows_line_break(cell) }
  }
}

pub fn parse(text: Str) -> List<Row> {
  claim if succeeds { csv.rows(text, ',') returns all and are_rows_of(result, all) }

  // No cell has a comma after a line break, even in the heading.
  claim if succeeds and csv.rows(text, ',') returns all { not any_comma_follows_line_break(all) }
  claim if fails problem and problem is :comma_after_line_break(_) {
    csv.rows(text, ',') returns all and any_comma_follows_line_break(all)
  }

  // Only one row's blank cells are held at a time, since padding can far outweigh the families.
  var reader = csv.reader(text, ','), rows = List<Row>(), comma_line: Int? = none
  spec var records = List<List<Text>>()
  while (reader.next() catch e { fail explain(e, text) }) {
    invariant has_read(reader, records, text)
    invariant are_filled_rows(rows, records)
    invariant (comma_line is not none) == any_comma_follows_line_break(records)

    spec records = records + [reader.row]
    if not has_content(reader.row) { continue }
    comma_line = comma_line else find_comma_after_line_break(reader.row, reader.line)
    rows.push(row_of(reader.row))
  }

  // A fault in the CSV comes first, even if it's further on.
  if comma_line is some(line) { fail SheetError.comma_after_line_break(line) }
  if rows.is_empty() { fail SheetError.no_heading }
  heading = rows.remove(0)
  if not heading.reference.equals_no_case_ascii("reference") { fail SheetError.no_heading }
  rows
}

fn row_of(cells: [Text]) -> Row {
  require has_content(cells)
  claim is_row_of(result, cells)

  last = cells.find_last_where(cell => not is_blank(cell)) else panic("the row isn't blank")
  Row { reference: cells[0], cells: copy cells[1..last + 1] }
}

// Returns the line where the row's first cell begins that has a comma after a line break.
fn find_comma_after_line_break(cells: [Text], first_line: Size) -> Int? {
  claim (result is not none) == any cell in cells { comma_follows_line_break(cell) }

  at = try cells.find_where(cell => has_comma_after_line_break(cell))
  first_line + cells[..at].join("").count("\n")
}

fn has_comma_after_line_break(cell: [u8]) -> Bool {
  claim result == comma_follows_line_break(cell)

  cell.find_in(line_breaks) is some(at) and cell[at..].has(',')
}

fn explain(problem: csv.ParseError, text: Str) -> SheetError {
  match problem.kind {
    :bare_quote => :stray_quote(problem.line)
    :text_after_quote => :stray_quote(line_of_overrun_cell(text))
    :unclosed_quote => :unclosed_quote(problem.line)
    :bare_cr => :lone_carriage_return(problem.line)
    :wrong_cell_count | :duplicate_column | :too_many_cells | :row_too_long | :invalid_utf8 =>
      panic("`parse` gives its reader UTF-8 text, no column names and no limits")
  }
}

// Returns where the first cell begins that goes on after its closing quote. The CSV reader gives
// that quote's line, but if a quote was left open, it's the next one in the file, however far on.
fn line_of_overrun_cell(text: Str) -> Int {
  var is_quoted = false, cell_start = 0
  for at, byte in text.bytes {
    if byte == '"' { is_quoted = not is_quoted }
    if is_quoted or byte == '"' { continue }
    if byte is ',' | '\r' | '\n' {
      cell_start = at + 1
    } else if text.get(at - 1) == '"' {
      return 1 + text.bytes[..cell_start].count(earlier => earlier == '\n')
    }
  }

  panic("the CSV reader found such a cell")
}

// Pads each row to the heading's width.
pub fn format(heading: [Text], rows: [List<Text>]) -> Text {
  var text = format_row(heading, heading.size)
  for cells in rows { text.add(format_row(cells, heading.size)) }

  text
}

fn format_row(cells: [Text], width: Size) -> Text {
  padding = Size.of(width - cells.size) else panic("no row is wider than its heading")
  cells.map(cell => format_cell(cell)).join(",") + ",".repeat(padding) + "\n"
}

// The CSV writer would also quote a cell that begins with a byte order mark.
fn format_cell(cell: Str) -> Text {
  if not cell.bytes.any(byte => byte is ',' | '"' | '\r' | '\n') { return cell }
  "\"" + cell.replace("\"", "\"\"") + "\""
}
