fn row(reference: Str, cells: [Text]) -> Row { Row { reference, cells: copy cells } }

expect parse("reference") == []

test "cells are read as they were written" {
  expect parse("\u{feff}\"REFERENCE\",x\r\n a1 ,\"St \"\"M\"\", Kew\",\"b\r\nc\"\r\nA2, x ")
    == [row(" a1 ", ["St \"M\", Kew", "b\r\nc"]), row("A2", [" x "])]
}

test "blank rows are skipped, and so are blank cells at a row's end, but no others" {
  expect parse("\n , \nreference\n,,\n\"\"\n\u{a0},\t\nA1,,x, ,\"\n\"\nA2,,\n ,x\n\u{200b}\n")
    == [row("A1", ["", "x"]), row("A2", []), row(" ", ["x"]), row("\u{200b}", [])]
}

test "a sheet has to begin with its heading" {
  text =
    each("", ",,\n", "A1,Oak\n", ",reference\n", "references\n", " reference\n", "reference;1\n")
  expect parse(text) fails SheetError.no_heading
}

test "a file with CR line ends isn't taken for one long heading" {
  expect parse("reference,1\rA1,Oak\r") fails SheetError.lone_carriage_return(1)
  expect parse("reference,1\n\"A1\"\r\"A2\"\n") fails SheetError.lone_carriage_return(2)
}

test "a quote that's left open is blamed on its own line, and not on the next quote's" {
  expect parse("reference\nA1,\"Oak\nA2,Elm\nA3,\"Ash\"\n") fails SheetError.stray_quote(2)
  expect parse("\"reference\n\"x") fails SheetError.stray_quote(1)
}

table Piece       | text: Str {
  letter          | "a"
  comma           | ","
  quote           | "\""
  line_feed       | "\n"
  line_end        | "\r\n"
  carriage_return | "\r"
  space           | " "
  byte_order_mark | "\u{feff}"
}

fn text_of(pieces: [Piece]) -> Text { pieces.map(piece => piece.text).join("") }

fn in_quotes(pieces: [Piece]) -> Text { "\"" + text_of(pieces).replace("\"", "\"\"") + "\"" }

test "a bad quote is blamed on the line where its cell begins, whatever comes before" (
  earlier: List<(List<Piece>, Piece)>,
  inside: List<Piece>,
) {
  var before = "reference\n"
  for (cell, end) in earlier {
    before.add(in_quotes(cell) + if end is :line_feed | :line_end { end.text } else { ",b," })
  }

  line = before.count("\n") + 1
  quoted = in_quotes(inside)
  expect parse("{before}{quoted} \n\"a\"") fails SheetError.stray_quote(line)
  expect parse("{before} {quoted}\n") fails SheetError.stray_quote(line)
  expect parse("{before}{quoted[..quoted.size - 1]}\n") fails SheetError.unclosed_quote(line)
}

fn draws_comma_after_line_break(pieces: [Piece]) -> Bool {
  first = pieces.find_where(piece => piece is :line_feed | :line_end | :carriage_return)
  first is some(at) and pieces[at..].has(:comma)
}

table Separator | text: Str {
  next_cell     | ","
  next_row      | "\n"
  next_crlf_row | "\r\n"
  blank_rows    | "\n\n , \r\n\r\n"
}

test "the first cell with a comma after a line break is blamed, after a bad quote and before the heading" (
  start: Separator,
  cells: List<(Separator, List<Piece>)>,
  has_heading: Bool,
) {
  var text = "\u{feff}{start.text.trim_prefix(",")}{if has_heading { "reference" } else { "A1" }}"
  var first_line: Int? = none
  for (separator, cell) in cells {
    text.add(separator.text)
    if draws_comma_after_line_break(cell) { first_line = first_line else (text.count("\n") + 1) }
    text.add(in_quotes(cell))
  }

  if first_line is some(line) {
    expect parse(text) fails SheetError.comma_after_line_break(line)
  } else if has_heading {
    expect parse(text) succeeds
  } else {
    expect parse(text) fails SheetError.no_heading
  }

  next_line = text.count("\n") + 2
  expect parse("{text}\na\"") fails SheetError.stray_quote(next_line)
  expect parse("{text}\n\"a") fails SheetError.unclosed_quote(next_line)
  expect parse("{text}\na\rb") fails SheetError.lone_carriage_return(next_line)
}

// README.md warns of these.
test "stray quotes aren't caught if they have no comma after a line break" {
  expect parse("reference,\"first\nA1\",Oak\nA2,Elm\n") == [row("A2", ["Elm"])]
  expect parse("reference\nA1,\"Oak\n\",Elm\n") == [row("A1", ["Oak\n", "Elm"])]
}

// A ditto mark is a quote that stands alone in its cell.
table Choice | text: Str {
  school     | "Oak"
  ditto      | "\""
  open       | "\"Oak"
  close      | "Oak\""
  quoted     | "\"Oak, Kew\""
}

type Choices = List<Choice> where 1 <= it.size <= 2
type Choosers = List<Choices> where it.size <= 4

test "wherever quotes stray among the choices, a sheet is refused or has every family" (
  heading: Choices,
  families: Choosers,
  is_crlf: Bool,
) {
  references = List.filled_by(families.size, at => "A{at}")
  var text = ""
  for at, choices in [heading] + families {
    text.add(if at == 0 { "reference" } else { references[at - 1] })
    for choice in choices { text.add(",{choice.text}") }
    text.add(if is_crlf { "\r\n" } else { "\n" })
  }

  rows = parse(text) catch _ { return }
  expect rows.map(read => read.reference) == references
}

test "a row is padded, and a cell is quoted only for a comma, a quote or a line break" {
  expect format(["a", "b", "c"], [["\u{feff}x"], [" ", "=1"], ["x,y", "\"", "\r"], ["\n"]])
    == "a,b,c\n\u{feff}x,,\n ,=1,\n\"x,y\",\"\"\"\",\"\r\"\n\"\n\",,\n"
}

test "what's written reads back, unless a cell has a comma after a line break" (
  drawn: List<(List<Piece>, List<Piece>)>,
) {
  rows = drawn.map(((first, second)) => row(text_of(first), [text_of(second), "x"]))
  printed = rows.map(written => [written.reference] + written.cells)
  text = format(["reference", "1", "2", "3"], printed)
  expect csv.rows(text, ',')[1..] == printed.map(cells => cells + [""])
  if drawn.any(
    ((first, second)) => draws_comma_after_line_break(first) or draws_comma_after_line_break(second)
  ) {
    expect parse(text) fails SheetError.comma_after_line_break(_)
  } else {
    expect parse(text) == rows
  }
}
