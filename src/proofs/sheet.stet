part of sheet

// Whether `records` are the rows of `text` that come before what `reader` has left.
spec fn has_read(reader: csv.Reader, records: [List<Text>], text: Str) -> Bool {
  body = csv.without_bom(text, true)
  whole = csv.table_of(body, ',')
  reader.separator_byte() == ','
    and not reader.is_exact()
    and reader.names.size == 0
    and reader.max_cells == system.no_limit
    and csv.is_table(body, ',', system.no_limit)
      == csv.is_table(reader.remaining(), ',', system.no_limit)
    and records.size <= whole.size
    and csv.has_same_cells(records, whole[..records.size])
    and whole[records.size..] == csv.table_of(reader.remaining(), ',')
}

// Whether `rows` are these, in order, apart from the blank ones.
spec fn are_filled_rows(rows: [Row], records: [List<Text>]) -> Bool {
  filled = records.filter(cells => has_content(cells))
  rows.size == filled.size and every at in 0..rows.size { is_row_of(rows[at], filled[at]) }
}
