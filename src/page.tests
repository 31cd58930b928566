import ./page_file

test "the rows that were packed read back exactly" (rows: List<Row>, capacity: u16) {
  (contents, count) = pack(rows, capacity)
  expect try decode(contents) == rows[..count]
  if count < rows.size { expect pack(rows[..=count], 1 << 30).0.size > capacity }
}

test "the largest row fits in a page" {
  text = "x".repeat(max_text_bytes - 400)
  line = Line {
    payee: text[..200],
    territory: text[..200],
    period: YearMonth { year: 9999, month: 12 },
    cents: Int.min_value(),
    note: text,
  }

  row = Row { id: Int.max_value(), line, stamp: Int.max_value(), undo: :restore(Int.min_value()) }
  (contents, count) = pack([row], page_file.capacity)
  expect fits_in_page(line) and count == 1
  expect try decode(contents) == [row]
}

test "a row that's cut short is refused" (row: Row, lost: u8) {
  (contents, _) = pack([row], 1 << 30)
  expect decode(contents[..1 + Int(lost) % (contents.size - 1)]) is none
}
