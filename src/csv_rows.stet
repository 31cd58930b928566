// The rows of any CSV input, whether it holds statement lines or a rate card.
import csv
import streams
import ./input { BadInput }

// Reads CSV that starts with a header, a row at a time, and stops at the first mistake. Both
// functions get a row's cells and the number of its line. Returns the number of the header's.
pub fn each_row<C: Owned, E>(
  next_chunk: fn() -> List<u8>? fails E,
  read_header: fn([Text], Int) -> C fails BadInput,
  visit: fn(C, [Text], Int) fails E,
) -> Int {
  var reader = csv.named_line_reader(','), columns: C? = none, header_line: Int? = none
  var input = streams.LineReader.new_fail_fast(reader.max_row_bytes)
  loop {
    has_line = input.next(() => next_chunk()) catch streams.LineTooLong(long) {
      fail BadInput { line_number: long.number, reason: "it's too long" }
    }

    outcome = if has_line { reader.add_line(input.line_with_ending()) } else { reader.end() }
    if outcome is :invalid(kind) {
      fail BadInput { line_number: reader.error_line(), reason: "{kind.message()}" }
    }

    if columns is none and not reader.names.is_empty() {
      columns = read_header(reader.names, reader.line)
      header_line = reader.line
    }

    if outcome is :row and columns is some(known) { visit(known, reader.row, reader.line) }
    if not has_line { break }
  }

  header_line else fail BadInput { line_number: 1, reason: "there's no header" }
}
