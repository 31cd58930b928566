// Statement lines as CSV.
import csv
import streams
import time { YearMonth }
import ./job { LineId }
import ./line { Line }
import ./money { Money }
import ./page

pub const header = "id,payee,territory,period,amount,note\n"

pub fn row_text(id: LineId, line: Line) -> Text {
  var text = ""
  cells: [Text; 6] = [
    "{id}",
    line.payee,
    line.territory,
    "{line.period}",
    money.format(line.cents),
    line.note,
  ]
  csv.add_exact_row(edit text, cells, ',', :lf)
  text
}

pub type BadInput { pub line_number: Int, pub reason: Text }

type Columns { payee: Size, territory: Size, period: Size, amount: Size, note: Size? }

fn required_column(names: [Text], name: Str, line_number: Int) -> Size {
  names.find_where(each => each == name)
    else fail BadInput { line_number, reason: "there's no column named {name}" }
}

// An id column is allowed, so that a listing can be imported, but its lines get new ids.
fn Columns.of(names: [Text], line_number: Int) -> Columns {
  for name in names {
    if name is not "id" | "payee" | "territory" | "period" | "amount" | "note" {
      fail BadInput { line_number, reason: "unknown column \"{name}\"" }
    }
  }

  Columns {
    payee: required_column(names, "payee", line_number),
    territory: required_column(names, "territory", line_number),
    period: required_column(names, "period", line_number),
    amount: required_column(names, "amount", line_number),
    note: names.find_where(name => name == "note"),
  }
}

fn Columns.read_line(self, cells: [Text], line_number: Int) -> Line {
  from cells

  period = YearMonth.parse(cells[@period])
    else fail BadInput { line_number, reason: "the period must be a month, such as 2026-11" }
  amount = Money.read(cells[@amount])
    else fail BadInput { line_number, reason: "the amount {Money.misfit}" }
  note: Str = if @note is some(at) { cells[at] } else { "" }
  line = Line {
    payee: cells[@payee],
    territory: cells[@territory],
    period,
    cents: amount.cents,
    note,
  }

  if not page.fits_in_page(line) { fail BadInput { line_number, reason: page.too_much_text } }
  line
}

pub fn each_line<E>(next_chunk: fn() -> List<u8>? fails E, visit: fn(Line) fails E) {
  _ = each_row(
    next_chunk,
    Columns.of,
    (columns, cells, line_number) => visit(columns.read_line(cells, line_number)),
  )
}

// Reads CSV that starts with a header, a row at a time, and stops at the first mistake. Both
// functions get a row's cells and the number of its line. Returns the number of the header's.
pub fn each_row<C: Owned, E>(
  next_chunk: fn() -> List<u8>? fails E,
  read_header: fn([Text], Int) -> C fails BadInput,
  visit: fn(C, [Text], Int) fails E,
) -> Int {
  var reader = csv.named_line_reader(','), columns: C? = none, header_line: Int? = none
  var input = streams.LineReader.new_fail_fast(reader.max_row_bytes)
  loop {
    has_line = input.next(() => next_chunk()) catch streams.LineTooLong(long) {
      fail BadInput { line_number: long.number, reason: "it's too long" }
    }

    outcome = if has_line { reader.add_line(input.line_with_ending()) } else { reader.end() }
    if outcome is :invalid(kind) {
      fail BadInput { line_number: reader.error_line(), reason: "{kind.message()}" }
    }

    if columns is none and not reader.names.is_empty() {
      columns = read_header(reader.names, reader.line)
      header_line = reader.line
    }

    if outcome is :row and columns is some(known) { visit(known, reader.row, reader.line) }
    if not has_line { break }
  }

  header_line else fail BadInput { line_number: 1, reason: "there's no header" }
}
