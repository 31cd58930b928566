// Statement lines as CSV.
import csv
import time { YearMonth }
import ./csv_rows
import ./input { BadInput }
import ./job { LineId }
import ./line { Line }
import ./money { Money }
import ./page

pub const header = "id,payee,territory,period,amount,note\n"

pub fn row_text(id: LineId, line: Line) -> Text {
  var text = ""
  cells: [Text; 6] = [
    "{id}",
    line.payee,
    line.territory,
    "{line.period}",
    money.format(line.cents),
    line.note,
  ]
  csv.add_exact_row(edit text, cells, ',', :lf)
  text
}

type Columns { payee: Size, territory: Size, period: Size, amount: Size, note: Size? }

fn required_column(names: [Text], name: Str, line_number: Int) -> Size {
  names.find_where(each => each == name)
    else fail BadInput { line_number, reason: "there's no column named {name}" }
}

// An id column is allowed, so that a listing can be imported, but its lines get new ids.
fn Columns.of(names: [Text], line_number: Int) -> Columns {
  for name in names {
    if name is not "id" | "payee" | "territory" | "period" | "amount" | "note" {
      fail BadInput { line_number, reason: "unknown column \"{name}\"" }
    }
  }

  Columns {
    payee: required_column(names, "payee", line_number),
    territory: required_column(names, "territory", line_number),
    period: required_column(names, "period", line_number),
    amount: required_column(names, "amount", line_number),
    note: names.find_where(name => name == "note"),
  }
}

fn Columns.read_line(self, cells: [Text], line_number: Int) -> Line {
  from cells

  period = YearMonth.parse(cells[@period])
    else fail BadInput { line_number, reason: "the period must be a month, such as 2026-11" }
  amount = Money.read(cells[@amount])
    else fail BadInput { line_number, reason: "the amount {Money.misfit}" }
  note: Str = if @note is some(at) { cells[at] } else { "" }
  line = Line {
    payee: cells[@payee],
    territory: cells[@territory],
    period,
    cents: amount.cents,
    note,
  }

  if not page.fits_in_page(line) { fail BadInput { line_number, reason: page.too_much_text } }
  line
}

pub fn each_line<E>(next_chunk: fn() -> List<u8>? fails E, visit: fn(Line) fails E) {
  _ = csv_rows.each_row(
    next_chunk,
    Columns.of,
    (columns, cells, line_number) => visit(columns.read_line(cells, line_number)),
  )
}
